// Marks one draft several times with generated choices, beside a model of which ones are free.
import ./day_report
import ./helpers { scene_numbers }
import ./revision
import ./schedule

// Scene 2 is cut in this revision, and 3A was cut before. No two scenes have a word in common.
const white = scene(1, "1") + scene(2, "2") + scene(3, "3") + ".OMITTED #3A#\n"
const issued_numbers: List<Text> = ["1", "2", "3", "3A"]
const numbers: List<Text> = ["2A", "2B", "2C", "3B", "3C", "A1", "A2C", "101", "03", "X9Y9", "2Z"]

// The draft's scenes, in order. Those above 3 are new.
const ids = [4, 1, 5, 6, 3, 7]

type Place = Int where 0 <= it < ids.size
data Pick { at: Place, which: u8 }
type Run = List<Pick> where it.size <= 3

fn scene(id: Int, number: Str?) -> Text {
  "INT. ROOM{id}{number.map(given => " #{given}#") else ""}\n\nw{id}\n\n"
}

fn Pick.number(self) -> Text {
  all = numbers + issued_numbers
  all[@which % all.size]
}

fn Pick.choice(self, draft: Str) -> Choice {
  Choice { line: draft.cut_text("INT. ROOM{ids[@at]}").0.count("\n") + 1, number: @number() }
}

// `held` has each scene's number from the last run, if there was one.
fn is_allowed(picks: [Pick], held: [Text]) -> Bool {
  var taken = copy issued_numbers
  for at, number in held {
    if not picks.any(pick => pick.at == at) { taken.push(number) }
  }

  wanted = Set.of(picks.map(pick => pick.number()))
  Set.of(picks.map(pick => pick.at)).size == picks.size
    and wanted.size == picks.size
    and not wanted.has_any(Set.of(taken))
}

test "any free number can be chosen, is shown everywhere and is kept" (runs: [Run; 4]) {
  var draft = ids.map(id => scene(id, none)).join(""), held = List<Text>()
  for picks in runs {
    choices = picks.map(pick => pick.choice(draft))
    marked = revision.mark(white, draft, numbers: choices, again: true) catch Refusal(e) {
      expect not is_allowed(picks, held) and e.message.starts_with("--number")
      continue
    }

    expect is_allowed(picks, held)
    now = scene_numbers(marked.text)
    expect Set.of(now).size == ids.size
    for at, number in held { expect now[at] == number or picks.any(pick => pick.at == at) }
    for pick in picks {
      number = pick.number()
      item = "Added {number}: INT. ROOM{ids[pick.at]}"
      expect now[pick.at] == number and marked.items.has(item) and marked.text.contains(item)
      report = day_report.lines(schedule.read("Mon: {number}"), white, marked)
      expect report[2..4] == ["Mon:", "  {item}"]
    }

    (draft, held) = (marked.text, now)
  }
}
