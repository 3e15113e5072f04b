// The last check before a draft is saved. It reads the marked text back as the next revision will,
// and uses nothing that numbered or marked it. From the matcher, it takes only the decisions.
import ./choices { Choice }
import ./decision { Decision }
import ./document
import ./script { Line, Script }
import ./star_audit
import ./verbatim
import ./versions { Versions }

pub fn passes(
  issued_text: Str,
  draft_text: Str,
  decisions: [Decision],
  marked_text: Str,
  numbers: [Choice] = [],
) -> Bool {
  issued = document.read_issued(issued_text) catch _ { return false }
  draft = document.read(draft_text, "the draft") catch _ { return false }

  // This fails if any number is missing or repeated.
  marked = document.read_issued(marked_text) catch _ { return false }
  numbers_scenes(issued.script, decisions, marked.script)
    and numbers.all(choice => has_chosen_number(draft.script, choice, marked.script))
    and omits_the_rest(issued.script, draft.script, marked.script)
    and reads_back(draft.script.lines, marked.script.lines)
    and verbatim.keeps_words(draft_text, marked_text)
    and stars_scenes(
      Versions(issued.script, marked.script),
      decisions,
      verbatim.starred_lines(marked_text),
    )
}

// A matched scene has the number that it was issued with, and a new one has none that was issued.
fn numbers_scenes(issued: Script, decisions: [Decision], marked: Script) -> Bool {
  issued_numbers = Set.of(issued.numbers())
  marked.scenes.size == decisions.size and every now, scene in marked.scenes {
    match decisions[now] {
      :same_as(was) => issued.scenes.get(was) is some(original) and scene.number == original.number
      :new => scene.number is some(number) and not issued_numbers.has(number)
    }
  }
}

// Notices may have moved the heading's line, so its scene is found by its place among the others.
fn has_chosen_number(draft: Script, choice: Choice, marked: Script) -> Bool {
  now = draft.scenes.find_where(scene => scene.position == choice.line) else return false
  marked.scenes.get(now)?.number == choice.number
}

// The notices are the draft's own, and one for each issued number that no scene has.
fn omits_the_rest(issued: Script, draft: Script, marked: Script) -> Bool {
  shot = Set.of(marked.scenes.filter_map(scene => scene.number))
  omitted(marked) == Set.of(issued.numbers()).difference(shot).union(omitted(draft))
}

fn omitted(whole: Script) -> Set<Text> {
  Set.of(whole.lines.filter(line => line.kind == :notice).filter_map(line => line.number))
}

// The draft in `both` is the marked one.
fn stars_scenes(both: Versions, decisions: [Decision], starred: Set<Int>) -> Bool {
  for now, scene in both.draft.scenes {
    original = if decisions[now] is :same_as(was) { some(both.issued.scenes[was]) } else { none }
    (before, after) = both.bodies(original, scene)
    if starred.has(scene.position) or not star_audit.passes(before, after, starred) { return false }
  }

  (before, after) = both.openings()
  star_audit.passes(before, after, starred)
}

// The parser finds every line of the writer's again, with nothing between but notices and blanks.
fn reads_back(draft: [Line], marked: [Line]) -> Bool {
  var found = 0
  for line in marked {
    if draft.get(found) is some(typed) and is_as_typed(typed, line) {
      found += 1
    } else if not (line.text.is_empty() or line.text == script.notice_text) {
      return false
    }
  }

  found == draft.size
}

// The file's last line may have gained a line ending.
fn is_as_typed(typed: Line, marked: Line) -> Bool {
  marked.text == typed.text and marked.rest.strip_prefix(typed.rest) is some("" | "\n" | "\r\n")
}
