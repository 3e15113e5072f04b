// Cuts, adds and moves the scenes above a script's closing paragraphs.
import ./day_report
import ./helpers { above_summary }
import ./revision { Revision }
import ./samples { Sample, barn, kitchen, numbered, pier, roof, theatre, unnumbered }
import ./schedule

table Closing | text: Str {
  fade_out    | "FADE OUT."
  undotted    | "FADE OUT"
  black       | "\u{a0}FADE TO BLACK. [[slowly]]"
  wrapped     | "FADE TO\nBLACK"
  the_end     | "THE END"
  dotted      | "/* or not\n\n*/ THE END."
  centered    | "> THE END <\n\n==="
  naming      | ">Mara will return\nwith Jo."
}

const originals: List<Sample> = [kitchen, roof, theatre, pier]

type Edit = cut(u8) | move_to_end(u8)

fn report(issued: Str, marked: Revision) -> List<Text> {
  day_report.lines(schedule.read("Mon: 1\nTue: 2\nWed: 3\nThu: 4"), issued, marked)
}

test "a draft is marked and reported just as it would be if neither copy had its ending" (
  closings: List<Closing>,
  edits: List<Edit>,
  has_new_scene: Bool,
) {
  var scenes = copy originals
  if has_new_scene { scenes.push(barn) }
  for change in edits {
    match change {
      :cut(at) => if scenes.size > 1 { _ = scenes.remove(at % scenes.size) }
      :move_to_end(at) => {
        moved = scenes.remove(at % scenes.size)
        scenes.push(moved)
      }
    }
  }

  (issued, draft) = (numbered(originals), unnumbered(scenes))
  ending = closings.map(each => "{each.text}\n\n").join("")
  (bare, ended) = (revision.mark(issued, draft), revision.mark(issued + ending, draft + ending))
  expect ended.items == bare.items and report(issued + ending, ended) == report(issued, bare)
  expect above_summary(ended.text) == above_summary(bare.text) + ending
  expect revision.mark(issued + ending, ended.text, again: true).text == ended.text
}

const the_end = "THE END\n\n"

test "a notice that's below the ending stays put, and a new one goes above" {
  (typed, missing) = each(("2", "3"), ("3", "2"))
  ending = "{the_end}.OMITTED #{typed}#\n\n"
  marked = revision.mark(numbered([kitchen, roof, pier]) + the_end, kitchen.at("1") + ending)
  expect above_summary(marked.text) == kitchen.at("1") + ".OMITTED #{missing}#\n\n" + ending
  expect marked.items == ["Omitted 2: {roof.heading}", "Omitted 3: {pier.heading}"]

  longer = marked.text.replace(the_end, theatre.plain() + the_end)
  expect revision.mark(marked.text, longer).items.map(item => item.cut(' ').0) == ["Added"]
}

test "an ending that differs, or isn't a closing paragraph, is the last scene's action" {
  (was, now) = each(
    ("THE END", "THE END."),
    ("THE END", ""),
    ("THE END", "THE END\n\nTHE END"),
    ("FADE OUT.\n\nTHE END", "FADE TO BLACK.\n\nTHE END"),
    ("THE END\n\nCurtain.", "THE END\n\nCurtain."),
    ("The End", "The End"),
    ("FADE OUT...", "FADE OUT..."),
  )
  issued = numbered([roof, kitchen]) + was
  expect revision.mark(issued, roof.at("1") + now).items
      .has("Changed 1: {roof.heading} (action changed)")
    != now.is_empty()
  expect revision.mark(issued, numbered([roof, kitchen]) + now).items
    == [if was == now { "No changes." } else { "Changed 2: INT. KITCHEN - DAY (action changed)" }]
}

test "a scene that fades out by itself is unchanged when it becomes the last, or stops being so" {
  (fade, ending) = ("FADE OUT.\n\n", each("", the_end))
  short = kitchen.at("1") + fade + ending
  long = kitchen.at("1") + fade + pier.at("2") + fade + ending
  expect revision.mark(long, short).items == ["Omitted 2: {pier.heading}"]
  expect revision.mark(short, long).items == ["Added 1A: {pier.heading}"]
}

test "the ending is no change even if every scene is cut" {
  marked = revision.mark(numbered([kitchen, pier]) + the_end, ".OMITTED #1#\n\n{the_end}")
  expect above_summary(marked.text) == ".OMITTED #1#\n\n.OMITTED #2#\n\n{the_end}"
  expect marked.items.all(item => item.starts_with("Omitted"))
}
