// Cuts, adds and moves the scenes above a script's closing paragraphs.
import ./day_report
import ./revision { Revision }
import ./samples { Sample, barn, kitchen, numbered, roof, theatre, unnumbered }
import ./schedule

table Closing | text: Str {
  fade_out    | "FADE OUT."
  undotted    | "FADE OUT"
  black       | "\u{a0}FADE TO BLACK. [[slowly]]"
  wrapped     | "FADE TO\nBLACK"
  the_end     | "THE END"
  dotted      | "/* or not\n\n*/ THE END."
  centered    | "> THE END <\n\n==="
  naming      | ">Mara will return\nwith Jo."
}

const pier = Sample { heading: "EXT. PIER - DAY", body: "Establishing." }
const originals: List<Sample> = [kitchen, roof, theatre, pier]

type Edit = cut(u8) | move_to_end(u8)

fn above_summary(marked: Revision) -> Text { marked.text.cut_text("[[revmark").0 }

fn report(issued: Str, marked: Revision) -> List<Text> {
  day_report.lines(schedule.read("Mon: 1\nTue: 2\nWed: 3\nThu: 4"), issued, marked)
}

test "a draft is marked and reported just as it would be if neither copy had its ending" (
  closings: List<Closing>,
  edits: List<Edit>,
  has_new_scene: Bool,
) {
  var scenes = copy originals
  if has_new_scene { scenes.push(barn) }
  for change in edits {
    match change {
      :cut(at) => if scenes.size > 1 { _ = scenes.remove(at % scenes.size) }
      :move_to_end(at) => {
        moved = scenes.remove(at % scenes.size)
        scenes.push(moved)
      }
    }
  }

  (issued, draft) = (numbered(originals), unnumbered(scenes))
  ending = closings.map(each => "{each.text}\n\n").join("")
  (bare, ended) = (revision.mark(issued, draft), revision.mark(issued + ending, draft + ending))
  expect ended.items == bare.items and report(issued + ending, ended) == report(issued, bare)
  expect above_summary(ended) == above_summary(bare) + ending
}
