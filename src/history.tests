// Runs generated edits through several revisions, beside a model that knows which scene is which.
import ./margin
import ./matching { Uncertain }
import ./questions { Answer }
import ./refusal { Refusal }
import ./revision

type Edit =
  | insert(u8)
  | cut(u8)
  | move(u8, u8)
  | reword(u8)
  | rewrap(u8)
  | issue(keeps_numbers: Bool)

data Model {
  id: Int,
  number: Text? = none,
  version: Int = 0,
  is_reworded: Bool = false,
  is_wrapped: Bool = false,
}

// Scenes share two locations and one singer, so that a cut and an insertion often raise a question.
fn Model.heading(self) -> Text { "INT. ROOM {@id % 2} - DAY" }

fn Model.speech(self) -> List<Text> {
  verse = "~a{@id} b{@id} c{@id}" + (if @is_wrapped { "\n~" } else { " " }) + "d{@id} e{@id} f{@id}"
  "MARA\n{verse}\nTake {@version}.".lines().map(line => "{line}")
}

fn Model.typed(self, keeps_number: Bool) -> Text {
  tag = if keeps_number and @number is some(number) { " #{number}#" } else { "" }
  "{@heading()}{tag}\n\n{@speech().join("\n")}\n\n"
}

fn Model.expected(self, number: Str) -> Text {
  lines = @speech().map(line => {
    is_starred = @number is none or (@is_reworded and line.starts_with("Take"))
    if is_starred { line + margin.star_after(line) } else { line }
  })

  "{@heading()} #{number}#\n\n{lines.join("\n")}\n\n"
}

fn mark_truthfully(issued: Str, scenes: [Model], keeps_numbers: Bool) -> Text {
  var draft = "", truth = List<Answer>()
  for scene in scenes {
    truth.push(Answer { line: draft.count("\n") + 1, number: scene.number })
    draft += scene.typed(keeps_numbers)
  }

  marked = revision.mark(issued, draft) catch Uncertain(e) {
    revision.mark(
      issued,
      draft,
      truth.filter(answer => e.questions.any(question => question.scene.position == answer.line)),
    )
  }

  marked.text
}

fn numbers_on(text: Str, prefix: Str) -> List<Text> {
  text.lines().filter(line => line.starts_with(prefix)).map(line => "{line.split('#').list()[1]}")
}

fn issue(edit issued: Text, edit scenes: List<Model>, keeps_numbers: Bool) {
  marked = mark_truthfully(issued, scenes, keeps_numbers)
  ever_issued = numbers_on(issued, "INT.") + numbers_on(issued, ".OMITTED")
  live = numbers_on(marked, "INT.")
  expect live.size == scenes.size and Set.of(live).size == live.size
  expect numbers_on(marked, ".OMITTED").sorted()
    == ever_issued.filter(number => not live.has(number)).sorted()

  for at, number in live {
    edit scene = scenes[at]
    expect if scene.number is none { not ever_issued.has(number) } else { scene.number == number }
    expect marked.contains(scene.expected(number))
    scene = Model { ..scene, number, is_reworded: false }
  }

  expect revision.mark(issued, marked).text == marked
  issued = marked
}

test "numbers and stars follow each scene through any history" (edits: List<Edit>) {
  var scenes = List.filled_by(4, id => Model { id, number: "{id + 1}" })
  var issued = scenes.map(scene => scene.typed(keeps_number: true)).join("")
  for step, change in edits + [Edit.issue(false)] {
    size = scenes.size
    match change {
      :insert(at) => scenes.insert(at % (size + 1), Model { id: 4 + step })
      :cut(at) => if size > 1 { _ = scenes.remove(at % size) }
      :move(at, to) => {
        scene = scenes.remove(at % size)
        scenes.insert(to % size, scene)
      }
      :reword(at) => {
        scenes[at % size].version += 1
        scenes[at % size].is_reworded = true
      }
      :rewrap(at) => scenes[at % size].is_wrapped = not scenes[at % size].is_wrapped
      :issue(keeps_numbers) => issue(edit issued, edit scenes, keeps_numbers)
    }
  }
}

table Fragment   | text: Str {
  heading        | "INT. HALL"
  forced         | ".DREAM"
  number         | " #1#"
  notice         | "\n.OMITTED #2#\n"
  cue            | "\n\nMARA\n"
  word           | "déjà"
  lyric          | "~"
  section        | "# "
  spaces         | "  "
  newline        | "\n"
  windows        | "\r\n"
  paragraph      | "\n\n"
  star           | " \u{a0}*"
  open_note      | "[["
  close_note     | "]]"
  open_boneyard  | "/*"
  close_boneyard | "*/"
}

fn check_odd_draft(ending: Str) {
  issued = "INT. HALL #1#\n\nMARA\ndéjà vu\n\n.OMITTED #2#\n\nEXT. YARD #3#\n"
  marked = revision.mark(issued, "INT. HALL #1#\n\nMARA\ndéjà {ending}", [
    Answer { line: 1, number: "1" },
  ]) catch failure {
    if failure is Refusal(e) {
      expect e.message.contains("omits scene 2") or e.message.starts_with("a comment ends")
    }

    return
  }

  expect marked.text.starts_with("INT. HALL #1#\n") and marked.text.contains("#3#")
}

test "however odd a draft's markup is, its marks pass the audit" (fragments: List<Fragment>) {
  check_odd_draft(fragments.map(fragment => fragment.text).join(""))
}

test "a notice isn't hidden in a boneyard that ends on the next heading's line" {
  check_odd_draft(each("\n\n/*\nold\n\n*/ INT. BARN\n", "*/*/\r\n*/INT. HALL"))
}

test "a notice's blank line doesn't turn the end of a speech into a heading" {
  check_odd_draft("\r\nINT. HALL\r\nINT. HALL")
}
