// Runs generated edits through several revisions, beside a model that knows which scene is which.
import ./helpers { above_summary, omitted_numbers, scene_numbers, summary_in }
import ./margin
import ./matching { Uncertain }
import ./questions { Answer }
import ./revision

type Edit =
  | insert(u8, Sort)
  | cut(u8)
  | move(u8, u8)
  | reword(u8)
  | restage(u8)
  | rewrap(u8)
  | issue(Style)

type Sort =
  | solo       // one speech, in words of its own
  | ensemble   // action, a song with action in it, and a reply
  | annotated  // notes, a boneyard, an outline and the writer's own asterisks
  | reprise    // the same as every other reprise, but for one line
  | twin       // the same as every other twin

// The draft may have no numbers, have just those, or be the issued copy with all of its marks.
type Source = bare | numbered | issued_copy
data Style { source: Source, is_windows: Bool = false }

fn Style.encode(self, text: Str) -> Text {
  if @is_windows { "\u{feff}" + text.replace("\n", "\r\n") } else { text }
}

fn decode(text: Str) -> Text { text.trim_prefix("\u{feff}").replace("\r\n", "\n") }

// Which of a scene's lines have a star.
type Stars = nothing | reworded | speeches

fn Stars.on(self, speech: Str) -> Text {
  speech.lines()
    .map(line => {
      is_starred = self == :speeches or (self == :reworded and line.starts_with("Take"))
      if is_starred { line + margin.star_after(line) } else { "{line}" }
    })
    .join("\n")
}

data Model {
  id: Int,
  sort: Sort,
  number: Text? = none,
  version: Int = 0,
  staging: Int = 0,
  is_reworded: Bool = false,
  is_wrapped: Bool = false,
  issued_stars: Stars = :nothing,
}

// Scenes share two locations and one singer, so that a cut and an insertion often raise a question.
fn Model.heading(self, number: Str?) -> Text {
  tag = number.map(typed => " #{typed}#") else ""
  match @sort {
    :solo | :ensemble => "INT. ROOM {@id % 2} - DAY{tag}"
    :annotated => "# ACT {@id}\n\n= She sings.\n\n.ROOM [[or the hall?]] #{@id % 2}{tag} /* #1# */ "
    :reprise | :twin => "INT. STAGE - NIGHT{tag}"
  }
}

fn Model.body(self, stars: Stars) -> Text {
  (wrap, wrap_lyric) = if @is_wrapped { ("\n", "\n~") } else { (" ", " ") }
  verse = "~a{@id} b{@id} c{@id}{wrap_lyric}d{@id} e{@id} f{@id}"
  action = "BANG{@id}!{wrap}g{@id} h{@id} i{@staging}"
  slate = "Take {@version}."
  parts: List<Text> = match @sort {
    :solo => [stars.on("MARA\n{verse}\n{slate}")]
    :ensemble => [
      "!{action}",
      stars.on("MARA\n(j{@id})\n{verse}"),
      "She k{@id}{wrap}l{@staging}.",
      stars.on("~m{@id} n{@id}"),
      stars.on("JO (V.O.)\n{slate}"),
    ]
    :annotated => [
      "/*\nINT. OLD ROOM #2#\n\nMARA\nCut {@version}.\n*/",
      stars.on("@McCoy ^\n{verse} *")
        + "\n[[note {@staging}]]\n  \n"
        + stars.on("{slate} *o{@id}* #3#"),
      "> é{@id} 歌{@staging} <",
      "===",
    ]
    :reprise => [
      stars.on("MARA\n~Over the chimneys,{wrap_lyric}under the moon\n~Morning is coming too soon"),
      stars.on("JO\np{@id} q{@id}\n{slate}"),
    ]
    :twin => ["Rain on{wrap}the marquee.", stars.on("COMPANY\n~All aboard,{wrap_lyric}all aboard")]
  }

  parts.join("\n\n")
}

fn Model.text(self, number: Str?, stars: Stars) -> Text {
  "{@heading(number)}\n\n{@body(stars)}\n\n"
}

fn Model.typed(self, source: Source) -> Text {
  match source {
    :bare => @text(none, :nothing)
    :numbered => @text(@number, :nothing)
    :issued_copy => @text(@number, @issued_stars)
  }
}

data History {
  issued: Text,
  scenes: List<Model>,
  // These are about the edits since the last issue.
  cut_sorts: List<Sort> = [],
  are_twins_in_doubt: Bool = false,
}

fn History.apply(edit self, change: Edit, new_id: Int) {
  size = @scenes.size
  match change {
    :insert(at, sort) => {
      @scenes.insert(at % (size + 1), Model { id: new_id, sort })
      if sort == :twin { @are_twins_in_doubt = true }
    }
    :cut(at) => if size > 1 {
      scene = @scenes.remove(at % size)
      @cut_sorts.push(scene.sort)
      if scene.sort == :twin { @are_twins_in_doubt = true }
    }
    :move(at, to) => {
      scene = @scenes.remove(at % size)
      @scenes.insert(to % size, scene)
      @are_twins_in_doubt = true
    }
    :reword(at) => {
      @scenes[at % size].version += 1
      @scenes[at % size].is_reworded = true
    }
    :restage(at) => @scenes[at % size].staging += 1
    :rewrap(at) => @scenes[at % size].is_wrapped = not @scenes[at % size].is_wrapped
    :issue(style) => @issue(style)
  }
}

fn History.mark(self, style: Style) -> Text {
  var draft = "", truth = List<Answer>(), answers = List<Answer>()
  for scene in @scenes {
    line = (draft + scene.heading(none)).count("\n") + 1
    truth.push(Answer { line, number: scene.number })
    draft += scene.typed(style.source)

    // README.md asks for this when a scene is typed under the heading of a similar one that's cut.
    if scene.number is none and scene.sort is :reprise | :twin and @cut_sorts.has(scene.sort) {
      answers.push(Answer { line, number: none })
    }
  }

  if style.source == :issued_copy {
    for number in omitted_numbers(@issued) { draft += notice(number) }
    draft += summary_in(decode(@issued))
  }

  mark_truthfully(@issued, style.encode(draft), truth, answers)
}

// Answers each question that's raised. The draft may be clean, or already marked.
fn mark_truthfully(issued: Str, draft: Str, truth: [Answer], given: [Answer] = []) -> Text {
  marked = revision.mark(issued, draft, given, again: true, clean: true) catch Uncertain(e) {
    asked = truth.filter(answer => e.questions.any(each => each.scene.position == answer.line))
    return mark_truthfully(issued, draft, truth, given + asked)
  }

  marked.text
}

fn notice(number: Str) -> Text { ".OMITTED #{number}#\n\n" }

// Once twins have come, gone or moved, nothing in their text says which is which. So unless their
// numbers say, they may trade places, but they have to keep the same number of issued numbers.
fn History.follow_twins(edit self, live: [Text]) {
  originals = @issued.split_text("INT. STAGE - NIGHT")[1..]
    .filter(rest => rest.contains("marquee"))
    .map(rest => scene_numbers("INT. STAGE - NIGHT{rest}")[0])
  standing = @scenes.count(scene => scene.sort == :twin and scene.number is not none)
  expect originals.count(number => live.has(number)) == standing
  for at, number in live {
    if @scenes[at].sort != :twin { continue }
    @scenes[at].number = if originals.has(number) { number } else { none }
  }

  expect @scenes.count(scene => scene.sort == :twin and scene.number is not none) == standing
}

fn History.issue(edit self, style: Style) {
  marked = @mark(style)
  ever_issued = scene_numbers(@issued) + omitted_numbers(@issued)
  (live, omitted) = (scene_numbers(marked), omitted_numbers(marked))
  expect live.size == @scenes.size and Set.of(live).size == live.size
  expect omitted.sorted() == ever_issued.filter(number => not live.has(number)).sorted()

  if @are_twins_in_doubt and style.source == :bare { @follow_twins(live) }

  var expected = ""
  for at, number in live {
    edit scene = @scenes[at]
    expect if scene.number is none { not ever_issued.has(number) } else { scene.number == number }
    stars: Stars = if scene.number is none {
      :speeches
    } else if scene.is_reworded {
      :reworded
    } else {
      :nothing
    }

    expected += scene.text(number, stars)
    scene = Model { ..scene, number, is_reworded: false, issued_stars: stars }
  }

  var script = decode(above_summary(marked))
  for number in omitted { script = script.replace(notice(number), "") }
  expect script == expected and marked == style.encode(decode(marked))
  expect revision.mark(@issued, marked, again: true).text == marked
  self = History { issued: marked, scenes: @scenes }
}

fn check_history(sorts: [Sort], edits: [Edit]) {
  scenes = List.filled_by(sorts.size, id => Model { id, sort: sorts[id], number: "{id + 1}" })
  var history = History { issued: scenes.map(scene => scene.typed(:numbered)).join(""), scenes }
  for step, change in edits { history.apply(change, new_id: sorts.size + step) }
  history.issue(Style { source: :bare })
}

test "numbers and stars follow each scene through any history" (
  sorts: [Sort; 4],
  edits: List<Edit>,
) {
  check_history(sorts, edits)
}
