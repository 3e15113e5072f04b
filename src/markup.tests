// Marks scripts that are made of odd fragments. A run that the audit stops would panic.
import unicode
import ./day_report
import ./helpers { refusal_of }
import ./margin
import ./matching { Uncertain }
import ./questions { Answer }
import ./refusal { Refusal }
import ./revision { Revision }
import ./schedule

// Every draft here begins with issued scene 1, however little it resembles that.
const opening_match: List<Answer> = [Answer { line: 1, number: "1" }]

table Fragment   | text: Str {
  heading        | "INT. HALL"
  forced         | ".DREAM"
  number         | " #1#"
  notice         | "\n.OMITTED #2#\n"
  cue            | "\n\nMARA\n"
  word           | "déjà"
  lyric          | "~"
  section        | "# "
  spaces         | "  "
  newline        | "\n"
  windows        | "\r\n"
  paragraph      | "\n\n"
  star           | " \u{a0}*"
  open_note      | "[["
  close_note     | "]]"
  open_boneyard  | "/*"
  close_boneyard | "*/"
  shouted        | "NO! "
  aside          | "(beat)"
  sharps         | " C#-F#"
  lettered       | "#2a#"
  omitted        | "\nomitted #2a#"
  asterisk       | " *"
  no_break       | "\u{a0}"
  tab            | "\t"
  the_end        | "\n\nTHE END"
  centered       | "> "
}

fn is_about_markup(refused: Refusal) -> Bool {
  refused.message.starts_with("a comment ends")
    or refused.message.contains("of the draft has a scene number, but")
    or refused.message.contains("of the draft looks like a heading, but")
}

fn check_odd_draft(ending: Str) {
  issued = "INT. HALL #1#\n\nMARA\ndéjà vu\n\n.OMITTED #2#\n\nEXT. YARD #3#\n"
  marked = revision.mark(
    issued,
    "INT. HALL #1#\n\nMARA\ndéjà {ending}",
    opening_match,
  ) catch failure {
    if failure is Refusal(e) {
      expect e.message.contains("omits scene 2") or is_about_markup(e)
    }

    return
  }

  expect marked.text.starts_with("INT. HALL #1#\n") and marked.text.contains("#3#")
}

test "however odd a draft's markup is, its marks pass the audit" (fragments: List<Fragment>) {
  check_odd_draft(fragments.map(fragment => fragment.text).join(""))
}

test "a notice isn't hidden in a boneyard that ends on the next heading's line" {
  check_odd_draft(each("\n\n/*\nold\n\n*/ INT. BARN\n", "*/*/\r\n*/INT. HALL"))
}

test "a notice's blank line doesn't turn the end of a speech into a heading" {
  check_odd_draft(each("\r\nINT. HALL\r\nINT. HALL", "\r\n(reading)\r\nINT. HALL"))
}

// Marks a clean draft, and takes each scene that's raised for a new one. Returns none if the draft
// is refused.
fn mark_anyway(issued: Str, draft: Str, answers: [Answer]) -> Revision? {
  revision.mark(issued, draft, answers, clean: true) catch failure {
    match failure {
      Uncertain(e) => mark_anyway(
        issued,
        draft,
        answers + e.questions.map(each => Answer { line: each.scene.position, number: none }),
      )
      Refusal(e) => {
        expect e.message.contains("omit") or is_about_markup(e)
        none
      }
    }
  }
}

// Each fragment may be in the first revision, the second or both.
test "odd markup passes the audit in both copies, and isn't a change once it's issued" (
  fragments: List<(Fragment, Bool, Bool)>,
) {
  var issued = "INT. HALL #1#\n\nEXT. YARD #3#\n", first = "INT. HALL\n\n", second = copy first
  for (fragment, is_gone, is_late) in fragments {
    if is_gone or not is_late { first += fragment.text }
    if not is_gone { second += fragment.text }
  }

  for draft in [first, second] {
    marked = mark_anyway(issued, draft, opening_match) else return
    expect revision.mark(issued, marked.text, again: true).text == marked.text
    days = schedule.read("Mon: 1")
    expect day_report.lines(days, issued, marked).has("SCHEDULE")
    issued = marked.text
    next = revision.mark(issued, issued)
    expect next.items == ["No changes."]
    expect day_report.lines(days, issued, next) == ["", "SCHEDULE", "No day is affected."]
    expect next.text.lines().all(line => margin.without_stars(line) == line)
  }
}

table Title | text: Str {
  interior  | "INT. HALL"
  montage   | "MONTAGE - THE TRAIN"
  quiet     | "Later that night"
  song      | "\"ALL ABOARD\""
  notice    | "OMITTED"
  wordy     | "SCENE OMITTED"
}

table Dress  | before: Str | after: Str {
  plain      | ""          | ""
  forced     | "."         | ""
  bold       | "**"        | "**"
  underlined | "_"         | "_"
  centered   | "> "        | " <"
  starred    | ""          | "   *"
  pasted     | "\u{a0}"    | "\u{a0}"
  noted      | "[[a]]\n"   | " [[b]]"
}

// This looks for the number in the text, and doesn't ask the parser where the headings are.
test "however a numbered line is typed, cutting it leaves its notice, or the copy is refused" {
  (title, dress) = (each(Title.all), each(Dress.all))
  line = "{dress.before}{title.text} #1A#{dress.after}"
  issued = "INT. BARN #1#\n\n{line}{each("\n", "\n\n")}Wheels.\n"
  draft = "INT. BARN #1#\n\nEXT. YARD\n\nJO\nGo.\n"
  marked = revision.mark(issued, draft, opening_match) catch Refusal(e) {
    expect e.message.contains("of the issued copy")
    expect not (title is :interior | :notice and dress is :plain | :forced | :noted)
    return
  }

  expect marked.text.lines().filter(each => each.contains("#1A#")) == [".OMITTED #1A#"]
}

test "a draft with any scrap of a fence is marked, or refused as damaged" {
  fence = each("[[revmark: revision 1]]", "[[revmark: end 00000000]]")
  line = each("", "EXT. YARD ", "JO\n") + fence[..each(0..=fence.size)]
  marked = revision.mark(
    "INT. HALL #1#\n",
    "INT. HALL #1#\n\n{line}\n",
    opening_match,
  ) catch Refusal(e) {
    expect e.message.contains("is damaged")
    return
  }

  for at, typed in line.lines() { expect marked.text.lines()[at + 2].starts_with(typed.trim()) }
}

table Cut  | text: Str {
  leading  | "1A OMITTED"
  trailing | "OMITTED 1A"
  wordy    | "SCENE 1A OMITTED."
  several  | "SCS. 1A-1C, 4 (OMITTED)"
  joined   | "1A—OMITTED"
  margins  | "1A\tOMITTED\t1A"
  hashed   | "#1A OMITTED"
  titled   | "MONTAGE [[the train]] 1A - OMITTED"
}

// What stands above and below it. With a line straight below, Fountain takes it for a name.
table Setting | above: Str         | below: Str {
  apart       | "\nRain.\n\n"      | "\n"
  listed      | "\n"               | "1D OMITTED\n"
  headed      | ""                 | "Wheels.\n"
  noticed     | "\n.OMITTED #9#\n" | ""
  outlined    | "\n# Act two\n"    | ""
  sung        | "\nJO\n~La\n\n"    | "\n~La\n"
}

test "however a cut is recorded in capitals, its number isn't left free" {
  (cut, dress, setting) = (each(Cut.all), each(Dress.all), each(Setting.all))
  top = "INT. BARN #1#\n{setting.above}{dress.before}"
  recorded = "{top}{cut.text}{dress.after}\n{setting.below}"

  // With a period in front it's a heading, which needs a number only in the issued copy. A cut
  // that's listed below it is found first.
  is_heading = dress == :forced and cut != :hashed
  line = top.count("\n") + if is_heading and setting == :listed { 2 } else { 1 }
  expect refusal_of(recorded, "INT. BARN #1#\n\nEXT. YARD\n", opening_match)
    .contains("line {line} of the issued copy")
  if not is_heading {
    expect refusal_of("INT. BARN #1#\n", recorded, opening_match)
      .contains("line {line} of the draft")
  }
}

table Said | text: Str                   | is_words: Bool {
  spoken   | "Go home."                  | true
  shouted  | "GO HOME!"                  | true
  sung     | "~Go home"                  | true
  echoed   | "~(go home)"                | true
  muttered | "Go home (and\nstay there)" | true
  prompted | "(beat) Go home."           | true
  framed   | "(beat) Go home. (sighs)"   | true
  noted    | "Go home. [[a\nb]]"         | true
  aside    | "(reading)"                 | false
  wrapped  | "(reading\nit\naloud)"      | false
  nested   | "(reading (badly))"         | false
  starred  | "(reading)   *"             | false
  queried  | "(reading) [[aloud?]]"      | false
}

// A note may stand between them, since it doesn't print.
test "a heading below a speech is refused, unless it's read out after a name or a parenthetical" (
  speech: List<Said>,
  has_note: Bool,
  is_windows: Bool,
) {
  above = "INT. BARN #1#\n\nJO\n"
    + speech.map(said => "{said.text}\n").join("")
    + if has_note { "[[a]]\n" } else { "" }
  typed = "{above}{each("INT.", "EXT.")} YARD - DAY\n\nWheels.\n"
  draft = if is_windows { typed.replace("\n", "\r\n") } else { typed }
  outcome = refusal_of("INT. BARN #1#\n", draft, opening_match)
  if speech.last()?.is_words else false {
    expect outcome.starts_with("line {above.count("\n") + 1} of the draft")
  } else {
    expect outcome == "accepted"
  }
}

table Indented | text: Str {
  heading      | "EXT. YARD"
  numbered     | ".DREAM #7#"
  notice       | ".OMITTED #2#"
  cut          | "2A OMITTED"
  name         | "MARA"
  forced_name  | "@McCoy"
  aside        | "(beat)"
  words        | "Mara waits."
  lyric        | "~La la"
  action       | "!BANG #4#"
  emphasis     | "*Very* well."
  centered     | "> INTERVAL <"
  transition   | "FADE IN:"
}

const unicode_spaces =
  "\u{a0}\u{1680}\u{2000}\u{2003}\u{2007}\u{200a}\u{202f}\u{205f}\u{3000}".char_list()

data Row { line: Indented, space: u8, has_gap: Bool, has_note: Bool }

fn indented(rows: [Row], spaces: [Char]) -> Text {
  var text: Text = "INT. HALL #1#\n"
  for row in rows {
    if row.has_gap { text += "\n" }
    if row.has_note { text += "[[a]]" }
    text += "{spaces[row.space % spaces.size]}{row.line.text}\n"
  }

  text
}

// Returns the words of each line of the marked draft and its report, or else of the refusal.
fn words_written(draft: Str) -> List<Text> {
  issued = "INT. HALL #1#\n\nMARA\n~La la\n\n.OMITTED #2#\n"
  marked = revision.mark(issued, draft, opening_match) catch Refusal(e) { return [e.message] }

  report = day_report.lines(schedule.read("Mon: 1"), issued, marked)
  marked.text.lines().map(line => unicode.words(line).join(" ")) + report
}

test "any printed line reads the same whichever space indents it" (rows: List<Row>) {
  expect words_written(indented(rows, unicode_spaces)) == words_written(indented(rows, [' ']))
}
