// revmark ISSUED DRAFT
//
// Reads the two scripts, and saves the marked draft over the writer's.
import cli
import file_changes { Snapshot }
import io
import printf
import ./choices
import ./day_report
import ./matching { Uncertain }
import ./questions
import ./refusal { Refusal }
import ./revision
import ./schedule { Day }

// Marks DRAFT in place as the next revision of ISSUED, the last copy that the crew was given.
// Both are Fountain scripts.
data Options {
  issued: cli.File,
  draft: cli.File,
  // say that the heading on that line of DRAFT is that issued scene, or "new"
  matches: List<Match>,
  // say that the heading on that line of DRAFT is a new scene, and give it that number
  numbers: List<Number>,
  again: Bool,    // DRAFT is already marked as this revision, which hasn't gone out
  clean: Bool,    // DRAFT was written in a clean copy, with no revision summary
  dry_run: Bool,  // print the summary, and write nothing
  label: Label?,  // a name for the revision in its summary, such as "Blue, 7 January"
  // report what the revision does to each day in FILE, which has lines like "Tue 12 Jan: 4, 24A"
  schedule: cli.File?,
}

type Match = Text where questions.parse_answer(it) is not none, "has to be like 120=24 or 120=new"

type Number = Text
  where choices.parse(it) is not none,
    "has to be like 120=24C, with a number of digits and any letters A to Z"

type Label = Text where is_one_line(it), "has to be one line of text, with no [[ in it"

fn is_one_line(text: Str) -> Bool {
  not text.is_blank() and not text.contains("[[") and text.bytes.all(byte => byte >= ' ')
}

Options is cli.Cli {
  issued as "ISSUED",
  draft as "DRAFT",
  matches as "--match LINE=SCENE",
  numbers as "--number LINE=NUMBER",
  dry_run as "-n --dry-run",
  schedule as "--schedule FILE"
}

// The program writes in just one way, and only what `revision.mark` has audited and returned.
claim never uses files except [files.read, Snapshot.replace_if_unchanged]

claim before Snapshot.replace_if_unchanged(_, _, saved, _) {
  last revision.mark returned marked and saved == marked.text.bytes
}

fn run(options: Options) {
  // Only the draft is written, and not in a dry run or while any scene is in doubt.
  claim before Snapshot.replace_if_unchanged(_, path, _, _) {
    path == options.draft.path() and not options.dry_run and matching.decide returned _
  }

  // A refused run changes neither file.
  claim if fails Refusal { Snapshot.replace_if_unchanged never called }

  // The draft isn't written until the schedule has been found to be another file.
  claim before Snapshot.replace_if_unchanged(_, path, _, _) {
    if options.schedule is some(file) {
      last io.is_same_file(first, second) returned false and first == file.path() and second == path
    }
  }

  // Only the user can lift a refusal.
  claim before revision.mark(_, _, _, _, _, again, clean) {
    again == options.again and clean == options.clean
  }

  if io.is_same_file(options.issued.path(), options.draft.path()) {
    fail Refusal { message: "the issued copy and the draft are the same file" }
  }

  issued = io.read_text(options.issued.path())
  draft = io.read_text(options.draft.path())
  days = read_schedule(options)
  answers = options.matches.map(text => questions.parse_answer(text) else panic("a Match parses"))
  numbers = options.numbers.map(text => choices.parse(text) else panic("a Number parses"))
  marked =
    revision.mark(issued, draft, answers, numbers, options.label, options.again, options.clean)
  var printed = [marked.title] + marked.items

  // This comes before the save, since it may refuse the schedule.
  if days is some(planned) { printed.append(day_report.lines(planned, issued, marked)) }
  if not options.dry_run { save(options.draft.path(), draft, marked.text) }
  if marked.is_repeat {
    io.print_error(
      "revmark: the draft had already been marked as this revision. If that one went to the crew, run this again with it as ISSUED."
    )
  }

  print_lines(printed) catch e { fail Unprinted { reason: e, is_saved: not options.dry_run } }
}

fn read_schedule(options: Options) -> List<Day>? {
  file = try options.schedule
  if io.is_same_file(file.path(), options.draft.path()) {
    fail Refusal { message: "the schedule and the draft are the same file" }
  }

  schedule.read(io.read_text(file.path()))
}

data Unprinted { reason: io.Error, is_saved: Bool }

fn print_lines(lines: [Text]) {
  io.write_stdout(lines.map(line => printf.replace_control_chars(line) + "\n").join(""))
}

// Fails if the writer has saved the draft again since it was read.
fn save(path: Path, as_read: Str, marked: Str) {
  Snapshot { bytes: copy as_read.bytes }.replace_if_unchanged(path, marked)
}

fn report(exit_code: u8, message: Str) -> u8 {
  io.print_error("revmark: {message}")
  exit_code
}

fn main() -> u8 {
  options = cli.read<Options>("revmark") catch e { return cli.report(e) }
  run(options) catch failure {
    return match failure {
      Uncertain(e) => report(1, questions.describe(e.questions))
      Refusal(e) => report(2, e.message)
      io.Error(e) => report(2, "{e.unquoted()}")
      Unprinted(e) => {
        done = if e.is_saved { "the draft was marked, but " } else { "" }
        report(3, "{done}the summary couldn't be printed: {e.reason.unquoted()}")
      }
    }
  }

  0
}
