// Steps that several test files share. Those that look into a marked draft go by its plain text,
// and mustn't call the parser that they help to check.
import ./changes { Changes }
import ./questions { Answer }
import ./refusal { Refusal }
import ./revision
import ./script { Script }

pub fn parsed(text: Str) -> Script { script.parse(script.split_lines(text)) }

pub fn changes_in(issued: Str, draft: Str) -> Changes {
  changes.word_by_word(parsed(issued).lines, parsed(draft).lines)
}

// Returns the message that the draft is refused with, or else "accepted".
pub fn refusal_of(issued: Str, draft: Str, answers: [Answer] = []) -> Text {
  _ = revision.mark(issued, draft, answers) catch Refusal(e) { return e.message }
  "accepted"
}

pub fn above_summary(marked: Str) -> Text { marked.cut_text("[[revmark").0 }

// Returns the rest of the text, which is empty if there's no summary.
pub fn summary_in(marked: Str) -> Text { marked[above_summary(marked).size..] }

// A heading or a notice, without its number, and that number.
pub data Numbered { title: Text, number: Text }

// Returns those outside the boneyard, in order. Each has to end in a number.
pub fn numbered_lines(marked: Str) -> List<Numbered> {
  printed = marked.split_text("*/").map(piece => piece.cut_text("/*").0).join("")
  printed.lines()
    .filter(line => ["INT. ", "EXT. ", "."].any(start => line.starts_with(start)))
    .map(line => {
      (title, some(number)) =
        (line.trim().strip_suffix("#") else "").cut_last('#') else panic("{line} has no number")
      Numbered { title: title.trim(), number }
    })
}

pub fn scene_numbers(marked: Str) -> List<Text> {
  numbered_lines(marked).filter(line => line.title != ".OMITTED").map(line => line.number)
}

pub fn omitted_numbers(marked: Str) -> List<Text> {
  numbered_lines(marked).filter(line => line.title == ".OMITTED").map(line => line.number)
}
