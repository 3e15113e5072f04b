// A script with comments in it has to be marked as what it prints.
import ./helpers { above_summary }
import ./margin
import ./questions { Answer }
import ./revision

table Comment   | text: Str {
  note          | "[[or not?]]"
  wrapped_note  | "[[or\nnot?]]"
  boneyard      | "/* é */"
  long_boneyard | "/*\nMARA\nWhy?\n*/"
  parted_note   | "[[or\n \nnot?]]"
  cut_reply     | "/*\n\nMARA\nWhy?\n\nJO\n*/"
}

// Each comment goes just before one of the speech's bytes, but never next to a line break.
fn with_comments(speech: Str, drawn: [(u8, Comment)]) -> Text {
  var text = ""
  for at, byte in speech.bytes {
    is_mid_line = at > 0 and byte != '\n' and speech[at - 1] != '\n'
    for (place, comment) in drawn {
      if is_mid_line and place % speech.size == at { text += comment.text }
    }

    text.push_char(Char(byte))
  }

  "INT. HALL #1#\n\nJO\n{text}\n"
}

test "wherever comments come and go, a speech has a star just when what it prints has changed" (
  was: List<(u8, Comment)>,
  now: List<(u8, Comment)>,
  is_reworded: Bool,
) {
  speech = "I sold it.\nWe owe pounds.\n~All aboard"

  // A word is added, since one that's replaced just after a line break stars both lines.
  edited = if is_reworded { speech.replace("owe", "owe 9") } else { speech }
  marked = revision.mark(with_comments(speech, was), with_comments(edited, now), [
    Answer { line: 1, number: "1" },
  ])
  expect marked.items[0]
    == if is_reworded { "Changed 1: INT. HALL (1 line starred)" } else { "No changes." }
  expect above_summary(marked.text)
    .lines()
    .all(line => line.contains(margin.star) == line.contains("9"))
}
