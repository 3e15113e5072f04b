// The last check before a draft is saved. It reads the marked text back as the next revision will,
// and uses nothing that matched, numbered or marked it.
import ./document
import ./script { Line, Script }

pub fn passes(issued_text: Str, draft_text: Str, marked_text: Str) -> Bool {
  issued = document.read_issued(issued_text) catch _ { return false }
  draft = document.read(draft_text, "the draft") catch _ { return false }

  // This fails if any number is missing or repeated.
  marked = document.read_issued(marked_text) catch _ { return false }
  keeps_numbers(issued.script, marked.script)
    and keeps_words(draft.script.lines, marked.script.lines)
}

// Every issued number is still there, and one that was omitted still is.
fn keeps_numbers(issued: Script, marked: Script) -> Bool {
  kinds = Map.of(marked.lines, line => (line.number, line.kind))
  issued.lines.all(line => match line.kind {
    :heading => kinds.has(line.number)
    :notice => kinds.get(line.number) == :notice
    else => true
  })
}

// Every line of the writer's is there, in order, with nothing between but notices and blank lines.
fn keeps_words(draft: [Line], marked: [Line]) -> Bool {
  var found = 0
  for line in marked {
    if draft.get(found) is some(typed) and is_as_typed(typed, line) {
      found += 1
    } else if not (line.text.is_empty() or line.text == script.notice_text) {
      return false
    }
  }

  found == draft.size
}

// The file's last line may have gained a line ending.
fn is_as_typed(typed: Line, marked: Line) -> Bool {
  marked.text == typed.text and marked.rest.strip_prefix(typed.rest) is some("" | "\n" | "\r\n")
}
