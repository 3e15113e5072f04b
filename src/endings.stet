// Finds the closing paragraphs that end a script or a scene, such as FADE OUT. and THE END.
import ./script { Line }
import ./words

// `start` is the index of its first line.
data Paragraph { start: Size, wording: List<Text> }

// Returns the index in each list at which the closing paragraphs that end both alike begin. That's
// its size if there are none.
pub fn shared_start(issued: [Line], draft: [Line]) -> (Size, Size) {
  var was = closing_paragraphs(issued), now = closing_paragraphs(draft)
  var starts: (Size, Size) = (issued.size, draft.size)
  while was.pop() is some(before) and now.pop() is some(after) and before.wording == after.wording {
    starts = (before.start, after.start)
  }

  starts
}

// If the closing paragraphs of `lines` begin with all those of `other`, returns the index of the
// line where the rest of them begin.
pub fn end_of_repeated(lines: [Line], other: [Line]) -> Size? {
  (ours, theirs) = (closing_paragraphs(lines), closing_paragraphs(other))
  if not wordings(ours).starts_with(wordings(theirs)) { return none }
  ours.get(theirs.size)?.start else lines.size
}

fn wordings(paragraphs: [Paragraph]) -> List<List<Text>> { paragraphs.map(each => each.wording) }

// Returns those that end these lines, in order.
fn closing_paragraphs(lines: [Line]) -> List<Paragraph> {
  var found = List<Paragraph>()
  while last_paragraph(lines[..(found.last()?.start else lines.size)]) is some(paragraph) {
    if not is_closing(paragraph.wording.join(" ")) { break }
    found.push(paragraph)
  }

  found.reversed()
}

fn is_closing(text: Str) -> Bool {
  text.starts_with(">") or text.trim_suffix(".") is "FADE OUT" | "FADE TO BLACK" | "THE END"
}

// Returns none if a heading comes last, or if a comment joins the paragraph to the one above.
fn last_paragraph(lines: [Line]) -> Paragraph? {
  var start = try lines.find_last_where(line => line.kind is not (:blank | :unprinted | :notice))
  var printed = List<Str>()
  for at in reverse 0..start + 1 {
    if lines[at].kind == :unprinted { continue }
    if lines[at].kind is not (:action | :cue | :speech) { break }
    printed.push(lines[at].printed)
    start = at
  }

  // A notice may go above it, and mustn't be hidden in a comment that ends on its first line.
  while lines[start].starts_in_comment and lines[start - 1].kind is :blank | :unprinted {
    start -= 1
  }

  if printed.is_empty() or lines[start].starts_in_comment { return none }
  Paragraph { start, wording: printed.reversed().flat_map(line => words.split(line)) }
}
