// Keeps the closing paragraphs that end both copies, such as THE END, out of the last scene's
// changes.
import ./script { Line, Scene, Script }
import ./words

// `start` is the index of its first line.
data Paragraph { start: Size, wording: List<Text> }

// Ends each script above the closing paragraphs that they share.
pub fn set_aside(edit issued: Script, edit draft: Script) {
  var was = closing_paragraphs(issued.lines), now = closing_paragraphs(draft.lines)
  while was.pop() is some(before) and now.pop() is some(after) and before.wording == after.wording {
    issued.end = before.start
    draft.end = after.start
  }
}

// Returns the lines to compare of a scene, and of its other copy if it has one.
pub fn bodies(own: Script, scene: Scene, other: Script, counterpart: Scene?) -> ([Line], [Line]) {
  found = counterpart else return (own.body(scene), [])
  (body_beside(own, scene, other, found), body_beside(other, found, own, scene))
}

// A last scene keeps those of the closing paragraphs that its other copy has too. Otherwise it
// would seem to have lost a FADE OUT. of its own.
fn body_beside(own: Script, scene: Scene, other: Script, counterpart: Scene) -> [Line] {
  if scene.end <= own.end { return own.body(scene) }
  if counterpart.end > other.end { return own.lines[scene.start + 1..] }
  ours = closing_paragraphs(own.lines)
  theirs = closing_paragraphs(other.lines[..counterpart.end])
  if not wordings(ours).starts_with(wordings(theirs)) { return own.body(scene) }
  own.lines[scene.start + 1..max(own.end, ours.get(theirs.size)?.start else scene.end)]
}

fn wordings(paragraphs: [Paragraph]) -> List<List<Text>> { paragraphs.map(each => each.wording) }

// Returns those that end these lines, in order.
fn closing_paragraphs(lines: [Line]) -> List<Paragraph> {
  var found = List<Paragraph>()
  while last_paragraph(lines[..(found.last()?.start else lines.size)]) is some(paragraph) {
    if not is_closing(paragraph.wording.join(" ")) { break }
    found.push(paragraph)
  }

  found.reversed()
}

fn is_closing(text: Str) -> Bool {
  text.starts_with(">") or text.trim_suffix(".") is "FADE OUT" | "FADE TO BLACK" | "THE END"
}

// Returns none if a heading comes last, or if a comment joins the paragraph to the one above.
fn last_paragraph(lines: [Line]) -> Paragraph? {
  var start = try lines.find_last_where(line => line.kind is not (:blank | :unprinted | :notice))
  var printed = List<Str>()
  for at in reverse 0..start + 1 {
    if lines[at].kind == :unprinted { continue }
    if lines[at].kind is not (:action | :cue | :speech) { break }
    printed.push(lines[at].printed)
    start = at
  }

  // A notice may go above it, and mustn't be hidden in a comment that ends on its first line.
  while lines[start].starts_in_comment and lines[start - 1].kind is :blank | :unprinted {
    start -= 1
  }

  if printed.is_empty() or lines[start].starts_in_comment { return none }
  Paragraph { start, wording: printed.reversed().flat_map(line => words.split(line)) }
}
