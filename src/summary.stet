// The revision summary at the end of a marked script. It's the only text that a later run deletes,
// so it's fenced by two Fountain notes, and the second has a checksum of what's between them.
import crc
import ./refusal { Refusal }

const start_prefix = "[[revmark: revision "
const end_prefix = "[[revmark: end "

pub data Summary {
  revision: u32,
  items: List<Text>,
  is_intact: Bool,  // Nobody has typed in it. Rewrapping doesn't count.
}

// Removes the summary from a file's lines, and returns it. `name` says which copy this is.
pub fn extract(edit lines: List<(Int, Text)>, name: Str) -> Summary? {
  var fences = List<Size>()
  for at, (_, line) in lines {
    // A scene number or a star could supply the space that a prefix ends in.
    if line.contains(start_prefix.trim()) or line.contains(end_prefix.trim()) { fences.push(at) }
  }

  damaged = Refusal {
    message: "the revision summary on line {lines[try fences.first()].0} of {name} is damaged or repeated",
  }

  [start, end] = fences else fail damaged
  revision = revision_in(lines[start].1) else fail damaged
  stated = inside_fence(lines[end].1, end_prefix) else fail damaged
  items: List<Text> = lines[start + 1..end].map(((_, line)) => "{line.trim()}")
  is_intact = stated == checksum(items)
  lines.remove_range(start, end + 1)
  Summary { revision, items, is_intact }
}

fn revision_in(line: Str) -> u32? { u32.of(try (try inside_fence(line, start_prefix)).to_int()) }

fn inside_fence(line: Str, prefix: Str) -> Str? {
  (try line.trim().strip_prefix(prefix)).strip_suffix("]]")
}

// Returns the lines of a summary, which prints on a page of its own.
pub fn block(revision: Int, title: Str, items: [Text]) -> List<Text> {
  var inside: List<Text> = ["", "===", "", "> {title} <", ""]
  inside.extend(items)
  inside.push("")
  ["{start_prefix}{revision}]]"] + inside + ["{end_prefix}{checksum(inside)}]]"]
}

fn checksum(lines: [Text]) -> Text { crc.crc32(0, lines.join(" ").words().list().join("")).hex(8) }
