// Finds the parts of a Fountain script that aren't printed: [[notes]] and /* boneyard */.

// Returns the lines with a space for each byte of a comment, so that positions stay as they were.
// A comment that's never closed is ordinary text.
pub fn blank_out(lines: [Text]) -> List<Text> {
  var bytes = lines.join("").into_bytes(), at = 0
  while at < bytes.size {
    size = comment_size(bytes[at..]) else {
      at += 1
      continue
    }

    for edit byte in bytes[at..at + size] { byte = ' ' }
    at += size
  }

  var visible = List<Text>(), start = 0
  for line in lines {
    visible.push(bytes[start..start + line.size].utf8() else panic("comments end at ASCII"))
    start += line.size
  }

  visible
}

fn comment_size(rest: [u8]) -> Int? {
  if rest.starts_with("/*") { return (try rest[2..].find_bytes("*/")) + 4 }
  if not rest.starts_with("[[") { return none }

  // A note can't run past an empty line.
  note = rest[..try rest.find_bytes("]]")]
  if note.contains("\n\n") or note.contains("\n\r\n") { none } else { note.size + 2 }
}

expect blank_out(["a [[é]] b"]) == ["a        b"]
expect blank_out(["a/*\n", "\n", "*/b\n"]) == ["a   ", " ", "  b\n"]
expect blank_out(["a [[\n", "\n", "]] /*/"]) == ["a [[\n", "\n", "]] /*/"]
