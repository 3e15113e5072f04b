// Finds the parts of a Fountain script that aren't printed: [[notes]] and /* boneyard */.

// This byte is in no UTF-8 text.
const hidden: u8 = 0xff

// Returns the lines with a space for each byte of a comment, so that positions stay as they were.
pub fn blank_out(lines: [Text]) -> List<Text> {
  masked(lines).map(line => as_text(line.map(byte => if byte == hidden { ' ' } else { byte })))
}

// Returns what each line prints. One that ends inside a comment loses its line ending.
pub fn cut_out(lines: [Text]) -> List<Text> {
  masked(lines).map(line => as_text(line.filter(byte => byte != hidden)))
}

// Takes what `cut_out` returns, and says of each line whether it's wholly inside a comment that
// shares a line with printed words.
pub fn swallowed(printed: [Text]) -> List<Bool> {
  var found = List<Bool>()
  for at, text in printed {
    if not text.ends_with("\n") and at + 1 < printed.size { continue }
    joined = printed[found.size..at + 1]
    has_words = joined.any(each => not each.is_blank())
    for each in joined { found.push(has_words and each.is_empty()) }
  }

  found
}

fn as_text(take bytes: List<u8>) -> Text { bytes.into_text() else panic("comments end at ASCII") }

// Hides each byte of a comment. One that's never closed is ordinary text.
fn masked(lines: [Text]) -> List<List<u8>> {
  var bytes = lines.join("").into_bytes(), at = 0
  while at < bytes.size {
    size = comment_size(bytes[at..]) else {
      at += 1
      continue
    }

    for edit byte in bytes[at..at + size] { byte = hidden }
    at += size
  }

  var split = List<List<u8>>(), start = 0
  for line in lines {
    split.push(bytes[start..start + line.size])
    start += line.size
  }

  split
}

fn comment_size(rest: [u8]) -> Int? {
  if rest.starts_with("/*") { return (try rest[2..].find_bytes("*/")) + 4 }
  if not rest.starts_with("[[") { return none }

  // A note can't run past an empty line.
  note = rest[..try rest.find_bytes("]]")]
  if note.contains("\n\n") or note.contains("\n\r\n") { none } else { note.size + 2 }
}

expect blank_out(["a [[é]] b"]) == ["a        b"]
expect blank_out(["a/*\n", "\n", "*/b\n"]) == ["a   ", " ", "  b\n"]
expect blank_out(["a [[\n", "\n", "]] /*/"]) == ["a [[\n", "\n", "]] /*/"]
expect cut_out(["a[[é]]. /*\n", "\n", "*/b\n"]) == ["a. ", "", "b\n"]
