// Checks that the marked text has all that the writer typed, by comparing the two as plain lines.
//
// The parser can't vouch for its own idea of a number, a star or the summary. So this has its own,
// and must not share code or constants with the rest of the program.
import crc
import unicode

const byte_order_mark = "\u{feff}"
const star = "\u{a0}*"
const letters = ascii_set_where(c => c is 'A'..='Z' | 'a'..='z')

// Every line of the writer's is there, in order, with nothing between but notices and their gaps.
pub fn keeps_words(draft: Str, marked: Str) -> Bool {
  if draft.starts_with(byte_order_mark) != marked.starts_with(byte_order_mark) { return false }
  (typed, written) = (writers_lines(draft), writers_lines(marked))
  var found = 0
  for at, line in written {
    if typed.get(found) is some(original) and (line == original or is_numbered(original, line)) {
      found += 1
    } else if not (is_notice(line) or is_gap(written, at)) {
      return false
    }
  }

  found == typed.size
}

// Returns the numbers of the lines that have a star, counting from 1.
pub fn starred_lines(marked: Str) -> Set<Int> {
  var starred = Set<Int>()
  for index, line in marked.lines() {
    if without_stars(line) != line { starred.add(index + 1) }
  }

  starred
}

// Returns the lines, each without its LF, once the summary and the stars are taken out.
fn writers_lines(text: Str) -> List<Text> {
  // The file's last line may gain a line ending.
  ending = if text.ends_with("\n") { "" } else if text.contains("\r\n") { "\r\n" } else { "\n" }
  whole = text.trim_prefix(byte_order_mark) + ending
  var lines = whole.trim_suffix("\n").split('\n').list()
  if find_summary(lines) is some((first, last)) { lines.remove_range(first, last + 1) }
  lines.filter_map(line => without_stars(line))
}

// Returns the summary's first and last lines. One that's been typed in is the writer's text.
fn find_summary(lines: [Str]) -> (Size, Size)? {
  first = try lines.find_where(line => is_summary_start(line))
  var checksum: u32 = 0
  for at in first + 1..lines.size {
    if lines[at].trim() == "[[revmark: end {checksum.hex(8)}]]" { return (first, at) }
    for word in lines[at].words() { checksum = crc.crc32(checksum, word) }
  }

  none
}

fn is_summary_start(line: Str) -> Bool {
  line.trim().strip_prefix("[[revmark: revision ")?.strip_suffix("]]")?.to_int() is not none
}

// A star goes with the spaces that set it off, and so does a line that has nothing else.
fn without_stars(line: Str) -> Text? {
  var kept = "", rest = line
  while rest.cut_text(star) is (before, some(after)) {
    kept += before
    rest = after
    if not stands_alone(kept, after) {
      kept += star
    } else if not kept.is_blank() {
      while kept.ends_with(" ") { _ = kept.pop() }
    } else if after.is_blank() {
      return none
    } else {
      rest = after.trim_start()
    }
  }

  kept + rest
}

// An asterisk that touches a word is the writer's.
fn stands_alone(before: Str, after: Str) -> Bool {
  (before.bytes.last() else ' ').is_space()
    and ((after.get(0) else ' ').is_space() or after.starts_with("#") or starts_comment(after))
}

fn starts_comment(text: Str) -> Bool { text.starts_with("[[") or text.starts_with("/*") }

// Is it a heading that differs only by having gained a scene number, or another one?
fn is_numbered(typed: Str, written: Str) -> Bool {
  for at in 0..written.size {
    if not written.bytes[at..].starts_with(" #") { continue }
    title = written[..at]
    (number, some(after)) = written[at + 2..].cut('#') else continue
    replaced = typed.strip_prefix(title)?.strip_suffix(after) else continue
    if is_title(title)
        and is_number(number)
        and (after.is_blank() or starts_comment(after.trim_start()))
        and (replaced.is_empty() or is_old_number(replaced, title)) {
      return true
    }
  }

  false
}

// One that's joined to a word needs a digit, or it could be the sharps in C#-F#.
fn is_old_number(tag: Str, title: Str) -> Bool {
  number = tag.trim_prefix(" ").strip_prefix("#")?.strip_suffix("#") else return false
  is_joined = tag.starts_with("#") and letters.has(title.bytes.last() else ' ')
  is_number(number) and (not is_joined or number.bytes.any(b => b.is_digit()))
}

fn is_number(text: Str) -> Bool {
  not text.is_empty() and text.bytes.all(b => b.is_letter() or b.is_digit() or b is '.' | '-')
}

// Does it begin as a heading or a notice does? A comment may come first.
fn is_title(text: Str) -> Bool {
  text.replace("]]", "*/").split_text("*/").any(piece => {
    title = unicode.trim(piece).upper_ascii()
    bare = title.trim_chars(".")
    (title.starts_with(".") and not title.starts_with(".."))
      or bare.starts_with("I/E")
      or bare[..bare.skip(0, letters)] is "INT" | "EXT" | "EST" | "OMIT" | "OMITTED"
  })
}

fn is_notice(line: Str) -> Bool {
  line.trim_suffix("\r").strip_prefix(".OMITTED #")?.strip_suffix("#") is some(number)
    and is_number(number)
}

// An empty line may be added only beside a notice or at the end. Elsewhere it could split a speech.
fn is_gap(lines: [Text], at: Size) -> Bool {
  if not is_empty(lines[at]) { return false }
  below = lines[at..].first_where(line => not is_empty(line)) else return true
  is_notice(below)
    or (lines[..at].last_where(line => not is_empty(line)) is some(above) and is_notice(above))
}

fn is_empty(line: Str) -> Bool { line is "" | "\r" }
