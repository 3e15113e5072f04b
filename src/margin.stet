// Puts revision stars in the right margin, and takes them out again.
import unicode

// The no-break space tells our star from an asterisk that the writer typed, even after rewrapping
// has carried it into the middle of a line.
pub const star = "\u{a0}*"

const star_column = 64
const tab_width = 8

// Returns what to put after `text` to star it. A line that reaches the margin pushes its star out.
pub fn star_after(text: Str) -> Text {
  " ".repeat(max(star_column - star.char_count() - width(text), 1)) + star
}

fn width(text: Str) -> Int {
  var columns = 0
  for index, piece in text.split('\t').list() {
    if index > 0 { columns = (columns + 1).round_up(tab_width) }
    columns += unicode.display_width(piece)
  }

  columns
}

// Removes each star from a line, along with the spaces that set it off. Returns none for a line
// that held only stars, since a blank line in its place would split a speech in two.
pub fn without_stars(line: Str) -> Text? {
  var kept: Text = line
  while find_star(kept) is some(at) {
    before = kept[..at]
    after = kept[at + star.size..]
    if before.is_blank() and after.is_blank() { return none }
    kept = if before.is_blank() {
      before + after.trim_start()
    } else {
      unicode.split_suffix_where(before, c => c == ' ').0 + after
    }
  }

  kept
}

// A star stands alone, or before a comment or a scene number.
// Joined to a word, it's the writer's emphasis.
fn find_star(line: Str) -> Size? {
  for at in 0..line.size {
    if not line.bytes[at..].starts_with(star) { continue }
    after = line.bytes[at + star.size..]
    ends_word = after.is_empty()
      or after[0].is_space()
      or ["[[", "/*", "#"].any(mark => after.starts_with(mark))
    if ends_word and (at == 0 or line[at - 1].is_space()) { return at }
  }

  none
}
