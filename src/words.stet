// Splits text into the words that are compared, in a way that doesn't depend on where lines break.
import unicode

// This comes out as a word of its own.
pub const lyric_mark = "~"

pub fn split(line: Str) -> List<Text> { split_around(line, c => is_joint(c) or is_unspaced(c)) }

// Returns the words without case or punctuation. An unspaced phrase stays whole, since any two
// scenes have most of their letters in common.
pub fn split_loosely(line: Str) -> List<Text> {
  split_around(line, c => is_joint(c)).map(word => loose(word)).filter(word => not word.is_empty())
}

fn split_around(line: Str, stands_alone: fn(Char) -> Bool) -> List<Text> {
  var words = List<Text>()
  composed = unicode.nfc(line)
  for typed in unicode.words(composed) {
    if typed.starts_with(lyric_mark) { words.push(lyric_mark) }
    spaced = without_continued(unicode.split_prefix_where(typed, c => c == '~').1)
    if spaced == "*" { continue }  // a star that was typed by hand
    var word = ""
    for c in spaced.chars {
      if stands_alone(c) {
        if not word.is_empty() { words.push(replace(edit word, "")) }
        words.push("{c}")
      } else {
        if c != '.' and word.ends_with("...") { words.push(replace(edit word, "")) }
        word.push_char(c)
      }
    }

    if not word.is_empty() { words.push(word) }
  }

  words
}

// A line may break at one of these marks or a Chinese or Japanese character, with no space there.
fn is_joint(c: Char) -> Bool {
  c is '-' | '\u{2010}' | '–' | '—' | '/' | '…' | '\u{ad}' | '\u{200b}'
    or unicode.char_width(c) == 2
}

// These alphabets put no spaces between words, so a line may break at any letter.
fn is_unspaced(c: Char) -> Bool {
  Int(c) > 127 and unicode.script(c) is :thai | :lao | :khmer | :myanmar
}

// Could a name be joined to the words around it? This has more alphabets than `is_unspaced`, since
// `split` tells Chinese and Japanese by their width, which takes in their punctuation but not
// half-width kana. And it doesn't split Tibetan, which is a limit in README.md.
pub fn is_in_unspaced_language(name: Str) -> Bool {
  name.char_list()
    .any(c => is_unspaced(c) or unicode.script(c) is :han | :hiragana | :katakana | :tibetan)
}

// Nobody says (CONT'D), and it comes and goes as a script is edited.
fn without_continued(word: Str) -> Text {
  if not word.has('(') { return word }
  for mark in ["(cont'd)", "(cont’d)"] {
    at = word.lower_ascii().find_bytes(mark) else continue
    return word[..at] + word[at + mark.size..]
  }

  word
}

// Returns a word without its case or punctuation, for judging whether two scenes are alike.
pub fn loose(word: Str) -> Text {
  var letters = ""
  for c in word.chars {
    if unicode.is_letter(c) or unicode.is_digit(c) { letters.push_char(unicode.fold_char(c)) }
  }

  letters
}

expect split("  Well,\tno.\r\n") == ["Well,", "no."]
expect split("well-known") == split("well-\nknown")
expect split("wait—no") == split("wait\n—no")
expect split("歌おう") == split("歌\nおう")
expect split("cafe\u{301}") == split("café")
expect split("MARA (CONT'D)   *") == ["MARA"]
expect split("~La ~*") == ["~", "La", "~"]
expect loose("“Don't!”") == "dont"
expect split_loosely("Oh - ฉันรักเธอ!") == ["oh", loose("ฉันรักเธอ")]
expect ["ﾏﾘ", "བཀྲ་ཤིས"].all(name => is_in_unspaced_language(name) and split(name).size == 1)
