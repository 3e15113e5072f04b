// Reads a Fountain script, and separates what the writer typed from its scene numbers and stars.
import unicode
import ./comments
import ./margin
import ./parentheticals
import ./words

pub type Kind = blank | unprinted | title_page | heading | notice | cue | speech | action

pub data Line {
  kind: Kind,
  // `text + rest` is the line as the writer typed it. A number or a star goes between the two.
  text: Text,
  rest: Text,
  printed: Text,  // trimmed, and with no comments or scene number
  number: Text?,  // the scene number that a heading or an omitted notice came with
  position: Int,  // the line's number in its file
  starts_in_comment: Bool = false,
}

// A scene runs from its heading up to the next scene's. An omitted notice doesn't end it, so that
// whatever is typed below a notice still belongs to a scene.
pub data Scene { start: Size, end: Size, heading: Text, number: Text?, position: Int }

// To compare a scene's lines, get them from `Versions`, which knows where the last scene stops.
pub data Script { lines: List<Line>, scenes: List<Scene> }

pub const notice_text = ".OMITTED"

const heading_prefixes: List<Text> = [
  "INT./EXT", "EXT./INT", "INT/EXT", "EXT/INT", "INT", "EXT", "EST", "I/E",
]

// Returns each line with its ending, after its position.
pub fn split_lines(source: Str) -> List<(Int, Text)> {
  var lines = List<(Int, Text)>(), rest = source
  while not rest.is_empty() {
    size = if rest.find('\n') is some(at) { at + 1 } else { rest.size }
    lines.push((lines.size + 1, rest[..size]))
    rest = rest[size..]
  }

  lines
}

pub fn parse(source: [(Int, Text)]) -> Script {
  typed = source.filter_map(((position, line)) => some((position, try margin.without_stars(line))))
  texts = typed.map(((_, line)) => line)
  (visible, printed) = (comments.blank_out(texts), comments.cut_out(texts))
  is_swallowed = comments.swallowed(printed)

  var lines = List<Line>(), previous = Kind.blank, hides_gap = false
  for index, (position, line) in typed {
    shown = trimmed(visible[index])
    kind = if index == 0 and starts_title_page(visible[0]) {
      Kind.title_page
    } else if is_swallowed[index] and line.is_blank() and previous is :cue | :speech {
      // It doesn't end the speech, but a heading below it still counts.
      hides_gap = true
      Kind.unprinted
    } else if hides_gap and classify(line, shown, :blank, follows_gap: true) == :heading {
      Kind.heading
    } else {
      classify(line, shown, previous, follows_gap: index > 0 and texts[index - 1].is_blank())
    }

    starts_in_comment = index > 0 and not visible[index - 1].ends_with("\n")
    lines.push(Line { ..make_line(kind, line, visible[index], position), starts_in_comment })
    if kind != :unprinted { (previous, hides_gap) = (kind, false) }
  }

  demote_silent_cues(edit lines)
  close_up_comments(edit lines, printed)
  Script { scenes: find_scenes(lines), lines }
}

// The numbers of the scenes and the omitted notices, in order.
pub fn Script.numbers(self) -> List<Text> { @lines.filter_map(line => line.number) }

pub fn Line.takes_number(self) -> Bool { @kind is :heading | :notice }

// Returns the first line that opens a paragraph and ends in a scene number, but isn't a heading.
pub fn Script.stray_number(self) -> read Line? {
  @first_opener(line => line.kind != :unprinted and looks_numbered(line.printed))
}

// Returns the first line that opens a paragraph and records a cut, but isn't a notice.
pub fn Script.stray_cut(self) -> read Line? { @first_opener(line => looks_omitted(line.printed)) }

// Searches each paragraph's first line, if it's action, a name, a section or a synopsis. It passes
// over one that begins with !, since in Fountain that insists on action.
fn Script.first_opener(self, is_wanted: fn(Line) -> Bool) -> read Line? {
  var is_mid_paragraph = false
  for line in @lines {
    is_opener = line.kind is :action | :cue | :unprinted and not is_mid_paragraph
    if is_opener and not line.printed.starts_with("!") and is_wanted(line) { return line }
    if line.kind != :unprinted { is_mid_paragraph = line.kind == :action }
  }

  none
}

fn looks_omitted(printed: Str) -> Bool {
  printed.bytes.any(b => b.is_digit())
    and is_in_capitals(printed)
    and unicode.split_where(printed, c => not unicode.is_letter(c)).has("OMITTED")
}

// Emphasis or a star typed by hand may follow the number.
fn looks_numbered(printed: Str) -> Bool {
  bare = unicode.trim(unicode.trim_where(printed, c => c is ' ' | '*' | '_' | '<'))
  cut_number(bare).1 is some(number) and number.bytes.any(b => b.is_digit())
}

// Returns the first line that's speech only because it's straight below dialogue or lyrics.
pub fn Script.buried_heading(self) -> read Line? {
  asides = parentheticals.find(@lines)
  var is_below_words = false
  for line in @lines {
    is_speech = line.kind == :speech
    if line.kind == :unprinted or (is_speech and line.printed.is_empty()) { continue }
    if is_speech and is_below_words and is_heading(line.printed, is_set_apart: false) {
      return line
    }

    is_below_words = is_speech and not asides.has(line.position)
  }

  none
}

// Returns where a scene is set, without INT. or EXT. or the time of day.
pub fn Scene.place(self) -> Str {
  place = after_heading_prefix(@heading) else @heading[..]
  for at in reverse 0..place.size {
    if [" - ", " -- ", " – ", " — "].any(dash => place.bytes[at..].starts_with(dash)) {
      return place[..at].trim()
    }
  }

  place.trim()
}

// Returns a heading's INT. or EXT., place and time of day, without case, spacing or punctuation.
pub fn Scene.setting(self) -> Text {
  spelled = unicode.fold_full(words.split(@heading).join(""))
  unicode.split_where(spelled, c => unicode.is_punctuation_or_symbol(c)).join("")
}

// Any Unicode space may indent a line, as after pasting from mail or typing in Chinese.
fn trimmed(line: Str) -> Str {
  unicode.split_prefix_where(line, c => c.is_space()).1.trim_end()
}

fn classify(line: Str, printed: Str, previous: Kind, follows_gap: Bool) -> Kind {
  is_speaking = previous is :cue | :speech
  if line.is_blank() {
    // In Fountain, a line of exactly two spaces is a pause within a speech.
    return if is_speaking and line is "  \n" | "  \r\n" { :unprinted } else { :blank }
  }

  if printed.is_empty() { return :unprinted }
  (title, number) = cut_number(printed)
  if is_notice(title, has_number: number is not none) { return :notice }

  // A character may read a heading aloud, and rewrapping may leave it on a line of its own.
  if is_speaking and not follows_gap and number is none { return :speech }
  if is_heading(title, is_set_apart: previous == :blank or number is not none) { return :heading }
  if is_speaking or printed.starts_with("~") { return :speech }
  if previous == :title_page { return :title_page }
  if previous == :action { return :action }
  if printed[0] is '#' | '=' { return :unprinted }  // a section, a synopsis or a page break
  if could_be_cue(printed) { :cue } else { :action }
}

fn make_line(kind: Kind, line: Str, visible: Str, position: Int) -> Line {
  if kind is not (:heading | :notice) {
    // A star has to go before a comment that runs on to the next line, or it wouldn't print.
    opens_comment = line.ends_with("\n") and not visible.ends_with("\n") and not visible.is_blank()
    text = if opens_comment { line[..visible.trim_end().size] } else { line.trim_end() }
    return Line {
      kind,
      text,
      rest: line[text.size..],
      printed: trimmed(visible),
      number: none,
      position,
    }
  }

  // Notes may come before or after the number.
  end = visible.trim_end().size
  (title, number) = cut_number(visible[..end])
  text = line[..title.size].trim_suffix(" ")
  Line { kind, text, rest: line[end..], printed: trimmed(title).trim_prefix("."), number, position }
}

// Splits "INT. HALL #24a#" into "INT. HALL " and 24A.
fn cut_number(printed: Str) -> (Str, Text?) {
  inner = printed.strip_suffix("#") else return (printed, none)
  (title, some(number)) = inner.cut_last('#') else return (printed, none)
  is_number =
    not number.is_empty() and number.bytes.all(b => b.is_digit() or b.is_letter() or b is '.' | '-')

  // In ".MEDLEY IN C#-F#", they're sharps.
  is_sharp = (title.bytes.last() else ' ').is_letter() and not number.bytes.any(b => b.is_digit())
  if is_number and not is_sharp { (title, number.upper_ascii()) } else { (printed, none) }
}

fn starts_title_page(line: Str) -> Bool {
  (key, some(_)) = line.cut(':') else return false
  [
    "title", "credit", "author", "authors", "source", "draft date", "date", "contact", "revision",
  ].any(known => key.equals_no_case_ascii(known))
}

fn is_notice(title: Str, has_number: Bool) -> Bool {
  (has_number or title.starts_with("."))
    and title.trim().trim_chars(".").upper_ascii() is "OMITTED" | "OMIT"
}

// Fountain wants a blank line before a heading. A plain INT. or EXT. in capitals counts without
// one, since a scene that was missed would go unnumbered.
fn is_heading(title: Str, is_set_apart: Bool) -> Bool {
  if not is_set_apart {
    return (title.starts_with("INT. ") or title.starts_with("EXT. ")) and is_in_capitals(title)
  }

  if title.strip_prefix(".") is some(forced) {
    return forced.char_list().first() is some(c) and (unicode.is_letter(c) or c.is_digit())
  }

  after_heading_prefix(title) is not none
}

fn after_heading_prefix(title: Str) -> Str? {
  for prefix in heading_prefixes {
    if title.first_bytes(prefix.size).equals_no_case_ascii(prefix)
        and title.get(prefix.size) is some('.' | ' ') {
      return title[prefix.size + 1..]
    }
  }

  none
}

fn could_be_cue(printed: Str) -> Bool {
  if printed[0] == '@' { return true }
  if printed[0] is '!' | '>' or printed.ends_with(" TO:") or printed == "FADE IN:" { return false }
  is_in_capitals(printed.cut('(').0)
}

fn is_in_capitals(text: Str) -> Bool {
  chars = text.char_list()
  chars.any(c => unicode.is_upper(c)) and not chars.any(c => unicode.is_lower(c))
}

// Capitals with nothing said below them are action.
fn demote_silent_cues(edit lines: List<Line>) {
  var next = Kind.blank
  for index in reverse 0..lines.size {
    edit line = lines[index]
    if line.kind == :cue and next != :speech { line.kind = :action }
    if line.kind != :unprinted { next = line.kind }
  }
}

// A comment doesn't part a word. If it runs over lines, the word belongs to the first of them.
fn close_up_comments(edit lines: List<Line>, printed: [Text]) {
  var unfinished: Size? = none
  for index, text in printed {
    if text.is_empty() { continue }
    above = unfinished.take()
    if lines[index].kind is not (:cue | :speech | :action) { continue }

    var rest = text[..]
    if above is some(at) and lines[at].kind == lines[index].kind {
      tail = unicode.split_prefix_where(text, c => not c.is_space()).0
      lines[at].printed += tail
      rest = text[tail.size..]
    }

    lines[index].printed = trimmed(rest)
    if text.trim_end() == text {
      unfinished = if rest.is_empty() { copy above } else { index }
    }
  }
}

fn find_scenes(lines: [Line]) -> List<Scene> {
  var scenes = List<Scene>()
  for start, line in lines {
    if line.kind != :heading { continue }
    if edit scenes.last() is some(scene) { scene.end = start }
    scenes.push(Scene {
      start,
      end: lines.size,
      heading: line.printed,
      number: line.number,
      position: line.position,
    })
  }

  scenes
}
