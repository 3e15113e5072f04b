// Finds who is in each scene: those who speak or sing in it, and those whom its action names.
import unicode
import ./passages { Word }
import ./script { Line, Script }
import ./versions { Versions }
import ./voices { Voice }
import ./words

const dot_above = '\u{307}'

// Each scene's number, and the names of those who are in it.
pub data Casts { issued: Map<Text, Set<Text>>, marked: Map<Text, Set<Text>> }

// Every scene of both copies has to have its number.
pub fn find(issued: Script, marked: Script) -> Casts {
  both = Versions(issued, marked)
  (was, now) = (read_issued_scenes(both), read_issued_scenes(both.swapped()))
  company = Company((was + now).flat_map(scene => scene.voices))
  Casts {
    issued: Map.of(was, scene => (scene.number, company.present_in(scene))),
    marked: Map.of(now, scene => (scene.number, company.present_in(scene))),
  }
}

// All that shows who is in a scene.
data Evidence { number: Text, voices: List<Voice>, action: List<Action> }

// Each scene is read beside its other copy, as it is for stars, so that rewrapped action isn't
// taken for a speech.
fn read_issued_scenes(both: Versions) -> List<Evidence> {
  counterparts = Map.of(both.draft.scenes, scene => (scene.number, scene))
  both.issued.scenes.map(scene => {
    (lines, beside) = both.bodies(scene, counterparts.get(scene.number))
    paragraphs = passages.read_both(lines, beside).0
    Evidence {
      number: scene.number else panic("the scenes are numbered"),
      voices: cues(lines, passages.words_in(paragraphs)).flat_map(cue => voices.read(cue)),
      action: paragraphs.flat_map(paragraph => action_in(paragraph)),
    }
  })
}

// Returns the name above each speech, with any extension that has wrapped onto the next line.
fn cues(lines: [Line], scene: [Word]) -> List<Text> {
  printed = Map.of(lines, line => (line.position, line.printed[..]))
  var found = List<Text>()
  for at, word in scene {
    below = scene.get(at + 1)
    if word.kind != :cue or below?.position == word.position { continue }
    var cue: Text = printed.get(word.position) else panic("a word is on one of its scene's lines")
    if below is some(next) and next.text.starts_with("(") and next.text.ends_with(")") {
      cue += next.text
    }

    found.push(cue)
  }

  found
}

// A song is one paragraph, which may have action above each verse.
fn action_in(paragraph: [Word]) -> List<Action> {
  action = paragraph.filter(word => word.kind == :action)
  action.chunks_by(word => word.verse).map(block => Action(passages.texts(block)))
}

// A paragraph of action, in tokens. An offset counts the bytes of the folded ones.
data Action {
  typed: List<Text> = [],
  folded: List<Text> = [],
  negations: Set<Int> = Set(),  // the offset of each ending 't
}

fn Action.new(passage: [Text]) -> Action {
  var action = Action {}, offset = 0
  for word in passage {
    typed = tokens(word)
    pieces = typed.map(token => folded(token))
    for at, piece in pieces {
      if at > 0 and piece == "'" and pieces.get(at + 1) == "T" { action.negations.add(offset) }
      offset += piece.size
    }

    action.typed.append(typed)
    action.folded.append(pieces)
  }

  action
}

// Parts each mark from the letters beside it, so that "Jo's" has "Jo". Emphasis is left out.
fn tokens(word: Str) -> List<Text> {
  var found = List<Text>(), run = ""
  for c in word.chars {
    if not unicode.is_punctuation_or_symbol(c) {
      run.push_char(c)
      continue
    }

    if not run.is_empty() { found.push(replace(edit run, "")) }
    if c is not ('*' | '_') { found.push("{c}") }
  }

  if not run.is_empty() { found.push(run) }
  found
}

// Everyone who speaks or sings.
type Company {
  names: Map<Text, Text> = Map(),  // the first spelling of each name, by its identity
  by_tokens: Map<List<Text>, List<Text>> = Map(),  // the same, by the folded tokens of any spelling
  sizes: Set<Int> = Set(),  // how many tokens a name may have
  found_anywhere: Map<Text, List<Text>> = Map(),  // the names that needn't be whole words
}

fn Company.new(heard: [Voice]) -> Company {
  var company = Company {}
  for spelling in Set.of(heard.map(voice => voice.name)) {
    name = company.names.get_or_insert(identity(spelling), spelling)
    spelled = words.split(spelling).flat_map(word => tokens(word)).map(token => folded(token))
    company.sizes.add(spelled.size)
    company.by_tokens.get_or_insert(spelled, []).push(name)
    if not can_begin_with_capital(spelling) and words.is_in_unspaced_language(spelling) {
      company.found_anywhere.get_or_insert(spelled.join(""), []).push(name)
    }
  }

  company
}

// Names with the same identity are one person.
fn identity(name: Str) -> Text { straightened(name).replace(" ", "") }

fn straightened(text: Str) -> Text { text.replace("’", "'").replace("‘", "'") }

// Returns a token as it's compared in action. Capitals alone won't do, since Turkish makes İ of i,
// and Greek drops its accents.
fn folded(token: Str) -> Text {
  if token.is_ascii() { return token.upper_ascii() }
  var kept = "", letter: Char = ' '
  for c in unicode.nfd(unicode.upper(straightened(token))).char_list() {
    if unicode.category(c) != :nonspacing_mark {
      letter = c
    } else if unicode.script(letter) == :greek or (letter == 'I' and c == dot_above) {
      continue
    }

    kept.push_char(c)
  }

  unicode.nfc(kept)
}

// Georgian has capitals, but never begins a word with one. So this goes by title case.
fn can_begin_with_capital(name: Str) -> Bool {
  small = unicode.lower_char(name.char_list().first() else return false)
  unicode.title_char(small) != small
}

fn Company.name_of(self, voice: Voice) -> Text {
  @names.get(identity(voice.name)) else panic("every voice is in the company")
}

fn Company.present_in(self, scene: Evidence) -> Set<Text> {
  speakers = scene.voices.filter(voice => not voice.is_voice_over).map(voice => @name_of(voice))
  Set.of(speakers + scene.action.flat_map(paragraph => @named_in(paragraph)))
}

// The offsets of a name in a paragraph of action, and whose it is.
data Mention { start: Int, end: Int, names: List<Text> }

fn Company.named_in(self, action: Action) -> List<Text> {
  mentions = @find_whole_words(action) + @find_anywhere(action)
  counted = outermost(mentions.filter(each => not action.negations.has(each.end)))
  counted.flat_map(each => each.names)
}

fn Company.find_whole_words(self, action: Action) -> List<Mention> {
  var found = List<Mention>(), start = 0
  for at, token in action.folded {
    has_capital = action.typed[at].char_list().first() is some(c) and unicode.is_upper(c)
    if has_capital or not can_begin_with_capital(token) {
      for size in @sizes {
        spelled = action.folded[at..].first_items(size)
        names = @by_tokens.get(spelled) else continue
        found.push(Mention { start, end: start + spelled.sum(each => each.size), names })
      }
    }

    start += token.size
  }

  found
}

fn Company.find_anywhere(self, action: Action) -> List<Mention> {
  joined = action.folded.join("")
  var found = List<Mention>()
  for spelling, names in @found_anywhere {
    var from = 0
    while joined.bytes[from..].find_bytes(spelling) is some(ahead) {
      start = from + ahead
      found.push(Mention { start, end: start + spelling.size, names })
      from = start + 1
    }
  }

  found
}

// Leaves out each mention that lies within a longer one.
fn outermost(mentions: [Mention]) -> List<Mention> {
  var kept = List<Mention>()
  for mention in mentions.sorted_by(each => (each.start, -each.end)) {
    is_within = kept.last() is some(last)
      and mention.end <= last.end
      and mention.end - mention.start < last.end - last.start
    if not is_within { kept.push(mention) }
  }

  kept
}
