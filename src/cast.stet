// Finds who is in each scene: those who speak or sing in it, and those whom its action names.
import unicode
import ./passages { Word }
import ./script { Line, Script }
import ./voices { Voice }
import ./words

const dot_above = '\u{307}'

// Each scene's number, and the names of those who are in it.
pub data Casts { issued: Map<Text, Set<Text>>, marked: Map<Text, Set<Text>> }

// Every scene of both copies has to have its number.
pub fn find(issued: Script, marked: Script) -> Casts {
  (was, now) = (read_scenes(issued, marked), read_scenes(marked, issued))
  company = Company((was + now).flat_map(scene => scene.voices))
  Casts {
    issued: Map.of(was, scene => (scene.number, company.present_in(scene))),
    marked: Map.of(now, scene => (scene.number, company.present_in(scene))),
  }
}

// All that shows who is in a scene. `action` has the tokens of each paragraph of action.
data Evidence { number: Text, voices: List<Voice>, action: List<List<Text>> }

// Each scene is read beside its other copy, as it is for stars, so that rewrapped action isn't
// taken for a speech.
fn read_scenes(own: Script, other: Script) -> List<Evidence> {
  counterparts = Map.of(other.scenes, scene => (scene.number, scene))
  own.scenes.map(scene => {
    lines = own.body(scene)
    beside = if counterparts.get(scene.number) is some(found) { other.body(found) } else { [] }
    paragraphs = passages.read_both(lines, beside).0
    Evidence {
      number: scene.number else panic("the scenes are numbered"),
      voices: cues(lines, passages.words_in(paragraphs)).flat_map(cue => voices.read(cue)),
      action: paragraphs.flat_map(paragraph => action_in(paragraph)),
    }
  })
}

// Returns the name above each speech, with any extension that has wrapped onto the next line.
fn cues(lines: [Line], scene: [Word]) -> List<Text> {
  printed = Map.of(lines, line => (line.position, line.printed[..]))
  var found = List<Text>()
  for at, word in scene {
    below = scene.get(at + 1)
    if word.kind != :cue or below?.position == word.position { continue }
    var cue: Text = printed.get(word.position) else panic("a word is on one of its scene's lines")
    if below is some(next) and next.text.starts_with("(") and next.text.ends_with(")") {
      cue += next.text
    }

    found.push(cue)
  }

  found
}

// A song is one paragraph, which may have action above each verse.
fn action_in(paragraph: [Word]) -> List<List<Text>> {
  action = paragraph.filter(word => word.kind == :action)
  action.chunks_by(word => word.verse).map(block => tokens(passages.texts(block)))
}

// Parts each mark from the letters beside it, so that "Jo's" has "Jo". Emphasis is left out.
fn tokens(passage: [Text]) -> List<Text> {
  var found = List<Text>()
  for word in passage {
    var run = ""
    for c in word.chars {
      if not unicode.is_punctuation_or_symbol(c) {
        run.push_char(c)
        continue
      }

      if not run.is_empty() { found.push(replace(edit run, "")) }
      if c is not ('*' | '_') { found.push("{c}") }
    }

    if not run.is_empty() { found.push(run) }
  }

  found
}

// Everyone who speaks or sings.
type Company {
  names: Map<Text, Text> = Map(),  // the first spelling of each name, by its identity
  by_tokens: Map<List<Text>, List<Text>> = Map(),  // the same, by the folded tokens of any spelling
  sizes: Set<Int> = Set(),  // how many tokens a name may have
  found_anywhere: Map<Text, List<Text>> = Map(),  // the names that needn't be whole words
}

fn Company.new(heard: [Voice]) -> Company {
  var company = Company {}
  for spelling in Set.of(heard.map(voice => voice.name)) {
    name = company.names.get_or_insert(identity(spelling), spelling)
    spelled = tokens(words.split(spelling)).map(token => folded(token))
    company.sizes.add(spelled.size)
    company.by_tokens.get_or_insert(spelled, []).push(name)
    if not can_begin_with_capital(spelling) and is_in_unspaced_language(spelling) {
      company.found_anywhere.get_or_insert(spelled.join(""), []).push(name)
    }
  }

  company
}

// Names with the same identity are one person.
fn identity(name: Str) -> Text { straightened(name).replace(" ", "") }

fn straightened(text: Str) -> Text { text.replace("’", "'").replace("‘", "'") }

// Returns a token as it's compared in action. Capitals alone won't do, since Turkish makes İ of i,
// and Greek drops its accents.
fn folded(token: Str) -> Text {
  if token.is_ascii() { return token.upper_ascii() }
  var kept = "", letter: Char = ' '
  for c in unicode.nfd(unicode.upper(straightened(token))).char_list() {
    if unicode.category(c) != :nonspacing_mark {
      letter = c
    } else if unicode.script(letter) == :greek or (letter == 'I' and c == dot_above) {
      continue
    }

    kept.push_char(c)
  }

  unicode.nfc(kept)
}

// Georgian has capitals, but never begins a word with one. So this goes by title case.
fn can_begin_with_capital(name: Str) -> Bool {
  small = unicode.lower_char(name.char_list().first() else return false)
  unicode.title_char(small) != small
}

fn is_in_unspaced_language(name: Str) -> Bool {
  name.char_list().any(c => {
    unicode.script(c) is :han | :hiragana | :katakana | :thai | :lao | :khmer | :myanmar | :tibetan
  })
}

fn Company.name_of(self, voice: Voice) -> Text {
  @names.get(identity(voice.name)) else panic("every voice is in the company")
}

fn Company.present_in(self, scene: Evidence) -> Set<Text> {
  speakers = scene.voices.filter(voice => not voice.is_voice_over).map(voice => @name_of(voice))
  Set.of(speakers + scene.action.flat_map(paragraph => @named_in(paragraph)))
}

fn Company.named_in(self, action: [Text]) -> List<Text> {
  capitals = action.map(token => folded(token))
  joined = capitals.join("")
  var found = List<Text>()
  for spelling, names in @found_anywhere {
    if joined.contains(spelling) { found.extend(names) }
  }

  for at, token in action {
    has_capital = token.char_list().first() is some(c) and unicode.is_upper(c)
    if not has_capital and can_begin_with_capital(capitals[at]) { continue }
    for size in @sizes {
      if @by_tokens.get(capitals[at..].first_items(size)) is some(names) { found.extend(names) }
    }
  }

  found
}
