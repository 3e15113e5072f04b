// Finds who is in each scene: those who speak or sing in it, and those whom its action names.
import unicode
import ./passages { Word }
import ./script { Line, Script }
import ./voices { Voice }
import ./words

// Each scene's number, and the names of those who are in it.
pub data Casts { issued: Map<Text, Set<Text>>, marked: Map<Text, Set<Text>> }

// Every scene of both copies has to have its number.
pub fn find(issued: Script, marked: Script) -> Casts {
  (was, now) = (read_scenes(issued, marked), read_scenes(marked, issued))
  company = Company((was + now).flat_map(scene => scene.voices))
  Casts {
    issued: Map.of(was, scene => (scene.number, company.present_in(scene))),
    marked: Map.of(now, scene => (scene.number, company.present_in(scene))),
  }
}

// All that shows who is in a scene. `action` has the tokens of each paragraph of action.
data Evidence { number: Text, voices: List<Voice>, action: List<List<Text>> }

// Each scene is read beside its other copy, as it is for stars, so that rewrapped action isn't
// taken for a speech.
fn read_scenes(own: Script, other: Script) -> List<Evidence> {
  counterparts = Map.of(other.scenes, scene => (scene.number, scene))
  own.scenes.map(scene => {
    lines = own.body(scene)
    beside = if counterparts.get(scene.number) is some(found) { other.body(found) } else { [] }
    paragraphs = passages.read_both(lines, beside).0
    Evidence {
      number: scene.number else panic("the scenes are numbered"),
      voices: cues(lines, passages.words_in(paragraphs)).flat_map(cue => voices.read(cue)),
      action: paragraphs.flat_map(paragraph => action_in(paragraph)),
    }
  })
}

// Returns the name above each speech, with any extension that has wrapped onto the next line.
fn cues(lines: [Line], scene: [Word]) -> List<Text> {
  printed = Map.of(lines, line => (line.position, line.printed[..]))
  var found = List<Text>()
  for at, word in scene {
    below = scene.get(at + 1)
    if word.kind != :cue or below?.position == word.position { continue }
    var cue: Text = printed.get(word.position) else panic("a word is on one of its scene's lines")
    if below is some(next) and next.text.starts_with("(") and next.text.ends_with(")") {
      cue += next.text
    }

    found.push(cue)
  }

  found
}

// A song is one paragraph, which may have action above each verse.
fn action_in(paragraph: [Word]) -> List<List<Text>> {
  action = paragraph.filter(word => word.kind == :action)
  action.chunks_by(word => word.verse).map(block => tokens(passages.texts(block)))
}

// Parts each mark from the letters beside it, so that "Jo's" has "Jo". Emphasis is left out.
fn tokens(passage: [Text]) -> List<Text> {
  var found = List<Text>()
  for word in passage {
    var run = ""
    for c in word.chars {
      if not unicode.is_punctuation_or_symbol(c) {
        run.push_char(c)
        continue
      }

      if not run.is_empty() { found.push(replace(edit run, "")) }
      if c is not ('*' | '_') { found.push("{c}") }
    }

    if not run.is_empty() { found.push(run) }
  }

  found
}

// Everyone who speaks or sings.
type Company {
  names: Map<Text, Text> = Map(),  // the first spelling of each name, by its unspaced form
  by_tokens: Map<List<Text>, Text> = Map(),  // the same, by the tokens of any of its spellings
  sizes: Set<Int> = Set(),  // how many tokens a name may have
  found_anywhere: Map<Text, Text> = Map(),  // the names that needn't be whole words, by spelling
}

fn Company.new(heard: [Voice]) -> Company {
  var company = Company {}
  for spelling in Set.of(heard.map(voice => voice.name)) {
    name = company.names.get_or_insert(unspaced(spelling), spelling)
    spelled = tokens(words.split(spelling))
    company.sizes.add(spelled.size)
    company.by_tokens[spelled] = name
    if not can_begin_with_capital(spelling) and is_in_unspaced_language(spelling) {
      company.found_anywhere[spelled.join("")] = name
    }
  }

  company
}

fn unspaced(name: Str) -> Text { name.replace(" ", "") }

// Georgian has capitals, but never begins a word with one. So this goes by title case.
fn can_begin_with_capital(name: Str) -> Bool {
  small = unicode.lower_char(name.char_list().first() else return false)
  unicode.title_char(small) != small
}

fn is_in_unspaced_language(name: Str) -> Bool {
  name.char_list().any(c => {
    unicode.script(c) is :han | :hiragana | :katakana | :thai | :lao | :khmer | :myanmar | :tibetan
  })
}

fn Company.name_of(self, voice: Voice) -> Text {
  @names.get(unspaced(voice.name)) else panic("every voice is in the company")
}

fn Company.present_in(self, scene: Evidence) -> Set<Text> {
  speakers = scene.voices.filter(voice => not voice.is_voice_over).map(voice => @name_of(voice))
  Set.of(speakers + scene.action.flat_map(paragraph => @named_in(paragraph)))
}

fn Company.named_in(self, action: [Text]) -> List<Text> {
  capitals = action.map(token => unicode.nfc(unicode.upper(token)))
  joined = capitals.join("")
  var found = List<Text>()
  for spelling, name in @found_anywhere {
    if joined.contains(spelling) { found.push(name) }
  }

  for at, token in action {
    has_capital = token.char_list().first() is some(c) and unicode.is_upper(c)
    if not has_capital and can_begin_with_capital(capitals[at]) { continue }
    for size in @sizes {
      if @by_tokens.get(capitals[at..].first_items(size)) is some(name) { found.push(name) }
    }
  }

  found
}
