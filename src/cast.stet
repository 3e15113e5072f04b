// Finds who is in each scene.
import ./passages { Word }
import ./script { Line, Script }
import ./voices { Voice }

// Each scene's number, and the names of those who are in it.
pub data Casts { issued: Map<Text, Set<Text>>, marked: Map<Text, Set<Text>> }

// Every scene of both copies has to have its number.
pub fn find(issued: Script, marked: Script) -> Casts {
  (was, now) = (read_scenes(issued, marked), read_scenes(marked, issued))
  company = Company((was + now).flat_map(scene => scene.voices))
  Casts {
    issued: Map.of(was, scene => (scene.number, company.present_in(scene))),
    marked: Map.of(now, scene => (scene.number, company.present_in(scene))),
  }
}

// All that shows who is in a scene.
data Evidence { number: Text, voices: List<Voice> }

// Each scene is read beside its other copy, as it is for stars, so that rewrapped action isn't
// taken for a speech.
fn read_scenes(own: Script, other: Script) -> List<Evidence> {
  counterparts = Map.of(other.scenes, scene => (scene.number, scene))
  own.scenes.map(scene => {
    lines = own.body(scene)
    beside = if counterparts.get(scene.number) is some(found) { other.body(found) } else { [] }
    paragraphs = passages.read_both(lines, beside).0
    Evidence {
      number: scene.number else panic("the scenes are numbered"),
      voices: cues(lines, passages.words_in(paragraphs)).flat_map(cue => voices.read(cue)),
    }
  })
}

// Returns the name above each speech, with any extension that has wrapped onto the next line.
fn cues(lines: [Line], scene: [Word]) -> List<Text> {
  printed = Map.of(lines, line => (line.position, line.printed[..]))
  var found = List<Text>()
  for at, word in scene {
    below = scene.get(at + 1)
    if word.kind != :cue or below?.position == word.position { continue }
    var cue: Text = printed.get(word.position) else panic("a word is on one of its scene's lines")
    if below is some(next) and next.text.starts_with("(") and next.text.ends_with(")") {
      cue += next.text
    }

    found.push(cue)
  }

  found
}

// Everyone who speaks or sings. `names` has the first spelling of each, by its unspaced form.
type Company { names: Map<Text, Text> = Map() }

fn Company.new(heard: [Voice]) -> Company {
  var company = Company {}
  for voice in heard {
    _ = company.names.get_or_insert(unspaced(voice.name), voice.name)
  }

  company
}

fn unspaced(name: Str) -> Text { name.replace(" ", "") }

fn Company.name_of(self, voice: Voice) -> Text {
  @names.get(unspaced(voice.name)) else panic("every voice is in the company")
}

fn Company.present_in(self, scene: Evidence) -> Set<Text> {
  Set.of(scene.voices.filter(voice => not voice.is_voice_over).map(voice => @name_of(voice)))
}
