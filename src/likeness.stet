// Measures how alike two scenes are, by location, speakers and wording.
import ./script { Line, Scene }
import ./versions { Versions }
import ./voices
import ./words

pub type Percent = u8 where it <= 100

pub data Likeness {
  score: Percent,
  // Much of the shorter scene's wording is in the longer, as after a split or a merge.
  shares_passage: Bool,
  shares_setting: Bool,
}

// These add up to 100.
const heading_weight = 5
const place_weight = 20
const speakers_weight = 15
const wording_weight = 60

data Features { heading: Set<Text>, place: Set<Text>, speakers: Set<Text>, wording: Set<Text> }

// Returns a row for each of the draft's scenes, with a column for each issued one.
pub fn measure(both: Versions) -> List<List<Likeness>> {
  originals = both.issued.scenes.map(scene => features(scene, both.bodies(was: scene).0))
  headings = Index(originals.map(each => each.heading))
  places = Index(originals.map(each => each.place))
  casts = Index(originals.map(each => each.speakers))
  wordings = Index(originals.map(each => each.wording))

  both.draft.scenes.map(scene => {
    own = features(scene, both.bodies(now: scene).1)
    heading = headings.overlaps(own.heading)
    place = places.overlaps(own.place)
    speakers = casts.overlaps(own.speakers)
    wording = wordings.overlaps(own.wording)
    List.filled_by(originals.size, at => Likeness {
      score: u8(
        heading[at].share_of(heading_weight)
          + place[at].share_of(place_weight)
          + speakers[at].share_of(speakers_weight)
          + wording[at].share_of(wording_weight)
      ),
      shares_passage: wording[at].covers_half_of_either(),
      shares_setting: heading[at].common > 0,
    })
  })
}

fn features(scene: Scene, body: [Line]) -> Features {
  // Wording is compared by pairs of words, since any two scenes have many single words in common.
  var speakers = Set<Text>(), wording = Set<Text>(), previous = ""
  for line in body {
    if line.kind == :cue { speakers.add(voices.label(line)) }
    if line.kind is not (:speech | :action) { continue }
    for word in words.split_loosely(line.printed) {
      wording.add("{previous} {word}")
      previous = word
    }
  }

  Features {
    heading: Set.of([scene.setting()]),
    place: Set.of(words.split_loosely(scene.place())),
    speakers,
    wording,
  }
}

// Says which issued scenes have each item, so that one scene is compared with all of them at once.
type Index { holders: Map<Text, List<Size>>, sizes: List<Size> }

fn Index.new(sets: [Set<Text>]) -> Index {
  var holders = Map<Text, List<Size>>()
  for at, items in sets {
    for item in items { holders.get_or_insert(item, []).push(at) }
  }

  Index { holders, sizes: sets.map(items => items.size) }
}

fn Index.overlaps(self, items: Set<Text>) -> List<Overlap> {
  var found = @sizes.map(size => Overlap { common: 0, one: size, other: items.size })
  for item in items {
    holders = @holders.get(item) else continue
    for at in holders { found[at].common += 1 }
  }

  found
}

// The sizes of two sets, and of what they have in common.
data Overlap { common: Int, one: Int, other: Int }

// Only equal sets get the whole weight.
fn Overlap.share_of(self, weight: Int) -> Int {
  if @one + @other == 0 { weight } else { weight * 2 * @common / (@one + @other) }
}

// One pair of words in common is chance.
fn Overlap.covers_half_of_either(self) -> Bool { @common > 1 and 2 * @common >= min(@one, @other) }
