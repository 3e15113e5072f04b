// Finds the paragraphs that stand word for word in both copies of a scene.
import diff
import ./alignment { Start }
import ./passages { Word, has_cue }

pub fn align(was: [List<Word>], now: [List<Word>]) -> List<diff.ItemChange> {
  before = was.map(paragraph => outline(paragraph))
  after = now.map(paragraph => outline(paragraph))

  // If a song and a speech change places, each interruption and the verse below it count toward the
  // song's staying put.
  edits = alignment.by_lines(
    List.filled(was.size, Start.passage),
    List.filled(now.size, Start.passage),
    diff.items(before, after),
    (i, j) => before[i] == after[j],
    is_stray: (_, _) => false,
    weight: j => 1 + 2 * interruptions(now[j]),
  )

  // If a speech is now said more or less often, it's left to the pairing to say which copy is
  // which, by the reworded speeches around them.
  var surplus = Map<List<Text>, Int>()
  for step in edits {
    if step is :removed(at) { surplus.get_or_insert(before[at], 0) -= 1 }
    if step is :added(at) { surplus.get_or_insert(after[at], 0) += 1 }
  }

  surplus.retain((_, count) => count != 0)
  var settled = List<diff.ItemChange>()
  for step in edits {
    if step is :same(i, j)
        and surplus.has(before[i])
        and has_cue(was[i])
        and was[i][0].key() == now[j][0].key() {
      settled.extend([:removed(i), :added(j)])
    } else {
      settled.push(step)
    }
  }

  settled
}

// A song is the same paragraph whatever action is within it.
fn outline(paragraph: [Word]) -> List<Text> {
  paragraph.filter_map(word => if word.interrupts_song() { none } else { some(word.text) })
}

fn interruptions(paragraph: [Word]) -> Int {
  paragraph.filter(word => word.interrupts_song()).chunks_by(word => word.verse).size
}
