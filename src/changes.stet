// Says what has changed in a scene: the lines that earn a star, and what the summary has to add.
import ./comparison { Comparison }
import ./moves
import ./passages
import ./script { Line, Scene }
import ./versions { Versions }
import ./words
import ./wrapping

pub data Changes {
  starred: Set<Int> = Set(),      // the positions of the draft's changed dialogue and lyrics
  cut_speeches: List<Text> = [],  // who lost a whole speech, which leaves no line to star
  is_action_changed: Bool = false,
  former_heading: Text? = none,
}

pub fn Changes.is_empty(self) -> Bool { self == Changes {} }

pub fn compare_scenes(both: Versions, was: Scene, now: Scene) -> Changes {
  (before, after) = both.bodies(was, now)
  var changes = between(before, after)
  if words.split(was.heading) != words.split(now.heading) { changes.former_heading = was.heading }
  changes
}

// A line break can change how a line reads, so this looks for rewrapping before it compares.
pub fn between(issued: [Line], draft: [Line]) -> Changes {
  claim if wrapping.is_only_change(issued, draft) { result.is_empty() }

  if wrapping.is_only_change(issued, draft) { Changes {} } else { compare(issued, draft) }
}

pub fn compare(issued: [Line], draft: [Line]) -> Changes {
  (was, now) = passages.read_both(issued, draft)
  found = Comparison(was, now)
  Changes {
    starred: found.starred,
    cut_speeches: moves.true_cuts(was, now, found.ledger).map(cut => cut.name()),
    is_action_changed: found.is_action_changed,
  }
}
