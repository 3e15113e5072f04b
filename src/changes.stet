// Says what has changed in a scene: the lines that earn a star, and what the summary has to add.
import ./comparison { Comparison }
import ./moves
import ./passages
import ./script { Line, Scene }
import ./versions { Versions }
import ./words
import ./wrapping

pub data Changes {
  starred: Set<Int> = Set(),      // the positions of the draft's changed dialogue and lyrics
  cut_speeches: List<Text> = [],  // who lost a whole speech, which leaves no line to star
  is_action_changed: Bool = false,
  former_heading: Text? = none,
}

pub fn Changes.is_empty(self) -> Bool { self == Changes {} }

// Compares an issued scene with the draft's copy of it, heading and all.
pub fn in_matched_scene(both: Versions, was: Scene, now: Scene) -> Changes {
  (before, after) = both.bodies(was, now)
  var changes = unless_only_rewrapped(before, after)
  if words.split(was.heading) != words.split(now.heading) { changes.former_heading = was.heading }
  changes
}

// All of its speeches are starred, and its action goes without saying.
pub fn in_new_scene(both: Versions, now: Scene) -> Changes {
  Changes { starred: word_by_word([], both.bodies(now: now).1).starred }
}

pub fn before_first_scene(both: Versions) -> Changes {
  (before, after) = both.openings()
  unless_only_rewrapped(before, after)
}

// A line break can change how a line reads, so this looks for rewrapping before it compares.
fn unless_only_rewrapped(issued: [Line], draft: [Line]) -> Changes {
  claim if wrapping.is_only_change(issued, draft) { result.is_empty() }

  if wrapping.is_only_change(issued, draft) { Changes {} } else { word_by_word(issued, draft) }
}

// Takes each line for what Fountain reads it as. The tests call this, so that the shortcut above
// can't hide a wrong star for rewrapping.
pub fn word_by_word(issued: [Line], draft: [Line]) -> Changes {
  (was, now) = passages.read_both(issued, draft)
  found = Comparison(was, now)
  Changes {
    starred: found.starred,
    cut_speeches: moves.true_cuts(was, now, found.ledger).map(cut => cut.name()),
    is_action_changed: found.is_action_changed,
  }
}
