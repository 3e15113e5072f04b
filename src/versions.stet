// Puts the issued copy beside the draft, and says which of their lines are compared.
//
// The closing paragraphs that end both alike, such as THE END, belong to no scene. Otherwise they
// would be a change to whichever scene becomes the last, or stops being so.
import ./endings
import ./script { Line, Scene, Script }

// Each ending is the index of the line where the shared closing paragraphs begin. If there are
// none, it's the number of lines.
pub type Versions {
  pub readonly issued: read Script,
  pub readonly draft: read Script,
  issued_ending: Size,
  pub readonly draft_ending: Size,
}

pub fn Versions.new(issued: Script, draft: Script) -> Versions {
  (issued_ending, draft_ending) = endings.shared_start(issued.lines, draft.lines)
  Versions { issued, draft, issued_ending, draft_ending }
}

// The two copies are treated alike, so code that reads one beside the other can read either.
pub fn Versions.swapped(self) -> Versions {
  Versions {
    issued: @draft,
    draft: @issued,
    issued_ending: @draft_ending,
    draft_ending: @issued_ending,
  }
}

// Returns the lines before the first scene of each copy.
pub fn Versions.openings(self) -> ([Line], [Line]) {
  (@issued_side().opening(), @draft_side().opening())
}

// Returns the lines below a scene's heading in each copy. A copy that lacks the scene has none.
pub fn Versions.bodies(self, was: Scene? = none, now: Scene? = none) -> ([Line], [Line]) {
  (issued, draft) = (@issued_side(), @draft_side())
  (issued.body(was, draft, now), draft.body(now, issued, was))
}

// One of the two copies.
type Side { script: read Script, ending: Size }

fn Versions.issued_side(self) -> Side { Side { script: @issued, ending: @issued_ending } }
fn Versions.draft_side(self) -> Side { Side { script: @draft, ending: @draft_ending } }

fn Side.opening(self) -> [Line] {
  @script.lines[..(@script.scenes.first()?.start else @ending)]
}

fn Side.body(self, scene: Scene?, other: Side, counterpart: Scene?) -> [Line] {
  from self

  own = scene else return []
  @script.lines[own.start + 1..@body_end(own, other, counterpart)]
}

fn Side.body_end(self, scene: Scene, other: Side, counterpart: Scene?) -> Size {
  // Only the last scene runs on into the ending. Any other is compared whole.
  if scene.end <= @ending { return scene.end }

  // With no other copy to go by, it stops above the ending.
  found = counterpart else return @ending

  // If it's the last in both copies, the ending is on both sides, and is no change.
  if found.end > other.ending { return scene.end }

  // Its other copy is followed by more scenes, and may have a FADE OUT. of its own. So that it
  // doesn't seem to have lost that, it keeps such paragraphs if its own begin with them all.
  kept = endings.end_of_repeated(@script.lines, other.script.lines[..found.end]) else return @ending
  max(kept, @ending)
}
