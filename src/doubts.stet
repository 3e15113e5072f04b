// Once the sure matches have been made, finds the scenes that a person has to be asked about.
//
// `now` is the index of a scene in the draft, and `was` that of an issued one.
import ./clues { Clues }
import ./decision { Decision }
import ./last_run { LastRun }
import ./likeness { Percent }
import ./script { Scene }

pub data Candidate { scene: Scene, score: Percent }
pub data Question { scene: Scene, candidates: List<Candidate> }

// `decisions` has the `answers` that a person gave, and the matches that were made around them.
pub data Doubts {
  clues: Clues,
  answers: [Decision?],
  decisions: [Decision?],
  previous: read LastRun,
  missing: [Size],  // the issued scenes that have no match
}

// For a scene of the draft, the issued scenes that it has a rival for.
type Disputes = Map<Size, List<Size>>

// These are all of the reasons for raising a scene:
// - It has no match, but could be an issued scene that has none either.
// - Its match was issued under another heading, and neither a number nor an answer confirms it.
// - It shares an issued number with another scene, and both resemble the issued one.
// - An answer that's recalled from the last run could be for it or for another scene.
pub fn Doubts.questions(self) -> List<Question> {
  claim if result.is_empty() {
    every now in 0..@clues.draft.size {
      if @decisions[now] is some(:same_as(was)) {
        was < @clues.issued.size and not @has_unconfirmed_heading(now)
      }
    }
  }

  (shared, recalled) = (@shared_numbers(), @doubtful_recalls())
  var questions = List<Question>()
  for now in 0..@clues.draft.size {
    is_raised = @could_be_missing_scene(now)
      or @has_unconfirmed_heading(now)
      or shared.has(now)
      or recalled.has(now)
    if is_raised {
      questions.push(@question(now, (shared.get(now) else []) + (recalled.get(now) else [])))
    }
  }

  questions
}

// Offers the likeliest scenes first.
fn Doubts.question(self, now: Size, disputed: [Size]) -> Question {
  var possible = Set.of(disputed)
  if @decisions[now] is some(:same_as(was)) { possible.add(was) }
  possible.extend(@missing.filter(was => @could_be(now, was)))
  candidates = possible.keys()
    .sorted_by(was => -@clues.score(now, was))
    .map(was => Candidate { scene: @clues.issued[was], score: @clues.likeness[now][was].score })
  Question { scene: @clues.draft[now], candidates }
}

fn Doubts.could_be_missing_scene(self, now: Size) -> Bool {
  @decisions[now] is none and @missing.any(was => @could_be(now, was))
}

fn Doubts.could_be(self, now: Size, was: Size) -> Bool {
  @clues.resembles(now, was) or @clues.keeps_number(now, was)
}

// The text can't show whether a scene under another heading was relocated or replaced. This is
// asked only after matching, since such a match still shows whether the draft was renumbered.
fn Doubts.has_unconfirmed_heading(self, now: Size) -> Bool {
  @decisions[now] is some(:same_as(was))
    and @clues.draft[now].setting() != @clues.issued[was].setting()
    and not @clues.keeps_number(now, was)
    and @answers[now] != :same_as(was)
}

// A copy that's pasted with its number may be more like the issued scene than the edited original
// is.
fn Doubts.shared_numbers(self) -> Disputes {
  var carriers = Map<Text, List<Size>>(), disputes: Disputes = Map()
  for now, scene in @clues.draft {
    if scene.number is some(number) { carriers.get_or_insert(number, []).push(now) }
  }

  for was, scene in @clues.issued {
    sharing = carriers.get(scene.number else continue) else continue
    rivals = sharing.filter(now => @is_lookalike(now, was))
    if rivals.size <= 1 or @answers.has(:same_as(was)) { continue }
    for rival in rivals { disputes.get_or_insert(rival, []).push(was) }
  }

  disputes
}

// The summary knows a scene only by its number and heading, and another may now stand under those.
fn Doubts.doubtful_recalls(self) -> Disputes {
  var disputes: Disputes = Map()
  for now in @previous.recalled {
    some(:same_as(was)) = @answers[now] else continue
    var others = List<Size>()
    for other, decision in @decisions {
      if decision is none and @is_lookalike(other, was) and not @previous.added.has(other) {
        others.push(other)
      }
    }

    if others.is_empty() { continue }
    for rival in [now] + others { disputes.get_or_insert(rival, []).push(was) }
  }

  disputes
}

// Is it an unanswered scene that resembles the issued one?
fn Doubts.is_lookalike(self, now: Size, was: Size) -> Bool {
  @answers[now] is none and @clues.resembles(now, was)
}
