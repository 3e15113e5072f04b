// Decides which issued scene each of the draft's scenes is, or says that it can't tell.
// This makes the matches that are sure, and doubts.stet says which scenes to ask about.
import ./clues { Clues, Trust, sure_lead, sure_score }
import ./decision { Decision, is_one_to_one }
import ./doubts { Doubts, Question }
import ./last_run { LastRun }
import ./likeness
import ./versions { Versions }

pub data Uncertain { questions: List<Question> }

// This many scenes under the wrong numbers means that the draft was renumbered.
const renumbered_count = 3

// Throughout, `now` is the index of a scene in the draft, and `was` that of an issued one.
type Matcher {
  clues: Clues,
  answers: [Decision?],
  decisions: List<Decision?>,
  is_taken: List<Bool>,
}
  claim @answers.size == @clues.draft.size and @decisions.size == @clues.draft.size
  claim is_one_to_one(@decisions, @is_taken.size) and @is_taken.size == @clues.issued.size
  claim every decision in @decisions {
    if decision is some(:same_as(was)) { @is_taken[was] }
  }
  claim every now, answer in @answers { answer is none or @decisions[now] == answer }

// Returns a decision for each of the draft's scenes. `answers` has those that a person has made.
// `last_matches` has the last run's, if the draft is just as that run would have left it.
pub fn decide(
  both: Versions,
  answers: [Decision?],
  previous: LastRun = LastRun {},
  last_matches: [Decision]? = none,
) -> List<Decision> {
  require answers.size == both.draft.scenes.size
  proved require is_one_to_one(answers, both.issued.scenes.size)
  claim if succeeds { last Doubts.questions returned open and open.is_empty() }
  claim if succeeds { result.size == both.draft.scenes.size }

  // Two of the draft's scenes are never taken for the same issued one.
  claim if succeeds {
    every now, decision in result {
      if decision is :same_as(was) {
        was < both.issued.scenes.size and every other in 0..now { result[other] != decision }
      }
    }
  }

  // An answer is never overruled.
  claim if succeeds {
    every now, answer in answers { answer is none or answer == result[now] }
  }

  // A scene under a different heading gets an issued number only if the writer left that number on
  // it, or somebody confirmed the match.
  claim if succeeds {
    every now in 0..both.draft.scenes.size {
      if result[now] is :same_as(was) {
        both.draft.scenes[now].setting() == both.issued.scenes[was].setting()
          or both.draft.scenes[now].number == both.issued.scenes[was].number
          or answers[now] == result[now]
      }
    }
  }

  scores = likeness.measure(both)
  var matcher = Matcher {
    clues: Clues {
      issued: both.issued.scenes,
      draft: both.draft.scenes,
      likeness: scores,
      trust: :unjudged,
    },
    answers,
    decisions: copy answers,
    is_taken: List.filled_by(both.issued.scenes.size, was => answers.has(:same_as(was))),
  }

  if last_matches is some(made) {
    matcher.clues.trust = :believed
    matcher.keep_matches(made)
  } else {
    matcher.clues.trust = judge_numbers(matcher)
    matcher.match_sure_scenes()
  }

  (clues, decisions, missing) = (matcher.clues, matcher.decisions[..], matcher.unmatched())
  questions = Doubts { clues, answers, decisions, previous, missing }.questions()
  if not questions.is_empty() { fail Uncertain { questions } }
  decisions.map(decision => decision else :new)
}

// Matches the scenes without their numbers, and sees whether the numbers agree. A twin's place can
// cast doubt on its number but can't overrule it, since the twin may have moved.
fn judge_numbers(take trial: Matcher) -> Trust {
  trial.match_sure_scenes(uses_position: false)
  shifted = trial.misnumbered().count(((now, was)) => not trial.could_be_copy(now, was))
  if shifted >= renumbered_count { return :renumbered }
  trial.match_sure_scenes()
  if trial.misnumbered().is_empty() { :believed } else { :doubted }
}

fn Matcher.misnumbered(self) -> List<(Size, Size)> {
  var wrong = List<(Size, Size)>()
  for now, decision in @decisions {
    if decision is some(:same_as(was)) and @clues.has_other_number(now, was) {
      wrong.push((now, was))
    }
  }

  wrong
}

// A copy leaves the original under its heading and number, and takes no number off another scene.
fn Matcher.could_be_copy(self, now: Size, was: Size) -> Bool {
  number = @clues.draft[now].number
  took_number = @clues.issued.any(scene => scene.number == number)
    and @clues.draft.count(scene => scene.number == number) == 1
  not took_number and any original in 0..@clues.draft.size {
    @decisions[original] is none
      and @clues.has_same_number(original, was)
      and @clues.likeness[original][was].shares_setting
  }
}

// The last run weighed each scene against its rivals. But action can be rewritten with no change to
// the marks, so a scene still has to be like its issued one.
fn Matcher.keep_matches(edit self, made: [Decision]) {
  for now, decision in made {
    :same_as(was) = decision else continue
    is_free = @decisions[now] is none and not @is_taken[was]
    if is_free and @clues.score(now, was) >= sure_score { @pair(now, was) }
  }
}

// Each match removes a rival from the others, so this goes on until nothing more is settled.
fn Matcher.match_sure_scenes(edit self, uses_position: Bool = true) {
  loop {
    taken = @is_taken.count(is_taken => is_taken)
    for now in 0..@clues.draft.size {
      if @clear_match(now) is some(was) { @pair(now, was) }
    }

    if uses_position { @match_by_position() }
    if @is_taken.count(is_taken => is_taken) == taken { return }
  }
}

fn Matcher.clear_match(self, now: Size) -> Size? {
  if @decisions[now] is not none { return none }
  was = try @unmatched().max_by(each => @clues.score(now, each))
  is_identical = @clues.likeness[now][was].score == 100
  if @is_sure(now, was, lead: if is_identical { 1 } else { sure_lead }) { was } else { none }
}

// Twins, such as an establishing shot that's repeated, are told apart by where they stand. That
// needs a run of unmatched scenes that has the same length and neighbors in both scripts.
fn Matcher.match_by_position(edit self) {
  var run = List<Size>(), start = 0
  for now in 0..=@clues.draft.size {
    invariant every at, each in run {
      each < now
        and each < @clues.draft.size
        and @decisions[each] is none
        and every earlier in 0..at { run[earlier] < each }
    }

    // The two scripts' ends count as a matched pair.
    match if now < @clues.draft.size { @decisions[now] } else { :same_as(@clues.issued.size) } {
      none => run.push(now)
      some(:new) => {}
      some(:same_as(end)) => {
        if end - start == run.size and not @is_taken[start..end].has(true) {
          (first_odd, last_odd) = @odd_ones_out(run, start)
          for offset, each in run {
            invariant every later in run[offset..] { @decisions[later] is none }

            // Between two scenes that differ, a cut and an addition may have shifted everything.
            lead = if first_odd < offset < last_odd { 1 } else { 0 }
            if @is_sure(each, start + offset, lead) { @pair(each, start + offset) }
          }
        }

        run.clear()
        start = end + 1
      }
    }
  }
}

// Returns the offsets of the first and last scenes in a run that aren't the issued ones in their
// places, which begin at `start`. Both are 0 if there are none.
fn Matcher.odd_ones_out(self, run: [Size], start: Int) -> (Int, Int) {
  fits = List.filled_by(run.size, offset => @is_sure(run[offset], start + offset, lead: 0))
  (fits.find(false) else 0, fits.find_last_where(does_fit => not does_fit) else 0)
}

fn Matcher.is_sure(self, now: Size, was: Size, lead: Int) -> Bool {
  score = @clues.score(now, was)
  if score < sure_score or @numbers_disagree(now, was) { return false }
  for rival in 0..@clues.issued.size {
    if rival != was and not @is_taken[rival] and @clues.score(now, rival) + lead > score {
      return false
    }
  }

  for rival, decision in @decisions {
    if rival != now and decision is none and @clues.score(rival, was) + lead > score {
      return false
    }
  }

  true
}

fn Matcher.numbers_disagree(self, now: Size, was: Size) -> Bool {
  if not @clues.trust.heeds_numbers or @clues.has_same_number(now, was) { return false }
  @clues.has_other_number(now, was) or any rival in 0..@clues.draft.size {
    @decisions[rival] is none and @clues.has_same_number(rival, was)
  }
}

fn Matcher.pair(edit self, now: Size, was: Size) {
  proved require now < @decisions.size and @decisions[now] is none
  proved require was < @is_taken.size and not @is_taken[was]

  @decisions[now] = :same_as(was)
  @is_taken[was] = true
}

fn Matcher.unmatched(self) -> List<Size> {
  var found = List<Size>()
  for was, is_taken in @is_taken {
    if not is_taken { found.push(was) }
  }

  found
}
