// Recalls what the last run did, if the draft has already been marked as this revision.
import ./choices { Choice }
import ./decision { Decision, is_one_to_one }
import ./document { Document }
import ./script { Script }
import ./summary_items

// All of this comes from the draft's summary. A scene is given by its index in the draft.
pub data LastRun {
  happened: Bool = false,
  lettered: List<Text> = [],    // the numbers that new scenes were given, chosen or not
  added: Set<Size> = Set(),     // the scenes that are listed as added
  recalled: Set<Size> = Set(),  // those that are listed as confirmed, and whose answers still stand
}

// Also adds each answer that still stands to those that are `settled`.
pub fn recall(
  edit settled: List<Decision?>,
  chosen: Map<Size, Choice>,
  issued: Document,
  draft: Document,
) -> LastRun {
  proved require is_one_to_one(settled, issued.script.scenes.size)
  claim is_one_to_one(settled, issued.script.scenes.size)
  claim settled.size == (old settled).size
  claim every now, answer in old settled { answer is none or settled[now] == answer }

  found = draft.summary else return LastRun {}
  if found.revision != issued.next_revision() or found.items.is_empty() { return LastRun {} }
  added = summary_items.listed_as(:added, found.items, draft.script)
  var recalled = Set<Size>()
  for now in summary_items.listed_as(:confirmed, found.items, draft.script).scenes {
    answer = standing_answer(now, settled, chosen, issued.script, draft.script) else continue
    settled[now] = answer
    recalled.add(now)
  }

  LastRun { happened: true, lettered: added.numbers, added: added.scenes, recalled }
}

// Returns the answer that a confirmed scene's number stands for. There's none if a new answer or
// choice differs, or if it's an issued number that several scenes carry.
fn standing_answer(
  now: Size,
  settled: [Decision?],
  chosen: Map<Size, Choice>,
  issued: Script,
  draft: Script,
) -> Decision? {
  if settled[now] is not none { return none }
  number = draft.scenes[now].number
  if issued.scenes.find_where(each => each.number == number) is some(was) {
    is_shared = draft.scenes.count(each => each.number == number) > 1
    return if is_shared or settled.has(:same_as(was)) { none } else { :same_as(was) }
  }

  goes_to_copy =
    chosen.any((other, choice) => choice.number == number and draft.scenes[other].number == number)
  if goes_to_copy { none } else { :new }
}
