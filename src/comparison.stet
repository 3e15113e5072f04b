// Reads both copies of a scene in order, and so takes a move for a cut and an addition.
//
// Paragraphs are compared first, and the speeches that differ are paired. In each pair, the draft's
// unchanged lines are found, however they're wrapped, and then the words between them are compared.
import ./cuts { Cut }
import ./hunks { Hunk }
import ./pairing
import ./paragraphs
import ./passages { Word, words_in }
import ./rewording
import ./shortening

// What seems to have been cut, lost and gained. Words are given by their indexes.
pub data Ledger { cuts: List<Cut> = [], lost: Set<Int> = Set(), gained: Set<Int> = Set() }

// `starred` holds lines' positions.
pub data Comparison {
  starred: Set<Int> = Set(),
  is_action_changed: Bool,
  ledger: Ledger = Ledger {},
}

pub fn Comparison.new(was: [List<Word>], now: [List<Word>]) -> Comparison {
  edits = paragraphs.align(was, now)
  var found = Comparison { is_action_changed: passages.action_in(was) != passages.action_in(now) }
  for step in edits {
    if step is :same(before, after) { found.compare_standing(was[before], now[after]) }
  }

  for hunk in hunks.find(edits) { found.compare_run(hunk.removed(was), hunk.added(now)) }

  found
}

// Compares two paragraphs that have the same outline.
fn Comparison.compare_standing(edit self, was: [Word], now: [Word]) {
  var at = 0
  for word in now {
    if word.interrupts_song() { continue }
    while was[at].interrupts_song() { at += 1 }
    @compare_delivery(was[at], word)
    @compare_place(was[at], word)
    at += 1
  }
}

fn Comparison.compare_run(edit self, removed: [List<Word>], added: [List<Word>]) {
  (was, now) = (passages.speeches_in(removed), passages.speeches_in(added))
  for group in pairing.groups(was, now) {
    @compare_speech(words_in(group.removed(was)), words_in(group.added(now)))
  }
}

fn Comparison.compare_delivery(edit self, was: Word, now: Word) {
  if not passages.is_delivery_changed(was, now) { return }
  is_action = was.kind == :action and now.kind == :action
  if is_action { @is_action_changed = true } else { @starred.add(now.position) }
}

fn Comparison.compare_place(edit self, was: Word, now: Word) {
  if now.kind != :action and was.action_above != now.action_above { @is_action_changed = true }
}

fn Comparison.compare_speech(edit self, was: [Word], now: [Word]) {
  edits = passages.align_lines(was, now)
  for step in edits {
    if step is :same(before, after) { @compare_place(was[before], now[after]) }
  }

  var by_word = List<Hunk>(), changed = List<Hunk>()
  for gap in hunks.find(edits) {
    if rewording.is_action_moved(gap.removed(was), gap.added(now)) { @is_action_changed = true }

    found = rewording.word_hunks(gap, was, now)
    changed.append(rewording.join_if_reworded(gap, found, was, now))
    by_word.append(found)
  }

  @starred.extend(shortening.find(by_word, was, now))
  for hunk in by_word {
    for word in hunk.removed(was) { @ledger.lost.add(word.index) }
    for word in hunk.added(now) { @ledger.gained.add(word.index) }
  }

  var was_at = 0, now_at = 0
  for found in changed + [Hunk.empty_at(was.size, now.size)] {
    hunk = rewording.slide_to_whole(found, was, now, room: found.was_start - was_at)
    for offset in 0..hunk.was_start - was_at {
      @compare_delivery(was[was_at + offset], now[now_at + offset])
    }

    for word in hunk.added(now) { @starred.add(word.position) }
    if hunk.removes() {
      @starred.extend(cuts.lines_to_star(hunk, was, now))
      @ledger.cuts.append(cuts.to_report(hunk, was, now))
    }

    (was_at, now_at) = (hunk.was_end, hunk.now_end)
  }
}
