// Compares two versions of a scene, and finds the lines that earn a star.
//
// Paragraphs are compared first, and the speeches that differ are paired. In each pair, the draft's
// unchanged lines are found, however they're wrapped, and then the words between them are compared.
import diff
import ./hunks { Hunk }
import ./moves { Cut, Ledger }
import ./pairing
import ./paragraphs
import ./passages {
  Word, begins_passage, ends_passage, first_line_size, has_cue, is_mid_speech, line_count,
  shared_count, starts_line, words_in,
}
import ./script { Line, Scene }
import ./shortening
import ./versions { Versions }
import ./words
import ./wrapping

pub data Changes {
  starred: Set<Int> = Set(),      // the positions of the draft's changed dialogue and lyrics
  cut_speeches: List<Text> = [],  // who lost a whole speech, which leaves no line to star
  is_action_changed: Bool = false,
  former_heading: Text? = none,
}

pub fn Changes.is_empty(self) -> Bool { self == Changes {} }

pub fn compare_scenes(both: Versions, was: Scene, now: Scene) -> Changes {
  (before, after) = both.bodies(was, now)
  var changes = between(before, after)
  if words.split(was.heading) != words.split(now.heading) { changes.former_heading = was.heading }
  changes
}

// A line break can change how a line reads, so this looks for rewrapping before it compares.
pub fn between(issued: [Line], draft: [Line]) -> Changes {
  claim if wrapping.is_only_change(issued, draft) { result.is_empty() }

  if wrapping.is_only_change(issued, draft) { Changes {} } else { compare(issued, draft) }
}

pub fn compare(issued: [Line], draft: [Line]) -> Changes {
  (was, now) = passages.read_both(issued, draft)
  found = Comparison(was, now)
  Changes {
    starred: found.starred,
    cut_speeches: true_cuts(was, now, found.ledger).map(cut => cut.name()),
    is_action_changed: found.is_action_changed,
  }
}

// Returns the cuts that are still there once the moves are taken out. If a passage moved into the
// place of another, that one is cut in its stead, but a move never adds to the cuts.
fn true_cuts(was: [List<Word>], now: [List<Word>], first: Ledger) -> List<Cut> {
  if first.cuts.is_empty() { return [] }
  var was_left = copy was, now_left = copy now, ledger = copy first
  while not ledger.cuts.is_empty() and moves.take_out(edit was_left, edit now_left, ledger) {
    ledger = Comparison(was_left, now_left).ledger
  }

  apparent = Set.of(first.cuts)
  cuts = moves.confirm(ledger.cuts.sorted_by(cut => not apparent.has(cut)), was, now)
  cuts.first_items(first.cuts.size)
}

// What's found by reading both copies in order, which takes a move for a cut and an addition.
type Comparison { starred: Set<Int> = Set(), is_action_changed: Bool, ledger: Ledger = Ledger {} }

fn Comparison.new(was: [List<Word>], now: [List<Word>]) -> Comparison {
  edits = paragraphs.align(was, now)
  var found = Comparison { is_action_changed: passages.action_in(was) != passages.action_in(now) }
  for step in edits {
    if step is :same(before, after) { found.compare_standing(was[before], now[after]) }
  }

  for hunk in hunks.find(edits) { found.compare_run(hunk.removed(was), hunk.added(now)) }

  found
}

// Compares two paragraphs that have the same outline.
fn Comparison.compare_standing(edit self, was: [Word], now: [Word]) {
  var at = 0
  for word in now {
    if word.interrupts_song() { continue }
    while was[at].interrupts_song() { at += 1 }
    @compare_delivery(was[at], word)
    @compare_place(was[at], word)
    at += 1
  }
}

fn Comparison.compare_run(edit self, removed: [List<Word>], added: [List<Word>]) {
  (was, now) = (passages.speeches_in(removed), passages.speeches_in(added))
  for group in pairing.groups(was, now) {
    @compare_speech(words_in(group.removed(was)), words_in(group.added(now)))
  }
}

fn Comparison.compare_delivery(edit self, was: Word, now: Word) {
  if not passages.is_delivery_changed(was, now) { return }
  is_action = was.kind == :action and now.kind == :action
  if is_action { @is_action_changed = true } else { @starred.add(now.position) }
}

fn Comparison.compare_place(edit self, was: Word, now: Word) {
  if now.kind != :action and was.action_above != now.action_above { @is_action_changed = true }
}

// Has action moved past a reworded line? It takes half a line's words to show that, since two lines
// may share a few by chance.
fn is_action_moved(removed: [Word], added: [Word]) -> Bool {
  if removed.is_empty()
      or (removed + added).all(word => word.action_above == removed[0].action_above) {
    return false
  }

  shortest = added.chunks_by(word => word.position).map(line => line.size).min() else return false
  in_place = diff.items(
    removed.map(word => (word.key(), word.action_above)),
    added.map(word => (word.key(), word.action_above)),
  )
  2 * (shared_count(removed, added) - in_place.count(step => step is :same(_, _))) >= shortest
}

fn Comparison.compare_speech(edit self, was: [Word], now: [Word]) {
  edits = passages.align_lines(was, now)
  for step in edits {
    if step is :same(before, after) { @compare_place(was[before], now[after]) }
  }

  var by_word = List<Hunk>(), changed = List<Hunk>()
  for gap in hunks.find(edits) {
    if is_action_moved(gap.removed(was), gap.added(now)) { @is_action_changed = true }

    found = word_hunks(gap, was, now)
    changed.append(join_rewordings(gap, found, was, now))
    by_word.append(found)
  }

  @starred.extend(shortening.find(by_word, was, now))
  for hunk in by_word {
    for word in hunk.removed(was) { @ledger.lost.add(word.index) }
    for word in hunk.added(now) { @ledger.gained.add(word.index) }
  }

  var was_at = 0, now_at = 0
  for found in changed + [Hunk.empty_at(was.size, now.size)] {
    hunk = aligned(found, was, now, room: found.was_start - was_at)
    for offset in 0..hunk.was_start - was_at {
      @compare_delivery(was[was_at + offset], now[now_at + offset])
    }

    for word in hunk.added(now) { @starred.add(word.position) }
    if hunk.removes() { @note_cut(hunk, was, now) }
    (was_at, now_at) = (hunk.was_end, hunk.now_end)
  }
}

// Compares the words in a gap between unchanged lines.
fn word_hunks(gap: Hunk, was: [Word], now: [Word]) -> List<Hunk> {
  (removed, added) = (gap.removed(was), gap.added(now))
  hunks.find(passages.diff_words(removed, added), gap.was_start, gap.now_start)
}

// Makes one hunk of those that were found in this gap, if its lines were only reworded.
fn join_rewordings(gap: Hunk, found: [Hunk], was: [Word], now: [Word]) -> List<Hunk> {
  (removed, added) = (gap.removed(was), gap.added(now))
  first = found.first_where(hunk => hunk.adds()) else return found
  last = found.last_where(hunk => hunk.adds()) else return found
  if has_cue(removed) or has_cue(added) or line_count(added) < line_count(removed) { return found }

  // Each issued line has one in its place, so none was cut, whatever words they share. Only a line
  // that reaches out of the gap can have lost words that belong to a neighbor.
  from = if starts_line(was, gap.was_start) { gap } else { first }
  to = if starts_line(was, gap.was_end) { gap } else { last }
  found.filter(hunk => hunk.was_start < from.was_start)
    + [Hunk { ..from, was_end: to.was_end, now_end: to.now_end }]
    + found.filter(hunk => hunk.was_end > to.was_end)
}

// Two speeches by one character begin alike, so a diff may cut or add one of them from the middle
// of the other. This slides such a hunk back, over at most `room` words, to cover whole speeches.
// Verses have no cue to go by, so it covers whole ones only by sliding over lines that wrap alike.
fn aligned(hunk: Hunk, was: [Word], now: [Word], room: Int) -> Hunk {
  if hunk.adds() == hunk.removes() { return hunk }
  side = if hunk.adds() { now } else { was }
  (start, end) = if hunk.adds() {
    (hunk.now_start, hunk.now_end)
  } else {
    (hunk.was_start, hunk.was_end)
  }

  var wraps_alike = true
  for back in 0..=room {
    (from, to) = (start - back, end - back)
    if back > 0 and side[from].key() != side[to].key() { break }
    if starts_line(side, from) != starts_line(side, to) { wraps_alike = false }
    covers_speeches = not is_mid_speech(side, from) and not is_mid_speech(side, to)
    covers_verses = wraps_alike and begins_passage(side, from) and ends_passage(side, to)
    if not covers_speeches and not covers_verses { continue }
    return Hunk {
      was_start: hunk.was_start - back,
      was_end: hunk.was_end - back,
      now_start: hunk.now_start - back,
      now_end: hunk.now_end - back,
    }
  }

  hunk
}

// Stars the line that words were cut from, unless new words in their place already show the change.
// Only the issued copy's verses count for this, since moving a break earns no star.
fn Comparison.note_cut(edit self, hunk: Hunk, was: [Word], now: [Word]) {
  var stars_before = not begins_passage(was, hunk.was_start)
    and not (hunk.adds() and is_mid_speech(now, hunk.now_start))
  var stars_after =
    not ends_passage(was, hunk.was_end) and not (hunk.adds() and is_mid_speech(now, hunk.now_end))
  removed = hunk.removed(was)
  is_in_one_verse = removed.all(word => word.verse <= 1 or word.verse == removed[0].verse)
  if stars_before and stars_after and is_in_one_verse and is_mid_speech(now, hunk.now_end) {
    stars_after = was[hunk.was_start].starts_line
    stars_before = not stars_after
  }

  if stars_before { @starred.add(now[hunk.now_start - 1].position) }
  if stars_after { @starred.add(now[hunk.now_end].position) }
  if is_reworded_song(removed, hunk.added(now)) { return }

  var replacements = whole_speeches(now, hunk.now_start, hunk.now_end).map(each => each.name())
  for cut in whole_speeches(was, hunk.was_start, hunk.was_end) {
    if replacements.find(cut.name()) is some(at) {
      _ = replacements.remove(at)
    } else {
      @ledger.cuts.push(cut)
    }
  }
}

// Is there a lyric for each one that's gone? Then no verse was cut, even if its break was.
fn is_reworded_song(removed: [Word], added: [Word]) -> Bool {
  lyrics = added.count(word => word.has_tilde)
  not has_cue(removed)
    and not has_cue(added)
    and lyrics > 0
    and lyrics >= removed.count(word => word.has_tilde)
}

// Returns each speech or verse that lies wholly in this range. One with no cue in it is a verse.
fn whole_speeches(speech: [Word], start: Int, end: Int) -> List<Cut> {
  var found = List<Cut>(), open: Int? = none
  for at in start..end {
    if open is none and begins_passage(speech, at) { open = at }
    if ends_passage(speech, at + 1) and open.take() is some(first) {
      last = speech[at]

      // A later verse doesn't become the whole speech when the first is taken out as a move.
      is_unbroken = last.index - speech[first].index == at - first
      found.push(Cut {
        speaker: last.speaker,
        has_cue: speech[first].kind == :cue and is_unbroken,
        last_word: last.index,
      })
    }
  }

  found
}
