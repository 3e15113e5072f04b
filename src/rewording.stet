// Finds the words that differ in a gap between a speech's unchanged lines.
import diff
import ./hunks { Hunk }
import ./passages {
  Word, begins_passage, ends_passage, has_cue, is_mid_speech, line_count, shared_count, starts_line,
}

pub fn word_hunks(gap: Hunk, was: [Word], now: [Word]) -> List<Hunk> {
  (removed, added) = (gap.removed(was), gap.added(now))
  hunks.find(passages.diff_words(removed, added), gap.was_start, gap.now_start)
}

// Makes one hunk of those that were found in this gap, if its lines were only reworded.
pub fn join_if_reworded(gap: Hunk, found: [Hunk], was: [Word], now: [Word]) -> List<Hunk> {
  (removed, added) = (gap.removed(was), gap.added(now))
  first = found.first_where(hunk => hunk.adds()) else return found
  last = found.last_where(hunk => hunk.adds()) else return found
  if has_cue(removed) or has_cue(added) or line_count(added) < line_count(removed) { return found }

  // Each issued line has one in its place, so none was cut, whatever words they share. Only a line
  // that reaches out of the gap can have lost words that belong to a neighbor.
  from = if starts_line(was, gap.was_start) { gap } else { first }
  to = if starts_line(was, gap.was_end) { gap } else { last }
  found.filter(hunk => hunk.was_start < from.was_start)
    + [Hunk { ..from, was_end: to.was_end, now_end: to.now_end }]
    + found.filter(hunk => hunk.was_end > to.was_end)
}

// Two speeches by one character begin alike, so a diff may cut or add one of them from the middle
// of the other. This slides such a hunk back, over at most `room` words, to cover whole speeches.
// Verses have no cue to go by, so it covers whole ones only by sliding over lines that wrap alike.
pub fn slide_to_whole(hunk: Hunk, was: [Word], now: [Word], room: Int) -> Hunk {
  if hunk.adds() == hunk.removes() { return hunk }
  side = if hunk.adds() { now } else { was }
  (start, end) = if hunk.adds() {
    (hunk.now_start, hunk.now_end)
  } else {
    (hunk.was_start, hunk.was_end)
  }

  var wraps_alike = true
  for back in 0..=room {
    (from, to) = (start - back, end - back)
    if back > 0 and side[from].key() != side[to].key() { break }
    if starts_line(side, from) != starts_line(side, to) { wraps_alike = false }
    covers_speeches = not is_mid_speech(side, from) and not is_mid_speech(side, to)
    covers_verses = wraps_alike and begins_passage(side, from) and ends_passage(side, to)
    if not covers_speeches and not covers_verses { continue }
    return Hunk {
      was_start: hunk.was_start - back,
      was_end: hunk.was_end - back,
      now_start: hunk.now_start - back,
      now_end: hunk.now_end - back,
    }
  }

  hunk
}

// Has action moved past a reworded line? It takes half a line's words to show that, since two lines
// may share a few by chance.
pub fn is_action_moved(removed: [Word], added: [Word]) -> Bool {
  if removed.is_empty()
      or (removed + added).all(word => word.action_above == removed[0].action_above) {
    return false
  }

  shortest = added.chunks_by(word => word.position).map(line => line.size).min() else return false
  in_place = diff.items(
    removed.map(word => (word.key(), word.action_above)),
    added.map(word => (word.key(), word.action_above)),
  )
  2 * (shared_count(removed, added) - in_place.count(step => step is :same(_, _))) >= shortest
}
