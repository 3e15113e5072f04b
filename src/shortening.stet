// Finds the lines that lost their first or last words, and tells those from lines that only
// wrapped.
import ./hunks { Hunk }
import ./passages { Word, first_line_size, shared_count, starts_line }

// Returns their positions. `changed` has the runs of words that differ between the two speeches.
pub fn find(changed: [Hunk], was: [Word], now: [Word]) -> List<Int> {
  whole_lines(changed, now).flat_map(hunk => lines_beside(hunk, was, now))
}

// Widens hunks to cover whole lines of the draft, and joins those that then meet.
fn whole_lines(found: [Hunk], now: [Word]) -> List<Hunk> {
  var widened = List<Hunk>()
  bounds = List.filled_by(now.size + 1, at => at).filter(at => starts_line(now, at))
  for hunk in found {
    now_start = bounds[bounds.partition_point(at => at <= hunk.now_start) - 1]
    now_end = bounds[bounds.partition_point(at => at < hunk.now_end)]
    was_start = hunk.was_start - (hunk.now_start - now_start)
    was_end = hunk.was_end + (now_end - hunk.now_end)
    if edit widened.last() is some(last) and last.now_end >= now_start {
      last = Hunk { ..last, was_end, now_end }
    } else {
      widened.push(Hunk { was_start, was_end, now_start, now_end })
    }
  }

  widened
}

// Returns the line on either side of a hunk of whole lines, if it's what is left of an issued line
// that reached into the hunk, and the rest hasn't wrapped.
fn lines_beside(hunk: Hunk, was: [Word], now: [Word]) -> List<Int> {
  if not hunk.removes() { return [] }
  var found = List<Int>()
  (removed, added) = (hunk.removed(was), hunk.added(now))

  if now[..hunk.now_start].find_last_where(word => word.starts_line) is some(above)
      and (was.get(hunk.was_start - (hunk.now_start - above))?.position == removed[0].position
        or could_be_left_of(was, hunk.was_start, now[above..hunk.now_start]))
      and not has_wrapped(removed, added) {
    found.push(now[above].position)
  }

  line = now[hunk.now_end..].first_items(first_line_size(now[hunk.now_end..]))
  if line.first() is some(below)
      and (was.get(hunk.was_end + line.size - 1)?.position == was[hunk.was_end - 1].position
        or could_be_left_of(was, hunk.was_end, line))
      and not has_wrapped(removed.reversed(), added.reversed()) {
    found.push(below.position)
  }

  found
}

// A line that lost its middle may seem to have wrapped, if a neighbor has the same words at its
// edge. This asks whether the issued line that runs across this index has all of the line's words.
fn could_be_left_of(was: [Word], at: Int, line: [Word]) -> Bool {
  if starts_line(was, at) { return false }
  start = was.partition_point(word => word.position < was[at].position)
  shared_count(was[start..start + first_line_size(was[start..])], line) == line.size
}

// Is the first of the removed words among the added ones? Both lists run outward from the line that
// it left. It doesn't count if the neighboring line had that word already.
fn has_wrapped(removed: [Word], added: [Word]) -> Bool {
  (nearest, taken_off) = (removed[0].key(), first_line_size(removed))
  shared = shared_count(removed, added)
  others = removed[..taken_off].filter(word => word.key() != nearest) + removed[taken_off..]
  if shared_count(others, added) >= shared { return false }
  if added[0].key() == nearest { return true }

  // Beyond new words it could be there by chance. On its own, it has to be half of its line.
  if removed.size == 1 {
    return added
      .chunks_by(word => word.position)
      .any(line => line.size <= 2 and line.any(word => word.key() == nearest))
  }

  // Otherwise the next word has to follow it, and most of those that went with it have to be there.
  run = min(taken_off + 1, removed.size)
  is_parted = every at in 1..added.size {
    added[at - 1].key() != nearest or added[at].key() != removed[1].key()
  }

  not is_parted and 2 * (shared - shared_count(removed[run..], added)) > run
}
