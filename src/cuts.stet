// Says how a cut is shown: by a star where the words were, or in the summary if no line is left.
import ./hunks { Hunk }
import ./passages { Word, begins_passage, ends_passage, has_cue, is_mid_speech }

// A speech or a verse that's gone from its place.
pub data Cut { speaker: Text, has_cue: Bool, last_word: Int }

// The name that it's reported under, which is "" for a verse.
pub fn Cut.name(self) -> Text {
  if @has_cue { @speaker } else { "" }
}

// Returns the positions of the lines that a hunk's words were cut from, unless new words in their
// place already show the change. Only the issued copy's verses count for this, since moving a break
// earns no star.
pub fn lines_to_star(hunk: Hunk, was: [Word], now: [Word]) -> List<Int> {
  var stars_before = not begins_passage(was, hunk.was_start)
    and not (hunk.adds() and is_mid_speech(now, hunk.now_start))
  var stars_after =
    not ends_passage(was, hunk.was_end) and not (hunk.adds() and is_mid_speech(now, hunk.now_end))
  removed = hunk.removed(was)
  is_in_one_verse = removed.all(word => word.verse <= 1 or word.verse == removed[0].verse)
  if stars_before and stars_after and is_in_one_verse and is_mid_speech(now, hunk.now_end) {
    stars_after = was[hunk.was_start].starts_line
    stars_before = not stars_after
  }

  var lines = List<Int>()
  if stars_before { lines.push(now[hunk.now_start - 1].position) }
  if stars_after { lines.push(now[hunk.now_end].position) }
  lines
}

// Returns the speeches and verses that a hunk takes out whole, with nothing in their place.
pub fn to_report(hunk: Hunk, was: [Word], now: [Word]) -> List<Cut> {
  if is_reworded_song(hunk.removed(was), hunk.added(now)) { return [] }
  var replacements = whole_speeches(now, hunk.now_start, hunk.now_end).map(each => each.name())
  var found = List<Cut>()
  for cut in whole_speeches(was, hunk.was_start, hunk.was_end) {
    if replacements.find(cut.name()) is some(at) {
      _ = replacements.remove(at)
    } else {
      found.push(cut)
    }
  }

  found
}

// Is there a lyric for each one that's gone? Then no verse was cut, even if its break was.
fn is_reworded_song(removed: [Word], added: [Word]) -> Bool {
  lyrics = added.count(word => word.has_tilde)
  not has_cue(removed)
    and not has_cue(added)
    and lyrics > 0
    and lyrics >= removed.count(word => word.has_tilde)
}

// Returns each speech or verse that lies wholly in this range. One with no cue in it is a verse.
fn whole_speeches(speech: [Word], start: Int, end: Int) -> List<Cut> {
  var found = List<Cut>(), open: Int? = none
  for at in start..end {
    if open is none and begins_passage(speech, at) { open = at }
    if ends_passage(speech, at + 1) and open.take() is some(first) {
      last = speech[at]

      // A later verse doesn't become the whole speech when the first is taken out as a move.
      is_unbroken = last.index - speech[first].index == at - first
      found.push(Cut {
        speaker: last.speaker,
        has_cue: speech[first].kind == :cue and is_unbroken,
        last_word: last.index,
      })
    }
  }

  found
}
