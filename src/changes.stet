// Compares two versions of a scene, and finds the lines that earn a star.
//
// Paragraphs are compared first. In those that differ, the draft's unchanged lines are found,
// however they're wrapped, and then the words between them are compared.
import diff
import ./alignment { Start }
import ./script { Kind, Line, Scene, Script }
import ./words

pub data Changes {
  starred: Set<Int> = Set(),      // the positions of the draft's changed dialogue and lyrics
  cut_speeches: List<Text> = [],  // who lost a whole speech, which leaves no line to star
  is_action_changed: Bool = false,
  former_heading: Text? = none,
}

pub fn Changes.is_empty(self) -> Bool { self == Changes {} }

data Word {
  text: Text,
  kind: Kind,
  speaker: Text,
  position: Int,  // its line's
  paragraph: Int,
  starts_line: Bool,
  has_tilde: Bool,
  follows_tilde: Bool,
}

// A run of the issued items, and the run of the draft's that took its place. Either may be empty.
data Hunk { was_start: Int, was_end: Int, now_start: Int, now_end: Int }

pub fn compare_scenes(issued: Script, was: Scene, draft: Script, now: Scene) -> Changes {
  var changes = compare(issued.body(was), draft.body(now))
  if words.split(was.heading) != words.split(now.heading) { changes.former_heading = was.heading }
  changes
}

pub fn compare(issued: [Line], draft: [Line]) -> Changes {
  was = paragraphs(issued)
  now = paragraphs(draft)
  edits = align_paragraphs(was, now)

  var changes = Changes {}
  for step in edits {
    :same(before, after) = step else continue
    for at, word in now[after] { changes.compare_delivery(was[before][at], word) }
  }

  for hunk in hunks(edits) {
    removed = was[hunk.was_start..hunk.was_end].flat_map(paragraph => paragraph)
    added = now[hunk.now_start..hunk.now_end].flat_map(paragraph => paragraph)
    if action_in(removed) != action_in(added) { changes.is_action_changed = true }
    changes.compare_speech(speech_in(removed), speech_in(added))
  }

  changes
}

fn align_paragraphs(was: [List<Word>], now: [List<Word>]) -> List<diff.ItemChange> {
  before = was.map(paragraph => paragraph.map(word => word.text))
  after = now.map(paragraph => paragraph.map(word => word.text))
  alignment.by_lines(
    List.filled(was.size, Start.passage),
    List.filled(now.size, Start.passage),
    diff.items(before, after),
    (i, j) => before[i] == after[j],
  )
}

fn action_in(passage: [Word]) -> List<Text> {
  passage.filter(word => word.kind == :action).map(word => word.text)
}

fn speech_in(passage: [Word]) -> List<Word> { passage.filter(word => word.kind != :action) }

fn paragraphs(lines: [Line]) -> List<List<Word>> {
  var done = List<List<Word>>(), current = List<Word>(), speaker = "", follows_tilde = false
  for line in lines {
    match line.kind {
      :unprinted | :title_page => continue
      :blank | :heading | :notice => {
        if not current.is_empty() { done.push(replace(edit current, [])) }
        (speaker, follows_tilde) = ("", false)
        continue
      }
      :cue => speaker = line.speaker()
      :speech | :action => {}
    }

    var starts_line = true, has_tilde = false
    for text in words.split(line.printed) {
      if text == words.lyric_mark {
        has_tilde = true
        continue
      }

      current.push(Word {
        text,
        kind: line.kind,
        speaker,
        position: line.position,
        paragraph: done.size,
        starts_line,
        has_tilde,
        follows_tilde,
      })

      if has_tilde { follows_tilde = true }
      (starts_line, has_tilde) = (false, false)
    }
  }

  if not current.is_empty() { done.push(current) }
  done
}

// `was` and `now` say where the lists that were compared begin.
fn hunks(edits: [diff.ItemChange], was: Int = 0, now: Int = 0) -> List<Hunk> {
  var found = List<Hunk>(), hunk = Hunk.empty_at(was, now)
  for step in edits {
    match step {
      :removed(_) => hunk.was_end += 1
      :added(_) => hunk.now_end += 1
      :same(_, _) =>
        found.push(replace(edit hunk, Hunk.empty_at(hunk.was_end + 1, hunk.now_end + 1)))
    }
  }

  found.push(hunk)
  found.filter(each => each.removes() or each.adds())
}

fn Hunk.empty_at(was: Int, now: Int) -> Hunk {
  Hunk { was_start: was, was_end: was, now_start: now, now_end: now }
}

fn Hunk.removes(self) -> Bool { @was_start < @was_end }
fn Hunk.adds(self) -> Bool { @now_start < @now_end }

fn Changes.compare_delivery(edit self, was: Word, now: Word) {
  if is_delivery_changed(was, now) { @starred.add(now.position) }
}

// Did a word go from spoken to sung, or back? Rewrapping moves tildes too, but only between words
// in the middle of a lyric.
fn is_delivery_changed(was: Word, now: Word) -> Bool {
  bare = if was.has_tilde { now } else { was }
  was.has_tilde != now.has_tilde and (bare.starts_line or not bare.follows_tilde)
}

// The same word from another mouth is a change.
fn Word.key(self) -> (Text, Text, Bool) { (@text, @speaker, @kind == :cue) }

fn is_unchanged(was: Word, now: Word) -> Bool {
  was.text == now.text
    and was.speaker == now.speaker
    and was.kind == now.kind
    and not is_delivery_changed(was, now)
}

fn diff_words(was: [Word], now: [Word]) -> List<diff.ItemChange> {
  diff.items(was.map(word => word.key()), now.map(word => word.key()))
}

fn starts(speech: [Word]) -> List<Start> {
  List.filled_by(speech.size, at => {
    if not is_mid_speech(speech, at) {
      Start.passage
    } else if speech[at].starts_line {
      Start.line
    } else {
      Start.nothing
    }
  })
}

fn Changes.compare_speech(edit self, was: [Word], now: [Word]) {
  edits = alignment.by_lines(starts(was), starts(now), diff_words(was, now), (i, j) => {
    is_unchanged(was[i], now[j])
  })

  var was_at = 0, now_at = 0
  for found in hunks(edits).flat_map(gap => gap.word_hunks(was, now))
      + [Hunk.empty_at(was.size, now.size)] {
    hunk = found.aligned(was, now, room: found.was_start - was_at)
    for offset in 0..hunk.was_start - was_at {
      @compare_delivery(was[was_at + offset], now[now_at + offset])
    }

    for word in now[hunk.now_start..hunk.now_end] { @starred.add(word.position) }
    if hunk.removes() { @note_cut(hunk, was, now) }
    (was_at, now_at) = (hunk.was_end, hunk.now_end)
  }
}

// Compares the words in a gap between unchanged lines.
fn Hunk.word_hunks(self, was: [Word], now: [Word]) -> List<Hunk> {
  (removed, added) = (was[@was_start..@was_end], now[@now_start..@now_end])
  found = hunks(diff_words(removed, added), @was_start, @now_start)
  first = found.first_where(hunk => hunk.adds()) else return found
  last = found.last_where(hunk => hunk.adds()) else return found
  if (removed + added).any(word => word.kind == :cue) or line_count(added) < line_count(removed) {
    return found
  }

  // Each issued line has one in its place, so none was cut, whatever words they share. Only a line
  // that reaches out of the gap can have lost words that belong to a neighbor.
  from = if starts_line(was, @was_start) { self } else { first }
  to = if starts_line(was, @was_end) { self } else { last }
  found.filter(hunk => hunk.was_start < from.was_start)
    + [Hunk { ..from, was_end: to.was_end, now_end: to.now_end }]
    + found.filter(hunk => hunk.was_end > to.was_end)
}

fn line_count(passage: [Word]) -> Int { passage.count(word => word.starts_line) }

fn starts_line(speech: [Word], at: Int) -> Bool { at == speech.size or speech[at].starts_line }

// Two speeches by one character begin alike, so a diff may cut or add one of them from the middle
// of the other. This slides such a hunk back, over at most `room` words, to cover whole speeches.
fn Hunk.aligned(self, was: [Word], now: [Word], room: Int) -> Hunk {
  if @adds() == @removes() { return self }
  side = if @adds() { now } else { was }
  (start, end) = if @adds() { (@now_start, @now_end) } else { (@was_start, @was_end) }
  for back in 0..=room {
    if back > 0 and side[start - back].key() != side[end - back].key() { break }
    if is_mid_speech(side, start - back) or is_mid_speech(side, end - back) { continue }
    return Hunk {
      was_start: @was_start - back,
      was_end: @was_end - back,
      now_start: @now_start - back,
      now_end: @now_end - back,
    }
  }

  self
}

// Is the word at this index in the same paragraph as the one before it?
fn is_mid_speech(speech: [Word], at: Int) -> Bool {
  0 < at < speech.size and speech[at - 1].paragraph == speech[at].paragraph
}

// Stars the line that words were cut from, unless new words in their place already show the change.
fn Changes.note_cut(edit self, hunk: Hunk, was: [Word], now: [Word]) {
  var stars_before =
    is_mid_speech(was, hunk.was_start) and not (hunk.adds() and is_mid_speech(now, hunk.now_start))
  var stars_after =
    is_mid_speech(was, hunk.was_end) and not (hunk.adds() and is_mid_speech(now, hunk.now_end))
  if stars_before and stars_after and is_mid_speech(now, hunk.now_end) {
    stars_after = was[hunk.was_start].starts_line
    stars_before = not stars_after
  }

  if stars_before { @starred.add(now[hunk.now_start - 1].position) }
  if stars_after { @starred.add(now[hunk.now_end].position) }

  var replacements = whole_speeches(now, hunk.now_start, hunk.now_end)
  for speaker in whole_speeches(was, hunk.was_start, hunk.was_end) {
    if replacements.find(speaker) is some(at) {
      _ = replacements.remove(at)
    } else {
      @cut_speeches.push(speaker)
    }
  }
}

// Returns who speaks each paragraph that lies wholly in this range. For a lyric with no cue, it's
// "".
fn whole_speeches(speech: [Word], start: Int, end: Int) -> List<Text> {
  var speakers = List<Text>(), has_begun = false
  for at in start..end {
    if not is_mid_speech(speech, at) { has_begun = true }
    if has_begun and not is_mid_speech(speech, at + 1) { speakers.push(speech[at].speaker) }
  }

  speakers
}
