// Compares two versions of a scene, and finds the lines that earn a star.
//
// Paragraphs are compared first, and then the words of those that differ. Neither step looks at
// where the lines break.
import diff
import ./script { Kind, Line, Scene, Script }
import ./words

pub data Changes {
  starred: Set<Int> = Set(),      // the positions of the draft's changed dialogue and lyrics
  cut_speeches: List<Text> = [],  // who lost a whole speech, which leaves no line to star
  is_action_changed: Bool = false,
  former_heading: Text? = none,
}

pub fn Changes.is_empty(self) -> Bool { self == Changes {} }

data Word {
  text: Text,
  kind: Kind,
  speaker: Text,
  position: Int,  // its line's
  paragraph: Int,
  starts_line: Bool,
  has_tilde: Bool,
  follows_tilde: Bool,
}

// A run of the issued items, and the run of the draft's that took its place. Either may be empty.
data Hunk { was_start: Int, was_end: Int, now_start: Int, now_end: Int }

pub fn compare_scenes(issued: Script, was: Scene, draft: Script, now: Scene) -> Changes {
  var changes = compare(issued.body(was), draft.body(now))
  if words.split(was.heading) != words.split(now.heading) { changes.former_heading = was.heading }
  changes
}

pub fn compare(issued: [Line], draft: [Line]) -> Changes {
  was = paragraphs(issued)
  now = paragraphs(draft)
  edits = diff.items(was.map(p => p.map(word => word.text)), now.map(p => p.map(word => word.text)))

  var changes = Changes {}
  for step in edits {
    :same(before, after) = step else continue
    for at, word in now[after] { changes.compare_delivery(was[before][at], word) }
  }

  for hunk in hunks(edits) {
    removed = was[hunk.was_start..hunk.was_end].flat_map(paragraph => paragraph)
    added = now[hunk.now_start..hunk.now_end].flat_map(paragraph => paragraph)
    if action_in(removed) != action_in(added) { changes.is_action_changed = true }
    changes.compare_speech(speech_in(removed), speech_in(added))
  }

  changes
}

fn action_in(passage: [Word]) -> List<Text> {
  passage.filter(word => word.kind == :action).map(word => word.text)
}

fn speech_in(passage: [Word]) -> List<Word> { passage.filter(word => word.kind != :action) }

fn paragraphs(lines: [Line]) -> List<List<Word>> {
  var done = List<List<Word>>(), current = List<Word>(), speaker = "", follows_tilde = false
  for line in lines {
    match line.kind {
      :unprinted | :title_page => continue
      :blank | :heading | :notice => {
        if not current.is_empty() { done.push(replace(edit current, [])) }
        (speaker, follows_tilde) = ("", false)
        continue
      }
      :cue => speaker = line.speaker()
      :speech | :action => {}
    }

    var starts_line = true, has_tilde = false
    for text in words.split(line.printed) {
      if text == words.lyric_mark {
        has_tilde = true
        continue
      }

      current.push(Word {
        text,
        kind: line.kind,
        speaker,
        position: line.position,
        paragraph: done.size,
        starts_line,
        has_tilde,
        follows_tilde,
      })

      if has_tilde { follows_tilde = true }
      (starts_line, has_tilde) = (false, false)
    }
  }

  if not current.is_empty() { done.push(current) }
  done
}

fn hunks(edits: [diff.ItemChange]) -> List<Hunk> {
  var found = List<Hunk>(), hunk = Hunk.empty_at(0, 0)
  for step in edits {
    match step {
      :removed(_) => hunk.was_end += 1
      :added(_) => hunk.now_end += 1
      :same(before, after) => found.push(replace(edit hunk, Hunk.empty_at(before + 1, after + 1)))
    }
  }

  found.push(hunk)
  found.filter(each => each.removes() or each.adds())
}

fn Hunk.empty_at(was: Int, now: Int) -> Hunk {
  Hunk { was_start: was, was_end: was, now_start: now, now_end: now }
}

fn Hunk.removes(self) -> Bool { @was_start < @was_end }
fn Hunk.adds(self) -> Bool { @now_start < @now_end }

// Stars a word that went from spoken to sung, or back. Rewrapping moves tildes too, but only
// between words in the middle of a lyric.
fn Changes.compare_delivery(edit self, was: Word, now: Word) {
  if was.has_tilde == now.has_tilde { return }
  bare = if was.has_tilde { now } else { was }
  if bare.starts_line or not bare.follows_tilde { @starred.add(now.position) }
}

// The same word from another mouth is a change.
fn Word.key(self) -> (Text, Text, Bool) { (@text, @speaker, @kind == :cue) }

fn Changes.compare_speech(edit self, was: [Word], now: [Word]) {
  edits = diff.items(was.map(word => word.key()), now.map(word => word.key()))
  var was_at = 0, now_at = 0
  for found in hunks(edits) + [Hunk.empty_at(was.size, now.size)] {
    hunk = found.aligned(was, now, room: found.was_start - was_at)
    for offset in 0..hunk.was_start - was_at {
      @compare_delivery(was[was_at + offset], now[now_at + offset])
    }

    for word in now[hunk.now_start..hunk.now_end] { @starred.add(word.position) }
    if hunk.removes() { @note_cut(hunk, was, now) }
    (was_at, now_at) = (hunk.was_end, hunk.now_end)
  }
}

// Two speeches by one character begin alike, so a diff may cut or add one of them from the middle
// of the other. This slides such a hunk back, over at most `room` words, to cover whole speeches.
fn Hunk.aligned(self, was: [Word], now: [Word], room: Int) -> Hunk {
  if @adds() == @removes() { return self }
  side = if @adds() { now } else { was }
  (start, end) = if @adds() { (@now_start, @now_end) } else { (@was_start, @was_end) }
  for back in 0..=room {
    if back > 0 and side[start - back].key() != side[end - back].key() { break }
    if is_mid_speech(side, start - back) or is_mid_speech(side, end - back) { continue }
    return Hunk {
      was_start: @was_start - back,
      was_end: @was_end - back,
      now_start: @now_start - back,
      now_end: @now_end - back,
    }
  }

  self
}

// Is the word at this index in the same paragraph as the one before it?
fn is_mid_speech(speech: [Word], at: Int) -> Bool {
  0 < at < speech.size and speech[at - 1].paragraph == speech[at].paragraph
}

// Stars the line that words were cut from, unless new words in their place already show the change.
fn Changes.note_cut(edit self, hunk: Hunk, was: [Word], now: [Word]) {
  var stars_before =
    is_mid_speech(was, hunk.was_start) and not (hunk.adds() and is_mid_speech(now, hunk.now_start))
  var stars_after =
    is_mid_speech(was, hunk.was_end) and not (hunk.adds() and is_mid_speech(now, hunk.now_end))
  if stars_before and stars_after and is_mid_speech(now, hunk.now_end) {
    stars_after = was[hunk.was_start].starts_line
    stars_before = not stars_after
  }

  if stars_before { @starred.add(now[hunk.now_start - 1].position) }
  if stars_after { @starred.add(now[hunk.now_end].position) }

  var replacements = whole_speeches(now, hunk.now_start, hunk.now_end)
  for speaker in whole_speeches(was, hunk.was_start, hunk.was_end) {
    if replacements.find(speaker) is some(at) {
      _ = replacements.remove(at)
    } else {
      @cut_speeches.push(speaker)
    }
  }
}

// Returns who speaks each paragraph that lies wholly in this range. For a lyric with no cue, it's
// "".
fn whole_speeches(speech: [Word], start: Int, end: Int) -> List<Text> {
  var speakers = List<Text>(), has_begun = false
  for at in start..end {
    if not is_mid_speech(speech, at) { has_begun = true }
    if has_begun and not is_mid_speech(speech, at + 1) { speakers.push(speech[at].speaker) }
  }

  speakers
}
