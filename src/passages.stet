// Reads a scene's lines as paragraphs of words, each of which knows its speaker, verse and line.
import diff
import ./alignment { Start }
import ./lead_ins { SceneLines }
import ./script { Kind, Line }
import ./voices
import ./words

pub data Word {
  text: Text,
  kind: Kind,
  speaker: Text,
  index: Int,     // among its scene's words
  position: Int,  // its line's
  paragraph: Int,
  verse: Int,  // from 1 in a song that has breaks, and 0 for what leads into it or is outside one
  starts_line: Bool,
  has_tilde: Bool,
  follows_tilde: Bool,
  action_above: Int = 0,  // how many words of the scene's action come before it
}

pub fn texts(passage: [Word]) -> List<Text> { passage.map(word => word.text) }

pub fn words_in(run: [List<Word>]) -> List<Word> { run.flat_map(paragraph => paragraph) }

pub fn action_in(run: [List<Word>]) -> List<Text> {
  run.flat_map(paragraph => texts(paragraph.filter(word => word.kind == :action)))
}

pub fn speeches_in(run: [List<Word>]) -> List<List<Word>> {
  run
    .map(paragraph => paragraph.filter(word => word.kind != :action))
    .filter(speech => not speech.is_empty())
}

// Returns the paragraphs of both copies of a scene.
pub fn read_both(issued: [Line], draft: [Line]) -> (List<List<Word>>, List<List<Word>>) {
  (before, after) = lead_ins.read_both(issued, draft)
  var was = paragraphs(before), now = paragraphs(after)
  (was_action, now_action) = (action_blocks(was), action_blocks(now))
  place_action(edit was, now_action.difference(was_action))
  place_action(edit now, was_action.difference(now_action))
  (was, now)
}

fn action_blocks(scene: [List<Word>]) -> Set<List<Text>> {
  var blocks = Set<List<Text>>()
  for paragraph in scene {
    action = paragraph.filter(word => word.kind == :action)
    for block in action.chunks_by(word => word.verse) { blocks.add(texts(block)) }
  }

  blocks
}

// Rewrapping can leave capitals on a line of their own, like a name. Such a paragraph is still
// action if the other copy has it as action.
fn place_action(edit scene: List<List<Word>>, other_action: Set<List<Text>>) {
  var above = 0
  for edit paragraph in scene {
    is_action =
      not other_action.is_empty() and other_action.has(texts(paragraph)) and has_cue(paragraph)
    for edit word in paragraph {
      if is_action { word.kind = :action }
      word.action_above = above
      if word.kind == :action { above += 1 }
    }
  }
}

// Is it action that stands between two lyrics?
pub fn Word.interrupts_song(self) -> Bool { @kind == :action and @verse > 1 }

// A song is one paragraph, even with blank lines or action between its lyrics.
fn paragraphs(scene: SceneLines) -> List<List<Word>> {
  lines = scene.lines
  var done = List<List<Word>>(), current = List<Word>(), speaker = "", verse = 0, index = 0
  var follows_tilde = false, is_song = false, follows_action = false, follows_blank = false
  for at, line in lines {
    if line.kind is :unprinted | :title_page { continue }
    if line.kind is :blank | :heading | :notice {
      follows_blank = true
      if line.kind != :blank { is_song = false }
      continue
    }

    if follows_blank and is_song and (follows_action or resumes_song(lines[at..])) {
      if verse == 0 { mark_first_verse(edit current) }
      verse = max(verse, 1) + 1
    } else if follows_blank {
      if not current.is_empty() { done.push(replace(edit current, [])) }
      (speaker, verse, follows_tilde, is_song) = ("", 0, false, false)
    }

    // A parenthetical straight above a lyric stays in the song, even with a gap above it.
    kind = if is_song and scene.asides.has(line.position) { Kind.speech } else { line.kind }
    (follows_action, follows_blank) = (kind == :action, false)
    if line.printed.starts_with(words.lyric_mark) { is_song = true }
    if line.kind == :cue { speaker = voices.label(line) }

    var starts_line = true, has_tilde = false
    for text in words.split(line.printed) {
      if text == words.lyric_mark {
        has_tilde = true
        continue
      }

      current.push(Word {
        text,
        kind,
        speaker,
        index,
        position: line.position,
        paragraph: done.size,
        verse,
        starts_line,
        has_tilde,
        follows_tilde,
      })

      index += 1
      if has_tilde { follows_tilde = true }
      (starts_line, has_tilde) = (false, false)
    }
  }

  if not current.is_empty() { done.push(current) }
  done
}

// Does a lyric come next, after nothing but action? Only a lyric is speech without a name above it.
fn resumes_song(lines: [Line]) -> Bool {
  lines.first_where(line => line.kind is not (:action | :blank | :unprinted))?.kind == :speech
}

fn mark_first_verse(edit song: List<Word>) {
  for edit word in song {
    if word.has_tilde or word.follows_tilde { word.verse = 1 }
  }
}

// Did a word go from spoken to sung, or back? Rewrapping moves tildes too, but only between words
// in the middle of a lyric.
pub fn is_delivery_changed(was: Word, now: Word) -> Bool {
  bare = if was.has_tilde { now } else { was }
  was.has_tilde != now.has_tilde and (bare.starts_line or not bare.follows_tilde)
}

// The same word from another mouth is a change.
pub fn Word.key(self) -> (Text, Text, Bool) { (@text, @speaker, @kind == :cue) }

fn is_unchanged(was: Word, now: Word) -> Bool {
  was.text == now.text
    and is_same_speaker(was, now)
    and was.kind == now.kind
    and not is_delivery_changed(was, now)
}

// A later verse that's parted from its cue, as by another speech, hasn't changed singer.
pub fn is_same_speaker(was: Word, now: Word) -> Bool {
  was.speaker == now.speaker
    or (was.verse > 1 and now.speaker.is_empty())
    or (now.verse > 1 and was.speaker.is_empty())
}

pub fn diff_words(was: [Word], now: [Word]) -> List<diff.ItemChange> {
  diff.items(was.map(word => word.key()), now.map(word => word.key()))
}

pub fn align_lines(was: [Word], now: [Word]) -> List<diff.ItemChange> {
  alignment.by_lines(
    starts(was),
    starts(now),
    diff_words(was, now),
    (i, j) => is_unchanged(was[i], now[j]),
    is_stray: (i, j) => was[i].action_above != now[j].action_above,
    weight: _ => 1,
  )
}

fn starts(speech: [Word]) -> List<Start> {
  List.filled_by(speech.size, at => {
    if begins_passage(speech, at) {
      Start.passage
    } else if speech[at].starts_line {
      Start.line
    } else {
      Start.nothing
    }
  })
}

pub fn line_count(passage: [Word]) -> Int { passage.count(word => word.starts_line) }

pub fn starts_line(speech: [Word], at: Int) -> Bool { at == speech.size or speech[at].starts_line }

// Is the word at this index in the same paragraph as the one before it?
pub fn is_mid_speech(speech: [Word], at: Int) -> Bool {
  0 < at < speech.size and speech[at - 1].paragraph == speech[at].paragraph
}

// Does a speech or a verse begin with the word at this index?
pub fn begins_passage(speech: [Word], at: Int) -> Bool {
  not is_mid_speech(speech, at) or speech[at - 1].verse != speech[at].verse
}

// Does one end before it? A cue runs on into the first verse.
pub fn ends_passage(speech: [Word], at: Int) -> Bool {
  not is_mid_speech(speech, at) or (begins_passage(speech, at) and speech[at - 1].verse > 0)
}

pub fn first_line_size(passage: [Word]) -> Int {
  passage.find_where(word => word.position != passage[0].position) else passage.size
}

pub fn shared_count(was: [Word], now: [Word]) -> Int {
  diff_words(was, now).count(step => step is :same(_, _))
}

pub fn has_cue(passage: [Word]) -> Bool { passage.any(word => word.kind == :cue) }
