// Finds the verses and speeches that a scene loses in one place and gains in another.
import ./comparison { Comparison, Ledger }
import ./cuts { Cut }
import ./passages { Word, texts, words_in }

// Returns the cuts that are still there once the moves are taken out. If a passage moved into the
// place of another, that one is cut in its stead, but a move never adds to the cuts.
pub fn true_cuts(was: [List<Word>], now: [List<Word>], first: Ledger) -> List<Cut> {
  if first.cuts.is_empty() { return [] }
  var was_left = copy was, now_left = copy now, ledger = copy first
  while not ledger.cuts.is_empty() and take_out(edit was_left, edit now_left, ledger) {
    ledger = Comparison(was_left, now_left).ledger
  }

  apparent = Set.of(first.cuts)
  left = confirm(ledger.cuts.sorted_by(cut => not apparent.has(cut)), was, now)
  left.first_items(first.cuts.size)
}

// Takes all that moved out of both copies, and returns whether there was any.
fn take_out(edit was: List<List<Word>>, edit now: List<List<Word>>, ledger: Ledger) -> Bool {
  missing = missing_passages(was, ledger)
  var draft = Draft(was, now, ledger.gained, Set.of(texts(words_in(missing))))
  var moved = List<Word>()
  for _, equal in missing.group_by(passage => key(passage)) {
    moved.append(words_in(equal[..draft.claim_copies(equal[0], equal.size)]))
  }

  // If a song's name went with some of it, the rest are just verses.
  var gone = Set.of(moved.map(word => word.index))
  sources = Set.of(moved.map(word => word.paragraph))
  for word in words_in(was) {
    if word.kind == :cue and sources.has(word.paragraph) and ledger.lost.has(word.index) {
      gone.add(word.index)
    }
  }

  was = was.filter_map(paragraph => without(paragraph, gone))
  now = now.filter_map(paragraph => without(paragraph, draft.claimed))
  not moved.is_empty()
}

// Where passages share their lines, one that moved can be matched piecemeal to others, and so not
// seem gained. So this keeps no more of a speaker's cuts than they have passages with no equal
// left.
fn confirm(cuts: [Cut], was: [List<Word>], now: [List<Word>]) -> List<Cut> {
  var shortfalls = Map<(Text, List<Text>), Int>()
  for passage in passages_in(was) { shortfalls.get_or_insert(key(passage), 0) += 1 }
  for passage in passages_in(now) { shortfalls.get_or_insert(key(passage), 0) -= 1 }

  var allowed = Map<Text, Int>(), confirmed = List<Cut>()
  for (speaker, _), count in shortfalls { allowed.get_or_insert(speaker, 0) += max(count, 0) }
  for cut in cuts {
    edit left = allowed.get_or_insert(cut.speaker, 0)
    if left > 0 { confirmed.push(cut) }
    left -= 1
  }

  confirmed
}

fn key(passage: [Word]) -> (Text, List<Text>) { (passage[0].speaker, texts(passage)) }

// Returns each verse, and each speech that has no verses, without its name.
fn passages_in(scene: [List<Word>]) -> List<List<Word>> {
  said = said_in(scene)
  said.chunks_by(word => (word.paragraph, word.verse)).map(passage => copy passage)
}

fn said_in(scene: [List<Word>]) -> List<Word> {
  scene.flat_map(paragraph => paragraph.filter(word => word.kind == :speech))
}

// Returns the verses and speeches that don't stand where they were. The longest have first claim on
// a copy, since it may have a shorter one within it, and then those that would be called cut.
fn missing_passages(was: [List<Word>], ledger: Ledger) -> List<List<Word>> {
  ends = Set.of(ledger.cuts.map(cut => cut.last_word))
  var cut = List<List<Word>>(), changed = List<List<Word>>()
  for passage in passages_in(was) {
    if ends.has(passage[passage.size - 1].index) {
      cut.push(passage)
    } else if passage.any(word => ledger.lost.has(word.index)) {
      changed.push(passage)
    }
  }

  (cut + changed).sorted_by(passage => -passage.size)
}

type Draft {
  said: List<Word>,  // by speaker, so that a copy is found even if somebody interrupts it
  places: Map<Text, List<Int>>,  // where each text is in `said`
  gained_before: List<Int>,  // how many of the words before each place were gained
  // A copy may share a line with other issued words, but not with new ones.
  reworded_lines: Set<Int>,
  // Nor may it begin or end within another issued passage. These are their words, after the first.
  inner_words: Set<Int>,
  claimed: Set<Int> = Set(),
}

fn Draft.new(
  was: [List<Word>],
  now: [List<Word>],
  gained: Set<Int>,
  missing_texts: Set<Text>,
) -> Draft {
  said = said_in(now).sorted_by(word => word.speaker[..])
  new_words = said.filter(word => gained.has(word.index) and not missing_texts.has(word.text))
  var places = Map<Text, List<Int>>(), gained_before: List<Int> = [0]
  for at, word in said {
    places.get_or_insert(word.text, []).push(at)
    gained_before.push(gained_before[at] + if gained.has(word.index) { 1 } else { 0 })
  }

  issued = Set.of(passages_in(was).map(passage => key(passage)))
  intact = passages_in(now).filter(passage => issued.has(key(passage)))
  Draft {
    said,
    places,
    gained_before,
    reworded_lines: Set.of(new_words.map(word => word.position)),
    inner_words: Set.of(intact.flat_map(passage => passage[1..].map(word => word.index))),
  }
}

// Claims up to `wanted` copies of a passage, and returns how many it found.
fn Draft.claim_copies(edit self, passage: [Word], wanted: Int) -> Int {
  rarest = passage.find_min_by(word => @places.get(word.text)?.size else 0) else return 0
  places = @places.get(passage[rarest].text) else return 0
  var found = 0
  for place in places {
    if found == wanted { break }
    start = place - rarest
    if not @has_gained(passage, start) { continue }
    for word in @said[start..start + passage.size] { @claimed.add(word.index) }
    found += 1
  }

  found
}

// A diff may have matched some of a copy's words elsewhere, so one gained word is enough.
fn Draft.has_gained(self, passage: [Word], start: Int) -> Bool {
  end = start + passage.size
  if start < 0 or end > @said.size or @gained_before[start] == @gained_before[end] { return false }
  if [start, end].any(at => @said.get(at) is some(edge) and @inner_words.has(edge.index)) {
    return false
  }

  for offset, issued in passage {
    word = @said[start + offset]
    if word.text != issued.text or not passages.is_same_speaker(issued, word) { return false }
    if @claimed.has(word.index) or @reworded_lines.has(word.position) { return false }
  }

  true
}

// Returns none if a speech is left with nothing to say.
fn without(paragraph: [Word], gone: Set<Int>) -> List<Word>? {
  var rest = paragraph.filter(word => not gone.has(word.index))
  if rest.size < paragraph.size and not rest.any(word => word.kind == :speech) { return none }
  for at in 0..rest.size {
    rest[at].starts_line = at == 0 or rest[at - 1].position != rest[at].position
  }

  rest
}
