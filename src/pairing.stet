// Tells which of the draft's speeches are issued ones reworded, and which are new.
//
// Counting stars can't, since a name costs one star whichever speech it's on. So speeches are
// paired by how alike they are, and only then compared line by line.
import ./alignment
import ./hunks { Hunk }
import ./passages { Word, words_in }
import ./words

// The indexes of an issued speech and one of the draft's.
type Pair = (Int, Int)

// A speech is looked for this many speeches either way from where a word diff puts it.
const reach = 50

// A pair scores the square of its likeness in percent, so that words shared by chance count for
// little, and these on top.
const same_speaker_score = 40 * 40
const same_words_score = 1_000_000

// Divides both lists of speeches into groups, in order. Each is compared by itself.
pub fn groups(was: [List<Word>], now: [List<Word>]) -> List<Hunk> {
  whole = Hunk { was_start: 0, was_end: was.size, now_start: 0, now_end: now.size }
  if was.size * now.size <= 1 { return [whole] }
  pairs = best_pairs(was, now)
  if pairs.size < was.size and is_reworded_in_place(was, now) { return [whole] }

  var links = copy pairs
  for at in 0..=pairs.size {
    links.append(splits(was, now, pairs.get(at - 1), pairs.get(at)))
  }

  var found = List<Hunk>(), rest = whole
  for group in linked(links) {
    found.push(Hunk { ..rest, was_end: group.was_start, now_end: group.now_start })
    found.push(group)
    rest = Hunk { ..rest, was_start: group.was_end, now_start: group.now_end }
  }

  (found + [rest]).filter(group => not group.is_empty())
}

// Rewording never stars a name, even if it makes a speech more like another than like itself.
fn is_reworded_in_place(was: [List<Word>], now: [List<Word>]) -> Bool {
  if was.map(speech => speech[0].speaker) != now.map(speech => speech[0].speaker) { return false }
  draft = words_in(now)
  not passages.align_lines(words_in(was), draft)
    .any(step => step is :added(at) and draft[at].kind == :cue)
}

data Profile { speaker: Text, texts: List<Text>, wording: Set<Text> }

// The wording has each word, and each pair of words so that their order counts.
fn Profile.new(speech: [Word]) -> Profile {
  var wording = Set<Text>(), previous = ""
  for word in speech {
    if word.kind == :cue { continue }
    loose = words.loose(word.text)
    wording.extend([loose, "{previous} {loose}"])
    previous = loose
  }

  Profile { speaker: speech[0].speaker, texts: passages.texts(speech), wording }
}

// Returns none unless both speeches are under the same name.
fn score(was: Profile, now: Profile) -> Int? {
  if was.speaker.is_empty() or was.speaker != now.speaker { return none }
  if was.texts == now.texts { return same_words_score }
  shared = overlap(was.wording, now.wording)
  if shared == 0 { return same_speaker_score }
  same_speaker_score + (200 * shared / (was.wording.size + now.wording.size)).pow(2)
}

// Goes through the smaller set, since one long speech may be tried against many short ones.
fn overlap(one: Set<Text>, other: Set<Text>) -> Int {
  if one.size > other.size { overlap(other, one) } else { one.count(item => other.has(item)) }
}

// Pairs that are in order. `last` and `previous` are indexes into a list of steps.
data Chain { score: Int, last: Size? }
data Step { pair: Pair, previous: Size? }

// Returns the pairs, in order, that score most. Of equal choices, it takes the earlier.
fn best_pairs(was: [List<Word>], now: [List<Word>]) -> List<Pair> {
  issued = was.map(speech => Profile(speech))
  places = speech_places(was, now) + [was.size]

  // best[n] pairs the first n issued speeches with those of the draft so far.
  var best: List<Chain> = [Chain { score: 0, last: none }], steps = List<Step>()
  for j, speech in now {
    profile = Profile(speech)
    (low, high) = (max(places[j] - reach, 0), min(places[j + 1] + reach, was.size))
    best.grow_to(high + 1, best[best.size - 1])
    var without = copy best[low]
    for i in low..high {
      earlier = replace(edit without, best[i + 1])
      if best[i].score > best[i + 1].score { best[i + 1] = best[i] }
      gain = score(issued[i], profile) else continue
      if earlier.score + gain > best[i + 1].score {
        best[i + 1] = Chain { score: earlier.score + gain, last: steps.size }
        steps.push(Step { pair: (i, j), previous: earlier.last })
      }
    }
  }

  var pairs = List<Pair>(), next = best[was.size].last
  while next is some(index) {
    pairs.push(steps[index].pair)
    next = steps[index].previous
  }

  pairs.reversed()
}

// Returns the issued speech that a word diff has reached at the start of each of the draft's.
fn speech_places(was: [List<Word>], now: [List<Word>]) -> List<Int> {
  word_places = alignment.rough_places(passages.diff_words(words_in(was), words_in(now)))
  var owners = List<Int>()
  for at, speech in was { owners.grow_by(speech.size, at) }
  owners.push(was.size)

  var places = List<Int>(), first_word = 0
  for speech in now {
    places.push(owners[word_places[first_word]])
    first_word += speech.size
  }

  places
}

// What one character says in a run of speeches, and which speech each word is in.
data Part { said: List<Word> = [], owners: List<Int> = [] }

// Lyrics under no name may be anybody's.
fn Part.new(speaker: Str, speeches: [List<Word>], first: Int?, last: Int?) -> Part {
  var own = Part {}
  for at in (first else 0)..=(last else (speeches.size - 1)) {
    for word in speeches[at] {
      if word.kind == :cue or word.speaker != speaker and not word.speaker.is_empty() { continue }
      own.said.push(Word { ..word, speaker })
      own.owners.push(at)
    }
  }

  own
}

fn Part.is_one_speech(self) -> Bool { @owners.first() == @owners.last() }

fn Part.size_of_speech(self, speech: Int) -> Int {
  @owners.partition_point(owner => owner <= speech)
    - @owners.partition_point(owner => owner < speech)
}

// Counts the words on the lines that have any of these, which are indexes into `said`.
fn Part.size_of_lines(self, found: [Size]) -> Int {
  Set.of(found.map(at => @said[at].position)).keys().sum(line => {
    @said.partition_point(word => word.position <= line)
      - @said.partition_point(word => word.position < line)
  })
}

// Finds where a speech was split in two, or two were joined, from one pair up to the next.
// Returns more pairs, which link the pieces.
fn splits(was: [List<Word>], now: [List<Word>], above: Pair?, below: Pair?) -> List<Pair> {
  var links = List<Pair>()
  ends = [above, below].filter_map(pair => pair)
  for speaker, pairs in ends.group_by(((i, _)) => was[i][0].speaker) {
    issued = Part(speaker, was, above?.0, below?.0)
    draft = Part(speaker, now, above?.1, below?.1)
    if issued.is_one_speech() and draft.is_one_speech() { continue }
    matches = passages.diff_words(issued.said, draft.said).filter_map(step => {
      if step is :same(i, j) { some((i, j)) } else { none }
    })

    // A new speech may echo an old one, or share a word by chance. A piece of it has most of a line
    // that the pairs don't account for.
    (paired, unpaired) = account_for(pairs, was, now)
    for run in matches.chunks_by(((i, j)) => (issued.owners[i], draft.owners[j])) {
      (i, j) = (issued.owners[run[0].0], draft.owners[run[0].1])
      (from, to) = (run.map(each => each.0), run.map(each => each.1))
      gain = min(from.count(at => unpaired.has(issued.said[at].text)), matches.size - paired)
      has_line = 2 * gain > min(issued.size_of_lines(from), draft.size_of_lines(to))

      // Half of a whole piece will do. To take the name from the speech below it, that has to be
      // half of the issued lines too.
      has_half = 2 * gain >= min(issued.size_of_speech(i), draft.size_of_speech(j))
        and (below?.0 != i or 2 * gain >= issued.size_of_lines(from))
      if has_line or has_half { links.push((i, j)) }
    }
  }

  links
}

// Returns how many words are matched within these pairs, and the words that aren't.
fn account_for(pairs: [Pair], was: [List<Word>], now: [List<Word>]) -> (Int, Set<Text>) {
  var paired = 0, unpaired = Set<Text>()
  for (i, j) in pairs {
    (issued, draft) = (without_cue(was[i]), without_cue(now[j]))
    for step in passages.diff_words(issued, draft) {
      match step {
        :same(_, _) => paired += 1
        :removed(at) => unpaired.add(issued[at].text)
        :added(at) => unpaired.add(draft[at].text)
      }
    }
  }

  (paired, unpaired)
}

fn without_cue(speech: [Word]) -> List<Word> { speech.filter(word => word.kind != :cue) }

// Makes a group of each pair, and joins those that share a speech or cross.
fn linked(pairs: [Pair]) -> List<Hunk> {
  var found = List<Hunk>()
  for (i, j) in pairs.sorted() {
    var group = Hunk { was_start: i, was_end: i + 1, now_start: j, now_end: j + 1 }
    while found.last() is some(last)
        and (last.was_end > group.was_start or last.now_end > group.now_start) {
      group.was_start = last.was_start
      group.now_start = min(last.now_start, group.now_start)
      group.now_end = max(last.now_end, group.now_end)
      _ = found.pop()
    }

    found.push(group)
  }

  found
}
