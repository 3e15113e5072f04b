// Edits generated scenes whose lines are much alike, beside a model that knows what was done to
// each.
import ./changes { Changes }
import ./helpers { changes_in }
import ./script

table Phrase | text: Str {
  sea        | "I want the sea"
  sky        | "I want the sky"
  opening    | "I want"
  ending     | "the sea"
  once       | "la"
  twice      | "la la"
}

// A phrase with a word in it that the issued copy doesn't have.
data Fresh { phrase: Phrase, at: u8 }

fn Fresh.text(self) -> Text {
  var words: List<Str> = @phrase.text.words().list()
  words.insert(@at % (words.size + 1), "anew")
  words.join(" ")
}

type Edit =
  | keep(Phrase)
  | reword(Phrase, Fresh)
  | add(Fresh)
  | split(Phrase, Phrase)
  | join(Phrase, Phrase)

fn Edit.issued(self) -> List<Text> {
  match self {
    :keep(phrase) | :reword(phrase, _) => [phrase.text]
    :add(_) => []
    :split(first, second) => ["{first.text} {second.text}"]
    :join(first, second) => [first.text, second.text]
  }
}

fn Edit.draft(self) -> List<Text> {
  match self {
    :keep(phrase) => [phrase.text]
    :reword(_, fresh) | :add(fresh) => [fresh.text()]
    :split(first, second) => [first.text, second.text]
    :join(first, second) => ["{first.text} {second.text}"]
  }
}

table Gap  | typed: Str {
  closed   | ""
  blank    | "\n"
  spin     | "\nShe spins.\n\n"
  close_up | "\nShe bows.\n"
  routine  | "\nBANG\n\nThey dance\nand dance.\n\n"
}

type Speaker = jo | mara

// `breaks` says what's above each lyric, in the issued copy and the draft.
data Speech { speaker: Speaker, is_sung: Bool, edits: List<Edit>, breaks: List<(Gap, Gap)> }

fn Speech.issued(self) -> Text {
  @typed(@edits.flat_map(step => step.issued()), @breaks.map(pair => pair.0))
}

fn Speech.draft(self) -> Text {
  @typed(@edits.flat_map(step => step.draft()), @breaks.map(pair => pair.1))
}

fn Speech.typed(self, lines: [Text], breaks: [Gap]) -> Text {
  "@{@speaker.name}\n{if @is_sung { song(lines, breaks) } else { lines.join("\n") }}\n\n"
}

fn song(lines: [Text], breaks: [Gap] = []) -> Text {
  List
    .filled_by(lines.size, at => { (breaks.get(at - 1) else Gap.closed).typed + "~{lines[at]}" })
    .join("\n")
}

test "just the added and reworded lines are starred, and nothing is called cut" (
  scene: List<Speech>,
) {
  speeches = scene.filter(speech => speech.edits.any(step => step is not :add(_)))
  issued = speeches.map(each => each.issued()).join("")
  draft = speeches.map(each => each.draft()).join("")
  fresh = script.split_lines(draft).filter(((_, line)) => line.contains("anew"))
  found = changes_in(issued, draft)
  has_action = (issued + draft).contains(".")  // No phrase has a period.
  expect found == Changes {
    starred: Set.of(fresh.map(line => line.0)),
    is_action_changed: has_action and found.is_action_changed,
  }
}

// Each line says whether it's sung, and whether it's new. Which of two equal lines is the new one
// can't be told, so either may have the star.
test "when lines are only added, even as repeats, the unstarred ones are the issued speech" (
  lines: List<(Phrase, Bool, Bool)>,
) {
  var issued: List<Text> = ["JO", "Listen."], draft = copy issued
  for (phrase, is_sung, is_new) in lines {
    line = (if is_sung { "~" } else { "" }) + phrase.text
    draft.push(line)
    if not is_new { issued.push(line) }
  }

  starred = changes_in(issued.join("\n"), draft.join("\n")).starred
  for position in reverse 1..=draft.size {
    if starred.has(position) { _ = draft.remove(position - 1) }
  }

  expect draft == issued
}

type Verse = List<Phrase> where not it.is_empty()

test "a verse that's cut whole is reported and stars nothing, wherever the breaks now are" (
  first: Verse,
  second: Verse,
  more: List<Verse>,
  choice: u8,
  breaks: List<Bool>,
) {
  var verses = ([first, second] + more).map(verse => verse.map(phrase => "{phrase.text}"))
  issued = "JO\n" + verses.map(verse => song(verse)).join("\n\n")
  _ = verses.remove(choice % verses.size)
  gaps = breaks.map(is_blank => if is_blank { Gap.blank } else { Gap.closed })
  draft = "JO\n" + song(verses.flat_map(verse => verse), gaps)
  expect changes_in(issued, draft) == Changes { cut_speeches: [""] }
}

type Few = Int where 0 <= it <= 3
type Trim = keep | reword(Few) | add | shorten(first: Few, last: Few) | wrap_down(Few)

// Every other word is the same in all lines, so a neighbor often has the word that was cut.
fn numbered_line(number: Int) -> List<Text> {
  ["la", "a{number}", "la", "b{number}", "la", "c{number}", "la"]
}

test "a line is starred if it lost words, and not if they only wrapped" (
  trims: List<Trim>,
  is_sung: Bool,
) {
  tilde = if is_sung { "~" } else { "" }
  var issued = "JO\n", draft = "JO\n", starred = Set<Int>(), wrapped = List<Text>()
  for number, drawn in trims + [Trim.keep] {
    // A lone "la" on a changed line could have come from the line above it or the one below.
    trim = if wrapped.size == 1 and drawn is :add | :reword(_) { Trim.keep } else { drawn }
    var line = numbered_line(number)
    if trim != :add { issued += "{tilde}{line.join(" ")}\n" }
    from_above = replace(edit wrapped, [])
    match trim {
      :keep => {}
      :reword(count) => for at in 0..min(count + 1, 3) { line[2 * at + 1] = "anew" }
      :add => line = ["all", "anew"]
      // With words from above, it would no longer be an issued line with some taken off.
      :shorten(first, last) => if from_above.is_empty() {
        line = copy line[first..line.size - last]
      }
      :wrap_down(count) => wrapped = line.split_off(line.size - count)
    }

    draft += "{tilde}{(from_above + line).join(" ")}\n"
    if line + wrapped != numbered_line(number) { starred.add(number + 2) }
  }

  expect changes_in(issued, draft) == Changes { starred }
}

type Fate = kept | reworded(Few) | new
data Turn { speaker: Speaker, fate: Fate, above: List<Phrase>, below: List<Phrase> }

// Each speech has one line that's partly its own, among lines that any of them may have.
test "a new speech is starred whole, and a reworded one only where it changed" (scene: List<Turn>) {
  var issued = List<Text>(), draft = List<Text>(), starred = Set<Int>()
  for number, turn in scene {
    above = ["@{turn.speaker.name}"] + turn.above.first_items(2).map(phrase => "{phrase.text}")
    below = turn.below.first_items(2).map(phrase => "{phrase.text}") + [""]
    var own: List<Text> = ["I", "want", "a{number}", "b{number}"]
    if turn.fate != :new { issued += above + [own.join(" ")] + below }
    match turn.fate {
      :kept => {}
      :reworded(at) => {
        own[at] = "anew"
        starred.add(draft.size + above.size + 1)
      }
      :new => for line in 1..=above.size + below.size { starred.add(draft.size + line) }
    }

    draft += above + [own.join(" ")] + below
  }

  expect changes_in(issued.join("\n"), draft.join("\n")) == Changes { starred }
}

// Each gap is above the lyric, in the issued copy and in the draft.
data Lyric { phrase: Phrase, is_reworded: Bool, overflows: Bool, was: Gap, now: Gap }

test "action in a song stars nothing, and is reported just when it changed" (lyrics: List<Lyric>) {
  var issued = "JO\n~Listen\n", draft = copy issued, expected = Changes {}
  for number, lyric in lyrics {
    line = "~a{number} b{number} c{number} {lyric.phrase.text}\n"
    issued += lyric.was.typed + line
    draft += lyric.now.typed + if lyric.is_reworded { line.replace("b", "anew") } else { line }
    if lyric.is_reworded { expected.starred.add(draft.count("\n")) }
    if lyric.was.typed.trim() != lyric.now.typed.trim() { expected.is_action_changed = true }
    if lyric.overflows {
      issued += "and on\n"
      draft += "and on\n"
    }
  }

  expect changes_in(issued, draft) == expected
}

// Passages with the same number are equal, and the others may still share a refrain. The draft is
// in order of `place`.
data Passage { speaker: Speaker, number: Few, refrain: Phrase, place: Few }

fn Passage.lines(self) -> List<Text> { ["This is number {@number}", @refrain.text] }

fn scene_of(passages: [Passage], is_song: Bool) -> Text {
  if is_song {
    return "JO\n" + passages.map(each => song(each.lines())).join("\n\n")
  }

  passages.map(each => "@{each.speaker.name}\n{each.lines().join("\n")}").join("\n\n")
}

test "nothing is called cut when a scene is only put in another order" (
  scene: List<Passage>,
  is_song: Bool,
) {
  draft = scene.sorted_by(each => each.place)
  expect changes_in(scene_of(scene, is_song), scene_of(draft, is_song)).cut_speeches.is_empty()
}

test "a speech that's cut is reported, however the rest are moved" (
  above: List<Passage>,
  cut: Passage,
  below: List<Passage>,
) {
  issued = scene_of(above + [cut] + below, is_song: false)
  draft = scene_of((above + below).sorted_by(each => each.place), is_song: false)
  expect changes_in(issued, draft).cut_speeches == [cut.speaker.name.upper_ascii()]
}

// Each item has a passage's number, its place in the draft and its refrain.
fn passages_of(items: Str) -> List<Passage> {
  items.words().map(item => Passage {
    speaker: :jo,
    number: item[0] - '0',
    place: item[1] - '0',
    refrain: Phrase.from_name(item[2..]) else panic("it's a phrase"),
  })
}

test "passages that share all their lines with others aren't cut by moving" {
  verses = passages_of("01sea 20sea 00sea 01ending 01ending 20twice 00sea 02twice 21opening")
  expect changes_in(
    scene_of(verses, true),
    scene_of(verses.sorted_by(each => each.place), true),
  ).cut_speeches.is_empty()

  speeches = passages_of(
    "00twice 12opening 02opening 02ending 02ending 00sea 00sea 01sky 12opening 01sky 01ending 10sea 00ending"
  )
  left = speeches[1..].sorted_by(each => each.place)
  expect changes_in(scene_of(speeches, false), scene_of(left, false)).cut_speeches == ["JO"]
}

table Direction | text: Str {
  plain         | "She turns to the door."
  shouted       | "BANG! CRASH! She turns."
  trailing      | "She turns (very slowly)"
  aside         | "(very softly now)"
  asides        | "(to Mara) (very softly)"
}

// A line ends after each word whose flag is set.
fn wrapped(text: Str, breaks: [Bool], line_start: Str = "") -> Text {
  var out: Text = line_start
  for at, word in text.words().list() {
    if at > 0 {
      out += if breaks[at - 1] { "\n{line_start}" } else { " " }
    }

    out += word
  }

  out + "\n"
}

data Led { direction: Direction, was: [Bool; 4], now: [Bool; 4], gains_line: Bool }

test "however verses and what leads into them are wrapped, just the new lyrics are starred" (
  verses: List<Led>,
) {
  var issued = "JO\n~Listen\n", draft = copy issued, starred = Set<Int>()
  for number, verse in verses {
    (direction, lyric) = (verse.direction.text, "Only ~{number} miles")
    issued += "\n" + wrapped(direction, verse.was) + wrapped(lyric, verse.was, "~")
    draft += "\n" + wrapped(direction, verse.now) + wrapped(lyric, verse.now, "~")
    if verse.gains_line {
      draft += "~anew\n"
      starred.add(draft.count("\n"))
    }
  }

  expect changes_in(issued, draft) == Changes { starred }
}
