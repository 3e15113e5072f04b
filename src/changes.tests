import ./helpers { changes_in }

fn starred(issued: Str, draft: Str) -> List<Text> {
  lines = draft.lines()
  changes_in(issued, draft).starred.keys().sorted().map(position => "{lines[position - 1]}")
}

test "only the line with the changed word is starred, however it's wrapped" {
  expect starred("MARA\nI love the\nold red barn.", "MARA\nI love\nthe\nold blue barn.")
    == ["old blue barn."]
  expect starred("MARA\nI love the\nold red barn.", "MARA\nI love\nthe old\nblue barn.")
    == ["blue barn."]
  expect starred("~One day\n~more.", "~One\n~day\n~more!") == ["~more!"]
  expect starred("MARA\nGo.", "MARA\n(softly)\nGo.") == ["(softly)"]
}

test "a new speech is starred from its cue down" {
  expect starred("MARA\nGo.", "MARA\nGo.\n\nJO\nGo.") == ["JO", "Go."]
  expect starred("MARA\nI\nsee.", "MARA\nI\ngo.\n\nJO\nOh.\n\nMARA\nI\nsee.\nYes.")
    == ["MARA", "I", "go.", "JO", "Oh.", "Yes."]
  expect starred("Go now.", "MARA\nGo now.") == ["MARA", "Go now."]
}

test "a change of speaker is starred, and so is a cue's extension, but not CONT'D" {
  expect starred("MARA\nGo.", "JO\nGo.") == ["JO", "Go."]
  expect starred("MARA\nGo.\nNow.\n\nJO\nNo.", "MARA\nGo.\n\nJO\nNow.\nNo.") == ["Go.", "Now."]
  expect starred("MARA\nGo.", "MARA (V.O.)\nGo.") == ["MARA (V.O.)"]
  expect changes_in("MARA\nGo.", "MARA (CONT'D)\nGo. [[why?]]") == Changes {}
}

test "going from spoken to sung, or back, is starred" {
  expect starred("MARA\nOne\ntwo", "MARA\n~One\ntwo") == ["~One"]
  expect starred("MARA\n~One\n~two", "MARA\n~One\ntwo") == ["two"]
  expect starred("MARA\nOne two\nthree", "MARA\nOne\n~ two\nfour") == ["~ two", "four"]
}

test "the line that words were cut from is starred" {
  issued = "MARA\na b\nc d\ne f"
  expect starred(issued, "MARA\nb\nc d\ne f") == ["b"]
  expect starred(issued, "MARA\na\nc d\ne f") == ["a"]
  expect starred(issued, "MARA\na b\nd\ne f") == ["d"]
  expect starred(issued, "MARA\na b\ne f") == ["e f"]
  expect starred(issued, "MARA\na b\nc d\n\nJO\ng") == ["c d", "JO", "g"]
}

test "a speech that's cut whole is reported, and its neighbors aren't starred" {
  expect changes_in("MARA\nGo.\n\nJO\nNo.\n\n~La", "MARA\nGo.")
    == Changes { cut_speeches: ["JO", ""] }
  expect changes_in("MARA\nI\ngo.\n\nJO\nOh.\n\nMARA\nI\nsee.\nYes.", "MARA\nI\nsee.\nNo.")
    == Changes { starred: Set.of([4]), cut_speeches: ["MARA", "JO"] }
  expect changes_in("~La", "~Ooh") == Changes { starred: Set.of([1]) }
}

test "changed action is reported, and isn't starred" {
  expect changes_in("She sits.", "She stands.") == Changes { is_action_changed: true }
  expect changes_in("It's ~5 miles.", "It's 5 miles.") == Changes { is_action_changed: true }
  expect starred("MARA\nGo.\nNow.", "MARA\nGo.\n\nHe waits.\n\nMARA (CONT'D)\nNow.")
    == ["MARA (CONT'D)"]
}

test "rewrapping is no change, even where it makes action look like dialogue" {
  expect changes_in("IT FALLS. They run.", "IT FALLS.\nThey run.") == Changes {}
  expect changes_in("~One day\n~more to go", "~One day ~more\nto go") == Changes {}
  expect changes_in("MARA\nA well-known face.", "  MARA\r\n\tA  well-\r\n\tknown face. ")
    == Changes {}
}

table Token | text: Str {
  plain     | "la"
  shouted   | "NO!"
  dashed    | "well-known"
  aside     | "(beat)"
  hash      | "#1"
  dotted    | ".45"
  estimate  | "EST."
  asterisk  | "*"
}

// Each word says whether a line ends after it.
fn wrapped(speech: [(Token, Bool)], line_start: Str) -> Text {
  var text = "MARA\n{line_start}"
  for (token, ends_line) in speech {
    text += token.text + if ends_line { "\n{line_start}" } else { " " }
  }

  text + "end"
}

test "no two wrappings of a speech differ" (speech: List<(Token, Bool, Bool)>, is_sung: Bool) {
  line_start = if is_sung { "~" } else { "" }
  issued = wrapped(speech.map(word => (word.0, word.1)), line_start)
  draft = wrapped(speech.map(word => (word.0, word.2)), line_start)
  expect changes_in(issued, draft) == Changes {}
}

fn said(speech: [(Token, Bool)]) -> List<Token> {
  speech.map(word => word.0).filter(token => token != :asterisk)
}

test "a speech has a star just when its words differ" (
  was: List<(Token, Bool)>,
  now: List<(Token, Bool)>,
) {
  expect starred(wrapped(was, ""), wrapped(now, "")).is_empty() == (said(was) == said(now))
}

test "a line isn't starred for having the same words as a changed neighbor" {
  tilde = each("~", "")
  expect starred(
    "JO\n{tilde}I want the sea\n{tilde}I want the sky",
    "JO\n{tilde}I want the sea\n{tilde}I want the sand\n{tilde}I want the sky",
  ) == ["{tilde}I want the sand"]

  rest = "\n{tilde}All aboard\n{tilde}For the life we can't afford"
  expect starred("JO\n{tilde}All aboard{rest}", "JO\n{tilde}Come along{rest}")
    == ["{tilde}Come along"]
}

test "a speech that's said twice is starred only where it changed" {
  speech = "JO\nAll aboard\nNow\n\n"
  expect changes_in(speech + speech + "MARA\nNo.", "JO\nCome along\nNow\n\n{speech}MARA\nNo.")
    == Changes { starred: Set.of([2]) }
}

test "a rewrapped line isn't taken for another with the same words" {
  expect starred("JO\nI want\nthe sea\nI want the sea", "JO\nOh I want\nI want the sea\nNow")
    == ["Oh I want", "Now"]
  expect starred("JO\nSail away my love\nSail away", "JO\nSail away\nmy dear Sail away")
    == ["my dear Sail away"]
  expect starred("JO\nla\nla la\nsky", "JO\nOh\nla\nla\nNow sky") == ["Oh", "Now sky"]
}

test "a line isn't starred because its neighbors traded words" {
  expect starred("JO\nOne\nOh\nTwo and three", "JO\nTwo and three\nOh\nOne")
    == ["Two and three", "One"]
  expect starred("JO\na\nb\nEnd", "JO\nx\ny a\nEnd") == ["x", "y a"]
}

test "a cut is starred beside repeated or changed lines" {
  expect starred("JO\nGo\nGo\nEnd", "JO\nGo\nEnd") == ["End"]
  expect starred("JO\na b\nc\nEnd", "JO\nx b\nEnd") == ["x b", "End"]
  expect starred("JO\na\nb\nEnd", "JO\nx\na\nEnd") == ["x", "End"]
  expect starred("JO\na b c\nd e", "JO\na b\nd x e") == ["a b", "d x e"]
}

const first_verse = "~Over the chimneys\n~Morning is coming\n"
const second_verse = "~Down in the kitchen\n~The kettle is humming\n"
const unbroken = "JO\n{first_verse}{second_verse}"
const broken = "JO\n{first_verse}\n{second_verse}"

test "adding or removing a break between verses is rewrapping" {
  (issued, draft) = each((unbroken, broken), (broken, unbroken))
  expect changes_in(issued, draft) == Changes {}

  reworded = draft.replace("humming", "singing")
  expect starred(issued, reworded) == ["~The kettle is singing"]
  expect changes_in(issued, reworded).cut_speeches.is_empty()
}

test "a verse that's cut whole is reported, even when other words change" {
  gap = each("", "\n")
  song = "{broken}\n~Goodnight now\n"
  expect changes_in(song, "JO\n{first_verse}{gap}~Goodnight now\n")
    == Changes { cut_speeches: [""] }
  expect changes_in(song, "JO\n{second_verse}{gap}~Goodnight now\n")
    == Changes { cut_speeches: [""] }
  expect changes_in(song, "JO\n{first_verse.replace("coming", "here")}{gap}~Goodnight now\n")
    == Changes { starred: Set.of([3]), cut_speeches: [""] }
  expect changes_in("JO\n~a b\n~Hey\n\n~c d\n~Hey\n\n~e", "JO\n~a x\n~Hey\n{gap}~e")
    == Changes { starred: Set.of([2]), cut_speeches: [""] }
}

test "a verse that's reworded whole isn't called cut, with or without its break" {
  found = changes_in(broken, "JO\n{first_verse}{each("", "\n")}~Up we go\n~And away\n")
  expect found.starred.size == 2 and found.cut_speeches.is_empty()
}

test "a cut within a verse is starred in that verse, wherever the breaks now are" {
  gap = each("", "\n")
  expect starred(broken, "JO\n~Over the chimneys\n{gap}{second_verse}") == ["~Over the chimneys"]
  expect starred(broken, "JO\n{first_verse}{gap}~The kettle is humming")
    == ["~The kettle is humming"]
  expect starred(broken, "JO\n~Over the chimneys\n{gap}~The kettle is humming").size == 2
  expect starred(unbroken, "JO\n~Over the chimneys\n{gap}{second_verse}")
    == ["~Down in the kitchen"]
}

test "stars stay in the verse that changed, when the next has the same lines" {
  expect changes_in("JO\n~a\n\n~b\n~c", "JO\n~a\n~b\n\n~b\n~c").starred == Set.of([3])
  expect changes_in("JO\n~a\n\n~b\n~c\n~d", "JO\n~a\n\n~b\n~x\n~c\n\n~b\n~c\n~d").starred
    == Set.of([4, 5, 6])
}

test "a song's singer lasts through its breaks, until there's another name" {
  expect starred(broken, broken.replace("JO", "MARA")).size == 5
  expect starred(broken, "JO\n{first_verse}\nMARA\n{second_verse}").size == 3
  expect changes_in(broken, "JO\n{first_verse}\nShe dances.\n\n{second_verse}")
    == Changes { is_action_changed: true }
  expect changes_in(broken, second_verse) == Changes { cut_speeches: ["JO"] }
  expect changes_in(unbroken, "JO\n{first_verse}\n[[slower]]\n\n{second_verse}") == Changes {}
}

test "a long verse that's cut from a song of equal lines is found" {
  (long, short) = ("~I want the sea\n".repeat(600), "~I want the sea\n".repeat(150))
  expect changes_in("JO\n{long}\n{short}\n{long}~End", "JO\n{long}{long}~End")
    == Changes { cut_speeches: [""] }
}

expect changes_in("~\nHum along", "~") == Changes { cut_speeches: [""] }

const apology = "JO\nI sold the piano. I'm sorry.\nWe needed the money."

test "a shortened line is starred, whatever changes beside it" {
  expect starred(apology, "JO\nI sold the piano.\nYou never played it.")
    == ["I sold the piano.", "You never played it."]
  expect starred(apology, "JO\nI sold the piano.\nIt's gone.\nWe needed the money.")
    == ["I sold the piano.", "It's gone."]
  expect starred("JO\n~Under the moon\n~Darling, I promise", "JO\n~Humming a tune\n~I promise")
    == ["~Humming a tune", "~I promise"]
  expect starred("JO\na b c\nd e f", "JO\na b\ne f") == ["a b", "e f"]
  expect starred("JO\na\nb c d\ne", "JO\nx\nc\ny") == ["x", "c", "y"]
  expect starred("JO (V.O.)\nGo.", "JO\nStay.") == ["JO", "Stay."]
}

test "a line isn't starred for words that only wrapped" {
  for below in ["I'm sorry. We needed the rent.", "Oh, I'm sorry. You never played it."] {
    expect starred(apology, "JO\nI sold the piano.\n{below}") == ["{below}"]
  }

  expect starred(apology, apology.replace(" I'm", "\n(beat)\nI'm")) == ["(beat)"]
  expect starred("JO\na b\nc d e", "JO\nx b c\nd e") == ["x b c"]
  expect starred("JO\nI sold the piano.", "JO\nI sold the\nold piano.") == ["old piano."]
}

test "where some words wrapped and some went, the one next to what's left decides" {
  issued = "JO\na b c d\ne f g h"
  expect starred(issued, "JO\na b\nc e f g x") == ["c e f g x"]
  expect starred(issued, "JO\na b\nd e f g x") == ["a b", "d e f g x"]
  expect starred(issued, "JO\nx b c d f\ng h") == ["x b c d f"]
  expect starred(issued, "JO\nx b c d e\ng h") == ["x b c d e", "g h"]
}

test "a word whose replacement wrapped looks like a cut, so both lines are starred" {
  expect starred("JO\na b c\nd e", "JO\na b\nx d e") == ["a b", "x d e"]
  expect starred("MARA\nI love the\nold red barn.", "MARA\nI love\nthe old blue\nbarn.")
    == ["the old blue", "barn."]
}

test "a cut word hasn't wrapped just because the next line has one like it" {
  expect starred("JO\na b\nb\nEnd", "JO\na\nx b\nEnd") == ["a", "x b"]
  expect starred("JO\n~Come home tonight", "JO\n~Come home\n~We dance tonight").size == 2
  expect starred("JO\na so\nI b", "JO\na\nx so y I z") == ["a", "x so y I z"]
  expect starred("JO\na b\nc\nd go\ngo e", "JO\na\nd\ngo x") == ["a", "d", "go x"]
  below = each("I needed the rent.", "You said I could.")
  expect starred("JO\nIt's sold. I know.\nI needed the money.", "JO\nIt's sold.\n{below}").size == 2
  expect starred("JO\nIt's sold. I know.\nGo.", "JO\nIt's sold.\nYou said I could.").size == 2
  expect starred("JO\n~Come home tonight\n~It's late", "JO\n~Come home\n~We dance tonight").size
    == 2
}

test "a line that lost its middle is starred, though what's left runs on into its neighbor" {
  expect starred("JO\nNo, I won't. No,\nNo, not now.", "JO\n(coldly)\nNo, No,\nNo, never.").size
    == 3
  expect starred("JO\nStay here. Go\nGo to bed. Go", "JO\nSit here. Go\nGo Go\n(beat)").size == 3
}

test "if either of two lines could have lost a word, both are starred" {
  expect starred("JO\na la\nla b", "JO\na\nla x\nb") == ["a", "la x", "b"]
}

test "a shortened line's star doesn't go to a neighbor that stands" {
  expect starred("JO\na la\nla b la\nla c", "JO\na\nla b la\nc") == ["a", "c"]
  expect starred("JO\na la\nla b c d\nEnd", "JO\na\nla b\nc d x\nEnd") == ["a", "c d x"]
}

const asked = "MARA\nWell, are you coming?\n\nJO\nI told you once, and I won't say it twice.\n\n"
const asked_anew = asked.replace("coming", "staying").replace("once", "before")
const plea = "MARA\nPlease.\n\nJO\nGo home.\n\n"

test "a new speech's name is starred, and not a reworded one's" {
  expect changes_in(asked, asked_anew + plea) == Changes { starred: Set.of([2, 5, 7, 8, 10, 11]) }
  expect changes_in(asked, plea + asked_anew) == Changes { starred: Set.of([1, 2, 4, 5, 8, 11]) }
  expect changes_in("MARA\nYes.\n\nJO\nNo.", "MARA\nMaybe.\n\nJO\nNever.\n\n{plea}")
    == Changes { starred: Set.of([2, 5, 7, 8, 10, 11]) }
}

test "of two equal speeches, the new one is told by the reworded speeches around it" {
  expect changes_in(
    "MARA\nAre you coming?\n\nJO\nNo.",
    "MARA\nPlease.\n\nJO\nNo.\n\nMARA\nAre you staying?\n\nJO\nNo.",
  ) == Changes { starred: Set.of([1, 2, 4, 5, 8]) }
}

test "a new speech is starred whole, even with a line that an old one used to have" {
  expect changes_in("JO\n(softly)\nI told you once.", "JO\nI told you before.\n\nJO\n(softly)\nGo.")
    == Changes { starred: Set.of([2, 4, 5, 6]) }
}

test "the rest of a speech that's interrupted isn't a new one, or a cut one" {
  whole = "JO\nI sold it.\nWe needed the money for the rent."
  parted = "JO\nI sold it.\n\nMARA\nWhy?\n\nJO\nWe needed the money for the gas."
  expect changes_in(whole, parted) == Changes { starred: Set.of([4, 5, 7, 8]) }
  expect changes_in(whole, parted.replace("sold", "pawned")).starred == Set.of([2, 4, 5, 7, 8])
  expect changes_in(parted, whole) == Changes { starred: Set.of([3]), cut_speeches: ["MARA"] }
}

test "a short piece of a speech is still one when it's reworded" {
  (whole, parted) = ("JO\nI sold it.\nGo home.", "JO\nI sold it.\n\nJO\nGo away.")
  expect starred(whole, parted) == ["JO", "Go away."]
  expect changes_in("JO\nGo home.\nI sold it.", "JO\nGo away.\n\nJO\nI sold it.").starred
    == Set.of([2, 4])
  expect changes_in(parted, whole) == Changes { starred: Set.of([3]) }
}

test "no name is starred when a speech is reworded to be like its neighbor" {
  expect changes_in("JO\nI want the sea\n\nJO\nla", "JO\nOh\n\nJO\nI want the sea now")
    == Changes { starred: Set.of([2, 5]) }
}

test "new speeches that have an old one's first words aren't pieces of it" {
  expect changes_in("JO\nOh\nI want the sea", "JO\nOh\n\nJO\nI see\n\nJO\nOh\nWe want the sea")
    == Changes { starred: Set.of([1, 2, 4, 5, 9]) }
}

const danced = "JO\n{first_verse}\nShe spins.\n\n{second_verse}"

test "putting action in a song, taking it out or moving it stars no lyric" {
  moved = unbroken.replace("~The kettle", "\nShe spins.\n\n~The kettle")
  (issued, draft) = each((unbroken, danced), (danced, unbroken), (danced, moved), (danced, broken))
  expect changes_in(issued, draft) == Changes { is_action_changed: true }
  expect starred(issued, draft.replace("humming", "singing")) == ["~The kettle is singing"]
}

test "a gap above a parenthetical in a song stars no lyric" {
  song = "JO\n{first_verse}(softly)\n{second_verse}"
  expect changes_in(song, song.replace("(", "\n(")) == Changes {}
  expect changes_in(song, song.replace("(", "\nShe spins.\n\n("))
    == Changes { is_action_changed: true }
}

test "action that stays put in a song hasn't changed" {
  expect changes_in(danced, danced.replace("~Morning", "~Oh\n~Morning"))
    == Changes { starred: Set.of([3]) }
  expect changes_in(danced, danced.replace(second_verse, "")) == Changes { cut_speeches: [""] }
  expect changes_in("JO\n~a\n\nBeat.\n\n~b", "JO\n~a\n\n~b\n\nBeat.\n\n~b")
    == Changes { starred: Set.of([4]) }
  expect changes_in("JO\n~a\n\nBeat.\n\n~b\n\nBeat.", "JO\n~a\n\nBeat.\n\nBeat.")
    == Changes { cut_speeches: [""] }
}

test "a name that's typed below the action in a song is starred" {
  expect starred(each(unbroken, danced), danced.replace("~Down", "JO (CONT'D)\n~Down"))
    == ["JO (CONT'D)"]
  expect starred(danced, danced.replace("~Down", "MARA\n~Down"))
    == ["MARA", "~Down in the kitchen", "~The kettle is humming"]
}

test "rewrapping the action in a song is no change, even if it then looks like dialogue" {
  flat = danced.replace("She spins.", "IT FALLS. They run.")
  wrapped_anew = flat.replace(" They", "\nThey")
  expect changes_in(flat, wrapped_anew) == Changes {}
    and changes_in(wrapped_anew, flat) == Changes {}
}

test "a speech that moves past a song with action in it takes the stars" {
  expect changes_in("{danced}\nMARA\nNo.", "MARA\nNo.\n\n{danced}").starred == Set.of([1, 2])
}

test "action that goes from a song to its reprise stars neither" {
  expect changes_in("{danced}\n{unbroken}", "{unbroken}\n{danced}")
    == Changes { is_action_changed: true }
}

const sold = "JO\nI sold the piano.\n\n"
const due = "MARA\nThe rent is due.\n\n"

test "a verse or a speech that only moved is starred, and isn't called cut" {
  expect changes_in(broken, "JO\n{second_verse}\n{first_verse}")
    == Changes { starred: Set.of([5, 6]) }
  expect changes_in(sold + due, due + sold) == Changes { starred: Set.of([4, 5]) }
}

fn cuts(issued: Str, draft: Str) -> List<Text> { changes_in(issued, draft).cut_speeches }

test "a move is found however it's wrapped" {
  expect cuts(broken, "JO\n{second_verse}~Over the\n~chimneys Morning is coming").is_empty()
  expect cuts("{sold}{due}JO\nI know.", "{due}JO\nI sold the piano. I know.").is_empty()
  expect cuts("{broken}\n{due}", due + each(broken, unbroken, danced)).is_empty()
  expect cuts("{broken}\n{due}", "JO\n{first_verse}\n{due}JO (CONT'D)\n{second_verse}").is_empty()
}

test "what isn't gained word for word, from the same speaker, is still cut" {
  (from, to) = each(("JO", "MARA"), ("piano", "harp"), ("I sold", "Yes, I sold"))
  expect cuts(sold + due, due + sold.replace(from, to)) == ["JO"]
  expect cuts("{broken}\n{due}", "{due}JO\n{each(first_verse, second_verse)}") == [""]
}

test "each copy that's gained accounts for one that's lost" {
  expect cuts(sold + due + sold, due + sold) == ["JO"]
  expect cuts(sold + sold + due + due, due + due + sold) == ["JO"]
  expect cuts("JO\nNo.\n\nJO\nNo.\nNever.\n\n{due}{due}", "{due}{due}JO\nNo.\nNever.") == ["JO"]
}

test "a speech is cut if one that moved has taken its place" {
  expect cuts("JO\nGo home.\n\n{due}{due}{sold}", sold + due + due) == ["JO"]
  expect cuts("{broken}\n{due}{due}{sold}", "{sold}{due}{due}JO\n{first_verse}") == [""]
}

test "a cut speech isn't found within another issued one" {
  longer = "JO\nNo.\nNever.\n\n"
  expect cuts("JO\nNo.\n\n{due}{longer}", due + longer + longer) == ["JO"]
}

test "a note between a word and its period earns no star" {
  expect changes_in("JO\nI sold it.", "JO\nI sold it[[check this]].") == Changes {}
}

test "a blank line inside a comment doesn't end the speech around it" {
  speech = "JO\nI sold it. /* So there.\n\nSorry. */ We needed the money."
  expect starred(speech, speech.replace("money", "rent")) == ["Sorry. */ We needed the rent."]
}

test "rewrapping what's above a lyric earns no star when another speech changes" {
  (was, now) = each(
    ("BANG! She turns.", "BANG!\nShe turns."),
    ("She turns (slowly)", "She turns\n(slowly)"),
    ("(very softly now)", "(very softly\nnow)"),
  )
  expect starred("JO\n~One\n\n{was}\n~Two\n\nMARA\nNo.", "JO\n~One\n\n{now}\n~Two\n\nMARA\nYes.")
    == ["Yes."]
}

test "breaking a line where it has no space earns no star" {
  (start, end) = each(("Wait...", "no."), ("Him and/", "or her."), ("ฉันรัก", "เธอมาก"))
  expect changes_in("JO\n{start}{end}", "JO\n{start}\n{end}") == Changes {}
}

// Each ends where Unicode's rules, or a dictionary, would let a line break.
table Piece | text: Str {
  spaced    | "la "
  hyphen    | "well-"
  typeset   | "well\u{2010}"
  soft      | "mar\u{ad}"
  dash      | "so—"
  slash     | "and/"
  dots      | "wait..."
  more_dots | "wait...."
  ellipsis  | "wait…"
  unseen    | "la\u{200b}"
  japanese  | "歌"
  thai      | "รัก"
  lao       | "ຮັກ"
  khmer     | "ទឹក"
  burmese   | "ရေ"
}

test "a speech may break wherever a line can, and is starred only if it loses a piece" (
  pieces: List<(Piece, Bool, Bool)>,
  loses_first: Bool,
) {
  var issued = "JO\nOh ", draft = copy issued
  for at, (piece, was_broken, is_broken) in pieces {
    issued += piece.text + if was_broken { "\n" } else { "" }
    if at > 0 or not loses_first {
      draft += piece.text + if is_broken { "\n" } else { "" }
    }
  }

  expect starred(issued, draft).is_empty() == (pieces.is_empty() or not loses_first)
}

test "a CONT'D that's joined to an extension earns no star" {
  expect changes_in("JO (V.O.)\nGo.", "JO (V.O.)(CONT'D)\nGo.") == Changes {}
}

test "however CONT'D is typed, a name is starred just when its extension changes" {
  continued = each("", " ") + each("(CONT'D)", "(cont'd)", "(CONT’D)")
  (was, now) = (each("", " (V.O.)", " ^"), each("", " (V.O.)", " ^"))
  cue = each("JO{continued}{now}", "JO{now}{continued}")
  expect starred("JO{was}\nGo.", "{cue}\nGo.").join("\n") == if was == now { "" } else { cue }
}
