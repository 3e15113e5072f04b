import ./helpers { above_summary, refusal_of }
import ./samples {
  Sample, barn, kitchen, numbered, pier, roof, station, theatre, unnumbered, with_star,
}

// Returns the marked draft as far as its summary.
fn marked(issued: Str, draft: Str) -> Text { above_summary(mark(issued, draft).text) }

test "a draft gets its numbers, notices and stars" {
  issued = numbered([kitchen, roof, station])
  draft = unnumbered([kitchen, barn, station]).replace("madam", "sir")
  expected = kitchen.at("1")
    + ".OMITTED #2#\n\n"
    + with_star(with_star(barn.at("2A"), "FARMER"), "Who let these geese out?")
    + with_star(station.at("3").replace("madam", "sir"), "Mind your step, sir.")
  expect marked(issued, draft) == expected
}

test "the last issue's stars are cleared, even after rewrapping" {
  issued = with_star(kitchen.at("1"), "The kettle has boiled twice")
  expect marked(issued, issued) == kitchen.at("1")
  expect marked(issued, issued.replace("\nand ", " and\n"))
    == kitchen.at("1").replace("\nand ", " and\n")
}

test "a star isn't hidden in a comment that runs on to the next line" {
  comment = each(" [[Is this\nright?]]", "/* Mind the gap.\n\n*/")
  draft = station.at("1").replace("madam.", "sir.{comment}")
  blue = mark(station.at("1"), draft).text
  expect blue.starts_with(with_star(draft, "Mind your step, sir."))
  expect marked(blue, blue) == draft
}

test "rewrapping earns no star, even where it changes how a line reads" {
  (was, now) = each(
    ("JO\n~One\n\nShe turns (slowly)\n~Two", "JO\n~One\n\nShe turns\n(slowly)\n~Two"),
    ("JO\n~One\n\nBANG! She turns.\n~Two", "JO\n~One\n\nBANG!\nShe turns.\n~Two"),
    ("JO\n~Only ~5 miles", "JO\n~Only\n~~5 miles"),
  )
  issued = "{was}\n\n" + Sample { ..roof, body: was }.at("1")
  draft = "{now}\n\n" + Sample { ..roof, body: now }.at("1")
  expect marked(issued, draft) == draft and mark(issued, draft).items == ["No changes."]
}

test "a song before the first scene is starred, and the title page isn't" {
  issued = "TITLE: GEESE\nDATE: MAY\n\n~Hello\n\n" + kitchen.at("1")
  draft = issued.replace("MAY", "JUNE").replace("Hello", "Welcome")
  expect marked(issued, draft) == with_star(draft, "~Welcome")
}

test "a notice goes above the next act's title, and below a scene in the boneyard" {
  issued = numbered([kitchen, roof])
  act = "# ACT TWO\n\n= Jo sings.\n\n"
  expect marked(issued, act + roof.plain()) == ".OMITTED #1#\n\n" + act + roof.at("2")
  boneyard = "/*\n{kitchen.at("1")}*/\n\n"
  expect marked(issued, boneyard + roof.plain()) == boneyard + ".OMITTED #1#\n\n" + roof.at("2")
}

test "a byte-order mark, line endings and trailing spaces are kept" {
  draft = "\u{feff}INT. STATION - DAY \r\n\r\nPORTER\r\nMind your step, sir.\t"
  expect marked(numbered([kitchen, station, roof]), draft)
    == "\u{feff}.OMITTED #1#\r\n\r\nINT. STATION - DAY #2# \r\n\r\nPORTER\r\n"
      + with_star("Mind your step, sir.\t\r\n\r\n.OMITTED #3#\r\n\r\n", "Mind your step, sir.")
}

test "sharps at the end of a heading aren't taken for its number" {
  medley = Sample { ..theatre, heading: ".MEDLEY IN C#-F#" }
  expect marked(kitchen.at("1"), unnumbered([kitchen, medley])) == kitchen.at("1") + medley.at("1A")
  expect marked(kitchen.at("1"), kitchen.at("1").replace(" #", "#")) == kitchen.at("1")
}

test "scripts that can't be trusted are refused" {
  good = kitchen.at("1")
  expect refusal_of(good + roof.plain(), good)
    == "the heading on line 7 of the issued copy has no scene number, such as #24#"
  expect refusal_of(good + roof.at("1"), good)
    == "lines 1 and 7 of the issued copy are both scene 1"
  expect refusal_of(good, "") == "the draft has no scene headings; is it a Fountain script?"
  expect refusal_of(good, good.replace("\n", "\r")).contains("CR alone")
}

test "the summary names each change, in script order" {
  issued = numbered([theatre, kitchen, roof, station])
  draft = unnumbered([kitchen, barn, station, theatre])
    .replace("STATION - DAY", "STATION - DUSK #4#")
    .replace("Rain", "Now rain")
    .replace("twice", "once")
  expect mark(issued.replace("down.", "down.\n\nJO\nOh."), draft).items == [
    "Changed 2: INT. KITCHEN - DAY (1 line starred; 1 speech of JO cut)",
    "Omitted 3: EXT. ROOF - NIGHT",
    "Added 3A: INT. BARN - DAWN (2 lines starred)",
    "Changed 4: INT. STATION - DUSK (was INT. STATION - DAY)",
    "Moved 1: EXT. THEATRE - NIGHT (action changed)",
  ]
}

const white = numbered([kitchen, roof])

fn added_numbers(items: [Text]) -> List<Text> {
  items.filter_map(each => each.strip_prefix("Added ")).map(rest => "{rest.cut(':').0}")
}

fn blue() -> Text { mark(white, unnumbered([kitchen, barn])).text }

test "each revision replaces the summary of the one before" {
  pink = mark(blue(), blue(), label: "Pink")
  expect pink.title == "REVISION 2 SUMMARY: Pink" and pink.items == ["No changes."]
  expect not pink.text.contains("REVISION 1") and not pink.is_repeat
}

test "marking a draft again changes nothing, and its letters stay with their scenes" {
  again = mark(white, blue(), again: true)
  expect again.text == blue() and again.is_repeat
  inserted = mark(
    white,
    blue().replace("{barn.heading} #", "{theatre.plain()}{barn.heading} #"),
    again: true,
  )
  expect added_numbers(inserted.items) == ["A2A", "2A"]
  replaced = mark(white, blue().replace("{barn.heading} #2A#", "INT. SHED"), again: true)
  expect added_numbers(replaced.items) == ["2B"]
}

test "an issued copy or a draft that's out of date is refused" {
  pink = mark(blue(), blue()).text
  expect refusal_of(white, pink)
    .starts_with("the draft comes from revision 2, but the issued copy is unrevised")
  expect refusal_of(pink, blue())
    .starts_with("the draft comes from revision 1, but the issued copy is revision 2")
}

test "words that are typed in or after the summary aren't lost" {
  expect refusal_of(blue(), blue().replace("Added", "Ask Bob. Added")).contains("has been typed in")
  expect marked(blue(), blue() + theatre.plain()).ends_with(theatre.at("2B"))
}

test "an answer can be changed before the issue, and isn't carried into the next revision" {
  draft = kitchen.at("1") + barn.at("2")
  same = mark(white, draft, [Answer { line: 7, number: "2" }]).text
  expect added_numbers(mark(white, same, [Answer { line: 7, number: none }], again: true).items)
    == ["2A"]
  expect mark(same, same.replace("Who let these geese out?", "Hay!")) fails matching.Uncertain {
    ..,
  }
}

test "a recorded answer doesn't stand for two scenes that have its number" {
  same = mark(white, kitchen.at("1") + barn.at("2"), [Answer { line: 7, number: "2" }]).text
  expect mark(white, barn.at("2") + same, again: true) fails matching.Uncertain { .. }
}

test "a recorded answer gives way when another scene is said to have its number" {
  same = mark(white, kitchen.at("1") + barn.at("2"), [Answer { line: 7, number: "2" }]).text
  again = mark(white, theatre.plain() + same, [Answer { line: 1, number: "2" }], again: true)
  expect again.text.starts_with(theatre.at("2")) and added_numbers(again.items) == ["1A"]
}

// Returns the questions as they're put to the user.
fn asked(issued: Str, draft: Str) -> Text {
  _ = mark(issued, draft) catch matching.Uncertain(e) { return questions.describe(e.questions) }
  "nothing"
}

test "a question says how many more scenes it could be" {
  expect asked(numbered(List.filled(7, theatre)), theatre.plain())
    .contains("(100% alike)\n  --match 1=...  if it's another scene (2 more could be)\n")
}

test "a cut scene's number doesn't go to a like scene in another place without asking" {
  body = each(pier.body, "", roof.body)
  issued = numbered([kitchen, Sample { ..pier, body }, theatre, station])
  kept = theatre.at("3") + station.at("4")
  cemetery = Sample { heading: "EXT. CEMETERY - NIGHT", body }
  draft = kitchen.at("1") + kept + cemetery.plain()
  expect asked(issued, draft).contains("Line 16: EXT. CEMETERY - NIGHT\n  --match 16=2 ")

  replaced = mark(issued, draft, [Answer { line: 16, number: none }])
  expect replaced.text.starts_with(
    kitchen.at("1") + ".OMITTED #2#\n\n{kept}{cemetery.heading} #4A#"
  )
  expect replaced.items[0] == "Omitted 2: EXT. PIER - DAY"
  expect mark(issued, replaced.text, again: true).text == replaced.text

  relocated = mark(issued, draft, [Answer { line: 16, number: "2" }])
  expect relocated.text.starts_with(kitchen.at("1") + kept + cemetery.at("2"))
  expect mark(issued, relocated.text, again: true).text == relocated.text
}

test "a scene's heading can change without a question only under its own number" {
  issued = numbered([kitchen, pier, roof])
  expect mark(issued, issued.replace("PIER", "STATION")).items
    == ["Changed 2: EXT. STATION - DAY (was EXT. PIER - DAY)"]
  expect asked(issued, issued.replace("ROOF - NIGHT #3#", "ROOF - DAWN")).contains("--match 11=3 ")
}

test "an issued number isn't passed over because its heading lacks a period" {
  montage = "MONTAGE - THE TRAIN #1A#\n\nWheels.\n\n"
  expect refusal_of(kitchen.at("1") + montage, kitchen.at("1") + barn.plain() + montage)
    .starts_with("line 7 of the issued copy has a scene number, but isn't a heading")
}

test "a new scene keeps its letter after the summary is rewrapped" {
  rewrapped = blue().replace("\nAdded", " Added")
  draft = rewrapped.replace("{barn.heading} #", "{theatre.plain()}{barn.heading} #")
  expect mark(white, draft, again: true).text.contains("{barn.heading} #2A#")
}

test "a draft is marked the same however its summary is wrapped" (breaks: [Bool; 32]) {
  first = mark(white, barn.at("1") + station.at("2"), [
    Answer { line: 1, number: "1" },
    Answer { line: 6, number: none },
  ])
  draft = first.text.replace("{station.heading} #", "{theatre.plain()}{station.heading} #")
  items = first.items.join("\n")
  var rewrapped = ""
  for at, word in items.words().list() {
    rewrapped += word + if breaks[at % breaks.size] { "\n" } else { "  " }
  }

  expect mark(white, draft.replace(items, rewrapped), again: true)
    == mark(white, draft, again: true)
}

test "a heading can't become one of the summary's fences by gaining a number" {
  draft = white + "EXT. YARD [[revmark: {each("end", "revision")}\n"
  expect refusal_of(white, draft).contains("is damaged")
}

test "an unchanged draft isn't asked about a reprise that the last run lettered" {
  issued = numbered([kitchen, roof, station])
  first = mark(issued, issued.replace("Morning", "Monday") + roof.plain()).text
  expect mark(issued, first, again: true).text == first
}

test "a scene that's rewritten between two runs is raised, even if its marks would stay the same" {
  issued = numbered([kitchen, theatre])
  first = mark(issued, issued.replace("Rain", "Snow")).text
  expect mark(
    issued,
    first.replace("Snow on the marquee", "A dog barks"),
    again: true,
  ) fails matching.Uncertain { .. }
}
