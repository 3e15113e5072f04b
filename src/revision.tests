import ./margin
import ./refusal { Refusal }
import ./samples { barn, kitchen, numbered, roof, station, unnumbered }

fn with_star(text: Str, line: Str) -> Text { text.replace(line, line + margin.star_after(line)) }

test "a draft gets its numbers, notices and stars" {
  issued = numbered([kitchen, roof, station])
  draft = unnumbered([kitchen, barn, station]).replace("madam", "sir")
  expected = kitchen.at("1")
    + ".OMITTED #2#\n\n"
    + with_star(with_star(barn.at("2A"), "FARMER"), "Who let these geese out?")
    + with_star(station.at("3").replace("madam", "sir"), "Mind your step, sir.")
  expect marked(issued, draft) == expected
}

test "the last issue's stars are cleared, even after rewrapping" {
  issued = with_star(kitchen.at("1"), "The kettle has boiled twice")
  expect marked(issued, issued) == kitchen.at("1")
  expect marked(issued, issued.replace("\nand ", " and\n"))
    == kitchen.at("1").replace("\nand ", " and\n")
}

test "a song before the first scene is starred, and the title page isn't" {
  issued = "TITLE: GEESE\nDATE: MAY\n\n~Hello\n\n" + kitchen.at("1")
  draft = issued.replace("MAY", "JUNE").replace("Hello", "Welcome")
  expect marked(issued, draft) == with_star(draft, "~Welcome")
}

test "a notice goes above the next act's title, and below a scene in the boneyard" {
  issued = numbered([kitchen, roof])
  act = "# ACT TWO\n\n= Jo sings.\n\n"
  expect marked(issued, act + roof.plain()) == ".OMITTED #1#\n\n" + act + roof.at("2")
  boneyard = "/*\n{kitchen.at("1")}*/\n\n"
  expect marked(issued, boneyard + roof.plain()) == boneyard + ".OMITTED #1#\n\n" + roof.at("2")
}

test "a byte-order mark, line endings and trailing spaces are kept" {
  draft = "\u{feff}INT. STATION - DAY \r\n\r\nPORTER\r\nMind your step, sir.\t"
  expect marked(numbered([kitchen, station, roof]), draft)
    == "\u{feff}.OMITTED #1#\r\n\r\nINT. STATION - DAY #2# \r\n\r\nPORTER\r\n"
      + with_star("Mind your step, sir.\t\r\n\r\n.OMITTED #3#\r\n\r\n", "Mind your step, sir.")
}

fn marked(issued: Str, draft: Str) -> Text { mark(issued, draft) }

fn refusal_of(issued: Str, draft: Str) -> Text {
  _ = marked(issued, draft) catch Refusal(e) { return e.message }
  "accepted"
}

test "scripts that can't be trusted are refused" {
  good = kitchen.at("1")
  expect refusal_of(good + roof.plain(), good)
    == "the heading on line 7 of the issued copy has no scene number, such as #24#"
  expect refusal_of(good + roof.at("1"), good)
    == "lines 1 and 7 of the issued copy are both scene 1"
  expect refusal_of(good, "") == "the draft has no scene headings; is it a Fountain script?"
  expect refusal_of(good, good.replace("\n", "\r")).contains("CR alone")
}
