import ./samples { barn, kitchen, roof, unnumbered, with_star }

const issued = kitchen.at("1") + ".OMITTED #2#\n\n" + roof.at("3")
const draft = unnumbered([kitchen, barn])
const matches: List<Decision> = [:same_as(0), :new]
const lettered = with_star(with_star(barn.at("3A"), "FARMER"), "Who let these geese out?")
const good = kitchen.at("1") + ".OMITTED #2#\n\n.OMITTED #3#\n\n" + lettered

expect passes(issued, draft, matches, good)

test "a number that's lost, repeated, missing or used again fails" {
  expect not passes(issued, draft, matches, good.replace(".OMITTED #3#", ""))
  expect not passes(issued, draft, matches, good.replace("3A", "1"))
  expect not passes(issued, draft, matches, good.replace(" #3A#", ""))
  expect not passes(issued, draft, matches, good.replace(".OMITTED #2#", "").replace("3A", "2"))
}

test "a scene fails without the number that was chosen for its line" {
  expect passes(issued, draft, matches, good, [Choice { line: 7, number: "3A" }])
  (line, number) = each((7, "3C"), (1, "3A"), (8, "3A"))
  expect not passes(issued, draft, matches, good, [Choice { line, number }])
}

test "two scenes that have swapped numbers fail" {
  both = kitchen.at("1") + roof.at("2")
  in_order: List<Decision> = [:same_as(0), :same_as(1)]
  expect passes(both, both, in_order, both)
  expect not passes(both, both, in_order, kitchen.at("2") + roof.at("1"))
}

test "a new scene fails under the number of one that's cut in this revision" {
  expect not passes(issued, draft, matches, good.replace(".OMITTED #3#", "").replace("3A", "3"))
}

test "a scene that the matcher didn't decide on fails, and so does a decision with no scene" {
  expect not passes(issued, draft, matches[..1], good)
  expect not passes(issued, draft, matches + [Decision.new], good)
}

test "a number in the boneyard is the writer's text" {
  boneyard = "/*\nINT. SHED #7#\n*/\n"
  expect passes(issued, draft + boneyard, matches, good + boneyard)
  expect not passes(issued, draft + boneyard, matches, good + boneyard.replace("7", "8"))
}

test "a scene that stands fails if it's omitted and lettered afresh" {
  expect not passes(issued, draft, matches, ".OMITTED #1#\n\n" + good.replace("#1#", "#1A#"))
}

test "a notice fails unless its number was issued, or the writer typed it" {
  notice = ".OMITTED #9#\n"
  expect passes(issued, draft + notice, matches, good + notice)
  expect not passes(issued, draft, matches, good + notice)
  expect not passes(issued, draft + notice, matches, good + notice.replace("9", "8"))
}

test "any change to what the writer typed fails" {
  (typed, written) = each(
    ("geese", "ducks"),
    ("twice\n", "twice "),
    ("MARA\n", ""),
    ("MARA\n", "MARA \n"),
    ("MARA\n", "MARA\nOh.\n"),
    ("twice\n", "twice\n\n"),
  )
  expect not passes(issued, draft, matches, good.replace(typed, written))
}

// Does one scene pass, with a star on each of these lines?
fn passes_with(was: Str, now: Str, starred: [Text]) -> Bool {
  var marked: Text = now
  for line in starred { marked = with_star(marked, line) }
  passes(was, now, [:same_as(0)], marked)
}

test "a scene that was only rewrapped fails if it has a star" {
  (was, now, line) = each(
    (kitchen.at("1"), kitchen.at("1").replace(" twice\n", "\ntwice "), "The kettle has boiled"),
    (roof.at("1"), roof.at("1").replace(", under", ",\n\n~under"), "~under the moon"),
    ("~Hello\n\n" + roof.at("1"), "~Hello\n\n" + roof.at("1"), "~Hello"),
  )
  expect passes_with(was, now, []) and not passes_with(was, now, [line])
}

test "a line with a new word fails without a star" {
  (was, now, line) = each(
    ("twice", "twice,", "The kettle has boiled twice,"),
    ("MARA", "MARA (V.O.)", "MARA (V.O.)"),
    ("INT.", "~Hello\n\nINT.", "~Hello"),
  )
  edited = kitchen.at("1").replace(was, now)
  expect passes_with(kitchen.at("1"), edited, [line])
  expect not passes_with(kitchen.at("1"), edited, [])
  expect not passes(issued, draft, matches, good.replace(lettered, barn.at("3A")))
}

test "a lyric that's now spoken may have a star" {
  spoken = "Morning is coming a little too soon"
  expect passes_with(roof.at("1"), roof.at("1").replace("~Morning", "Morning"), [spoken])
}

test "a star on a heading or a notice fails" {
  expect not passes(issued, draft, matches, with_star(good, each("DAY #1#", "DAWN #3A#")))
  notice = ".OMITTED #9#"
  expect not passes(issued, draft + notice, matches, good + with_star(notice, notice) + "\n")
}
