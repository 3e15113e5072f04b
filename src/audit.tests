import ./samples { barn, kitchen, roof, unnumbered }

const issued = kitchen.at("1") + ".OMITTED #2#\n\n" + roof.at("3")
const draft = unnumbered([kitchen, barn])
const matches: List<Decision> = [:same_as(0), :new]
const good = kitchen.at("1") + ".OMITTED #2#\n\n.OMITTED #3#\n\n" + barn.at("3A")

expect passes(issued, draft, matches, good)

test "a number that's lost, repeated, missing or used again fails" {
  expect not passes(issued, draft, matches, good.replace(".OMITTED #3#", ""))
  expect not passes(issued, draft, matches, good.replace("3A", "1"))
  expect not passes(issued, draft, matches, good.replace(" #3A#", ""))
  expect not passes(issued, draft, matches, good.replace(".OMITTED #2#", "").replace("3A", "2"))
}

test "two scenes that have swapped numbers fail" {
  both = kitchen.at("1") + roof.at("2")
  in_order: List<Decision> = [:same_as(0), :same_as(1)]
  expect passes(both, both, in_order, both)
  expect not passes(both, both, in_order, kitchen.at("2") + roof.at("1"))
}

test "a new scene fails under the number of one that's cut in this revision" {
  expect not passes(issued, draft, matches, kitchen.at("1") + ".OMITTED #2#\n\n" + barn.at("3"))
}

test "a scene that stands fails if it's omitted and lettered afresh" {
  expect not passes(issued, draft, matches, ".OMITTED #1#\n\n" + good.replace("#1#", "#1A#"))
}

test "a notice fails unless its number was issued, or the writer typed it" {
  notice = ".OMITTED #9#\n"
  expect passes(issued, draft + notice, matches, good + notice)
  expect not passes(issued, draft, matches, good + notice)
  expect not passes(issued, draft + notice, matches, good + notice.replace("9", "8"))
}

test "any change to what the writer typed fails" {
  (typed, written) = each(
    ("geese", "ducks"),
    ("twice\n", "twice "),
    ("MARA\n", ""),
    ("MARA\n", "MARA \n"),
    ("MARA\n", "MARA\nOh.\n"),
    ("twice\n", "twice\n\n"),
  )
  expect not passes(issued, draft, matches, good.replace(typed, written))
}
