import ./samples { barn, kitchen, roof, unnumbered }

const issued = kitchen.at("1") + ".OMITTED #2#\n\n" + roof.at("3")
const draft = unnumbered([kitchen, barn])
const good = kitchen.at("1") + ".OMITTED #2#\n\n.OMITTED #3#\n\n" + barn.at("3A")

expect passes(issued, draft, good)

test "a number that's lost, repeated, missing or used again fails" {
  expect not passes(issued, draft, good.replace(".OMITTED #3#", ""))
  expect not passes(issued, draft, good.replace("3A", "1"))
  expect not passes(issued, draft, good.replace(" #3A#", ""))
  expect not passes(issued, draft, good.replace(".OMITTED #2#", "").replace("3A", "2"))
}

test "any change to what the writer typed fails" {
  (typed, written) = each(
    ("geese", "ducks"),
    ("twice\n", "twice "),
    ("MARA\n", ""),
    ("MARA\n", "MARA \n"),
    ("MARA\n", "MARA\nOh.\n"),
  )
  expect not passes(issued, draft, good.replace(typed, written))
}
