import ./helpers { parsed }

table Heading | text: Str {
  short       | "INT. ATTIC"
  long        | "INT. ATTIC - NIGHT"
  flashback   | "INT. ATTIC (FLASHBACK)"
  timed       | "INT. ATTIC - 9:15"
  wordy       | "INT. Added attraction: Moved"
}

test "a scene is listed only by its whole heading" {
  (listed, typed) = (each(Heading.all), each(Heading.all))
  rest = each("", " (1 line starred)") + each("", " Omitted 3: INT. BARN")
  draft = parsed("{typed.text} #2A#\n\n{typed.text} #2B#\n")
  items: List<Text> = ["Added 2A: {listed.text}{rest}"]
  added = listed_as(:added, items, draft).scenes
  expect added.has(0) == (listed == typed) and not added.has(1)
  expect listed_as(:confirmed, items, draft).scenes.is_empty()
}
