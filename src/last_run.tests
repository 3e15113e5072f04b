table Heading | text: Str {
  short       | "INT. ATTIC"
  long        | "INT. ATTIC - NIGHT"
  flashback   | "INT. ATTIC (FLASHBACK)"
  timed       | "INT. ATTIC - 9:15"
  wordy       | "INT. Added attraction: Moved"
}

test "a scene is listed only by its whole heading" {
  (listed, typed) = (each(Heading.all), each(Heading.all))
  rest = each("", " (1 line starred)") + each("", " Omitted 3: INT. BARN")
  draft = script.parse(script.split_lines("{typed.text} #2A#\n\n{typed.text} #2B#\n"))
  found = read(["Added 2A: {listed.text}{rest}"], draft)
  expect found.added.has(0) == (listed == typed) and not found.added.has(1)
  expect found.confirmed.is_empty()
}
