import ./script

const sample = block(2, "REVISION 2", ["Added 1A: INT. BARN"]).join("\n") + "\n"

// Returns the summary, and the text that's left.
fn split(source: Str) -> (Summary?, Text) {
  var lines = script.split_lines(source)
  found = extract(edit lines, "it")
  (found, lines.map(((_, line)) => line).join(""))
}

test "a summary is read back, and what's around it is kept" {
  (found, rest) = split("before\n{sample}after")
  expect rest == "before\nafter"
  expect found is some(s) and s.revision == 2 and s.is_intact and s.items.has("Added 1A: INT. BARN")
  expect split("no summary\n").0 is none
}

test "typing in a summary is noticed, and rewrapping it isn't" {
  expect split(sample.replace("BARN", "BARN (ask Bob)")).0?.is_intact == false
  expect split(sample.replace("1A: ", "1A:\r\n  ")).0?.is_intact == true
}

test "a summary whose extent is unclear is refused" {
  damaged = each(
    sample + sample,
    sample.replace(end_prefix, ""),
    sample.replace("2]]", "two]]"),
    sample.trim() + " The End",
  )
  expect split(damaged) fails Refusal { .. }
}
