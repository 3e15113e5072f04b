import ./helpers { parsed }

fn likeness_to_kitchen(draft: Str) -> Likeness {
  issued = "INT. KITCHEN - DAY #1#\n\nMARA\nThe kettle has boiled."
  measure(Versions(parsed(issued), parsed(draft)))[0][0]
}

fn score(draft: Str) -> Int { likeness_to_kitchen(draft).score }

test "case, punctuation and wrapping don't count" {
  expect score("int. kitchen -- day\n\nMARA (O.S.)\nthe kettle\nhas BOILED!") == 100
}

test "location, speakers and wording each count" {
  expect score("EXT. KITCHEN - NIGHT\n\nMARA\nThe kettle has boiled.") == 95
  expect score("INT. BARN - DAY\n\nMARA\nThe kettle has boiled.") == 75
  expect score("INT. KITCHEN - DAY\n\nJO\nThe kettle has boiled.") == 85
  expect score("INT. KITCHEN - DAY\n\nMARA\nThe kettle is cold.") == 70
  expect score("INT. BARN - DAY\n\nJO\nHay!") == 0
}

test "a passage is recognized in a much longer scene" {
  expect likeness_to_kitchen(
    ".BARN\n\nJO\nOh, the kettle has boiled, so come in and sit by me."
  ).shares_passage
  expect not likeness_to_kitchen(".BARN\n\nThe end.").shares_passage
}
