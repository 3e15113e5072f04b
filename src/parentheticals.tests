import ./helpers { parsed }

// Returns whether each of the two ways takes the text for a parenthetical.
fn verdicts(text: Str) -> (Bool, Bool) {
  lines = parsed(text).lines
  (not find(lines).is_empty(), start_of_last(lines) is not none)
}

test verdicts {
  "JO\n(very\nsoftly)"     => (true, true)
  "JO\nGo (now)"           => (false, false)
  "JO\n*(softly)*"         => (true, false)
  "JO\n(beat) Go. (sighs)" => (false, true)
  "(softly)"               => (false, true)
}
