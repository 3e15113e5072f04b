import ./helpers { parsed }

// A voice-over is shown in brackets.
fn names_in(cue: Str) -> Text {
  read(cue).map(voice => if voice.is_voice_over { "[{voice.name}]" } else { voice.name }).join("+")
}

test names_in {
  "@Sandy & MARA AND McKay ^"           => "SANDY+MARA+MCKAY"
  "JO/MARA, PORTER, AND ANDY"           => "JO+MARA+PORTER+ANDY"
  "@Jo and @Mara^"                      => "JO+MARA"
  "ROCK-AND-ROLL BAND"                  => "ROCK-AND-ROLL BAND"
  "MRS.\t \u{a0}ASH(CONT'D)"            => "MRS. ASH"
  "OLD (in a wig (red), and a hat) MAN" => "OLD MAN"
  "JO (to Mara, Bob"                    => "JO"
  "@Rene\u{301}e"                       => "RENÉE"
  "**JO** & MARA ^ *"                   => "JO+MARA"
  "@(V.O.)"                             => ""
}

test "(V.O.) is known however it's typed" {
  extension = each("(V.O.)", "(v.o.)", "(VO)", "( V. O )", "(CONT'D) (V.O.) ^", "(V.O., CONT'D)")
  expect names_in("MARA {extension}") == "[MARA]"
}

test "no other extension takes anybody out of the scene" {
  extension = each("(O.S.)", "(O.C.)", "(sotto voce)", "(TV ON)", "(to Ivo)")
  expect names_in("MARA {extension}") == "MARA"
}

test "in a shared name, (V.O.) covers those before it" {
  expect names_in("JO & MARA (V.O.)") == "[JO]+[MARA]"
  expect names_in("MARA (V.O.)AND JO") == "[MARA]+JO"
  expect names_in("JO (O.S.) / MARA (V.O.)") == "JO+[MARA]"
}

test "a label keeps a shared name whole, and its emphasis" {
  cue = "@**Jo**  & Mara (V.O.) ^"
  expect label(parsed("{cue}\nGo.").lines[0]) == "**JO** & MARA" and names_in(cue) == "[JO]+[MARA]"
}
