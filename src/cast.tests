import ./document

fn script_of(text: Str) -> Script { document.read_issued(text).script }

fn listed(casts: Map<Text, Set<Text>>) -> Text {
  casts.map((_, names) => names.keys().sorted().join("+")).join("|")
}

fn scenes(bodies: [Str]) -> Text {
  List.filled_by(bodies.size, at => "INT. HALL #{at + 1}#\n\n{bodies[at]}\n\n").join("")
}

// Returns the cast of each scene in the issued copy, and then in the marked one.
fn casts_of(issued: [Str], marked: [Str]) -> (Text, Text) {
  found = find(script_of(scenes(issued)), script_of(scenes(marked)))
  (listed(found.issued), listed(found.marked))
}

fn cast_of(body: Str) -> Text { casts_of([body], [body]).1 }

test cast_of {
  "JO\nHello.\n\nMARA (O.S.)\n~La la\n\nJO (CONT'D)\nWell?" => "JO+MARA"
  "JO (V.O.)\nHello.\n\nMARA (V.O.)\n~La la\n\nJO\nWell?"   => "JO"
  "JO\n(V.O.)\nHello.\n\nMARA\n(nods)"                      => "MARA"
  "MARY-JANE [[or Jo?]]\nHello."                            => "MARY-JANE"
  "/*\nJO\nHello.\n*/\n\nBANG!\n\n~La la"                   => ""
  ".OMITTED #9#\n\nJO\nHello."                              => "JO"
}

test "spacing doesn't make somebody else" {
  expect casts_of(["MRS. ASH\nHello."], ["@Mrs.Ash\nHello."]) == ("MRS. ASH", "MRS. ASH")
}

test "action that's rewrapped to look like a speech brings nobody in" {
  (was, now) = each(
    ("BANG! She turns.", "BANG!\nShe turns."),
    ("~One\n\nBANG! She turns.\n~Two", "~One\n\nBANG!\nShe turns.\n~Two"),
  )
  expect casts_of(["{was}\n\nJO\nHello."], ["{now}\n\nJO\nGoodbye."]) == ("JO", "JO")
  expect casts_of(["{now}\n\nJO\nHello."], ["{was}\n\nJO\nGoodbye."]) == ("JO", "JO")
}
