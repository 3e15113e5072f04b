import ./helpers { parsed }
import ./matching
import ./samples { barn, kitchen, numbered, roof, station, theatre, unnumbered }

fn order(issued_text: Str, draft_text: Str) -> Text {
  issued = parsed(issued_text)
  draft = parsed(draft_text)
  no_answer: Decision? = none
  both = Versions(issued, draft)
  decisions = matching.decide(both, List.filled(draft.scenes.size, no_answer))
  arrange(both, decisions).map(entry => entry.number + sign(entry.role)).join(" ")
}

table sign(role: Role) -> Str {
  :kept(_, _)     => ""
  :moved(_, _)    => ":moved"
  :added(_)       => ":added"
  :notice         => ":notice"
  :missing_notice => ":cut"
}

test "a new scene is lettered from the cut scene whose place it takes" {
  expect order(numbered([kitchen, roof, station]), unnumbered([kitchen, barn, station]))
    == "1 2:cut 2A:added 3"
}

test "the first and last scenes can be cut" {
  expect order(numbered([kitchen, roof, station]), roof.plain()) == "1:cut 2 3:cut"
}

test "a moved scene keeps its number, and takes no notice with it" {
  expect order(numbered([kitchen, roof, station, theatre]), unnumbered([station, theatre, kitchen]))
    == "2:cut 3 4 1:moved"
}

test "an omitted number stays omitted, even if the writer deletes its notice and types it again" {
  issued = kitchen.at("1") + ".OMITTED #1A#\n\n" + roof.at("2")
  expect order(issued, issued) == "1 1A:notice 2"
  expect order(issued, kitchen.at("1") + barn.at("1a") + roof.at("2")) == "1 1A:cut 1B:added 2"
}

test "a notice is refused if its scene is still there, or it's repeated, or it has no number" {
  notices = each("OMITTED #1#", ".OMITTED #2#\n\n.OMITTED #2#", ".OMITTED")
  expect order(numbered([kitchen, roof]), kitchen.plain() + notices) fails Refusal { .. }
}
