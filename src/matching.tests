import ./helpers { parsed }
import ./samples { Sample, barn, kitchen, numbered, reprise, roof, station, theatre, unnumbered }

// Returns each scene's issued number or "new", or else the candidates of each question.
fn outcome(originals: [Sample], edited: Str) -> Text {
  issued = parsed(numbered(originals))
  draft = parsed(edited)
  no_answer: Decision? = none
  decisions = decide(Versions(issued, draft), List.filled(draft.scenes.size, no_answer)) catch e {
    return e.questions
      .map(question => question.candidates.filter_map(each => each.scene.number).join("/") + "?")
      .join(" ")
  }

  decisions.map(each => if each is :same_as(was) { "{was + 1}" } else { "new" }).join(" ")
}

test "scenes are found with no numbers to help, through cuts, moves and insertions" {
  expect outcome([kitchen, roof, station], unnumbered([station, barn, kitchen])) == "3 new 1"
}

test "a scene survives a light edit or a renamed speaker" {
  edited = each(
    Sample { ..kitchen, body: kitchen.body.replace("twice", "three times") },
    Sample { ..kitchen, body: kitchen.body.replace("MARA", "MARIA") },
  )
  expect outcome([kitchen, roof], unnumbered([edited, roof])) == "1 2"
}

const garden = Sample { ..kitchen, heading: "EXT. GARDEN - DUSK" }

test "a scene in a new location is raised, unless it has its number and that isn't ignored" {
  expect outcome([kitchen, roof], unnumbered([garden, roof])) == "1?"
  expect outcome([kitchen, roof], numbered([garden, roof])) == "1 2"
  expect outcome([kitchen, roof, station, theatre], numbered([
    garden,
    barn,
    roof,
    station,
    theatre,
  ])) == "1?"
}

test "a scene in a new location still counts toward a renumbering, and raises no other scene" {
  expect outcome([kitchen, roof, station], numbered([barn, garden, roof, station])) == "1?"
  newcomer = Sample { ..kitchen, body: "MARA\nHay!" }
  expect outcome([kitchen], unnumbered([garden, newcomer])) == "1?"
}

test "a rewrite in the same place is raised, even under its old number" {
  rewrite = Sample { ..kitchen, body: "MARA\nI sold your piano." }
  expect outcome([kitchen, roof], unnumbered([rewrite, roof])) == "1?"
  expect outcome([kitchen, roof], numbered([rewrite, roof])) == "1?"
}

test "its old number tips the balance for a scene that's partly rewritten" {
  rewrite = Sample { ..kitchen, body: "MARA\nThe kettle has gone. I sold it with your piano." }
  expect outcome([kitchen], rewrite.plain()) == "1?"
  expect outcome([kitchen], rewrite.at("1")) == "1"
}

test "a different scene typed under an old number is raised" {
  expect outcome([kitchen, roof], numbered([barn, roof])) == "1?"
}

test "a heading that was copied with its number and overtyped starts a new scene" {
  expect outcome([kitchen], barn.at("1") + kitchen.at("1")) == "new 1"
}

test "a scene under another's number is raised" {
  expect outcome([kitchen, roof], roof.at("1")) == "2/1?"
}

test "the numbers of a draft that was renumbered are ignored" {
  issued = [theatre, theatre, kitchen, roof, station]
  expect outcome(issued, numbered([station, theatre, theatre, kitchen, roof])) == "1/2? 1/2?"
  expect outcome([kitchen, roof, station], numbered([barn, kitchen, roof, station])) == "new 1 2 3"
}

test "a song and its reprise are told apart" {
  expect outcome([roof, kitchen, reprise], unnumbered([reprise, kitchen])) == "3 2"
}

test "twins are told apart by their numbers or their neighbors, or else raised" {
  issued = [theatre, kitchen, theatre, roof]
  expect outcome(issued, unnumbered(issued)) == "1 2 3 4"
  expect outcome(issued, unnumbered([kitchen, theatre, roof])) == "2 3 4"
  expect outcome(issued, unnumbered([kitchen, roof]) + theatre.at("3")) == "2 4 3"
  expect outcome(issued, unnumbered([kitchen, roof, theatre])) == "1/3?"
  expect outcome([roof, theatre, theatre], unnumbered([barn, theatre, theatre])) == "new 2 3"
  expect outcome([theatre, theatre, roof], unnumbered([theatre, theatre, barn])) == "1 2 new"
  expect outcome([roof, theatre, theatre], unnumbered([theatre, theatre, barn])) == "2/3? 2/3?"
  expect outcome([theatre, theatre, theatre], unnumbered([theatre, theatre])) == "1/2/3? 1/2/3?"
}

// What stands between two twins, or at either end, in the issued copy and in the draft.
table Filler | was: Bool | now: Bool {
  nothing    | false     | false
  cut        | true      | false
  added      | false     | true
  replaced   | true      | true
}

test "twins don't trade numbers when scenes are cut and added around them" {
  fillers = [each(Filler.all), each(Filler.all), each(Filler.all)]
  var issued = List<Sample>(), draft = List<Sample>(), expected = List<Text>()
  for at, filler in fillers {
    if at > 0 {
      issued.push(theatre)
      draft.push(theatre)
      expected.push("{issued.size}")
    }

    if filler.was { issued.push(kitchen) }
    if filler.now {
      draft.push(barn)
      expected.push("new")
    }
  }

  found = outcome(issued, unnumbered(draft))
  expect found == expected.join(" ")
    or (found.ends_with("?") and fillers.any(each => each != :nothing))
}

test "a scene that's split evenly, or copied whole, is raised" {
  first = Sample { ..kitchen, body: "MARA\nThe kettle has boiled" }
  second = Sample { ..kitchen, body: "MARA\ntwice and nobody came down." }
  expect outcome([kitchen], unnumbered([first, second])) == "1? 1?"
  expect outcome([kitchen], kitchen.at("1") + kitchen.at("1")) == "1? 1?"
}

test "two scenes that are merged somewhere else are raised" {
  merged = Sample { ..barn, body: "{kitchen.body}\n\n{roof.body}" }
  expect outcome([kitchen, roof], merged.plain()) == "2/1?"
}

// Headings with the same `setting` differ only in case, spacing and punctuation.
table Heading | text: Str                | setting: Int {
  pier        | "EXT. PIER HEAD - DAY"   | 1
  lower_case  | "ext. Pier Head - day"   | 1
  punctuated  | "EXT PIER-HEAD — DAY."   | 1
  unspaced    | "EXT.PIERHEAD-DAY"       | 1
  inside      | "INT. PIER HEAD - DAY"   | 2
  later       | "EXT. PIER HEAD - NIGHT" | 3
  timeless    | "EXT. PIER HEAD"         | 4
  reordered   | "EXT. HEAD PIER - DAY"   | 5
  second      | "EXT. PIER HEAD 2 - DAY" | 6
  elsewhere   | "EXT. CEMETERY - DAY"    | 7
  work        | "EXT. काम - DAY"         | 8
  less        | "EXT. कम - DAY"          | 9
}

test "an unnumbered scene is matched unasked just when its heading is the issued one" {
  for was in Heading.all {
    for now in Heading.all {
      issued = Sample { ..roof, heading: was.text }
      expect outcome([issued], Sample { ..roof, heading: now.text }.plain())
        == if was.setting == now.setting { "1" } else { "1?" }
    }
  }
}

table Body | text: Text {
  empty    | ""
  shot     | "Establishing."
  chorus   | roof.body
  talk     | kitchen.body
}

type Number = Int where 1 <= it <= 4

test "a scene under a different heading gets no number but its own unasked" (
  originals: List<(Heading, Body)>,
  edited: List<(Heading, Body, Number?)>,
) {
  draft = edited.map(((heading, body, number)) => {
    scene = Sample { heading: heading.text, body: body.text }
    if number is some(typed) { scene.at("{typed}") } else { scene.plain() }
  })

  issued = originals.map(((heading, body)) => Sample { heading: heading.text, body: body.text })
  for now, decision in outcome(issued, draft.join("")).words().list() {
    number = decision.to_int() else continue
    expect edited[now].0.setting == originals[number - 1].0.setting or edited[now].2 == number
  }
}

test "three twins that move with their numbers don't look like a renumbering" {
  moved = theatre.at("3") + kitchen.at("2") + theatre.at("5") + roof.at("4") + theatre.at("1")
  expect outcome([theatre, kitchen, theatre, roof, theatre], moved) == "1/3/5? 1/3/5? 1/3/5?"
}

test "scenes that only move, under their own numbers, keep them unless twins are raised" (
  scenes: List<(Body, Number)>,
) {
  issued = scenes.map(((body, _)) => Sample { ..roof, body: body.text })
  order = List.filled_by(scenes.size, at => at).sorted_by(at => scenes[at].1)
  found = outcome(issued, order.map(at => issued[at].at("{at + 1}")).join(""))
  has_twins = Set.of(issued.map(scene => scene.body)).size < issued.size
  expect found == order.map(at => "{at + 1}").join(" ")
    or (found.ends_with("?") and has_twins and not order.is_sorted())
}

test "an establishing shot that grows into a scene isn't omitted unasked" {
  shot = Sample { ..roof, body: "Establishing." }
  grown = Sample { ..roof, body: [shot.body, roof.body, kitchen.body, barn.body].join("\n\n") }
  expect outcome([station, shot, theatre], unnumbered([station, grown, theatre])) == "2?"
}

test "however a scene is rewritten, it isn't called new unasked under a missing scene's heading" {
  (was, now) = (each(Body.all), each(Body.all))
  for heading in Heading.all.filter(each => each.setting == Heading.pier.setting) {
    issued = Sample { heading: Heading.pier.text, body: was.text }
    draft = Sample { heading: heading.text, body: now.text }
    expect outcome([issued], draft.plain()) == if was == now { "1" } else { "1?" }
  }
}

test "scenes that share a number are raised if each has the issued heading or much of its text" {
  second = each(
    Sample { ..kitchen, body: barn.body },
    Sample { heading: "EXT. KITCHEN - NIGHT", body: "MARA\nHay!" },
    Sample { ..barn, body: "The kettle has boiled twice.\n\n{roof.body}\n\n{barn.body}" },
  )
  expect outcome([kitchen], second.at("1") + kitchen.at("1")) == "1? 1?"
  renumbered = second.at("1") + kitchen.at("1") + roof.at("3") + station.at("4") + theatre.at("5")
  expect outcome([kitchen, roof, station, theatre], renumbered) == "1? 1?"
}

test "three reprises under numbers of their own don't look like a renumbering" {
  issued = [kitchen, roof, station]
  edited = numbered(issued.map(scene => Sample { ..scene, body: "{scene.body} Oh." }))
  expect outcome(issued, edited + kitchen.at("3A") + roof.at("3B") + station.at("3C"))
    == "1? 2? 3? 1? 2? 3?"
}
