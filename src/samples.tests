// Scenes for the other tests to build scripts from. No two are alike, apart from the reprise and
// the breakfast.
import ./margin

pub data Sample { heading: Text, body: Text }

pub const kitchen = Sample {
  heading: "INT. KITCHEN - DAY",
  body: "MARA\nThe kettle has boiled twice\nand nobody came down.",
}

pub const roof = Sample {
  heading: "EXT. ROOF - NIGHT",
  body: "JO\n~Over the chimneys, under the moon\n~Morning is coming a little too soon",
}

pub const reprise = Sample { ..roof, body: roof.body + " again" }
pub const station = Sample { heading: "INT. STATION - DAY", body: "PORTER\nMind your step, madam." }
pub const theatre = Sample { heading: "EXT. THEATRE - NIGHT", body: "Rain on the marquee." }
pub const barn = Sample { heading: "INT. BARN - DAWN", body: "FARMER\nWho let these geese out?" }
pub const pier = Sample { heading: "EXT. PIER - DAY", body: "Establishing." }

// The kitchen, with action and a second speaker.
pub const breakfast = Sample {
  heading: "INT. KITCHEN - MORNING",
  body: "Steam everywhere.\n\n{kitchen.body}\n\nJO\nThey're all at the station.",
}

pub const office = Sample {
  heading: "INT. TICKET OFFICE - DAY",
  body: "PORTER\nNo singles to Margate. Only returns.",
}

pub const platform = Sample {
  heading: "EXT. PLATFORM TWO - DAY",
  body: "Luggage is piled high.\n\nCOMPANY\n~All aboard, all aboard\n~For the life we can't afford",
}

pub const attic = Sample {
  heading: "INT. ATTIC - NIGHT",
  body: "MRS. ASH\nCome in before you wake the gulls.",
}

pub const ballroom = Sample {
  heading: "INT. BALLROOM - EVENING",
  body: "BANDLEADER\n~Take your partners, mind your feet\n~Every heartbreak keeps a beat",
}

pub fn Sample.plain(self) -> Text { "{@heading}\n\n{@body}\n\n" }
pub fn Sample.at(self, number: Str) -> Text { "{@heading} #{number}#\n\n{@body}\n\n" }

pub fn unnumbered(scenes: [Sample]) -> Text { scenes.map(scene => scene.plain()).join("") }

pub fn numbered(scenes: [Sample]) -> Text {
  List.filled_by(scenes.size, index => scenes[index].at("{index + 1}")).join("")
}

pub fn with_star(text: Str, line: Str) -> Text {
  text.replace(line, line + margin.star_after(line))
}

// The issued copy that the tests of the whole command start from. Its headings are on lines 1, 12,
// 18 and 23, and a fifth would be on 31.
pub const margate = numbered([breakfast, roof, office, platform])

// A draft of it with a lyric reworded, and the attic in the office's place.
pub const edited = margate.replace("Morning", "Monday").replace(office.at("3"), attic.plain())

// One in which scene 2 has another heading and no number, so that it's raised.
pub const relocated = margate.replace("{roof.heading} #2#", pier.heading)

// One with this text on line 18.
pub fn before_office(added: Str) -> Text { margate.replace(office.heading, added + office.heading) }

// One in which scene 2 has other words, so that it's raised.
pub const rewritten = margate.replace(roof.body, "JO\n~A different tune")

// One with a new scene, whose heading is on line 18.
pub const one_added = before_office(attic.plain())
