// Scenes for the other tests to build scripts from. No two are alike, apart from the reprise.
import ./margin

pub data Sample { heading: Text, body: Text }

pub const kitchen = Sample {
  heading: "INT. KITCHEN - DAY",
  body: "MARA\nThe kettle has boiled twice\nand nobody came down.",
}

pub const roof = Sample {
  heading: "EXT. ROOF - NIGHT",
  body: "JO\n~Over the chimneys, under the moon\n~Morning is coming a little too soon",
}

pub const reprise = Sample { ..roof, body: roof.body + " again" }
pub const station = Sample { heading: "INT. STATION - DAY", body: "PORTER\nMind your step, madam." }
pub const theatre = Sample { heading: "EXT. THEATRE - NIGHT", body: "Rain on the marquee." }
pub const barn = Sample { heading: "INT. BARN - DAWN", body: "FARMER\nWho let these geese out?" }

pub fn Sample.plain(self) -> Text { "{@heading}\n\n{@body}\n\n" }
pub fn Sample.at(self, number: Str) -> Text { "{@heading} #{number}#\n\n{@body}\n\n" }

pub fn unnumbered(scenes: [Sample]) -> Text { scenes.map(scene => scene.plain()).join("") }

pub fn numbered(scenes: [Sample]) -> Text {
  List.filled_by(scenes.size, index => scenes[index].at("{index + 1}")).join("")
}

pub fn with_star(text: Str, line: Str) -> Text {
  text.replace(line, line + margin.star_after(line))
}
