// A script's file: the script itself, its revision summary, and how to write it back.
import ./refusal { Refusal }
import ./script { Script }
import ./summary { Summary }

const byte_order_mark = "\u{feff}"

pub data Document {
  script: Script,
  summary: Summary?,
  prefix: Text,   // its byte-order mark, if it has one
  newline: Text,  // the ending for lines that are added
}

// `name` says which copy this is, for messages.
pub fn read(source: Str, name: Str) -> Document {
  if source.replace("\r\n", "").contains("\r") {
    fail Refusal { message: "{name} has a line that ends in CR alone; save it with LF or CR LF" }
  }

  var lines = script.split_lines(source.trim_prefix(byte_order_mark))
  found = summary.extract(edit lines, name)
  parsed = script.parse(lines)
  if not parsed.lines.any(line => line.takes_number()) {
    fail Refusal { message: "{name} has no scene headings; is it a Fountain script?" }
  }

  // The crew would take either of these for a scene's number, and nothing would keep it from being
  // used again.
  if parsed.stray_cut() is some(line) {
    fail Refusal {
      message: "line {line.position} of {name} records a cut, but isn't an omitted notice; "
        + "write one .OMITTED #24# for each number, or put ! in front if it's action",
    }
  }

  if parsed.stray_number() is some(line) {
    fail Refusal {
      message: "line {line.position} of {name} has a scene number, but isn't a heading; "
        + "write it as in .MONTAGE #24# or .OMITTED #24#, or begin it with ! if it's action",
    }
  }

  Document {
    script: parsed,
    summary: found,
    prefix: if source.starts_with(byte_order_mark) { byte_order_mark } else { "" },
    newline: if source.contains("\r\n") { "\r\n" } else { "\n" },
  }
}

// Reads a copy in which every scene has to have a number of its own.
pub fn read_issued(source: Str) -> Document {
  issued = read(source, "the issued copy")
  var seen = Map<Text, Int>()
  for line in issued.script.lines {
    if not line.takes_number() { continue }
    number = line.number else fail Refusal {
      message: "the heading on line {line.position} of the issued copy has no scene number, such as #24#",
    }

    if seen.get(number) is some(first) {
      fail Refusal {
        message: "lines {first} and {line.position} of the issued copy are both scene {number}",
      }
    }

    seen[number] = line.position
  }

  issued
}

// The number of the revision that follows this copy. One with no summary is unrevised.
pub fn Document.next_revision(self) -> Int { Int(@summary?.revision else 0) + 1 }

// Refuses a draft in which a missing blank line would hide a scene.
pub fn check_for_buried_heading(draft: Document) {
  line = draft.script.buried_heading() else return
  fail Refusal {
    message: "line {line.position} of the draft looks like a heading, but is part of a speech; "
      + "put a blank line above it, or join it to the line above if it's spoken",
  }
}
