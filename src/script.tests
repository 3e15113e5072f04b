import ./helpers { parsed }
import ./versions { Versions }

fn kinds(source: Str) -> Text { parsed(source).lines.map(line => line.kind.name).join(" ") }

test "each kind of line is recognized" {
  expect kinds("TITLE: X\nDATE: Y\n\n# Act I\nint. hall\n\nShe waits.\nMARA\n\n.OMITTED #2#")
    == "title_page title_page blank unprinted heading blank action action blank notice"
  expect kinds("MARA (softly)\n(aside)\nHello.\n  \nSTILL ME\n\n~La la\n\n@McCoy\nHi.")
    == "cue speech speech unprinted speech blank speech blank cue speech"
  expect kinds("BANG\n\n!BOOM\nIt falls.\n\nCUT TO:\nEXT. YARD\n\n...and then\n\n.DREAM")
    == "action blank action action blank action heading blank action blank heading"
}

test "words that only look like a heading or a notice aren't one" {
  expect kinds("MARA\nIt says\nINT. HALL\n  \nINT. YARD") == "cue speech speech unprinted heading"
  expect kinds("MARA\nEst. 1920, it says.\nOMITTED\n\nInterior light.")
    == "cue speech speech blank action"
}

test "a scene in the boneyard isn't a scene, and a note doesn't end a speech" {
  expect parsed("/*\n\nINT. HALL #1#\n\n*/\nINT. YARD #2#\n").numbers() == ["2"]
  expect kinds("MARA\n[[louder?]]\nHello.") == "cue unprinted speech"
}

test "a heading's number is set apart from what the writer typed" {
  line = parsed("INT. ROOM #4 [[a]]  #24a# [[b]] \r\n").lines[0]
  expect line.number == "24A" and line.printed == "INT. ROOM #4"
  expect line.text == "INT. ROOM #4 [[a]] " and line.rest == " [[b]] \r\n"
}

test "scenes run from heading to heading, past omitted notices" {
  script = parsed("Black.\n\nINT. HALL - WINGS - DAY #1#\n\nOMITTED #2#\n\n.DREAM\nMist.\n")
  expect script.scenes.map(scene => (scene.start, scene.end)) == [(2, 6), (6, 8)]
  both = Versions(script, script)
  expect both.openings().0.size == 2
  expect script.scenes.map(scene => both.bodies(was: scene).0.size) == [3, 1]
  expect script.scenes.map(scene => scene.place()) == ["HALL - WINGS", "DREAM"]
  expect script.numbers() == ["1", "2"]
}

test "any text with no marks in it is kept whole" (pieces: List<Text>) {
  source = pieces.join("\n").replace("#", "").replace("\u{a0}", "")
  expect parsed(source).lines.map(line => line.text + line.rest).join("") == source
}

test "a number isn't stray in dialogue, in a comment, within action or after a !" {
  text = each("JO\nDial #1#", "/*\n\nMONTAGE #1#\n*/", "She dials\n#1#", "!DIAL #1#", "In C#-F#")
  expect parsed(text).stray_number() is none
}

test "a comment's blank line sets a heading apart, and ends a speech if the comment stands alone" {
  expect kinds("JO\nGo. /*\n\n*/\n.DREAM") == "cue speech unprinted unprinted heading"
  expect kinds("JO\nGo. /*\n\n*/\nNow.") == "cue speech unprinted unprinted speech"
  expect kinds("JO\nGo.\n/*\n\n*/ Now.") == "cue speech unprinted unprinted speech"
  expect kinds("JO\nGo.\n/*\n\n*/\nShe goes.") == "cue speech unprinted blank unprinted action"
}

test "a cut isn't stray in dialogue, a comment, the title page, a heading or a notice" {
  text = each(
    "JO\nPAGE 12 OMITTED?",
    "~PAGE 12 OMITTED",
    "/*\n\n2A OMITTED\n*/",
    "[[2A OMITTED]]",
    "BANG 2 [[OMITTED]]",
    "TITLE: GEESE\nNOTES: 2A OMITTED",
    "REVISION: 2A OMITTED",
    "INT. ROOM 2 - OMITTED #2#",
    "OMITTED #2#",
  )
  expect parsed(text).stray_cut() is none
}

test "action is a stray cut only if it opens with capitals, the word OMITTED and a digit" {
  text = each("!2A OMITTED", "She reads\n2A OMITTED", "Page 2 OMITTED", "OMITTED", "2 UNOMITTED")
  expect parsed(text).stray_cut() is none
}

test "a heading is buried only if it's in capitals, begins with INT. or EXT. and has no number" {
  line = each("INT. HALL #1#", "Int. hall", "INT. hall", "EST. 1920", "INT./EXT. CAR", "~INT. HALL")
  expect parsed("JO\nGo.\n{line}").buried_heading() is none
}

test "a heading within a parenthetical isn't buried, unless that never closes" {
  expect parsed("JO\n(as if reading\nINT. HALL\naloud)\nGo.").buried_heading() is none
  expect parsed("JO\n(as if\nGo.\nINT. HALL (LATER)\n\nShe goes :)").buried_heading()?.position == 4
}
