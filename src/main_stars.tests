// Runs the whole command on edited speeches and songs, and looks at the stars and the summary.
import server/scenarios { CommandResult, read_file }
import ./main { run_on, starred_lines, with_tool }
import ./samples { before_office, margate, office, pier, roof }

test "singers get a star on just the lyric that changed" with scenarios {
  with_tool(() => {
    top = "EXT. PLATFORM TWO - DAY #1#\n\n"
      + "The company waits with its luggage, and the porter counts the trunks again.\n\nCOMPANY\n"
    chorus = "~All aboard\n~For the life we can't afford\n"
    (was, now, changed) = each(
      (
        "~I want the sea\n~I want the sky\n",
        "~I want the sea\n~I want the sand\n~I want the sky\n",
        "~I want the sand",
      ),
      ("~All aboard\n{chorus}", "~Come along\n{chorus}", "~Come along"),
    )
    expect run_on(top + was, top + now) == CommandResult {
      stdout: "REVISION 1 SUMMARY\nChanged 1: EXT. PLATFORM TWO - DAY (1 line starred)\n",
    }

    expect starred_lines() == [changed]
  })
}

test "a break between verses gets no star and no mention" with scenarios {
  with_tool(() => {
    first = "EXT. ROOF - NIGHT #1#\n\nJo climbs out between the chimneys.\n\n{roof.body}\n"
    second = "~Down in the kitchen the lamps are all low\n~The kettle is humming and ready to go\n"
    expect run_on(first + second, "{first}\n{second.replace("humming", "singing")}")
      == CommandResult {
        stdout: "REVISION 1 SUMMARY\nChanged 1: EXT. ROOF - NIGHT (1 line starred)\n",
      }

    expect starred_lines() == ["~The kettle is singing and ready to go"]
    expect run_on("{first}\n{second}", first + second)
      == CommandResult { stdout: "REVISION 1 SUMMARY\nNo changes.\n" }
    expect starred_lines().is_empty()
  })
}

// Each of these has enough action that its scene is still matched, whatever is said below.
const kitchen_top =
  "INT. KITCHEN - NIGHT #1#\n\nMara stands where the piano used to be, and looks at "
    + "the four dents in the linoleum. Jo keeps drying the same plate.\n\n"

const roof_top = "EXT. ROOF - NIGHT #1#\n\nJo climbs out between the chimneys, and looks down at "
  + "the lamps along the harbor wall.\n\nJO\n"

const moon = "~Over the chimneys, under the moon\n~Morning is coming a little too soon\n"

const kettle =
  "~Down in the kitchen the lamps are all low\n~The kettle is humming and ready to go\n"

const aboard = "~All aboard, all aboard\n~For the life we can't afford\n"

// Marks a scene that begins with `top`, checks its summary, and returns its starred lines.
fn stars_after(top: Str, was: Str, now: Str, details: Str) -> List<Text> {
  expect run_on(top + was, top + now) == CommandResult {
    stdout: "REVISION 1 SUMMARY\nChanged 1: {top.cut_text(" #").0} ({details})\n",
  }

  starred_lines()
}

test "actors get a star on a shortened line, unless its words only wrapped" with scenarios {
  with_tool(() => {
    was = "JO\nI sold the piano. I'm sorry.\nWe needed the money.\n"
    cut = "JO\nI sold the piano.\nYou never played it.\n"
    expect stars_after(kitchen_top, was, cut, "2 lines starred")
      == ["I sold the piano.", "You never played it."]
    wrapped = "JO\nI sold the piano.\nI'm sorry. We needed the rent.\n"
    expect stars_after(kitchen_top, was, wrapped, "1 line starred")
      == ["I'm sorry. We needed the rent."]

    promise = "~Over the chimneys, under the moon\n~Darling, I promise to write to you soon\n"
    tune = "~Over the chimneys, humming a tune\n~I promise to write to you soon\n"
    expect stars_after(roof_top, promise, tune, "2 lines starred").join("\n") == tune.trim()
  })
}

test "the names of new speeches are starred, and not those of reworded ones" with scenarios {
  with_tool(() => {
    was = "MARA\nWell, are you coming?\n\nJO\nI told you once, and I won't say it twice.\n"
    now = was.replace("coming", "staying").replace("once", "before")
      + "\nMARA\nPlease.\n\nJO\nGo home.\n"
    expect stars_after(kitchen_top, was, now, "6 lines starred") == [
      "Well, are you staying?",
      "I told you before, and I won't say it twice.",
      "MARA",
      "Please.",
      "JO",
      "Go home.",
    ]
  })
}

test "action in a song is in the summary, and gives no lyric a star" with scenarios {
  with_tool(() => {
    danced = "{moon}\nShe spins.\n\n{kettle}"
    expect stars_after(roof_top, moon + kettle, danced, "action changed").is_empty()
    reworded = moon + kettle.replace("humming", "singing")
    expect stars_after(roof_top, danced, reworded, "1 line starred; action changed")
      == ["~The kettle is singing and ready to go"]
  })
}

test "the summary calls cut only what has left its scene" with scenarios {
  with_tool(() => {
    swapped = stars_after(
      roof_top,
      "{moon}\n{kettle}\n{aboard}",
      "{kettle}\n{moon}\n{aboard}",
      "2 lines starred",
    )
    expect swapped.join("\n") == moon.trim()

    (sold, due) = ("JO\nI sold the piano.\n", "MARA\nThe rent is due.\n")
    second_top = "\n" + kitchen_top.replace("#1#", "#2#")
    expect run_on(
      "{roof_top}{moon}\n{aboard}\n{kettle}\n{aboard}{second_top}{sold}\n{due}",
      "{roof_top}{moon}\n{kettle}\n{aboard}{second_top}{due}\n{sold}",
    )
      == CommandResult {
        stdout: """
          REVISION 1 SUMMARY
          Changed 1: EXT. ROOF - NIGHT (1 verse cut)
          Changed 2: INT. KITCHEN - NIGHT (2 lines starred)

          """,
      }

    expect run_on(
      "{roof_top}{moon}{second_top}{sold}\n{due}",
      "{roof_top}{moon}\n{sold}{second_top}{due}",
    ).stdout.ends_with("KITCHEN - NIGHT (1 speech of JO cut)\n")
  })
}

test "a heading or a lyric that's indented by a Unicode space isn't missed" with scenarios {
  with_tool(() => {
    space = each("\u{a0}", "\u{3000}")
    draft = before_office("{space}~Pack up the teapot\n\n{space}{pier.plain()}")
    expect run_on(margate, draft).stdout
      == "REVISION 1 SUMMARY\nChanged 2: EXT. ROOF - NIGHT (1 line starred)\nAdded 2A: EXT. PIER - DAY\n"
    expect starred_lines() == ["{space}~Pack up the teapot"]
    expect read_file("draft") is some(text) and text.contains("\n{space}{pier.at("2A")}")
  })
}

test "a scene in the boneyard is cut, and a note, a wrap or CR LF is no change" with scenarios {
  with_tool(() => {
    draft = margate
      .replace("\nand nobody", " and\nnobody")
      .replace("station.", "station[[or the pier?]].")
      .replace(office.at("3"), "/*\n{office.at("3")}*/\n\n")
      .replace("can't", "can")
    expect run_on(margate, draft.replace("\n", "\r\n")) == CommandResult {
      stdout: """
        REVISION 1 SUMMARY
        Omitted 3: INT. TICKET OFFICE - DAY
        Changed 4: EXT. PLATFORM TWO - DAY (1 line starred)

        """,
    }
  })
}
