// These tests run the real main on a simulated machine.
import sim
import server/scenarios {
  CommandResult, check_all_or_nothing, check_concurrent, read_file, run_command, write_file,
}
import ./samples {
  Sample, attic, ballroom, before_office, breakfast, edited, margate, numbered, office, pier,
  platform, relocated, roof, unnumbered,
}

fn with_tool(scene: fn()) {
  scenarios.run(main, autostart: false, files: [("white", margate), ("draft", edited)], scene)
}

test "the draft is marked in place, and the issued copy is left alone" with scenarios {
  with_tool(() => {
    expect run_command("white draft --label Blue") == CommandResult {
      stdout: """
        REVISION 1 SUMMARY: Blue
        Changed 2: EXT. ROOF - NIGHT (1 line starred)
        Omitted 3: INT. TICKET OFFICE - DAY
        Added 3A: INT. ATTIC - NIGHT (2 lines starred)

        """,
    }

    expect read_file("draft") == revision.mark(margate, edited, label: "Blue").text
    expect read_file("white") == margate
  })
}

test "a byte-order mark survives the trip through the file" with scenarios {
  with_tool(() => {
    write_file("draft", "\u{feff}" + edited)
    expect run_command("white draft").exit_code == 0
    expect scenarios.read_file_bytes("draft") is some(saved) and saved.starts_with("\u{feff}INT.")
  })
}

test "files that can't be used are reported" with scenarios {
  with_tool(() => {
    expect run_command("white ./white") == CommandResult {
      exit_code: 2,
      stderr: "revmark: the issued copy and the draft are the same file\n",
    }

    expect run_command("white x")
      == CommandResult { exit_code: 2, stderr: "revmark: x: no such file or folder\n" }
    write_file("draft", [0xff, 0xfe])
    expect run_command("white draft").stderr.contains("UTF-8")
  })
}

test "whatever fails, the draft is as typed or fully marked" with scenarios {
  with_tool(() => check_all_or_nothing(each("white draft", "white draft --again")))
}

test "two runs at once act as if one ran after the other" with scenarios {
  command = each("white draft", "white draft --again")
  with_tool(() => check_concurrent(command, command, busy: ["changed"]))
}

const rewritten = margate.replace(roof.body, "JO\n~A different tune")

test "an uncertain match is raised, and nothing is written until it's answered" with scenarios {
  with_tool(() => {
    write_file("draft", rewritten)
    expect run_command("white draft") == CommandResult {
      exit_code: 1,
      stderr: """
        revmark: 1 scene is uncertain, so nothing was written.

        Line 12: EXT. ROOF - NIGHT #2#
          --match 12=2    if it's EXT. ROOF - NIGHT (40% alike)
          --match 12=new  if it's a new scene

        Run the same command again, adding one --match for each.

        """,
    }

    expect read_file("draft") == rewritten

    (answer, number) = each(("2", "2"), ("new", "2A"))
    expect run_command("white draft --match 12={answer}").stdout
      .ends_with("Confirmed by hand {number}: {roof.heading}\n")
    marked = read_file("draft")
    expect marked is some(text) and text.contains("{roof.heading} #{number}#")
    expect run_command("white draft --again").exit_code == 0 and read_file("draft") == marked
  })
}

table BadOptions | arguments: Str                | message: Str {
  malformed      | "--match 12="                 | "has to be like 120=24"
  no_heading     | "--match 2=1"                 | "no scene heading on that line"
  no_scene       | "--match 12=9"                | "no such scene"
  omitted        | "--match 12=5"                | "omitted in an earlier issue"
  line_twice     | "--match 12=2 --match 12=new" | "already has an answer"
  number_twice   | "--match 1=2 --match 12=2"    | "another line has been given that number"
  fence          | "--label '[[revmark: end '"   | "has to be one line"
}

test "a wrong answer or label is refused" with scenarios {
  with_tool(() => {
    write_file("white", margate + ".OMITTED #5#\n")
    for options in BadOptions.all {
      outcome = run_command("white draft {options.arguments}")
      expect outcome.exit_code == 2 and outcome.stderr.contains(options.message)
    }

    expect read_file("draft") == edited
  })
}

test "a dry run prints the summary and writes nothing" with scenarios {
  with_tool(() => {
    preview = run_command("white draft --dry-run")
    expect read_file("draft") == edited
    expect run_command("white draft") == preview
  })
}

test "what the writer saves during a run is kept, up to the last look at the draft" with scenarios {
  with_tool(() => {
    newer = edited + "One more line.\n"
    var refused = 0, lost = 0
    for operation in 1..=60 {
      write_file("draft", edited)
      (outcome, saved) = sim.pause_at_file_operation(
        operation,
        1m,
        () => run_command("white draft"),
        _ => write_file("draft", newer),
      )
      if operation == 60 { expect saved is none }  // So no operation was left out.
      if outcome.exit_code == 2 { refused += 1 }
      if saved is not none and read_file("draft")?.contains("One more line.") != true { lost += 1 }
    }

    // A save can't be seen once the library has opened the draft for its last look. From there to
    // its rename is five file operations.
    expect refused > 0 and lost == 5
  })
}

fn run_on(issued: Str, draft: Str, options: Str = "") -> CommandResult {
  write_file("white", issued)
  write_file("draft", draft)
  run_command("white draft {options}")
}

test "a scene under a new heading is raised, unless it has its number" with scenarios {
  with_tool(() => {
    issued = before_office(pier.at("2A"))
    replaced = margate + "EXT. CEMETERY - NIGHT\n\n{pier.body}\n"
    retimed = issued.replace("ROOF - NIGHT #2#", "ROOF - DAWN")
    for (draft, choice) in [(replaced, "31=2A"), (retimed, "12=2")] {
      raised = run_on(issued, draft)
      expect raised.exit_code == 1 and raised.stdout == "" and raised.stderr.contains(choice)
      expect read_file("draft") == draft
    }

    expect run_on(issued, replaced, "--match 31=new") == CommandResult {
      stdout: """
        REVISION 1 SUMMARY
        Omitted 2A: EXT. PIER - DAY
        Added 4A: EXT. CEMETERY - NIGHT
        Confirmed by hand 4A: EXT. CEMETERY - NIGHT

        """,
    }

    expected = before_office(".OMITTED #2A#\n\n") + "EXT. CEMETERY - NIGHT #4A#\n"
    expect read_file("draft") is some(marked) and marked.starts_with(expected)
    expect run_on(issued, issued.replace("PIER", "STATION")) == CommandResult {
      stdout: "REVISION 1 SUMMARY\nChanged 2A: EXT. STATION - DAY (was EXT. PIER - DAY)\n",
    }
  })
}

fn starred_lines() -> List<Text> {
  marked = read_file("draft") else panic("the draft is there")
  marked.lines().filter(line => line.ends_with("*")).map(line => "{line.cut_text("  ").0}")
}

test "singers get a star on just the lyric that changed" with scenarios {
  with_tool(() => {
    top = "EXT. PLATFORM TWO - DAY #1#\n\n"
      + "The company waits with its luggage, and the porter counts the trunks again.\n\nCOMPANY\n"
    chorus = "~All aboard\n~For the life we can't afford\n"
    (was, now, changed) = each(
      (
        "~I want the sea\n~I want the sky\n",
        "~I want the sea\n~I want the sand\n~I want the sky\n",
        "~I want the sand",
      ),
      ("~All aboard\n{chorus}", "~Come along\n{chorus}", "~Come along"),
    )
    expect run_on(top + was, top + now) == CommandResult {
      stdout: "REVISION 1 SUMMARY\nChanged 1: EXT. PLATFORM TWO - DAY (1 line starred)\n",
    }

    expect starred_lines() == [changed]
  })
}

test "a break between verses gets no star and no mention" with scenarios {
  with_tool(() => {
    first = "EXT. ROOF - NIGHT #1#\n\nJo climbs out between the chimneys.\n\n{roof.body}\n"
    second = "~Down in the kitchen the lamps are all low\n~The kettle is humming and ready to go\n"
    expect run_on(first + second, "{first}\n{second.replace("humming", "singing")}")
      == CommandResult {
        stdout: "REVISION 1 SUMMARY\nChanged 1: EXT. ROOF - NIGHT (1 line starred)\n",
      }

    expect starred_lines() == ["~The kettle is singing and ready to go"]
    expect run_on("{first}\n{second}", first + second)
      == CommandResult { stdout: "REVISION 1 SUMMARY\nNo changes.\n" }
    expect starred_lines().is_empty()
  })
}

const kitchen_top =
  "INT. KITCHEN - NIGHT #1#\n\nMara stands where the piano used to be, and looks at "
    + "the four dents in the linoleum. Jo keeps drying the same plate.\n\n"

const roof_top = "EXT. ROOF - NIGHT #1#\n\nJo climbs out between the chimneys, and looks down at "
  + "the lamps along the harbor wall.\n\nJO\n"

const moon = "~Over the chimneys, under the moon\n~Morning is coming a little too soon\n"

const kettle =
  "~Down in the kitchen the lamps are all low\n~The kettle is humming and ready to go\n"

const aboard = "~All aboard, all aboard\n~For the life we can't afford\n"

// Marks a scene that begins with `top`, checks its summary, and returns its starred lines.
fn stars_after(top: Str, was: Str, now: Str, details: Str) -> List<Text> {
  expect run_on(top + was, top + now) == CommandResult {
    stdout: "REVISION 1 SUMMARY\nChanged 1: {top.cut_text(" #").0} ({details})\n",
  }

  starred_lines()
}

test "actors get a star on a shortened line, unless its words only wrapped" with scenarios {
  with_tool(() => {
    was = "JO\nI sold the piano. I'm sorry.\nWe needed the money.\n"
    cut = "JO\nI sold the piano.\nYou never played it.\n"
    expect stars_after(kitchen_top, was, cut, "2 lines starred")
      == ["I sold the piano.", "You never played it."]
    wrapped = "JO\nI sold the piano.\nI'm sorry. We needed the rent.\n"
    expect stars_after(kitchen_top, was, wrapped, "1 line starred")
      == ["I'm sorry. We needed the rent."]

    promise = "~Over the chimneys, under the moon\n~Darling, I promise to write to you soon\n"
    tune = "~Over the chimneys, humming a tune\n~I promise to write to you soon\n"
    expect stars_after(roof_top, promise, tune, "2 lines starred").join("\n") == tune.trim()
  })
}

test "the names of new speeches are starred, and not those of reworded ones" with scenarios {
  with_tool(() => {
    was = "MARA\nWell, are you coming?\n\nJO\nI told you once, and I won't say it twice.\n"
    now = was.replace("coming", "staying").replace("once", "before")
      + "\nMARA\nPlease.\n\nJO\nGo home.\n"
    expect stars_after(kitchen_top, was, now, "6 lines starred") == [
      "Well, are you staying?",
      "I told you before, and I won't say it twice.",
      "MARA",
      "Please.",
      "JO",
      "Go home.",
    ]
  })
}

test "action in a song is in the summary, and gives no lyric a star" with scenarios {
  with_tool(() => {
    danced = "{moon}\nShe spins.\n\n{kettle}"
    expect stars_after(roof_top, moon + kettle, danced, "action changed").is_empty()
    reworded = moon + kettle.replace("humming", "singing")
    expect stars_after(roof_top, danced, reworded, "1 line starred; action changed")
      == ["~The kettle is singing and ready to go"]
  })
}

test "the summary calls cut only what has left its scene" with scenarios {
  with_tool(() => {
    swapped = stars_after(
      roof_top,
      "{moon}\n{kettle}\n{aboard}",
      "{kettle}\n{moon}\n{aboard}",
      "2 lines starred",
    )
    expect swapped.join("\n") == moon.trim()

    (sold, due) = ("JO\nI sold the piano.\n", "MARA\nThe rent is due.\n")
    second_top = "\n" + kitchen_top.replace("#1#", "#2#")
    expect run_on(
      "{roof_top}{moon}\n{aboard}\n{kettle}\n{aboard}{second_top}{sold}\n{due}",
      "{roof_top}{moon}\n{kettle}\n{aboard}{second_top}{due}\n{sold}",
    )
      == CommandResult {
        stdout: """
          REVISION 1 SUMMARY
          Changed 1: EXT. ROOF - NIGHT (1 verse cut)
          Changed 2: INT. KITCHEN - NIGHT (2 lines starred)

          """,
      }

    expect run_on(
      "{roof_top}{moon}{second_top}{sold}\n{due}",
      "{roof_top}{moon}\n{sold}{second_top}{due}",
    ).stdout.ends_with("KITCHEN - NIGHT (1 speech of JO cut)\n")
  })
}

// A refusal exits with 2 and changes neither file, dry run or not. Returns its message.
fn refusal_of(issued: Str, draft: Str, options: Str = "") -> Text {
  outcome = run_on(issued, draft, options)
  expect outcome.exit_code == 2 and outcome.stdout == ""
  expect run_command("white draft {options} --dry-run") == outcome
  expect read_file("white") == issued and read_file("draft") == draft
  outcome.stderr
}

// This is revision 1 with no stars or summary.
fn clean_blue() -> Text { before_office(attic.at("2A")).replace("Morning", "Monday") }

fn blue() -> Text { revision.mark(margate, clean_blue()).text }

test "a scene that went out doesn't vanish because an old issued copy is named" with scenarios {
  with_tool(() => {
    cut = blue().cut_text(attic.heading).0 + blue()[blue().cut_text(office.heading).0.size..]
    message = refusal_of(margate, cut)
    expect message.contains("name its copy as ISSUED") and message.contains("add --again")
    expect run_on(blue(), cut)
      == CommandResult { stdout: "REVISION 2 SUMMARY\nOmitted 2A: INT. ATTIC - NIGHT\n" }
  })
}

test "a revision that hasn't gone out is marked over with --again" with scenarios {
  with_tool(() => {
    outcome = run_on(margate, blue().replace("twice", "once"), "--again")
    expect outcome.exit_code == 0 and outcome.stdout == """
      REVISION 1 SUMMARY
      Changed 1: INT. KITCHEN - MORNING (1 line starred)
      Changed 2: EXT. ROOF - NIGHT (1 line starred)
      Added 2A: INT. ATTIC - NIGHT (2 lines starred)

      """
  })
}

test "a summary that's empty or typed in still shows that the draft was marked" with scenarios {
  with_tool(() => {
    emptied = clean_blue() + "[[revmark: revision 1]]\n[[revmark: end 00000000]]\n"
    expect refusal_of(margate, emptied).contains("add --again")
    typed_in = blue().replace("Added", "Ask Bob. Added")
    expect refusal_of(margate, typed_in).contains("add --again")
    expect refusal_of(margate, typed_in, "--again").contains("has been typed in")
  })
}

test "swapped files don't spoil the locked copy" with scenarios {
  with_tool(() => {
    message = refusal_of(blue(), margate, each("", "--again"))
    expect message.contains("may be swapped") and message.contains("--clean")
  })
}

test "a draft that was written in a clean copy is marked with --clean" with scenarios {
  with_tool(() => {
    expect run_on(blue(), clean_blue().replace("singles", "tickets"), "--clean") == CommandResult {
      stdout: "REVISION 2 SUMMARY\nChanged 3: INT. TICKET OFFICE - DAY (1 line starred)\n",
    }
  })
}

type Need = nothing | again | clean | other_files

// What it takes to mark one revision against another. Revision 0 has no summary.
table needs(issued: Int, draft: Int) -> Need {
  0 | 0 => :nothing
  0 | 1 => :again
  1 | 0 => :clean
  1 | 1 => :nothing
  1 | 2 => :again
  2 | 0 => :clean
  2 | 2 => :nothing
  _ | _ => :other_files
}

test "each option lifts only its own refusal, and otherwise changes nothing" with scenarios {
  with_tool(() => {
    copies: List<Text> = [margate, blue(), revision.mark(blue(), blue()).text]
    (was, now) = (each(0..3), each(0..3))
    (issued, draft) = (copies[was], copies[now].replace("twice", "once"))
    for options in ["", "--again", "--clean", "--again --clean"] {
      is_allowed = match needs(was, now) {
        :nothing => true
        :again => options.contains("--again")
        :clean => options.contains("--clean")
        :other_files => false
      }

      if is_allowed {
        expect run_on(issued, draft, options).exit_code == 0
        expect read_file("draft") == revision.mark(issued, draft, again: true, clean: true).text
      } else {
        _ = refusal_of(issued, draft, options)
      }
    }
  })
}

test "a cut that was recorded by hand doesn't lose its number" with scenarios {
  with_tool(() => {
    issued = before_office(each("2A OMITTED", "SCENE 2A OMITTED", "OMITTED 2A") + "\n\n")
    draft = before_office(attic.plain())
    message = refusal_of(issued, draft, each("", "--again --clean"))
    expect message.contains("line 18 of the issued copy")
    expect message.contains("one .OMITTED #24# for each number") and message.contains("! in front")
    expect refusal_of(margate, issued).contains("line 18 of the draft")

    expect run_on(before_office(".OMITTED #2A#\n\n"), draft) == CommandResult {
      stdout: "REVISION 1 SUMMARY\nAdded 2B: INT. ATTIC - NIGHT (2 lines starred)\n",
    }
  })
}

test "a missing blank line doesn't hide a scene" with scenarios {
  with_tool(() => {
    options = each("", "--again --clean")
    draft = margate.replace("\nEXT. ROOF - NIGHT #2#", "EXT. ROOF - NIGHT")
    message = refusal_of(margate, draft, options)
    expect message.contains("line 11 of the draft")
      and message.contains("put a blank line above it")
    expect message.contains("join it to the line above if it's spoken")
    added = margate.replace("too soon\n", "too soon\n{attic.plain()}")
    expect refusal_of(margate, added, options).contains("line 17 of the draft")
  })
}

test "a heading that's spoken is read as before in the issued copy" with scenarios {
  with_tool(() => {
    issued = margate.replace("station.", "station.\nINT. BARN - DAY")
    expect refusal_of(issued, issued).contains("line 11 of the draft")
    expect run_on(issued, issued.replace("\nINT. BARN", " INT. BARN"))
      == CommandResult { stdout: "REVISION 1 SUMMARY\nNo changes.\n" }
  })
}

test "action and speech may look like a cut or a heading" with scenarios {
  with_tool(() => {
    alike = "!PAGE 12 OMITTED FROM THE LEDGER\n\nMARA\nPAGE 12 OMITTED?\n\n"
      + "JO\n(reading)\nINT. BARN - DAY\n\n"
    issued = margate.replace("EXT. ROOF", "{alike}EXT. ROOF")
    draft = issued.replace(office.heading, attic.plain() + office.heading)
    expect run_on(issued, draft, "--again --clean") == CommandResult {
      stdout: "REVISION 1 SUMMARY\nAdded 2A: INT. ATTIC - NIGHT (2 lines starred)\n",
    }
  })
}

test "each refusal comes before any question about a match" with scenarios {
  with_tool(() => {
    marked = revision.mark(margate, margate).text
    expect run_on(margate, rewritten).exit_code == 1
    (issued, draft, words) = each(
      (margate, marked.replace(margate, rewritten), "--again"),
      (marked, rewritten, "--clean"),
      (margate + "2A OMITTED\n", rewritten, "records a cut"),
      (margate, "{rewritten.trim()}\nINT. HALL\n", "looks like a heading"),
    )
    expect refusal_of(issued, draft).contains(words)
  })
}

// Returns the report, once it has checked that the schedule makes no other difference.
fn report_of(issued: Str, draft: Str, days: Str, options: Str = "") -> Text {
  without = run_on(issued, draft, options)
  marked = read_file("draft")
  write_file("days", days)
  preview = run_on(issued, draft, "{options} --schedule days -n")
  expect read_file("draft") == draft
  outcome = run_command("white draft {options} --schedule days")
  expect outcome == preview and outcome.exit_code == 0 and outcome.stderr == without.stderr
  expect read_file("draft") == marked and read_file("days") == days and read_file("white") == issued
  outcome.stdout.strip_prefix("{without.stdout}\nSCHEDULE\n") else panic("{outcome.stdout}")
}

test "each day is told of its own scenes, in the summary's order" with scenarios {
  with_tool(() => {
    expect report_of(margate, edited, "Mon 11 Jan: 1, 4\nTue 12 Jan: 3, 2\n") == """
      Tue 12 Jan:
        Changed 2: EXT. ROOF - NIGHT (1 line starred)
        Omitted 3: INT. TICKET OFFICE - DAY
        Cast dropped: PORTER
      On no day:
        Added 3A: INT. ATTIC - NIGHT (2 lines starred)

      """
  })
}

test "a new scene can be scheduled once it has its letter" with scenarios {
  with_tool(() => {
    days = " Wed 9:30 : 3a 2,2\r\n\r\nTravel:\r\nThu: 3\r\nFri: 1,2\r\n"
    expect report_of(margate, revision.mark(margate, edited).text, days, "--again") == """
      Wed 9:30:
        Changed 2: EXT. ROOF - NIGHT (1 line starred)
        Added 3A: INT. ATTIC - NIGHT (2 lines starred)
        Cast added: MRS. ASH
      Thu:
        Omitted 3: INT. TICKET OFFICE - DAY
        Nothing left to shoot.
        Cast dropped: PORTER
      Fri:
        Changed 2: EXT. ROOF - NIGHT (1 line starred)

      """
  })
}

test "a day is told of earlier cuts and of moves, but not of answers" with scenarios {
  with_tool(() => {
    issued = margate.replace("INT. TICKET", ".OMITTED #2A#\n\nINT. TICKET") + ".OMITTED #5#\n\n"
    draft = platform.at("4") + issued.replace(platform.at("4"), "")
    expect report_of(issued, draft, "Mon: 5, 2a\nTue: 2A, 4\n", "--match 1=4") == """
      Mon:
        Already omitted: 5, 2A
        Nothing left to shoot.
      Tue:
        Moved 4: EXT. PLATFORM TWO - DAY
        Already omitted: 2A

      """
  })
}

test "a revision may affect no day" with scenarios {
  with_tool(() => {
    draft = margate.replace("Morning", "Monday").replace("\nand nobody", " and\nnobody")
    expect report_of("Black.\n\n{margate}", "Black. A whistle.\n\n{draft}", "Mon: 1, 3, 4\n") == """
      No day is affected.
      On no day:
        Changed before the first scene (action changed)
        Changed 2: EXT. ROOF - NIGHT (1 line starred)

      """
    expect report_of(margate, margate, each("", "Mon: 1\n")) == "No day is affected.\n"
  })
}

test "a day's cast is compared over all of its scenes" with scenarios {
  with_tool(() => {
    issued = margate.replace("returns.\n", "returns.\n\nMARA (V.O.)\nI never had the fare.\n")
    draft = issued
      .replace("JO\nThey're all at the station.\n\n", "")
      .replace("too soon\n", "too soon\n\n@Sandy & MARA AND McKay ^\n~Mind the slates\n")
      .replace("PORTER", "PORTER (V.O.)")
      .replace("MARA (V.O.)", "MARA (O.S.)")
    expect report_of(issued, draft, "One: 1\nTwo: 1 2\nThree: 3\n") == """
      One:
        Changed 1: INT. KITCHEN - MORNING (1 speech of JO cut)
        Cast dropped: JO
      Two:
        Changed 1: INT. KITCHEN - MORNING (1 speech of JO cut)
        Changed 2: EXT. ROOF - NIGHT (2 lines starred)
        Cast added: MCKAY, SANDY
      Three:
        Changed 3: INT. TICKET OFFICE - DAY (2 lines starred)
        Cast added: MARA
        Cast dropped: PORTER

      """
  })
}

test "somebody who speaks elsewhere is in a scene whose action names them" with scenarios {
  with_tool(() => {
    issued = margate + attic.at("5")
    draft = issued
      .replace("JO\nThey're all at the station.\n\n", "")
      .replace("everywhere.", "everywhere. Jo's asleep.")
      .replace("high.", "high. Joan, a porter and Mrs.\nAsh lead a HORSE past. [[Mara too?]]")
    expect report_of(issued, draft, "One: 1\nTwo: 4\nThree: 5\n") == """
      One:
        Changed 1: INT. KITCHEN - MORNING (1 speech of JO cut; action changed)
      Two:
        Changed 4: EXT. PLATFORM TWO - DAY (action changed)
        Cast added: MRS. ASH

      """
  })
}

test "a part whose name begins with a digit isn't dropped from a day that needs it" with scenarios {
  with_tool(() => {
    swept = margate.replace("high.", "high. The 2nd Sailor sweeps.")
    issued = swept.replace("returns.\n", "returns.\n\n2ND SAILOR\nQuite so.\n")
    draft = swept.replace("everywhere.", "everywhere. The 2ND SAILOR eats toast.")
    expect report_of(issued, draft, "Mon: 1, 2\nTue: 3, 4\n") == """
      Mon:
        Changed 1: INT. KITCHEN - MORNING (action changed)
        Cast added: 2ND SAILOR
      Tue:
        Changed 3: INT. TICKET OFFICE - DAY (1 speech of 2ND SAILOR cut)

      """
  })
}

test "names are sorted by code point" with scenarios {
  with_tool(() => {
    draft = margate.replace("returns.\n", "returns.\n\n@Émile, Zoe, Al, 2nd Porter\nOh.\n")
    expect report_of(margate, draft, "Mon: 3").ends_with("added: 2ND PORTER, AL, ZOE, ÉMILE\n")
  })
}

test "a schedule that can't be read is refused before any question" with scenarios {
  with_tool(() => {
    expect refusal_of(margate, relocated, "--schedule days").contains("days: no such file")
    write_file("days", [0xff, 0xfe])
    expect refusal_of(margate, relocated, "--schedule days").contains("UTF-8")
    for days in ["Mon: 1\nMon: 2\n", "Mon: 1\nTue 2\n", "Mon: 1\n: 2\n"] {
      write_file("days", days)
      expect refusal_of(margate, relocated, "--schedule days").contains("line 2 of the schedule")
      expect read_file("days") == days
    }
  })
}

test "a number that's on no scene is refused after the questions" with scenarios {
  with_tool(() => {
    write_file("days", "Mon 11 Jan: 1\nTue 12 Jan: 2-4\n")
    expect refusal_of(margate, edited, "--schedule days")
      == "revmark: line 2 of the schedule has \"2-4\", which is on no scene or omitted notice\n"

    write_file("days", "Mon: 2a\n")
    expect run_on(margate, relocated, "--schedule days").exit_code == 1
    expect refusal_of(margate, relocated, "--schedule days --match 12=2").contains("\"2a\"")
    expect run_command("white draft --schedule days --match 12=new").exit_code == 0
  })
}

test "a schedule isn't marked because it's also named as the draft" with scenarios {
  with_tool(() => {
    expect refusal_of("INT. HALL: 1 #1#\n", "INT. HALL: 1\n", "--schedule ./draft")
      == "revmark: the schedule and the draft are the same file\n"
  })
}

// The attic's heading is on line 18.
const one_added = before_office(attic.plain())

// Their headings are on lines 18, 22 and 27.
const three_added = before_office(unnumbered([pier, attic, ballroom]))

fn attic_summary(number: Str) -> Text {
  "REVISION 1 SUMMARY\nAdded {number}: INT. ATTIC - NIGHT (2 lines starred)\n"
    + "Confirmed by hand {number}: INT. ATTIC - NIGHT\n"
}

// Returns the numbers that a run calls added.
fn added_by(outcome: CommandResult) -> Text {
  expect outcome.exit_code == 0
  outcome.stdout.split_text("\nAdded ")[1..].map(rest => rest.cut(':').0).join(" ")
}

test "a new scene gets the number that it has on the schedule" with scenarios {
  with_tool(() => {
    expect run_on(margate, one_added, "--number 18=2c")
      == CommandResult { stdout: attic_summary("2C") }
    expect read_file("draft") is some(text) and text.lines()[17] == "INT. ATTIC - NIGHT #2C#"
    expect report_of(margate, one_added, "Mon: 1, 4\nTue: 2, 2C\n", "--number 18=2c") == """
      Tue:
        Added 2C: INT. ATTIC - NIGHT (2 lines starred)
        Cast added: MRS. ASH

      """
  })
}

test "a chosen number is kept until another is chosen" with scenarios {
  with_tool(() => {
    expect run_on(margate, one_added, "--number 18=2c").exit_code == 0
    for (options, number) in [
      ("", "2C"),
      ("--match 18=new", "2C"),
      ("--number 18=2C", "2C"),
      ("--number 18=101", "101"),
      ("", "101"),
    ] {
      outcome = run_command("white draft --again {options}")
      expect outcome.exit_code == 0 and outcome.stdout == attic_summary(number)
    }
  })
}

test "other new scenes are lettered around the chosen ones" with scenarios {
  with_tool(() => {
    expect run_on(margate, three_added, "--number 22=2C") == CommandResult {
      stdout: """
        REVISION 1 SUMMARY
        Added A2C: EXT. PIER - DAY
        Added 2C: INT. ATTIC - NIGHT (2 lines starred)
        Added 2D: INT. BALLROOM - EVENING (3 lines starred)
        Confirmed by hand 2C: INT. ATTIC - NIGHT

        """,
    }

    expect added_by(run_on(margate, three_added, "--number 22=101")) == "2A 101 101A"
    expect added_by(run_on(margate, three_added, "--number 27=2F --number 18=2C")) == "2C A2F 2F"
  })
}

test "a number that's chosen out of order is passed over, even where it's typed" with scenarios {
  with_tool(() => {
    draft = before_office(each(pier.plain(), pier.at("2A")))
      .replace(roof.heading, attic.plain() + roof.heading)
    expect run_on(margate, draft, "--number 12=2A -n") == CommandResult {
      stdout: """
        REVISION 1 SUMMARY
        Added 2A: INT. ATTIC - NIGHT (2 lines starred)
        Added 2B: EXT. PIER - DAY
        Confirmed by hand 2A: INT. ATTIC - NIGHT

        """,
    }
  })
}

test "choosing a number calls a scene new, just as --match does" with scenarios {
  with_tool(() => {
    draft = each(margate, relocated)
    answered = run_on(margate, draft, "--match 12=new")
    marked = read_file("draft")
    expect added_by(answered) == "2A"
    expect run_on(margate, draft, "--number 12=2A") == answered and read_file("draft") == marked
    expect run_command("white draft --again").exit_code == 0 and read_file("draft") == marked
  })
}

table BadNumbers | arguments: Str                  | message: Str {
  malformed      | "--number 18=2-4"               | "has to be like 120=24C"
  negative       | "--number -1=2C"                | "has to be like 120=24C"
  no_heading     | "--number 19=2C"                | "no scene heading on that line"
  on_notice      | "--number 36=2C"                | "no scene heading on that line"
  matched        | "--number 18=2C --match 18=new" | "also has a --match"
  line_twice     | "--number 18=2C --number 18=2C" | "has another --number"
  number_twice   | "--number 18=2C --number 12=2c" | "also chosen for another line"
  kept           | "--number 18=4"                 | "was issued"
  typed_notice   | "--number 18=9"                 | "line 36 of the draft keeps that number"
}

test "a wrong --number is refused by name" with scenarios {
  with_tool(() => {
    for options in BadNumbers.all {
      message = refusal_of(margate, one_added + ".OMITTED #9#\n", options.arguments)
      expect message.lines()[0].contains("--number") and message.contains(options.message)
    }
  })
}

test "a cut scene's number can't be chosen" with scenarios {
  with_tool(() => {
    (issued, draft, choice) = each(
      (margate, edited, "18=3"),
      (margate, margate, "18=3"),
      (margate + ".OMITTED #5a#\n", one_added + ".OMITTED #5a#\n", "18=5A"),
      (margate + ".OMITTED #5#\n", one_added, "18=5"),
      (margate, relocated, "18=2"),
    )
    expect refusal_of(issued, draft, "--number {choice}")
      == "revmark: --number {choice}: that number was issued, so no new scene can have it, even after a cut\n"
  })
}

test "an earlier run's number can be chosen only if its scene doesn't keep it" with scenarios {
  with_tool(() => {
    marked = revision.mark(margate, three_added).text
    expect refusal_of(margate, marked, "--again --number 18=2C")
      == "revmark: --number 18=2C: line 27 of the draft keeps that number\n"
    expect refusal_of(margate, marked, "--again --number 27=2A").contains("line 18 of the draft")

    traded = run_on(margate, marked, "--again --number 18=2C --number 27=2A")
    expect added_by(traded) == "2C 2B 2A"
    deleted = marked.replace(pier.at("2A"), "")
    expect added_by(run_on(margate, deleted, "--again --number 18=2A")) == "2A 2C"
    cut = marked.replace(office.at("3"), "")
    expect added_by(run_on(margate, cut, "--again --match 27=3 --number 22=2C")) == "2A 2C"

    copied = marked.replace("#2C#", "#2A#")
    expect added_by(run_on(margate, copied, "--again --number 18=2A")) == "2A 2B 2D"
    expect refusal_of(margate, copied, "--again --number 27=2A").contains("line 18 of the draft")
  })
}

// A question exits with 1 and leaves the draft alone. Returns the answers that are offered.
fn offered(issued: Str, draft: Str, options: Str = "") -> Text {
  outcome = run_on(issued, draft, options)
  expect outcome.exit_code == 1 and outcome.stdout == "" and read_file("draft") == draft
  outcome.stderr.split_text("\n  --match ")[1..].map(rest => rest.cut(' ').0).join(" ")
}

test "a scene that's pasted with its number is raised, and so is the original" with scenarios {
  with_tool(() => {
    draft = margate.replace("Morning", "Monday") + roof.at("2")
    expect offered(margate, draft) == "12=2 12=new 31=2 31=new"
    for answer in ["--match 12=2", "--match 31=new", "--number 31=4A"] {
      expect added_by(run_on(margate, draft, answer)) == "4A"
    }

    expect added_by(run_on(margate, draft, "--match 31=2")) == "1A"
  })
}

const roof_by_day = Sample { ..roof, heading: "EXT. ROOF - DAY" }
const burglary = Sample { ..roof_by_day, body: "A burglar prises up the skylight." }

test "an earlier answer doesn't go to another scene" with scenarios {
  with_tool(() => {
    rest = [office, platform, pier]
    issued = numbered([breakfast, roof] + rest)
    expect run_on(
      issued,
      issued.replace(roof.heading, roof_by_day.heading),
      "--match 12=2",
    ).exit_code == 0
    marked = read_file("draft") else panic("the draft is there")
    draft = each(
      numbered([breakfast, burglary, roof_by_day] + rest) + marked.split_text(pier.body)[1],
      marked.replace(roof_by_day.at("2"), burglary.at("2") + roof.plain()),
    )
    expect offered(issued, draft, "--again") == "12=2 12=new 16=2 16=new"
    expect added_by(run_on(issued, draft, "--again --match 16=2")) == "1A"
    for answer in ["--match 16=new", "--number 16=2A", "--match 12=2"] {
      outcome = run_on(issued, draft, "--again {answer}")
      expect added_by(outcome) == "2A" and outcome.stdout.contains("Confirmed by hand 2: ")
    }

    // Now that the other scene is listed as added, the answer stands through further edits.
    settled = read_file("draft") else panic("the draft is there")
    expect added_by(run_on(issued, settled.replace("twice", "once"), "--again")) == "2A"
  })
}

test "a copied heading doesn't take a new scene's number" with scenarios {
  with_tool(() => {
    expect run_on(margate, one_added, "--number 18=2C").exit_code == 0
    marked = read_file("draft") else panic("the draft is there")
    overtyped = marked.replace("{attic.heading} #", "{pier.at("2C")}{attic.heading} #")
    expect run_on(margate, overtyped, "--again").stdout
      == attic_summary("2C").replace("Added", "Added A2C: EXT. PIER - DAY\nAdded")

    copied = overtyped.replace(pier.heading, attic.heading)
    expect refusal_of(margate, copied, "--again")
      == "revmark: lines 18 and 22 of the draft are new scenes with the number 2C; leave the number on only one, or choose with --number\n"
    for choice in ["22=2C", "18=2A"] {
      outcome = run_on(margate, copied, "--again --number {choice}")
      expect outcome.stdout.ends_with("Confirmed by hand 2C: INT. ATTIC - NIGHT\n")
      expect added_by(outcome).ends_with(" 2C") and not outcome.stdout.contains("by hand A2C")
    }
  })
}

test "a heading or a lyric that's indented by a Unicode space isn't missed" with scenarios {
  with_tool(() => {
    space = each("\u{a0}", "\u{3000}")
    draft = before_office("{space}~Pack up the teapot\n\n{space}{pier.plain()}")
    expect run_on(margate, draft).stdout
      == "REVISION 1 SUMMARY\nChanged 2: EXT. ROOF - NIGHT (1 line starred)\nAdded 2A: EXT. PIER - DAY\n"
    expect starred_lines() == ["{space}~Pack up the teapot"]
    expect read_file("draft") is some(text) and text.contains("\n{space}{pier.at("2A")}")
  })
}

test "a cut last scene's notice goes above THE END, and the scene above is unchanged"
    with scenarios {
  with_tool(() => {
    ending = "FADE OUT.\n\n> THE END <\n"
    standing = margate.replace(platform.at("4"), "")
    expect report_of(margate + ending, standing + ending, "Mon: 3\nTue: 4\n") == """
      Tue:
        Omitted 4: EXT. PLATFORM TWO - DAY
        Nothing left to shoot.
        Cast dropped: COMPANY

      """
    expect read_file("draft") is some(text)
      and text.starts_with("{standing}.OMITTED #4#\n\n{ending}")
    expect run_on(margate + ending, margate + pier.plain() + ending).stdout
      == "REVISION 1 SUMMARY\nAdded 4A: EXT. PIER - DAY\n"
  })
}

test "a draft with no numbers gets them back, through a move and two new scenes" with scenarios {
  with_tool(() => {
    draft = unnumbered([pier, breakfast, office, platform, roof, attic])
    expect run_on(margate, draft, "--label 'Blue, 7 January'") == CommandResult {
      stdout: """
        REVISION 1 SUMMARY: Blue, 7 January
        Added A1: EXT. PIER - DAY
        Moved 2: EXT. ROOF - NIGHT
        Added 2A: INT. ATTIC - NIGHT (2 lines starred)

        """,
    }
  })
}

test "a draft that was renumbered gets its issued numbers back" with scenarios {
  with_tool(() => {
    expect run_on(margate, numbered([breakfast, attic, roof, office, platform])) == CommandResult {
      stdout: "REVISION 1 SUMMARY\nAdded 1A: INT. ATTIC - NIGHT (2 lines starred)\n",
    }
  })
}

test "a reprise of an edited song is lettered, and a second run says the same" with scenarios {
  with_tool(() => {
    first = run_on(margate, margate.replace("Morning", "Monday") + roof.plain())
    expect first == CommandResult {
      stdout: """
        REVISION 1 SUMMARY
        Changed 2: EXT. ROOF - NIGHT (1 line starred)
        Added 4A: EXT. ROOF - NIGHT (3 lines starred)

        """,
    }

    second = run_command("white draft --again")
    expect second.exit_code == 0 and second.stdout == first.stdout
    expect second.stderr.contains("had already been marked as this revision")
  })
}

test "an answer and a letter are recalled from a summary that was rewrapped" with scenarios {
  with_tool(() => {
    retimed = one_added.replace("ROOF - NIGHT #2#", "ROOF - DAWN")
    expect run_on(margate, retimed, "--match 12=2").exit_code == 0
    marked = read_file("draft") else panic("the draft is there")
    draft = marked
      .replace("{attic.heading} #", "{pier.plain()}{attic.heading} #")
      .replace("\nAdded ", " Added\n")
      .replace("by hand", "by\nhand")
    outcome = run_on(margate, draft, "--again")
    expect outcome.exit_code == 0 and outcome.stdout == """
      REVISION 1 SUMMARY
      Changed 2: EXT. ROOF - DAWN (was EXT. ROOF - NIGHT)
      Added A2A: EXT. PIER - DAY
      Added 2A: INT. ATTIC - NIGHT (2 lines starred)
      Confirmed by hand 2: EXT. ROOF - DAWN

      """
  })
}

test "a lettered heading that's copied with its number is refused" with scenarios {
  with_tool(() => {
    heading = "{attic.heading} #2A#"
    copied = revision.mark(margate, one_added).text
      .replace(heading, "{heading}\n\nA mouse crosses the beams.\n\n{heading}")
    expect refusal_of(margate, copied, "--again").contains("only one")
  })
}

test "a scene that becomes the last keeps its FADE OUT, and gains no cast" with scenarios {
  with_tool(() => {
    ending = "FADE OUT.\n\n> Mara will return <\n"
    issued = margate.replace(platform.heading, "FADE OUT.\n\n{platform.heading}") + ending
    draft = margate.replace(platform.at("4"), ending)
    expect report_of(issued, draft, "Tue: 3\nWed: 4\n") == """
      Wed:
        Omitted 4: EXT. PLATFORM TWO - DAY
        Nothing left to shoot.
        Cast dropped: COMPANY

      """
  })
}

test "a scene in the boneyard is cut, and a note, a wrap or CR LF is no change" with scenarios {
  with_tool(() => {
    draft = margate
      .replace("\nand nobody", " and\nnobody")
      .replace("station.", "station[[or the pier?]].")
      .replace(office.at("3"), "/*\n{office.at("3")}*/\n\n")
      .replace("can't", "can")
    expect run_on(margate, draft.replace("\n", "\r\n")) == CommandResult {
      stdout: """
        REVISION 1 SUMMARY
        Omitted 3: INT. TICKET OFFICE - DAY
        Changed 4: EXT. PLATFORM TWO - DAY (1 line starred)

        """,
    }
  })
}
