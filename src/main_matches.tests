// Runs the whole command on drafts whose scenes have to be matched, or asked about.
import server/scenarios { CommandResult, read_file, run_command, write_file }
import ./main { added_by, run_on, with_tool }
import ./samples {
  Sample, attic, before_office, breakfast, edited, margate, numbered, office, one_added, pier,
  platform, rewritten, roof, unnumbered,
}

test "a draft with no numbers gets them back, through a move and two new scenes" with scenarios {
  with_tool(() => {
    draft = unnumbered([pier, breakfast, office, platform, roof, attic])
    expect run_on(margate, draft, "--label 'Blue, 7 January'") == CommandResult {
      stdout: """
        REVISION 1 SUMMARY: Blue, 7 January
        Added A1: EXT. PIER - DAY
        Moved 2: EXT. ROOF - NIGHT
        Added 2A: INT. ATTIC - NIGHT (2 lines starred)

        """,
    }
  })
}

test "a draft that was renumbered gets its issued numbers back" with scenarios {
  with_tool(() => {
    expect run_on(margate, numbered([breakfast, attic, roof, office, platform])) == CommandResult {
      stdout: "REVISION 1 SUMMARY\nAdded 1A: INT. ATTIC - NIGHT (2 lines starred)\n",
    }
  })
}

test "a reprise of an edited song is lettered, and a second run says the same" with scenarios {
  with_tool(() => {
    first = run_on(margate, margate.replace("Morning", "Monday") + roof.plain())
    expect first == CommandResult {
      stdout: """
        REVISION 1 SUMMARY
        Changed 2: EXT. ROOF - NIGHT (1 line starred)
        Added 4A: EXT. ROOF - NIGHT (3 lines starred)

        """,
    }

    second = run_command("white draft --again")
    expect second.exit_code == 0 and second.stdout == first.stdout
    expect second.stderr.contains("had already been marked as this revision")
  })
}

test "an uncertain match is raised, and nothing is written until it's answered" with scenarios {
  with_tool(() => {
    write_file("draft", rewritten)
    expect run_command("white draft") == CommandResult {
      exit_code: 1,
      stderr: """
        revmark: 1 scene is uncertain, so nothing was written.

        Line 12: EXT. ROOF - NIGHT #2#
          --match 12=2    if it's EXT. ROOF - NIGHT (40% alike)
          --match 12=new  if it's a new scene

        Run the same command again, adding one --match for each.

        """,
    }

    expect read_file("draft") == rewritten

    (answer, number) = each(("2", "2"), ("new", "2A"))
    expect run_command("white draft --match 12={answer}").stdout
      .ends_with("Confirmed by hand {number}: {roof.heading}\n")
    marked = read_file("draft")
    expect marked is some(text) and text.contains("{roof.heading} #{number}#")
    expect run_command("white draft --again").exit_code == 0 and read_file("draft") == marked
  })
}

table BadOptions | arguments: Str                | message: Str {
  malformed      | "--match 12="                 | "has to be like 120=24"
  no_heading     | "--match 2=1"                 | "no scene heading on that line"
  no_scene       | "--match 12=9"                | "no such scene"
  omitted        | "--match 12=5"                | "omitted in an earlier issue"
  line_twice     | "--match 12=2 --match 12=new" | "already has an answer"
  number_twice   | "--match 1=2 --match 12=2"    | "another line has been given that number"
  fence          | "--label '[[revmark: end '"   | "has to be one line"
}

test "a wrong answer or label is refused" with scenarios {
  with_tool(() => {
    write_file("white", margate + ".OMITTED #5#\n")
    for options in BadOptions.all {
      outcome = run_command("white draft {options.arguments}")
      expect outcome.exit_code == 2 and outcome.stderr.contains(options.message)
    }

    expect read_file("draft") == edited
  })
}

test "a scene under a new heading is raised, unless it has its number" with scenarios {
  with_tool(() => {
    issued = before_office(pier.at("2A"))
    replaced = margate + "EXT. CEMETERY - NIGHT\n\n{pier.body}\n"
    retimed = issued.replace("ROOF - NIGHT #2#", "ROOF - DAWN")
    for (draft, choice) in [(replaced, "31=2A"), (retimed, "12=2")] {
      raised = run_on(issued, draft)
      expect raised.exit_code == 1 and raised.stdout == "" and raised.stderr.contains(choice)
      expect read_file("draft") == draft
    }

    expect run_on(issued, replaced, "--match 31=new") == CommandResult {
      stdout: """
        REVISION 1 SUMMARY
        Omitted 2A: EXT. PIER - DAY
        Added 4A: EXT. CEMETERY - NIGHT
        Confirmed by hand 4A: EXT. CEMETERY - NIGHT

        """,
    }

    expected = before_office(".OMITTED #2A#\n\n") + "EXT. CEMETERY - NIGHT #4A#\n"
    expect read_file("draft") is some(marked) and marked.starts_with(expected)
    expect run_on(issued, issued.replace("PIER", "STATION")) == CommandResult {
      stdout: "REVISION 1 SUMMARY\nChanged 2A: EXT. STATION - DAY (was EXT. PIER - DAY)\n",
    }
  })
}

// A question exits with 1 and leaves the draft alone. Returns the answers that are offered.
fn offered(issued: Str, draft: Str, options: Str = "") -> Text {
  outcome = run_on(issued, draft, options)
  expect outcome.exit_code == 1 and outcome.stdout == "" and read_file("draft") == draft
  outcome.stderr.split_text("\n  --match ")[1..].map(rest => rest.cut(' ').0).join(" ")
}

test "a scene that's pasted with its number is raised, and so is the original" with scenarios {
  with_tool(() => {
    draft = margate.replace("Morning", "Monday") + roof.at("2")
    expect offered(margate, draft) == "12=2 12=new 31=2 31=new"
    for answer in ["--match 12=2", "--match 31=new", "--number 31=4A"] {
      expect added_by(run_on(margate, draft, answer)) == "4A"
    }

    expect added_by(run_on(margate, draft, "--match 31=2")) == "1A"
  })
}

const roof_by_day = Sample { ..roof, heading: "EXT. ROOF - DAY" }
const burglary = Sample { ..roof_by_day, body: "A burglar prises up the skylight." }

test "an earlier answer doesn't go to another scene" with scenarios {
  with_tool(() => {
    rest = [office, platform, pier]
    issued = numbered([breakfast, roof] + rest)
    expect run_on(
      issued,
      issued.replace(roof.heading, roof_by_day.heading),
      "--match 12=2",
    ).exit_code == 0
    marked = read_file("draft") else panic("the draft is there")
    draft = each(
      numbered([breakfast, burglary, roof_by_day] + rest) + marked.split_text(pier.body)[1],
      marked.replace(roof_by_day.at("2"), burglary.at("2") + roof.plain()),
    )
    expect offered(issued, draft, "--again") == "12=2 12=new 16=2 16=new"
    expect added_by(run_on(issued, draft, "--again --match 16=2")) == "1A"
    for answer in ["--match 16=new", "--number 16=2A", "--match 12=2"] {
      outcome = run_on(issued, draft, "--again {answer}")
      expect added_by(outcome) == "2A" and outcome.stdout.contains("Confirmed by hand 2: ")
    }

    // Now that the other scene is listed as added, the answer stands through further edits.
    settled = read_file("draft") else panic("the draft is there")
    expect added_by(run_on(issued, settled.replace("twice", "once"), "--again")) == "2A"
  })
}

test "an answer and a letter are recalled from a summary that was rewrapped" with scenarios {
  with_tool(() => {
    retimed = one_added.replace("ROOF - NIGHT #2#", "ROOF - DAWN")
    expect run_on(margate, retimed, "--match 12=2").exit_code == 0
    marked = read_file("draft") else panic("the draft is there")
    draft = marked
      .replace("{attic.heading} #", "{pier.plain()}{attic.heading} #")
      .replace("\nAdded ", " Added\n")
      .replace("by hand", "by\nhand")
    outcome = run_on(margate, draft, "--again")
    expect outcome.exit_code == 0 and outcome.stdout == """
      REVISION 1 SUMMARY
      Changed 2: EXT. ROOF - DAWN (was EXT. ROOF - NIGHT)
      Added A2A: EXT. PIER - DAY
      Added 2A: INT. ATTIC - NIGHT (2 lines starred)
      Confirmed by hand 2: EXT. ROOF - DAWN

      """
  })
}
