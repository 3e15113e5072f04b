// Runs the whole command with --number, and on new scenes that share a number.
import server/scenarios { CommandResult, read_file, run_command }
import ./main { added_by, refused_run, report_of, run_on, with_tool }
import ./revision
import ./samples {
  attic, ballroom, before_office, edited, margate, office, one_added, pier, relocated, roof,
  unnumbered,
}

// Their headings are on lines 18, 22 and 27.
const three_added = before_office(unnumbered([pier, attic, ballroom]))

fn attic_summary(number: Str) -> Text {
  "REVISION 1 SUMMARY\nAdded {number}: INT. ATTIC - NIGHT (2 lines starred)\n"
    + "Confirmed by hand {number}: INT. ATTIC - NIGHT\n"
}

test "a new scene gets the number that it has on the schedule" with scenarios {
  with_tool(() => {
    expect run_on(margate, one_added, "--number 18=2c")
      == CommandResult { stdout: attic_summary("2C") }
    expect read_file("draft") is some(text) and text.lines()[17] == "INT. ATTIC - NIGHT #2C#"
    expect report_of(margate, one_added, "Mon: 1, 4\nTue: 2, 2C\n", "--number 18=2c") == """
      Tue:
        Added 2C: INT. ATTIC - NIGHT (2 lines starred)
        Cast added: MRS. ASH

      """
  })
}

test "a chosen number is kept until another is chosen" with scenarios {
  with_tool(() => {
    expect run_on(margate, one_added, "--number 18=2c").exit_code == 0
    for (options, number) in [
      ("", "2C"),
      ("--match 18=new", "2C"),
      ("--number 18=2C", "2C"),
      ("--number 18=101", "101"),
      ("", "101"),
    ] {
      outcome = run_command("white draft --again {options}")
      expect outcome.exit_code == 0 and outcome.stdout == attic_summary(number)
    }
  })
}

test "other new scenes are lettered around the chosen ones" with scenarios {
  with_tool(() => {
    expect run_on(margate, three_added, "--number 22=2C") == CommandResult {
      stdout: """
        REVISION 1 SUMMARY
        Added A2C: EXT. PIER - DAY
        Added 2C: INT. ATTIC - NIGHT (2 lines starred)
        Added 2D: INT. BALLROOM - EVENING (3 lines starred)
        Confirmed by hand 2C: INT. ATTIC - NIGHT

        """,
    }

    expect added_by(run_on(margate, three_added, "--number 22=101")) == "2A 101 101A"
    expect added_by(run_on(margate, three_added, "--number 27=2F --number 18=2C")) == "2C A2F 2F"
  })
}

test "a number that's chosen out of order is passed over, even where it's typed" with scenarios {
  with_tool(() => {
    draft = before_office(each(pier.plain(), pier.at("2A")))
      .replace(roof.heading, attic.plain() + roof.heading)
    expect run_on(margate, draft, "--number 12=2A -n") == CommandResult {
      stdout: """
        REVISION 1 SUMMARY
        Added 2A: INT. ATTIC - NIGHT (2 lines starred)
        Added 2B: EXT. PIER - DAY
        Confirmed by hand 2A: INT. ATTIC - NIGHT

        """,
    }
  })
}

test "choosing a number calls a scene new, just as --match does" with scenarios {
  with_tool(() => {
    draft = each(margate, relocated)
    answered = run_on(margate, draft, "--match 12=new")
    marked = read_file("draft")
    expect added_by(answered) == "2A"
    expect run_on(margate, draft, "--number 12=2A") == answered and read_file("draft") == marked
    expect run_command("white draft --again").exit_code == 0 and read_file("draft") == marked
  })
}

table BadNumbers | arguments: Str                  | message: Str {
  malformed      | "--number 18=2-4"               | "has to be like 120=24C"
  negative       | "--number -1=2C"                | "has to be like 120=24C"
  no_heading     | "--number 19=2C"                | "no scene heading on that line"
  on_notice      | "--number 36=2C"                | "no scene heading on that line"
  matched        | "--number 18=2C --match 18=new" | "also has a --match"
  line_twice     | "--number 18=2C --number 18=2C" | "has another --number"
  number_twice   | "--number 18=2C --number 12=2c" | "also chosen for another line"
  kept           | "--number 18=4"                 | "was issued"
  typed_notice   | "--number 18=9"                 | "line 36 of the draft keeps that number"
}

test "a wrong --number is refused by name" with scenarios {
  with_tool(() => {
    for options in BadNumbers.all {
      message = refused_run(margate, one_added + ".OMITTED #9#\n", options.arguments)
      expect message.lines()[0].contains("--number") and message.contains(options.message)
    }
  })
}

test "a cut scene's number can't be chosen" with scenarios {
  with_tool(() => {
    (issued, draft, choice) = each(
      (margate, edited, "18=3"),
      (margate, margate, "18=3"),
      (margate + ".OMITTED #5a#\n", one_added + ".OMITTED #5a#\n", "18=5A"),
      (margate + ".OMITTED #5#\n", one_added, "18=5"),
      (margate, relocated, "18=2"),
    )
    expect refused_run(issued, draft, "--number {choice}")
      == "revmark: --number {choice}: that number was issued, so no new scene can have it, even after a cut\n"
  })
}

test "an earlier run's number can be chosen only if its scene doesn't keep it" with scenarios {
  with_tool(() => {
    marked = revision.mark(margate, three_added).text
    expect refused_run(margate, marked, "--again --number 18=2C")
      == "revmark: --number 18=2C: line 27 of the draft keeps that number\n"
    expect refused_run(margate, marked, "--again --number 27=2A").contains("line 18 of the draft")

    traded = run_on(margate, marked, "--again --number 18=2C --number 27=2A")
    expect added_by(traded) == "2C 2B 2A"
    deleted = marked.replace(pier.at("2A"), "")
    expect added_by(run_on(margate, deleted, "--again --number 18=2A")) == "2A 2C"
    cut = marked.replace(office.at("3"), "")
    expect added_by(run_on(margate, cut, "--again --match 27=3 --number 22=2C")) == "2A 2C"

    copied = marked.replace("#2C#", "#2A#")
    expect added_by(run_on(margate, copied, "--again --number 18=2A")) == "2A 2B 2D"
    expect refused_run(margate, copied, "--again --number 27=2A").contains("line 18 of the draft")
  })
}

test "a copied heading doesn't take a new scene's number" with scenarios {
  with_tool(() => {
    expect run_on(margate, one_added, "--number 18=2C").exit_code == 0
    marked = read_file("draft") else panic("the draft is there")
    overtyped = marked.replace("{attic.heading} #", "{pier.at("2C")}{attic.heading} #")
    expect run_on(margate, overtyped, "--again").stdout
      == attic_summary("2C").replace("Added", "Added A2C: EXT. PIER - DAY\nAdded")

    copied = overtyped.replace(pier.heading, attic.heading)
    expect refused_run(margate, copied, "--again")
      == "revmark: lines 18 and 22 of the draft are new scenes with the number 2C; leave the number on only one, or choose with --number\n"
    for choice in ["22=2C", "18=2A"] {
      outcome = run_on(margate, copied, "--again --number {choice}")
      expect outcome.stdout.ends_with("Confirmed by hand 2C: INT. ATTIC - NIGHT\n")
      expect added_by(outcome).ends_with(" 2C") and not outcome.stdout.contains("by hand A2C")
    }
  })
}

test "a lettered heading that's copied with its number is refused" with scenarios {
  with_tool(() => {
    heading = "{attic.heading} #2A#"
    copied = revision.mark(margate, one_added).text
      .replace(heading, "{heading}\n\nA mouse crosses the beams.\n\n{heading}")
    expect refused_run(margate, copied, "--again").contains("only one")
  })
}
