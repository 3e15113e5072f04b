// Runs the whole command with --schedule.
import server/scenarios { read_file, run_command, write_file }
import ./main { refused_run, report_of, run_on, with_tool }
import ./revision
import ./samples { attic, edited, margate, pier, platform, relocated }

test "each day is told of its own scenes, in the summary's order" with scenarios {
  with_tool(() => {
    expect report_of(margate, edited, "Mon 11 Jan: 1, 4\nTue 12 Jan: 3, 2\n") == """
      Tue 12 Jan:
        Changed 2: EXT. ROOF - NIGHT (1 line starred)
        Omitted 3: INT. TICKET OFFICE - DAY
        Cast dropped: PORTER
      On no day:
        Added 3A: INT. ATTIC - NIGHT (2 lines starred)

      """
  })
}

test "a new scene can be scheduled once it has its letter" with scenarios {
  with_tool(() => {
    days = " Wed 9:30 : 3a 2,2\r\n\r\nTravel:\r\nThu: 3\r\nFri: 1,2\r\n"
    expect report_of(margate, revision.mark(margate, edited).text, days, "--again") == """
      Wed 9:30:
        Changed 2: EXT. ROOF - NIGHT (1 line starred)
        Added 3A: INT. ATTIC - NIGHT (2 lines starred)
        Cast added: MRS. ASH
      Thu:
        Omitted 3: INT. TICKET OFFICE - DAY
        Nothing left to shoot.
        Cast dropped: PORTER
      Fri:
        Changed 2: EXT. ROOF - NIGHT (1 line starred)

      """
  })
}

test "a day is told of earlier cuts and of moves, but not of answers" with scenarios {
  with_tool(() => {
    issued = margate.replace("INT. TICKET", ".OMITTED #2A#\n\nINT. TICKET") + ".OMITTED #5#\n\n"
    draft = platform.at("4") + issued.replace(platform.at("4"), "")
    expect report_of(issued, draft, "Mon: 5, 2a\nTue: 2A, 4\n", "--match 1=4") == """
      Mon:
        Already omitted: 5, 2A
        Nothing left to shoot.
      Tue:
        Moved 4: EXT. PLATFORM TWO - DAY
        Already omitted: 2A

      """
  })
}

test "a revision may affect no day" with scenarios {
  with_tool(() => {
    draft = margate.replace("Morning", "Monday").replace("\nand nobody", " and\nnobody")
    expect report_of("Black.\n\n{margate}", "Black. A whistle.\n\n{draft}", "Mon: 1, 3, 4\n") == """
      No day is affected.
      On no day:
        Changed before the first scene (action changed)
        Changed 2: EXT. ROOF - NIGHT (1 line starred)

      """
    expect report_of(margate, margate, each("", "Mon: 1\n")) == "No day is affected.\n"
  })
}

test "a day's cast is compared over all of its scenes" with scenarios {
  with_tool(() => {
    issued = margate.replace("returns.\n", "returns.\n\nMARA (V.O.)\nI never had the fare.\n")
    draft = issued
      .replace("JO\nThey're all at the station.\n\n", "")
      .replace("too soon\n", "too soon\n\n@Sandy & MARA AND McKay ^\n~Mind the slates\n")
      .replace("PORTER", "PORTER (V.O.)")
      .replace("MARA (V.O.)", "MARA (O.S.)")
    expect report_of(issued, draft, "One: 1\nTwo: 1 2\nThree: 3\n") == """
      One:
        Changed 1: INT. KITCHEN - MORNING (1 speech of JO cut)
        Cast dropped: JO
      Two:
        Changed 1: INT. KITCHEN - MORNING (1 speech of JO cut)
        Changed 2: EXT. ROOF - NIGHT (2 lines starred)
        Cast added: MCKAY, SANDY
      Three:
        Changed 3: INT. TICKET OFFICE - DAY (2 lines starred)
        Cast added: MARA
        Cast dropped: PORTER

      """
  })
}

test "somebody who speaks elsewhere is in a scene whose action names them" with scenarios {
  with_tool(() => {
    issued = margate + attic.at("5")
    draft = issued
      .replace("JO\nThey're all at the station.\n\n", "")
      .replace("everywhere.", "everywhere. Jo's asleep.")
      .replace("high.", "high. Joan, a porter and Mrs.\nAsh lead a HORSE past. [[Mara too?]]")
    expect report_of(issued, draft, "One: 1\nTwo: 4\nThree: 5\n") == """
      One:
        Changed 1: INT. KITCHEN - MORNING (1 speech of JO cut; action changed)
      Two:
        Changed 4: EXT. PLATFORM TWO - DAY (action changed)
        Cast added: MRS. ASH

      """
  })
}

test "a part whose name begins with a digit isn't dropped from a day that needs it" with scenarios {
  with_tool(() => {
    swept = margate.replace("high.", "high. The 2nd Sailor sweeps.")
    issued = swept.replace("returns.\n", "returns.\n\n2ND SAILOR\nQuite so.\n")
    draft = swept.replace("everywhere.", "everywhere. The 2ND SAILOR eats toast.")
    expect report_of(issued, draft, "Mon: 1, 2\nTue: 3, 4\n") == """
      Mon:
        Changed 1: INT. KITCHEN - MORNING (action changed)
        Cast added: 2ND SAILOR
      Tue:
        Changed 3: INT. TICKET OFFICE - DAY (1 speech of 2ND SAILOR cut)

      """
  })
}

test "names are sorted by code point" with scenarios {
  with_tool(() => {
    draft = margate.replace("returns.\n", "returns.\n\n@Émile, Zoe, Al, 2nd Porter\nOh.\n")
    expect report_of(margate, draft, "Mon: 3").ends_with("added: 2ND PORTER, AL, ZOE, ÉMILE\n")
  })
}

test "a schedule that can't be read is refused before any question" with scenarios {
  with_tool(() => {
    expect refused_run(margate, relocated, "--schedule days").contains("days: no such file")
    write_file("days", [0xff, 0xfe])
    expect refused_run(margate, relocated, "--schedule days").contains("UTF-8")
    for days in ["Mon: 1\nMon: 2\n", "Mon: 1\nTue 2\n", "Mon: 1\n: 2\n"] {
      write_file("days", days)
      expect refused_run(margate, relocated, "--schedule days").contains("line 2 of the schedule")
      expect read_file("days") == days
    }
  })
}

test "a number that's on no scene is refused after the questions" with scenarios {
  with_tool(() => {
    write_file("days", "Mon 11 Jan: 1\nTue 12 Jan: 2-4\n")
    expect refused_run(margate, edited, "--schedule days")
      == "revmark: line 2 of the schedule has \"2-4\", which is on no scene or omitted notice\n"

    write_file("days", "Mon: 2a\n")
    expect run_on(margate, relocated, "--schedule days").exit_code == 1
    expect refused_run(margate, relocated, "--schedule days --match 12=2").contains("\"2a\"")
    expect run_command("white draft --schedule days --match 12=new").exit_code == 0
  })
}

test "a schedule isn't marked because it's also named as the draft" with scenarios {
  with_tool(() => {
    expect refused_run("INT. HALL: 1 #1#\n", "INT. HALL: 1\n", "--schedule ./draft")
      == "revmark: the schedule and the draft are the same file\n"
  })
}

test "a cut last scene's notice goes above THE END, and the scene above is unchanged"
    with scenarios {
  with_tool(() => {
    ending = "FADE OUT.\n\n> THE END <\n"
    standing = margate.replace(platform.at("4"), "")
    expect report_of(margate + ending, standing + ending, "Mon: 3\nTue: 4\n") == """
      Tue:
        Omitted 4: EXT. PLATFORM TWO - DAY
        Nothing left to shoot.
        Cast dropped: COMPANY

      """
    expect read_file("draft") is some(text)
      and text.starts_with("{standing}.OMITTED #4#\n\n{ending}")
    expect run_on(margate + ending, margate + pier.plain() + ending).stdout
      == "REVISION 1 SUMMARY\nAdded 4A: EXT. PIER - DAY\n"
  })
}

test "a scene that becomes the last keeps its FADE OUT, and gains no cast" with scenarios {
  with_tool(() => {
    ending = "FADE OUT.\n\n> Mara will return <\n"
    issued = margate.replace(platform.heading, "FADE OUT.\n\n{platform.heading}") + ending
    draft = margate.replace(platform.at("4"), ending)
    expect report_of(issued, draft, "Tue: 3\nWed: 4\n") == """
      Wed:
        Omitted 4: EXT. PLATFORM TWO - DAY
        Nothing left to shoot.
        Cast dropped: COMPANY

      """
  })
}
