// Runs the whole command on the wrong files, and on scripts that could lose a scene or a number.
import server/scenarios { CommandResult, read_file }
import ./main { refused_run, run_on, with_tool }
import ./revision
import ./samples { attic, before_office, margate, office, rewritten }

// This is revision 1 with no stars or summary.
fn clean_blue() -> Text { before_office(attic.at("2A")).replace("Morning", "Monday") }

fn blue() -> Text { revision.mark(margate, clean_blue()).text }

test "a scene that went out doesn't vanish because an old issued copy is named" with scenarios {
  with_tool(() => {
    cut = blue().cut_text(attic.heading).0 + blue()[blue().cut_text(office.heading).0.size..]
    message = refused_run(margate, cut)
    expect message.contains("name its copy as ISSUED") and message.contains("add --again")
    expect run_on(blue(), cut)
      == CommandResult { stdout: "REVISION 2 SUMMARY\nOmitted 2A: INT. ATTIC - NIGHT\n" }
  })
}

test "a revision that hasn't gone out is marked over with --again" with scenarios {
  with_tool(() => {
    outcome = run_on(margate, blue().replace("twice", "once"), "--again")
    expect outcome.exit_code == 0 and outcome.stdout == """
      REVISION 1 SUMMARY
      Changed 1: INT. KITCHEN - MORNING (1 line starred)
      Changed 2: EXT. ROOF - NIGHT (1 line starred)
      Added 2A: INT. ATTIC - NIGHT (2 lines starred)

      """
  })
}

test "a summary that's empty or typed in still shows that the draft was marked" with scenarios {
  with_tool(() => {
    emptied = clean_blue() + "[[revmark: revision 1]]\n[[revmark: end 00000000]]\n"
    expect refused_run(margate, emptied).contains("add --again")
    typed_in = blue().replace("Added", "Ask Bob. Added")
    expect refused_run(margate, typed_in).contains("add --again")
    expect refused_run(margate, typed_in, "--again").contains("has been typed in")
  })
}

test "swapped files don't spoil the locked copy" with scenarios {
  with_tool(() => {
    message = refused_run(blue(), margate, each("", "--again"))
    expect message.contains("may be swapped") and message.contains("--clean")
  })
}

test "a draft that was written in a clean copy is marked with --clean" with scenarios {
  with_tool(() => {
    expect run_on(blue(), clean_blue().replace("singles", "tickets"), "--clean") == CommandResult {
      stdout: "REVISION 2 SUMMARY\nChanged 3: INT. TICKET OFFICE - DAY (1 line starred)\n",
    }
  })
}

type Need = nothing | again | clean | other_files

// What it takes to mark one revision against another. Revision 0 has no summary.
table needs(issued: Int, draft: Int) -> Need {
  0 | 0 => :nothing
  0 | 1 => :again
  1 | 0 => :clean
  1 | 1 => :nothing
  1 | 2 => :again
  2 | 0 => :clean
  2 | 2 => :nothing
  _ | _ => :other_files
}

test "each option lifts only its own refusal, and otherwise changes nothing" with scenarios {
  with_tool(() => {
    copies: List<Text> = [margate, blue(), revision.mark(blue(), blue()).text]
    (was, now) = (each(0..3), each(0..3))
    (issued, draft) = (copies[was], copies[now].replace("twice", "once"))
    for options in ["", "--again", "--clean", "--again --clean"] {
      is_allowed = match needs(was, now) {
        :nothing => true
        :again => options.contains("--again")
        :clean => options.contains("--clean")
        :other_files => false
      }

      if is_allowed {
        expect run_on(issued, draft, options).exit_code == 0
        expect read_file("draft") == revision.mark(issued, draft, again: true, clean: true).text
      } else {
        _ = refused_run(issued, draft, options)
      }
    }
  })
}

test "a cut that was recorded by hand doesn't lose its number" with scenarios {
  with_tool(() => {
    issued = before_office(each("2A OMITTED", "SCENE 2A OMITTED", "OMITTED 2A") + "\n\n")
    draft = before_office(attic.plain())
    message = refused_run(issued, draft, each("", "--again --clean"))
    expect message.contains("line 18 of the issued copy")
    expect message.contains("one .OMITTED #24# for each number") and message.contains("! in front")
    expect refused_run(margate, issued).contains("line 18 of the draft")

    expect run_on(before_office(".OMITTED #2A#\n\n"), draft) == CommandResult {
      stdout: "REVISION 1 SUMMARY\nAdded 2B: INT. ATTIC - NIGHT (2 lines starred)\n",
    }
  })
}

test "a missing blank line doesn't hide a scene" with scenarios {
  with_tool(() => {
    options = each("", "--again --clean")
    draft = margate.replace("\nEXT. ROOF - NIGHT #2#", "EXT. ROOF - NIGHT")
    message = refused_run(margate, draft, options)
    expect message.contains("line 11 of the draft")
      and message.contains("put a blank line above it")
    expect message.contains("join it to the line above if it's spoken")
    added = margate.replace("too soon\n", "too soon\n{attic.plain()}")
    expect refused_run(margate, added, options).contains("line 17 of the draft")
  })
}

test "a heading that's spoken is read as before in the issued copy" with scenarios {
  with_tool(() => {
    issued = margate.replace("station.", "station.\nINT. BARN - DAY")
    expect refused_run(issued, issued).contains("line 11 of the draft")
    expect run_on(issued, issued.replace("\nINT. BARN", " INT. BARN"))
      == CommandResult { stdout: "REVISION 1 SUMMARY\nNo changes.\n" }
  })
}

test "action and speech may look like a cut or a heading" with scenarios {
  with_tool(() => {
    alike = "!PAGE 12 OMITTED FROM THE LEDGER\n\nMARA\nPAGE 12 OMITTED?\n\n"
      + "JO\n(reading)\nINT. BARN - DAY\n\n"
    issued = margate.replace("EXT. ROOF", "{alike}EXT. ROOF")
    draft = issued.replace(office.heading, attic.plain() + office.heading)
    expect run_on(issued, draft, "--again --clean") == CommandResult {
      stdout: "REVISION 1 SUMMARY\nAdded 2A: INT. ATTIC - NIGHT (2 lines starred)\n",
    }
  })
}

test "each refusal comes before any question about a match" with scenarios {
  with_tool(() => {
    marked = revision.mark(margate, margate).text
    expect run_on(margate, rewritten).exit_code == 1
    (issued, draft, words) = each(
      (margate, marked.replace(margate, rewritten), "--again"),
      (marked, rewritten, "--clean"),
      (margate + "2A OMITTED\n", rewritten, "records a cut"),
      (margate, "{rewritten.trim()}\nINT. HALL\n", "looks like a heading"),
    )
    expect refused_run(issued, draft).contains(words)
  })
}
