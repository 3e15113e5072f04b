// These tests run the real main on a simulated machine. This file has those on reading and saving,
// and the steps that it shares with the other subjects, which are in main_*.tests.
import sim
import server/scenarios {
  CommandResult, check_all_or_nothing, check_concurrent, read_file, run_command, write_file,
}
import ./samples { edited, margate }

pub fn with_tool(scene: fn()) {
  scenarios.run(main, autostart: false, files: [("white", margate), ("draft", edited)], scene)
}

pub fn run_on(issued: Str, draft: Str, options: Str = "") -> CommandResult {
  write_file("white", issued)
  write_file("draft", draft)
  run_command("white draft {options}")
}

// A refusal exits with 2 and changes neither file, dry run or not. Returns its message.
pub fn refused_run(issued: Str, draft: Str, options: Str = "") -> Text {
  outcome = run_on(issued, draft, options)
  expect outcome.exit_code == 2 and outcome.stdout == ""
  expect run_command("white draft {options} --dry-run") == outcome
  expect read_file("white") == issued and read_file("draft") == draft
  outcome.stderr
}

// Returns the report, once it has checked that the schedule makes no other difference.
pub fn report_of(issued: Str, draft: Str, days: Str, options: Str = "") -> Text {
  without = run_on(issued, draft, options)
  marked = read_file("draft")
  write_file("days", days)
  preview = run_on(issued, draft, "{options} --schedule days -n")
  expect read_file("draft") == draft
  outcome = run_command("white draft {options} --schedule days")
  expect outcome == preview and outcome.exit_code == 0 and outcome.stderr == without.stderr
  expect read_file("draft") == marked and read_file("days") == days and read_file("white") == issued
  outcome.stdout.strip_prefix("{without.stdout}\nSCHEDULE\n") else panic("{outcome.stdout}")
}

// Returns the numbers that a run calls added.
pub fn added_by(outcome: CommandResult) -> Text {
  expect outcome.exit_code == 0
  outcome.stdout.split_text("\nAdded ")[1..].map(rest => rest.cut(':').0).join(" ")
}

pub fn starred_lines() -> List<Text> {
  marked = read_file("draft") else panic("the draft is there")
  marked.lines().filter(line => line.ends_with("*")).map(line => "{line.cut_text("  ").0}")
}

test "the draft is marked in place, and the issued copy is left alone" with scenarios {
  with_tool(() => {
    expect run_command("white draft --label Blue") == CommandResult {
      stdout: """
        REVISION 1 SUMMARY: Blue
        Changed 2: EXT. ROOF - NIGHT (1 line starred)
        Omitted 3: INT. TICKET OFFICE - DAY
        Added 3A: INT. ATTIC - NIGHT (2 lines starred)

        """,
    }

    expect read_file("draft") == revision.mark(margate, edited, label: "Blue").text
    expect read_file("white") == margate
  })
}

test "a byte-order mark survives the trip through the file" with scenarios {
  with_tool(() => {
    write_file("draft", "\u{feff}" + edited)
    expect run_command("white draft").exit_code == 0
    expect scenarios.read_file_bytes("draft") is some(saved) and saved.starts_with("\u{feff}INT.")
  })
}

test "files that can't be used are reported" with scenarios {
  with_tool(() => {
    expect run_command("white ./white") == CommandResult {
      exit_code: 2,
      stderr: "revmark: the issued copy and the draft are the same file\n",
    }

    expect run_command("white x")
      == CommandResult { exit_code: 2, stderr: "revmark: x: no such file or folder\n" }
    write_file("draft", [0xff, 0xfe])
    expect run_command("white draft").stderr.contains("UTF-8")
  })
}

test "whatever fails, the draft is as typed or fully marked" with scenarios {
  with_tool(() => check_all_or_nothing(each("white draft", "white draft --again")))
}

test "two runs at once act as if one ran after the other" with scenarios {
  command = each("white draft", "white draft --again")
  with_tool(() => check_concurrent(command, command, busy: ["changed"]))
}

test "a dry run prints the summary and writes nothing" with scenarios {
  with_tool(() => {
    preview = run_command("white draft --dry-run")
    expect read_file("draft") == edited
    expect run_command("white draft") == preview
  })
}

test "what the writer saves during a run is kept, up to the last look at the draft" with scenarios {
  with_tool(() => {
    newer = edited + "One more line.\n"
    var refused = 0, lost = 0
    for operation in 1..=60 {
      write_file("draft", edited)
      (outcome, saved) = sim.pause_at_file_operation(
        operation,
        1m,
        () => run_command("white draft"),
        _ => write_file("draft", newer),
      )
      if operation == 60 { expect saved is none }  // So no operation was left out.
      if outcome.exit_code == 2 { refused += 1 }
      if saved is not none and read_file("draft")?.contains("One more line.") != true { lost += 1 }
    }

    // A save can't be seen once the library has opened the draft for its last look. From there to
    // its rename is five file operations.
    expect refused > 0 and lost == 5
  })
}
