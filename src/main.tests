// These tests run the real main on a simulated machine.
import server/scenarios {
  CommandResult, check_all_or_nothing, check_concurrent, read_file, run_command, write_file,
}
import ./samples { barn, kitchen, numbered, roof, unnumbered }

const white = numbered([kitchen, roof])
const edited = unnumbered([kitchen, barn])

fn with_tool(scene: fn()) {
  scenarios.run(main, autostart: false, files: [("white", white), ("draft", edited)], scene)
}

test "the draft is marked in place, and the issued copy is left alone" with scenarios {
  with_tool(() => {
    expect run_command("white draft --label Blue") == CommandResult {
      stdout: """
        REVISION 1 SUMMARY: Blue
        Omitted 2: EXT. ROOF - NIGHT
        Added 2A: INT. BARN - DAWN (2 lines starred)

        """,
    }

    expect read_file("draft") == revision.mark(white, edited, label: "Blue").text
    expect read_file("white") == white
  })
}

test "a byte-order mark survives the trip through the file" with scenarios {
  with_tool(() => {
    write_file("draft", "\u{feff}" + edited)
    expect run_command("white draft").exit_code == 0
    expect scenarios.read_file_bytes("draft") is some(saved) and saved.starts_with("\u{feff}INT.")
  })
}

test "files that can't be used are reported" with scenarios {
  with_tool(() => {
    expect run_command("white ./white") == CommandResult {
      exit_code: 2,
      stderr: "revmark: the issued copy and the draft are the same file\n",
    }

    expect run_command("white x")
      == CommandResult { exit_code: 2, stderr: "revmark: x: no such file or folder\n" }
    write_file("draft", [0xff, 0xfe])
    expect run_command("white draft").stderr.contains("UTF-8")
  })
}

test "whatever fails, the draft is as typed or fully marked" with scenarios {
  with_tool(() => check_all_or_nothing("white draft"))
}

test "two runs at once act as if one ran after the other" with scenarios {
  with_tool(() => check_concurrent("white draft", "white draft", busy: ["changed"]))
}
