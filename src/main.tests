// These tests run the real main on a simulated machine.
import server/scenarios { CommandResult, read_file, run_command }

fn with_tool(scene: fn()) {
  scenarios.run(
    main,
    autostart: false,
    files: [("worm", "a\nb a\n"), ("orphan", "a\nb c\n"), ("empty", ""), ("pairs", "b -\n")],
    scene,
  )
}

fn refusal(exit_code: u8, message: Str) -> CommandResult {
  CommandResult { exit_code, stderr: "skeletons: {message}\n" }
}

test "the picture is printed, or saved with --out" with scenarios {
  with_tool(() => {
    printed = run_command("worm")
    expect printed.exit_code == 0 and printed.stdout.starts_with("<svg ")
    expect run_command("worm --out worm.svg") == CommandResult {}
    expect read_file("worm.svg") == printed.stdout
  })
}

test "a second list is the performer" with scenarios {
  with_tool(() => {
    expect run_command("worm worm --text") == CommandResult {
      stdout: """
        2 joints: 2 driven, 0 undriven. 0 uncertain.

        Part   Character  Driven by  Performer  Match       Notes
        spine  a..b       spine      a..b       best guess\n
        """,
    }
  })
}

test "--pairs overrides a guess, and needs a performer that has its joints" with scenarios {
  with_tool(() => {
    expect run_command("worm worm --pairs pairs --text").stdout.contains("undriven, as you asked")
    expect run_command("worm worm -p orphan")
      == refusal(1, "orphan:2: the performer has no joint c")
    expect run_command("worm --pairs pairs").exit_code == 2
  })
}

test "--map prints CSV, or saves it with --out" with scenarios {
  with_tool(() => {
    csv = "character,performer,match\na,a,best guess\nb,b,best guess\n"
    expect run_command("worm worm --map") == CommandResult { stdout: csv }
    expect run_command("worm worm --map --out worm.csv") == CommandResult {}
    expect read_file("worm.csv") == csv
    expect run_command("worm worm --map -p pairs").stdout.ends_with("b,-,your pairing\n")
    expect run_command("worm worm --map -o worm") == refusal(2, "--out would overwrite worm")
  })
}

test "--map needs a performer, and doesn't go with --text" with scenarios {
  with_tool(() => {
    refused = run_command(each("worm --map", "worm --map -p pairs", "worm worm --map --text"))
    expect refused.exit_code == 2 and refused.stdout == ""
    expect refused.stderr.starts_with("skeletons: --map ")
  })
}

test "an input is never overwritten" with scenarios {
  with_tool(() => {
    expect run_command("worm --out ./worm") == refusal(2, "--out would overwrite worm")
    expect run_command("orphan worm -o worm") == refusal(2, "--out would overwrite worm")
    expect run_command("worm worm -p pairs -o pairs") == refusal(2, "--out would overwrite pairs")
    expect read_file("worm") == "a\nb a\n"
  })
}

test "a bad list exits with 1, and a missing file with 2" with scenarios {
  with_tool(() => {
    expect run_command("orphan") == refusal(1, "orphan:2: the parent c isn't listed")
    expect run_command("empty") == refusal(1, "empty: it has no joints")
    expect run_command("x") == refusal(2, "x: no such file or folder")
  })
}
