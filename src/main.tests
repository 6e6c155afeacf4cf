// These tests run the real main on a simulated machine.
import server/scenarios { CommandResult, read_file, run_command, write_file }
import ./bodies { mannequin }
import ./rigs { joint_list }

fn with_tool(scene: fn()) {
  scenarios.run(
    main,
    autostart: false,
    files: [("worm", "a\nb a\n"), ("orphan", "a\nb c\n"), ("empty", ""), ("pairs", "b -\n")],
    scene,
  )
}

fn refusal(exit_code: u8, message: Str) -> CommandResult {
  CommandResult { exit_code, stderr: "skeletons: {message}\n" }
}

fn expect_paired(ours: Str, theirs: Str, pairs: Str, option: Str, expected: CommandResult) {
  with_tool(() => {
    write_file("c.txt", ours)
    write_file("p.txt", theirs)
    write_file("pairs.txt", pairs)
    expect run_command("c.txt p.txt --pairs pairs.txt {option}") == expected
  })
}

test "the picture is printed, or saved with --out" with scenarios {
  with_tool(() => {
    printed = run_command("worm")
    expect printed.exit_code == 0 and printed.stdout.starts_with("<svg ")
    expect run_command("worm --out worm.svg") == CommandResult {}
    expect read_file("worm.svg") == printed.stdout
  })
}

test "a second list is the performer" with scenarios {
  with_tool(() => {
    expect run_command("worm worm --text") == CommandResult {
      stdout: """
        2 joints: 2 driven, 0 undriven. 0 uncertain.

        Part   Character  Driven by  Performer  Match       Notes
        spine  a..b       spine      a..b       best guess\n
        """,
    }
  })
}

test "--pairs overrides a guess, and needs a performer that has its joints" with scenarios {
  with_tool(() => {
    expect run_command("worm worm --pairs pairs --text").stdout.contains("undriven, as you asked")
    expect run_command("worm worm -p orphan")
      == refusal(1, "orphan:2: the performer has no joint c")
    expect run_command("worm --pairs pairs").exit_code == 2
  })
}

test "a pairings file may end its lines with CR, and have a line with one name" with scenarios {
  stdout = """
    24 joints: 22 driven, 2 undriven. 0 uncertain.

    Part   Character     Driven by  Performer     Match                   Notes
    spine  Hips..Chest   spine      hips..chest   best guess
    leg    LLeg1..LLeg3  leg        lleg1..lleg3  your pairing
    leg    RLeg1..RLeg3  leg        rleg1..rleg3  best guess
    tail   Tail1..Tail3  spine      hips..chest   your pairing
    tail   Tail4..Tail5  -          -             undriven, as you asked  x1
    arm    LArm1..LArm4  arm        larm1..larm4  your pairing
    arm    RArm1..RArm4  arm        rarm1..rarm4  best guess
    head   Neck..Head    head       neck..head    best guess

    x1  Undriven tail: Tail4..Tail5.\n
    """

  ours = joint_list("{mannequin()}, Hips Tail1 Tail2 Tail3 Tail4 Tail5")
  theirs = joint_list(mannequin().lower_ascii())
  expect_paired(
    ours,
    theirs,
    "# mine\rLLeg1 lleg1\rLArm1 larm1\rTail1 hips\rTail4\r",
    "--text",
    CommandResult { stdout },
  )
}

test "--map prints CSV, or saves it with --out" with scenarios {
  with_tool(() => {
    csv = "character,performer,match\na,a,best guess\nb,b,best guess\n"
    expect run_command("worm worm --map") == CommandResult { stdout: csv }
    expect run_command("worm worm --map --out worm.csv") == CommandResult {}
    expect read_file("worm.csv") == csv
    expect run_command("worm worm --map -p pairs").stdout.ends_with("b,-,your pairing\n")
    expect run_command("worm worm --map -o worm") == refusal(2, "--out would overwrite worm")
  })
}

test "--map needs a performer, and doesn't go with --text" with scenarios {
  with_tool(() => {
    refused = run_command(each("worm --map", "worm --map -p pairs", "worm worm --map --text"))
    expect refused.exit_code == 2 and refused.stdout == ""
    expect refused.stderr.starts_with("skeletons: --map ")
  })
}

test "an input is never overwritten" with scenarios {
  with_tool(() => {
    expect run_command("worm --out ./worm") == refusal(2, "--out would overwrite worm")
    expect run_command("orphan worm -o worm") == refusal(2, "--out would overwrite worm")
    expect run_command("worm worm -p pairs -o pairs") == refusal(2, "--out would overwrite pairs")
    expect read_file("worm") == "a\nb a\n"

    write_file("p.txt", "x -\ny x\n")
    expect run_command("worm p.txt --out ./p.txt") == refusal(2, "--out would overwrite p.txt")
    expect read_file("p.txt") == "x -\ny x\n"
  })
}

test "a second --pairs is refused, whatever file it names, and nothing is written" with scenarios {
  with_tool(() => {
    write_file("more", "a a\n")
    second = each("--pairs more", "-p more", "-ppairs", "--pairs=missing")
    refused = run_command("worm worm --pairs pairs {second} --map --out {each("pairs", "new")}")
    expect refused.exit_code == 2 and refused.stdout == "" and refused.stderr.contains("--pairs")
    expect read_file("pairs") == "b -\n" and read_file("new") is none
  })
}

test "the help doesn't offer a second --pairs, and other options can be repeated" with scenarios {
  with_tool(() => {
    help = run_command("--help")
    expect help.exit_code == 0 and help.stdout.contains("of each skeleton on each line\n")
    expect run_command("worm worm --map --map -o first -o last") == CommandResult {}
    expect read_file("first") is none and read_file("last") is not none
  })
}

type PairsFile = pairs | more
type Spelling = long | short | joined
type Inputs = List<(Spelling, PairsFile)> where it.size <= 3

test "no file that the command line names as an input is ever changed" (
  inputs: Inputs,
  out: u8,
  is_out_first: Bool,
) with scenarios {
  with_tool(() => {
    write_file("twin", "a\nb a\n")
    write_file("more", "a a\n")
    options = inputs.map(((spelling, file)) => match spelling {
      :long => "--pairs {file.name}"
      :short => "-p {file.name}"
      :joined => "--pairs={file.name}"
    })

    named = inputs.map(input => "{input.1.name}") + ["worm", "twin"]
    before = named.map(name => read_file(name))
    saving: List<Text> = ["--out ./{named[Int(out) % named.size]}"]
    words = if is_out_first { saving + options } else { options + saving }
    expect run_command("worm twin {words.join(" ")}").exit_code == 2
    expect named.map(name => read_file(name)) == before
  })
}

test "a bad list exits with 1, and a missing file with 2" with scenarios {
  with_tool(() => {
    expect run_command("orphan") == refusal(1, "orphan:2: the parent c isn't listed")
    expect run_command("empty") == refusal(1, "empty: it has no joints")
    expect run_command("x") == refusal(2, "x: no such file or folder")

    write_file("c.txt", "Hips -\nSpine Hips\n\nProp -\n")
    expect run_command("c.txt --text")
      == refusal(1, "c.txt:4: Prop has no parent, but Hips is already the root")
  })
}

fn numbered_list(prefix: Str) -> Text {
  joint_list("- b1 b2 b3 b4 b5, b1 b6 b7 b8, b1 b9 b10 b11, b3 b12 b13 b14, b3 b15 b16 b17", prefix)
}

fn named_list(prefix: Str) -> Text {
  paths = """
    - Hips Spine Chest Neck Head,
    Hips LeftThigh LeftShin LeftFoot,
    Hips RightThigh RightShin RightFoot,
    Chest LeftArm LeftForearm LeftHand,
    Chest RightArm RightForearm RightHand
    """

  joint_list(paths, prefix)
}

test "pairings with no prefix find a performer's joints that have one" with scenarios {
  stdout = """
    character,performer,match
    b1,Anna:Hips,best guess
    b2,Anna:Spine,best guess
    b3,Anna:Chest,best guess
    b4,Anna:Neck,best guess
    b5,Anna:Head,best guess
    b6,Anna:RightThigh,best guess
    b7,Anna:RightShin,best guess
    b8,Anna:RightFoot,best guess
    b9,Anna:LeftThigh,best guess
    b10,Anna:LeftShin,best guess
    b11,Anna:LeftFoot,your pairing
    b12,Anna:RightArm,best guess
    b13,Anna:RightForearm,best guess
    b14,Anna:RightHand,best guess
    b15,Anna:LeftArm,best guess
    b16,Anna:LeftForearm,best guess
    b17,Anna:LeftHand,your pairing\n
    """

  pairs = "b11 LeftFoot\nb17 LeftHand\n"
  expect_paired(numbered_list(""), named_list("Anna:"), pairs, "--map", CommandResult { stdout })
}

test "one performer's pairings serve another, and the table has that one's names" with scenarios {
  stdout = """
    17 joints: 17 driven, 0 undriven. 0 uncertain.

    Part   Character  Driven by  Performer                      Match         Notes
    spine  b1..b3     spine      Ben:Hips..Ben:Chest            best guess
    leg    b9..b11    leg        Ben:LeftThigh..Ben:LeftFoot    your pairing
    leg    b6..b8     leg        Ben:RightThigh..Ben:RightFoot  best guess
    arm    b15..b17   arm        Ben:LeftArm..Ben:LeftHand      your pairing
    arm    b12..b14   arm        Ben:RightArm..Ben:RightHand    best guess
    head   b4..b5     head       Ben:Neck..Ben:Head             best guess\n
    """

  pairs = "b11 Anna:LeftFoot\nb17 Anna:LeftHand\n"
  expect_paired(numbered_list(""), named_list("Ben:"), pairs, "--text", CommandResult { stdout })
}

test "a prefix may have spaces and several colons, in either column" with scenarios {
  stdout = """
    character,performer,match
    imp 2:b1,take3:Ben Ode:Hips,best guess
    imp 2:b2,take3:Ben Ode:Spine,best guess
    imp 2:b3,take3:Ben Ode:Chest,best guess
    imp 2:b4,-,your pairing
    imp 2:b5,-,undriven
    imp 2:b6,take3:Ben Ode:RightThigh,best guess
    imp 2:b7,take3:Ben Ode:RightShin,best guess
    imp 2:b8,take3:Ben Ode:RightFoot,your pairing
    imp 2:b9,take3:Ben Ode:LeftThigh,best guess
    imp 2:b10,take3:Ben Ode:LeftShin,best guess
    imp 2:b11,take3:Ben Ode:LeftFoot,best guess
    imp 2:b12,take3:Ben Ode:LeftArm,best guess
    imp 2:b13,take3:Ben Ode:LeftForearm,best guess
    imp 2:b14,take3:Ben Ode:LeftHand,your pairing
    imp 2:b15,take3:Ben Ode:RightArm,best guess
    imp 2:b16,take3:Ben Ode:RightForearm,best guess
    imp 2:b17,take3:Ben Ode:RightHand,best guess\n
    """

  pairs = "imp:b8, Anna:RightFoot\nb14, take1:Anna:LeftHand\nimp 1:b4, -\n"
  expect_paired(
    numbered_list("imp 2:"),
    named_list("take3:Ben Ode:"),
    pairs,
    "--map",
    CommandResult { stdout },
  )
}

test "pairings with prefixes find joints that have none" with scenarios {
  stdout = """
    character,performer,match
    b1,Hips,best guess
    b2,Spine,best guess
    b3,Chest,best guess
    b4,Neck,best guess
    b5,Head,best guess
    b6,LeftShin,uncertain
    b7,LeftFoot,your pairing
    b8,-,spare
    b9,RightShin,uncertain
    b10,RightFoot,best guess
    b11,-,spare
    b12,LeftArm,best guess
    b13,LeftForearm,best guess
    b14,LeftHand,your pairing
    b15,RightArm,best guess
    b16,RightForearm,best guess
    b17,RightHand,best guess\n
    """

  pairs = "imp:b7 Anna:LeftFoot\nimp:b14 LeftHand\n"
  expect_paired(numbered_list(""), named_list(""), pairs, "--map", CommandResult { stdout })
}

test "a name that finds no joint is refused, and so is a second spelling of a joint"
    with scenarios {
  (pairs, message) = each(
    ("b8 LeftFoot\nb14 Anna_LeftHand\n", "pairs.txt:2: the performer has no joint Anna_LeftHand"),
    ("b8 LeftFoot\nb14 LeftHand\nb4 Anna:-\n", "pairs.txt:3: the performer has no joint Anna:-"),
    (
      "b8 LeftFoot\nb14 LeftHand\nold:b8 RightFoot\n",
      "pairs.txt:3: old:b8 is already paired on line 1",
    ),
  )

  expect_paired(numbered_list("imp:"), named_list("Ben:"), pairs, "--map", refusal(1, message))
}

test "a name that could mean two joints is refused, with both of them" with scenarios {
  message = "pairs.txt:2: Root could be the performer's Ben:Root or prop:Root, so name it in full"
  theirs = "Ben:Root -\nprop:Root Ben:Root\n"
  expect_paired("a -\nb a\n", theirs, "a Ben:Root\nb Root\n", "--map", refusal(1, message))
}

test "a joint list still names a parent in full" with scenarios {
  refused = refusal(1, "c.txt:3: the parent b2 isn't listed")
  expect_paired(
    "imp:b1 -\nimp:b2 imp:b1\nimp:b3 b2\n",
    named_list("Ben:"),
    "b1 Hips\n",
    "--map",
    refused,
  )
}
