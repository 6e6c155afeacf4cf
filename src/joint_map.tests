import ./bodies { person }
import ./casts { BorrowingCast, LimbedBody }
import ./readings { compared }
import ./rigs { from_paths, joint_named, rig, shuffled }
import ./skeleton { Skeleton }

fn collared_suit() -> Skeleton {
  from_paths("""
    - hips spine1 spine2 chest neck head,
    hips lthigh lshin lfoot,
    hips rthigh rshin rfoot,
    chest lcollar larm lforearm lhand,
    chest rcollar rarm rforearm rhand
    """)
}

test "a first map spreads the spine, and counts the other chains from their first joints" {
  character = from_paths("""
    - Root Hips S1 S2 S3 S4 Chest Neck Head Top,
    Hips LThigh LShin LFoot,
    Hips RThigh RShin RFoot,
    Chest LCollar LArm LForearm LHand,
    Chest RCollar RArm RForearm RHand
    """)

  expect csv(compared(character, collared_suit())) == """
    character,performer,match
    Root,-,undriven
    Hips,hips,best guess
    S1,-,uncertain
    S2,spine1,uncertain
    S3,spine2,uncertain
    S4,-,uncertain
    Chest,chest,best guess
    Neck,neck,uncertain
    Head,head,uncertain
    Top,-,uncertain
    LThigh,lthigh,uncertain
    LShin,lshin,uncertain
    LFoot,lfoot,uncertain
    RThigh,rthigh,uncertain
    RShin,rshin,uncertain
    RFoot,rfoot,uncertain
    LCollar,lcollar,uncertain
    LArm,larm,uncertain
    LForearm,lforearm,uncertain
    LHand,lhand,uncertain
    RCollar,rcollar,uncertain
    RArm,rarm,uncertain
    RForearm,rforearm,uncertain
    RHand,rhand,uncertain\n
    """
}

test "a pairing in the spine divides the spread" {
  character = from_paths("""
    - Hips S1 S2 S3 Chest Neck Head,
    Hips LThigh LShin LFoot,
    Hips RThigh RShin RFoot,
    Chest LCollar LArm LForearm LHand,
    Chest RCollar RArm RForearm RHand
    """)

  tall = from_paths("""
    - hips spine1 spine2 spine3 spine4 spine5 chest neck head,
    hips lthigh lshin lfoot,
    hips rthigh rshin rfoot,
    chest lcollar larm lforearm lhand,
    chest rcollar rarm rforearm rhand
    """)

  pairs = "S2 spine2\nRThigh lthigh"
  expect csv(compared(character, tall, pairs)) == """
    character,performer,match
    Hips,hips,best guess
    S1,spine1,best guess
    S2,spine2,your pairing
    S3,spine4,uncertain
    Chest,chest,best guess
    Neck,neck,best guess
    Head,head,best guess
    LThigh,rthigh,best guess
    LShin,rshin,best guess
    LFoot,rfoot,best guess
    RThigh,lthigh,your pairing
    RShin,lshin,best guess
    RFoot,lfoot,best guess
    LCollar,lcollar,uncertain
    LArm,larm,uncertain
    LForearm,lforearm,uncertain
    LHand,lhand,uncertain
    RCollar,rcollar,uncertain
    RArm,rarm,uncertain
    RForearm,rforearm,uncertain
    RHand,rhand,uncertain\n
    """
}

test "pairings that are out of order, or name a joint twice, are kept and not borrowed" {
  character = from_paths("""
    - Hips S1 S2 Chest Neck Head,
    Hips LThigh LShin LFoot,
    Hips RThigh RShin RFoot,
    Chest LCollar LArm LForearm LHand,
    Chest RCollar RArm RForearm RHand
    """)

  pairs = "LArm lhand\nLHand larm\nLThigh lthigh\nLShin lthigh"
  expect csv(compared(character, collared_suit(), pairs)) == """
    character,performer,match
    Hips,hips,best guess
    S1,spine1,best guess
    S2,spine2,best guess
    Chest,chest,best guess
    Neck,neck,best guess
    Head,head,best guess
    LThigh,lthigh,your pairing
    LShin,lthigh,your pairing
    LFoot,-,uncertain
    RThigh,rthigh,best guess
    RShin,rshin,best guess
    RFoot,rfoot,best guess
    LCollar,-,uncertain
    LArm,lhand,your pairing
    LForearm,-,uncertain
    LHand,larm,your pairing
    RCollar,rcollar,best guess
    RArm,rarm,best guess
    RForearm,rforearm,best guess
    RHand,rhand,best guess\n
    """
}

test "the lines are in the list's order, and only a name with a quote is quoted" {
  character = skeleton.parse("Mid Tail, 6\" Base\nTip, Mid Tail\n6\" Base, -\n")
  expect csv(compared(character, skeleton.parse("low back, -\n\"top\", low back\n")))
    == "character,performer,match\nMid Tail,-,spare\nTip,\"\"\"top\"\"\",best guess\n\"6\"\" Base\",low back,best guess\n"
}

test "a limb borrows its mirror image's pairings, and is counted outward from them" {
  character = from_paths("""
    - Hips S1 S2 Chest Neck Head Top Tip,
    Hips LHip LThigh LShin LFoot LToe,
    Hips RHip RThigh RShin RFoot RToe,
    Chest LArm LForearm LHand,
    Chest RArm RForearm RHand
    """)

  pairs = "LFoot lfoot\nLHand lhand\nHead head"
  expect csv(compared(character, collared_suit(), pairs)) == """
    character,performer,match
    Hips,hips,best guess
    S1,spine1,best guess
    S2,spine2,best guess
    Chest,chest,best guess
    Neck,neck,best guess
    Head,head,your pairing
    Top,-,spare
    Tip,-,spare
    LHip,-,uncertain
    LThigh,lthigh,uncertain
    LShin,lshin,uncertain
    LFoot,lfoot,your pairing
    LToe,-,spare
    RHip,-,uncertain
    RThigh,rthigh,uncertain
    RShin,rshin,uncertain
    RFoot,rfoot,best guess
    RToe,-,spare
    LArm,larm,uncertain
    LForearm,lforearm,uncertain
    LHand,lhand,your pairing
    RArm,rarm,uncertain
    RForearm,rforearm,uncertain
    RHand,rhand,best guess\n
    """
}

test "twist joints are spread between pairings, and a divided chain has a run for each driver" {
  character = from_paths("""
    - Hips S1 S2 Chest Neck Head,
    Hips LThigh LShin LFoot LToe,
    Hips RThigh RShin RFoot RToe,
    Chest LArm LTwist1 LForearm LTwist2 LTwist3 LHand,
    Chest RArm RTwist1 RForearm RTwist2 RTwist3 RHand,
    Hips Tail1 Tail2 Tail3 Tail4 Tail5 Tail6 Tail7
    """)

  pairs = "LArm larm\nLHand lhand\nLThigh lthigh\nHips hips\nTail1 spine1\nTail6 -"
  expect csv(compared(character, collared_suit(), pairs)) == """
    character,performer,match
    Hips,hips,your pairing
    S1,spine1,best guess
    S2,spine2,best guess
    Chest,chest,best guess
    Neck,neck,best guess
    Head,head,best guess
    LThigh,lthigh,your pairing
    LShin,lshin,uncertain
    LFoot,lfoot,uncertain
    LToe,-,uncertain
    RThigh,rthigh,best guess
    RShin,rshin,uncertain
    RFoot,rfoot,uncertain
    RToe,-,uncertain
    LArm,larm,your pairing
    LTwist1,-,uncertain
    LForearm,lforearm,uncertain
    LTwist2,-,uncertain
    LTwist3,-,uncertain
    LHand,lhand,your pairing
    RArm,rarm,best guess
    RTwist1,-,uncertain
    RForearm,rforearm,uncertain
    RTwist2,-,uncertain
    RTwist3,-,uncertain
    RHand,rhand,best guess
    Tail1,spine1,your pairing
    Tail2,-,uncertain
    Tail3,spine2,uncertain
    Tail4,-,uncertain
    Tail5,chest,best guess
    Tail6,-,your pairing
    Tail7,-,undriven\n
    """
}

// The map's lines for these joints, without their own names.
fn lines_for(both: Comparison, names: Str) -> Text {
  lines = csv(both).lines().map(line => line.cut(','))
  names.words()
    .map(name => {
      line = lines.first_where(other => other.0 == name) else panic("each joint has a line")
      "{line.1 else panic("a line has three cells")}"
    })
    .join("; ")
}

test "a lopsided pair in either skeleton has no mirror image to borrow from" {
  cowboy = rig("{person()}, holster 1 lLeg1")
  (ours, theirs) = each((cowboy, rig(person())), (rig(person()), cowboy))
  expect lines_for(compared(ours, theirs, "lLeg2 lLeg1"), "rLeg1 rLeg2")
    == "rLeg1,uncertain; rLeg2,uncertain"
}

test "a limb with a pairing of its own borrows nothing" {
  expect lines_for(
    compared(rig(person()), rig(person()), "lLeg2 lLeg1\nrLeg4 rLeg4"),
    "rLeg1 rLeg2",
  ) == "rLeg1,best guess; rLeg2,best guess"
}

test "only arms and legs borrow" {
  eared = rig("{person()}, lEar 2 neck3, rEar 2 neck3")
  expect lines_for(compared(eared, eared, "lEar2 lEar1"), "lEar1 rEar1 rEar2")
    == "-,spare; rEar1,best guess; rEar2,best guess"
}

test "a limb only borrows the pairings with its driver's mirror image" {
  both =
    compared(rig(person()), rig(person()), each("lLeg2 lLeg1\nlLeg3 -", "lLeg2 lLeg1\nlLeg3 neck3"))
  expect lines_for(both, "rLeg1 rLeg2 rLeg3") == "-,spare; rLeg1,best guess; rLeg2,uncertain"
}

test "the pairings in a divided limb are borrowed together, or not at all" {
  expect lines_for(
    compared(rig(person()), rig(person()), "lLeg2 lLeg1\nlLeg3 -\nlLeg4 lLeg4"),
    "rLeg2 rLeg4",
  ) == "rLeg1,best guess; rLeg4,best guess"
  expect lines_for(
    compared(rig(person()), rig(person()), "lLeg1 lLeg3\nlLeg2 -\nlLeg3 lLeg1"),
    "rLeg1 rLeg3",
  ) == "rLeg1,best guess; rLeg3,best guess"
}

test "a limb is uncertain if the table says so of the limb that it borrows from" {
  // The order of the lines decides which of three branches the chain with rump1 runs on into.
  forks = ["a", "b", "c"].map(name => "* 1 rump1, *X 3 *1, *Y 3 *1".replace("*", name)).join(", ")
  both =
    compared(rig(person()), rig("{person()}, rump 1 hips1, {forks}"), "lLeg1 lLeg1\nlLeg4 rump1")
  expect both.sheet("", "").rows
    .any(row => row.cells[1] == "rLeg1..rLeg4" and row.cells[4] == "best guess")
  expect lines_for(both, "rLeg1 rLeg4") == "rLeg1,uncertain; rLeg4,uncertain"
}

// Each of its four legs matches the others.
fn crab() -> Skeleton { rig("body 1, a 3 body1, b 3 body1, c 3 body1, d 3 body1") }

fn biped() -> Skeleton { rig("body 1, a 3 body1, b 3 body1") }

test "a limb is uncertain if the order of the character's lines decides its mirror image" {
  both = compared(shuffled(crab(), u8(each(0..8))), biped(), "a2 a1\nc1 -\nd1 -")
  expect lines_for(both, "b1 b2 b3").count("uncertain") == 3
}

test "a limb is uncertain if the order of the performer's lines decides its driver's mirror image" {
  character = rig("body 1, a 3 body1, b 3 body1, e 5 body1, f 5 body1")
  both = compared(character, shuffled(crab(), u8(each(0..8))), "a2 a1\ne1 c1\nf1 d1")
  expect lines_for(both, "b1 b2 b3").count("uncertain") == 3
}

test "a limb is certain if it borrows the same, whichever matching limb is its mirror image" {
  (pairs, expected) = each(
    ("a2 a1\nc2 a1\nd2 a1", "-,spare; b1,best guess"),
    // None of these would lend anything.
    ("a1 a2\na2 a1\nc1 -\nd1 -", "b1,best guess; b2,best guess"),
  )

  expect lines_for(compared(shuffled(crab(), u8(each(0..8))), biped(), pairs), "b1 b2") == expected
}

test "the CSV has each joint once, with its driver and its match" (cast: BorrowingCast, seed: u8) {
  both = cast.comparison(seed)
  (ours, theirs) = (both.character.skeleton, both.performer.skeleton)
  rows = csv(both).lines().map(line => line.split(',').list())
  expect rows[1..].map(row => "{row[0]}") == ours.names
  for joint, row in rows[1..] {
    link = both.matching.links[joint]
    if row[1] != "-" {
      expect both.performer.chain_of[joint_named(theirs, row[1])] == link.driver
    }

    expect (row[2] == "your pairing") == (both.pairings[joint] is not none)
    if row[2] is "your pairing" | "uncertain" { continue }

    expect not link.basis.is_uncertain
    expect (row[2] == "undriven") == (link.driver is none)
    expect (row[2] == "best guess") == (row[1] != "-")
  }
}

test "a skeleton that drives itself has no spare joint, and no wrong one that's certain" (
  body: LimbedBody,
) {
  both = compared(body.skeleton(), body.skeleton())
  for joint, entry in entries(both) {
    expect entry.verdict is not :spare
    if entry.verdict is :best { expect entry.driver == joint }
  }
}

test "a leg that's off by a joint is a best guess, until one of its joints is paired" {
  expect lines_for(compared(rig(person()), rig(person()), "lLeg1 lLeg1"), "rLeg2")
    == "rLeg2,best guess"
  expect lines_for(compared(rig(person()), rig(person()), "lLeg2 lLeg1"), "rLeg2")
    == "rLeg1,best guess"
}
