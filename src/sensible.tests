// Whether a sensible pairing leaves the rest of the body as it was.
import ./bodies { arm_paths, leg_paths, mannequin, mannequin_on_pelvis, person, torso_path }
import ./doubts
import ./joint_map { csv }
import ./people { Build, Outfit }
import ./readings { compared, drivers, in_suit, report, role_of }
import ./rigs { RunLength, from_paths, rig, shuffled }

test "pairing a pelvis with the hips leaves the figure upright" {
  expect csv(in_suit(mannequin_on_pelvis(), "LLeg1 lleg1, LArm1 larm1, Pelvis hips")) == """
    character,performer,match
    Hips,hips,best guess
    Spine,spine,best guess
    Chest,chest,best guess
    Neck,neck,best guess
    Head,head,best guess
    LLeg1,lleg1,your pairing
    LLeg2,lleg2,best guess
    LLeg3,lleg3,best guess
    RLeg1,rleg1,best guess
    RLeg2,rleg2,best guess
    RLeg3,rleg3,best guess
    LArm1,larm1,your pairing
    LArm2,larm2,best guess
    LArm3,larm3,best guess
    LArm4,larm4,best guess
    RArm1,rarm1,best guess
    RArm2,rarm2,best guess
    RArm3,rarm3,best guess
    RArm4,rarm4,best guess
    Pelvis,hips,your pairing\n
    """
}

test "pairing a pelvis with the hips doesn't break a tie for the spine, either way" {
  upper = "hips 1, spine 3 hips1, neck 2 spine3, lArm 3 spine3, rArm 3 spine3"
  tied = rig("{upper}, pelvis 1 hips1, lLeg 6 pelvis1, rLeg 6 pelvis1")
  expect drivers(compared(tied, rig(person()), each("", "pelvis1 hips1")), "lArm1") == "lLeg1?"
}

const toes = "LLeg3 LToeA1 LToeA2, LLeg3 LToeB1 LToeB2, RLeg3 RToeA1 RToeA2, RLeg3 RToeB1 RToeB2"

test "a later joint of the spine still rights a figure whose toes turned it over" {
  expect csv(
    in_suit("{mannequin_on_pelvis()}, {toes}", "LLeg1 lleg1, LArm1 larm1, Pelvis hips, Spine spine")
  ) == """
    character,performer,match
    Hips,hips,best guess
    Spine,spine,your pairing
    Chest,chest,best guess
    Neck,neck,best guess
    Head,head,best guess
    LLeg1,lleg1,your pairing
    LLeg2,lleg2,best guess
    LLeg3,lleg3,best guess
    RLeg1,rleg1,best guess
    RLeg2,rleg2,best guess
    RLeg3,rleg3,best guess
    LArm1,larm1,your pairing
    LArm2,larm2,best guess
    LArm3,larm3,best guess
    LArm4,larm4,best guess
    RArm1,rarm1,best guess
    RArm2,rarm2,best guess
    RArm3,rarm3,best guess
    RArm4,rarm4,best guess
    Pelvis,hips,your pairing
    LToeA1,-,undriven
    LToeA2,-,undriven
    LToeB1,-,undriven
    LToeB2,-,undriven
    RToeA1,-,undriven
    RToeA2,-,undriven
    RToeB1,-,undriven
    RToeB2,-,undriven\n
    """
}

test "a later joint of the spine counts though the joint before it is paired with the hips" {
  expect drivers(in_suit("{mannequin_on_pelvis()}, {toes}", "Spine hips"), "LArm1") == "lleg1?"
  expect drivers(in_suit("{mannequin_on_pelvis()}, {toes}", "Spine hips, Chest chest"), "LArm1")
    == "larm1?"
}

test "pairing the hips still leads the spine into a branch with more than one pair of limbs" {
  body = "- Root {torso_path}, {leg_paths}, {arm_paths}, Root Cart, Cart L1 L2 L3 L4 L5 L6 L7 L8 L9 L10 L11 L12 L13"
    + ", Cart R1 R2 R3 R4 R5 R6 R7 R8 R9 R10 R11 R12 R13"
  expect drivers(in_suit(body), "Chest") == "-"
  expect drivers(in_suit(body, "Hips hips"), "Chest Neck") == "hips neck"
}

test "pairing a backpack with the chest leaves the head driven" {
  expect csv(in_suit("{mannequin()}, Chest Pack", "LLeg1 lleg1, LArm1 larm1, Pack chest")) == """
    character,performer,match
    Hips,hips,best guess
    Spine,spine,best guess
    Chest,chest,best guess
    Neck,neck,best guess
    Head,head,best guess
    LLeg1,lleg1,your pairing
    LLeg2,lleg2,best guess
    LLeg3,lleg3,best guess
    RLeg1,rleg1,best guess
    RLeg2,rleg2,best guess
    RLeg3,rleg3,best guess
    LArm1,larm1,your pairing
    LArm2,larm2,best guess
    LArm3,larm3,best guess
    LArm4,larm4,best guess
    RArm1,rarm1,best guess
    RArm2,rarm2,best guess
    RArm3,rarm3,best guess
    RArm4,rarm4,best guess
    Pack,chest,your pairing\n
    """
}

test "a pairing with the spine doesn't choose the head" {
  (worn, pairs, expected) = each(
    ("pack 1 spine3", "hips1 hips1, pack1 spine3", "neck1"),
    ("pack 1 spine3", "pack1 hips1", "neck1"),
    ("pack 1 spine3", "neck1 spine3", "hips1"),
    // A cape is as close a call as it is with no pairings.
    ("cape 5 spine3", "cape1 spine3", "neck1?"),
    ("cape 3 spine3", "cape1 spine3", "neck1?"),
    ("cape 4 spine3, pack 2 spine3", "cape1 spine3, pack1 spine3", "neck1?"),
    // The pairings would take these out of their pairs, and so make rivals of them.
    ("lWing 4 spine3, rWing 4 spine3", "lWing1 spine3", "neck1"),
    ("lWing 4 spine3, rWing 5 spine3", "lWing1 spine3, rWing1 spine3", "neck1"),
    ("pack 1 spine3, l 3 pack1, r 3 pack1", "pack1 spine3, l1 spine3, r1 spine3", "neck1"),
  )

  both = compared(rig("{person()}, {worn}"), rig(person()), pairs)
  expect drivers(both, "neck1") == expected
  expect role_of(both, "neck1") == :head
}

test "a pairing with the head counts though the joint before it is paired with the spine" {
  both = in_suit("{mannequin()}, Chest Cape1 Cape2 Cape3", "Neck chest, Head head")
  expect role_of(both, "Neck") == :head and drivers(both, "Cape1") == "-"
}

const pigtails = "Head LPig1 LPig2 LPig3 LPig4, Head RPig1 RPig2 RPig3 RPig4"

test "pairing the head ends the spine at the chest, though a skirt hides the legs" {
  skirt = "LLeg3 LLeg4, RLeg3 RLeg4, RLeg1 SkirtA1 SkirtA2, RLeg1 SkirtB1 SkirtB2"
  body = "{mannequin()}, {skirt}, {pigtails}"
  expect csv(in_suit(body, "Head head, LArm1 larm1")) == """
    character,performer,match
    Hips,hips,best guess
    Spine,spine,best guess
    Chest,chest,best guess
    Neck,neck,best guess
    Head,head,your pairing
    LLeg1,-,undriven
    LLeg2,-,undriven
    LLeg3,-,undriven
    RLeg1,-,undriven
    RLeg2,-,undriven
    RLeg3,-,undriven
    LArm1,larm1,your pairing
    LArm2,larm2,best guess
    LArm3,larm3,best guess
    LArm4,larm4,best guess
    RArm1,rarm1,best guess
    RArm2,rarm2,best guess
    RArm3,rarm3,best guess
    RArm4,rarm4,best guess
    LLeg4,-,undriven
    RLeg4,-,undriven
    SkirtA1,-,undriven
    SkirtA2,-,undriven
    SkirtB1,-,undriven
    SkirtB2,-,undriven
    LPig1,-,undriven
    LPig2,-,undriven
    LPig3,-,undriven
    LPig4,-,undriven
    RPig1,-,undriven
    RPig2,-,undriven
    RPig3,-,undriven
    RPig4,-,undriven\n
    """

  expect role_of(in_suit(body, "Head head"), each("LLeg1", "RLeg1")) == :tail
}

test "the head doesn't drive the hips, whichever pair of limbs is hidden" {
  whip = "LArm4 W1 W2 W3 W4 W5"
  boot = "RLeg3 B1 B2 B3 B4 B5 B6"
  (body, hips) = each(
    ("{mannequin()}, {whip}", "hips"),
    ("{mannequin()}, {whip}, {boot}", "hips"),
    ("- {torso_path}, Hips Leg1 Leg2 Leg3 Leg4, Hips Peg1 Peg2, {arm_paths}", "hips"),
    // Unlike legs don't say where the spine begins, so here the hips are in the base.
    ("{mannequin_on_pelvis()}, {boot}", "-"),
  )

  both = in_suit("{body}, {pigtails}", "{each("Neck", "Head")} head")
  expect drivers(both, "Hips Chest Neck") == "{hips} hips neck"
}

test "unlike branches don't move the end of the spine if two pairs are found" {
  both =
    in_suit("{mannequin()}, {pigtails}, Neck A1 A2 A3, Neck B1 B2 B3 B4 B5 B6 B7 B8", "Head head")
  expect role_of(both, "Neck") == :head
}

test "pairing a pelvis with the hips changes no other part's driver" (
  build: Build,
  outfit: Outfit,
  seed: u8,
) {
  seated = Build { ..build, pelvis: max(build.pelvis, 1) }
  ours = shuffled(rig(seated.runs(outfit, "spine1 spine3 head1 lArm2")), seed)
  before = compared(ours, rig(person()))
  if before.character.chains.all(chain => chain.role is not :pelvis) { return }

  after = compared(ours, rig(person()), "pelvis{seated.pelvis} hips1")
  for joint, name in ours.names {
    if not name.starts_with("pelvis") {
      expect after.matching.links[joint].driver == before.matching.links[joint].driver
    }
  }
}

test "pairing strands on the upper body with the spine never makes one of them the head" (
  build: Build,
  outfit: Outfit,
  chosen: List<u8>,
  seed: u8,
) {
  ours = shuffled(rig(build.runs(outfit, "spine3 spine3 spine2")), seed)
  strands = ours.names.filter(name => name.starts_with("s") and name.ends_with("_1")).sorted()
  if strands.is_empty() { return }

  paired = Set.of(chosen.map(choice => strands[Int(choice) % strands.size]))
  before = compared(ours, rig(person()))
  after = compared(ours, rig(person()), paired.map(name => "{name} spine3").join(", "))
  for name in paired {
    if role_of(after, name) is :head {
      expect role_of(before, name) is :head or drivers(before, name).ends_with("?")
    }
  }

  if drivers(before, "head1") == "neck1" {
    // With fewer limbs above it, a pelvis can become a close call for the spine.
    is_close = build.pelvis > 0 and doubts.has_open_trunk(after.character)
    expect drivers(after, "head1") == if is_close { "neck1?" } else { "neck1" }
  }
}

test "pairing the head never makes it drive the hips, however unlike the limbs are" (
  build: Build,
  on_limbs: Outfit,
  hair: RunLength,
  seed: u8,
) {
  mounts = "rLeg1 lLeg2 rLeg{build.leg} lArm1 rArm2 lArm{build.arm} hips1"
  runs = "{build.runs(on_limbs, mounts)}, pig {hair + 2} head1, tig {hair + 2} head1"
  both = compared(shuffled(rig(runs), seed), rig(person()), "{each("neck1", "head1")} neck2")
  expect not drivers(both, "hips1").starts_with("neck1")
}

test "a peg leg counts as a leg when the head is paired" {
  pegged = "- {torso_path}, Hips Leg1 Leg2 Leg3 Leg4, Hips Peg1 Peg2, {arm_paths}"
  expect csv(in_suit("{pegged}, {pigtails}", "Head head, LArm1 larm1")) == """
    character,performer,match
    Hips,hips,best guess
    Spine,spine,best guess
    Chest,chest,best guess
    Neck,neck,best guess
    Head,head,your pairing
    Leg1,-,undriven
    Leg2,-,undriven
    Leg3,-,undriven
    Leg4,-,undriven
    Peg1,-,undriven
    Peg2,-,undriven
    LArm1,larm1,your pairing
    LArm2,larm2,best guess
    LArm3,larm3,best guess
    LArm4,larm4,best guess
    RArm1,rarm1,best guess
    RArm2,rarm2,best guess
    RArm3,rarm3,best guess
    RArm4,rarm4,best guess
    LPig1,-,undriven
    LPig2,-,undriven
    LPig3,-,undriven
    LPig4,-,undriven
    RPig1,-,undriven
    RPig2,-,undriven
    RPig3,-,undriven
    RPig4,-,undriven\n
    """
}

test "pairing the head ends the spine, though the performer's neck looks like its arms" {
  hair = "Head LPig1 LPig2 LPig3 LPig4 LPig5, Head RPig1 RPig2 RPig3 RPig4 RPig5"
  ours = from_paths("{mannequin()}, {hair}, Head Bun1 Bun2 Bun3")
  theirs = from_paths("""
    - hips spine chest, hips lleg1 lleg2 lleg3, hips rleg1 rleg2 rleg3,
    chest larm1 larm2 larm3, chest rarm1 rarm2 rarm3, chest neck head top
    """)

  pairs = "LLeg1 lleg1, RLeg1 rleg1, LArm1 larm1, RArm1 rarm1, Head head"
  expect report(compared(ours, theirs, pairs)) == """
    32 joints: 19 driven, 13 undriven. 0 uncertain.

    Part       Character     Driven by  Performer     Match         Notes
    spine      Hips..Chest   spine      hips..chest   best guess
    leg        LLeg1..LLeg3  leg        lleg1..lleg3  your pairing
    leg        RLeg1..RLeg3  leg        rleg1..rleg3  your pairing
    arm        LArm1..LArm4  arm        larm1..larm3  your pairing
    arm        RArm1..RArm4  arm        rarm1..rarm3  your pairing
    head       Neck..Head    head       neck..top     your pairing
      feature  LPig1..LPig5  -          -             undriven      x1
      feature  RPig1..RPig5  -          -             undriven      x1
      feature  Bun1..Bun3    -          -             undriven      x1

    x1  Undriven feature: LPig1, RPig1 and Bun1.\n
    """
}
