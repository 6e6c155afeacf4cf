// Whether a sensible pairing leaves the rest of the body as it was.
import ./bodies { arm_paths, mannequin, mannequin_on_pelvis, person, torso_path }
import ./joint_map { csv }
import ./people { Build, Outfit }
import ./readings { compared, drivers, in_suit, report, role_of }
import ./rigs { RunLength, from_paths, rig, shuffled }

const pigtails = "Head LPig1 LPig2 LPig3 LPig4, Head RPig1 RPig2 RPig3 RPig4"

test "pairing the head ends the spine at the chest, though a skirt hides the legs" {
  skirt = "LLeg3 LLeg4, RLeg3 RLeg4, RLeg1 SkirtA1 SkirtA2, RLeg1 SkirtB1 SkirtB2"
  body = "{mannequin()}, {skirt}, {pigtails}"
  expect csv(in_suit(body, "Head head, LArm1 larm1")) == """
    character,performer,match
    Hips,hips,best guess
    Spine,spine,best guess
    Chest,chest,best guess
    Neck,neck,best guess
    Head,head,your pairing
    LLeg1,-,undriven
    LLeg2,-,undriven
    LLeg3,-,undriven
    RLeg1,-,undriven
    RLeg2,-,undriven
    RLeg3,-,undriven
    LArm1,larm1,your pairing
    LArm2,larm2,best guess
    LArm3,larm3,best guess
    LArm4,larm4,best guess
    RArm1,rarm1,best guess
    RArm2,rarm2,best guess
    RArm3,rarm3,best guess
    RArm4,rarm4,best guess
    LLeg4,-,undriven
    RLeg4,-,undriven
    SkirtA1,-,undriven
    SkirtA2,-,undriven
    SkirtB1,-,undriven
    SkirtB2,-,undriven
    LPig1,-,undriven
    LPig2,-,undriven
    LPig3,-,undriven
    LPig4,-,undriven
    RPig1,-,undriven
    RPig2,-,undriven
    RPig3,-,undriven
    RPig4,-,undriven\n
    """

  expect role_of(in_suit(body, "Head head"), each("LLeg1", "RLeg1")) == :tail
}

test "the head doesn't drive the hips, whichever pair of limbs is hidden" {
  whip = "LArm4 W1 W2 W3 W4 W5"
  boot = "RLeg3 B1 B2 B3 B4 B5 B6"
  (body, hips) = each(
    ("{mannequin()}, {whip}", "hips"),
    ("{mannequin()}, {whip}, {boot}", "hips"),
    ("- {torso_path}, Hips Leg1 Leg2 Leg3 Leg4, Hips Peg1 Peg2, {arm_paths}", "hips"),
    // Unlike legs don't say where the spine begins, so here the hips are in the base.
    ("{mannequin_on_pelvis()}, {boot}", "-"),
  )

  both = in_suit("{body}, {pigtails}", "{each("Neck", "Head")} head")
  expect drivers(both, "Hips Chest Neck") == "{hips} hips neck"
}

test "unlike branches don't move the end of the spine if two pairs are found" {
  both =
    in_suit("{mannequin()}, {pigtails}, Neck A1 A2 A3, Neck B1 B2 B3 B4 B5 B6 B7 B8", "Head head")
  expect role_of(both, "Neck") == :head
}

test "pairing the head never makes it drive the hips, however unlike the limbs are" (
  build: Build,
  on_limbs: Outfit,
  hair: RunLength,
  seed: u8,
) {
  mounts = "rLeg1 lLeg2 rLeg{build.leg} lArm1 rArm2 lArm{build.arm} hips1"
  runs = "{build.runs(on_limbs, mounts)}, pig {hair + 2} head1, tig {hair + 2} head1"
  both = compared(shuffled(rig(runs), seed), rig(person()), "{each("neck1", "head1")} neck2")
  expect not drivers(both, "hips1").starts_with("neck1")
}

test "a peg leg counts as a leg when the head is paired" {
  pegged = "- {torso_path}, Hips Leg1 Leg2 Leg3 Leg4, Hips Peg1 Peg2, {arm_paths}"
  expect csv(in_suit("{pegged}, {pigtails}", "Head head, LArm1 larm1")) == """
    character,performer,match
    Hips,hips,best guess
    Spine,spine,best guess
    Chest,chest,best guess
    Neck,neck,best guess
    Head,head,your pairing
    Leg1,-,undriven
    Leg2,-,undriven
    Leg3,-,undriven
    Leg4,-,undriven
    Peg1,-,undriven
    Peg2,-,undriven
    LArm1,larm1,your pairing
    LArm2,larm2,best guess
    LArm3,larm3,best guess
    LArm4,larm4,best guess
    RArm1,rarm1,best guess
    RArm2,rarm2,best guess
    RArm3,rarm3,best guess
    RArm4,rarm4,best guess
    LPig1,-,undriven
    LPig2,-,undriven
    LPig3,-,undriven
    LPig4,-,undriven
    RPig1,-,undriven
    RPig2,-,undriven
    RPig3,-,undriven
    RPig4,-,undriven\n
    """
}

test "pairing the head ends the spine, though the performer's neck looks like its arms" {
  hair = "Head LPig1 LPig2 LPig3 LPig4 LPig5, Head RPig1 RPig2 RPig3 RPig4 RPig5"
  ours = from_paths("{mannequin()}, {hair}, Head Bun1 Bun2 Bun3")
  theirs = from_paths("""
    - hips spine chest, hips lleg1 lleg2 lleg3, hips rleg1 rleg2 rleg3,
    chest larm1 larm2 larm3, chest rarm1 rarm2 rarm3, chest neck head top
    """)

  pairs = "LLeg1 lleg1, RLeg1 rleg1, LArm1 larm1, RArm1 rarm1, Head head"
  expect report(compared(ours, theirs, pairs)) == """
    32 joints: 19 driven, 13 undriven. 0 uncertain.

    Part       Character     Driven by  Performer     Match         Notes
    spine      Hips..Chest   spine      hips..chest   best guess
    leg        LLeg1..LLeg3  leg        lleg1..lleg3  your pairing
    leg        RLeg1..RLeg3  leg        rleg1..rleg3  your pairing
    arm        LArm1..LArm4  arm        larm1..larm3  your pairing
    arm        RArm1..RArm4  arm        rarm1..rarm3  your pairing
    head       Neck..Head    head       neck..top     your pairing
      feature  LPig1..LPig5  -          -             undriven      x1
      feature  RPig1..RPig5  -          -             undriven      x1
      feature  Bun1..Bun3    -          -             undriven      x1

    x1  Undriven feature: LPig1, RPig1 and Bun1.\n
    """
}
