// Rule 9: pairing the performer's head ends the spine, so that the head never drives the hips.
import ./bodies {
  arm_paths, doll, doll_arms, doll_legs, doll_suit, doll_torso, mannequin, mannequin_on_pelvis,
  person, pigtails_and_bun, torso_path,
}
import ./joint_map { csv }
import ./people { Build, Doll, Hair, Outfit }
import ./readings {
  chain_named, compared, doll_frame, drivers, frame, in_doll_suit, in_suit, link_of, report,
  role_of,
}
import ./rigs { RunLength, from_paths, joint_named, rig, shuffled }

const bare_arms = "lArm 4 chest1, rArm 4 chest1"

fn hairy_without_hands() -> Text { "{doll_torso}, {doll_legs}, {bare_arms}, {pigtails_and_bun}" }

test "pairing the neck ends the spine at the arms" {
  expect report(in_doll_suit(hairy_without_hands(), "neck1 neck1")) == """
    32 joints: 19 driven, 13 undriven. 14 uncertain.

    Part       Character      Driven by  Performer      Match         Notes
    spine      hips1..chest1  spine      hips1..chest1  best guess
    leg        lLeg1..lLeg3   leg        lLeg1..lLeg3   uncertain     ?1
    leg        rLeg1..rLeg3   leg        rLeg1..rLeg3   uncertain     ?1
    arm        lArm1..lArm4   arm        lArm1..lArm5   uncertain     ?2
    arm        rArm1..rArm4   arm        rArm1..rArm5   uncertain     ?2
    head       neck1..head1   head       neck1..head1   your pairing
      feature  pig1..pig5     -          -              undriven      x1
      feature  tig1..tig5     -          -              undriven      x1
      feature  bun1..bun3     -          -              undriven      x1

    ?1  Too close to call: lLeg1 and rLeg1 could go with lLeg1 and rLeg1 in more than one way.
    ?2  Too close to call: lArm1 and rArm1 could go with lArm1 and rArm1 in more than one way.
    x1  Undriven feature: pig1, tig1 and bun1.\n
    """
}

test "pairing the head does as well as pairing the neck" {
  expect report(in_doll_suit(hairy_without_hands(), "head1 head1\nlArm1 lArm1\nlLeg1 lLeg1")) == """
    32 joints: 19 driven, 13 undriven. 0 uncertain.

    Part       Character      Driven by  Performer      Match         Notes
    spine      hips1..chest1  spine      hips1..chest1  best guess
    leg        lLeg1..lLeg3   leg        lLeg1..lLeg3   your pairing
    leg        rLeg1..rLeg3   leg        rLeg1..rLeg3   best guess
    arm        lArm1..lArm4   arm        lArm1..lArm5   your pairing
    arm        rArm1..rArm4   arm        rArm1..rArm5   best guess
    head       neck1..head1   head       neck1..head1   your pairing
      feature  pig1..pig5     -          -              undriven      x1
      feature  tig1..tig5     -          -              undriven      x1
      feature  bun1..bun3     -          -              undriven      x1

    x1  Undriven feature: pig1, tig1 and bun1.\n
    """
}

test "the head begins after the last limbs before the first joint that's paired with it" {
  back = "hips 1, back 2 hips1, chest 1 back2, neck 3 chest1, lFore 4 back1, rFore 4 back1"
  centaur = "{back}, {doll_legs}, {bare_arms}, lEar 3 neck2, rEar 3 neck2, pig 5 neck3, tig 5 neck3"
  spine_with =
    each(("neck1", "chest1"), ("neck2", "chest1"), ("neck3", "neck2"), ("chest1", "back1"))
  body = in_doll_suit("{centaur}, bun 3 neck3", "{spine_with.0} head1").character
  expect body.span(body.spine().joints) == "hips1..{spine_with.1}"
  both = in_doll_suit("{centaur}, bun 3 neck3", "neck3 head1\nneck1 neck1\nhips1 head1").character
  expect both.span(both.spine().joints) == "hips1..chest1"
}

test "legs and arms may leave one joint" {
  body = "hips 1, neck 1 hips1, head 1 neck1, {doll_legs}, {doll_arms("hips1")}, {pigtails_and_bun}"
  expect frame(in_doll_suit(body, "head1 head1").character) == doll_frame.replace("..chest1", "")
}

test "the head doesn't drive the hips of a stick figure whose hair is longer than its limbs" {
  (leg, arm) = each((2, 2), (2, 4), (4, 2))
  limbs = "lLeg {leg} hips1, rLeg {leg} hips1, lArm {arm} chest1, rArm {arm} chest1"
  both = in_doll_suit("{doll_torso}, {limbs}, {pigtails_and_bun}", "{each("neck1", "head1")} head1")
  body = both.character
  expect body.span(chain_named(body, "head1").joints) == "neck1..head1"
}

test "pairing a joint before the arms with the head leaves the spine as it was" {
  body = in_doll_suit(hairy_without_hands(), "{each("hips1", "spine1", "chest1")} head1").character
  expect body.span(body.spine().joints) == "hips1..head1"
}

const pigtails = "Head LPig1 LPig2 LPig3 LPig4, Head RPig1 RPig2 RPig3 RPig4"

test "pairing the head ends the spine at the chest, though a skirt hides the legs" {
  skirt = "LLeg3 LLeg4, RLeg3 RLeg4, RLeg1 SkirtA1 SkirtA2, RLeg1 SkirtB1 SkirtB2"
  body = "{mannequin()}, {skirt}, {pigtails}"
  expect csv(in_suit(body, "Head head, LArm1 larm1")) == """
    character,performer,match
    Hips,hips,best guess
    Spine,spine,best guess
    Chest,chest,best guess
    Neck,neck,best guess
    Head,head,your pairing
    LLeg1,-,undriven
    LLeg2,-,undriven
    LLeg3,-,undriven
    RLeg1,-,undriven
    RLeg2,-,undriven
    RLeg3,-,undriven
    LArm1,larm1,your pairing
    LArm2,larm2,best guess
    LArm3,larm3,best guess
    LArm4,larm4,best guess
    RArm1,rarm1,best guess
    RArm2,rarm2,best guess
    RArm3,rarm3,best guess
    RArm4,rarm4,best guess
    LLeg4,-,undriven
    RLeg4,-,undriven
    SkirtA1,-,undriven
    SkirtA2,-,undriven
    SkirtB1,-,undriven
    SkirtB2,-,undriven
    LPig1,-,undriven
    LPig2,-,undriven
    LPig3,-,undriven
    LPig4,-,undriven
    RPig1,-,undriven
    RPig2,-,undriven
    RPig3,-,undriven
    RPig4,-,undriven\n
    """

  expect role_of(in_suit(body, "Head head"), each("LLeg1", "RLeg1")) == :tail
}

test "a peg leg counts as a leg when the head is paired" {
  pegged = "- {torso_path}, Hips Leg1 Leg2 Leg3 Leg4, Hips Peg1 Peg2, {arm_paths}"
  expect csv(in_suit("{pegged}, {pigtails}", "Head head, LArm1 larm1")) == """
    character,performer,match
    Hips,hips,best guess
    Spine,spine,best guess
    Chest,chest,best guess
    Neck,neck,best guess
    Head,head,your pairing
    Leg1,-,undriven
    Leg2,-,undriven
    Leg3,-,undriven
    Leg4,-,undriven
    Peg1,-,undriven
    Peg2,-,undriven
    LArm1,larm1,your pairing
    LArm2,larm2,best guess
    LArm3,larm3,best guess
    LArm4,larm4,best guess
    RArm1,rarm1,best guess
    RArm2,rarm2,best guess
    RArm3,rarm3,best guess
    RArm4,rarm4,best guess
    LPig1,-,undriven
    LPig2,-,undriven
    LPig3,-,undriven
    LPig4,-,undriven
    RPig1,-,undriven
    RPig2,-,undriven
    RPig3,-,undriven
    RPig4,-,undriven\n
    """
}

test "the head doesn't drive the hips, whichever pair of limbs is hidden" {
  whip = "LArm4 W1 W2 W3 W4 W5"
  boot = "RLeg3 B1 B2 B3 B4 B5 B6"
  (body, hips) = each(
    ("{mannequin()}, {whip}", "hips"),
    ("{mannequin()}, {whip}, {boot}", "hips"),
    ("- {torso_path}, Hips Leg1 Leg2 Leg3 Leg4, Hips Peg1 Peg2, {arm_paths}", "hips"),
    // Unlike legs don't say where the spine begins, so here the hips are in the base.
    ("{mannequin_on_pelvis()}, {boot}", "-"),
  )

  both = in_suit("{body}, {pigtails}", "{each("Neck", "Head")} head")
  expect drivers(both, "Hips Chest Neck") == "{hips} hips neck"
}

test "unlike branches don't move the end of the spine if two pairs are found" {
  both =
    in_suit("{mannequin()}, {pigtails}, Neck A1 A2 A3, Neck B1 B2 B3 B4 B5 B6 B7 B8", "Head head")
  expect role_of(both, "Neck") == :head
}

test "pairing the head ends the spine, though the performer's neck looks like its arms" {
  hair = "Head LPig1 LPig2 LPig3 LPig4 LPig5, Head RPig1 RPig2 RPig3 RPig4 RPig5"
  ours = from_paths("{mannequin()}, {hair}, Head Bun1 Bun2 Bun3")
  theirs = from_paths("""
    - hips spine chest, hips lleg1 lleg2 lleg3, hips rleg1 rleg2 rleg3,
    chest larm1 larm2 larm3, chest rarm1 rarm2 rarm3, chest neck head top
    """)

  pairs = "LLeg1 lleg1, RLeg1 rleg1, LArm1 larm1, RArm1 rarm1, Head head"
  expect report(compared(ours, theirs, pairs)) == """
    32 joints: 19 driven, 13 undriven. 0 uncertain.

    Part       Character     Driven by  Performer     Match         Notes
    spine      Hips..Chest   spine      hips..chest   best guess
    leg        LLeg1..LLeg3  leg        lleg1..lleg3  your pairing
    leg        RLeg1..RLeg3  leg        rleg1..rleg3  your pairing
    arm        LArm1..LArm4  arm        larm1..larm3  your pairing
    arm        RArm1..RArm4  arm        rarm1..rarm3  your pairing
    head       Neck..Head    head       neck..top     your pairing
      feature  LPig1..LPig5  -          -             undriven      x1
      feature  RPig1..RPig5  -          -             undriven      x1
      feature  Bun1..Bun3    -          -             undriven      x1

    x1  Undriven feature: LPig1, RPig1 and Bun1.\n
    """
}

type Actor = plain | neck_like_arms | neck_like_cape

fn Actor.runs(self) -> Text {
  match self {
    :plain => doll_suit()
    :neck_like_arms => "{doll_torso}, top 1 head1, {doll_legs}, lArm 3 chest1, rArm 3 chest1"
    :neck_like_cape => "{doll()}, cape 2 chest1"
  }
}

type Choices = List<u8> where 1 <= it.size <= 3

test "a pairing beyond the arms never makes the head drive the hips" (
  drawn: Doll,
  has_hands: Bool,
  hair: Hair,
  chosen: Choices,
  actor: Actor,
  seed: u8,
) {
  bald: Text = if has_hands { drawn.runs() } else { "{drawn.armless()}, {bare_arms}" }
  ours = shuffled(rig("{bald}{drawn.hair(hair)}"), seed)
  theirs = shuffled(rig(actor.runs()), seed)
  beyond = ours.names.filter(name => name.starts_with("neck") or name.starts_with("hair")).sorted()
  paired = Set.of(chosen.map(choice => beyond.reversed()[Int(choice) % beyond.size]))
  pairs = paired.map(name => "{name} head1").join("\n")
  both = compared(ours, theirs, pairs)
  expect link_of(both, "hips1").driver == both.performer.chain_of[joint_named(theirs, "hips1")]
}

test "pairing the head never makes it drive the hips, however unlike the limbs are" (
  build: Build,
  on_limbs: Outfit,
  hair: RunLength,
  seed: u8,
) {
  mounts = "rLeg1 lLeg2 rLeg{build.leg} lArm1 rArm2 lArm{build.arm} hips1"
  runs = "{build.runs(on_limbs, mounts)}, pig {hair + 2} head1, tig {hair + 2} head1"
  both = compared(shuffled(rig(runs), seed), rig(person()), "{each("neck1", "head1")} neck2")
  expect not drivers(both, "hips1").starts_with("neck1")
}
