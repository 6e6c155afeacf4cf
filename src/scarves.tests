// Rule 10: a scarf doesn't take a performer's arm from an arm with a hand.
import ./bodies { arm_with_hand, hand, on_both_sides, on_torso, suit, symmetrical }
import ./models { is_strand, outline }
import ./people { LongRun }
import ./readings { chain_named, compared, driver_role, drivers, report }
import ./rigs { Growths, grown, joint_named, shuffled, with_limbs }
import ./skeleton { Skeleton }

fn in_scarf() -> Skeleton { symmetrical("*Leg 3 Hips, {arm_with_hand}, *Tie 4 Chest") }

fn with_hook(length: Int) -> Skeleton {
  arms = "{arm_with_hand.replace("*", "L")}, RArm {length} Chest"
  on_torso("{on_both_sides("*Leg 3 Hips")}, {arms}, {on_both_sides("*Tie 4 Chest")}")
}

test "the performer's arms drive the arms, and not the scarf" {
  expect report(compared(in_scarf(), suit())) == """
    41 joints: 17 driven, 24 undriven. 28 uncertain.

    Part      Character     Driven by  Performer     Match                Notes
    spine     Hips..Chest   spine      hips..chest   best guess
    leg       LLeg1..LLeg3  leg        lleg1..lleg3  uncertain            ?1
    leg       RLeg1..RLeg3  leg        rleg1..rleg3  uncertain            ?1
    arm       LArm1..LArm3  arm        larm1..larm4  uncertain            ?2
      finger  LA1..LA2      -          -             undriven, uncertain  x2 (as its arm is)
      finger  LB1..LB2      -          -             undriven, uncertain  x2 (as its arm is)
      finger  LC1..LC2      -          -             undriven, uncertain  x2 (as its arm is)
      finger  LD1..LD2      -          -             undriven, uncertain  x2 (as its arm is)
    arm       RArm1..RArm3  arm        rarm1..rarm4  uncertain            ?2
      finger  RA1..RA2      -          -             undriven, uncertain  x2 (as its arm is)
      finger  RB1..RB2      -          -             undriven, uncertain  x2 (as its arm is)
      finger  RC1..RC2      -          -             undriven, uncertain  x2 (as its arm is)
      finger  RD1..RD2      -          -             undriven, uncertain  x2 (as its arm is)
    arm       LTie1..LTie4  -          -             undriven             x1
    arm       RTie1..RTie4  -          -             undriven             x1
    head      Neck..Head    head       neck..head    best guess

    ?1  Too close to call: LLeg1 and RLeg1 could go with lleg1 and rleg1 in more than one way.
    ?2  Too close to call: LArm1 and RArm1 could go with larm1 and rarm1 in more than one way.
    x1  Undriven arm: LTie1 and RTie1.
    x2  Undriven finger: LA1, LB1, LC1, LD1, RA1, RB1, RC1 and RD1.\n
    """
}

test "a hook that's paired with a hand comes before the scarf too" {
  expect report(compared(with_hook(7), suit())) == """
    37 joints: 21 driven, 16 undriven. 24 uncertain.

    Part      Character     Driven by  Performer     Match                Notes
    spine     Hips..Chest   spine      hips..chest   best guess
    leg       LLeg1..LLeg3  leg        lleg1..lleg3  uncertain            ?1
    leg       RLeg1..RLeg3  leg        rleg1..rleg3  uncertain            ?1
    arm       LTie1..LTie4  -          -             undriven             x1
    arm       RTie1..RTie4  -          -             undriven             x1
    arm       LArm1..LArm3  arm        larm1..larm4  uncertain            ?2 ?3
      finger  LA1..LA2      -          -             undriven, uncertain  x2 (as its arm is)
      finger  LB1..LB2      -          -             undriven, uncertain  x2 (as its arm is)
      finger  LC1..LC2      -          -             undriven, uncertain  x2 (as its arm is)
      finger  LD1..LD2      -          -             undriven, uncertain  x2 (as its arm is)
    arm       RArm1..RArm7  arm        rarm1..rarm4  uncertain            ?2 ?3
    head      Neck..Head    head       neck..head    best guess

    ?1  Too close to call: LLeg1 and RLeg1 could go with lleg1 and rleg1 in more than one way.
    ?2  Too close to call: LArm1 and RArm1 could go with larm1 and rarm1 in more than one way.
    ?3  In the character, LArm1 and RArm1 look like a pair, but their structures differ, so they aren't mirrored.
    x1  Undriven arm: LTie1 and RTie1.
    x2  Undriven finger: LA1, LB1, LC1 and LD1.\n
    """
}

test "a strand follows its partner, once that's paired with an arm" {
  expect report(compared(in_scarf(), suit(), "LTie1 larm1")) == """
    41 joints: 19 driven, 22 undriven. 6 uncertain.

    Part      Character     Driven by  Performer     Match         Notes
    spine     Hips..Chest   spine      hips..chest   best guess
    leg       LLeg1..LLeg3  leg        lleg1..lleg3  uncertain     ?1
    leg       RLeg1..RLeg3  leg        rleg1..rleg3  uncertain     ?1
    arm       LArm1..LArm3  -          -             undriven      x1
      finger  LA1..LA2      -          -             undriven
      finger  LB1..LB2      -          -             undriven
      finger  LC1..LC2      -          -             undriven
      finger  LD1..LD2      -          -             undriven
    arm       RArm1..RArm3  -          -             undriven      x1
      finger  RA1..RA2      -          -             undriven
      finger  RB1..RB2      -          -             undriven
      finger  RC1..RC2      -          -             undriven
      finger  RD1..RD2      -          -             undriven
    arm       LTie1..LTie4  arm        larm1..larm4  your pairing
    arm       RTie1..RTie4  arm        rarm1..rarm4  best guess
    head      Neck..Head    head       neck..head    best guess

    ?1  Too close to call: LLeg1 and RLeg1 could go with lleg1 and rleg1 in more than one way.
    x1  Undriven arm: LArm1 and RArm1, with what hangs from there.\n
    """
}

test "with no hands, the strands that fit best are driven" {
  expect report(compared(symmetrical("*Leg 3 Hips, *Arm 3 Chest, *Tie 4 Chest"), suit())) == """
    25 joints: 19 driven, 6 undriven. 14 uncertain.

    Part   Character     Driven by  Performer     Match       Notes
    spine  Hips..Chest   spine      hips..chest   best guess
    leg    LLeg1..LLeg3  leg        lleg1..lleg3  uncertain   ?1
    leg    RLeg1..RLeg3  leg        rleg1..rleg3  uncertain   ?1
    arm    LTie1..LTie4  arm        larm1..larm4  uncertain   ?2
    arm    RTie1..RTie4  arm        rarm1..rarm4  uncertain   ?2
    arm    LArm1..LArm3  -          -             undriven    x1
    arm    RArm1..RArm3  -          -             undriven    x1
    head   Neck..Head    head       neck..head    best guess

    ?1  Too close to call: LLeg1 and RLeg1 could go with lleg1 and rleg1 in more than one way.
    ?2  Too close to call: LTie1 and RTie1 could go with larm1 and rarm1 in more than one way.
    x1  Undriven arm: LArm1 and RArm1.\n
    """
}

type Wear = sleeves | sword | fifth_finger
type ScarfMount = chest | mount | neck
data Ribbons { length: LongRun, place: ScarfMount }
type Scarves = List<Ribbons> where 1 <= it.size <= 3

test "arms with hands are driven by the arms, whatever strands hang near them" (
  scarves: Scarves,
  wear: List<Wear>,
  arm: LongRun,
  has_fingers: Bool,
  seed: u8,
) {
  var limbs = "*Leg 3 Hips, {arm_with_hand}"
  if wear.has(:sleeves) { limbs += ", *Sleeve 3 *Arm2" }
  if wear.has(:fifth_finger) { limbs += ", *E 2 *Arm3" }
  var runs = on_both_sides(limbs)
  if wear.has(:sword) { runs += ", Sword 1 RArm3" }
  if scarves.any(scarf => scarf.place is :mount) { runs += ", Mount 1 Chest" }
  for number, scarf in scarves {
    parent: Text = match scarf.place {
      :chest => "Chest"
      :mount => "Mount1"
      :neck => "Neck"
    }

    runs += ", {on_both_sides("*Tie{number}_ {scarf.length} {parent}")}"
  }

  fingers: Text = if has_fingers { ", {hand("*", "*Arm{arm}")}" } else { "" }
  ours = shuffled(on_torso(runs), seed)
  both = compared(ours, symmetrical("*Leg 3 Hips, *Arm {arm} Chest{fingers}"))
  expect driver_role(both, each("LArm1", "RArm1")) == :arm
}

test "on any body with hands, pairs of strands get just the arms that are left over" (
  steps: Growths,
  chest: u8,
  arm: LongRun,
  has_four_arms: Bool,
) {
  tree = grown(steps)
  ours = with_limbs(tree, chest)
  more: Text = if has_four_arms { ", *Low 4 Chest" } else { "" }
  both = compared(ours, symmetrical("*Leg 3 Hips, *Arm {arm} Chest{more}"))
  var has_hand = false, is_other_arm_left_out = false, is_strand_driven = false, driven = 0
  arms = both.character.chains.filter(chain => chain.role is :arm)
  for chain in arms {
    is_driven = driver_role(both, ours.names[chain.first()]) == :arm
    if is_driven { driven += 1 }
    if chain.first() >= tree.size() and outline(ours, chain.last()) == "({"(())".repeat(4)})" {
      has_hand = true
    }

    if chain.pair is some(pair) and is_strand(ours, pair.left) and is_strand(ours, pair.right) {
      if is_driven { is_strand_driven = true }
    } else if not is_driven {
      is_other_arm_left_out = true
    }
  }

  if has_hand { expect not (is_strand_driven and is_other_arm_left_out) }
  expect driven == min(arms.size, both.performer.chains.count(chain => chain.role is :arm))
}

test "two strands are a scarf even if their lengths differ" {
  runs = "{on_both_sides("*Leg 3 Hips, {arm_with_hand}")}, LTie 4 Chest, RTie 5 Chest"
  expect drivers(compared(on_torso(runs), suit()), "LArm1 RArm1 LTie1 RTie1")
    == "larm1? rarm1? -? -?"
}

test "a scarf takes a driver that's left over, ahead of a spare leg" {
  four_arms = symmetrical("*Leg 3 Hips, *Arm 4 Chest, *Low 7 Chest")
  centaur = symmetrical("*Leg 3 Hips, *Fore 7 Spine, {arm_with_hand}, *Tie 4 Chest")
  expect drivers(compared(centaur, four_arms), "LArm1 LTie1 LFore1") == "LArm1? LLow1? -"
  mermaid = symmetrical("{arm_with_hand}, *Tie 4 Chest")
  expect drivers(compared(mermaid, suit()), "LArm1 LTie1") == "larm1? lleg1?"
}

test "a hook as long as the scarf follows the hand, and the scarf's end follows the other end" {
  (paired, follower) = each(("LArm1", "RTie1"), ("LTie1", "RArm1"))
  both = compared(with_hook(4), suit(), "{paired} larm1")
  body = both.character
  pair = chain_named(body, paired).pair
  expect pair?.right == joint_named(body.skeleton, follower)
  expect drivers(both, follower) == "rarm1?"
}

test "forked wings can still take the arms, until one arm is paired" {
  winged = symmetrical("*Leg 3 Hips, {arm_with_hand}, *Wing 4 Chest, *Rib 1 *Wing4, *Tip 1 *Wing4")
  expect drivers(compared(winged, suit()), "LArm1 LWing1") == "- larm1?"
  expect drivers(compared(winged, suit(), "RArm1 rarm1"), "LArm1 LWing1") == "larm1 -"
}

test "hands that are read as legs get the arms once one is paired" {
  ours = symmetrical("{arm_with_hand.replace("Chest", "Spine")}, *Tie 4 Chest")
  expect drivers(compared(ours, suit()), "LArm1 LTie1") == "lleg1? larm1?"
  expect drivers(compared(ours, suit(), "RArm1 rarm1"), "LArm1") == "larm1"
}
