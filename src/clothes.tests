// Whether a character keeps its arms and its shins, whatever it wears.
import ./anatomy { Anatomy }
import ./bodies { arm_with_hand, hand, on_both_sides, on_torso, suit, symmetrical }
import ./models { is_strand, outline }
import ./portrait
import ./readings { chain_named, compared, driver_role, drivers, report }
import ./rigs { Growths, grown, joint_named, shuffled, with_limbs }
import ./skeleton { Skeleton }

fn in_scarf() -> Skeleton { symmetrical("*Leg 3 Hips, {arm_with_hand}, *Tie 4 Chest") }

fn with_hook(length: Int) -> Skeleton {
  arms = "{arm_with_hand.replace("*", "L")}, RArm {length} Chest"
  on_torso("{on_both_sides("*Leg 3 Hips")}, {arms}, {on_both_sides("*Tie 4 Chest")}")
}

test "the performer's arms drive the arms, and not the scarf" {
  expect report(compared(in_scarf(), suit())) == """
    41 joints: 17 driven, 24 undriven. 28 uncertain.

    Part      Character     Driven by  Performer     Match                Notes
    spine     Hips..Chest   spine      hips..chest   best guess
    leg       LLeg1..LLeg3  leg        lleg1..lleg3  uncertain            ?1
    leg       RLeg1..RLeg3  leg        rleg1..rleg3  uncertain            ?1
    arm       LArm1..LArm3  arm        larm1..larm4  uncertain            ?2
      finger  LA1..LA2      -          -             undriven, uncertain  x2 (as its arm is)
      finger  LB1..LB2      -          -             undriven, uncertain  x2 (as its arm is)
      finger  LC1..LC2      -          -             undriven, uncertain  x2 (as its arm is)
      finger  LD1..LD2      -          -             undriven, uncertain  x2 (as its arm is)
    arm       RArm1..RArm3  arm        rarm1..rarm4  uncertain            ?2
      finger  RA1..RA2      -          -             undriven, uncertain  x2 (as its arm is)
      finger  RB1..RB2      -          -             undriven, uncertain  x2 (as its arm is)
      finger  RC1..RC2      -          -             undriven, uncertain  x2 (as its arm is)
      finger  RD1..RD2      -          -             undriven, uncertain  x2 (as its arm is)
    arm       LTie1..LTie4  -          -             undriven             x1
    arm       RTie1..RTie4  -          -             undriven             x1
    head      Neck..Head    head       neck..head    best guess

    ?1  Too close to call: LLeg1 and RLeg1 could go with lleg1 and rleg1 in more than one way.
    ?2  Too close to call: LArm1 and RArm1 could go with larm1 and rarm1 in more than one way.
    x1  Undriven arm: LTie1 and RTie1.
    x2  Undriven finger: LA1, LB1, LC1, LD1, RA1, RB1, RC1 and RD1.\n
    """
}

test "a hook that's paired with a hand comes before the scarf too" {
  expect report(compared(with_hook(7), suit())) == """
    37 joints: 21 driven, 16 undriven. 24 uncertain.

    Part      Character     Driven by  Performer     Match                Notes
    spine     Hips..Chest   spine      hips..chest   best guess
    leg       LLeg1..LLeg3  leg        lleg1..lleg3  uncertain            ?1
    leg       RLeg1..RLeg3  leg        rleg1..rleg3  uncertain            ?1
    arm       LTie1..LTie4  -          -             undriven             x1
    arm       RTie1..RTie4  -          -             undriven             x1
    arm       LArm1..LArm3  arm        larm1..larm4  uncertain            ?2 ?3
      finger  LA1..LA2      -          -             undriven, uncertain  x2 (as its arm is)
      finger  LB1..LB2      -          -             undriven, uncertain  x2 (as its arm is)
      finger  LC1..LC2      -          -             undriven, uncertain  x2 (as its arm is)
      finger  LD1..LD2      -          -             undriven, uncertain  x2 (as its arm is)
    arm       RArm1..RArm7  arm        rarm1..rarm4  uncertain            ?2 ?3
    head      Neck..Head    head       neck..head    best guess

    ?1  Too close to call: LLeg1 and RLeg1 could go with lleg1 and rleg1 in more than one way.
    ?2  Too close to call: LArm1 and RArm1 could go with larm1 and rarm1 in more than one way.
    ?3  In the character, LArm1 and RArm1 look like a pair, but their structures differ, so they aren't mirrored.
    x1  Undriven arm: LTie1 and RTie1.
    x2  Undriven finger: LA1, LB1, LC1 and LD1.\n
    """
}

test "a strand follows its partner, once that's paired with an arm" {
  expect report(compared(in_scarf(), suit(), "LTie1 larm1")) == """
    41 joints: 19 driven, 22 undriven. 6 uncertain.

    Part      Character     Driven by  Performer     Match         Notes
    spine     Hips..Chest   spine      hips..chest   best guess
    leg       LLeg1..LLeg3  leg        lleg1..lleg3  uncertain     ?1
    leg       RLeg1..RLeg3  leg        rleg1..rleg3  uncertain     ?1
    arm       LArm1..LArm3  -          -             undriven      x1
      finger  LA1..LA2      -          -             undriven
      finger  LB1..LB2      -          -             undriven
      finger  LC1..LC2      -          -             undriven
      finger  LD1..LD2      -          -             undriven
    arm       RArm1..RArm3  -          -             undriven      x1
      finger  RA1..RA2      -          -             undriven
      finger  RB1..RB2      -          -             undriven
      finger  RC1..RC2      -          -             undriven
      finger  RD1..RD2      -          -             undriven
    arm       LTie1..LTie4  arm        larm1..larm4  your pairing
    arm       RTie1..RTie4  arm        rarm1..rarm4  best guess
    head      Neck..Head    head       neck..head    best guess

    ?1  Too close to call: LLeg1 and RLeg1 could go with lleg1 and rleg1 in more than one way.
    x1  Undriven arm: LArm1 and RArm1, with what hangs from there.\n
    """
}

test "with no hands, the strands that fit best are driven" {
  expect report(compared(symmetrical("*Leg 3 Hips, *Arm 3 Chest, *Tie 4 Chest"), suit())) == """
    25 joints: 19 driven, 6 undriven. 14 uncertain.

    Part   Character     Driven by  Performer     Match       Notes
    spine  Hips..Chest   spine      hips..chest   best guess
    leg    LLeg1..LLeg3  leg        lleg1..lleg3  uncertain   ?1
    leg    RLeg1..RLeg3  leg        rleg1..rleg3  uncertain   ?1
    arm    LTie1..LTie4  arm        larm1..larm4  uncertain   ?2
    arm    RTie1..RTie4  arm        rarm1..rarm4  uncertain   ?2
    arm    LArm1..LArm3  -          -             undriven    x1
    arm    RArm1..RArm3  -          -             undriven    x1
    head   Neck..Head    head       neck..head    best guess

    ?1  Too close to call: LLeg1 and RLeg1 could go with lleg1 and rleg1 in more than one way.
    ?2  Too close to call: LTie1 and RTie1 could go with larm1 and rarm1 in more than one way.
    x1  Undriven arm: LArm1 and RArm1.\n
    """
}

type LongRun = u8 where 3 <= it <= 7
type Wear = sleeves | sword | fifth_finger
type ScarfMount = chest | mount | neck
data Ribbons { length: LongRun, place: ScarfMount }
type Scarves = List<Ribbons> where 1 <= it.size <= 3

test "arms with hands are driven by the arms, whatever strands hang near them" (
  scarves: Scarves,
  wear: List<Wear>,
  arm: LongRun,
  has_fingers: Bool,
  seed: u8,
) {
  var limbs = "*Leg 3 Hips, {arm_with_hand}"
  if wear.has(:sleeves) { limbs += ", *Sleeve 3 *Arm2" }
  if wear.has(:fifth_finger) { limbs += ", *E 2 *Arm3" }
  var runs = on_both_sides(limbs)
  if wear.has(:sword) { runs += ", Sword 1 RArm3" }
  if scarves.any(scarf => scarf.place is :mount) { runs += ", Mount 1 Chest" }
  for number, scarf in scarves {
    parent: Text = match scarf.place {
      :chest => "Chest"
      :mount => "Mount1"
      :neck => "Neck"
    }

    runs += ", {on_both_sides("*Tie{number}_ {scarf.length} {parent}")}"
  }

  fingers: Text = if has_fingers { ", {hand("*", "*Arm{arm}")}" } else { "" }
  ours = shuffled(on_torso(runs), seed)
  both = compared(ours, symmetrical("*Leg 3 Hips, *Arm {arm} Chest{fingers}"))
  expect driver_role(both, each("LArm1", "RArm1")) == :arm
}

test "on any body with hands, pairs of strands get just the arms that are left over" (
  steps: Growths,
  chest: u8,
  arm: LongRun,
  has_four_arms: Bool,
) {
  tree = grown(steps)
  ours = with_limbs(tree, chest)
  more: Text = if has_four_arms { ", *Low 4 Chest" } else { "" }
  both = compared(ours, symmetrical("*Leg 3 Hips, *Arm {arm} Chest{more}"))
  var has_hand = false, is_other_arm_left_out = false, is_strand_driven = false, driven = 0
  arms = both.character.chains.filter(chain => chain.role is :arm)
  for chain in arms {
    is_driven = driver_role(both, ours.names[chain.first()]) == :arm
    if is_driven { driven += 1 }
    if chain.first() >= tree.size() and outline(ours, chain.last()) == "({"(())".repeat(4)})" {
      has_hand = true
    }

    if chain.pair is some(pair) and is_strand(ours, pair.left) and is_strand(ours, pair.right) {
      if is_driven { is_strand_driven = true }
    } else if not is_driven {
      is_other_arm_left_out = true
    }
  }

  if has_hand { expect not (is_strand_driven and is_other_arm_left_out) }
  expect driven == min(arms.size, both.performer.chains.count(chain => chain.role is :arm))
}

test "two strands are a scarf even if their lengths differ" {
  runs = "{on_both_sides("*Leg 3 Hips, {arm_with_hand}")}, LTie 4 Chest, RTie 5 Chest"
  expect drivers(compared(on_torso(runs), suit()), "LArm1 RArm1 LTie1 RTie1")
    == "larm1? rarm1? -? -?"
}

test "a scarf takes a driver that's left over, ahead of a spare leg" {
  four_arms = symmetrical("*Leg 3 Hips, *Arm 4 Chest, *Low 7 Chest")
  centaur = symmetrical("*Leg 3 Hips, *Fore 7 Spine, {arm_with_hand}, *Tie 4 Chest")
  expect drivers(compared(centaur, four_arms), "LArm1 LTie1 LFore1") == "LArm1? LLow1? -"
  mermaid = symmetrical("{arm_with_hand}, *Tie 4 Chest")
  expect drivers(compared(mermaid, suit()), "LArm1 LTie1") == "larm1? lleg1?"
}

test "a hook as long as the scarf follows the hand, and the scarf's end follows the other end" {
  (paired, follower) = each(("LArm1", "RTie1"), ("LTie1", "RArm1"))
  both = compared(with_hook(4), suit(), "{paired} larm1")
  body = both.character
  pair = chain_named(body, paired).pair
  expect pair?.right == joint_named(body.skeleton, follower)
  expect drivers(both, follower) == "rarm1?"
}

test "forked wings can still take the arms, until one arm is paired" {
  winged = symmetrical("*Leg 3 Hips, {arm_with_hand}, *Wing 4 Chest, *Rib 1 *Wing4, *Tip 1 *Wing4")
  expect drivers(compared(winged, suit()), "LArm1 LWing1") == "- larm1?"
  expect drivers(compared(winged, suit(), "RArm1 rarm1"), "LArm1 LWing1") == "larm1 -"
}

test "hands that are read as legs get the arms once one is paired" {
  ours = symmetrical("{arm_with_hand.replace("Chest", "Spine")}, *Tie 4 Chest")
  expect drivers(compared(ours, suit()), "LArm1 LTie1") == "lleg1? larm1?"
  expect drivers(compared(ours, suit(), "RArm1 rarm1"), "LArm1") == "larm1"
}

fn in_skirt(length: Int) -> Skeleton {
  symmetrical("*Leg 4 Hips, *Front {length} *Leg1, *Back {length} *Leg1, *Arm 3 Chest")
}

test "a leg goes on past a skirt on its thigh" {
  expect portrait.of("", Anatomy(in_skirt(2))).text() == """
    27 joints in 10 chains.

    Part     Chain             Joints  Hangs from  Pairs with  Notes
    spine    Hips..Chest       3
    leg      LLeg1..LLeg4      4       Hips        RLeg1
      extra  LFront1..LFront2  2       LLeg1
      extra  LBack1..LBack2    2       LLeg1
    leg      RLeg1..RLeg4      4       Hips        LLeg1
      extra  RFront1..RFront2  2       RLeg1
      extra  RBack1..RBack2    2       RLeg1
    arm      LArm1..LArm3      3       Chest       RArm1
    arm      RArm1..RArm3      3       Chest       LArm1
    head     Neck..Head        2       Chest\n
    """
}

test "pairing a shin under a skirt drives the whole leg, and the other follows" {
  expect report(compared(in_skirt(4), suit(), "LLeg2 lleg2")) == """
    35 joints: 19 driven, 16 undriven. 6 uncertain.

    Part     Character         Driven by  Performer     Match         Notes
    spine    Hips..Chest       spine      hips..chest   best guess
    leg      LLeg1..LLeg4      leg        lleg1..lleg3  your pairing
      extra  LFront1..LFront4  -          -             undriven      x1
      extra  LBack1..LBack4    -          -             undriven      x1
    leg      RLeg1..RLeg4      leg        rleg1..rleg3  best guess
      extra  RFront1..RFront4  -          -             undriven      x1
      extra  RBack1..RBack4    -          -             undriven      x1
    arm      LArm1..LArm3      arm        larm1..larm4  uncertain     ?1
    arm      RArm1..RArm3      arm        rarm1..rarm4  uncertain     ?1
    head     Neck..Head        head       neck..head    best guess

    ?1  Too close to call: LArm1 and RArm1 could go with larm1 and rarm1 in more than one way.
    x1  Undriven extra: LFront1, LBack1, RFront1 and RBack1.\n
    """
}

test "a skirt that matches the shin ends the leg, and pairings drive both parts" {
  expect report(compared(in_skirt(3), suit(), "LLeg1 lleg1\nLLeg2 lleg2")) == """
    31 joints: 16 driven, 15 undriven. 6 uncertain.

    Part   Character         Driven by  Performer     Match         Notes
    spine  Hips..Chest       spine      hips..chest   best guess
    leg    LLeg1             leg        lleg1..lleg3  your pairing
      toe  LLeg2..LLeg4      leg        lleg1..lleg3  your pairing
      toe  LFront1..LFront3  -          -             undriven      x1
      toe  LBack1..LBack3    -          -             undriven      x1
    leg    RLeg1             leg        rleg1..rleg3  best guess
      toe  RLeg2..RLeg4      -          -             undriven      x1
      toe  RFront1..RFront3  -          -             undriven      x1
      toe  RBack1..RBack3    -          -             undriven      x1
    arm    LArm1..LArm3      arm        larm1..larm4  uncertain     ?1
    arm    RArm1..RArm3      arm        rarm1..rarm4  uncertain     ?1
    head   Neck..Head        head       neck..head    best guess

    ?1  Too close to call: LArm1 and RArm1 could go with larm1 and rarm1 in more than one way.
    x1  Undriven toe: LFront1, LBack1, RLeg2, RFront1 and RBack1.\n
    """
}

// The chain that a joint is in, as in "leg LLeg1..LLeg4".
fn role_and_span(body: Anatomy, name: Str) -> Text {
  chain = chain_named(body, name)
  "{chain.role.name} {body.span(chain.joints)}"
}

type SkirtLength = u8 where 1 <= it <= 8
type PanelWidth = u8 where 2 <= it <= 5
data Panel { length: SkirtLength, count: PanelWidth }
type Panels = List<Panel> where 1 <= it.size <= 2
type Toes = u8 where it == 0 or 2 <= it <= 5
data SkirtedLeg { length: LongRun, toes: Toes, skirt: Panels }

fn SkirtedLeg.bare_runs(self, parent: Str) -> Text {
  var runs = "*Leg {@length} {parent}"
  for toe in 0..@toes { runs += ", *Toe{toe}_ 1 *Leg{@length}" }
  runs
}

fn SkirtedLeg.runs(self, parent: Str) -> Text {
  var runs = @bare_runs(parent)
  for number, panel in @skirt {
    for strand in 0..panel.count { runs += ", *Skirt{number}{strand}_ {panel.length} *Leg1" }
  }

  runs
}

fn SkirtedLeg.has_shin_like_skirt(self) -> Bool {
  @toes == 0 and @skirt.any(panel => panel.length == @length - 1)
}

test "matching strands on the thighs never cut a leg short, unless they match its shin" (
  leg: SkirtedLeg,
  has_hands: Bool,
  seed: u8,
) {
  arm = if has_hands { arm_with_hand } else { "*Arm 4 Chest" }
  dressed = shuffled(symmetrical("{leg.runs("Hips")}, {arm}"), seed)
  side = each("L", "R")
  for body in [compared(dressed, suit()).character, compared(suit(), dressed).performer] {
    if leg.has_shin_like_skirt() {
      expect role_and_span(body, "{side}Leg1") == "leg {side}Leg1"
    } else {
      expect role_and_span(body, "{side}Leg1") == "leg {side}Leg1..{side}Leg{leg.length}"
      expect role_and_span(body, "{side}Skirt00_1").starts_with("extra")
    }
  }
}

test "a leg goes on into the longest branch that matches no other, if there's just one" {
  (on_thigh, leg) = each(
    ("*Shin 3 *Leg1, *Strap 2 *Leg1", "LLeg1..LShin3"),
    ("*Shin 4 *Leg1, *Bag 1 *Leg1, *X 2 *Bag1, *Y 2 *Bag1", "LLeg1..LShin4"),  // Not the largest.
    ("*Shin 3 *Leg1, *Bag 1 *Leg1, *X 2 *Bag1, *Y 2 *Bag1", "LLeg1"),          // They tie.
    ("*Twist 1 *Leg1, *X 3 *Leg1, *Y 3 *Leg1", "LLeg1"),
    ("*Shin 2 *Leg1, *Strap 3 *Leg1, *X 3 *Leg1", "LLeg1..LShin2"),
    // A branch that's plainly the largest still wins, though another is longer.
    (
      "*Shin 1 *Leg1, *X 2 *Shin1, *Y 2 *Shin1, *Z 2 *Shin1, *W 2 *Shin1, *Strap 4 *Leg1",
      "LLeg1..LShin1",
    ),
  )

  expect role_and_span(Anatomy(symmetrical("*Leg 1 Hips, {on_thigh}, *Arm 4 Chest")), "LLeg1")
    == "leg {leg}"
}

test "strands still end an arm at its first joint, and a leg at a later one" {
  skirt = "*Leg 5 Hips, *Front 2 *Leg2, *Back 2 *Leg2"
  body = Anatomy(symmetrical("{skirt}, *Arm 4 Chest, *X 2 *Arm1, *Y 2 *Arm1"))
  expect role_and_span(body, "LArm1") == "arm LArm1"
    and role_and_span(body, "LLeg1") == "leg LLeg1..LLeg2"
}

test "a skirt on the hips can still take the legs, until one leg is paired" {
  ours = symmetrical("*Leg 4 Hips, *Skirt 3 Hips, *Arm 3 Chest")
  expect drivers(compared(ours, suit()), "LLeg1 LSkirt1") == "- lleg1?"
  expect drivers(compared(ours, suit(), "RLeg1 rleg1"), "LLeg1 LSkirt1") == "lleg1 -"
}

test "legs whose skirts differ too much are a pair once both thighs are paired" {
  skirts = "LX 2 LLeg1, LY 2 LLeg1, RX 7 RLeg1, RY 7 RLeg1, RZ 7 RLeg1, RW 7 RLeg1"
  ours = on_torso("{on_both_sides("*Leg 4 Hips, *Arm 3 Chest")}, {skirts}")
  expect not role_and_span(Anatomy(ours), "LLeg1").starts_with("leg")
  body = compared(ours, suit(), "LLeg1 lleg1\nRLeg1 rleg1").character
  expect role_and_span(body, "LLeg1") == "leg LLeg1..LLeg4"
    and role_and_span(body, "RLeg1") == "leg RLeg1..RLeg4"
}

fn with_pelvis(runs: Str) -> Skeleton { on_torso("Pelvis 1 Hips, {on_both_sides(runs)}") }

test "a skirt doesn't lead the spine into a pelvis" {
  ours = with_pelvis("*Leg 4 Pelvis1, *Front 4 *Leg1, *Back 4 *Leg1, *Arm 4 Chest")
  body = Anatomy(ours)
  expect role_and_span(body, "Hips") == "spine Hips..Chest"
  expect role_and_span(body, "LLeg1") == "leg LLeg1..LLeg4"
  expect report(compared(ours, suit())).contains("could each lead to the head")
  expect not report(compared(ours, suit(), "Spine spine")).contains("could each lead to the head")
}

test "if a short skirt or toes lead the spine into a pelvis, pairing the spine brings it back" {
  more = each("*Front 1 *Leg1, *Back 1 *Leg1", "*Big 1 *Leg4, *Little 1 *Leg4")
  ours = with_pelvis("*Leg 4 Pelvis1, {more}, *Arm 4 Chest")
  expect role_and_span(Anatomy(ours), "LLeg1") == "arm LLeg1..LLeg4"
  expect role_and_span(compared(ours, suit(), "Spine spine").character, "LLeg1")
    == "leg LLeg1..LLeg4"
}

test "beyond the hips, strands on the shoulders still draw the spine" {
  limbs = "*Leg 4 Hips, *Fore 6 Yoke1, *Arm 4 Chest, *Front 4 *Arm1, *Back 4 *Arm1"
  body = Anatomy(on_torso("Yoke 1 Spine, {on_both_sides(limbs)}"))
  expect role_and_span(body, "Hips") == "spine Hips..Chest"
}

test "matching strands never cut short a leg that hangs from a pelvis" (
  leg: SkirtedLeg,
  has_hands: Bool,
  has_tail: Bool,
  seed: u8,
) {
  arm = if has_hands { arm_with_hand } else { "*Arm 4 Chest" }
  trunk: Text = if has_tail { "Pelvis 1 Hips, Tail 6 Pelvis1" } else { "Pelvis 1 Hips" }
  dressed = on_torso("{trunk}, {on_both_sides("{leg.runs("Pelvis1")}, {arm}")}")
  bare = on_torso("{trunk}, {on_both_sides("{leg.bare_runs("Pelvis1")}, {arm}")}")
  if role_and_span(Anatomy(bare), "LLeg1").starts_with("leg") and not leg.has_shin_like_skirt() {
    expect role_and_span(Anatomy(shuffled(dressed, seed)), "LLeg1")
      .ends_with(" LLeg1..LLeg{leg.length}")
  }
}

test "on a longer pelvis, a skirt can turn the figure over until the spine is paired" {
  limbs = "*Leg 4 Pelvis2, *A 2 *Leg1, *B 2 *Leg1, *C 2 *Leg1, *Arm 4 Chest"
  ours = on_torso("Pelvis 2 Hips, {on_both_sides(limbs)}")
  expect role_and_span(Anatomy(ours), "LLeg1") == "arm LLeg1"
  expect role_and_span(compared(ours, suit(), "Spine spine").character, "LLeg1")
    == "leg LLeg1..LLeg4"

  shorter = on_torso("Pelvis 1 Hips, {on_both_sides(limbs.replace("Pelvis2", "Pelvis1"))}")
  expect role_and_span(Anatomy(shorter), "LLeg1") == "leg LLeg1..LLeg4"
}
