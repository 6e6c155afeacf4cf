// Rule 11: a skirt on the thighs doesn't cut the legs short.
import ./anatomy { Anatomy }
import ./bodies { arm_with_hand, on_both_sides, on_torso, suit, symmetrical }
import ./people { LongRun }
import ./portrait
import ./readings { chain_named, compared, drivers, report }
import ./rigs { shuffled }
import ./skeleton { Skeleton }

fn in_skirt(length: Int) -> Skeleton {
  symmetrical("*Leg 4 Hips, *Front {length} *Leg1, *Back {length} *Leg1, *Arm 3 Chest")
}

test "a leg goes on past a skirt on its thigh" {
  expect portrait.of("", Anatomy(in_skirt(2))).text() == """
    27 joints in 10 chains.

    Part     Chain             Joints  Hangs from  Pairs with  Notes
    spine    Hips..Chest       3
    leg      LLeg1..LLeg4      4       Hips        RLeg1
      extra  LFront1..LFront2  2       LLeg1
      extra  LBack1..LBack2    2       LLeg1
    leg      RLeg1..RLeg4      4       Hips        LLeg1
      extra  RFront1..RFront2  2       RLeg1
      extra  RBack1..RBack2    2       RLeg1
    arm      LArm1..LArm3      3       Chest       RArm1
    arm      RArm1..RArm3      3       Chest       LArm1
    head     Neck..Head        2       Chest\n
    """
}

test "pairing a shin under a skirt drives the whole leg, and the other follows" {
  expect report(compared(in_skirt(4), suit(), "LLeg2 lleg2")) == """
    35 joints: 19 driven, 16 undriven. 6 uncertain.

    Part     Character         Driven by  Performer     Match         Notes
    spine    Hips..Chest       spine      hips..chest   best guess
    leg      LLeg1..LLeg4      leg        lleg1..lleg3  your pairing
      extra  LFront1..LFront4  -          -             undriven      x1
      extra  LBack1..LBack4    -          -             undriven      x1
    leg      RLeg1..RLeg4      leg        rleg1..rleg3  best guess
      extra  RFront1..RFront4  -          -             undriven      x1
      extra  RBack1..RBack4    -          -             undriven      x1
    arm      LArm1..LArm3      arm        larm1..larm4  uncertain     ?1
    arm      RArm1..RArm3      arm        rarm1..rarm4  uncertain     ?1
    head     Neck..Head        head       neck..head    best guess

    ?1  Too close to call: LArm1 and RArm1 could go with larm1 and rarm1 in more than one way.
    x1  Undriven extra: LFront1, LBack1, RFront1 and RBack1.\n
    """
}

test "a skirt that matches the shin ends the leg, and pairings drive both parts" {
  expect report(compared(in_skirt(3), suit(), "LLeg1 lleg1\nLLeg2 lleg2")) == """
    31 joints: 16 driven, 15 undriven. 6 uncertain.

    Part   Character         Driven by  Performer     Match         Notes
    spine  Hips..Chest       spine      hips..chest   best guess
    leg    LLeg1             leg        lleg1..lleg3  your pairing
      toe  LLeg2..LLeg4      leg        lleg1..lleg3  your pairing
      toe  LFront1..LFront3  -          -             undriven      x1
      toe  LBack1..LBack3    -          -             undriven      x1
    leg    RLeg1             leg        rleg1..rleg3  best guess
      toe  RLeg2..RLeg4      -          -             undriven      x1
      toe  RFront1..RFront3  -          -             undriven      x1
      toe  RBack1..RBack3    -          -             undriven      x1
    arm    LArm1..LArm3      arm        larm1..larm4  uncertain     ?1
    arm    RArm1..RArm3      arm        rarm1..rarm4  uncertain     ?1
    head   Neck..Head        head       neck..head    best guess

    ?1  Too close to call: LArm1 and RArm1 could go with larm1 and rarm1 in more than one way.
    x1  Undriven toe: LFront1, LBack1, RLeg2, RFront1 and RBack1.\n
    """
}

// The chain that a joint is in, as in "leg LLeg1..LLeg4".
fn role_and_span(body: Anatomy, name: Str) -> Text {
  chain = chain_named(body, name)
  "{chain.role.name} {body.span(chain.joints)}"
}

type SkirtLength = u8 where 1 <= it <= 8
type PanelWidth = u8 where 2 <= it <= 5
data Panel { length: SkirtLength, count: PanelWidth }
type Panels = List<Panel> where 1 <= it.size <= 2
type Toes = u8 where it == 0 or 2 <= it <= 5
data SkirtedLeg { length: LongRun, toes: Toes, skirt: Panels }

fn SkirtedLeg.bare_runs(self, parent: Str) -> Text {
  var runs = "*Leg {@length} {parent}"
  for toe in 0..@toes { runs += ", *Toe{toe}_ 1 *Leg{@length}" }
  runs
}

fn SkirtedLeg.runs(self, parent: Str) -> Text {
  var runs = @bare_runs(parent)
  for number, panel in @skirt {
    for strand in 0..panel.count { runs += ", *Skirt{number}{strand}_ {panel.length} *Leg1" }
  }

  runs
}

fn SkirtedLeg.has_shin_like_skirt(self) -> Bool {
  @toes == 0 and @skirt.any(panel => panel.length == @length - 1)
}

test "matching strands on the thighs never cut a leg short, unless they match its shin" (
  leg: SkirtedLeg,
  has_hands: Bool,
  seed: u8,
) {
  arm = if has_hands { arm_with_hand } else { "*Arm 4 Chest" }
  dressed = shuffled(symmetrical("{leg.runs("Hips")}, {arm}"), seed)
  side = each("L", "R")
  for body in [compared(dressed, suit()).character, compared(suit(), dressed).performer] {
    if leg.has_shin_like_skirt() {
      expect role_and_span(body, "{side}Leg1") == "leg {side}Leg1"
    } else {
      expect role_and_span(body, "{side}Leg1") == "leg {side}Leg1..{side}Leg{leg.length}"
      expect role_and_span(body, "{side}Skirt00_1").starts_with("extra")
    }
  }
}

test "a leg goes on into the longest branch that matches no other, if there's just one" {
  (on_thigh, leg) = each(
    ("*Shin 3 *Leg1, *Strap 2 *Leg1", "LLeg1..LShin3"),
    ("*Shin 4 *Leg1, *Bag 1 *Leg1, *X 2 *Bag1, *Y 2 *Bag1", "LLeg1..LShin4"),  // Not the largest.
    ("*Shin 3 *Leg1, *Bag 1 *Leg1, *X 2 *Bag1, *Y 2 *Bag1", "LLeg1"),          // They tie.
    ("*Twist 1 *Leg1, *X 3 *Leg1, *Y 3 *Leg1", "LLeg1"),
    ("*Shin 2 *Leg1, *Strap 3 *Leg1, *X 3 *Leg1", "LLeg1..LShin2"),
    // A branch that's plainly the largest still wins, though another is longer.
    (
      "*Shin 1 *Leg1, *X 2 *Shin1, *Y 2 *Shin1, *Z 2 *Shin1, *W 2 *Shin1, *Strap 4 *Leg1",
      "LLeg1..LShin1",
    ),
  )

  expect role_and_span(Anatomy(symmetrical("*Leg 1 Hips, {on_thigh}, *Arm 4 Chest")), "LLeg1")
    == "leg {leg}"
}

test "strands still end an arm at its first joint, and a leg at a later one" {
  skirt = "*Leg 5 Hips, *Front 2 *Leg2, *Back 2 *Leg2"
  body = Anatomy(symmetrical("{skirt}, *Arm 4 Chest, *X 2 *Arm1, *Y 2 *Arm1"))
  expect role_and_span(body, "LArm1") == "arm LArm1"
    and role_and_span(body, "LLeg1") == "leg LLeg1..LLeg2"
}

test "a skirt on the hips can still take the legs, until one leg is paired" {
  ours = symmetrical("*Leg 4 Hips, *Skirt 3 Hips, *Arm 3 Chest")
  expect drivers(compared(ours, suit()), "LLeg1 LSkirt1") == "- lleg1?"
  expect drivers(compared(ours, suit(), "RLeg1 rleg1"), "LLeg1 LSkirt1") == "lleg1 -"
}

test "legs whose skirts differ too much are a pair once both thighs are paired" {
  skirts = "LX 2 LLeg1, LY 2 LLeg1, RX 7 RLeg1, RY 7 RLeg1, RZ 7 RLeg1, RW 7 RLeg1"
  ours = on_torso("{on_both_sides("*Leg 4 Hips, *Arm 3 Chest")}, {skirts}")
  expect not role_and_span(Anatomy(ours), "LLeg1").starts_with("leg")
  body = compared(ours, suit(), "LLeg1 lleg1\nRLeg1 rleg1").character
  expect role_and_span(body, "LLeg1") == "leg LLeg1..LLeg4"
    and role_and_span(body, "RLeg1") == "leg RLeg1..RLeg4"
}

fn with_pelvis(runs: Str) -> Skeleton { on_torso("Pelvis 1 Hips, {on_both_sides(runs)}") }

test "a skirt doesn't lead the spine into a pelvis" {
  ours = with_pelvis("*Leg 4 Pelvis1, *Front 4 *Leg1, *Back 4 *Leg1, *Arm 4 Chest")
  body = Anatomy(ours)
  expect role_and_span(body, "Hips") == "spine Hips..Chest"
  expect role_and_span(body, "LLeg1") == "leg LLeg1..LLeg4"
  expect report(compared(ours, suit())).contains("could each lead to the head")
  expect not report(compared(ours, suit(), "Spine spine")).contains("could each lead to the head")
}

test "if a short skirt or toes lead the spine into a pelvis, pairing the spine brings it back" {
  more = each("*Front 1 *Leg1, *Back 1 *Leg1", "*Big 1 *Leg4, *Little 1 *Leg4")
  ours = with_pelvis("*Leg 4 Pelvis1, {more}, *Arm 4 Chest")
  expect role_and_span(Anatomy(ours), "LLeg1") == "arm LLeg1..LLeg4"
  expect role_and_span(compared(ours, suit(), "Spine spine").character, "LLeg1")
    == "leg LLeg1..LLeg4"
}

test "beyond the hips, strands on the shoulders still draw the spine" {
  limbs = "*Leg 4 Hips, *Fore 6 Yoke1, *Arm 4 Chest, *Front 4 *Arm1, *Back 4 *Arm1"
  body = Anatomy(on_torso("Yoke 1 Spine, {on_both_sides(limbs)}"))
  expect role_and_span(body, "Hips") == "spine Hips..Chest"
}

test "matching strands never cut short a leg that hangs from a pelvis" (
  leg: SkirtedLeg,
  has_hands: Bool,
  has_tail: Bool,
  seed: u8,
) {
  arm = if has_hands { arm_with_hand } else { "*Arm 4 Chest" }
  trunk: Text = if has_tail { "Pelvis 1 Hips, Tail 6 Pelvis1" } else { "Pelvis 1 Hips" }
  dressed = on_torso("{trunk}, {on_both_sides("{leg.runs("Pelvis1")}, {arm}")}")
  bare = on_torso("{trunk}, {on_both_sides("{leg.bare_runs("Pelvis1")}, {arm}")}")
  if role_and_span(Anatomy(bare), "LLeg1").starts_with("leg") and not leg.has_shin_like_skirt() {
    expect role_and_span(Anatomy(shuffled(dressed, seed)), "LLeg1")
      .ends_with(" LLeg1..LLeg{leg.length}")
  }
}

test "on a longer pelvis, a skirt can turn the figure over until the spine is paired" {
  limbs = "*Leg 4 Pelvis2, *A 2 *Leg1, *B 2 *Leg1, *C 2 *Leg1, *Arm 4 Chest"
  ours = on_torso("Pelvis 2 Hips, {on_both_sides(limbs)}")
  expect role_and_span(Anatomy(ours), "LLeg1") == "arm LLeg1"
  expect role_and_span(compared(ours, suit(), "Spine spine").character, "LLeg1")
    == "leg LLeg1..LLeg4"

  shorter = on_torso("Pelvis 1 Hips, {on_both_sides(limbs.replace("Pelvis2", "Pelvis1"))}")
  expect role_and_span(Anatomy(shorter), "LLeg1") == "leg LLeg1..LLeg4"
}
