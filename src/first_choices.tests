// Whether a part gets the driver that a small part on it is paired with, as its first choice.
import ./bodies { arm_paths, leg_paths, mannequin, person, torso_path }
import ./joint_map { csv }
import ./readings { compared, drivers, in_suit, report }
import ./rigs { rig }

test "pairing a twist bone settles its arm, and the other arm follows" {
  right_first = "Hips RLeg1 RLeg2 RLeg3, Hips LLeg1 LLeg2 LLeg3"
    + ", Chest RArm1 RArm2 RArm3 RArm4, Chest LArm1 LArm2 LArm3 LArm4"
  body = "- {torso_path}, {right_first}, RArm2 RTwist, LArm2 LTwist"
  expect csv(in_suit(body, "LLeg1 lleg1, LTwist larm2")) == """
    character,performer,match
    Hips,hips,best guess
    Spine,spine,best guess
    Chest,chest,best guess
    Neck,neck,best guess
    Head,head,best guess
    RLeg1,rleg1,best guess
    RLeg2,rleg2,best guess
    RLeg3,rleg3,best guess
    LLeg1,lleg1,your pairing
    LLeg2,lleg2,best guess
    LLeg3,lleg3,best guess
    RArm1,rarm1,best guess
    RArm2,rarm2,best guess
    RArm3,rarm3,best guess
    RArm4,rarm4,best guess
    LArm1,larm1,best guess
    LArm2,larm2,best guess
    LArm3,larm3,best guess
    LArm4,larm4,best guess
    RTwist,-,undriven
    LTwist,larm2,your pairing\n
    """
}

test "pairing a root-motion bone and a jaw leaves the spine and the head driven" {
  body = "- Root {torso_path}, {leg_paths}, {arm_paths}, Head Jaw1 Jaw2, Head LEye, Head REye"
  expect csv(in_suit(body, "LLeg1 lleg1, LArm1 larm1, Root hips, Jaw1 head")) == """
    character,performer,match
    Root,hips,your pairing
    Hips,hips,best guess
    Spine,spine,best guess
    Chest,chest,best guess
    Neck,neck,best guess
    Head,head,best guess
    LLeg1,lleg1,your pairing
    LLeg2,lleg2,best guess
    LLeg3,lleg3,best guess
    RLeg1,rleg1,best guess
    RLeg2,rleg2,best guess
    RLeg3,rleg3,best guess
    LArm1,larm1,your pairing
    LArm2,larm2,best guess
    LArm3,larm3,best guess
    LArm4,larm4,best guess
    RArm1,rarm1,best guess
    RArm2,rarm2,best guess
    RArm3,rarm3,best guess
    RArm4,rarm4,best guess
    Jaw1,head,your pairing
    Jaw2,-,spare
    LEye,-,undriven
    REye,-,undriven\n
    """
}

test "pairing a tail with the hips leaves the spine driven" {
  body = "{mannequin()}, Hips Tail1 Tail2 Tail3 Tail4 Tail5"
  expect report(in_suit(body, "LLeg1 lleg1, LArm1 larm1, Tail1 hips")) == """
    24 joints: 24 driven, 0 undriven. 0 uncertain.

    Part   Character     Driven by  Performer     Match         Notes
    spine  Hips..Chest   spine      hips..chest   best guess
    leg    LLeg1..LLeg3  leg        lleg1..lleg3  your pairing
    leg    RLeg1..RLeg3  leg        rleg1..rleg3  best guess
    tail   Tail1..Tail5  spine      hips..chest   your pairing
    arm    LArm1..LArm4  arm        larm1..larm4  your pairing
    arm    RArm1..RArm4  arm        rarm1..rarm4  best guess
    head   Neck..Head    head       neck..head    best guess\n
    """
}

test "a sword settles its arm's side just as a finger does" {
  armed = rig("{person()}, sword 1 {each("rArm4", "rIndex2")}")
  side = each("l", "r")
  found = drivers(compared(armed, rig(person()), "sword1 {side}Arm4"), "rArm1 lArm1")
  expect found.starts_with("{side}Arm1")
  expect found == drivers(compared(armed, rig(person()), "rThumb1 {side}Thumb1"), "rArm1 lArm1")
}

test "a ring settles its finger, and the finger its arm" {
  ringed = rig("{person()}, lBand 1 lIndex1, rBand 1 rIndex1")
  expect drivers(compared(ringed, rig(person()), "lBand1 rPinky2"), "lIndex1 lArm1 rArm1")
    == "rPinky1 rArm1 lArm1"
}

test "a first choice comes before a finger's word, and ties for one are uncertain" {
  twisted = rig("{person()}, lTwist 1 lArm2, rTwist 1 rArm2")
  (pairs, expected) = each(
    ("lTwist1 rArm2, lThumb1 lThumb1", "rArm1 lArm1"),
    ("lTwist1 rArm2, rTwist1 rArm2", "lArm1? rArm1?"),
    ("lTwist1 rArm2, lThumb1 lArm4", "lArm1? -"),
    ("lTwist1 rArm2, rTwist1 lArm2", "rArm1 lArm1"),
    // A guess could join an arm with a leg, but not with a head.
    ("lTwist1 rLeg2", "rLeg1 lLeg1"),
    ("lTwist1 neck1", "lArm1? rArm1?"),
    // A part that's paired keeps its pairing, and nothing else gets the twist bone's driver.
    ("lTwist1 rArm2, lArm1 lArm1", "lArm1 -"),
  )

  expect drivers(compared(twisted, rig(person()), pairs), "lArm1 rArm1") == expected
}

test "a bone on the base counts as hanging from the spine" {
  body = "- Root {torso_path}, {leg_paths}, {arm_paths}, Root Camera"
  expect drivers(in_suit(body, "Camera hips"), "Root Hips") == "- hips"
}

test "girdles that hang from each other both get their first choice" {
  mounts = "yoke 1 spine1, a 1 yoke1, b 2 yoke1, aL 3 a1, aR 3 a1, bL 8 b2, bR 8 b2, bell 1 a1"
  theirs = rig("{person()}, mount 1 spine1, lWing 3 mount1, rWing 3 mount1")
  expect drivers(compared(rig("{person()}, {mounts}"), theirs, "bell1 mount1"), "yoke1 a1 b1")
    == "mount1 mount1 mount1"
}

test "a doubt about the performer keeps its note while a first choice rests on it" {
  twisted = rig("{person()}, lTwist 1 lArm2, rTwist 1 rArm2")
  both = compared(twisted, rig("{person()}, glove 1 rArm4"), "lTwist1 lArm2, rTwist1 rArm2")
  expect drivers(both, "lArm1 rArm1") == "lArm1? rArm1?"
  expect report(both).contains("In the performer, lArm1 and rArm1 look like a pair")
}
