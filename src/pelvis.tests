// Whether the figure stays upright when a pelvis is paired with the performer's hips.
import ./bodies { arm_paths, leg_paths, mannequin_on_pelvis, person, torso_path }
import ./joint_map { csv }
import ./people { Build, Outfit }
import ./readings { compared, drivers, in_suit }
import ./rigs { rig, shuffled }

test "pairing a pelvis with the hips leaves the figure upright" {
  expect csv(in_suit(mannequin_on_pelvis(), "LLeg1 lleg1, LArm1 larm1, Pelvis hips")) == """
    character,performer,match
    Hips,hips,best guess
    Spine,spine,best guess
    Chest,chest,best guess
    Neck,neck,best guess
    Head,head,best guess
    LLeg1,lleg1,your pairing
    LLeg2,lleg2,best guess
    LLeg3,lleg3,best guess
    RLeg1,rleg1,best guess
    RLeg2,rleg2,best guess
    RLeg3,rleg3,best guess
    LArm1,larm1,your pairing
    LArm2,larm2,best guess
    LArm3,larm3,best guess
    LArm4,larm4,best guess
    RArm1,rarm1,best guess
    RArm2,rarm2,best guess
    RArm3,rarm3,best guess
    RArm4,rarm4,best guess
    Pelvis,hips,your pairing\n
    """
}

test "pairing a pelvis with the hips doesn't break a tie for the spine, either way" {
  upper = "hips 1, spine 3 hips1, neck 2 spine3, lArm 3 spine3, rArm 3 spine3"
  tied = rig("{upper}, pelvis 1 hips1, lLeg 6 pelvis1, rLeg 6 pelvis1")
  expect drivers(compared(tied, rig(person()), each("", "pelvis1 hips1")), "lArm1") == "lLeg1?"
}

const toes = "LLeg3 LToeA1 LToeA2, LLeg3 LToeB1 LToeB2, RLeg3 RToeA1 RToeA2, RLeg3 RToeB1 RToeB2"

test "a later joint of the spine still rights a figure whose toes turned it over" {
  expect csv(
    in_suit("{mannequin_on_pelvis()}, {toes}", "LLeg1 lleg1, LArm1 larm1, Pelvis hips, Spine spine")
  ) == """
    character,performer,match
    Hips,hips,best guess
    Spine,spine,your pairing
    Chest,chest,best guess
    Neck,neck,best guess
    Head,head,best guess
    LLeg1,lleg1,your pairing
    LLeg2,lleg2,best guess
    LLeg3,lleg3,best guess
    RLeg1,rleg1,best guess
    RLeg2,rleg2,best guess
    RLeg3,rleg3,best guess
    LArm1,larm1,your pairing
    LArm2,larm2,best guess
    LArm3,larm3,best guess
    LArm4,larm4,best guess
    RArm1,rarm1,best guess
    RArm2,rarm2,best guess
    RArm3,rarm3,best guess
    RArm4,rarm4,best guess
    Pelvis,hips,your pairing
    LToeA1,-,undriven
    LToeA2,-,undriven
    LToeB1,-,undriven
    LToeB2,-,undriven
    RToeA1,-,undriven
    RToeA2,-,undriven
    RToeB1,-,undriven
    RToeB2,-,undriven\n
    """
}

test "a later joint of the spine counts though the joint before it is paired with the hips" {
  expect drivers(in_suit("{mannequin_on_pelvis()}, {toes}", "Spine hips"), "LArm1") == "lleg1?"
  expect drivers(in_suit("{mannequin_on_pelvis()}, {toes}", "Spine hips, Chest chest"), "LArm1")
    == "larm1?"
}

test "pairing the hips still leads the spine into a branch with more than one pair of limbs" {
  body = "- Root {torso_path}, {leg_paths}, {arm_paths}, Root Cart, Cart L1 L2 L3 L4 L5 L6 L7 L8 L9 L10 L11 L12 L13"
    + ", Cart R1 R2 R3 R4 R5 R6 R7 R8 R9 R10 R11 R12 R13"
  expect drivers(in_suit(body), "Chest") == "-"
  expect drivers(in_suit(body, "Hips hips"), "Chest Neck") == "hips neck"
}

test "pairing a pelvis with the hips changes no other part's driver" (
  build: Build,
  outfit: Outfit,
  seed: u8,
) {
  seated = Build { ..build, pelvis: max(build.pelvis, 1) }
  ours = shuffled(rig(seated.runs(outfit, "spine1 spine3 head1 lArm2")), seed)
  before = compared(ours, rig(person()))
  if before.character.chains.all(chain => chain.role is not :pelvis) { return }

  after = compared(ours, rig(person()), "pelvis{seated.pelvis} hips1")
  for joint, name in ours.names {
    if not name.starts_with("pelvis") {
      expect after.matching.links[joint].driver == before.matching.links[joint].driver
    }
  }
}
