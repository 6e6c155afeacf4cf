// Whether the head stays the head when something at the chest is paired with the performer's spine.
import ./bodies { mannequin, person }
import ./joint_map { csv }
import ./people { Build, Outfit }
import ./readings { compared, drivers, in_suit, role_of }
import ./rigs { rig, shuffled }
import ./stakes

test "pairing a backpack with the chest leaves the head driven" {
  expect csv(in_suit("{mannequin()}, Chest Pack", "LLeg1 lleg1, LArm1 larm1, Pack chest")) == """
    character,performer,match
    Hips,hips,best guess
    Spine,spine,best guess
    Chest,chest,best guess
    Neck,neck,best guess
    Head,head,best guess
    LLeg1,lleg1,your pairing
    LLeg2,lleg2,best guess
    LLeg3,lleg3,best guess
    RLeg1,rleg1,best guess
    RLeg2,rleg2,best guess
    RLeg3,rleg3,best guess
    LArm1,larm1,your pairing
    LArm2,larm2,best guess
    LArm3,larm3,best guess
    LArm4,larm4,best guess
    RArm1,rarm1,best guess
    RArm2,rarm2,best guess
    RArm3,rarm3,best guess
    RArm4,rarm4,best guess
    Pack,chest,your pairing\n
    """
}

test "a pairing with the spine doesn't choose the head" {
  (worn, pairs, expected) = each(
    ("pack 1 spine3", "hips1 hips1, pack1 spine3", "neck1"),
    ("pack 1 spine3", "pack1 hips1", "neck1"),
    ("pack 1 spine3", "neck1 spine3", "hips1"),
    // A cape is as close a call as it is with no pairings.
    ("cape 5 spine3", "cape1 spine3", "neck1?"),
    ("cape 3 spine3", "cape1 spine3", "neck1?"),
    ("cape 4 spine3, pack 2 spine3", "cape1 spine3, pack1 spine3", "neck1?"),
    // The pairings would take these out of their pairs, and so make rivals of them.
    ("lWing 4 spine3, rWing 4 spine3", "lWing1 spine3", "neck1"),
    ("lWing 4 spine3, rWing 5 spine3", "lWing1 spine3, rWing1 spine3", "neck1"),
    ("pack 1 spine3, l 3 pack1, r 3 pack1", "pack1 spine3, l1 spine3, r1 spine3", "neck1"),
  )

  both = compared(rig("{person()}, {worn}"), rig(person()), pairs)
  expect drivers(both, "neck1") == expected
  expect role_of(both, "neck1") == :head
}

test "a pairing with the head counts though the joint before it is paired with the spine" {
  both = in_suit("{mannequin()}, Chest Cape1 Cape2 Cape3", "Neck chest, Head head")
  expect role_of(both, "Neck") == :head and drivers(both, "Cape1") == "-"
}

test "pairing strands on the upper body with the spine never makes one of them the head" (
  build: Build,
  outfit: Outfit,
  chosen: List<u8>,
  seed: u8,
) {
  ours = shuffled(rig(build.runs(outfit, "spine3 spine3 spine2")), seed)
  strands = ours.names.filter(name => name.starts_with("s") and name.ends_with("_1")).sorted()
  if strands.is_empty() { return }

  paired = Set.of(chosen.map(choice => strands[Int(choice) % strands.size]))
  before = compared(ours, rig(person()))
  after = compared(ours, rig(person()), paired.map(name => "{name} spine3").join(", "))
  for name in paired {
    if role_of(after, name) is :head {
      expect role_of(before, name) is :head or drivers(before, name).ends_with("?")
    }
  }

  if drivers(before, "head1") == "neck1" {
    // With fewer limbs above it, a pelvis can become a close call for the spine.
    is_close = build.pelvis > 0 and stakes.has_open_trunk(after.character)
    expect drivers(after, "head1") == if is_close { "neck1?" } else { "neck1" }
  }
}
