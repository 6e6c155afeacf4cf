// Bodies from "When something looks wrong" in README.md, with the pairings that it says mend them.
import ./bodies { fingerless_person, person }
import ./readings { chain_named, compared, driver_role }
import ./rigs { rig }

// Strands of one length on a joint, with a letter of `names` for each.
fn strands(names: Str, length: Int, parent: Str) -> Text {
  names.char_list().map(name => "{name} {length} {parent}").join(", ")
}

// Only with the pairings is each of these joints driven by the kind of part that its name says.
fn expect_mended(runs: Str, pairs: Str, names: Str) {
  expect not has_right_drivers(runs, "", names)
  expect has_right_drivers(runs, pairs, names)
}

fn has_right_drivers(runs: Str, pairs: Str, names: Str) -> Bool {
  both = compared(rig(runs), rig(person()), pairs)
  names.words().all(name => driver_role(both, name) == chain_named(both.performer, name).role)
}

const whole_body = "hips1 spine3 neck1 neck3 lArm1 lArm4 rArm1 rArm4 lLeg1 lLeg4 rLeg1"

test "pairing the head mends a wand, a face like a hand, helpers on the neck and a dog's ears" {
  crown = "crown 1 neck3, {strands("ABC", 2, "crown1")}, D 3 crown1, E 4 crown1"
  runs = each(
    "{person()}, {crown}, wand 6 lRing2",
    "{person()}, {strands("ABCD", 2, "neck3")}",
    "{person()}, {strands("AB", 1, "neck1")}",
    "{fingerless_person()}, {strands("AB", 3, "neck2")}, jaw 2 neck2",
  )

  expect_mended(runs, "neck2 neck2", whole_body.replace(" neck3", " neck2"))
}

test "pairing both shoulders mends unlike sleeves" {
  sleeves = "{strands("AB", 3, "lArm2")}, {strands("CD", 6, "rArm1")}"
  expect_mended("{person()}, {sleeves}", "lArm1 lArm1, rArm1 rArm1", whole_body)
}

test "pairing both thighs mends a skirt on one thigh, a peg leg, and a knife under a skirt" {
  skirt = "{strands("ABCDEFG", 4, "lLeg1")}, {strands("HIJKLMN", 4, "rLeg1")}"
  runs = each(
    "{person()}, {strands("AB", 2, "rLeg1")}",
    person().replace("rLeg 4", "rLeg 2"),
    "{fingerless_person()}, knife 1 rLeg1, {skirt}",
  )

  expect_mended(runs, "lLeg1 lLeg1, rLeg1 rLeg1", whole_body)
}

test "pairing the spine mends a knife under a skirt on a pelvis" {
  seated = "{fingerless_person().replace("Leg 4 hips1", "Leg 4 pelvis1")}, pelvis 1 hips1"
  skirt = "{strands("ABC", 2, "lLeg1")}, {strands("DEF", 2, "rLeg1")}"
  expect_mended("{seated}, knife 1 rLeg2, {skirt}", "spine1 spine1", whole_body)
}

test "pairing both feet mends helpers at the knees" {
  expect_mended("{person()}, A 2 lLeg2, B 2 rLeg2", "lLeg3 lLeg3, rLeg3 rLeg3", whole_body)
}

test "an upper body that looks like a hand is driven once each of its parts is paired" {
  horse = "{fingerless_person()}, {strands("AB", 4, "spine3")}, tail 6 hips1"
  pairs = "spine1 spine1, neck2 neck2, lArm4 lArm4, rArm4 rArm4, tail1 -"
  expect_mended(horse, pairs, whole_body)
}

test "a rig that's rooted at the chest is driven once a limb of each pair and the head are paired" {
  hanging = "chest 1, back 2 chest1, hips 1 back2, lLeg 4 hips1, rLeg 4 hips1"
  runs = "{hanging}, neck 3 chest1, lArm 4 chest1, rArm 4 chest1"
  expect_mended(runs, "neck2 neck2, lArm4 lArm4, lLeg3 lLeg3", whole_body.replace(" spine3", ""))
}
