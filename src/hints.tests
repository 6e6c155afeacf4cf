// Whether pairings change how the character's body is read.
import ./bodies { monkey, person, with_hands }
import ./readings { compared, report, side_and_role }
import ./rigs { rig }

test "a paired limb is drawn on its driver's side" {
  both = compared(monkey(), monkey(), "lLeg2 rLeg1\nlThumb3 rThumb1")
  expect side_and_role(both, "lLeg1") == "right leg" and side_and_role(both, "rLeg1") == "left leg"
  expect side_and_role(both, "lArm1") == "right arm"
}

test "a pairing says which of three lookalikes is the tail" {
  both = compared(rig("{person()}, third 4 hips1"), monkey(), "lLeg4 tail1")
  expect side_and_role(both, "lLeg1") == "middle tail"
    and side_and_role(both, "third1") == "right leg"
  expect both.character.doubts.is_empty()
}

test "a pairing says which branch is the neck" {
  both = compared(rig("{person()}, cape 5 spine3"), monkey(), "cape5 neck3")
  expect side_and_role(both, "cape1") == "middle head"
    and side_and_role(both, "neck1") == "middle extra"
  expect both.character.doubts.is_empty()
}

test "pairings make legs of branches that aren't alike, but don't mirror them" {
  pegged = rig(with_hands("hips 1, leg 6 hips1, peg 2 hips1, spine 3 hips1, neck 3 spine3"))
  expect side_and_role(compared(pegged, monkey()), "leg1") == "middle tail"
  both = compared(pegged, monkey(), "peg1 lLeg1\nleg1 rLeg1")
  expect side_and_role(both, "peg1") == "left leg" and side_and_role(both, "leg1") == "right leg"
  expect both.character.chains.all(
    chain => chain.role is not :leg or chain.pair?.is_mirrored == false
  )
  expect not report(both).contains("look like a pair")
}
