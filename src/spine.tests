import ./bodies { hand, person, trunk, with_hands }
import ./hints { Hints }
import ./rigs { rig }

// Gives "base / spine / neck", and then each close call in brackets.
fn chosen(runs: Str) -> Text {
  tree = rig(runs)
  spine = choose(Survey(tree, Hints.empty(tree)), tree.root())
  neck: List<Joint> = if spine.head is some(head) { [head] } else { [] }
  parts = [spine.base, spine.joints, neck].map(part => part.map(j => tree.names[j]).join(" "))
  calls = spine.close_calls.map(call => " [{call.map(j => tree.names[j]).join(" ")}]")
  "{parts.join(" / ").trim()}{calls.join("")}"
}

const upright = "/ hips1 spine1 spine2 spine3 / neck1"

test "the spine runs from the hips to the chest, whatever else the body has" {
  extra = each(
    "sword 1 rArm4",
    "tail 9 hips1",
    "backpack 1 spine3",
    "lEar 3 neck3, rEar 3 neck3",
    "lEar 3 neck3, rEar 3 neck3, lEye 1 neck3, rEye 1 neck3, jaw 2 neck3",
    "mount 1 spine3, lWing 5 mount1, rWing 5 mount1",
  )

  expect chosen("{person()}, {extra}") == upright
}

test "matching fingers don't lead the spine into an arm" {
  expect chosen("{trunk}, lArm 4 spine3, {hand("l", "lArm4")}, hook 5 spine3") == upright
}

test "a pelvis with long legs isn't the chest" {
  upper = "hips 1, spine 4 hips1, neck 3 spine4, lArm 4 spine4, rArm 4 spine4"
  expect chosen("{upper}, pelvis 1 hips1, lLeg 5 pelvis1, rLeg 5 pelvis1")
    == "/ hips1 spine1 spine2 spine3 spine4 / neck1"
}

test "joints before the hips aren't part of the spine" {
  body = person().replace("hips 1", "root 2, hips 1 root2")
  expect chosen("{body}, ik 1 root1, lIk 1 ik1, rIk 1 ik1") == "root1 root2 {upright}"
}

test "a body needs no legs, and no limbs at all" {
  expect chosen(with_hands("hips 1, spine 3 hips1, neck 3 spine3")) == upright
  expect chosen("worm 3") == "/ worm1 worm2 worm3 /"
  expect chosen("dot 1") == "/ dot1 /"
}

test "two branches that could both lead to the head are a close call" {
  expect chosen("{person()}, cape 5 spine3") == "{upright} [cape1 neck1]"
  halves = "middle 1, front 2 middle1, a 4 front2, b 4 front2, back 1 middle1, c 4 back1, d 4 back1"
  expect chosen("{halves}, neck 3 front2") == "/ middle1 front1 front2 / neck1"
  expect chosen("{halves}, aToe 1 c4, bToe 1 d4") == "/ middle1 front1 front2 / [back1 front1]"
}
