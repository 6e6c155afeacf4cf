import ./bodies { hand, person, trunk, with_hands }
import ./rigs { Growths, grown, rig }

// The first joints of the chains that have this role.
fn having(runs: Str, role: Role) -> Text {
  body = Anatomy(rig(runs))
  chains = body.chains.filter(chain => chain.role == role)
  chains.map(chain => body.skeleton.names[chain.first()]).join(" ")
}

test "a person has legs, arms, fingers, a face and perhaps a tail" {
  body = "{person()}, lEye 1 neck3, rEye 1 neck3, jaw 2 neck3, tail 6 hips1"
  expect having(body, :leg) == "lLeg1 rLeg1"
  expect having(body, :arm) == "lArm1 rArm1"
  expect having(body, :finger)
    == "lThumb1 lIndex1 lMiddle1 lRing1 lPinky1 rThumb1 rIndex1 rMiddle1 rRing1 rPinky1"
  expect having(body, :head) == "neck1"
  expect having(body, :feature) == "lEye1 rEye1 jaw1"
  expect having(body, :tail) == "tail1"
  expect having(body, :extra) == ""
}

test "a twist bone doesn't end an arm" {
  twisted = "{person()}, lTwist 1 lArm2, rTwist 1 rArm2"
  expect having(twisted, :extra) == "lTwist1 rTwist1"
  expect Anatomy(rig(twisted)).chains.all(chain => chain.role is not :arm or chain.joints.size == 4)
}

test "limbs are found through a pelvis or a mount for wings" {
  body = with_hands("hips 1, spine 3 hips1, neck 3 spine3, pelvis 1 hips1, tail 5 pelvis1")
  angel = "{body}, lLeg 4 pelvis1, rLeg 4 pelvis1, mount 1 spine3, lWing 5 mount1, rWing 5 mount1"
  expect having(angel, :pelvis) == "pelvis1" and having(angel, :girdle) == "mount1"
  expect having(angel, :leg) == "lLeg1 rLeg1" and having(angel, :tail) == "tail1"
  expect having(angel, :arm) == "lArm1 rArm1 lWing1 rWing1"
}

test "a mermaid has no legs, and a spider no arms" {
  mermaid = "hips 1, tail 7 hips1, spine 3 hips1, neck 3 spine3, lArm 4 spine3, rArm 4 spine3"
  expect having(mermaid, :leg) == "" and having(mermaid, :arm) == "lArm1 rArm1"
  spider = "body 1, head 2 body1, a 4 body1, b 4 body1, c 4 body1, d 4 body1"
  expect having(spider, :leg) == "a1 c1 b1 d1" and having(spider, :arm) == ""
}

test "an arm needs no partner" {
  body = "{trunk}, lArm 4 spine3, {hand("l", "lArm4")}{each("", ", tail 20 hips1")}"
  expect having(body, :arm) == "lArm1" and having(body, :head) == "neck1"
}

test "every joint is in one chain, which follows the given parents" (steps: Growths) {
  body = Anatomy(grown(steps))
  expect body.chains.flat_map(chain => chain.joints).sorted() == body.skeleton.top_down.sorted()
  expect body.chains.count(chain => chain.role is :spine) == 1
  for id, chain in body.chains {
    var above = chain.parent.map(parent => body.chains[parent].joints[chain.attached_at])
    for joint in chain.joints {
      expect body.skeleton.parents[joint] == above and body.chain_of[joint] == id
      above = joint
    }
  }
}
