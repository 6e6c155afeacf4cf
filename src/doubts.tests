import ./bodies { person, with_hands }
import ./branches { likeness }
import ./rigs { joint_named, rig }

fn explained(runs: Str) -> List<Text> {
  body = Anatomy(rig(runs))
  body.doubts.map(doubt => explain(body, doubt))
}

fn doubted(runs: Str) -> Text {
  body = Anatomy(rig(runs))
  is_doubted = doubted_chains(body)
  chains = body.reading_order().filter(id => is_doubted[id])
  chains.map(id => body.skeleton.names[body.chains[id].first()]).join(" ")
}

test "a plain body raises no doubts" {
  expect explained(person()) == [] and doubted(person()) == ""
}

test "each kind of doubt is explained" {
  expect explained("{person()}, tail 4 hips1, cape 5 spine3, sword 1 rArm4, pack 1 spine3") == [
    "neck1 and cape1 could each lead to the head.",
    "lLeg1, rLeg1 and tail1 have the same structure, so any of them could be the one in the middle.",
    "lArm1 and rArm1 look like a pair, but their structures differ, so they aren't mirrored.",
  ]
}

test "a doubt reaches the limbs beyond it, but not their fingers" {
  expect doubted("{person()}, sword 1 rArm4") == "lArm1 rArm1"
  halves = "middle 1, front 2 middle1, a 4 front2, b 4 front2, back 1 middle1, c 5 back1, d 5 back1"
  expect doubted(halves) == "middle1 back1 c1 d1 a1 b1"
}

type SpurredLength = u8 where 3 <= it <= 6
data SpurredLimb { length: SpurredLength, spur_at: u8? }
type SpurredLimbs = List<SpurredLimb> where it.size <= 6

test "a branch with no partner is in doubt, if it suits one side of a pair as well as the other does" (
  limbs: SpurredLimbs,
) {
  var runs = with_hands("hips 1, spine 3 hips1, neck 3 spine3")
  for number, limb in limbs {
    runs += ", limb{number}_ {limb.length} hips1"
    if limb.spur_at is some(at) {
      runs += ", spur{number}_ 1 limb{number}_{1 + at % limb.length}"
    }
  }

  body = Anatomy(rig(runs))
  all = body.branches[..]
  is_doubted = doubted_chains(body)
  ids = List.filled_by(limbs.size, at => body.chain_of[joint_named(body.skeleton, "limb{at}_1")])
  for pair in ids.filter_map(id => body.chains[id].pair) {
    for id in ids.filter(id => body.chains[id].pair is none) {
      first = body.chains[id].first()
      as_rival = max(likeness(all, first, all, pair.left), likeness(all, first, all, pair.right))
      if as_rival >= likeness(all, pair.left, all, pair.right) { expect is_doubted[id] }
    }
  }
}
