import ./rigs { rig, trunk, with_hands }

fn explained(runs: Str) -> List<Text> {
  body = Anatomy(rig(runs))
  body.doubts.map(doubt => explain(body, doubt))
}

fn doubted(runs: Str) -> Text {
  body = Anatomy(rig(runs))
  is_doubted = doubted_chains(body)
  chains = body.reading_order().filter(id => is_doubted[id])
  chains.map(id => body.skeleton.names[body.chains[id].first()]).join(" ")
}

test "a plain body raises no doubts" {
  expect explained(with_hands(trunk)) == [] and doubted(with_hands(trunk)) == ""
}

test "each kind of doubt is explained" {
  expect explained("{with_hands(trunk)}, tail 4 hips1, cape 5 spine3, sword 1 rArm4, pack 1 spine3")
    == [
      "neck1 and cape1 could each lead to the head.",
      "lLeg1, rLeg1 and tail1 have the same structure, so any of them could be the one in the middle.",
      "lArm1 and rArm1 look like a pair, but their structures differ, so they aren't mirrored.",
    ]
}

test "a doubt reaches the limbs beyond it, but not their fingers" {
  expect doubted("{with_hands(trunk)}, sword 1 rArm4") == "lArm1 rArm1"
  halves = "middle 1, front 2 middle1, a 4 front2, b 4 front2, back 1 middle1, c 5 back1, d 5 back1"
  expect doubted(halves) == "middle1 back1 c1 d1 a1 b1"
}
