import ./bodies { hand, person, trunk }
import ./models { outline }
import ./rigs { Growths, grown, joint_named, rig }

// Mirrored pairs are written a=b, lopsided ones a~b, and lookalikes in brackets.
fn described(runs: Str, at: Str) -> Text {
  tree = rig(runs)
  fork = fork_at(branches.measure(tree), joint_named(tree, at), Hints.empty(tree))
  pairs = fork.pairs.map(pair => {
    "{tree.names[pair.left]}{if pair.is_mirrored { "=" } else { "~" }}{tree.names[pair.right]}"
  })

  sets = fork.lookalikes.map(set => "[{set.map(joint => tree.names[joint]).join(" ")}]")
  (pairs + fork.singles.map(joint => tree.names[joint]) + sets).join(" ")
}

test "matching branches pair up, and an odd one is noted" {
  expect described(person(), "hips1") == "lLeg1=rLeg1 spine1"
  expect described("{trunk}, tail 4 hips1", "hips1")
    == "lLeg1=rLeg1 spine1 tail1 [lLeg1 rLeg1 tail1]"
}

test "an arm with a sword or a hook still pairs with the other arm" {
  expect described("{person()}, sword 1 rArm4", "spine3") == "lArm1~rArm1 neck1"
  pirate = "{trunk}, lArm 4 spine3, {hand("l", "lArm4")}, hook 5 spine3"
  expect described(pirate, "spine3") == "lArm1~hook1 neck1"
  expect described("{person()}, holster 1 lLeg1", "hips1") == "lLeg1~rLeg1 spine1"
}

test "the front and back of a body aren't a pair" {
  expect described("middle 1, front 6 middle1, back 7 middle1", "middle1") == "back1 front1"
  expect described("{person()}, cape 4 spine3", "spine3") == "lArm1=rArm1 cape1 neck1"
  one_armed = "{trunk}, lArm 4 spine3, {hand("l", "lArm4")}"
  expect described(one_armed, "spine3") == "lArm1 neck1"
}

test "each child is placed once, and mirrored only if it matches" (steps: Growths) {
  tree = grown(steps)
  all = branches.measure(tree)
  for joint, children in tree.children {
    fork = fork_at(all, joint, Hints.empty(tree))
    placed = fork.singles + fork.pairs.map(pair => pair.left) + fork.pairs.map(pair => pair.right)
    expect placed.sorted() == children
    for pair in fork.pairs {
      expect pair.is_mirrored == (outline(tree, pair.left) == outline(tree, pair.right))
    }
  }
}
