import ./bodies { person }
import ./models { outline }
import ./rigs { Growths, grown, joint_named, rig }

test "the check refuses twins whose branches differ" {
  // Joints 1 and 2 hang from the root, and only joint 1 has a child.
  parents: List<Joint?> = [none, 0, 0, 1]
  expect keeps_the_tree(parents, [0, 1, 2, 3])
  expect not keeps_the_tree(parents, [0, 2, 1, 3])
  expect not keeps_the_tree(parents, [0, 1, 3, 2])
  expect not keeps_the_tree(parents, [0, 2, 2, 3])
  expect keeps_the_tree(parents[..3], [0, 2, 1])
}

test "legs are twins, but not arms of which one holds a sword" {
  tree = rig("{person()}, sword 1 rArm4")
  twins = twins_of(Anatomy(tree))
  expect tree.names[twins[joint_named(tree, "lLeg3")]] == "rLeg3"
  expect tree.names[twins[joint_named(tree, "lArm1")]] == "lArm1"
  expect tree.names[twins[joint_named(tree, "lThumb1")]] == "lThumb1"
}

test "twins have the same structure, in any tree" (steps: Growths) {
  tree = grown(steps)
  for joint, twin in twins_of(Anatomy(tree)) { expect outline(tree, joint) == outline(tree, twin) }
}
