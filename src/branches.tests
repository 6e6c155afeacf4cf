import ./models { outline }
import ./rigs { Growths, grown, joint_named, rig, shuffled }

test "branches have one shape, and are wholly alike, just when their structures match" (
  steps: Growths,
) {
  tree = grown(steps)
  branches = measure(tree)
  outlines = List.filled_by(tree.size(), joint => outline(tree, joint))
  for a in 0..tree.size() {
    expect branches[a].size * 2 == outlines[a].size
    for b in 0..a {
      expect (branches[a].shape == branches[b].shape) == (outlines[a] == outlines[b])
      expect (likeness(branches, a, branches, b) == 100) == (outlines[a] == outlines[b])
    }
  }
}

test "shapes don't depend on the order of the lines" (steps: Growths, seed: u8) {
  tree = grown(steps)
  other = shuffled(tree, seed)
  before = measure(tree)
  after = measure(other)
  for joint, name in tree.names {
    expect before[joint].shape == after[joint_named(other, name)].shape
  }
}

test "the same size and reach don't make the same shape" {
  tree = rig("top 1, a 3 top1, aSpur 1 a1, b 3 top1, bSpur 1 b2")
  branches = measure(tree)
  a = joint_named(tree, "a1")
  b = joint_named(tree, "b1")
  expect branches[a].size == branches[b].size and branches[a].reach == 3 and branches[b].reach == 3
  expect branches[a].shape != branches[b].shape
  expect likeness(branches, a, branches, b) == 75
}

test "a joint's stand-ins are reached through matching branches" {
  tree = rig("hips 1, a 2 hips1, b 2 hips1, c 3 hips1")
  path = ["hips1", "b1", "b2"].map(name => joint_named(tree, name))
  expect stand_ins(measure(tree), path).map(joints => joints.map(j => tree.names[j]).join(" "))
    == ["hips1", "a1 b1", "a2 b2"]
}
