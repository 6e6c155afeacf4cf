// Measures and compares branches. A joint's branch is that joint and everything below it.
import ./skeleton { Joint, Skeleton }

pub data Branch {
  // Two branches of a skeleton have the same shape when their structures match. The numbers don't
  // depend on names or on the order of the lines, so they can break ties.
  shape: Size = 0,
  size: Size = 1,              // How many joints it has.
  reach: Size = 1,             // How many joints are on its longest path.
  children: List<Joint> = [],  // The largest first, with matching ones side by side.
}

// A strand is a branch with no fork.
pub fn Branch.is_strand(self) -> Bool { @size == @reach }

// The limbs that leave one joint as a pair, or as several pairs that are all alike.
pub data Family { joint: Joint, shape: Size }

pub type Percent = Int where 0 <= it <= 100

// Returns each joint's branch.
pub fn measure(skeleton: Skeleton) -> List<Branch> {
  var branches = skeleton.children.map(children => Branch { children })
  for joint in skeleton.top_down.reversed() {
    parent = skeleton.parents[joint] else continue
    branches[parent].size += branches[joint].size
    branches[parent].reach = max(branches[parent].reach, branches[joint].reach + 1)
  }

  // Children are smaller than their parents, so they get their shapes first.
  var next_shape: Size = 0
  by_size = skeleton.top_down.sorted_by(joint => branches[joint].size)
  var joints_of_size = Map<Size, List<Joint>>()
  for joint in by_size {
    joints_of_size.get_or_insert(branches[joint].size, []).push(joint)
  }

  for _, joints in joints_of_size { number_shapes(edit branches, joints, edit next_shape) }

  branches
}

fn number_shapes(edit branches: List<Branch>, joints: [Joint], edit next_shape: Size) {
  var alike = Map<List<Size>, List<Joint>>()
  for joint in joints {
    children = branches[joint].children.sorted_by(child => -branches[child].shape)
    alike.get_or_insert(children.map(child => branches[child].shape), []).push(joint)
    branches[joint].children = children
  }

  for entry in alike.entry_list().sorted_by(entry => entry.key[..]) {
    for joint in entry.value { branches[joint].shape = next_shape }
    next_shape += 1
  }
}

// How much of two branches overlaps when one is laid on the other, largest child on largest child.
// They may be in different skeletons. It's 100 only if their structures match.
pub fn likeness(these: [Branch], this: Joint, those: [Branch], that: Joint) -> Percent {
  var overlap = 0, pending: List<(Joint, Joint)> = [(this, that)]
  while pending.pop() is some((a, b)) {
    overlap += 1
    for at in 0..min(these[a].children.size, those[b].children.size) {
      pending.push((these[a].children[at], those[b].children[at]))
    }
  }

  200 * overlap / (these[this].size + those[that].size)
}

// For each joint of a path from the root, the joints that parents alone can't tell from it, with
// itself among them.
pub fn stand_ins(all: [Branch], path: [Joint]) -> List<List<Joint>> {
  var found = List<List<Joint>>(), level: List<Joint> = [path[0]]
  for joint in path {
    alike = level.filter(other => all[other].shape == all[joint].shape)
    level = alike.flat_map(other => all[other].children)
    found.push(alike)
  }

  found
}
