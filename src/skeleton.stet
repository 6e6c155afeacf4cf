// A joint hierarchy that's known to be one tree.
import ./lines { BadLine, Line }

// A joint's position in its file's list.
pub type Joint = Size

pub type Skeleton {
  pub readonly names: List<Text>,
  pub readonly parents: List<Joint?>,
  pub readonly children: List<List<Joint>>,
  pub readonly top_down: List<Joint>,  // Every joint, with each one after its parent.
  by_name: Map<Text, Joint>,
}
  claim every parent in @parents {
    if parent is some(joint) { joint < @names.size }
  }
  claim @parents.size == @names.size and is_one_tree(@parents, @top_down)
  claim every name, joint in @by_name { joint < @names.size and @names[joint] == name }
  claim every joint, name in @names { @by_name.get(name) == joint }

// The order has each joint once. Only its first has no parent, and any other comes after its
// parent, so there's one root and no loop.
spec fn is_one_tree(parents: [Joint?], order: [Joint]) -> Bool {
  order.size > 0
    and is_top_down(parents, order)
    and every joint in 0..parents.size { order.has(joint) }
}

spec fn is_top_down(parents: [Joint?], order: [Joint]) -> Bool {
  every at, joint in order {
    joint < parents.size and not order[..at].has(joint) and match parents[joint] {
      some(parent) => order[..at].has(parent)
      none => at == 0
    }
  }
}

pub data NoJoints {}

pub fn Skeleton.size(self) -> Size { @names.size }
pub fn Skeleton.root(self) -> Joint { @top_down[0] }
pub fn Skeleton.find(self, name: Str) -> Joint? { @by_name.get(name) }

pub fn parse(text: Str) -> Skeleton { from_lines(lines.read(text)) }

// Each line has a joint and its parent, in any order.
pub fn from_lines(given: [Line]) -> Skeleton {
  // Each line becomes one joint, whose parent is the joint that the line names.
  claim if succeeds {
    result.names.size == given.size
      and result.parents.size == given.size
      and every joint, line in given {
        result.names[joint] == line.first and is_parent(given, line, result.parents[joint])
      }
  }

  // No name stands for two joints.
  claim if succeeds {
    every a in 0..given.size, b in 0..a { result.names[a] != result.names[b] }
  }

  if given.is_empty() { fail NoJoints {} }

  by_name = index_names(given)
  parents = find_parents(given, by_name)
  children = find_children(parents)
  top_down = order_from_root(given, parents, children)
  Skeleton { names: given.map(line => line.first), parents, children, top_down, by_name }
}

spec fn is_parent(given: [Line], line: Line, parent: Joint?) -> Bool {
  match parent {
    some(joint) => joint < given.size and line.second == given[joint].first
    none => line.second is none
  }
}

spec fn is_index(given: [Line], by_name: Map<Text, Joint>) -> Bool {
  every name, joint in by_name { joint < given.size and given[joint].first == name }
}

fn index_names(given: [Line]) -> Map<Text, Joint> {
  claim if succeeds {
    is_index(given, result) and every joint, line in given { result.get(line.first) == joint }
  }

  var by_name = Map<Text, Joint>()
  for joint, line in given {
    if by_name.get(line.first) is some(earlier) {
      fail refusal(line, "{line.first} is already listed on line {given[earlier].number}")
    }

    by_name[line.first] = joint
  }

  by_name
}

fn find_parents(given: [Line], by_name: Map<Text, Joint>) -> List<Joint?> {
  proved require is_index(given, by_name)
  claim if succeeds {
    result.size == given.size
      and every joint, line in given { is_parent(given, line, result[joint]) }
  }

  var parents = List<Joint?>()
  for joint, line in given {
    invariant parents.size == joint

    if line.second is some(name) {
      parent = by_name.get(name) else fail refusal(line, "the parent {name} isn't listed")
      parents.push(parent)
    } else {
      parents.push(none)
    }
  }

  parents
}

// Each list has only that joint's children, and none of them twice.
spec fn are_children(parents: [Joint?], children: [List<Joint>]) -> Bool {
  children.size == parents.size and every parent, joints in children {
    every at, joint in joints {
      joint < parents.size and parents[joint] == parent and not joints[..at].has(joint)
    }
  }
}

fn find_children(parents: [Joint?]) -> List<List<Joint>> {
  claim are_children(parents, result)

  var children = List.filled(parents.size, List<Joint>())
  for joint, parent in parents {
    invariant every joints in children, child in joints { child < joint }

    if parent is some(above) { children[above].push(joint) }
  }

  children
}

fn order_from_root(given: [Line], parents: [Joint?], children: [List<Joint>]) -> List<Joint> {
  proved require given.size > 0 and parents.size == given.size and are_children(parents, children)
  claim if succeeds { is_one_tree(parents, result) }

  var order = List<Joint>()
  for joint, line in given {
    // So far the order has only the root, if that's been found.
    invariant order.size <= 1
      and every root in order { root < parents.size and parents[root] is none }

    if parents[joint] is not none { continue }
    if order.first() is some(root) {
      fail refusal(line, "{line.first} has no parent, but {given[root].first} is already the root")
    }

    order.push(joint)
  }

  var next = 0
  while next < order.size {
    // A joint only joins the order once its parent has had its turn, so none joins twice.
    invariant 0 <= next <= order.size and is_top_down(parents, order)
    invariant every joint in order {
      if parents[joint] is some(parent) { order[..next].has(parent) }
    }

    order.extend(children[order[next]])
    next += 1
  }

  if order.size < given.size {
    line = given[joint_on_loop(parents, Set.of(order))]
    fail refusal(line, "{line.first} is its own ancestor")
  }

  proof pigeonhole_in_range(order, joint => joint, 0, parents.size)
  order
}

// A joint that the root doesn't reach may only hang from a loop, so this climbs until it's on one.
fn joint_on_loop(parents: [Joint?], reached: Set<Joint>) -> Joint {
  var joint: Joint = 0
  while reached.has(joint) { joint += 1 }
  for _ in parents {
    joint = parents[joint] else panic("only the root has no parent")
  }

  joint
}

fn refusal(line: Line, take message: Text) -> BadLine { BadLine { number: line.number, message } }
