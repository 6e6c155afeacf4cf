// Finds the chains that could begin or end elsewhere if the lines were in another order.
//
// The order says which of some lookalikes goes in the middle, and the middle one is cut into chains
// by other rules than the sides are.
import ./anatomy { Anatomy }
import ./skeleton { Joint }

// Whether each chain is loose, so that a pairing with it could stand for other joints.
pub fn loose_chains(body: Anatomy) -> List<Bool> {
  var is_loose = List.filled(body.chains.size, false)
  for joints in interchangeable(body) {
    if joints.all(joint => carries_on(body, joint) == carries_on(body, joints[0])) { continue }
    for joint in joints {
      is_loose[body.chain_of[joint]] = true
      if body.skeleton.parents[joint] is some(parent) { is_loose[body.chain_of[parent]] = true }
    }
  }

  is_loose
}

// Whether a joint is in its parent's chain.
fn carries_on(body: Anatomy, joint: Joint) -> Bool {
  body.skeleton.parents[joint] is some(parent) and body.chain_of[parent] == body.chain_of[joint]
}

// Sorts the joints into sets, in which another order of the lines could put any one in another's
// place.
fn interchangeable(body: Anatomy) -> List<List<Joint>> {
  var sets: List<List<Joint>> = [[body.skeleton.root()]], next = 0
  while next < sets.size {
    children = sets[next].flat_map(joint => body.skeleton.children[joint])
    sets.append(children.group_by(child => body.branches[child].shape).values())
    next += 1
  }

  sets
}
