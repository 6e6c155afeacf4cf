// Checks that a skeleton was cut into chains with nothing lost, repeated or moved. The claims about
// pairings, callouts and the table rest on this, and not on how the cuts were guessed.
import ./anatomy { Chain, ChainId }
import ./skeleton { Joint }

// Each joint is in just one chain, at just one position, and follows its parent there.
pub spec fn is_partition(
  parents: [Joint?],
  chains: [Chain],
  chain_of: [ChainId],
  position_of: [Size],
) -> Bool {
  chain_of.size == parents.size
    and position_of.size == parents.size
    and every joint in 0..parents.size {
      chain_of[joint] < chains.size
        and position_of[joint] < chains[chain_of[joint]].joints.size
        and chains[chain_of[joint]].joints[position_of[joint]] == joint
    }
    and every id, chain in chains {
      chain.joints.size > 0 and every at, joint in chain.joints {
        joint < parents.size
          and chain_of[joint] == id
          and position_of[joint] == at
          and (at == 0 or parents[joint] == chain.joints[at - 1])
      }
    }
    and every id in 0..chains.size { is_attached(parents, chains, id) }
}

// The first chain begins at the root, and any other at a child of a joint in an earlier chain.
spec fn is_attached(parents: [Joint?], chains: [Chain], id: Int) -> Bool {
  chains.get(id) is some(chain)
    and chain.joints.first() is some(first)
    and first < parents.size
    and match chain.parent {
      some(above) => above < id
        and chain.attached_at < chains[above].joints.size
        and parents[first] == chains[above].joints[chain.attached_at]
      none => id == 0 and parents[first] is none
    }
}

pub fn holds(parents: [Joint?], chains: [Chain], chain_of: [ChainId], position_of: [Size]) -> Bool {
  claim result == is_partition(parents, chains, chain_of, position_of)

  if chain_of.size != parents.size or position_of.size != parents.size { return false }
  for joint in 0..parents.size {
    chain = chains.get(chain_of[joint]) else return false
    if chain.joints.get(position_of[joint]) != joint { return false }
  }

  for id, chain in chains {
    for at, joint in chain.joints {
      if chain_of.get(joint) != id or position_of[joint] != at { return false }
      if at > 0 and parents[joint] != chain.joints[at - 1] { return false }
    }

    first = chain.joints.first() else return false
    if chain.parent is some(above) {
      if above >= id { return false }
      mount = chains[above].joints.get(chain.attached_at) else return false
      if parents[first] != mount { return false }
    } else if id != 0 or parents[first] is not none {
      return false
    }
  }

  true
}

test "the check refuses a joint that's lost, repeated or moved" {
  // Joints 1 and 2 hang from the root.
  parents: List<Joint?> = [none, 0, 0]
  spine = Chain { role: :spine, joints: [0, 1] }
  tail = Chain { role: :tail, joints: [2], parent: 0 }
  expect holds(parents, [spine, tail], [0, 0, 1], [0, 1, 0])
  expect not holds(parents, [spine], [0, 0, 0], [0, 1, 0])
  expect not holds(parents, [spine, tail, tail], [0, 0, 1], [0, 1, 0])
  expect not holds(parents, [spine, Chain { ..tail, attached_at: 1 }], [0, 0, 1], [0, 1, 0])
  expect not holds(parents, [Chain { ..spine, joints: [0, 1, 2] }], [0, 0, 0], [0, 1, 2])
}
