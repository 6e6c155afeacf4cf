// Says which joints are drawn as mirror images of each other.
import ./anatomy { Anatomy }
import ./skeleton { Joint }

// Whether swapping every joint with its twin leaves the tree as it was. That can only be so if
// twins' branches match joint for joint, so this doesn't rely on how shapes were compared.
pub spec fn is_symmetry(parents: [Joint?], twins: [Joint]) -> Bool {
  twins.size == parents.size and every joint in 0..twins.size {
    twins[joint] < twins.size and twins[twins[joint]] == joint and match parents[joint] {
      some(parent) => parent < twins.size and parents[twins[joint]] == twins[parent]
      none => twins[joint] == joint
    }
  }
}

// Returns each joint's mirror image, which is the joint itself if it has none.
pub fn twins_of(body: Anatomy) -> List<Joint> {
  claim is_symmetry(body.skeleton.parents, result)

  var twins = List.filled_by(body.skeleton.size(), joint => Size(joint))
  var pending = List<(Joint, Joint)>()
  for chain in body.chains {
    if chain.side is :left and chain.pair is some(pair) and pair.is_mirrored {
      pending.push((pair.left, pair.right))
    }
  }

  while pending.pop() is some((left, right)) {
    twins[left] = right
    twins[right] = left
    for at, child in body.branches[left].children {
      pending.push((child, body.branches[right].children[at]))
    }
  }

  if not keeps_the_tree(body.skeleton.parents, twins) { panic("mirrored branches have one shape") }
  twins
}

fn keeps_the_tree(parents: [Joint?], twins: [Joint]) -> Bool {
  claim result == is_symmetry(parents, twins)

  if twins.size != parents.size { return false }
  for joint, twin in twins {
    if twins.get(twin) != joint { return false }
    if parents[joint] is some(parent) {
      if parent >= twins.size or parents[twin] != twins[parent] { return false }
    } else if twin != joint {
      return false
    }
  }

  true
}
