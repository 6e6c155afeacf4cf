// Slow and obvious models for the other tests. They must stay apart from the code that they check.
import ./anatomy { Anatomy, ChainId }
import ./skeleton { Joint, Skeleton }

// A branch's structure, as nested brackets.
pub fn outline(rigged: Skeleton, joint: Joint) -> Text {
  inner = rigged.children[joint].map(child => outline(rigged, child)).sorted().join("")
  "({inner})"
}

pub fn is_strand(tree: Skeleton, top: Joint) -> Bool { not outline(tree, top).contains(")(") }

// The chains that a chain hangs from, directly or not. The base counts as hanging from the spine.
pub fn supports(body: Anatomy, id: ChainId) -> Set<ChainId> {
  var found = Set<ChainId>(), joint = body.chains[id].first()
  while body.skeleton.parents[joint] is some(parent) {
    found.add(body.chain_of[parent])
    joint = parent
  }

  found.add(body.chain_of[body.spine().first()])
  found
}
