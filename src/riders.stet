// Keeps a pairing on a small part from spoiling how the rest of the body is read.
//
// A *rider* is a joint that carries no limbs, and is paired with the middle of the performer's
// body. That takes its branch out of any pair, which is how a tail is told from two legs. But it
// can also make a wing a rival for the head, so the body is read both with the riders' hints and
// without.
import ./anatomy { Anatomy }
import ./hints { Hint, Hints }
import ./skeleton { Joint, Skeleton }

// `given` has an item for each joint, and `heads` is as in `Hints`.
pub fn read_body(skeleton: Skeleton, given: [Hint?], heads: Set<Joint>) -> Anatomy {
  claim result.skeleton == skeleton

  body = Anatomy.with_hints(skeleton, Hints(skeleton, given, heads))
  riders = Set.of(skeleton.top_down.filter(joint => {
    given[joint] is some(:hips | :spine) and not body.chain_at(joint).role.is_trunk
  }))

  if riders.is_empty() { return body }

  others: List<Hint?> =
    List.filled_by(given.size, joint => if riders.has(joint) { none } else { given[joint] })
  plain = Anatomy.with_hints(skeleton, Hints(skeleton, others, heads))
  if spoils_head(plain, body, riders) { plain } else { body }
}

// Whether the riders change what could be the head. They may free one where there was none, or
// where it was one of themselves.
fn spoils_head(plain: Anatomy, body: Anatomy, riders: Set<Joint>) -> Bool {
  (before, after) = (necks(plain), necks(body))
  frees_head = before.all(neck => has_rider(plain, neck, riders))
    and after.first() is some(neck)
    and not has_rider(body, neck, riders)
  shapes(plain, before) != shapes(body, after) and not frees_head
}

// The head's first joint, and then any rivals that could as well have been that.
fn necks(body: Anatomy) -> List<Joint> {
  neck = body.chains.first_where(chain => chain.role is :head)?.first() else return []
  doubts = body.doubts.filter(doubt => doubt.joints.has(neck))
  Set.of([neck] + doubts.flat_map(doubt => doubt.joints)).keys()
}

fn has_rider(body: Anatomy, first: Joint, riders: Set<Joint>) -> Bool {
  body.chain_at(first).joints.any(joint => riders.has(joint))
}

// Readings are compared by shape, or the order of the lines could decide which is kept.
fn shapes(body: Anatomy, joints: [Joint]) -> List<Size> {
  joints.map(joint => body.branches[joint].shape).sorted()
}
