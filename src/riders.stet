// Keeps a pairing on a small part from spoiling how the rest of the body is read.
//
// A pairing with the middle of the performer's body takes a branch out of any pair, which is how a
// tail is told from two legs. But that can also make a wing a rival for the head, or hide where the
// chest is. So the body is read both with and without the hints on such small parts, or *riders*.
import ./anatomy { Anatomy, Role }
import ./hints { Hint, Hints }
import ./skeleton { Joint, Skeleton }

// `given` has an item for each joint.
pub fn read_body(skeleton: Skeleton, given: [Hint?]) -> Anatomy {
  claim result.skeleton == skeleton

  var kept = copy given
  var body = Anatomy.with_hints(skeleton, Hints(skeleton, kept))
  for role in [Role.spine, Role.head, Role.pelvis] {
    riders = Set.of(skeleton.top_down.filter(joint => is_rider(body, joint, kept[joint], role)))
    if riders.is_empty() { continue }

    var others = copy kept
    for rider in riders { others[rider] = hints.muted(kept[rider]) }
    plain = Anatomy.with_hints(skeleton, Hints(skeleton, others))

    // If the order of the lines sways either reading, it mustn't choose between them as well.
    if is_arbitrary(body) or is_arbitrary(plain) { continue }

    if spoils_part(plain, body, riders, role)
        or role is :spine and spoils_head(plain, body, riders) {
      body = plain
      kept = others
    }
  }

  body
}

fn is_arbitrary(body: Anatomy) -> Bool { body.doubts.any(doubt => doubt.sways_all()) }

// A rider is off the spine, and carries no limbs. A forked branch that's paired with the head or
// the pelvis is more likely that part itself.
fn is_rider(body: Anatomy, joint: Joint, hint: Hint?, role: Role) -> Bool {
  is_small = body.pulls[joint] == 0 and body.chain_at(joint).role is not :spine
  is_small and match (role, hint) {
    (:spine, some(:hips | :spine)) => true
    (:head, some(:head)) | (:pelvis, some(:pelvis)) => body.branches[joint].is_strand()
    else => false
  }
}

// Whether the riders hang from a part with this role, and change it. A head that runs on could meet
// another pairing, which would then cover it. But they may let the spine run on, as a tail does
// if it passed for the upper body's partner.
fn spoils_part(plain: Anatomy, body: Anatomy, riders: Set<Joint>, role: Role) -> Bool {
  (before, after) = (parts(plain, role), parts(body, role))
  part = Set.of(before.flat_map(chain => chain))
  mounts = above(body.skeleton, riders).filter(joint => {
    not body.branches[joint].is_strand() and part.has(body.branches[joint].shape)
  })

  if mounts.is_empty() { return false }

  is_kept = if role is :spine {
    after[0].first_items(part.size) == before[0]
  } else {
    before == after
  }

  not is_kept or mounts.any(joint => body.chain_at(joint).role != role)
}

// The shapes along each chain with this role.
fn parts(body: Anatomy, role: Role) -> List<List<Size>> {
  body.chains
    .filter(chain => chain.role == role)
    .map(chain => chain.joints.map(joint => body.branches[joint].shape))
    .sorted()
}

// Every joint that any of these hangs from, directly or not.
fn above(skeleton: Skeleton, joints: Set<Joint>) -> List<Joint> {
  var found = Set<Joint>()
  for joint in joints {
    var below = joint
    while skeleton.parents[below] is some(parent) and found.add(parent) { below = parent }
  }

  found.keys()
}

// Whether the riders change what could be the head. They may free one where there was none, or
// where it was one of themselves.
fn spoils_head(plain: Anatomy, body: Anatomy, riders: Set<Joint>) -> Bool {
  (before, after) = (necks(plain), necks(body))
  frees_head = before.all(neck => has_rider(plain, neck, riders))
    and after.first() is some(neck)
    and not has_rider(body, neck, riders)
  shapes(plain, before) != shapes(body, after) and not frees_head
}

// The head's first joint, and then any rivals that could as well have been that.
fn necks(body: Anatomy) -> List<Joint> {
  neck = body.chains.first_where(chain => chain.role is :head)?.first() else return []
  doubts = body.doubts.filter(doubt => doubt.joints.has(neck))
  Set.of([neck] + doubts.flat_map(doubt => doubt.joints)).keys()
}

fn has_rider(body: Anatomy, first: Joint, riders: Set<Joint>) -> Bool {
  body.chain_at(first).joints.any(joint => riders.has(joint))
}

// Readings are compared by shape, or the order of the lines could decide which is kept.
fn shapes(body: Anatomy, joints: [Joint]) -> List<Size> {
  joints.map(joint => body.branches[joint].shape).sorted()
}
