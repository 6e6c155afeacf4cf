// Keeps a pairing on a small part from spoiling how the rest of the body is read.
//
// A pairing with the middle of the performer's body takes a branch out of any pair, which is how a
// tail is told from two legs. But that can also make a wing a rival for the head, or hide where the
// chest is. So the body is read both with and without the hints on such small parts, or *riders*.
import ./anatomy { Anatomy, Role }
import ./hints { Hint, Hints }
import ./skeleton { Joint, Skeleton }
import ./stakes

// The parts that riders are paired with, in the order in which they're tried.
table Target | role: Role {
  spine      | :spine
  head       | :head
  pelvis     | :pelvis
}

// `given` has an item for each joint.
pub fn read_body(skeleton: Skeleton, given: [Hint?]) -> Anatomy {
  claim result.skeleton == skeleton

  var kept = copy given
  var body = Anatomy.with_hints(skeleton, Hints(skeleton, kept))
  for target in Target.all {
    riders = Set.of(skeleton.top_down.filter(joint => is_rider(body, joint, kept[joint], target)))
    if riders.is_empty() { continue }

    var others = copy kept
    for rider in riders { others[rider] = hints.muted(kept[rider]) }
    plain = Anatomy.with_hints(skeleton, Hints(skeleton, others))

    // If the order of the lines sways either reading, it mustn't choose between them as well.
    if stakes.is_all_in_doubt(body) or stakes.is_all_in_doubt(plain) { continue }

    if spoils(target, plain, body, riders) {
      body = plain
      kept = others
    }
  }

  body
}

// A rider is off the spine, and carries no limbs. A forked branch that's paired with the head or
// the pelvis is more likely that part itself.
fn is_rider(body: Anatomy, joint: Joint, hint: Hint?, target: Target) -> Bool {
  is_small = body.pulls[joint] == 0 and body.chain_at(joint).role is not :spine
  is_small and match (target, hint) {
    (:spine, some(:hips | :spine)) => true
    (:head, some(:head)) | (:pelvis, some(:pelvis)) => body.branches[joint].is_strand()
    else => false
  }
}

// Whether `body` is a worse reading than `plain`, which is without the riders' hints.
fn spoils(target: Target, plain: Anatomy, body: Anatomy, riders: Set<Joint>) -> Bool {
  (before, after) = (shapes_along(plain, target.role), shapes_along(body, target.role))
  mounts = mounts_on(plain, before, riders)
  if mounts.any(joint => body.chain_at(joint).role != target.role) { return true }

  is_ridden = not mounts.is_empty()
  match target {
    // The spine may run on, as it does once a tail no longer passes for the upper body's partner.
    // A rider that leaves its pair can also become a rival for the head.
    :spine => is_ridden and after[0].first_items(before[0].size) != before[0]
      or spoils_head(plain, body, riders)
    // These mustn't run on, since they could meet another pairing, which would then cover them.
    :head | :pelvis => is_ridden and after != before
  }
}

// The joints of a part that riders hang from, directly or not, leaving out any in a strand. The
// part goes by its shapes, so a lookalike of it counts too.
fn mounts_on(body: Anatomy, part_shapes: [List<Size>], riders: Set<Joint>) -> List<Joint> {
  wanted_shapes = Set.of(part_shapes.flat_map(along => along))
  above(body.skeleton, riders).filter(joint => {
    not body.branches[joint].is_strand() and wanted_shapes.has(body.branches[joint].shape)
  })
}

// The shapes along each chain with this role.
fn shapes_along(body: Anatomy, role: Role) -> List<List<Size>> {
  body.chains
    .filter(chain => chain.role == role)
    .map(chain => chain.joints.map(joint => body.branches[joint].shape))
    .sorted()
}

// Every joint that any of these hangs from, directly or not.
fn above(skeleton: Skeleton, joints: Set<Joint>) -> List<Joint> {
  var found = Set<Joint>()
  for joint in joints {
    var below = joint
    while skeleton.parents[below] is some(parent) and found.add(parent) { below = parent }
  }

  found.keys()
}

// Whether the riders change what could be the head. They may free one where there was none, or
// where it was one of themselves.
fn spoils_head(plain: Anatomy, body: Anatomy, riders: Set<Joint>) -> Bool {
  (before, after) = (necks(plain), necks(body))
  frees_head = before.all(neck => has_rider(plain, neck, riders))
    and after.first() is some(neck)
    and not has_rider(body, neck, riders)
  shapes(plain, before) != shapes(body, after) and not frees_head
}

// The head's first joint, and then any rivals that could as well have been that.
fn necks(body: Anatomy) -> List<Joint> {
  neck = body.chains.first_where(chain => chain.role is :head)?.first() else return []
  doubts = body.doubts.filter(doubt => doubt.joints.has(neck))
  Set.of([neck] + doubts.flat_map(doubt => doubt.joints)).keys()
}

fn has_rider(body: Anatomy, first: Joint, riders: Set<Joint>) -> Bool {
  body.chain_at(first).joints.any(joint => riders.has(joint))
}

// Readings are compared by shape, or the order of the lines could decide which is kept.
fn shapes(body: Anatomy, joints: [Joint]) -> List<Size> {
  joints.map(joint => body.branches[joint].shape).sorted()
}
