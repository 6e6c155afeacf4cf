// Finds what another order of the lines could change: where a chain begins or ends, and which of
// some siblings steers how the rest is read.
//
// The order says which of some lookalikes goes in the middle, and the middle one is cut into chains
// by other rules than the sides are.
import ./anatomy { Anatomy, ChainId, Role }
import ./doubts { Doubt }
import ./hints { Bearing }
import ./skeleton { Joint }

// Whether each chain is loose, so that a pairing with it could stand for other joints.
pub fn loose_chains(body: Anatomy) -> List<Bool> {
  sets = interchangeable(body)
  var is_loose_cut = unforeseeable(body, sets)
  for joints in sets {
    if joints.any(joint => carries_on(body, joint) != carries_on(body, joints[0])) {
      for joint in joints { is_loose_cut[joint] = true }
    }
  }

  var is_loose = List.filled(body.chains.size, false)
  for joint, parent in body.skeleton.parents {
    if is_loose_cut[joint] and parent is some(above) {
      is_loose[body.chain_of[joint]] = true
      is_loose[body.chain_of[above]] = true
    }
  }

  is_loose
}

pub fn explain(body: Anatomy, loose: ChainId) -> Text {
  span = body.span(body.chains[loose].joints)
  "another order of the lines could change where {span} begins or ends, so your pairing could mean other joints."
}

// Whether a joint is in its parent's chain.
fn carries_on(body: Anatomy, joint: Joint) -> Bool {
  body.skeleton.parents[joint] is some(parent) and body.chain_of[parent] == body.chain_of[joint]
}

// Sorts the joints into sets, in which another order of the lines could put any one in another's
// place. Pairings can tell matching branches apart, but not by their sides, since the order of the
// performer's lines decides those.
fn interchangeable(body: Anatomy) -> List<List<Joint>> {
  var sets: List<List<Joint>> = [[body.skeleton.root()]], next = 0
  while next < sets.size {
    children = sets[next].flat_map(joint => body.skeleton.children[joint])
    alike = children.group_by(child => {
      bearing: Bearing? = if is_steering(body, child) { body.hints.bearing(child) } else { none }
      (body.branches[child].shape, bearing)
    })

    sets.append(alike.values())
    next += 1
  }

  sets
}

// Whether a blind choice could change how each joint is cut from its parent.
fn unforeseeable(body: Anatomy, sets: [List<Joint>]) -> List<Bool> {
  is_all = body.doubts.any(doubt => doubt.kind is :paired_apart)
  rivals = Set.of(blind_among(body, sets, body.doubts).flat_map(joints => joints))
  var is_below = List.filled(body.skeleton.size(), is_all)
  for joint in body.skeleton.top_down {
    parent = body.skeleton.parents[joint] else continue
    if is_below[parent] or rivals.has(parent) { is_below[joint] = true }
  }

  is_below
}

// A branch usually shows how its lookalike would be read in its place. A choice between siblings is
// blind if they don't: each has pairings of its own that steer the reading, or the trunk runs on
// into one of them, and so moves what hangs from it.
pub fn blind_choices(body: Anatomy, known: [Doubt]) -> List<List<Joint>> {
  blind_among(body, interchangeable(body), known)
}

fn blind_among(body: Anatomy, sets: [List<Joint>], known: [Doubt]) -> List<List<Joint>> {
  is_steered = steered(body)
  doubted = Set.of(known.flat_map(doubt => doubt.joints))
  sets
    .filter(joints => is_steering(body, joints[0]))
    .flat_map(joints => joints.group_by(joint => body.skeleton.parents[joint]).values())
    .filter(rivals => {
      was_choice = rivals.any(rival => place(body, rival) != place(body, rivals[0]))
        or rivals.count(rival => doubted.has(rival)) > 1
      was_choice
        and (rivals.any(rival => is_steered[rival] or carries_on(body, rival))
          or has_partner(body, rivals))
    })
}

data Place { role: Role, carries_on: Bool, is_mirrored: Bool }

fn place(body: Anatomy, joint: Joint) -> Place {
  chain = body.chain_at(joint)
  is_mirrored = chain.pair?.is_mirrored else false
  Place { role: chain.role, carries_on: carries_on(body, joint), is_mirrored }
}

// Whether a branch has a pairing that sets it apart from the others at a fork.
fn is_steering(body: Anatomy, joint: Joint) -> Bool {
  body.hints.is_hinted(joint)
    and body.skeleton.parents[joint] is some(parent)
    and body.skeleton.children[parent].size > 1
}

// Whether each joint's branch has a pairing beyond a fork.
fn steered(body: Anatomy) -> List<Bool> {
  var is_steered = List.filled(body.skeleton.size(), false)
  for joint in body.skeleton.top_down.reversed() {
    parent = body.skeleton.parents[joint] else continue
    if is_steered[joint] or is_steering(body, joint) { is_steered[parent] = true }
  }

  is_steered
}

// Whether the pairings would join one of some siblings with a branch of another shape, if it were
// left single.
fn has_partner(body: Anatomy, rivals: [Joint]) -> Bool {
  parent = body.skeleton.parents[rivals[0]] else return false
  body.skeleton.children[parent].any(other => {
    body.branches[other].shape != body.branches[rivals[0]].shape
      and rivals.any(rival => body.hints.are_partners(rival, other))
  })
}
