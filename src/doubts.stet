// Explains the guesses about a body that could have gone another way, and finds what rests on them.
import ./anatomy { Anatomy, Doubt, Role, Stretch }
import ./skeleton { Joint }

pub fn explain(body: Anatomy, doubt: Doubt) -> Text {
  names = listed(doubt.joints.sorted().map(joint => body.skeleton.names[joint]))
  match doubt.kind {
    :lookalikes => "{names} have the same structure, so any of them could be the one in the middle."
    :all_paired => "{names} are all paired as limbs, but one has to go in the middle."
    :paired_apart => "{names} match but have pairings of their own, so the body could be read in more than one way."
    :way_to_head => "{names} could each lead to the head."
    :lopsided => "{names} look like a pair, but their structures differ, so they aren't mirrored."
    :partners => "{names} could pair up in more than one way."
  }
}

pub fn chains_named(body: Anatomy, doubt: Doubt) -> List<Stretch> {
  body.whole(doubt.joints.map(joint => body.chain_of[joint]))
}

// Whether each chain's role rests on a doubt. One in the trunk passes to the limbs beyond it.
pub fn doubted_chains(body: Anatomy) -> List<Bool> {
  // Their pairings make such branches read differently, so the whole body depends on the choice.
  if body.doubts.any(doubt => doubt.sways_all()) { return List.filled(body.chains.size, true) }

  var is_under_doubt = List.filled(body.skeleton.size(), false)
  for doubt in body.doubts {
    for joint in doubt.joints { is_under_doubt[joint] = true }
  }

  var is_doubted = List.filled(body.chains.size, false)
  for joint in body.skeleton.top_down {
    if body.skeleton.parents[joint] is some(parent)
        and is_under_doubt[parent]
        and body.chains[body.chain_of[parent]].role.is_trunk {
      is_under_doubt[joint] = true
    }

    if is_under_doubt[joint] { is_doubted[body.chain_of[joint]] = true }
  }

  is_doubted
}

// Whether each joint is in one of a set of lookalikes. Only the order of the lines gave it its
// role.
pub fn in_lookalikes(body: Anatomy) -> List<Bool> {
  var is_inside = List.filled(body.skeleton.size(), false)
  for doubt in body.doubts {
    if not has_lookalikes(body, doubt) { continue }
    for joint in doubt.joints { is_inside[joint] = true }
  }

  for joint in body.skeleton.top_down {
    if body.skeleton.parents[joint] is some(parent) and is_inside[parent] {
      is_inside[joint] = true
    }
  }

  is_inside
}

// Rivals for the head are lookalikes too if they match, as a neck and a cape can.
fn has_lookalikes(body: Anatomy, doubt: Doubt) -> Bool {
  Set.of(doubt.joints.map(joint => body.branches[joint].shape)).size < doubt.joints.size
}

// When a pairing takes one of some lookalikes away, the roles that are left depend on which one it
// was. Returns the roles that are then in question.
pub fn open_roles(body: Anatomy, paired: [Joint]) -> Set<Role> {
  is_inside = in_lookalikes(body)
  if not paired.any(joint => is_inside[joint]) { return Set() }

  Set.of(body.chains.filter(chain => is_inside[chain.last()]).map(chain => chain.role))
}

// Whether the spine could as well have gone another way, which changes what every large part is.
pub fn has_open_trunk(body: Anatomy) -> Bool {
  body.doubts.any(doubt => {
    doubt.kind is :way_to_head
      and doubt.joints.any(joint => body.chains[body.chain_of[joint]].role.is_trunk)
  })
}

// Chains compete if they're in one class. An extra only matches its own structure, and so its size.
pub data Class { role: Role, size: Size? }

pub fn class_of(body: Anatomy, first: Joint, role: Role) -> Class {
  Class { role, size: if role is :extra { body.branches[first].size } else { none } }
}

// The classes in which unlike rivals for the head could swap places, unless they're all paired.
pub fn swappable(body: Anatomy, paired: [Joint]) -> Set<Class> {
  taken = Set.of(paired.map(joint => body.chain_of[joint]))
  var classes = Set<Class>()
  for doubt in body.doubts {
    if doubt.kind is not :way_to_head or has_lookalikes(body, doubt) { continue }
    if doubt.joints.all(joint => taken.has(body.chain_of[joint])) { continue }

    for role in Set.of(doubt.joints.map(joint => body.chains[body.chain_of[joint]].role)) {
      classes.extend(doubt.joints.map(joint => class_of(body, joint, role)))
    }
  }

  classes
}

// One doubt's share of the open roles.
pub fn roles_in_lookalikes(body: Anatomy, doubt: Doubt) -> Set<Role> {
  var roles = Set<Role>(), pending = List<Joint>()
  if has_lookalikes(body, doubt) { pending.extend(doubt.joints) }
  while pending.pop() is some(joint) {
    roles.add(body.chains[body.chain_of[joint]].role)
    pending.extend(body.skeleton.children[joint])
  }

  roles
}

// Joins names as in "a, b and c".
pub fn listed(names: [Text]) -> Text {
  if names.size < 2 { return names.join("") }

  "{names[..names.size - 1].join(", ")} and {names[names.size - 1]}"
}
