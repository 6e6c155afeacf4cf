// Works out what rests on the doubts about a body: which chains are uncertain because of them, and
// when the pairings have left nothing resting on one.
import ./anatomy { Anatomy, Role }
import ./doubts { Doubt }
import ./fit
import ./pairings { Pairing }
import ./skeleton { Joint }

// Whether the order of the lines could change how any part of the body is read.
pub fn is_all_in_doubt(body: Anatomy) -> Bool { body.doubts.any(doubt => doubt.sways_all()) }

// Whether each chain's role rests on a doubt. One in the trunk passes to the limbs beyond it.
pub fn doubted_chains(body: Anatomy) -> List<Bool> {
  if is_all_in_doubt(body) { return List.filled(body.chains.size, true) }

  var is_under_doubt = List.filled(body.skeleton.size(), false)
  for doubt in body.doubts {
    for joint in doubt.joints { is_under_doubt[joint] = true }
  }

  var is_doubted = List.filled(body.chains.size, false)
  for joint in body.skeleton.top_down {
    if body.skeleton.parents[joint] is some(parent)
        and is_under_doubt[parent]
        and body.chain_at(parent).role.is_trunk {
      is_under_doubt[joint] = true
    }

    if is_under_doubt[joint] { is_doubted[body.chain_of[joint]] = true }
  }

  is_doubted
}

// Whether each of the character's chains has a role in doubt, or competes for one that is.
pub fn doubted_in_character(
  character: Anatomy,
  performer: Anatomy,
  pairings: [Pairing?],
) -> List<Bool> {
  var ours = List<Joint>(), theirs = List<Joint>()
  for joint, pairing in pairings {
    if pairing is not none { ours.push(joint) }
    if pairing is some(:driven_by(driver)) { theirs.push(driver) }
  }

  open = open_roles(character, ours).union(open_roles(performer, theirs))
  is_trunk_open = has_open_trunk(character) or has_open_trunk(performer)
  swappable = swappable_classes(character, ours).union(swappable_classes(performer, theirs))
  var is_doubted = doubted_chains(character)
  for id, chain in character.chains {
    if open.any(role => fit.kinship(chain.role, role) > 0) { is_doubted[id] = true }
    is_at_stake = is_trunk_open or swappable.has(class_of(character, chain.first(), chain.role))
    if is_at_stake and character.owner(id) is none { is_doubted[id] = true }
  }

  is_doubted
}

// Whether each joint is in one of a set of lookalikes. Only the order of the lines gave it its
// role.
pub fn in_lookalikes(body: Anatomy) -> List<Bool> {
  var is_inside = List.filled(body.skeleton.size(), false)
  for doubt in body.doubts {
    if not has_lookalikes(body, doubt) { continue }
    for joint in doubt.joints { is_inside[joint] = true }
  }

  for joint in body.skeleton.top_down {
    if body.skeleton.parents[joint] is some(parent) and is_inside[parent] {
      is_inside[joint] = true
    }
  }

  is_inside
}

// Rivals for the head are lookalikes too if they match, as a neck and a cape can.
fn has_lookalikes(body: Anatomy, doubt: Doubt) -> Bool {
  Set.of(doubt.joints.map(joint => body.branches[joint].shape)).size < doubt.joints.size
}

// When a pairing takes one of some lookalikes away, the roles that are left depend on which one it
// was. Returns the roles that are then in question.
fn open_roles(body: Anatomy, paired: [Joint]) -> Set<Role> {
  is_inside = in_lookalikes(body)
  if not paired.any(joint => is_inside[joint]) { return Set() }

  Set.of(body.chains.filter(chain => is_inside[chain.last()]).map(chain => chain.role))
}

// Whether the spine could as well have gone another way, which changes what every large part is.
pub fn has_open_trunk(body: Anatomy) -> Bool {
  body.doubts.any(doubt => {
    doubt.kind is :way_to_head and doubt.joints.any(joint => body.chain_at(joint).role.is_trunk)
  })
}

// Chains compete if they're in one class. An extra only matches its own structure, and so its size.
data Class { role: Role, size: Size? }

fn class_of(body: Anatomy, first: Joint, role: Role) -> Class {
  Class { role, size: if role is :extra { body.branches[first].size } else { none } }
}

// The classes in which unlike rivals for the head could swap places, unless they're all paired.
fn swappable_classes(body: Anatomy, paired: [Joint]) -> Set<Class> {
  taken = Set.of(paired.map(joint => body.chain_of[joint]))
  var classes = Set<Class>()
  for doubt in body.doubts {
    if doubt.kind is not :way_to_head or has_lookalikes(body, doubt) { continue }
    if doubt.joints.all(joint => taken.has(body.chain_of[joint])) { continue }

    for role in Set.of(doubt.joints.map(joint => body.chain_at(joint).role)) {
      classes.extend(doubt.joints.map(joint => class_of(body, joint, role)))
    }
  }

  classes
}

// No guess rests on a doubt once all its chains are paired, unless other limbs hang from them, or
// they're lookalikes that leave one of the `guessed` roles open.
pub fn is_answered(
  body: Anatomy,
  doubt: Doubt,
  guessed: Set<Role>,
  is_paired: fn(Joint) -> Bool,
) -> Bool {
  not doubt.sways_all()
    and doubt.joints.all(joint => is_paired(joint) and not body.chain_at(joint).role.is_trunk)
    and not roles_in_lookalikes(body, doubt)
      .any(open => guessed.any(role => fit.kinship(role, open) > 0))
}

// One doubt's share of the open roles.
fn roles_in_lookalikes(body: Anatomy, doubt: Doubt) -> Set<Role> {
  var roles = Set<Role>(), pending = List<Joint>()
  if has_lookalikes(body, doubt) { pending.extend(doubt.joints) }
  while pending.pop() is some(joint) {
    roles.add(body.chain_at(joint).role)
    pending.extend(body.skeleton.children[joint])
  }

  roles
}
