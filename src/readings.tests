// Compares two skeletons, and says how they were read and matched, for the other tests.
import ./anatomy { Anatomy, Chain, Role }
import ./bodies { doll_suit, suit }
import ./comparison { Comparison }
import ./matching { Link, Matching, match_up }
import ./pairings
import ./rigs { from_paths, joint_named, rig }
import ./skeleton { Skeleton }

// Commas or line breaks separate the pairings, as in "lLeg1 rLeg1, tail1 -".
pub fn compared(ours: Skeleton, theirs: Skeleton, pairs: Str = "") -> Comparison {
  Comparison(ours, theirs, pairings.parse(pairs.replace(", ", "\n"), ours, theirs))
}

pub fn in_suit(paths: Str, pairs: Str = "") -> Comparison {
  compared(from_paths(paths), suit(), pairs)
}

pub fn in_doll_suit(runs: Str, pairs: Str = "") -> Comparison {
  compared(rig(runs), rig(doll_suit()), pairs)
}

// What --text prints.
pub fn report(both: Comparison) -> Text { both.sheet("", "").text() }

pub fn chain_named(body: Anatomy, name: Str) -> read Chain {
  body.chain_at(joint_named(body.skeleton, name))
}

pub fn role_of(both: Comparison, name: Str) -> Role { chain_named(both.character, name).role }

pub fn link_of(both: Comparison, name: Str) -> Link {
  both.matching.links[joint_named(both.character.skeleton, name)]
}

pub fn driver_role(both: Comparison, name: Str) -> Role? {
  both.performer.chains[try link_of(both, name).driver].role
}

pub fn driver_span(both: Comparison, name: Str) -> Text {
  id = link_of(both, name).driver else return "-"
  both.performer.span(both.performer.chains[id].joints)
}

pub fn drivers(both: Comparison, names: Str) -> Text {
  drivers_in(both.matching, both.character, both.performer, names)
}

// The first joint of what drives each of these joints, or "-", with a "?" if it's uncertain.
pub fn drivers_in(found: Matching, character: Anatomy, performer: Anatomy, names: Str) -> Text {
  names.words()
    .map(name => {
      link = found.links[joint_named(character.skeleton, name)]
      first = link.driver.map(id => performer.skeleton.names[performer.chains[id].first()])
      "{first else "-"}{if link.basis.is_uncertain { "?" } else { "" }}"
    })
    .join(" ")
}

// The spine, the arms and where the head begins.
pub fn frame(body: Anatomy) -> Text {
  names = body.skeleton.names[..]
  arms = body.chains.filter(chain => chain.role is :arm).map(chain => body.span(chain.joints))
  necks = body.chains.filter(chain => chain.role is :head).map(chain => names[chain.first()])
  "{body.span(body.spine().joints)} / {arms.sorted().join(" ")} / {necks.join(" ")}"
}

// The frame of a doll that's read as it should be.
pub const doll_frame = "hips1..chest1 / lArm1..lArm3 rArm1..rArm3 / neck1"

// Matches two bodies that are already read, with no pairings.
pub fn guessed(character: Anatomy, performer: Anatomy) -> Matching {
  match_up(character, performer, pairings.unpaired(character.skeleton))
}

// As in "left leg".
pub fn side_and_role(both: Comparison, name: Str) -> Text {
  chain = chain_named(both.character, name)
  "{chain.side.name} {chain.role.name}"
}
