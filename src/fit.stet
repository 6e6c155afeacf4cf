// Scores how well a performer's chain would drive a character's, from structure alone.
import ./anatomy { Anatomy, Chain, ChainId, Role }
import ./branches { Percent, likeness }
import ./picks { Score }

// Each step of kinship outweighs all three measures of closeness together.
const kinship_step = 1000

// Half a step puts a scarf after every other arm, and still ahead of a spare leg.
const scarf_handicap = kinship_step / 2

// More than any score.
pub const above_all: Score = 3000

// How nearly two roles are the same. With 0, one never drives the other by a guess.
pub fn kinship(character: Role, performer: Role) -> Int {
  match (character, performer) {
    (:toe | :finger, :toe | :finger) => 2
    (:arm, :leg) | (:leg, :arm) => 1
    else => if character == performer { 2 } else { 0 }
  }
}

pub fn score(
  character: Anatomy,
  driven: ChainId,
  is_scarf_end: Bool,
  performer: Anatomy,
  driver: ChainId,
) -> Score {
  ours = character.chains[driven]
  theirs = performer.chains[driver]
  kin = kinship(ours.role, theirs.role)
  if kin == 0 { return 0 }

  // An eye shouldn't follow a jaw, and nothing is known of an extra but its structure and place.
  if ours.role is :feature and (ours.pair is none) != (theirs.pair is none) { return 0 }
  structure = likeness(character.branches, ours.first(), performer.branches, theirs.first())
  is_same_extra =
    structure == 100 and parent_role(character, ours) == parent_role(performer, theirs)
  if ours.role is :extra and not is_same_extra { return 0 }

  length =
    100 * min(ours.joints.size, theirs.joints.size) / max(ours.joints.size, theirs.joints.size)
  place = 100 - (how_far_along(character, ours) - how_far_along(performer, theirs)).abs()
  handicap = if is_scarf_end and theirs.role is :arm { scarf_handicap } else { 0 }
  Score(kin * kinship_step - handicap + structure + length + place)
}

fn parent_role(body: Anatomy, chain: Chain) -> Role? { body.chains[try chain.parent].role }

// Where a chain is attached: along the spine for a limb, and otherwise along its parent.
fn how_far_along(body: Anatomy, chain: Chain) -> Percent {
  parent = body.chains[chain.parent else return 0]
  if chain.role is :arm | :leg {
    share(anatomy.place_on_spine(body.chains, chain, 0), body.spine())
  } else {
    share(chain.attached_at, parent)
  }
}

fn share(at: Size, chain: Chain) -> Percent { 100 * at / max(chain.joints.size - 1, 1) }
