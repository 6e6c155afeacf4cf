// Finds and explains the guesses about a body that could have gone another way. stakes.stet works
// out what rests on them.
import ./anatomy { Anatomy, Stretch }
import ./forks { Fork }
import ./line_order
import ./skeleton { Joint }
import ./spine { Spine }

// A guess about some sibling branches that could have gone another way.
pub data Doubt { kind: DoubtKind, joints: List<Joint> }

pub type DoubtKind =
  | lookalikes
  | all_paired    // Lookalikes in the trunk, for none of which the pairings leave the middle free.
  | paired_apart  // Lookalikes that their pairings make read differently, with the trunk at stake.
  | way_to_head
  | lopsided
  | partners  // Unlike branches that could as well have made other lopsided pairs.

// Whether any part of the body could be read differently, and not just the branches in doubt.
pub fn Doubt.sways_all(self) -> Bool { @kind is :all_paired | :paired_apart }

// Returns every doubt about a body whose chains are cut. It doesn't read `body.doubts`, and
// `all_forks` has an item for each joint.
pub fn find(body: Anatomy, all_forks: [Fork], backbone: Spine) -> List<Doubt> {
  var found = backbone.close_calls.map(joints => Doubt { kind: :way_to_head, joints })
  found.append(at_forks(body, all_forks))
  found.append(in_trunk(body, found))
  found
}

// The choices between siblings at each joint in the middle of the body.
fn at_forks(body: Anatomy, all_forks: [Fork]) -> List<Doubt> {
  var doubts = List<Doubt>()
  for chain in body.chains {
    if chain.side is not :middle { continue }
    for joint in chain.joints {
      for joints in all_forks[joint].lookalikes {
        is_forced = chain.role.is_trunk and body.hints.is_hinted(joints[0])
        doubts.push(Doubt { kind: if is_forced { :all_paired } else { :lookalikes }, joints })
      }

      for pair in all_forks[joint].pairs {
        if not pair.is_mirrored {
          doubts.push(Doubt { kind: :lopsided, joints: [pair.left, pair.right] })
        }
      }

      rivals = all_forks[joint].rivals[..]
      if not rivals.is_empty() { doubts.push(Doubt { kind: :partners, joints: rivals }) }
    }
  }

  doubts
}

// The blind choices on which the whole body depends. The trunk decides what everything else is, and
// a limb that goes in the middle may join it.
fn in_trunk(body: Anatomy, known: [Doubt]) -> List<Doubt> {
  line_order.blind_choices(body, known)
    .filter(rivals => {
      not body.hints.bearing(rivals[0]).is_in_middle
        or rivals.any(rival => body.chain_at(rival).role.is_trunk)
    })
    .map(joints => Doubt { kind: :paired_apart, joints })
}

pub fn explain(body: Anatomy, doubt: Doubt) -> Text {
  names = listed(doubt.joints.sorted().map(joint => body.skeleton.names[joint]))
  match doubt.kind {
    :lookalikes => "{names} have the same structure, so any of them could be the one in the middle."
    :all_paired => "{names} are all paired as limbs, but one has to go in the middle."
    :paired_apart => "{names} match but have pairings of their own, so the body could be read in more than one way."
    :way_to_head => "{names} could each lead to the head."
    :lopsided => "{names} look like a pair, but their structures differ, so they aren't mirrored."
    :partners => "{names} could pair up in more than one way."
  }
}

pub fn chains_named(body: Anatomy, doubt: Doubt) -> List<Stretch> {
  body.whole(doubt.joints.map(joint => body.chain_of[joint]))
}

// Joins names as in "a, b and c".
pub fn listed(names: [Text]) -> Text {
  if names.size < 2 { return names.join("") }

  "{names[..names.size - 1].join(", ")} and {names[names.size - 1]}"
}
