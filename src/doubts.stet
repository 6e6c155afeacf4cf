// Explains the guesses about a body that could have gone another way.
import ./anatomy { Anatomy, Doubt, Stretch }

pub fn explain(body: Anatomy, doubt: Doubt) -> Text {
  names = listed(doubt.joints.sorted().map(joint => body.skeleton.names[joint]))
  match doubt.kind {
    :lookalikes => "{names} have the same structure, so any of them could be the one in the middle."
    :all_paired => "{names} are all paired as limbs, but one has to go in the middle."
    :paired_apart => "{names} match but have pairings of their own, so the body could be read in more than one way."
    :way_to_head => "{names} could each lead to the head."
    :lopsided => "{names} look like a pair, but their structures differ, so they aren't mirrored."
    :partners => "{names} could pair up in more than one way."
  }
}

pub fn chains_named(body: Anatomy, doubt: Doubt) -> List<Stretch> {
  body.whole(doubt.joints.map(joint => body.chain_of[joint]))
}

// Joins names as in "a, b and c".
pub fn listed(names: [Text]) -> Text {
  if names.size < 2 { return names.join("") }

  "{names[..names.size - 1].join(", ")} and {names[names.size - 1]}"
}
