// Draws a character, a performer and pairings that are aimed at their matching branches, for the
// other tests. A seed shuffles the lines of both lists.
import ./bodies { monkey }
import ./comparison { Comparison }
import ./readings { compared }
import ./rigs { Growth, grown, pairings_text, shuffled, wished, with_copies, with_limbs }
import ./skeleton { Joint, Skeleton }

pub type LookalikeCount = u8 where 2 <= it <= 4
pub type UpToFourGrowths = List<Growth> where it.size <= 4

// A body with some matching branches, which are listed last.
pub data LookalikeBody {
  body: UpToFourGrowths,
  branch: UpToFourGrowths,
  at: u8,
  copies: LookalikeCount,
}

pub fn LookalikeBody.skeleton(self) -> Skeleton {
  with_copies(grown(@body), grown(@branch), @at, @copies)
}

// Random trees seldom have forked lookalikes, and random pairings seldom land in each of them.
pub data LookalikeCast {
  ours: LookalikeBody,
  theirs: LookalikeBody,
  is_performer_plain: Bool,
  wishes: List<(u8, u8?)>,
}

pub fn LookalikeCast.comparison(self, seed: u8) -> Comparison {
  character = @ours.skeleton()
  performer = if @is_performer_plain { monkey() } else { @theirs.skeleton() }
  branch_size = grown(@ours.branch).size()
  var aimed = Map<Text, Text>()
  for number, (joint, driver) in @wishes.first_items(6) {
    from_end = number % @ours.copies * branch_size + Int(joint) % branch_size
    aimed[character.names[character.size() - 1 - from_end]] =
      driver.map(other => performer.names[Int(other) % performer.size()]) else "-"
  }

  pairs = aimed.map((joint, driver) => "{joint} {driver}").join("\n")
  compared(shuffled(character, seed), shuffled(performer, seed), pairs)
}

pub type LimbCount = u8 where 2 <= it <= 5
pub type UpToThreeGrowths = List<Growth> where it.size <= 3

// A body with some matching limbs, which are listed last.
pub data LimbedBody {
  body: UpToThreeGrowths,
  chest: u8?,
  limb: UpToThreeGrowths,
  at: u8,
  copies: LimbCount,
}

fn LimbedBody.limb_tree(self) -> Skeleton { grown([:run(0, 2)] + @limb) }

pub fn LimbedBody.skeleton(self) -> Skeleton {
  body = @chest.map(chest => with_limbs(grown(@body), chest)) else grown(@body)
  with_copies(body, @limb_tree(), @at, @copies)
}

// A joint in one of the matching limbs.
fn LimbedBody.joint_in(self, whole: Skeleton, limb: Int, joint: u8) -> Joint {
  size = @limb_tree().size()
  whole.size() - (limb % @copies + 1) * size + Int(joint) % size
}

// A limb only borrows for certain when its rivals are all paired, which random pairings seldom do.
// So `aimed` takes the character's matching limbs in turn, and leaves one of them out.
pub data BorrowingCast {
  ours: LimbedBody,
  theirs: LimbedBody,
  aimed: [(u8, u8?); 6],
  more: u8,
  wish: (u8, u8?)?,
}

pub fn BorrowingCast.comparison(self, seed: u8) -> Comparison {
  (character, performer) = (@ours.skeleton(), @theirs.skeleton())
  var given = wished(character, performer, if @wish is some(wish) { [wish] } else { [] })
  for number, (joint, driver) in @aimed[..@ours.copies - 1 + @more % 3] {
    limb = number % (@ours.copies - 1)
    given[@ours.joint_in(character, limb, joint)] = if driver is some(other) {
      :driven_by(@theirs.joint_in(performer, limb % (@theirs.copies - 1), other))
    } else {
      :undriven
    }
  }

  compared(shuffled(character, seed), shuffled(performer, seed), pairings_text(given))
}
