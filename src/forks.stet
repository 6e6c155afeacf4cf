// Decides which of a joint's branches are a left and a right, supposing that the joint is in the
// middle of the body.
import ./branches { Branch, Percent, likeness }
import ./hints { Hints }
import ./skeleton { Joint }

// A pair that isn't mirrored is lopsided: its structures differ, as when one hand holds a sword.
pub data Pair { left: Joint, right: Joint, is_mirrored: Bool }

pub fn Pair.reach(self, all: [Branch]) -> Size { max(all[@left].reach, all[@right].reach) }

pub data Fork {
  pairs: List<Pair> = [],
  singles: List<Joint> = [],
  // Sets of matching branches, of which one was left single when any other would have done.
  lookalikes: List<List<Joint>> = [],
  // Unlike branches that could have made other lopsided pairs, which would have been as good.
  rivals: List<Joint> = [],
}

// A pair with a shorter reach than this is more likely to be eyes or ears.
pub const limb_reach = 3

const longest_arm = 12

// The most of a skeleton's joints that an arm can have. A larger branch that ends in a fan is more
// likely the body itself, with its limbs for fingers.
const largest_arm: Percent = 60

const lopsided_likeness: Percent = 70

pub fn fork_at(all: [Branch], joint: Joint, hints: Hints) -> Fork {
  var fork = Fork {}
  for alike in all[joint].children.chunks_by(child => all[child].shape) {
    fork.singles.append(alike.filter(child => hints.bearing(child).is_in_middle))
    fork.mirror(alike.filter(child => not hints.bearing(child).is_in_middle), hints)
  }

  fork.pair_as_told(hints)
  fork.pair_lopsided(all, hints)
  fork
}

fn Fork.mirror(edit self, alike: [Joint], hints: Hints) {
  var sides = alike.sorted_by(joint => hints.lean(joint))
  half = sides.size / 2
  if sides.size % 2 == 1 {
    free = alike.filter(joint => not hints.is_hinted(joint))
    options = if free.is_empty() { alike } else { free[..] }
    if options.size > 1 { @lookalikes.push(copy options) }
    @singles.push(
      sides.remove(sides.find_last_where(joint => not hints.is_hinted(joint)) else half)
    )
  }

  // Right-leaning branches come last, but should face the left-leaning ones, which come first.
  sides[half..].sort_by(joint => -hints.lean(joint))
  for at in 0..half {
    @pairs.push(Pair { left: sides[at], right: sides[half + at], is_mirrored: true })
  }
}

fn Fork.pair_as_told(edit self, hints: Hints) {
  told = @singles.filter(single => hints.is_hinted(single))
  for at, a in told {
    for b in told[at + 1..] {
      is_open = @singles.has(a) and @singles.has(b)
      if is_open and hints.are_partners(a, b) { @join_singles(a, b, hints) }
    }
  }
}

// Two single branches that could be a lopsided pair.
data Option { larger: Joint, smaller: Joint, has_hand: Bool, alike: Percent }

// An arm with a hand and a branch that's much like it, such as the same arm with a sword.
fn Option.is_plainly_arms(self) -> Bool { @has_hand and @alike >= lopsided_likeness }

// The best is the least.
fn Option.rank(self) -> (Bool, Int) { (not @has_hand, -@alike) }

fn Fork.pair_lopsided(edit self, all: [Branch], hints: Hints) {
  options = @options(all, hints).sorted_by(option => option.rank())
  for equals in options.chunks_by(option => option.rank()) {
    free = Set.of(@singles)
    for option in equals.filter(option => @can_take(option, all)) {
      if @can_take(option, all) {
        @join_singles(option.larger, option.smaller, hints)
      } else if @rivals.is_empty() {
        // It lost to an equal. Had it won, the worse options could have gone another way too.
        @rivals =
          joints_in(options.filter(open => free.has(open.larger) and free.has(open.smaller)))
      }
    }
  }
}

fn joints_in(options: [Option]) -> List<Joint> {
  Set.of(options.flat_map(option => [option.larger, option.smaller])).keys()
}

fn Fork.options(self, all: [Branch], hints: Hints) -> List<Option> {
  long = @singles.filter(
    single => all[single].reach >= limb_reach and not hints.bearing(single).is_in_middle
  )
  hands = Set.of(long.filter(single => ends_in_hand(all, single)))
  has_spare = @substantial_singles(all) > 2
  var options = List<Option>()
  for at, larger in long {
    for smaller in long[at + 1..] {
      alike = likeness(all, larger, all, smaller)
      option = Option { larger, smaller, has_hand: hands.has(larger) or hands.has(smaller), alike }

      // A hand's arm takes any smaller partner, even a hook, so long as that leaves a neck.
      if option.is_plainly_arms()
          or hands.has(larger) and has_spare
          or alike >= lopsided_likeness and leaves_a_body(all[larger], all[smaller], all.size) {
        options.push(option)
      }
    }
  }

  options
}

fn Fork.can_take(self, option: Option, all: [Branch]) -> Bool {
  @singles.has(option.larger)
    and @singles.has(option.smaller)
    and (option.is_plainly_arms() or not @needs_both_singles(all))
}

// Two arms that differ are left single beside a pair, as if they were the front and the back of the
// body. Without that pair, they're the limbs.
pub fn Fork.unpair(edit self, pair: Pair, all: [Branch], hints: Hints) {
  @pairs.retain(other => other != pair)
  @singles.extend([pair.left, pair.right])
  arms =
    @singles.filter(single => ends_in_hand(all, single) and not hints.bearing(single).is_in_middle)
  if arms is [a, b] { @join_singles(a, b, hints) }
}

fn Fork.join_singles(edit self, a: Joint, b: Joint, hints: Hints) {
  @singles.retain(single => single != a and single != b)
  (left, right) = if (hints.lean(a), a) < (hints.lean(b), b) { (a, b) } else { (b, a) }
  @pairs.push(Pair { left, right, is_mirrored: false })
}

// The last two branches beside a pair of limbs are the front and the back of the body.
fn Fork.needs_both_singles(self, all: [Branch]) -> Bool {
  @substantial_singles(all) == 2 and @pairs.any(pair => pair.reach(all) >= limb_reach)
}

// A lone joint is more likely a prop than a neck or a tail.
fn Fork.substantial_singles(self, all: [Branch]) -> Size {
  @singles.count(single => all[single].size > 1)
}

// Two branches that are nearly all of a skeleton are its front and back halves, however alike.
fn leaves_a_body(larger: Branch, smaller: Branch, body_size: Size) -> Bool {
  2 * (body_size - larger.size - smaller.size) > smaller.size
}

// Whether a branch runs to a fan of four or five fingers. Without this, matching fingers would pass
// for limbs, and lead the spine into an arm.
pub fn ends_in_hand(all: [Branch], top: Joint) -> Bool {
  if 100 * all[top].size > largest_arm * all.size { return false }

  var joint = top
  for length in 1..=longest_arm {
    if is_palm(all, joint) { return length >= limb_reach }

    next = dominant_child(all, joint) else return false

    // A long offshoot is a thumb if it's next to the palm. Otherwise this is a chest with a neck.
    has_long_offshoot = all[joint].children[1..].any(child => all[child].reach >= limb_reach)
    if has_long_offshoot and not is_palm(all, next) { return false }
    joint = next
  }

  false
}

pub fn is_palm(all: [Branch], joint: Joint) -> Bool {
  fingers = all[joint].children.filter(child => all[child].reach >= 2)
  4 <= fingers.size <= 5 and fingers.all(finger => {
    all[finger].is_strand() and all[fingers[0]].size - all[finger].size <= 1
  })
}

// The child that a chain plainly carries on into, past any twist bones or props.
pub fn dominant_child(all: [Branch], joint: Joint) -> Joint? {
  largest = try all[joint].children.first()
  second = all[joint].children.get(1) else return largest
  if all[largest].size >= 2 * all[second].size { largest } else { none }
}

// The branch that a leg goes on into if none at its first joint is dominant. A skirt's strands
// match each other, so it's the longest that matches no other. A lone joint is no shin.
pub fn shin_under_skirt(all: [Branch], thigh: Joint) -> Joint? {
  options = all[thigh].children.chunks_by(child => all[child].shape).filter_map(alike => {
    if alike is [child] and all[child].reach >= 2 { child } else { none }
  })

  longest = options.map(child => all[child].reach).max()
  [shin] = options.filter(child => all[child].reach == longest) else return none
  shin
}

// How many joints are in a skirt that would end a limb at its first joint, unless it's a leg.
pub fn skirt_size(all: [Branch], thigh: Joint) -> Size {
  if dominant_child(all, thigh) is not none or shin_under_skirt(all, thigh) is none { return 0 }

  all[thigh].children.chunks_by(child => all[child].shape).sum(alike => {
    if alike.size > 1 and all[alike[0]].is_strand() { alike.size * all[alike[0]].size } else { 0 }
  })
}
