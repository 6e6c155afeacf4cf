// What the user's pairings say about where a character's branches belong in its body.
import ./anatomy { Anatomy }
import ./branches { Family }
import ./pairings { Pairing }
import ./skeleton { Joint, Skeleton }
import ./stakes

// What one pairing says, which goes by where the performer's joint is.
pub type Hint =
  | hips   // The first joint of the spine.
  | spine  // Any later one.
  | head
  | maybe_head  // It can end the spine as `head` does, but says nothing of the branch that it's in.
  | pelvis
  | tail
  | aside(Limb)

// `lean` is -1 on the left and 1 on the right. `first` is the first joint of the performer's chain.
pub data Limb { lean: Int, first: Joint, family: Family? }

// Returns an item for each of the character's joints.
//
// The order of the performer's lines gave its lookalikes their roles, so a pairing with one of them
// says nothing, except that it may be with the head.
pub fn from_pairings(performer: Anatomy, pairings: [Pairing?]) -> List<Hint?> {
  is_in_lookalike = stakes.in_lookalikes(performer)
  heads = possible_heads(performer)
  pairings.map(pairing => match pairing {
    some(:driven_by(driver)) if not is_in_lookalike[driver] => hint_from(performer, driver)
    some(:driven_by(driver)) if heads.has(driver) => :maybe_head
    else => none
  })
}

fn hint_from(performer: Anatomy, joint: Joint) -> Hint? {
  chain = performer.chain_at(joint)
  match (chain.side, chain.role) {
    (:left | :right, _) => {
      lean = if chain.side is :left { -1 } else { 1 }
      family = performer.family(performer.chain_of[joint])
      :aside(Limb { lean, first: chain.first(), family })
    }
    (_, :spine) if joint == chain.first() => :hips
    (_, :spine) => :spine
    (_, :head) => :head
    (_, :pelvis) => :pelvis
    (_, :tail) => :tail
    else => none
  }
}

// The joints of the head, and those that parents alone can't tell from them.
fn possible_heads(performer: Anatomy) -> Set<Joint> {
  head = performer.chains.first_where(chain => chain.role is :head) else return Set()
  trunk =
    performer.chains.filter(chain => chain.role is :base | :spine).flat_map(chain => chain.joints)
  stand_ins = branches.stand_ins(performer.branches, trunk + head.joints)
  Set.of(stand_ins[trunk.size..].flat_map(joints => joints))
}

// What's left of a hint once it may say nothing of the branch that it's in.
pub fn muted(hint: Hint?) -> Hint? {
  if hint is some(:head | :maybe_head) { :maybe_head } else { none }
}

// What all the pairings say about each branch.
pub type Hints {
  // A hint rises only as far as the nearest fork, or pairing an arm would speak for the spine too.
  of_run: List<Hint?>,
  // The sum of the leans in each branch, or none if it has no hint anywhere.
  leans: List<Int?>,
  // The joints whose own hint is `head` or `maybe_head`.
  pub readonly spine_enders: Set<Joint>,
}

// `given` has an item for each joint.
pub fn Hints.new(skeleton: Skeleton, given: [Hint?]) -> Hints {
  var spine_enders = Set<Joint>()
  for joint, hint in given {
    if hint is some(:head | :maybe_head) { spine_enders.add(joint) }
  }

  var of_run: List<Hint?> = given.map(hint => if hint is some(:maybe_head) { none } else { hint })
  var leans: List<Int?> = of_run.map(hint => if (try hint) is :aside(limb) { limb.lean } else { 0 })
  for joint in skeleton.top_down.reversed() {
    parent = skeleton.parents[joint] else continue
    if leans[joint] is some(lean) { leans[parent] = (leans[parent] else 0) + lean }
    if skeleton.children[parent].size == 1 {
      of_run[parent] = stronger(of_run[parent], of_run[joint])
    }
  }

  Hints { of_run, leans, spine_enders }
}

// A run goes by its first hint, unless that says less than a later one.
fn stronger(first: Hint?, later: Hint?) -> Hint? {
  match (first, later) {
    (none, _) | (some(:hips), some(:spine)) | (some(:hips | :spine), some(:head)) => later
    else => first
  }
}

pub fn Hints.empty(skeleton: Skeleton) -> Hints {
  Hints(skeleton, List<Hint?>.filled(skeleton.size(), none))
}

pub fn Hints.lean(self, joint: Joint) -> Int { @leans[joint] else 0 }
pub fn Hints.is_hips(self, joint: Joint) -> Bool { @of_run[joint] is some(:hips) }
pub fn Hints.is_head(self, joint: Joint) -> Bool { @of_run[joint] is some(:head) }
pub fn Hints.is_hinted(self, joint: Joint) -> Bool { @leans[joint] is not none }

// Whether two branches are paired with the two sides of one of the performer's pairs.
pub fn Hints.are_partners(self, a: Joint, b: Joint) -> Bool {
  @of_run[a] is some(:aside(one))
    and @of_run[b] is some(:aside(other))
    and one.family is not none
    and one.family == other.family
    and one.first != other.first
}

// Which end of the body a branch is paired with. `ahead` is the spine or the head, and `behind` is
// the pelvis or the tail. A branch at either end is in the middle, and so is in no pair.
pub table Bearing | is_in_middle: Bool | rank: Int {
  behind          | true               | 0
  unsaid          | false              | 1
  ahead           | true               | 2
}

pub fn Hints.bearing(self, joint: Joint) -> Bearing {
  match @of_run[joint] {
    some(:hips | :spine | :head) => :ahead
    some(:pelvis | :tail) => :behind
    some(:aside(_) | :maybe_head) | none => :unsaid
  }
}
