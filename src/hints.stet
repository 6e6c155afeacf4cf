// What the user's pairings say about where a character's branches belong in its body.
import ./branches { Family }
import ./skeleton { Joint, Skeleton }

// Where the performer's joint is that a joint is paired with. `hips` is the first joint of the
// spine, and `spine` is any later one.
pub type Hint = hips | spine | head | pelvis | tail | aside(Limb)

// `lean` is -1 on the left and 1 on the right. `first` is the first joint of the performer's chain.
pub data Limb { lean: Int, first: Joint, family: Family? }

pub type Hints {
  // A hint rises only as far as the nearest fork, or pairing an arm would speak for the spine too.
  of_run: List<Hint?>,
  // The sum of the leans in each branch, or none if it has no hint anywhere.
  leans: List<Int?>,
  // The joints that are paired with the performer's head, or with what could as well be its head.
  pub readonly heads: Set<Joint>,
}

// `given` has an item for each joint.
pub fn Hints.new(skeleton: Skeleton, given: [Hint?], take heads: Set<Joint>) -> Hints {
  var of_run = copy given
  var leans: List<Int?> = given.map(hint => match try hint {
    :aside(limb) => limb.lean
    :hips | :spine | :head | :pelvis | :tail => 0
  })

  for joint in skeleton.top_down.reversed() {
    parent = skeleton.parents[joint] else continue
    if leans[joint] is some(lean) { leans[parent] = (leans[parent] else 0) + lean }
    if skeleton.children[parent].size == 1 {
      of_run[parent] = stronger(of_run[parent], of_run[joint])
    }
  }

  Hints { of_run, leans, heads }
}

// A run goes by its first hint, unless that says less than a later one.
fn stronger(first: Hint?, later: Hint?) -> Hint? {
  match (first, later) {
    (none, _) | (some(:hips), some(:spine)) | (some(:hips | :spine), some(:head)) => later
    else => first
  }
}

pub fn Hints.empty(skeleton: Skeleton) -> Hints {
  Hints(skeleton, List<Hint?>.filled(skeleton.size(), none), Set())
}

pub fn Hints.lean(self, joint: Joint) -> Int { @leans[joint] else 0 }
pub fn Hints.is_hips(self, joint: Joint) -> Bool { @of_run[joint] is some(:hips) }
pub fn Hints.is_head(self, joint: Joint) -> Bool { @of_run[joint] is some(:head) }
pub fn Hints.is_hinted(self, joint: Joint) -> Bool { @leans[joint] is not none }

// Whether two branches are paired with the two sides of one of the performer's pairs.
pub fn Hints.are_partners(self, a: Joint, b: Joint) -> Bool {
  @of_run[a] is some(:aside(one))
    and @of_run[b] is some(:aside(other))
    and one.family is not none
    and one.family == other.family
    and one.first != other.first
}

// 1 if a branch is paired with the spine or the head, -1 if with the tail, and otherwise 0.
pub fn Hints.forward(self, joint: Joint) -> Int {
  match @of_run[joint] {
    some(:hips | :spine | :head) => 1
    some(:pelvis | :tail) => -1
    some(:aside(_)) | none => 0
  }
}
