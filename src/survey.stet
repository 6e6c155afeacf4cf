// What can be seen of each branch before the spine is chosen.
import ./branches { Branch }
import ./forks { Fork, Pair, limb_reach }
import ./hints { Hints }
import ./skeleton { Joint, Skeleton }

pub type Survey {
  pub readonly branches: List<Branch>,
  pub readonly forks: List<Fork>,
  pub readonly hints: Hints,
  // How strongly a branch draws the spine, by the limbs that it leads to. It's 0 if there are none.
  pub readonly pulls: List<Size>,
  shortest_limb: Size,
}

// The root is usually near the hips, so each joint on the way to the limbs adds to their pull. That
// keeps a pelvis with long legs from passing for the chest.
const pull_of_distance = 3

pub fn Survey.new(skeleton: Skeleton, take hints: Hints) -> Survey {
  all = branches.measure(skeleton)
  found = List.filled_by(all.size, joint => forks.fork_at(all, joint, hints))

  // A stick figure's limbs may be as short as another creature's ears.
  has_long_pair = found.any(fork => fork.pairs.any(pair => pair.reach(all) >= limb_reach))
  var survey = Survey {
    branches: all,
    forks: found,
    hints,
    pulls: List.filled(skeleton.size(), 0),
    shortest_limb: if has_long_pair { limb_reach } else { 2 },
  }

  for joint in skeleton.top_down.reversed() { survey.pulls[joint] = survey.pull_at(joint) }
  survey
}

fn Survey.pull_at(self, joint: Joint) -> Size {
  if @ends_in_hand(joint) { return 0 }

  own = @limbs(joint).sum(pair => @branches[pair.left].size + @branches[pair.right].size)
    + @lone_arms(joint).sum(arm => @branches[arm].size)
  further = @forks[joint].singles.map(single => @pulls[single]).max() else 0
  if own + further == 0 { 0 } else { own + further + pull_of_distance }
}

// A branch's pull, less the skirts on the limbs at its first joint.
pub fn Survey.pull_without_skirts(self, joint: Joint) -> Int {
  thighs = @limbs(joint).flat_map(pair => [pair.left, pair.right])
  @pulls[joint] - thighs.sum(thigh => forks.skirt_size(@branches, thigh))
}

// Makes singles of one of a joint's pairs, once the spine has shown that it's no pair.
pub fn Survey.unpair(edit self, joint: Joint, pair: Pair) {
  @forks[joint].unpair(pair, @branches, @hints)
}

pub fn Survey.is_limb(self, pair: Pair) -> Bool { pair.reach(@branches) >= @shortest_limb }

pub fn Survey.limbs(self, joint: Joint) -> List<Pair> {
  @forks[joint].pairs.filter(pair => @is_limb(pair))
}

pub fn Survey.lone_arms(self, joint: Joint) -> List<Joint> {
  @forks[joint].singles.filter(single => @ends_in_hand(single))
}

// The single branches at a joint that lead to limbs.
pub fn Survey.carriers(self, joint: Joint) -> List<Joint> {
  @forks[joint].singles.filter(single => @pulls[single] > 0)
}

// A branch's first joint, and every joint below it that's on the way to limbs.
pub fn Survey.trunk_from(self, top: Joint) -> List<Joint> {
  var joints: List<Joint> = [top], next = 0
  while next < joints.size {
    joints.append(@carriers(joints[next]))
    next += 1
  }

  joints
}

// How many limbs a branch carries.
pub fn Survey.limb_count(self, top: Joint) -> Int {
  @trunk_from(top).sum(joint => 2 * @limbs(joint).size + @lone_arms(joint).size)
}

pub fn Survey.ends_in_hand(self, joint: Joint) -> Bool { forks.ends_in_hand(@branches, joint) }

pub fn Survey.has_hand(self, pair: Pair) -> Bool {
  @ends_in_hand(pair.left) or @ends_in_hand(pair.right)
}

// The single branch that a chain in the middle of the body plainly carries on into.
pub fn Survey.dominant_single(self, joint: Joint) -> Joint? {
  child = try forks.dominant_child(@branches, joint)
  if @forks[joint].singles.has(child) { child } else { none }
}

// Where along a path the limbs are attached, whether directly or through a girdle.
pub fn Survey.stations(self, path: [Joint]) -> List<Size> {
  var found = List<Size>()
  for at, joint in path {
    has_girdle = @carriers(joint).any(carrier => path.get(at + 1) != carrier)
    has_limbs = not @limbs(joint).is_empty() or not @lone_arms(joint).is_empty()
    if has_girdle or has_limbs { found.push(at) }
  }

  found
}
