// Chooses the path from the root through the body, and where the head begins.
import ./forks { limb_reach }
import ./skeleton { Joint }
import ./survey { Survey }

pub data Spine {
  base: List<Joint>,               // The joints before the hips, such as a bone for root motion.
  joints: List<Joint>,             // From the hips to the last limbs.
  head: Joint?,                    // The first joint of the neck.
  close_calls: List<List<Joint>>,  // Sets of branches, any of which could lead to the head.
}

pub fn choose(survey: Survey, root: Joint) -> Spine {
  var close_calls = List<List<Joint>>()
  var path = if survey.pulls[root] > 0 {
    follow_limbs(survey, root, edit close_calls)
  } else {
    follow_trunk(survey, root)
  }

  head = cut_off_head(survey, edit path) else likeliest_neck(survey, path, edit close_calls)
  joints = path.split_off(find_hips(survey, path))
  Spine { base: path, joints, head, close_calls }
}

// Where along a path the limbs are attached, whether directly or through a girdle.
pub fn stations(survey: Survey, path: [Joint]) -> List<Size> {
  var found = List<Size>()
  for at, joint in path {
    has_girdle = survey.carriers(joint).any(carrier => path.get(at + 1) != carrier)
    has_limbs = not survey.limbs(joint).is_empty() or not survey.lone_arms(joint).is_empty()
    if has_girdle or has_limbs { found.push(at) }
  }

  found
}

fn follow_limbs(survey: Survey, root: Joint, edit close_calls: List<List<Joint>>) -> List<Joint> {
  var path: List<Joint> = [root]
  loop {
    carriers = survey.hints.foremost(survey.carriers(path[path.size - 1]))
    best = carriers.max_by(carrier => survey.pulls[carrier]) else return path
    rivals = carriers.filter(carrier => 5 * survey.pulls[carrier] >= 4 * survey.pulls[best])
    if rivals.size > 1 { close_calls.push(rivals) }
    path.push(best)
  }
}

fn follow_trunk(survey: Survey, root: Joint) -> List<Joint> {
  var path: List<Joint> = [root]
  while survey.dominant_single(path[path.size - 1]) is some(next) { path.push(next) }
  path
}

// Following the limbs can lead past the chest, to long ears or to a bone that only holds wings.
// This shortens such a path, and returns the neck if that's what it cut off.
fn cut_off_head(survey: Survey, edit path: List<Joint>) -> Joint? {
  found = stations(survey, path)
  if found.size < 3 { return none }

  chest = found[found.size - 2]
  last = path[path.size - 1]
  if path.size == chest + 2 and is_wing_mount(survey, path[chest], last) {
    path.truncate(chest + 1)
    return none
  }

  if not looks_like_skull(survey, last) { return none }

  path.split_off(chest + 1).first()
}

fn is_wing_mount(survey: Survey, chest: Joint, joint: Joint) -> Bool {
  survey.forks[joint].singles.is_empty()
    and survey.forks[chest].singles.any(other => other != joint and is_long(survey, other))
}

// A skull has no neck beyond it, though with eyes it may have a jaw. Ears have no fingers.
fn looks_like_skull(survey: Survey, joint: Joint) -> Bool {
  fork = survey.forks[joint]
  has_eyes = fork.pairs.any(pair => not survey.is_limb(pair))
  longest_single = if has_eyes { 2 } else { 1 }
  fork.singles.all(single => survey.branches[single].reach <= longest_single)
    and survey.limbs(joint).all(pair => survey.is_unbranched(pair.left) and pair.is_mirrored)
}

const usual_neck_reach = 3

fn likeliest_neck(survey: Survey, path: [Joint], edit close_calls: List<List<Joint>>) -> Joint? {
  possible = survey.forks[path[path.size - 1]].singles.filter(single => {
    survey.pulls[single] == 0
      and not survey.ends_in_hand(single)
      and survey.hints.forward(single) >= 0
  })

  options = survey.hints.foremost(possible)
  best = try options.map(option => neck_evidence(survey, option)).max()
  rivals = options.filter(option => neck_evidence(survey, option) == best)
  if rivals.size > 1 { close_calls.push(rivals) }
  try rivals.min_by(rival => (survey.branches[rival].reach - usual_neck_reach).abs())
}

// A branch that forks may have a face, and a lone joint is more likely to hold a prop.
fn neck_evidence(survey: Survey, joint: Joint) -> Int {
  if not survey.is_unbranched(joint) { 2 } else if is_long(survey, joint) { 1 } else { 0 }
}

fn is_long(survey: Survey, joint: Joint) -> Bool { survey.branches[joint].reach >= 2 }

// The hips are where the first legs or a tail leave the path. Without either, they're the root.
fn find_hips(survey: Survey, path: [Joint]) -> Size {
  found = stations(survey, path)
  first = found.first() else return 0
  for at in 0..first {
    has_tail = survey.forks[path[at]].singles.any(single => {
      single != path[at + 1]
        and survey.is_unbranched(single)
        and survey.branches[single].reach >= limb_reach
    })

    if has_tail { return at }
  }

  has_only_arms = found.size == 1
    and survey.branches[path[first]].children.any(child => survey.ends_in_hand(child))
  if has_only_arms { 0 } else { first }
}
