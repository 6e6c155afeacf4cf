// Chooses the path from the root through the body, and where the head begins.
import ./branches
import ./forks { Pair, limb_reach }
import ./skeleton { Joint }
import ./survey { Survey }

pub data Spine {
  base: List<Joint>,               // The joints before the hips, such as a bone for root motion.
  joints: List<Joint>,             // From the hips to the last limbs.
  head: Joint?,                    // The first joint of the neck.
  has_hair: Bool,                  // Whether what passed for limbs beyond the neck is hair.
  neck_and_cape: Pair?,            // A seeming pair at the chest, whose left is the head.
  close_calls: List<List<Joint>>,  // Sets of branches, any of which could lead to the head.
}

pub fn choose(survey: Survey, root: Joint) -> Spine {
  var close_calls = List<List<Joint>>()
  var path = if survey.pulls[root] > 0 {
    follow_limbs(survey, root, edit close_calls)
  } else {
    follow_trunk(survey, root)
  }

  chest = find_chest(survey, path)
  neck = if chest is some(at) {
    cut_after(survey, at, edit path, edit close_calls)
  } else {
    cut_off_head(survey, edit path) else likeliest_neck(survey, path, edit close_calls)
  }

  neck_and_cape = if neck is none {
    find_neck_and_cape(survey, path, edit close_calls)
  } else {
    none
  }

  head = neck else neck_and_cape?.left
  joints = path.split_off(find_hips(survey, path))
  Spine { base: path, joints, head, has_hair: chest is not none, neck_and_cape, close_calls }
}

// Where along a path the limbs are attached, whether directly or through a girdle.
pub fn stations(survey: Survey, path: [Joint]) -> List<Size> {
  var found = List<Size>()
  for at, joint in path {
    has_girdle = survey.carriers(joint).any(carrier => path.get(at + 1) != carrier)
    has_limbs = not survey.limbs(joint).is_empty() or not survey.lone_arms(joint).is_empty()
    if has_girdle or has_limbs { found.push(at) }
  }

  found
}

// The pairs of limbs at one place along a path, including those on a girdle.
fn limbs_at(survey: Survey, path: [Joint], at: Size) -> List<Pair> {
  girdles = survey.carriers(path[at]).filter(carrier => path.get(at + 1) != carrier)
  beside = girdles.flat_map(girdle => survey.trunk_from(girdle))
  survey.limbs(path[at]) + beside.flat_map(joint => survey.limbs(joint))
}

fn follow_limbs(survey: Survey, root: Joint, edit close_calls: List<List<Joint>>) -> List<Joint> {
  var path: List<Joint> = [root], is_past_hips = false
  loop {
    joint = path[path.size - 1]
    carriers = foremost_carriers(survey, joint)

    // Skirts mustn't lead the spine into a pelvis, though they do make it a close call.
    best = carriers.max_by(carrier => {
      pull = survey.pulls[carrier]
      bare_pull = if is_past_hips { pull } else { survey.pull_without_skirts(carrier) }

      // Of two that match, one that's paired with the hips comes last.
      (bare_pull, pull, survey.branches[carrier].shape, not survey.hints.is_hips(carrier))
    }) else return path

    rivals = carriers.filter(carrier => 5 * survey.pulls[carrier] >= 4 * survey.pulls[best])
    if rivals.size > 1 { close_calls.push(rivals) }
    if survey.carriers(joint).size > 1 or not survey.limbs(joint).is_empty() { is_past_hips = true }
    path.push(best)
  }
}

// Those of a joint's carriers that the pairings put furthest forward.
fn foremost_carriers(survey: Survey, joint: Joint) -> List<Joint> {
  carriers = survey.carriers(joint)
  if carriers.size < 2 { return carriers }

  leading = carriers.filter(carrier => is_paired_as_upper_body(survey, carrier))
  if not leading.is_empty() { return leading }

  open = carriers.filter(carrier => survey.hints.bearing(carrier) is not :behind)
  if open.is_empty() { carriers } else { open }
}

// A carrier that's paired with the hips may as well be a pelvis, if it has just one pair of limbs.
fn is_paired_as_upper_body(survey: Survey, carrier: Joint) -> Bool {
  may_be_pelvis = survey.hints.is_hips(carrier) and survey.limb_count(carrier) == 2
  survey.hints.bearing(carrier) is :ahead and not may_be_pelvis
}

fn follow_trunk(survey: Survey, root: Joint) -> List<Joint> {
  var path: List<Joint> = [root]
  while survey.dominant_single(path[path.size - 1]) is some(next) { path.push(next) }
  path
}

// Where along a path the spine ends, if hair has led the path on into the head. A pairing can only
// shorten the spine that hands have settled.
fn find_chest(survey: Survey, path: [Joint]) -> Size? {
  under_hair = chest_under_hair(survey, path) else return chest_as_paired(survey, path)
  chest_as_paired(survey, path[..under_hair + 1]) else under_hair
}

// Where along a path the last arms with hands are, if it only goes on from there to reach hair. The
// hindmost pair doesn't count, since a foot with toes looks like a hand.
fn chest_under_hair(survey: Survey, path: [Joint]) -> Size? {
  limbs = List.filled_by(path.size, at => limbs_at(survey, path, at))
  chest = try limbs.find_last_where(pairs => pairs.any(pair => survey.has_hand(pair)))
  neck = try path.get(chest + 1)
  has_legs = limbs[..chest].any(pairs => not pairs.is_empty())
  if has_legs and leads_only_to_hair(survey, neck) { chest } else { none }
}

// One strand in a pair is enough, since a ponytail may have been paired with a jaw that forks.
fn leads_only_to_hair(survey: Survey, neck: Joint) -> Bool {
  survey.limbs(neck).is_empty() and survey.trunk_from(neck).all(joint => {
    survey.lone_arms(joint).is_empty() and survey.limbs(joint).all(pair => {
      survey.is_unbranched(pair.left) or survey.is_unbranched(pair.right)
    })
  })
}

// Where along a path the last limbs are before the first joint that's beyond the legs and arms and
// is paired with the head. If the path had its pick of lookalikes, a pairing in any of them counts.
fn chest_as_paired(survey: Survey, path: [Joint]) -> Size? {
  if survey.hints.spine_enders.is_empty() { return none }

  is_paired = branches.stand_ins(survey.branches, path)
    .map(joints => joints.any(joint => survey.hints.spine_enders.has(joint)))
  found = Set.of(stations(survey, path))
  ends = Search.all.filter_map(search => {
    unlike = List.filled_by(path.size, at => unlike_pairs(survey, path, at, search))
    arms = try second_limbs(survey, path, found, unlike)
    paired = arms + 1 + try is_paired[arms + 1..].find(true)
    var chest = arms
    for at in arms..paired {
      if found.has(at) or unlike[at] > 0 { chest = at }
    }

    (paired, chest)
  })

  ends.min_by(end => end.0)?.1
}

// How hard to look for the legs and arms. Each is only used if those before it find too few.
type Search = pairs_only | long_branches | any_branches

// How many pairs the side branches at one place along a path count as, however unlike they are.
fn unlike_pairs(survey: Survey, path: [Joint], at: Size, search: Search) -> Size {
  all = survey.branches[..]
  shortest = match search {
    :pairs_only => return 0
    :long_branches => limb_reach
    :any_branches => 2  // A peg leg mustn't let the head drive the hips either.
  }

  var sides = all[path[at]].children.filter(
    child => path.get(at + 1) != child and all[child].size >= shortest
  )

  // They may hang from a pelvis.
  while sides is [only] {
    sides = all[only].children.filter(child => all[child].size >= shortest)
  }

  if search is :long_branches { min(sides.size / 2, 1) } else { sides.size / 2 }
}

// The first place along a path by which both legs and arms have left it. They may leave one joint,
// and a stick figure's may be too short to count as limbs beside its hair.
fn second_limbs(survey: Survey, path: [Joint], found: Set<Size>, unlike: [Size]) -> Size? {
  var count = 0
  for at, joint in path {
    has_pair =
      found.has(at) or survey.forks[joint].pairs.any(pair => pair.reach(survey.branches) >= 2)
    count += max(unlike[at], if has_pair { max(survey.limbs(joint).size, 1) } else { 0 })
    if count >= 2 { return at }
  }

  none
}

// Ends a path at the chest, and returns the neck. Which way it went inside the head is moot.
fn cut_after(
  survey: Survey,
  chest: Size,
  edit path: List<Joint>,
  edit close_calls: List<List<Joint>>,
) -> Joint {
  neck = path.split_off(chest + 1)[0]
  inside = Set.of(survey.trunk_from(neck))
  close_calls.retain(rivals => not rivals.all(rival => inside.has(rival)))
  neck
}

// Following the limbs can lead past the chest, to long ears or to a bone that only holds wings.
// This shortens such a path, and returns the neck if that's what it cut off.
fn cut_off_head(survey: Survey, edit path: List<Joint>) -> Joint? {
  found = stations(survey, path)
  if found.size < 3 { return none }

  chest = found[found.size - 2]
  last = path[path.size - 1]
  if path.size == chest + 2 and is_wing_mount(survey, path[chest], last) {
    path.truncate(chest + 1)
    return none
  }

  if not looks_like_skull(survey, last) { return none }

  path.split_off(chest + 1).first()
}

fn is_wing_mount(survey: Survey, chest: Joint, joint: Joint) -> Bool {
  survey.forks[joint].singles.is_empty()
    and survey.forks[chest].singles.any(other => other != joint and is_long(survey, other))
}

// A skull has no neck beyond it, though with eyes it may have a jaw. Ears have no fingers.
fn looks_like_skull(survey: Survey, joint: Joint) -> Bool {
  fork = survey.forks[joint]
  has_eyes = fork.pairs.any(pair => not survey.is_limb(pair))
  longest_single = if has_eyes { 2 } else { 1 }
  fork.singles.all(single => survey.branches[single].reach <= longest_single)
    and survey.limbs(joint).all(pair => survey.is_unbranched(pair.left) and pair.is_mirrored)
}

const usual_neck_reach = 3

fn likeliest_neck(survey: Survey, path: [Joint], edit close_calls: List<List<Joint>>) -> Joint? {
  possible = survey.forks[path[path.size - 1]].singles.filter(single => {
    survey.pulls[single] == 0
      and not survey.ends_in_hand(single)
      and survey.hints.bearing(single) is not :behind
  })

  paired = possible.filter(single => survey.hints.is_head(single))
  options = if paired.is_empty() { possible } else { paired }
  best = try options.map(option => neck_evidence(survey, option)).max()
  rivals = options.filter(option => neck_evidence(survey, option) == best)
  if rivals.size > 1 { close_calls.push(rivals) }

  // Of two that match, one that's paired with the spine comes last.
  try rivals.min_by(rival => {
    branch = survey.branches[rival]
    ((branch.reach - usual_neck_reach).abs(), -branch.shape, survey.hints.bearing(rival).rank)
  })
}

// A branch that forks may have a face, and a lone joint is more likely to hold a prop.
fn neck_evidence(survey: Survey, joint: Joint) -> Int {
  if not survey.is_unbranched(joint) { 2 } else if is_long(survey, joint) { 1 } else { 0 }
}

fn is_long(survey: Survey, joint: Joint) -> Bool { survey.branches[joint].reach >= 2 }

// A neck pairs up with a cape of its own length, which leaves arms with hands but no head.
fn find_neck_and_cape(survey: Survey, path: [Joint], edit close_calls: List<List<Joint>>) -> Pair? {
  all = survey.branches[..]
  chest = path[path.size - 1]
  pairs = survey.forks[chest].pairs
  has_hands = pairs.any(pair => survey.has_hand(pair)) or survey.lone_arms(chest).size > 1
  if not has_hands { return none }

  strands = pairs.filter(pair => {
    pair.is_mirrored and survey.is_unbranched(pair.left) and is_long(survey, pair.left)
  })

  for alike in strands.sorted_by(pair => pair.reach(all)).chunks_by(pair => pair.reach(all)) {
    // Once one of them is paired with a limb, the pairings' sides decide which two face each other.
    rivals = alike.flat_map(pair => [pair.left, pair.right])
    if rivals.any(rival => survey.hints.is_hinted(rival)) { continue }
    close_calls.push(rivals)
    return alike[0]
  }

  none
}

// The hips are where the first legs or a tail leave the path. Without either, they're the root.
fn find_hips(survey: Survey, path: [Joint]) -> Size {
  found = stations(survey, path)
  first = found.first() else return 0
  for at in 0..first {
    has_tail = survey.forks[path[at]].singles.any(single => {
      single != path[at + 1]
        and survey.is_unbranched(single)
        and survey.branches[single].reach >= limb_reach
    })

    if has_tail { return at }
  }

  has_only_arms = found.size == 1
    and survey.branches[path[first]].children.any(child => survey.ends_in_hand(child))
  if has_only_arms { 0 } else { first }
}
