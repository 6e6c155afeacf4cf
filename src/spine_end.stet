// Finds where the spine ends, and the head begins, along a path that has followed the limbs. Hair,
// ears and wings look like limbs too, so the path may have run on past the chest.
import ./branches
import ./forks { Pair, limb_reach }
import ./skeleton { Joint }
import ./survey { Survey }

// What showed where the spine ends.
pub type Evidence =
  | paired_head
  | hair
  | skull
  | likeliest_neck
  | neck_and_cape(Pair)  // A seeming pair at the chest, whose left is the head.
  | no_head

// Whether anything beyond the neck that passes for limbs is taken to be hair.
pub fn Evidence.overrules_limbs(self) -> Bool { self is :paired_head | :hair }

pub data End {
  chest: Size,   // The position along the path of the spine's last joint.
  head: Joint?,  // The first joint of the neck.
  evidence: Evidence,
  rivals: List<Joint> = [],  // In a close call, the branches that could each be the head.
}

// The surest evidence is tried first:
// 1. A pairing with the head, since the user's word beats any guess. It can only shorten a spine
//    that hands have settled, or pairing the tip of the head would put the hair back on the spine.
// 2. Hands with only hair beyond them, since hands show which limbs are the real arms.
// 3. Last limbs that look like wings on a mount, or else like ears on a skull. Both only go by
//    the look of the path's last joint. A mount isn't the head, so the search goes on from the
//    chest.
// 4. The likeliest neck among the single branches at the chest.
// 5. A neck that has paired up with a cape. Parting a pair is the last resort.
pub fn find(survey: Survey, path: [Joint]) -> End {
  if under_hair(survey, path) is some(end) {
    return as_paired(survey, path[..end.chest + 1]) else end
  }

  if as_paired(survey, path) is some(end) { return end }

  if before_last_limbs(survey, path) is some(chest) {
    if is_wing_mount(survey, path, chest) { return at_chest(survey, path, chest) }
    if looks_like_skull(survey, path[path.size - 1]) { return cut_after(path, chest, :skull) }
  }

  at_chest(survey, path, path.size - 1)
}

// An end where the path itself goes on into the neck.
fn cut_after(path: [Joint], chest: Size, evidence: Evidence) -> End {
  End { chest, head: path[chest + 1], evidence }
}

// An end where the neck is still to be found among the chest's branches.
fn at_chest(survey: Survey, path: [Joint], chest: Size) -> End {
  likeliest_neck(survey, path, chest)
    else neck_and_cape(survey, path, chest)
    else End { chest, head: none, evidence: :no_head }
}

// Ends the spine at the last limbs before the first joint that's beyond the legs and arms and is
// paired with the head. If the path had its pick of lookalikes, a pairing in any of them counts.
fn as_paired(survey: Survey, path: [Joint]) -> End? {
  if survey.hints.spine_enders.is_empty() { return none }

  is_paired = branches.stand_ins(survey.branches, path)
    .map(joints => joints.any(joint => survey.hints.spine_enders.has(joint)))
  found = Set.of(survey.stations(path))
  ends = Search.all.filter_map(search => {
    unlike = List.filled_by(path.size, at => unlike_pairs(survey, path, at, search))
    arms = try second_limbs(survey, path, found, unlike)
    paired = arms + 1 + try is_paired[arms + 1..].find(true)
    var chest = arms
    for at in arms..paired {
      if found.has(at) or unlike[at] > 0 { chest = at }
    }

    (paired, chest)
  })

  (_, chest) = try ends.min_by(end => end.0)
  cut_after(path, chest, :paired_head)
}

// How hard to look for the legs and arms, with the strictest first. All three are run, and the one
// that accepts the pairing nearest the root wins. If several accept it, the strictest of them does.
type Search = pairs_only | long_branches | any_branches

// How many pairs the side branches at one place along a path count as, however unlike they are.
fn unlike_pairs(survey: Survey, path: [Joint], at: Size, search: Search) -> Size {
  all = survey.branches[..]
  shortest = match search {
    :pairs_only => return 0
    :long_branches => limb_reach
    :any_branches => 2  // A peg leg mustn't let the head drive the hips either.
  }

  var sides = all[path[at]].children.filter(
    child => path.get(at + 1) != child and all[child].size >= shortest
  )

  // They may hang from a pelvis.
  while sides is [only] {
    sides = all[only].children.filter(child => all[child].size >= shortest)
  }

  if search is :long_branches { min(sides.size / 2, 1) } else { sides.size / 2 }
}

// The first place along a path by which both legs and arms have left it. They may leave one joint,
// and a stick figure's may be too short to count as limbs beside its hair.
fn second_limbs(survey: Survey, path: [Joint], found: Set<Size>, unlike: [Size]) -> Size? {
  var count = 0
  for at, joint in path {
    has_pair =
      found.has(at) or survey.forks[joint].pairs.any(pair => pair.reach(survey.branches) >= 2)
    count += max(unlike[at], if has_pair { max(survey.limbs(joint).size, 1) } else { 0 })
    if count >= 2 { return at }
  }

  none
}

// Ends the spine at the last arms with hands, if the path only goes on from there to reach hair.
// The hindmost pair doesn't count, since a foot with toes looks like a hand.
fn under_hair(survey: Survey, path: [Joint]) -> End? {
  limbs = List.filled_by(path.size, at => limbs_at(survey, path, at))
  chest = try limbs.find_last_where(pairs => pairs.any(pair => survey.has_hand(pair)))
  neck = try path.get(chest + 1)
  has_legs = limbs[..chest].any(pairs => not pairs.is_empty())
  if has_legs and leads_only_to_hair(survey, neck) { cut_after(path, chest, :hair) } else { none }
}

// The pairs of limbs at one place along a path, including those on a girdle.
fn limbs_at(survey: Survey, path: [Joint], at: Size) -> List<Pair> {
  girdles = survey.carriers(path[at]).filter(carrier => path.get(at + 1) != carrier)
  beside = girdles.flat_map(girdle => survey.trunk_from(girdle))
  survey.limbs(path[at]) + beside.flat_map(joint => survey.limbs(joint))
}

// One strand in a pair is enough, since a ponytail may have been paired with a jaw that forks.
fn leads_only_to_hair(survey: Survey, neck: Joint) -> Bool {
  survey.limbs(neck).is_empty() and survey.trunk_from(neck).all(joint => {
    survey.lone_arms(joint).is_empty() and survey.limbs(joint).all(pair => {
      survey.branches[pair.left].is_strand() or survey.branches[pair.right].is_strand()
    })
  })
}

// Where the chest would be if the path's last limbs were no arms, so long as that leaves two pairs.
fn before_last_limbs(survey: Survey, path: [Joint]) -> Size? {
  found = survey.stations(path)
  if found.size < 3 { none } else { found[found.size - 2] }
}

// Whether the path ends in a bone on the chest that only holds wings, beside a possible neck.
fn is_wing_mount(survey: Survey, path: [Joint], chest: Size) -> Bool {
  [mount] = path[chest + 1..] else return false
  survey.forks[mount].singles.is_empty()
    and survey.forks[path[chest]].singles.any(other => other != mount and is_long(survey, other))
}

// A skull has no neck beyond it, though with eyes it may have a jaw. Ears have no fingers.
fn looks_like_skull(survey: Survey, joint: Joint) -> Bool {
  fork = survey.forks[joint]
  has_eyes = fork.pairs.any(pair => not survey.is_limb(pair))
  longest_single = if has_eyes { 2 } else { 1 }
  fork.singles.all(single => survey.branches[single].reach <= longest_single)
    and survey.limbs(joint).all(pair => survey.branches[pair.left].is_strand() and pair.is_mirrored)
}

const usual_neck_reach = 3

fn likeliest_neck(survey: Survey, path: [Joint], chest: Size) -> End? {
  possible = survey.forks[path[chest]].singles.filter(single => {
    survey.pulls[single] == 0
      and not survey.ends_in_hand(single)
      and survey.hints.bearing(single) is not :behind
  })

  paired = possible.filter(single => survey.hints.is_head(single))
  options = if paired.is_empty() { possible } else { paired }
  best = try options.map(option => neck_score(survey, option)).max()
  rivals = options.filter(option => neck_score(survey, option) == best)

  // Of two that match, one that's paired with the spine comes last.
  head = try rivals.min_by(rival => {
    branch = survey.branches[rival]
    ((branch.reach - usual_neck_reach).abs(), -branch.shape, survey.hints.bearing(rival).rank)
  })

  End { chest, head, evidence: :likeliest_neck, rivals: if rivals.size > 1 { rivals } else { [] } }
}

// A branch that forks may have a face, and a lone joint is more likely to hold a prop.
fn neck_score(survey: Survey, joint: Joint) -> Int {
  if not survey.branches[joint].is_strand() { 2 } else if is_long(survey, joint) { 1 } else { 0 }
}

fn is_long(survey: Survey, joint: Joint) -> Bool { survey.branches[joint].reach >= 2 }

// A neck pairs up with a cape of its own length, which leaves arms with hands but no head.
fn neck_and_cape(survey: Survey, path: [Joint], chest: Size) -> End? {
  all = survey.branches[..]
  pairs = survey.forks[path[chest]].pairs
  has_hands = pairs.any(pair => survey.has_hand(pair)) or survey.lone_arms(path[chest]).size > 1
  if not has_hands { return none }

  strands = pairs.filter(pair => {
    pair.is_mirrored and survey.branches[pair.left].is_strand() and is_long(survey, pair.left)
  })

  for alike in strands.sorted_by(pair => pair.reach(all)).chunks_by(pair => pair.reach(all)) {
    // Once one of them is paired with a limb, the pairings' sides decide which two face each other.
    rivals = alike.flat_map(pair => [pair.left, pair.right])
    if rivals.any(rival => survey.hints.is_hinted(rival)) { continue }
    return End { chest, head: alike[0].left, evidence: :neck_and_cape(alike[0]), rivals }
  }

  none
}
