// Chooses the path from the root through the body, and where the head begins.
import ./branches { Percent }
import ./forks { limb_reach }
import ./skeleton { Joint }
import ./spine_end { End, Evidence }
import ./survey { Survey }

pub data Spine {
  base: List<Joint>,               // The joints before the hips, such as a bone for root motion.
  joints: List<Joint>,             // From the hips to the chest.
  head: Joint?,                    // The first joint of the neck.
  evidence: Evidence,              // What showed where it ends.
  close_calls: List<List<Joint>>,  // Sets of branches, any of which could lead to the head.
}

// A path from the root, with the close calls on the way.
data Route { path: List<Joint>, close_calls: List<List<Joint>> = [] }

pub fn choose(survey: Survey, root: Joint) -> Spine {
  route = if survey.pulls[root] > 0 {
    follow_limbs(survey, root)
  } else {
    follow_trunk(survey, root)
  }

  end = spine_end.find(survey, route.path)
  trunk = route.path[..end.chest + 1]
  hips = find_hips(survey, trunk)
  Spine {
    base: trunk[..hips],
    joints: trunk[hips..],
    head: end.head,
    evidence: end.evidence,
    close_calls: close_calls_up_to(survey, route, end),
  }
}

// Which way the route went among the hair is moot, but the end may be a close call of its own.
fn close_calls_up_to(survey: Survey, route: Route, end: End) -> List<List<Joint>> {
  var calls = copy route.close_calls
  if end.evidence.overrules_limbs() and end.head is some(neck) {
    inside = Set.of(survey.trunk_from(neck))
    calls.retain(rivals => not rivals.all(rival => inside.has(rival)))
  }

  if not end.rivals.is_empty() { calls.push(end.rivals) }
  calls
}

// A carrier with this much of the best one's pull is a close call. A pull only counts joints, so a
// few toes or twist bones can make up a difference that small.
const close_pull: Percent = 80

fn follow_limbs(survey: Survey, root: Joint) -> Route {
  var route = Route { path: [root] }, is_past_hips = false
  loop {
    joint = route.path[route.path.size - 1]
    carriers = foremost_carriers(survey, joint)

    // Skirts mustn't lead the spine into a pelvis, though they do make it a close call.
    best = carriers.max_by(carrier => {
      pull = survey.pulls[carrier]
      bare_pull = if is_past_hips { pull } else { survey.pull_without_skirts(carrier) }

      // Of two that match, one that's paired with the hips comes last.
      (bare_pull, pull, survey.branches[carrier].shape, not survey.hints.is_hips(carrier))
    }) else return route

    rivals =
      carriers.filter(carrier => 100 * survey.pulls[carrier] >= close_pull * survey.pulls[best])
    if rivals.size > 1 { route.close_calls.push(rivals) }
    if survey.carriers(joint).size > 1 or not survey.limbs(joint).is_empty() { is_past_hips = true }
    route.path.push(best)
  }
}

// Those of a joint's carriers that the pairings put furthest forward.
fn foremost_carriers(survey: Survey, joint: Joint) -> List<Joint> {
  carriers = survey.carriers(joint)
  if carriers.size < 2 { return carriers }

  leading = carriers.filter(carrier => is_paired_as_upper_body(survey, carrier))
  if not leading.is_empty() { return leading }

  open = carriers.filter(carrier => survey.hints.bearing(carrier) is not :behind)
  if open.is_empty() { carriers } else { open }
}

// A carrier that's paired with the hips may as well be a pelvis, if it has just one pair of limbs.
fn is_paired_as_upper_body(survey: Survey, carrier: Joint) -> Bool {
  may_be_pelvis = survey.hints.is_hips(carrier) and survey.limb_count(carrier) == 2
  survey.hints.bearing(carrier) is :ahead and not may_be_pelvis
}

fn follow_trunk(survey: Survey, root: Joint) -> Route {
  var path: List<Joint> = [root]
  while survey.dominant_single(path[path.size - 1]) is some(next) { path.push(next) }
  Route { path }
}

// The hips are where the first legs or a tail leave the path. Without either, they're the root.
fn find_hips(survey: Survey, path: [Joint]) -> Size {
  found = survey.stations(path)
  first = found.first() else return 0
  for at in 0..first {
    has_tail = survey.forks[path[at]].singles.any(single => {
      single != path[at + 1]
        and survey.branches[single].is_strand()
        and survey.branches[single].reach >= limb_reach
    })

    if has_tail { return at }
  }

  has_only_arms = found.size == 1
    and survey.branches[path[first]].children.any(child => survey.ends_in_hand(child))
  if has_only_arms { 0 } else { first }
}
