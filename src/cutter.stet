// Cuts a skeleton into chains once its spine is chosen, and guesses what part of the body each is.
import ./anatomy { Chain, ChainId, Role, Side }
import ./forks { Pair, limb_reach }
import ./skeleton { Joint }
import ./spine { Spine }
import ./survey { Survey }

// Each chain comes after its parent, and has no offshoots listed yet.
pub fn cut_into_chains(survey: Survey, backbone: Spine) -> List<Chain> {
  stations = survey.stations(backbone.joints)
  var chains = List<Chain>()
  if backbone.base.is_empty() {
    chains.push(Chain { role: :spine, joints: backbone.joints })
  } else {
    chains.push(Chain { role: :base, joints: backbone.base })
    attached_at = backbone.base.size - 1
    chains.push(Chain { role: :spine, joints: backbone.joints, parent: 0, attached_at })
  }

  cutter = Cutter { survey, backbone, stations }
  var id = 0
  while id < chains.size {
    for at in 0..chains[id].joints.size { chains.append(cutter.offshoots(chains, id, at)) }
    id += 1
  }

  chains
}

type Cutter { survey: read Survey, backbone: read Spine, stations: List<Size> }

// The chains that begin at the children of one joint of a chain.
fn Cutter.offshoots(self, chains: [Chain], id: ChainId, at: Size) -> List<Chain> {
  chain = chains[id]
  joint = chain.joints[at]
  next = chain.joints.get(at + 1) else if chain.role is :base { @backbone.joints[0] } else { none }
  var found = List<Chain>()
  if chain.side is not :middle {
    for child in @survey.branches[joint].children.filter(child => child != next) {
      role = @role_on_limb(chain, at, child)
      found.push(Chain { role, joints: @limb(role, child), side: chain.side })
    }
  } else {
    for pair in @survey.forks[joint].pairs {
      role = @role_of_pair(chains, chain, at, pair)
      found.push(Chain { role, joints: @limb(role, pair.left), side: :left, pair })
      found.push(Chain { role, joints: @limb(role, pair.right), side: :right, pair })
    }

    for single in @survey.forks[joint].singles.filter(single => single != next) {
      role = @role_of_single(chain, at, single)
      found.push(
        if role is :arm {
          side: Side = if @survey.hints.lean(single) > 0 { :right } else { :left }
          Chain { role, joints: @limb(role, single), side }
        } else {
          Chain { role, joints: @middle_run(role, single) }
        }
      )
    }
  }

  for edit offshoot in found {
    offshoot.parent = id
    offshoot.attached_at = at
  }

  found
}

fn Cutter.limb(self, role: Role, first: Joint) -> List<Joint> {
  all = @survey.branches[..]
  run_from(first, joint => {
    is_thigh = role is :leg and joint == first
    forks.dominant_child(all, joint)
      else if is_thigh { forks.shin_under_skirt(all, joint) } else { none }
  })
}

fn Cutter.middle_run(self, role: Role, first: Joint) -> List<Joint> {
  run_from(first, joint => {
    is_skull = role is :head and not @survey.forks[joint].pairs.is_empty()
    if role.is_trunk {
      // The largest. If two match, the one that's paired further back comes first.
      @survey.carriers(joint)
        .min_by(next => (-@survey.branches[next].shape, @survey.hints.bearing(next).rank))
    } else if is_skull {
      none
    } else if role is :head and @backbone.evidence.overrules_limbs() {
      // It goes on toward the hair, and never down a strand, however long that is.
      @survey.carriers(joint).first_where(next => next == @survey.dominant_single(joint))
    } else {
      @survey.dominant_single(joint)
    }
  })
}

fn run_from(first: Joint, next_after: fn(Joint) -> Joint?) -> List<Joint> {
  var joints: List<Joint> = [first]
  while next_after(joints[joints.size - 1]) is some(next) { joints.push(next) }
  joints
}

fn Cutter.role_on_limb(self, limb: Chain, at: Size, child: Joint) -> Role {
  // A thumb often leaves the hand one joint before the other fingers do.
  from_end = limb.joints.size - 1 - at
  is_digit = from_end == 0 or from_end == 1 and @survey.branches[child].reach >= 2
  match limb.role {
    :arm | :finger if is_digit => :finger
    :leg | :toe if is_digit => :toe
    :feature => :feature
    else => :extra
  }
}

fn Cutter.role_of_pair(self, chains: [Chain], chain: Chain, at: Size, pair: Pair) -> Role {
  if chain.role is :head | :feature { return :feature }
  if not chain.role.is_trunk or not @survey.is_limb(pair) { return :extra }

  if @is_leg(anatomy.place_on_spine(chains, chain, at), pair) { :leg } else { :arm }
}

// `at` is the position along the spine that the limbs hang from.
fn Cutter.is_leg(self, at: Size, pair: Pair) -> Bool {
  if @stations.size == 1 { return at == 0 and not @survey.has_hand(pair) }
  if @stations.first() == at { return true }
  if @stations.last() == at { return false }

  shapes = @shapes_of(pair)
  2 * at < @backbone.joints.size
    or @survey.limbs(@backbone.joints[0]).any(hind => @shapes_of(hind) == shapes)
}

// In order of shape, since which side is the left depends on the order of the lines.
fn Cutter.shapes_of(self, pair: Pair) -> List<Size> {
  [pair.left, pair.right].map(joint => @survey.branches[joint].shape).sorted()
}

fn Cutter.role_of_single(self, chain: Chain, at: Size, single: Joint) -> Role {
  if single == @backbone.head { return :head }
  if @backbone.evidence is :neck_and_cape(pair) and single == pair.right { return :extra }
  if chain.role is :head | :feature { return :feature }
  if not chain.role.is_trunk or chain.role is :base { return :extra }

  is_at_hips = chain.role is :pelvis or chain.role is :spine and at == 0
  if @survey.pulls[single] > 0 {
    return if is_at_hips { :pelvis } else { :girdle }
  }

  if @survey.ends_in_hand(single) { return :arm }

  reach = @survey.branches[single].reach
  is_on_lower_back = chain.role is :spine and 2 * at < chain.joints.size
  if is_at_hips and reach >= 2 or is_on_lower_back and reach >= limb_reach { :tail } else { :extra }
}
