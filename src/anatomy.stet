// Cuts a skeleton into chains, and guesses what part of the body each one is.
import ./branches { Branch, Family }
import ./forks { Pair, limb_reach }
import ./hints { Hints }
import ./line_order
import ./partition { is_partition }
import ./skeleton { Joint, Skeleton }
import ./spine { Spine }
import ./survey { Survey }

// The trunk is what limbs hang from. Rigs divide it differently, so that's ignored when matching.
pub table Role | is_trunk: Bool {
  base         | true
  spine        | true
  pelvis       | true
  girdle       | true
  head         | false
  tail         | false
  leg          | false
  arm          | false
  toe          | false
  finger       | false
  feature      | false
  extra        | false
}

// As seen in the picture. Parents alone can't tell a creature's own left from its right.
pub type Side = left | middle | right

// A chain's position in `Anatomy.chains`.
pub type ChainId = Size

// A run of joints, each the parent of the next.
pub data Chain {
  role: Role,
  joints: List<Joint>,
  parent: ChainId? = none,
  attached_at: Size = 0,  // A position in the parent chain.
  offshoots: List<ChainId> = [],
  side: Side = :middle,
  pair: Pair? = none,  // The pair of branches of which this chain begins one.
}

// The positions `from..to` in a chain. Pairings can divide a chain into several.
pub data Stretch { chain: ChainId, from: Size, to: Size }

// A guess about some sibling branches that could have gone another way.
pub data Doubt { kind: DoubtKind, joints: List<Joint> }

pub type DoubtKind =
  | lookalikes
  | all_paired    // Lookalikes in the trunk, for none of which the pairings leave the middle free.
  | paired_apart  // Lookalikes that their pairings make read differently, with the trunk at stake.
  | way_to_head
  | lopsided
  | partners  // Unlike branches that could as well have made other lopsided pairs.

pub type Anatomy {
  pub readonly skeleton: Skeleton,
  pub readonly branches: List<Branch>,
  pub readonly hints: Hints,
  pub readonly pulls: List<Size>,    // As in `Survey`.
  pub readonly chains: List<Chain>,  // Each one comes after its parent.
  pub readonly chain_of: List<ChainId>,
  pub readonly position_of: List<Size>,  // Where each joint is in its chain.
  pub readonly doubts: List<Doubt>,
}
  claim is_partition(@skeleton.parents, @chains, @chain_of, @position_of)
  claim every id, chain in @chains {
    if chain.parent is some(above) { above < id and @chains[above].offshoots.has(id) }
  }

// Whether any part of the body could be read differently, and not just the branches in doubt.
pub fn Doubt.sways_all(self) -> Bool { @kind is :all_paired | :paired_apart }

pub fn Chain.first(self) -> Joint { @joints[0] }
pub fn Chain.middle(self) -> Joint { @joints[@joints.size / 2] }
pub fn Chain.last(self) -> Joint { @joints[@joints.size - 1] }

pub fn Anatomy.spine(self) -> read Chain {
  @chains[if @chains[0].role is :base { 1 } else { 0 }]
}

pub fn Anatomy.chain_at(self, joint: Joint) -> read Chain { @chains[@chain_of[joint]] }

// A stretch for the whole of each of these chains.
pub fn Anatomy.whole(self, ids: [ChainId]) -> List<Stretch> {
  ids.map(id => Stretch { chain: id, from: 0, to: @chains[id].joints.size })
}

pub fn Anatomy.joints_in(self, stretch: Stretch) -> [Joint] {
  @chains[stretch.chain].joints[stretch.from..stretch.to]
}

// A chain as a technician knows it, such as "bone3..bone6".
pub fn Anatomy.span(self, joints: [Joint]) -> Text {
  first = @skeleton.names[joints[0]]
  if joints.size == 1 { first } else { "{first}..{@skeleton.names[joints[joints.size - 1]]}" }
}

// The chain that a finger, an ear or a twist bone belongs to. A part of the body itself has none.
pub fn Anatomy.owner(self, id: ChainId) -> ChainId? {
  parent = try @chains[id].parent
  if @chains[parent].role.is_trunk { none } else { parent }
}

// The chains that a chain hangs from, directly or not. The base counts as hanging from the spine.
pub fn Anatomy.supports(self, id: ChainId) -> List<ChainId> {
  var found = List<ChainId>(), below = id
  while @chains[below].parent is some(above) {
    found.push(above)
    below = above
  }

  found.push_unique(@chain_of[@spine().first()])
  found
}

pub fn Anatomy.family(self, id: ChainId) -> Family? {
  pair = try @chains[id].pair
  shape = min(@branches[pair.left].shape, @branches[pair.right].shape)
  Family { joint: try @skeleton.parents[pair.left], shape }
}

// The chain that's drawn as the mirror image of one that begins a pair of branches.
pub fn Anatomy.mirror_image(self, id: ChainId) -> ChainId? {
  pair = try @chains[id].pair
  if not pair.is_mirrored { return none }

  @chain_of[if @chains[id].side is :left { pair.right } else { pair.left }]
}

// The chains that could be a chain's mirror image if the lines were in another order. Pairings
// don't narrow this down, since the order of the performer's lines decides their sides.
pub fn Anatomy.possible_mirror_images(self, id: ChainId) -> List<ChainId> {
  family = @family(id) else return []
  @skeleton.children[family.joint].map(child => @chain_of[child]).filter(other => {
    other != id and @family(other) == family and @mirror_image(other) is not none
  })
}

// Whether each chain is an arm that's more likely a scarf: one of a pair of strands, on a body
// whose real arms show themselves by a hand. Unlike `ends_in_hand`, this looks past any sleeves,
// since it already knows that the chain is an arm.
pub fn Anatomy.scarf_ends(self) -> List<Bool> {
  has_hand = @chains.any(chain => {
    chain.role is :arm
      and chain.joints.size >= limb_reach
      and forks.is_palm(@branches, chain.last())
  })

  @chains.map(chain => {
    has_hand
      and chain.role is :arm
      and chain.pair is some(pair)
      and @branches[pair.left].is_strand()
      and @branches[pair.right].is_strand()
  })
}

// A chain's role for a table, indented if it belongs to another chain.
pub fn Anatomy.part_name(self, id: ChainId) -> Text {
  if @owner(id) is none { @chains[id].role.name } else { "  {@chains[id].role.name}" }
}

// Every chain, with each one followed by its own offshoots.
pub fn Anatomy.reading_order(self) -> List<ChainId> {
  claim every id in 0..@chains.size { result.has(id) }

  var order = List<ChainId>(), pending: List<ChainId> = [0]
  while pending.pop() is some(id) {
    invariant order.has(0) or pending.has(0)
    invariant every other, chain in @chains {
      if chain.parent is some(above) and order.has(above) { order.has(other) or pending.has(other) }
    }

    order.push(id)
    pending.append(@chains[id].offshoots.reversed())
  }

  prove every id in 0..@chains.size { order.has(id) } by { reaches_chain(self, order, id) }
  order
}

// A list that has the first chain, and the offshoots of each one in it, has every chain.
proof fn reaches_chain(body: Anatomy, order: [ChainId], id: ChainId) {
  require id < body.chains.size, order.has(0)
  require every other, chain in body.chains {
    if chain.parent is some(above) and order.has(above) { order.has(other) }
  }

  claim order.has(id)
  decreases id

  if body.chains[id].parent is some(above) { reaches_chain(body, order, above) }
}

pub fn Anatomy.new(take skeleton: Skeleton) -> Anatomy {
  none_given = Hints.empty(skeleton)
  Anatomy.with_hints(skeleton, none_given)
}

pub fn Anatomy.with_hints(take skeleton: Skeleton, take hints: Hints) -> Anatomy {
  var survey = Survey(skeleton, hints)
  backbone = spine.choose(survey, skeleton.root())
  if backbone.evidence is :neck_and_cape(pair) {
    survey.unpair(backbone.joints[backbone.joints.size - 1], pair)
  }

  var chains = cut_into_chains(survey, backbone)
  link_offshoots(edit chains)
  var chain_of = List.filled(skeleton.size(), Size(0))
  var position_of = List.filled(skeleton.size(), Size(0))
  for id, chain in chains {
    for at, joint in chain.joints {
      chain_of[joint] = id
      position_of[joint] = at
    }
  }

  if not partition.holds(skeleton.parents, chains, chain_of, position_of) {
    panic("each joint is in one chain")
  }

  doubts = find_doubts(survey, backbone, chains)
  var body = Anatomy {
    skeleton,
    branches: survey.branches,
    hints: survey.hints,
    pulls: survey.pulls,
    chains,
    chain_of,
    position_of,
    doubts,
  }

  body.doubts.append(line_order.trunk_doubts(body))
  body
}

fn link_offshoots(edit chains: List<Chain>) {
  claim every id, chain in chains {
    if chain.parent is some(above) { above < chains.size and chains[above].offshoots.has(id) }
  }

  for id in 0..chains.size {
    if chains[id].parent is some(parent) { chains[parent].offshoots.push(id) }
  }
}

fn find_doubts(survey: Survey, backbone: Spine, chains: [Chain]) -> List<Doubt> {
  var doubts = backbone.close_calls.map(joints => Doubt { kind: :way_to_head, joints })
  for chain in chains {
    if chain.side is not :middle { continue }
    for joint in chain.joints {
      for joints in survey.forks[joint].lookalikes {
        is_forced = chain.role.is_trunk and survey.hints.is_hinted(joints[0])
        doubts.push(Doubt { kind: if is_forced { :all_paired } else { :lookalikes }, joints })
      }

      for pair in survey.forks[joint].pairs {
        if not pair.is_mirrored {
          doubts.push(Doubt { kind: :lopsided, joints: [pair.left, pair.right] })
        }
      }

      rivals = survey.forks[joint].rivals[..]
      if not rivals.is_empty() { doubts.push(Doubt { kind: :partners, joints: rivals }) }
    }
  }

  doubts
}

fn cut_into_chains(survey: Survey, backbone: Spine) -> List<Chain> {
  stations = survey.stations(backbone.joints)
  var chains = List<Chain>()
  if backbone.base.is_empty() {
    chains.push(Chain { role: :spine, joints: backbone.joints })
  } else {
    chains.push(Chain { role: :base, joints: backbone.base })
    attached_at = backbone.base.size - 1
    chains.push(Chain { role: :spine, joints: backbone.joints, parent: 0, attached_at })
  }

  cutter = Cutter { survey, backbone, stations }
  var id = 0
  while id < chains.size {
    for at in 0..chains[id].joints.size { chains.append(cutter.offshoots(chains, id, at)) }
    id += 1
  }

  chains
}

type Cutter { survey: read Survey, backbone: read Spine, stations: List<Size> }

// The chains that begin at the children of one joint of a chain.
fn Cutter.offshoots(self, chains: [Chain], id: ChainId, at: Size) -> List<Chain> {
  chain = chains[id]
  joint = chain.joints[at]
  next = chain.joints.get(at + 1) else if chain.role is :base { @backbone.joints[0] } else { none }
  var found = List<Chain>()
  if chain.side is not :middle {
    for child in @survey.branches[joint].children.filter(child => child != next) {
      role = @role_on_limb(chain, at, child)
      found.push(Chain { role, joints: @limb(role, child), side: chain.side })
    }
  } else {
    for pair in @survey.forks[joint].pairs {
      role = @role_of_pair(chains, chain, at, pair)
      found.push(Chain { role, joints: @limb(role, pair.left), side: :left, pair })
      found.push(Chain { role, joints: @limb(role, pair.right), side: :right, pair })
    }

    for single in @survey.forks[joint].singles.filter(single => single != next) {
      role = @role_of_single(chain, at, single)
      found.push(
        if role is :arm {
          side: Side = if @survey.hints.lean(single) > 0 { :right } else { :left }
          Chain { role, joints: @limb(role, single), side }
        } else {
          Chain { role, joints: @middle_run(role, single) }
        }
      )
    }
  }

  for edit offshoot in found {
    offshoot.parent = id
    offshoot.attached_at = at
  }

  found
}

fn Cutter.limb(self, role: Role, first: Joint) -> List<Joint> {
  all = @survey.branches[..]
  run_from(first, joint => {
    is_thigh = role is :leg and joint == first
    forks.dominant_child(all, joint)
      else if is_thigh { forks.shin_under_skirt(all, joint) } else { none }
  })
}

fn Cutter.middle_run(self, role: Role, first: Joint) -> List<Joint> {
  run_from(first, joint => {
    is_skull = role is :head and not @survey.forks[joint].pairs.is_empty()
    if role.is_trunk {
      // The largest. If two match, the one that's paired further back comes first.
      @survey.carriers(joint)
        .min_by(next => (-@survey.branches[next].shape, @survey.hints.bearing(next).rank))
    } else if is_skull {
      none
    } else if role is :head and @backbone.evidence.overrules_limbs() {
      // It goes on toward the hair, and never down a strand, however long that is.
      @survey.carriers(joint).first_where(next => next == @survey.dominant_single(joint))
    } else {
      @survey.dominant_single(joint)
    }
  })
}

fn run_from(first: Joint, next_after: fn(Joint) -> Joint?) -> List<Joint> {
  var joints: List<Joint> = [first]
  while next_after(joints[joints.size - 1]) is some(next) { joints.push(next) }
  joints
}

fn Cutter.role_on_limb(self, limb: Chain, at: Size, child: Joint) -> Role {
  // A thumb often leaves the hand one joint before the other fingers do.
  from_end = limb.joints.size - 1 - at
  is_digit = from_end == 0 or from_end == 1 and @survey.branches[child].reach >= 2
  match limb.role {
    :arm | :finger if is_digit => :finger
    :leg | :toe if is_digit => :toe
    :feature => :feature
    else => :extra
  }
}

fn Cutter.role_of_pair(self, chains: [Chain], chain: Chain, at: Size, pair: Pair) -> Role {
  if chain.role is :head | :feature { return :feature }
  if not chain.role.is_trunk or not @survey.is_limb(pair) { return :extra }

  if @is_leg(place_on_spine(chains, chain, at), pair) { :leg } else { :arm }
}

// The position along the spine from which a joint of a chain descends.
pub fn place_on_spine(chains: [Chain], chain: Chain, at: Size) -> Size {
  if chain.role is :spine { return at }

  parent = chain.parent else return 0
  place_on_spine(chains, chains[parent], chain.attached_at)
}

// `at` is the position along the spine that the limbs hang from.
fn Cutter.is_leg(self, at: Size, pair: Pair) -> Bool {
  if @stations.size == 1 { return at == 0 and not @survey.has_hand(pair) }
  if @stations.first() == at { return true }
  if @stations.last() == at { return false }

  shapes = @shapes_of(pair)
  2 * at < @backbone.joints.size
    or @survey.limbs(@backbone.joints[0]).any(hind => @shapes_of(hind) == shapes)
}

// In order of shape, since which side is the left depends on the order of the lines.
fn Cutter.shapes_of(self, pair: Pair) -> List<Size> {
  [pair.left, pair.right].map(joint => @survey.branches[joint].shape).sorted()
}

fn Cutter.role_of_single(self, chain: Chain, at: Size, single: Joint) -> Role {
  if single == @backbone.head { return :head }
  if @backbone.evidence is :neck_and_cape(pair) and single == pair.right { return :extra }
  if chain.role is :head | :feature { return :feature }
  if not chain.role.is_trunk or chain.role is :base { return :extra }

  is_at_hips = chain.role is :pelvis or chain.role is :spine and at == 0
  if @survey.pulls[single] > 0 {
    return if is_at_hips { :pelvis } else { :girdle }
  }

  if @survey.ends_in_hand(single) { return :arm }

  reach = @survey.branches[single].reach
  is_on_lower_back = chain.role is :spine and 2 * at < chain.joints.size
  if is_at_hips and reach >= 2 or is_on_lower_back and reach >= limb_reach { :tail } else { :extra }
}
