// A skeleton as it's been read: its chains, the part of the body that each one is, and the doubts.
import ./branches { Branch, Family }
import ./cutter
import ./doubts { Doubt }
import ./forks { Pair, limb_reach }
import ./hints { Hints }
import ./partition { is_partition }
import ./skeleton { Joint, Skeleton }
import ./spine
import ./survey { Survey }

// The trunk is what limbs hang from. Rigs divide it differently, so that's ignored when matching.
pub table Role | is_trunk: Bool {
  base         | true
  spine        | true
  pelvis       | true
  girdle       | true
  head         | false
  tail         | false
  leg          | false
  arm          | false
  toe          | false
  finger       | false
  feature      | false
  extra        | false
}

// As seen in the picture. Parents alone can't tell a creature's own left from its right.
pub type Side = left | middle | right

// A chain's position in `Anatomy.chains`.
pub type ChainId = Size

// A run of joints, each the parent of the next.
pub data Chain {
  role: Role,
  joints: List<Joint>,
  parent: ChainId? = none,
  attached_at: Size = 0,  // A position in the parent chain.
  offshoots: List<ChainId> = [],
  side: Side = :middle,
  pair: Pair? = none,  // The pair of branches of which this chain begins one.
}

// The positions `from..to` in a chain. Pairings can divide a chain into several.
pub data Stretch { chain: ChainId, from: Size, to: Size }

pub type Anatomy {
  pub readonly skeleton: Skeleton,
  pub readonly branches: List<Branch>,
  pub readonly hints: Hints,
  pub readonly pulls: List<Size>,    // As in `Survey`.
  pub readonly chains: List<Chain>,  // Each one comes after its parent.
  pub readonly chain_of: List<ChainId>,
  pub readonly position_of: List<Size>,  // Where each joint is in its chain.
  pub readonly doubts: List<Doubt>,
}
  claim is_partition(@skeleton.parents, @chains, @chain_of, @position_of)
  claim every id, chain in @chains {
    if chain.parent is some(above) { above < id and @chains[above].offshoots.has(id) }
  }

pub fn Chain.first(self) -> Joint { @joints[0] }
pub fn Chain.middle(self) -> Joint { @joints[@joints.size / 2] }
pub fn Chain.last(self) -> Joint { @joints[@joints.size - 1] }

pub fn Anatomy.spine(self) -> read Chain {
  @chains[if @chains[0].role is :base { 1 } else { 0 }]
}

pub fn Anatomy.chain_at(self, joint: Joint) -> read Chain { @chains[@chain_of[joint]] }

// The position along the spine from which a joint of a chain descends.
pub fn place_on_spine(chains: [Chain], chain: Chain, at: Size) -> Size {
  if chain.role is :spine { return at }

  parent = chain.parent else return 0
  place_on_spine(chains, chains[parent], chain.attached_at)
}

// A stretch for the whole of each of these chains.
pub fn Anatomy.whole(self, ids: [ChainId]) -> List<Stretch> {
  ids.map(id => Stretch { chain: id, from: 0, to: @chains[id].joints.size })
}

pub fn Anatomy.joints_in(self, stretch: Stretch) -> [Joint] {
  @chains[stretch.chain].joints[stretch.from..stretch.to]
}

// A chain as a technician knows it, such as "bone3..bone6".
pub fn Anatomy.span(self, joints: [Joint]) -> Text {
  first = @skeleton.names[joints[0]]
  if joints.size == 1 { first } else { "{first}..{@skeleton.names[joints[joints.size - 1]]}" }
}

// The chain that a finger, an ear or a twist bone belongs to. A part of the body itself has none.
pub fn Anatomy.owner(self, id: ChainId) -> ChainId? {
  parent = try @chains[id].parent
  if @chains[parent].role.is_trunk { none } else { parent }
}

// The chains that a chain hangs from, directly or not. The base counts as hanging from the spine.
pub fn Anatomy.supports(self, id: ChainId) -> List<ChainId> {
  var found = List<ChainId>(), below = id
  while @chains[below].parent is some(above) {
    found.push(above)
    below = above
  }

  found.push_unique(@chain_of[@spine().first()])
  found
}

pub fn Anatomy.family(self, id: ChainId) -> Family? {
  pair = try @chains[id].pair
  shape = min(@branches[pair.left].shape, @branches[pair.right].shape)
  Family { joint: try @skeleton.parents[pair.left], shape }
}

// The chain that's drawn as the mirror image of one that begins a pair of branches.
pub fn Anatomy.mirror_image(self, id: ChainId) -> ChainId? {
  pair = try @chains[id].pair
  if not pair.is_mirrored { return none }

  @chain_of[if @chains[id].side is :left { pair.right } else { pair.left }]
}

// The chains that could be a chain's mirror image if the lines were in another order. Pairings
// don't narrow this down, since the order of the performer's lines decides their sides.
pub fn Anatomy.possible_mirror_images(self, id: ChainId) -> List<ChainId> {
  family = @family(id) else return []
  @skeleton.children[family.joint].map(child => @chain_of[child]).filter(other => {
    other != id and @family(other) == family and @mirror_image(other) is not none
  })
}

// Whether each chain is an arm that's more likely a scarf: one of a pair of strands, on a body
// whose real arms show themselves by a hand. Unlike `ends_in_hand`, this looks past any sleeves,
// since it already knows that the chain is an arm.
pub fn Anatomy.scarf_ends(self) -> List<Bool> {
  has_hand = @chains.any(chain => {
    chain.role is :arm
      and chain.joints.size >= limb_reach
      and forks.is_palm(@branches, chain.last())
  })

  @chains.map(chain => {
    has_hand
      and chain.role is :arm
      and chain.pair is some(pair)
      and @branches[pair.left].is_strand()
      and @branches[pair.right].is_strand()
  })
}

// A chain's role for a table, indented if it belongs to another chain.
pub fn Anatomy.part_name(self, id: ChainId) -> Text {
  if @owner(id) is none { @chains[id].role.name } else { "  {@chains[id].role.name}" }
}

// Every chain, with each one followed by its own offshoots.
pub fn Anatomy.reading_order(self) -> List<ChainId> {
  claim every id in 0..@chains.size { result.has(id) }

  var order = List<ChainId>(), pending: List<ChainId> = [0]
  while pending.pop() is some(id) {
    invariant order.has(0) or pending.has(0)
    invariant every other, chain in @chains {
      if chain.parent is some(above) and order.has(above) { order.has(other) or pending.has(other) }
    }

    order.push(id)
    pending.append(@chains[id].offshoots.reversed())
  }

  prove every id in 0..@chains.size { order.has(id) } by { reaches_chain(self, order, id) }
  order
}

// A list that has the first chain, and the offshoots of each one in it, has every chain.
proof fn reaches_chain(body: Anatomy, order: [ChainId], id: ChainId) {
  require id < body.chains.size, order.has(0)
  require every other, chain in body.chains {
    if chain.parent is some(above) and order.has(above) { order.has(other) }
  }

  claim order.has(id)
  decreases id

  if body.chains[id].parent is some(above) { reaches_chain(body, order, above) }
}

pub fn Anatomy.new(take skeleton: Skeleton) -> Anatomy {
  none_given = Hints.empty(skeleton)
  Anatomy.with_hints(skeleton, none_given)
}

pub fn Anatomy.with_hints(take skeleton: Skeleton, take hints: Hints) -> Anatomy {
  var survey = Survey(skeleton, hints)
  backbone = spine.choose(survey, skeleton.root())
  if backbone.evidence is :neck_and_cape(pair) {
    survey.unpair(backbone.joints[backbone.joints.size - 1], pair)
  }

  var chains = cutter.cut_into_chains(survey, backbone)
  link_offshoots(edit chains)
  var chain_of = List.filled(skeleton.size(), Size(0))
  var position_of = List.filled(skeleton.size(), Size(0))
  for id, chain in chains {
    for at, joint in chain.joints {
      chain_of[joint] = id
      position_of[joint] = at
    }
  }

  if not partition.holds(skeleton.parents, chains, chain_of, position_of) {
    panic("each joint is in one chain")
  }

  var body = Anatomy {
    skeleton,
    branches: survey.branches,
    hints: survey.hints,
    pulls: survey.pulls,
    chains,
    chain_of,
    position_of,
    doubts: [],
  }

  body.doubts = doubts.find(body, survey.forks, backbone)
  body
}

fn link_offshoots(edit chains: List<Chain>) {
  claim every id, chain in chains {
    if chain.parent is some(above) { above < chains.size and chains[above].offshoots.has(id) }
  }

  for id in 0..chains.size {
    if chains[id].parent is some(parent) { chains[parent].offshoots.push(id) }
  }
}
