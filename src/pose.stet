// Spreads a skeleton into a figure that faces the viewer, with its head up.
//
// Angles are in degrees from straight down, so 90 points right, -90 left and 180 up. Lengths are in
// units of about one bone, and y grows downward.
import vectors { Vec2, vec2 }
import ./anatomy { Anatomy, Chain, ChainId, Role }
import ./mirror
import ./skeleton { Joint, Skeleton }

pub type Point = Vec2<F64>

const down = 0.0
const sideways = 90.0
const up = 180.0

// Returns where each joint is.
pub fn spread(body: Anatomy) -> List<Point> {
  claim is_assembled(body.skeleton.parents, mirrored(body, laid_bones(body)), result)

  assembled(body.skeleton, mirrored(body, laid_bones(body)))
}

// Returns the step to each joint from its parent, with each branch laid out by itself.
fn laid_bones(body: Anatomy) -> List<Point> {
  var poser = Poser {
    body,
    has_rear: body.chains.any(chain => chain.role is :tail | :pelvis),
    headings: List.filled(body.chains.size, up),
    scales: List.filled(body.chains.size, 1.0),
    bones: List.filled(body.skeleton.size(), vec2(0.0, 0.0)),
  }

  poser.aim_limbs()
  for id in 0..body.chains.size { poser.lay_chain(id) }
  poser.bones
}

spec fn is_reflection(image: Point, original: Point) -> Bool {
  identical(image.x, -original.x) and identical(image.y, original.y)
}

// Only here does one branch become another's mirror image.
fn mirrored(body: Anatomy, bones: [Point]) -> List<Point> {
  require bones.size == body.chain_of.size
  claim result.size == bones.size

  // Of two twins, one's bone is the other's reflection. A joint with no twin keeps its own bone.
  claim every joint, twin in mirror.twins_of(body) {
    if twin == joint {
      identical(result[joint], bones[joint])
    } else {
      is_reflection(result[joint], result[twin]) or is_reflection(result[twin], result[joint])
    }
  }

  twins = mirror.twins_of(body)
  List.filled_by(bones.size, joint => {
    twin = twins[joint]
    if twin == joint { return bones[joint] }

    is_image = is_on_right(body, joint)
    if is_image == is_on_right(body, twin) { panic("twins are on opposite sides") }
    if is_image { vec2(-bones[twin].x, bones[twin].y) } else { bones[joint] }
  })
}

fn is_on_right(body: Anatomy, joint: Joint) -> Bool { body.chain_at(joint).side is :right }

// Each joint is one bone away from its parent.
spec fn is_assembled(parents: [Joint?], bones: [Point], points: [Point]) -> Bool {
  points.size == parents.size and every joint, above in parents {
    if above is some(parent) {
      joint < bones.size
        and parent < points.size
        and identical(points[joint], points[parent] + bones[joint])
    }
  }
}

fn assembled(tree: Skeleton, bones: [Point]) -> List<Point> {
  claim is_assembled(tree.parents, bones, result)

  var points = List.filled(tree.size(), vec2(0.0, 0.0))
  for done, joint in tree.top_down {
    invariant every placed in tree.top_down[..done] {
      if tree.parents[placed] is some(parent) {
        placed < bones.size and identical(points[placed], points[parent] + bones[placed])
      }
    }

    if tree.parents[joint] is some(parent) { points[joint] = points[parent] + bones[joint] }
  }

  points
}

type Poser {
  body: read Anatomy,
  has_rear: Bool,
  headings: List<F64>,  // For each chain.
  scales: List<F64>,    // For each chain.
  bones: List<Point>,   // For each joint, the step to it from its parent.
}

fn sign_of(chain: Chain) -> F64 {
  if chain.side is :left { -1.0 } else { 1.0 }
}

// The middle of one of `count` equal slots between two angles.
fn slot(from: F64, to: F64, index: Int, count: Int) -> F64 {
  from + (to - from) * (F64(index) + 0.5) / F64(count)
}

// Limbs fan out in their order along the spine, from the hindmost to the foremost, so that they
// move apart and don't cross. Where two pairs share a joint, the larger goes above, as wings do.
fn Poser.aim_limbs(edit self) {
  legs = @limbs_to_aim(:leg)
  arms = @limbs_to_aim(:arm)
  has_tail = @body.chains.any(chain => chain.role is :tail)
  if legs.size == 1 {
    @aim_fan(legs, 0.0, if has_tail { 56.0 } else { 18.0 })
  } else {
    @aim_fan(legs, if has_tail { 15.0 } else { 0.0 }, if arms.is_empty() { 150.0 } else { 80.0 })
  }

  if arms.size == 1 and legs.size <= 1 {
    @aim_fan(arms, 60.0, 90.0)
  } else {
    @aim_fan(arms, 72.0, 150.0)
  }
}

// The left of each pair, and each limb that has no partner.
fn Poser.limbs_to_aim(self, role: Role) -> List<ChainId> {
  chains = @body.chains[..]
  List
    .filled_by(chains.size, id => Size(id))
    .filter(id => chains[id].role == role and (chains[id].side is :left or chains[id].pair is none))
    .sorted_by(id => (@distance_forward(chains[id]), @body.branches[chains[id].first()].size))
}

// A pelvis runs backward from the hips, so places along it are negative.
fn Poser.distance_forward(self, limb: Chain) -> Int {
  is_on_pelvis = limb.parent is some(parent) and @body.chains[parent].role is :pelvis
  if is_on_pelvis { -1 - limb.attached_at } else { anatomy.place_on_spine(@body.chains, limb, 0) }
}

fn Poser.aim_fan(edit self, limbs: [ChainId], from: F64, to: F64) {
  for index, id in limbs {
    angle = slot(from, to, index, limbs.size)
    if @body.chains[id].pair is none {
      @headings[id] = sign_of(@body.chains[id]) * angle
    } else {
      @aim_pair(id, angle, (to - from) / F64(limbs.size))
    }
  }
}

// The right of a lopsided pair is raised and shortened, so that nobody takes it for a mirror image.
fn Poser.aim_pair(edit self, left: ChainId, angle: F64, room: F64) {
  pair = @body.chains[left].pair else panic("it's one of a pair")
  right = @body.chain_of[pair.right]
  @headings[left] = -angle
  @headings[right] = angle
  if not pair.is_mirrored {
    @headings[right] += if room > 40.0 { room / 3.0 } else { min(room * 0.8, 26.0) }
    @scales[right] *= 0.9
  }
}

fn Poser.lay_chain(edit self, id: ChainId) {
  chain = @body.chains[id]
  length = bone_length(chain.role, chain.joints.size) * @scales[id]
  var angles = List<F64>()
  for at, joint in chain.joints {
    angle = @bone_angle(id, at)
    reach = if chain.role is :spine and at == 0 { @base_gap() } else { length * taper(chain, at) }
    @bones[joint] = vec2(angle.to_radians().sin(), angle.to_radians().cos()).scale(reach)
    angles.push(angle)
  }

  for group in chain.offshoots.chunks_by(offshoot => @body.chains[offshoot].attached_at) {
    at = @body.chains[group[0]].attached_at
    for offshoot in group {
      @scales[offshoot] *= offshoot_scale(chain.role, @scales[id], group.size)
    }

    is_tip = at == chain.joints.size - 1
    if chain.side is :middle {
      @aim_from_middle(id, at, group)
    } else {
      @aim_from_limb(group, angles[at], sign_of(chain), is_tip)
    }
  }
}

// A base with helper bones of its own goes down by the feet, where they have room.
fn Poser.base_gap(self) -> F64 {
  if not @has_rear and @body.chains[0].offshoots.size > 1 { 5.0 } else { 0.5 }
}

fn Poser.bone_angle(self, id: ChainId, at: Size) -> F64 {
  chain = @body.chains[id]
  heading = @headings[id]
  if chain.role is :base or chain.role is :spine and at == 0 {
    // The base comes in from the side if a tail or a pelvis needs the room below the hips.
    return if @has_rear { sideways } else { up }
  }

  if chain.role is not :arm | :leg { return heading }

  // A limb leaves the body sideways, and then bends at the knee or the elbow.
  angle = heading.abs()
  bend = if chain.role is :leg { 7.0 } else { -11.0 }
  sign_of(chain)
    * if at == 0 and chain.joints.size > 2 {
      angle + (sideways - angle) * 0.6
    } else if 2 * at < chain.joints.size {
      angle + bend
    } else {
      angle - bend
    }
}

// A chain with more joints is longer, but its bones are shorter.
fn bone_length(role: Role, joint_count: Size) -> F64 {
  count = F64(joint_count)
  match role {
    :base => 0.5
    :spine => max(3.0 / max(count - 1.0, 1.0), 0.7)
    :pelvis => 0.55 / count.pow(0.3)
    :girdle => 0.35
    :head => 1.0 / count + 0.25
    :tail => 1.4 / count.pow(0.4)
    :leg => 2.2 / count.pow(0.45)
    :arm => 1.8 / count.pow(0.45)
    :toe | :finger => 0.46 / count.pow(0.2)
    :feature | :extra => 0.45 / count.pow(0.2)
  }
}

// A limb's first bone is its hip or shoulder, and its last is a foot or a hand.
fn taper(chain: Chain, at: Size) -> F64 {
  is_end = at == 0 and chain.joints.size > 2 or at == chain.joints.size - 1 and at > 2
  if chain.role is :arm | :leg and is_end { 0.6 } else { 1.0 }
}

// Details on details shrink, and a crowd of offshoots reaches further out to find room.
fn offshoot_scale(parent: Role, parent_scale: F64, crowd: Size) -> F64 {
  if parent.is_trunk { return 1.0 }

  nesting = if parent is :toe | :finger | :feature | :extra { 0.7 } else { 1.0 }
  parent_scale * nesting * max(F64(crowd) / 7.0, 1.0).sqrt()
}

fn Poser.aim_from_limb(edit self, group: [ChainId], along: F64, sign: F64, is_tip: Bool) {
  half_fan = min(14.0 * F64(group.size), 75.0)
  for index, id in group {
    turn = if is_tip {
      slot(-half_fan, half_fan, index, group.size)
    } else {
      slot(55.0, 145.0, index, group.size)
    }

    @headings[id] = along + sign * turn

    // Each has a length of its own, so that it can't by chance mirror or hide a neighbor.
    @scales[id] *= slot(0.97, 0.79, index, group.size)
  }
}

fn Poser.aim_from_middle(edit self, id: ChainId, at: Size, group: [ChainId]) {
  chains = @body.chains[..]
  heading = @headings[id]
  is_upright = heading == up or heading == down
  in_line = if is_upright { offshoot_in_line(chains, id, at, group) } else { none }
  if in_line is some(straight) {
    @headings[straight] = if chains[straight].role is :tail | :pelvis { down } else { heading }
  }

  // Whatever else leaves this joint goes above its limbs.
  var lowest = 55.0, fanned = List<ChainId>(), turned = List<ChainId>()
  for offshoot in group {
    chain = chains[offshoot]
    if chain.role is :arm | :leg {
      lowest = max(lowest, (@headings[offshoot].abs() + 25.0).clamp(95.0, 150.0))
    } else if chain.role is :spine | :head or chain.side is :right or offshoot == in_line {
      continue
    } else if chain.side is :left or is_upright {
      fanned.push(offshoot)
    } else {
      turned.push(offshoot)
    }
  }

  @aim_from_limb(turned, heading, if heading < 0.0 { 1.0 } else { -1.0 }, is_tip: false)

  // Each pair and each single gets an angle of its own, so singles never face each other. A slanted
  // chain's angles differ from those that aimed it, so that none of them lies along it.
  highest = if is_upright { 172.0 } else { 163.0 }
  hangs_down = chains[id].role is not :pelvis and heading.abs() < sideways
  for index, offshoot in fanned {
    upward = slot(lowest, highest, index, fanned.size)
    angle = if hangs_down { up - upward } else { upward }
    if chains[offshoot].side is :left {
      @aim_pair(offshoot, angle, (highest - lowest) / F64(fanned.size))
    } else {
      @headings[offshoot] = if (index + at) % 2 == 0 { angle } else { -angle }
    }
  }
}

// The offshoot that carries on along an upright chain's line, if that's free at this joint.
fn offshoot_in_line(chains: [Chain], id: ChainId, at: Size, group: [ChainId]) -> ChainId? {
  is_tip = at == chains[id].joints.size - 1
  wanted: List<Role> = match chains[id].role {
    :spine if at == 0 => [:pelvis, :tail]
    :pelvis if is_tip => [:tail]
    :head | :tail | :feature | :extra if is_tip => [:feature, :extra]
    else => []
  }

  for role in wanted {
    found = group.first_where(other => chains[other].role == role and chains[other].side is :middle)
    if found is some(straight) { return straight }
  }

  none
}
