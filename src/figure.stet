// Draws one skeleton as a creature, in a panel of a fixed size.
import markup
import vectors { vec2 }
import ./anatomy { Anatomy, Chain, ChainId, Role, Stretch }
import ./notes { Note, Subject }
import ./paint { Paint, pixels }
import ./pose { Point }
import ./skeleton { Joint, Skeleton }
import ./tags { Board, Tag }

pub const width = 660.0
pub const height = 700.0

const margin = 70.0
const largest_unit = 72.0

// `paints` has an item for each joint.
pub data Figure { subject: Subject, title: Text, body: Anatomy, paints: List<Paint> }

// A joint as it's drawn, with the far end of its bone.
data Mark { name: Text, at: Point, bone_from: Point? }

// `unit` is the size in pixels of the pose's unit of length.
data Fitted { points: List<Point>, unit: F64 }

pub fn Figure.svg(self, notes: [Note]) -> Html {
  fitted = fit(pose.spread(@body))
  radius = (fitted.unit * 0.075).clamp(1.2, 4.5)
  var bones = List<Html>(), joints = List<Html>(), board = Board(vec2(width, height))
  for joint, mark in marks(@body.skeleton, fitted.points) {
    size = if is_detail(@body.chain_at(joint).role) { radius * 0.62 } else { radius }
    if mark.bone_from is some(from) { bones.push(bone(from, mark.at, @paints[joint], size)) }
    board.cover_line(mark.bone_from else mark.at, mark.at)
    joints.push(dot(mark, @paints[joint], size))
  }

  flesh = @body.chains.flat_map(chain => @flesh(chain, fitted))
  var placed = List<Html>()
  callouts = notes.flat_map(note => @callouts(note, note.parts(@subject), fitted.points))
  for tag in callouts + @labels(fitted.points) { placed.push(board.place(tag)) }

  """
    <g opacity="0.17" stroke-linecap="round">\n{flesh}</g>
    <g stroke-linecap="round">\n{bones}</g>
    <g>\n{joints}</g>
    <g>\n{placed}</g>\n
    """
}

spec fn Figure.points_at(self, targets: [Point], stretch: Stretch, points: [Point]) -> Bool {
  @body.chains.get(stretch.chain) is some(chain) and any at, joint in chain.joints {
    stretch.from <= at < stretch.to
      and joint < points.size
      and any target in targets { identical(target, points[joint]) }
  }
}

// Each large part gets a badge of its own, while the fingers of one hand share theirs.
fn Figure.callouts(self, note: Note, parts: [Stretch], points: [Point]) -> List<Tag> {
  // A badge with the note's code points at a joint in each of its parts.
  claim every stretch in parts {
    any tag in result {
      tag.is_callout and tag.text == note.code and @points_at(tag.targets, stretch, points)
    }
  }

  clusters = parts.group_by(stretch => @cluster_of(stretch.chain)).values()
  clusters.map(cluster => Tag {
    text: note.code,
    color: note.kind.color,
    targets: cluster.map(stretch => points[@target_of(stretch)]),
    is_callout: true,
  })
}

fn Figure.cluster_of(self, id: ChainId) -> (Bool, ChainId) {
  (@body.owner(id) is none, @body.owner(id) else id)
}

fn Figure.target_of(self, stretch: Stretch) -> Joint {
  joints = @body.joints_in(stretch)
  joints[
    if is_detail(@body.chains[stretch.chain].role) { joints.size - 1 } else { joints.size / 2 }
  ]
}

// Names each large part, with its first and last joints.
fn Figure.labels(self, points: [Point]) -> List<Tag> {
  @body.chains.filter(chain => not is_detail(chain.role)).map(chain => Tag {
    text: "{chain.role.name} {@body.span(chain.joints)}",
    color: @paints[chain.first()].color,
    targets: [points[chain.middle()]],
    is_callout: false,
  })
}

fn marks(skeleton: Skeleton, points: [Point]) -> List<Mark> {
  // Every joint is drawn once, and its bone starts where its parent is drawn.
  claim result.size == skeleton.names.size
  claim every joint, mark in result {
    mark.name == skeleton.names[joint] and match skeleton.parents[joint] {
      some(parent) => mark.bone_from is some(from) and identical(from, result[parent].at)
      none => mark.bone_from is none
    }
  }

  List.filled_by(skeleton.names.size, joint => {
    bone_from = skeleton.parents[joint].map(parent => points[parent])
    Mark { name: skeleton.names[joint], at: points[joint], bone_from }
  })
}

// Scales a pose to fill the panel, and centers it.
fn fit(points: [Point]) -> Fitted {
  var low = points[0], high = points[0]
  for point in points {
    low = low.min(point)
    high = high.max(point)
  }

  extent = high - low + vec2(0.6, 0.6)
  unit = min(min((width - margin) / extent.x, (height - margin) / extent.y), largest_unit)
  center = low.mix(high, 0.5)
  Fitted {
    points: points.map(point => (point - center).scale(unit) + vec2(width, height).scale(0.5)),
    unit,
  }
}

fn is_detail(role: Role) -> Bool { role is :toe | :finger | :feature | :extra }

fn bone(from: Point, to: Point, look: Paint, size: F64) -> Html {
  """
    <line class="bone" x1="{pixels(from.x)}" y1="{pixels(from.y)}" x2="{pixels(to.x)}" y2="{pixels(to.y)}" stroke="{look.color}" stroke-width="{pixels(size * 0.75)}" stroke-dasharray="{look.dashes(size)}"/>\n
    """
}

fn dot(mark: Mark, look: Paint, size: F64) -> Html {
  """
    <circle class="joint" cx="{pixels(mark.at.x)}" cy="{pixels(mark.at.y)}" r="{pixels(size)}" fill="{look.fill()}" stroke="{look.color}" stroke-width="{pixels(size * 0.35)}"><title>{mark.name}</title></circle>\n
    """
}

// How thick the flesh is at each end of a chain, in the pose's units.
table girth(role: Role) -> (F64, F64) {
  :base              => (0.0, 0.0)
  :spine             => (1.35, 1.65)
  :pelvis            => (1.35, 1.2)
  :girdle            => (0.6, 0.6)
  :head              => (0.55, 0.55)
  :tail              => (0.8, 0.12)
  :leg               => (0.8, 0.36)
  :arm               => (0.66, 0.34)
  :toe or :finger    => (0.2, 0.16)
  :feature or :extra => (0.24, 0.18)
}

const skull_girth = 1.45

// A pale outline around the bones, which is what makes them look like a creature.
fn Figure.flesh(self, chain: Chain, fitted: Fitted) -> List<Html> {
  var pieces = List<Html>()
  if chain.role is :base { return pieces }

  (start, end) = girth(chain.role)
  for at, joint in chain.joints {
    is_hips = chain.role is :spine and at == 0
    from = if is_hips { joint } else { @body.skeleton.parents[joint] else joint }
    thickness = start + (end - start) * F64(at) / F64(max(chain.joints.size - 1, 1))
    pieces.push(
      capsule(fitted.points[from], fitted.points[joint], thickness * fitted.unit, @paints[joint])
    )
  }

  if chain.role is :head {
    skull = fitted.points[chain.last()]
    pieces.push(capsule(skull, skull, skull_girth * fitted.unit, @paints[chain.last()]))
  }

  pieces
}

fn capsule(from: Point, to: Point, thickness: F64, look: Paint) -> Html {
  """
    <path d="M{pixels(from.x)} {pixels(from.y)}L{pixels(to.x)} {pixels(to.y)}" stroke="{look.color}" stroke-width="{pixels(thickness)}"/>\n
    """
}
