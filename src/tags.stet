// Puts labels and callouts beside a figure, where they don't cover it or each other.
import markup
import math { tau }
import unicode
import vectors { vec2 }
import ./paint { paper, pixels }
import ./pose { Point }

// A callout is a filled badge with a line to each of its targets. A label is plain text.
pub data Tag { text: Text, color: Text, targets: List<Point>, is_callout: Bool }

// Remembers which small squares of a panel have something in them.
pub type Board { size: Point, taken: Set<(Int, Int)> = Set() }

const square = 6.0
const distances = [6.0, 14.0, 24.0, 38.0, 56.0, 80.0]
const directions = 16

pub fn Board.new(size: Point) -> Board { Board { size } }

fn square_of(length: F64) -> Int {
  (length / square).floor().to_int() else panic("it's on the panel")
}

pub fn Board.cover_line(edit self, from: Point, to: Point) {
  steps = 2 * square_of((to - from).length()) + 2
  for step in 0..=steps {
    point = from.mix(to, F64(step) / F64(steps))
    @taken.add((square_of(point.x), square_of(point.y)))
  }
}

pub fn Board.place(edit self, tag: Tag) -> Html {
  claim if tag.is_callout { badge called }

  letters = F64(unicode.display_width(tag.text))
  half = if tag.is_callout {
    vec2(letters * 3.7 + 5.0, 8.5)
  } else {
    vec2(letters * 3.5 + 2.0, 7.0)
  }

  var sum = vec2(0.0, 0.0)
  for target in tag.targets { sum = sum + target }
  anchor = sum.scale(1.0 / F64(tag.targets.size))
  room = @find_room(anchor, half)

  // On a crowded panel a label can go, since the table repeats it. A callout is always shown.
  if room is none and not tag.is_callout { return "" }

  center = room else anchor
  for cell in squares_under(center, half) { @taken.add(cell) }
  if tag.is_callout { badge(tag, center, half) } else { label(tag, center, half) }
}

// Tries the nearest places first, beginning with the one that faces away from the figure.
fn Board.find_room(self, anchor: Point, half: Point) -> Point? {
  away = anchor - @size.scale(0.5)
  outward = if away.x.abs() < 1.0 { 0.0 } else { away.y.atan2(away.x) }
  for distance in distances {
    for attempt in 0..directions {
      turns = if attempt % 2 == 0 { attempt / 2 } else { -(attempt + 1) / 2 }
      angle = outward + tau * F64(turns) / F64(directions)
      center = anchor + vec2(angle.cos(), angle.sin()).times(half + vec2(distance, distance))
      if @is_free(center, half) { return center }
    }
  }

  none
}

fn Board.is_free(self, center: Point, half: Point) -> Bool {
  half.x <= center.x <= @size.x - half.x
    and half.y <= center.y <= @size.y - half.y
    and not squares_under(center, half + vec2(2.0, 1.0)).any(cell => @taken.has(cell))
}

fn squares_under(center: Point, half: Point) -> List<(Int, Int)> {
  var cells = List<(Int, Int)>()
  for x in square_of(center.x - half.x)..=square_of(center.x + half.x) {
    for y in square_of(center.y - half.y)..=square_of(center.y + half.y) { cells.push((x, y)) }
  }

  cells
}

// Thin lines from the edge of a tag to its targets.
fn leaders(tag: Tag, center: Point, half: Point) -> Html {
  path = tag.targets.map(target => {
    edge = target.max(center - half).min(center + half)
    "M{pixels(edge.x)} {pixels(edge.y)}L{pixels(target.x)} {pixels(target.y)}"
  })

  "<path d='{path.join("")}' stroke='{tag.color}' stroke-width='0.7' opacity='0.6'/>"
}

fn label(tag: Tag, center: Point, half: Point) -> Html {
  """
    {leaders(tag, center, half)}<text x="{pixels(center.x)}" y="{pixels(center.y + 4.0)}" text-anchor="middle" font-size="11.5" fill="{tag.color}">{tag.text}</text>\n
    """
}

fn badge(tag: Tag, center: Point, half: Point) -> Html {
  "{leaders(tag, center, half)}{pill(tag.text, tag.color, center, half)}\n"
}

pub fn pill(text: Str, color: Str, center: Point, half: Point) -> Html {
  corner = center - half
  """
    <rect x="{pixels(corner.x)}" y="{pixels(corner.y)}" width="{pixels(half.x * 2.0)}" height="{pixels(half.y * 2.0)}" rx="{pixels(half.y)}" fill="{color}"/><text class="callout" x="{pixels(center.x)}" y="{pixels(center.y + 4.0)}" text-anchor="middle" font-size="12" font-weight="bold" fill="{paper}">{text}</text>
    """
}

test "a tag keeps off the bones, and only a label is dropped for want of room" {
  var board = Board(vec2(200.0, 200.0))
  board.cover_line(vec2(100.0, 0.0), vec2(100.0, 200.0))
  center = board.find_room(vec2(100.0, 100.0), vec2(20.0, 7.0)) else panic("there's room")
  expect (center.x - 100.0).abs() > 20.0

  var tiny = Board(vec2(4.0, 4.0))
  tag = Tag { text: "?1", color: "red", targets: [vec2(2.0, 2.0)], is_callout: false }
  expect tiny.place(tag).text() == ""
  expect tiny.place(Tag { ..tag, is_callout: true }).text().contains(">?1<")
}
