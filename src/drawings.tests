// Reads the joints and bones back out of a finished SVG, for the other tests.
import ./skeleton { Skeleton }

pub data Dot { name: Text, place: Text, color: Text, is_hollow: Bool }
pub data Bone { from: Text, to: Text, is_dashed: Bool }
pub data Badge { code: Text, targets: List<Text> }
pub data Drawing { dots: List<Dot> = [], bones: List<Bone> = [], badges: List<Badge> = [] }

fn between(line: Str, before: Str, after: Str) -> Text {
  (line.cut_text(before).1 else panic("the element has {before}")).cut_text(after).0
}

fn attribute(line: Str, name: Str) -> Text { between(line, " {name}=\"", "\"") }

// Returns a drawing for each figure.
pub fn read_back(svg: Str) -> List<Drawing> {
  var drawings = List<Drawing>()
  for line in svg.lines() {
    if line.contains("class=\"figure\"") { drawings.push(Drawing {}) }
    if line.contains("class=\"joint\"") {
      drawings[drawings.size - 1].dots.push(Dot {
        name: between(line, "<title>", "</title>"),
        place: "{attribute(line, "cx")} {attribute(line, "cy")}",
        color: attribute(line, "stroke"),
        is_hollow: attribute(line, "fill") != attribute(line, "stroke"),
      })
    }

    if line.contains("class=\"bone\"") {
      drawings[drawings.size - 1].bones.push(Bone {
        from: "{attribute(line, "x1")} {attribute(line, "y1")}",
        to: "{attribute(line, "x2")} {attribute(line, "y2")}",
        is_dashed: attribute(line, "stroke-dasharray") != "none",
      })
    }

    // The badges beside the notes have no lines to a figure.
    if line.contains("class=\"callout\"") and line.contains("<path d='") {
      leaders = between(line, "<path d='M", "'").split('M')
      drawings[drawings.size - 1].badges.push(Badge {
        code: between(line.cut_text("class=\"callout\"").1 else "", ">", "<"),
        targets: leaders.map(leader => leader.cut('L').1 else panic("a line has an end")),
      })
    }
  }

  drawings
}

pub fn Drawing.dot(self, name: Str) -> Dot {
  @dots.first_where(dot => dot.name == name) else panic("{name} is drawn")
}

pub fn Drawing.expect_whole(self, tree: Skeleton) {
  expect @dots.map(dot => dot.name).sorted() == tree.names.sorted()
  expect @bones.size == tree.size() - 1
  for joint, name in tree.names {
    parent = tree.parents[joint] else continue
    from = @dot(tree.names[parent]).place
    to = @dot(name).place
    expect @bones.any(bone => bone.from == from and bone.to == to)
  }
}

// What a line of SVG says, with a space for each tag.
pub fn without_tags(line: Str) -> Text {
  line.split('<').map(piece => piece.cut('>').1 else piece).join(" ").replace("&#39;", "'")
}
