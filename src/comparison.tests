// The table, the notes and the picture of a character beside its performer. Rule 6 is here.
import ./bodies { monkey, trunk }
import ./casts { LookalikeCast }
import ./drawings { read_back, without_tags }
import ./notes { Subject }
import ./readings { compared, driver_span, link_of, report }
import ./rigs { Growths, grown, joint_named, rig, wished, with_limbs }

test "the report has every chain, and a note for each tie and undriven part" {
  bird = rig("body 1, a 3 body1, b 3 body1, spur 1 a1, barb 1 b1, beak 2 body1, tail 6 body1")
  both = compared(bird, rig("{trunk}, l 4 spine3, r 4 spine3"))
  expect report(both) == """
    17 joints: 9 driven, 8 undriven. 16 uncertain.

    Part     Character     Driven by  Performer      Match                Notes
    spine    body1         spine      hips1..spine3  best guess
    leg      a1..a3        leg        lLeg1..lLeg4   uncertain            ?1
      extra  spur1         -          -              undriven, uncertain  x2 (as its leg is)
    leg      b1..b3        leg        rLeg1..rLeg4   uncertain            ?1
      extra  barb1         -          -              undriven, uncertain  x2 (as its leg is)
    tail     tail1..tail6  -          -              undriven, uncertain  ?2 x1
    head     beak1..beak2  head       neck1..neck3   uncertain            ?2
    -        -             arm        l1..l4         unused
    -        -             arm        r1..r4         unused

    ?1  Too close to call: a1 and b1 could go with lLeg1 and rLeg1 in more than one way.
    ?2  In the character, beak1 and tail1 could each lead to the head.
    x1  Undriven tail: tail1.
    x2  Undriven extra: spur1 and barb1.\n
    """
}

test "both figures are whole, and every joint shows its driver's color and its doubt" (
  ours: Growths,
  theirs: Growths,
) {
  both = compared(grown(ours), grown(theirs))
  [character, performer] = read_back(both.sheet("", "").svg()) else panic("there are two figures")
  character.expect_whole(both.character.skeleton)
  performer.expect_whole(both.performer.skeleton)
  for joint, link in both.matching.links {
    dot = character.dots[joint]
    expect dot.is_hollow == (link.driver is none)
    for other, shown in performer.dots {
      expect (shown.color == dot.color and not shown.is_hollow)
        == (link.driver == both.performer.chain_of[other])
    }

    // The root comes first, and has no bone.
    if joint > 0 {
      expect character.bones[joint - 1].is_dashed == link.basis.is_uncertain
    }
  }
}

test "every undriven joint is called out, on its own chain or one that it hangs from" (
  ours: Growths,
  theirs: Growths,
) {
  both = compared(grown(ours), grown(theirs))
  callouts = both.notes().items.filter(note => note.kind is :undriven)
  called = callouts.flat_map(note => note.in_character).map(stretch => stretch.chain)
  for joint, link in both.matching.links {
    var id = both.character.chain_of[joint]
    if link.driver is not none {
      expect not called.has(id)
      continue
    }

    while not called.has(id) {
      id = both.character.owner(id) else panic("it isn't called out")
    }
  }
}

test "each note has a badge in the picture, with a line to each of its chains" (
  cast: LookalikeCast,
) {
  both = cast.comparison(0)
  made = both.sheet("", "")
  for index, drawing in read_back(made.svg()) {
    subject = Subject.all[index]
    body = if subject is :character { both.character } else { both.performer }
    for note in made.notes {
      targets =
        drawing.badges.filter(badge => badge.code == note.code).flat_map(badge => badge.targets)
      expect targets.size == note.parts(subject).size
      for stretch in note.parts(subject) {
        expect body.joints_in(stretch).any(joint => targets.has(drawing.dots[joint].place))
      }
    }
  }
}

test "the table has each joint in just one row, with its driver and how sure that is" (
  cast: LookalikeCast,
) {
  both = cast.comparison(0)
  tree = both.character.skeleton
  var seen = List<Text>()
  for row in both.sheet("", "").rows.filter(row => row.cells[1] != "-") {
    (first, last) = row.cells[1].cut_text("..")
    var joint = joint_named(tree, last else first)
    loop {
      name = tree.names[joint]
      seen.push(name)
      expect row.cells[3] == driver_span(both, name)
      expect row.cells[4].contains("uncertain") == link_of(both, name).basis.is_uncertain
      if name == first { break }
      joint = tree.parents[joint] else panic("a span runs down one path")
    }
  }

  expect seen.sorted() == tree.names.sorted()
}

test "the text and the picture both print every row and every note" (cast: LookalikeCast) {
  made = cast.comparison(0).sheet("", "")
  lines = made.text().lines().map(line => line.words().list().join(" "))
  drawn = made.svg().lines().map(line => without_tags(line).words().list().join(" "))
  for row in made.rows {
    words = row.cells.join(" ").words().list().join(" ")
    expect lines.has(words) and drawn.has(words)
  }

  // A long note is wrapped in the picture.
  page = drawn.join(" ")
  for note in made.notes {
    expect lines.has("{note.code} {note.text}") and page.contains("{note.code} {note.text}")
  }
}

test "every uncertain row leads to a note that says why" (cast: LookalikeCast, seed: u8) {
  made = cast.comparison(seed).sheet("", "")
  uncertain = made.notes.filter(note => note.kind is :uncertain)
  for row in made.rows.filter(row => row.cells[4].contains("uncertain")) {
    expect not uncertain.is_empty()
    if row.cells[5].contains("rests on a guess") {
      expect uncertain.any(note => note.text.starts_with("In the"))
    } else if not row.cells[5].contains("(as its") {
      expect uncertain.any(note => row.cells[5].words().has(note.code))
    }
  }
}

test "a callout on a divided chain names its undriven joints, and is only on their row" {
  made = compared(monkey(), monkey(), "tail1 tail1\ntail6 -").sheet("", "")
  expect made.notes.last()?.text == "Undriven tail: tail6..tail7."
  expect made.rows.filter(row => row.cells[5] == "x1").map(row => row.cells[1]) == ["tail6..tail7"]
}

test "a callout on an arm doesn't speak for a finger that's driven" {
  made = compared(monkey(), monkey(), "lArm1 -\nlThumb1 lThumb1").sheet("", "")
  expect made.notes.last()?.text == "Undriven arm: lArm1, with some of what hangs from there."
}

// The joints that a note such as "Undriven arm: a, b..c and d, with what hangs from there." names.
fn named_in(note: Note, tree: Skeleton) -> List<Joint> {
  names = (note.text.cut_text(": ").1 else panic("it names something")).cut_text(", with").0
  names
    .replace(" and ", " ")
    .replace(",", "")
    .replace(".", " ")
    .words()
    .map(name => { joint_named(tree, name) })
}

test "whatever a callout names or points at is undriven, and it misses no undriven joint" (
  ours: Growths,
  chest: u8,
  wishes: List<(u8, u8?)>,
) {
  tree = with_limbs(grown(ours.first_items(4)), chest)
  both = Comparison(tree, monkey(), wished(tree, monkey(), wishes))
  made = both.sheet("", "")
  drawing = read_back(made.svg())[0]
  callouts = made.notes.filter(note => note.kind is :undriven)
  for note in callouts {
    expect named_in(note, tree).all(joint => both.is_undriven(joint))
    for badge in drawing.badges.filter(badge => badge.code == note.code) {
      expect badge.targets.all(at => drawing.dots.any(dot => dot.place == at and dot.is_hollow))
    }

    for row in made.rows.filter(row => row.cells[5].words().has(note.code)) {
      expect row.cells[4].starts_with("undriven")
    }

    if note.text.ends_with("with what hangs from there.") {
      var below = named_in(note, tree)
      while below.pop() is some(joint) {
        expect both.is_undriven(joint)
        below.extend(tree.children[joint])
      }
    }
  }

  named = callouts.flat_map(note => named_in(note, tree))
  for joint, parent in tree.parents {
    if both.is_undriven(joint) and not named.has(joint) {
      expect parent is some(above) and both.is_undriven(above)
    }
  }
}
