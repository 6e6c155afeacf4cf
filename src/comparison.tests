import ./bodies { monkey, person, trunk, with_hands }
import ./casts { LookalikeCast }
import ./drawings { read_back, without_tags }
import ./hints { Hints }
import ./models { outline }
import ./readings { chain_named, compared, driver_span, link_of, report }
import ./rigs { Growths, grown, joint_named, numbered, rig, wished, with_limbs }

fn side_and_role(both: Comparison, name: Str) -> Text {
  chain = chain_named(both.character, name)
  "{chain.side.name} {chain.role.name}"
}

test "the report has every chain, and a note for each tie and undriven part" {
  bird = rig("body 1, a 3 body1, b 3 body1, spur 1 a1, barb 1 b1, beak 2 body1, tail 6 body1")
  both = compared(bird, rig("{trunk}, l 4 spine3, r 4 spine3"))
  expect report(both) == """
    17 joints: 9 driven, 8 undriven. 16 uncertain.

    Part     Character     Driven by  Performer      Match                Notes
    spine    body1         spine      hips1..spine3  best guess
    leg      a1..a3        leg        lLeg1..lLeg4   uncertain            ?1
      extra  spur1         -          -              undriven, uncertain  x2 (as its leg is)
    leg      b1..b3        leg        rLeg1..rLeg4   uncertain            ?1
      extra  barb1         -          -              undriven, uncertain  x2 (as its leg is)
    tail     tail1..tail6  -          -              undriven, uncertain  ?2 x1
    head     beak1..beak2  head       neck1..neck3   uncertain            ?2
    -        -             arm        l1..l4         unused
    -        -             arm        r1..r4         unused

    ?1  Too close to call: a1 and b1 could go with lLeg1 and rLeg1 in more than one way.
    ?2  In the character, beak1 and tail1 could each lead to the head.
    x1  Undriven tail: tail1.
    x2  Undriven extra: spur1 and barb1.\n
    """
}

test "both figures are whole, and every joint shows its driver's color and its doubt" (
  ours: Growths,
  theirs: Growths,
) {
  both = compared(grown(ours), grown(theirs))
  [character, performer] = read_back(both.sheet("", "").svg()) else panic("there are two figures")
  character.expect_whole(both.character.skeleton)
  performer.expect_whole(both.performer.skeleton)
  for joint, link in both.matching.links {
    dot = character.dots[joint]
    expect dot.is_hollow == (link.driver is none)
    for other, shown in performer.dots {
      expect (shown.color == dot.color and not shown.is_hollow)
        == (link.driver == both.performer.chain_of[other])
    }

    // The root comes first, and has no bone.
    if joint > 0 {
      expect character.bones[joint - 1].is_dashed == link.basis.is_uncertain
    }
  }
}

test "every undriven joint is called out, on its own chain or one that it hangs from" (
  ours: Growths,
  theirs: Growths,
) {
  both = compared(grown(ours), grown(theirs))
  callouts = both.notes().items.filter(note => note.kind is :undriven)
  called = callouts.flat_map(note => note.parts[0]).map(stretch => stretch.chain)
  for joint, link in both.matching.links {
    var id = both.character.chain_of[joint]
    if link.driver is not none {
      expect not called.has(id)
      continue
    }

    while not called.has(id) {
      id = both.character.owner(id) else panic("it isn't called out")
    }
  }
}

test "each note has a badge in the picture, with a line to each of its chains" (
  cast: LookalikeCast,
) {
  both = cast.comparison(0)
  made = both.sheet("", "")
  for index, drawing in read_back(made.svg()) {
    body = if index == 0 { both.character } else { both.performer }
    for note in made.notes {
      targets =
        drawing.badges.filter(badge => badge.code == note.code).flat_map(badge => badge.targets)
      expect targets.size == note.parts[index].size
      for stretch in note.parts[index] {
        expect body.joints_in(stretch).any(joint => targets.has(drawing.dots[joint].place))
      }
    }
  }
}

test "a paired limb is drawn on its driver's side" {
  both = compared(monkey(), monkey(), "lLeg2 rLeg1\nlThumb3 rThumb1")
  expect side_and_role(both, "lLeg1") == "right leg" and side_and_role(both, "rLeg1") == "left leg"
  expect side_and_role(both, "lArm1") == "right arm"
}

test "a pairing says which of three lookalikes is the tail" {
  both = compared(rig("{person()}, third 4 hips1"), monkey(), "lLeg4 tail1")
  expect side_and_role(both, "lLeg1") == "middle tail"
    and side_and_role(both, "third1") == "right leg"
  expect both.character.doubts.is_empty()
}

test "a pairing says which branch is the neck" {
  both = compared(rig("{person()}, cape 5 spine3"), monkey(), "cape5 neck3")
  expect side_and_role(both, "cape1") == "middle head"
    and side_and_role(both, "neck1") == "middle extra"
  expect both.character.doubts.is_empty()
}

test "pairings make legs of branches that aren't alike, but don't mirror them" {
  pegged = rig(with_hands("hips 1, leg 6 hips1, peg 2 hips1, spine 3 hips1, neck 3 spine3"))
  expect side_and_role(compared(pegged, monkey()), "leg1") == "middle tail"
  both = compared(pegged, monkey(), "peg1 lLeg1\nleg1 rLeg1")
  expect side_and_role(both, "peg1") == "left leg" and side_and_role(both, "leg1") == "right leg"
  expect both.character.chains.all(
    chain => chain.role is not :leg or chain.pair?.is_mirrored == false
  )
  expect not report(both).contains("look like a pair")
}

test "a doubt keeps its note while a guess rests on it, though its own chains are all paired" {
  made = compared(numbered("0 0 0"), monkey(), "j1 neck1\nj3 neck1").sheet("", "")
  expect made.rows[3].cells[4..] == ["undriven, uncertain", "x1 (rests on a guess in the notes)"]
  expect made.notes[0].text == "In the character, j1 and j3 could each lead to the head."
}

test "once nothing rests on a doubt, its note goes" {
  caped = rig("{person()}, cape 3 spine3")
  expect not report(compared(caped, monkey(), "neck1 neck1\ncape1 -")).contains("In the")
}

test "the table has each joint in just one row, with its driver and how sure that is" (
  cast: LookalikeCast,
) {
  both = cast.comparison(0)
  tree = both.character.skeleton
  var seen = List<Text>()
  for row in both.sheet("", "").rows.filter(row => row.cells[1] != "-") {
    (first, last) = row.cells[1].cut_text("..")
    var joint = joint_named(tree, last else first)
    loop {
      name = tree.names[joint]
      seen.push(name)
      expect row.cells[3] == driver_span(both, name)
      expect row.cells[4].contains("uncertain") == link_of(both, name).basis.is_uncertain
      if name == first { break }
      joint = tree.parents[joint] else panic("a span runs down one path")
    }
  }

  expect seen.sorted() == tree.names.sorted()
}

test "the text and the picture both print every row and every note" (cast: LookalikeCast) {
  made = cast.comparison(0).sheet("", "")
  lines = made.text().lines().map(line => line.words().list().join(" "))
  drawn = made.svg().lines().map(line => without_tags(line).words().list().join(" "))
  for row in made.rows {
    words = row.cells.join(" ").words().list().join(" ")
    expect lines.has(words) and drawn.has(words)
  }

  // A long note is wrapped in the picture.
  page = drawn.join(" ")
  for note in made.notes {
    expect lines.has("{note.code} {note.text}") and page.contains("{note.code} {note.text}")
  }
}

test "every uncertain row leads to a note that says why" (cast: LookalikeCast, seed: u8) {
  made = cast.comparison(seed).sheet("", "")
  uncertain = made.notes.filter(note => note.kind is :uncertain)
  for row in made.rows.filter(row => row.cells[4].contains("uncertain")) {
    expect not uncertain.is_empty()
    if row.cells[5].contains("rests on a guess") {
      expect uncertain.any(note => note.text.starts_with("In the"))
    } else if not row.cells[5].contains("(as its") {
      expect uncertain.any(note => row.cells[5].words().has(note.code))
    }
  }
}

test "a leg with a holster isn't certainly the tail, if the tail suits the other leg no better" {
  cowboy = rig("{person()}, holster 1 lLeg1, tail 5 hips1")
  both = compared(cowboy, monkey())
  expect link_of(both, "lLeg1").basis is :uncertain
  expect report(both).contains("lLeg1, rLeg1 and tail1 could pair up in more than one")

  settled = compared(cowboy, monkey(), each("lLeg1 lLeg1\nrLeg1 rLeg1", "tail1 tail1"))
  expect side_and_role(settled, "tail1") == "middle tail"
  expect not report(settled).contains("could pair up")
}

test "a callout on a divided chain names its undriven joints, and is only on their row" {
  made = compared(monkey(), monkey(), "tail1 tail1\ntail6 -").sheet("", "")
  expect made.notes.last()?.text == "Undriven tail: tail6..tail7."
  expect made.rows.filter(row => row.cells[5] == "x1").map(row => row.cells[1]) == ["tail6..tail7"]
}

test "a callout on an arm doesn't speak for a finger that's driven" {
  made = compared(monkey(), monkey(), "lArm1 -\nlThumb1 lThumb1").sheet("", "")
  expect made.notes.last()?.text == "Undriven arm: lArm1, with some of what hangs from there."
}

// The joints that a note such as "Undriven arm: a, b..c and d, with what hangs from there." names.
fn named_in(note: Note, tree: Skeleton) -> List<Joint> {
  names = (note.text.cut_text(": ").1 else panic("it names something")).cut_text(", with").0
  names
    .replace(" and ", " ")
    .replace(",", "")
    .replace(".", " ")
    .words()
    .map(name => { joint_named(tree, name) })
}

test "whatever a callout names or points at is undriven, and it misses no undriven joint" (
  ours: Growths,
  chest: u8,
  wishes: List<(u8, u8?)>,
) {
  tree = with_limbs(grown(ours.first_items(4)), chest)
  both = Comparison(tree, monkey(), wished(tree, monkey(), wishes))
  made = both.sheet("", "")
  drawing = read_back(made.svg())[0]
  callouts = made.notes.filter(note => note.kind is :undriven)
  for note in callouts {
    expect named_in(note, tree).all(joint => both.is_undriven(joint))
    for badge in drawing.badges.filter(badge => badge.code == note.code) {
      expect badge.targets.all(at => drawing.dots.any(dot => dot.place == at and dot.is_hollow))
    }

    for row in made.rows.filter(row => row.cells[5].words().has(note.code)) {
      expect row.cells[4].starts_with("undriven")
    }

    if note.text.ends_with("with what hangs from there.") {
      var below = named_in(note, tree)
      while below.pop() is some(joint) {
        expect both.is_undriven(joint)
        below.extend(tree.children[joint])
      }
    }
  }

  named = callouts.flat_map(note => named_in(note, tree))
  for joint, parent in tree.parents {
    if both.is_undriven(joint) and not named.has(joint) {
      expect parent is some(above) and both.is_undriven(above)
    }
  }
}

test "a head isn't certainly undriven if the performer may be upside down" {
  upper = "hips 1, spine 3 hips1, neck 3 spine3, lArm 4 spine3, rArm 4 spine3"
  performer = rig("{upper}, pelvis 1 hips1, lLeg 7 pelvis1, rLeg 7 pelvis1")
  both = compared(monkey(), performer)
  expect report(both).contains("spine1 and pelvis1 could each lead to the head")
  expect link_of(both, "neck1") == Link { driver: none, basis: :uncertain }
}

// The body as it would be read if each rival in a close call for its head had won. If the rivals
// match, the order of the lines chooses, and the tests of order cover that.
fn other_readings(body: Anatomy) -> List<Anatomy> {
  tree = body.skeleton
  calls = body.doubts.filter(doubt => {
    doubt.kind is :way_to_head and Set.of(doubt.joints.map(joint => outline(tree, joint))).size > 1
  })

  calls.flat_map(doubt => doubt.joints).map(rival => {
    var given = List<Hint?>.filled(tree.size(), none)
    given[rival] = :head
    Anatomy.with_hints(tree, Hints(tree, given, Set()))
  })
}

test "what's certainly undriven has no driver, whichever way a close call for a head goes" (
  ours: Growths?,
  theirs: Growths?,
) {
  both = compared(
    ours.map(steps => grown(steps)) else monkey(),
    theirs.map(steps => grown(steps)) else monkey(),
  )

  unpaired = pairings.unpaired(both.character.skeleton)
  others = other_readings(both.character)
      .map(body => matching.match_up(body, both.performer, unpaired))
    + other_readings(both.performer).map(body => matching.match_up(both.character, body, unpaired))
  for other in others {
    for joint, link in both.matching.links {
      if link == (Link { driver: none, basis: :best }) { expect other.links[joint].driver is none }
    }
  }
}

test "a close call for the head leaves the parts that it can't reach certain" {
  caped = rig("{person()}, cape 5 spine3, pack 1 spine3, tail 7 hips1")
  both = compared(caped, rig("{person()}, cape 6 spine3"))
  expect link_of(both, each("pack1", "tail1")) == Link { driver: none, basis: :best }
}
