import ./bodies { monkey, person, trunk, with_hands }
import ./casts { LookalikeCast }
import ./drawings { read_back, without_tags }
import ./hints { Hints }
import ./models { outline }
import ./readings { chain_named, compared, driver_span, link_of, report }
import ./rigs {
  Growth, Growths, grown, joint_named, numbered, pairings_text, renamed, rig, shuffled, wished,
  with_limbs,
}

fn side_and_role(both: Comparison, name: Str) -> Text {
  chain = chain_named(both.character, name)
  "{chain.side.name} {chain.role.name}"
}

test "the report has every chain, and a note for each tie and undriven part" {
  bird = rig("body 1, a 3 body1, b 3 body1, spur 1 a1, barb 1 b1, beak 2 body1, tail 6 body1")
  both = compared(bird, rig("{trunk}, l 4 spine3, r 4 spine3"))
  expect report(both) == """
    17 joints: 9 driven, 8 undriven. 16 uncertain.

    Part     Character     Driven by  Performer      Match                Notes
    spine    body1         spine      hips1..spine3  best guess
    leg      a1..a3        leg        lLeg1..lLeg4   uncertain            ?1
      extra  spur1         -          -              undriven, uncertain  x2 (as its leg is)
    leg      b1..b3        leg        rLeg1..rLeg4   uncertain            ?1
      extra  barb1         -          -              undriven, uncertain  x2 (as its leg is)
    tail     tail1..tail6  -          -              undriven, uncertain  ?2 x1
    head     beak1..beak2  head       neck1..neck3   uncertain            ?2
    -        -             arm        l1..l4         unused
    -        -             arm        r1..r4         unused

    ?1  Too close to call: a1 and b1 could go with lLeg1 and rLeg1 in more than one way.
    ?2  In the character, beak1 and tail1 could each lead to the head.
    x1  Undriven tail: tail1.
    x2  Undriven extra: spur1 and barb1.\n
    """
}

test "both figures are whole, and every joint shows its driver's color and its doubt" (
  ours: Growths,
  theirs: Growths,
) {
  both = compared(grown(ours), grown(theirs))
  [character, performer] = read_back(both.sheet("", "").svg()) else panic("there are two figures")
  character.expect_whole(both.character.skeleton)
  performer.expect_whole(both.performer.skeleton)
  for joint, link in both.matching.links {
    dot = character.dots[joint]
    expect dot.is_hollow == (link.driver is none)
    for other, shown in performer.dots {
      expect (shown.color == dot.color and not shown.is_hollow)
        == (link.driver == both.performer.chain_of[other])
    }

    // The root comes first, and has no bone.
    if joint > 0 {
      expect character.bones[joint - 1].is_dashed == link.basis.is_uncertain
    }
  }
}

test "every undriven joint is called out, on its own chain or one that it hangs from" (
  ours: Growths,
  theirs: Growths,
) {
  both = compared(grown(ours), grown(theirs))
  callouts = both.notes().items.filter(note => note.kind is :undriven)
  called = callouts.flat_map(note => note.parts[0]).map(stretch => stretch.chain)
  for joint, link in both.matching.links {
    var id = both.character.chain_of[joint]
    if link.driver is not none {
      expect not called.has(id)
      continue
    }

    while not called.has(id) {
      id = both.character.owner(id) else panic("it isn't called out")
    }
  }
}

test "each note has a badge in the picture, with a line to each of its chains" (
  cast: LookalikeCast,
) {
  both = cast.comparison(0)
  made = both.sheet("", "")
  for index, drawing in read_back(made.svg()) {
    body = if index == 0 { both.character } else { both.performer }
    for note in made.notes {
      targets =
        drawing.badges.filter(badge => badge.code == note.code).flat_map(badge => badge.targets)
      expect targets.size == note.parts[index].size
      for stretch in note.parts[index] {
        expect body.joints_in(stretch).any(joint => targets.has(drawing.dots[joint].place))
      }
    }
  }
}

test "a paired limb is drawn on its driver's side" {
  both = compared(monkey(), monkey(), "lLeg2 rLeg1\nlThumb3 rThumb1")
  expect side_and_role(both, "lLeg1") == "right leg" and side_and_role(both, "rLeg1") == "left leg"
  expect side_and_role(both, "lArm1") == "right arm"
}

test "a pairing says which of three lookalikes is the tail" {
  both = compared(rig("{person()}, third 4 hips1"), monkey(), "lLeg4 tail1")
  expect side_and_role(both, "lLeg1") == "middle tail"
    and side_and_role(both, "third1") == "right leg"
  expect both.character.doubts.is_empty()
}

test "a pairing says which branch is the neck" {
  both = compared(rig("{person()}, cape 5 spine3"), monkey(), "cape5 neck3")
  expect side_and_role(both, "cape1") == "middle head"
    and side_and_role(both, "neck1") == "middle extra"
  expect both.character.doubts.is_empty()
}

test "pairings make legs of branches that aren't alike, but don't mirror them" {
  pegged = rig(with_hands("hips 1, leg 6 hips1, peg 2 hips1, spine 3 hips1, neck 3 spine3"))
  expect side_and_role(compared(pegged, monkey()), "leg1") == "middle tail"
  both = compared(pegged, monkey(), "peg1 lLeg1\nleg1 rLeg1")
  expect side_and_role(both, "peg1") == "left leg" and side_and_role(both, "leg1") == "right leg"
  expect both.character.chains.all(
    chain => chain.role is not :leg or chain.pair?.is_mirrored == false
  )
  expect not report(both).contains("look like a pair")
}

test "with any pairings, the figure is whole, and the order of the lines decides nothing certain" (
  ours: Growths,
  theirs: Growths,
  wishes: List<(u8, u8?)>,
  seed: u8,
) {
  expect_order_is_ignored(grown(ours), grown(theirs), wishes.first_items(4), seed)
}

test "the order of the lines decides nothing certain between bodies with hands" (
  ours: Growths,
  theirs: Growths,
  chests: (u8, u8),
  wishes: List<(u8, u8?)>,
  seed: u8,
) {
  character = with_limbs(grown(ours.first_items(6)), chests.0)
  performer = with_limbs(grown(theirs.first_items(6)), chests.1)
  expect_order_is_ignored(character, performer, wishes.first_items(4), seed)
}

test "pairing one of the performer's lookalikes leaves the roles of the others open" {
  performer = grown([:two_runs(0, 2), :copy_branch(178)])
  expect_order_is_ignored(grown([:two_runs(0, 2)]), performer, [(1, 45), (0, 155)], 0)
}

test "drivers from two different pairs don't make a left and a right" {
  first: List<Growth> = [:two_runs(0, 1), :two_runs(1, 1), :two_runs(0, 1), :two_runs(0, 1)]
  performer = grown(first + [:two_runs(1, 2), :run(0, 2)])
  expect_order_is_ignored(
    grown([:run(0, 1), :run(0, 1), :run(1, 1)]),
    performer,
    [(1, 9), (2, 4)],
    0,
  )
}

test "what hangs from a paired lookalike is still in doubt" {
  first: List<Growth> = [:two_runs(0, 2), :run(3, 3), :run(0, 2), :run(0, 4), :copy_branch(10)]
  second: List<Growth> = [:run(46, 1), :run(10, 3), :copy_branch(10), :copy_branch(3)]
  character = grown(first + second + [:two_runs(1, 3)])
  expect_order_is_ignored(character, grown([:two_runs(0, 2), :two_runs(1, 1)]), [(10, none)], 3)
}

test "two matching branches that are both paired ahead are lookalikes" {
  character = grown([:run(0, 3), :copy_branch(1), :run(1, 1), :copy_branch(1), :run(0, 1)])
  performer = grown([:run(0, 3), :run(0, 3), :two_runs(1, 1)])
  expect_order_is_ignored(character, performer, [(8, 1), (1, 0)], 1)
}

test "a lookalike with a pairing deep inside isn't chosen for the middle" {
  first: List<Growth> = [:run(0, 3), :run(2, 2), :run(5, 5), :copy_branch(5), :two_runs(1, 3)]
  character = grown(first + [:copy_branch(25), :copy_branch(18), :copy_branch(23)])
  performer = grown([:two_runs(0, 2), :two_runs(1, 1)])
  expect_order_is_ignored(character, performer, [(20, 0), (5, 0)], 16)
}

test "a lopsided pair is as long whichever side is the left" {
  character = grown([:run(0, 3), :run(0, 3), :run(3, 2), :run(1, 3), :run(0, 1), :run(3, 2)])
  first: List<Growth> = [:run(0, 4), :run(0, 1), :copy_branch(1), :copy_branch(1)]
  performer = grown(first + [:run(2, 4), :copy_branch(2)])
  expect_order_is_ignored(character, performer, [(4, 2), (12, 21)], 0)
}

test "if three lookalikes are all paired as legs, each is driven, and the rest is in doubt" {
  tripod = rig("{person()}, third 4 hips1")
  both = compared(tripod, monkey(), "lLeg1 lLeg1\nrLeg1 rLeg1\nthird1 lLeg1")
  expect both.matching.links.count(link => link.basis is :given) == 12
  expect both.matching.links.all(link => link.basis is not :best)
  expect report(both).contains("one has to go in the middle")
}

// A root with a branch for each of these names, all alike, and in this order.
fn lookalikes(names: Str) -> Skeleton {
  branches = names.words().map(name => "*1 root\n*2 *1\n*3 *2\n*4 *1\n*5 *1\n".replace("*", name))
  skeleton.parse("root -\n{branches.join("")}")
}

fn stump() -> Skeleton { skeleton.parse("hips -\nchest hips") }

test "a pairing is uncertain if the order of the lines decides what's in its driver" {
  (order, driver) = each(("a b c", "a1..a3"), ("b c a", "a2..a3"))
  made = compared(stump(), lookalikes(order), "chest a3").sheet("", "")
  expect made.summary == "2 joints: 2 driven, 0 undriven. 2 uncertain."
  expect made.rows[0].cells[3..5] == [driver, "your pairing, uncertain"]
  note = made.notes.last() else panic("there's a note")
  expect made.rows[0].cells[5] == note.code
  expect note.text
    == "In the performer, another order of the lines could change where {driver} begins or ends, so your pairing could mean other joints."
}

test "a pairing in a lookalike is certain if its driver is the same in any order" {
  made = compared(stump(), lookalikes(each("a b c", "b c a")), "chest a4").sheet("", "")
  expect made.rows[0].cells[3..] == ["a4", "your pairing", ""]
}

test "in the character's lookalikes, only the joint that a pairing names is certain" {
  (order, covered) = each(("a b c", "a1..a2"), ("b c a", "a2"))
  made = compared(lookalikes(order), stump(), "a3 -").sheet("", "")
  rows = made.rows.filter(row => row.cells[4].contains("as you asked"))
  expect rows.map(row => "{row.cells[1]}: {row.cells[4]}")
    == ["{covered}: undriven, as you asked, uncertain", "a3: undriven, as you asked"]
  expect made.notes.any(note => {
    note.text.starts_with("In the character, another order")
      and rows[0].cells[5].contains(note.code)
  })
}

test "a lookalike that a pairing puts on one side is certain along its whole chain" {
  made = compared(lookalikes(each("a b c", "b c a")), monkey(), "a3 lLeg1").sheet("", "")
  expect made.rows.any(row => row.cells[1..5] == ["a1..a3", "leg", "lLeg1..lLeg4", "your pairing"])
}

test "pairing two matching heads leaves the other pairings certain" {
  heads = "neck 3 spine3, lEye 1 neck3, rEye 1 neck3, twin 3 spine3, lOrb 1 twin3, rOrb 1 twin3"
  giant = rig(person().replace("neck 3 spine3", heads))
  both = compared(giant, monkey(), "neck1 neck1\ntwin1 neck1\nlEye1 neck1\nlArm1 lArm1")
  expect link_of(both, "lArm4").basis is :given and link_of(both, "hips1").basis is :best
}

test "the fingers along a loose chain don't take one driver twice" {
  branch = "* 6 root1, *X 1 *1, *Y 1 *1, *Thumb 2 *5, *Ring 2 *6, *Pinky 2 *6"
  ours = rig("root 1, {["a", "b", "c"].map(name => branch.replace("*", name)).join(", ")}")
  both = compared(ours, monkey(), "a6 lArm1\nb6 rArm1\nc6 lLeg1")
  expect link_of(both, "a5").basis is :loosely_given and link_of(both, "a6").basis is :given
  drivers = ["aThumb1", "aRing1", "aPinky1"].filter_map(name => link_of(both, name).driver)
  expect Set.of(drivers).size == 3
}

// Each case is the character's parents, the performer's, and the pairings.
test "the order of the lines decides nothing certain among lookalikes that are all paired" {
  (ours, theirs, pairs) = each(
    // The two pairings are at different depths in the runs.
    ("0 1 2 3 2 2 0 7 8 9 8 8 0 13 14 15 14 14 2", "", "j3 j0, j13 j0, j8 j0, j5 j0"),
    // A pelvis could run on into either of two, which are paired differently.
    (
      "0 1 0 3 3 5 3 7 4 9 4 11 0 13 14 15 14 17 14 14 13 21 22 21 24 21 21 13 28 29 28 31 28 28",
      "0 1 0 3 4 5 6",
      "j5 -, j26 j1, j21 j6, j28 j1",
    ),
    // Only one of three could be joined with a branch of another shape.
    (
      "0 1 2 0 4 5 1 7 4 4 4",
      "0 1 0 3 0 5 0 7 3 9 7",
      "j11 j1, j9 j8, j6 j11, j2 j2, j4 -, j3 j1, j10 j5",
    ),
    // Either of two could lead to the head, and only one of them looks like a skull.
    (
      "0 1 0 3 0 5 2 7 8 7 7 7 12 7 14 2 16 17 16 16 16 21 16 23",
      "",
      "j10 j0, j13 -, j22 j0, j16 j0, j7 j0",
    ),
    // Either of two could, and only one of them looks like a mount for wings.
    (
      "0 1 1 2 0 5 0 7 4 9 9 9 9 11 11 12 12 4 18 18 18 18 20 20 21 21 4 27 27 27 27 29 29 30 30",
      "",
      "j10 j0, j9 j0, j18 j0",
    ),
    // Either of two could be the head, and one of them is paired with the spine.
    (
      "0 1 2 0 4 5 0 7 8 9 10 7 12 13 14 7 16 17 18 19 17 21 22 7 24 25 26 27 25 29 30 7 32 33 34 35 33 37 38",
      "0 1 2 0 4 5 0 7 8 8 10 11 8 13 14",
      "j16 j9, j24 j7",
    ),
    // Whichever of three goes in the middle, just one of them would make a head.
    (
      "0 1 2 0 4 5 0 7 8 1 10 11 12 10 14 15 1 17 18 19 17 21 22 1 24 25 26 24 28 29",
      "0 1 2 0 4 5 0 7 8 8 10 11 8 13 14",
      "j16 j1, j23 j0, j30 j1, j29 j0",
    ),
    // A strand's pairing frees the spine to run on into either of two, and just one is paired.
    (
      "0 1 2 3 4 2 6 7 0 9 10 11 12 10 14 15 0 17 18 19 20 18 22 23 0 25 26 27 28 26 30 31",
      "0 1 2 0 4 5 0 7 8 8 10 11 8 13 14",
      "j4 j10, j17 j0, j23 j9, j10 -",
    ),
    // What hangs from the one that a pelvis runs on into gets the tail.
    (
      "0 0 1 3 4 5 6 5 8 5 10 5 12 2 0 8 16 8 18 1 20 21 22 23 22 25 22 27 22 29 25 31 25 33 14 35 36 35 38 37 40 41 37 43 44 38 38 40 14 49 50 49 52 51 54 55 51 57 58 52 52 54",
      "0 1 0 3 1 5 5 5 1 9 9 9 5",
      "j3 j2, j35 j1, j49 j5",
    ),
  )

  orders = List.filled_by(12, seed => {
    compared(
      shuffled(numbered(ours), u8(seed)),
      shuffled(numbered(theirs), u8(seed)),
      pairs.replace(", ", "\n"),
    )
  })

  for other in orders { expect_same_where_certain(orders[0], other) }
}

test "the order of the lines decides nothing certain, with pairings inside lookalikes" (
  cast: LookalikeCast,
  seed: u8,
) {
  both = cast.comparison(seed)
  for step in u8(1)..=3 {
    expect_same_where_certain(both, cast.comparison(seed +% step))
  }
}

test "a doubt keeps its note while a guess rests on it, though its own chains are all paired" {
  made = compared(numbered("0 0 0"), monkey(), "j1 neck1\nj3 neck1").sheet("", "")
  expect made.rows[3].cells[4..] == ["undriven, uncertain", "x1 (rests on a guess in the notes)"]
  expect made.notes[0].text == "In the character, j1 and j3 could each lead to the head."
}

test "once nothing rests on a doubt, its note goes" {
  caped = rig("{person()}, cape 3 spine3")
  expect not report(compared(caped, monkey(), "neck1 neck1\ncape1 -")).contains("In the")
}

test "the table has each joint in just one row, with its driver and how sure that is" (
  cast: LookalikeCast,
) {
  both = cast.comparison(0)
  tree = both.character.skeleton
  var seen = List<Text>()
  for row in both.sheet("", "").rows.filter(row => row.cells[1] != "-") {
    (first, last) = row.cells[1].cut_text("..")
    var joint = joint_named(tree, last else first)
    loop {
      name = tree.names[joint]
      seen.push(name)
      expect row.cells[3] == driver_span(both, name)
      expect row.cells[4].contains("uncertain") == link_of(both, name).basis.is_uncertain
      if name == first { break }
      joint = tree.parents[joint] else panic("a span runs down one path")
    }
  }

  expect seen.sorted() == tree.names.sorted()
}

test "the text and the picture both print every row and every note" (cast: LookalikeCast) {
  made = cast.comparison(0).sheet("", "")
  lines = made.text().lines().map(line => line.words().list().join(" "))
  drawn = made.svg().lines().map(line => without_tags(line).words().list().join(" "))
  for row in made.rows {
    words = row.cells.join(" ").words().list().join(" ")
    expect lines.has(words) and drawn.has(words)
  }

  // A long note is wrapped in the picture.
  page = drawn.join(" ")
  for note in made.notes {
    expect lines.has("{note.code} {note.text}") and page.contains("{note.code} {note.text}")
  }
}

test "every uncertain row leads to a note that says why" (cast: LookalikeCast, seed: u8) {
  made = cast.comparison(seed).sheet("", "")
  uncertain = made.notes.filter(note => note.kind is :uncertain)
  for row in made.rows.filter(row => row.cells[4].contains("uncertain")) {
    expect not uncertain.is_empty()
    if row.cells[5].contains("rests on a guess") {
      expect uncertain.any(note => note.text.starts_with("In the"))
    } else if not row.cells[5].contains("(as its") {
      expect uncertain.any(note => row.cells[5].words().has(note.code))
    }
  }
}

test "names decide nothing at all" (
  ours: Growths,
  theirs: Growths,
  wishes: List<(u8, u8?)>,
  seed: u8,
) {
  (character, performer) = (grown(ours), grown(theirs))
  given = wished(character, performer, wishes.first_items(4))
  expect Comparison(renamed(character, seed), renamed(performer, seed +% 1), given).matching.links
    == Comparison(character, performer, given).matching.links
}

fn expect_order_is_ignored(
  character: Skeleton,
  performer: Skeleton,
  wishes: [(u8, u8?)],
  seed: u8,
) {
  pairs = pairings_text(wished(character, performer, wishes))
  both = compared(character, performer, pairs)
  read_back(both.sheet("", "").svg())[0].expect_whole(character)
  again = compared(shuffled(character, seed), shuffled(performer, seed), pairs)
  expect_same_where_certain(both, again)
}

fn expect_same_where_certain(one: Comparison, other: Comparison) {
  for name in one.character.skeleton.names {
    if not link_of(one, name).basis.is_uncertain or not link_of(other, name).basis.is_uncertain {
      expect driver_span(one, name) == driver_span(other, name)
    }
  }
}

test "a leg with a holster isn't certainly the tail, if the tail suits the other leg no better" {
  cowboy = rig("{person()}, holster 1 lLeg1, tail 5 hips1")
  both = compared(cowboy, monkey())
  expect link_of(both, "lLeg1").basis is :uncertain
  expect report(both).contains("lLeg1, rLeg1 and tail1 could pair up in more than one")

  settled = compared(cowboy, monkey(), each("lLeg1 lLeg1\nrLeg1 rLeg1", "tail1 tail1"))
  expect side_and_role(settled, "tail1") == "middle tail"
  expect not report(settled).contains("could pair up")
}

test "a callout on a divided chain names its undriven joints, and is only on their row" {
  made = compared(monkey(), monkey(), "tail1 tail1\ntail6 -").sheet("", "")
  expect made.notes.last()?.text == "Undriven tail: tail6..tail7."
  expect made.rows.filter(row => row.cells[5] == "x1").map(row => row.cells[1]) == ["tail6..tail7"]
}

test "a callout on an arm doesn't speak for a finger that's driven" {
  made = compared(monkey(), monkey(), "lArm1 -\nlThumb1 lThumb1").sheet("", "")
  expect made.notes.last()?.text == "Undriven arm: lArm1, with some of what hangs from there."
}

// The joints that a note such as "Undriven arm: a, b..c and d, with what hangs from there." names.
fn named_in(note: Note, tree: Skeleton) -> List<Joint> {
  names = (note.text.cut_text(": ").1 else panic("it names something")).cut_text(", with").0
  names
    .replace(" and ", " ")
    .replace(",", "")
    .replace(".", " ")
    .words()
    .map(name => { joint_named(tree, name) })
}

test "whatever a callout names or points at is undriven, and it misses no undriven joint" (
  ours: Growths,
  chest: u8,
  wishes: List<(u8, u8?)>,
) {
  tree = with_limbs(grown(ours.first_items(4)), chest)
  both = Comparison(tree, monkey(), wished(tree, monkey(), wishes))
  made = both.sheet("", "")
  drawing = read_back(made.svg())[0]
  callouts = made.notes.filter(note => note.kind is :undriven)
  for note in callouts {
    expect named_in(note, tree).all(joint => both.is_undriven(joint))
    for badge in drawing.badges.filter(badge => badge.code == note.code) {
      expect badge.targets.all(at => drawing.dots.any(dot => dot.place == at and dot.is_hollow))
    }

    for row in made.rows.filter(row => row.cells[5].words().has(note.code)) {
      expect row.cells[4].starts_with("undriven")
    }

    if note.text.ends_with("with what hangs from there.") {
      var below = named_in(note, tree)
      while below.pop() is some(joint) {
        expect both.is_undriven(joint)
        below.extend(tree.children[joint])
      }
    }
  }

  named = callouts.flat_map(note => named_in(note, tree))
  for joint, parent in tree.parents {
    if both.is_undriven(joint) and not named.has(joint) {
      expect parent is some(above) and both.is_undriven(above)
    }
  }
}

test "a head isn't certainly undriven if the performer may be upside down" {
  upper = "hips 1, spine 3 hips1, neck 3 spine3, lArm 4 spine3, rArm 4 spine3"
  performer = rig("{upper}, pelvis 1 hips1, lLeg 7 pelvis1, rLeg 7 pelvis1")
  both = compared(monkey(), performer)
  expect report(both).contains("spine1 and pelvis1 could each lead to the head")
  expect link_of(both, "neck1") == Link { driver: none, basis: :uncertain }
}

// The body as it would be read if each rival in a close call for its head had won. If the rivals
// match, the order of the lines chooses, and the tests of order cover that.
fn other_readings(body: Anatomy) -> List<Anatomy> {
  tree = body.skeleton
  calls = body.doubts.filter(doubt => {
    doubt.kind is :way_to_head and Set.of(doubt.joints.map(joint => outline(tree, joint))).size > 1
  })

  calls.flat_map(doubt => doubt.joints).map(rival => {
    var given = List<Hint?>.filled(tree.size(), none)
    given[rival] = :head
    Anatomy.with_hints(tree, Hints(tree, given, Set()))
  })
}

test "what's certainly undriven has no driver, whichever way a close call for a head goes" (
  ours: Growths?,
  theirs: Growths?,
) {
  both = compared(
    ours.map(steps => grown(steps)) else monkey(),
    theirs.map(steps => grown(steps)) else monkey(),
  )

  unpaired = pairings.unpaired(both.character.skeleton)
  others = other_readings(both.character)
      .map(body => matching.match_up(body, both.performer, unpaired))
    + other_readings(both.performer).map(body => matching.match_up(both.character, body, unpaired))
  for other in others {
    for joint, link in both.matching.links {
      if link == (Link { driver: none, basis: :best }) { expect other.links[joint].driver is none }
    }
  }
}

test "a close call for the head leaves the parts that it can't reach certain" {
  caped = rig("{person()}, cape 5 spine3, pack 1 spine3, tail 7 hips1")
  both = compared(caped, rig("{person()}, cape 6 spine3"))
  expect link_of(both, each("pack1", "tail1")) == Link { driver: none, basis: :best }
}
