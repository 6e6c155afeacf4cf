// Rule 5: names and the order of the lines never decide a match that's shown as certain.
import ./bodies { monkey, person }
import ./casts { BorrowingCast, LookalikeCast }
import ./comparison { Comparison }
import ./drawings { read_back }
import ./joint_map { csv }
import ./readings { compared, driver_span, drivers_in, guessed, link_of, report }
import ./rigs {
  Growth, Growths, grown, joint_named, numbered, pairings_text, renamed, rig, shuffled, wished,
  with_limbs,
}
import ./skeleton { Skeleton }

fn loose(runs: Str) -> Text {
  body = Anatomy(rig(runs))
  is_loose = loose_chains(body)
  chains = body.reading_order().filter(id => is_loose[id])
  chains.map(id => body.span(body.chains[id].joints)).join(" ")
}

// A root with three of these branches. A * stands for a, b or c.
fn three_of(runs: Str) -> Text {
  "root 1, {["a", "b", "c"].map(name => runs.replace("*", name)).join(", ")}"
}

test "pairs, and lookalikes that are cut alike, aren't loose" {
  expect loose(person()) == ""
  expect loose(three_of("* 4 root1")) == ""
  expect loose(three_of("* 4 root1, *Big 1 *4, *Little 1 *4")) == ""
}

test "if the middle lookalike is cut another way, that chain is loose in all of them" {
  expect loose(three_of("* 3 root1, *X 1 *1, *Y 1 *1")) == "a1..a3 b1..b3 c1 c2..c3"
}

test "a chain that runs on into one of some lookalikes is loose" {
  expect loose(three_of("* 1 root1, *X 3 *1, *Y 3 *1")) == "root1..c1 a1 b1"
}

// A root with a branch for each of these names, all alike, and in this order.
fn lookalikes(names: Str) -> Skeleton {
  branches = names.words().map(name => "*1 root\n*2 *1\n*3 *2\n*4 *1\n*5 *1\n".replace("*", name))
  skeleton.parse("root -\n{branches.join("")}")
}

fn stump() -> Skeleton { skeleton.parse("hips -\nchest hips") }

test "a pairing is uncertain if the order of the lines decides what's in its driver" {
  (order, driver) = each(("a b c", "a1..a3"), ("b c a", "a2..a3"))
  made = compared(stump(), lookalikes(order), "chest a3").sheet("", "")
  expect made.summary == "2 joints: 2 driven, 0 undriven. 2 uncertain."
  expect made.rows[0].cells[3..5] == [driver, "your pairing, uncertain"]
  note = made.notes.last() else panic("there's a note")
  expect made.rows[0].cells[5] == note.code
  expect note.text
    == "In the performer, another order of the lines could change where {driver} begins or ends, so your pairing could mean other joints."
}

test "a pairing in a lookalike is certain if its driver is the same in any order" {
  made = compared(stump(), lookalikes(each("a b c", "b c a")), "chest a4").sheet("", "")
  expect made.rows[0].cells[3..] == ["a4", "your pairing", ""]
}

test "in the character's lookalikes, only the joint that a pairing names is certain" {
  (order, covered) = each(("a b c", "a1..a2"), ("b c a", "a2"))
  made = compared(lookalikes(order), stump(), "a3 -").sheet("", "")
  rows = made.rows.filter(row => row.cells[4].contains("as you asked"))
  expect rows.map(row => "{row.cells[1]}: {row.cells[4]}")
    == ["{covered}: undriven, as you asked, uncertain", "a3: undriven, as you asked"]
  expect made.notes.any(note => {
    note.text.starts_with("In the character, another order")
      and rows[0].cells[5].contains(note.code)
  })
}

test "a lookalike that a pairing puts on one side is certain along its whole chain" {
  made = compared(lookalikes(each("a b c", "b c a")), monkey(), "a3 lLeg1").sheet("", "")
  expect made.rows.any(row => row.cells[1..5] == ["a1..a3", "leg", "lLeg1..lLeg4", "your pairing"])
}

test "pairing two matching heads leaves the other pairings certain" {
  heads = "neck 3 spine3, lEye 1 neck3, rEye 1 neck3, twin 3 spine3, lOrb 1 twin3, rOrb 1 twin3"
  giant = rig(person().replace("neck 3 spine3", heads))
  both = compared(giant, monkey(), "neck1 neck1\ntwin1 neck1\nlEye1 neck1\nlArm1 lArm1")
  expect link_of(both, "lArm4").basis is :given and link_of(both, "hips1").basis is :best
}

test "the fingers along a loose chain don't take one driver twice" {
  branch = "* 6 root1, *X 1 *1, *Y 1 *1, *Thumb 2 *5, *Ring 2 *6, *Pinky 2 *6"
  ours = rig("root 1, {["a", "b", "c"].map(name => branch.replace("*", name)).join(", ")}")
  both = compared(ours, monkey(), "a6 lArm1\nb6 rArm1\nc6 lLeg1")
  expect link_of(both, "a5").basis is :loosely_given and link_of(both, "a6").basis is :given
  drivers = ["aThumb1", "aRing1", "aPinky1"].filter_map(name => link_of(both, name).driver)
  expect Set.of(drivers).size == 3
}

test "if three lookalikes are all paired as legs, each is driven, and the rest is in doubt" {
  tripod = rig("{person()}, third 4 hips1")
  both = compared(tripod, monkey(), "lLeg1 lLeg1\nrLeg1 rLeg1\nthird1 lLeg1")
  expect both.matching.links.count(link => link.basis is :given) == 12
  expect both.matching.links.all(link => link.basis is not :best)
  expect report(both).contains("one has to go in the middle")
}

fn expect_order_is_ignored(
  character: Skeleton,
  performer: Skeleton,
  wishes: [(u8, u8?)],
  seed: u8,
) {
  pairs = pairings_text(wished(character, performer, wishes))
  both = compared(character, performer, pairs)
  read_back(both.sheet("", "").svg())[0].expect_whole(character)
  again = compared(shuffled(character, seed), shuffled(performer, seed), pairs)
  expect_same_where_certain(both, again)
}

fn expect_same_where_certain(one: Comparison, other: Comparison) {
  for name in one.character.skeleton.names {
    if not link_of(one, name).basis.is_uncertain or not link_of(other, name).basis.is_uncertain {
      expect driver_span(one, name) == driver_span(other, name)
    }
  }
}

test "with any pairings, the figure is whole, and the order of the lines decides nothing certain" (
  ours: Growths,
  theirs: Growths,
  wishes: List<(u8, u8?)>,
  seed: u8,
) {
  expect_order_is_ignored(grown(ours), grown(theirs), wishes.first_items(4), seed)
}

test "the order of the lines decides nothing certain between bodies with hands" (
  ours: Growths,
  theirs: Growths,
  chests: (u8, u8),
  wishes: List<(u8, u8?)>,
  seed: u8,
) {
  character = with_limbs(grown(ours.first_items(6)), chests.0)
  performer = with_limbs(grown(theirs.first_items(6)), chests.1)
  expect_order_is_ignored(character, performer, wishes.first_items(4), seed)
}

test "pairing one of the performer's lookalikes leaves the roles of the others open" {
  performer = grown([:two_runs(0, 2), :copy_branch(178)])
  expect_order_is_ignored(grown([:two_runs(0, 2)]), performer, [(1, 45), (0, 155)], 0)
}

test "drivers from two different pairs don't make a left and a right" {
  first: List<Growth> = [:two_runs(0, 1), :two_runs(1, 1), :two_runs(0, 1), :two_runs(0, 1)]
  performer = grown(first + [:two_runs(1, 2), :run(0, 2)])
  expect_order_is_ignored(
    grown([:run(0, 1), :run(0, 1), :run(1, 1)]),
    performer,
    [(1, 9), (2, 4)],
    0,
  )
}

test "what hangs from a paired lookalike is still in doubt" {
  first: List<Growth> = [:two_runs(0, 2), :run(3, 3), :run(0, 2), :run(0, 4), :copy_branch(10)]
  second: List<Growth> = [:run(46, 1), :run(10, 3), :copy_branch(10), :copy_branch(3)]
  character = grown(first + second + [:two_runs(1, 3)])
  expect_order_is_ignored(character, grown([:two_runs(0, 2), :two_runs(1, 1)]), [(10, none)], 3)
}

test "two matching branches that are both paired ahead are lookalikes" {
  character = grown([:run(0, 3), :copy_branch(1), :run(1, 1), :copy_branch(1), :run(0, 1)])
  performer = grown([:run(0, 3), :run(0, 3), :two_runs(1, 1)])
  expect_order_is_ignored(character, performer, [(8, 1), (1, 0)], 1)
}

test "a lookalike with a pairing deep inside isn't chosen for the middle" {
  first: List<Growth> = [:run(0, 3), :run(2, 2), :run(5, 5), :copy_branch(5), :two_runs(1, 3)]
  character = grown(first + [:copy_branch(25), :copy_branch(18), :copy_branch(23)])
  performer = grown([:two_runs(0, 2), :two_runs(1, 1)])
  expect_order_is_ignored(character, performer, [(20, 0), (5, 0)], 16)
}

test "a lopsided pair is as long whichever side is the left" {
  character = grown([:run(0, 3), :run(0, 3), :run(3, 2), :run(1, 3), :run(0, 1), :run(3, 2)])
  first: List<Growth> = [:run(0, 4), :run(0, 1), :copy_branch(1), :copy_branch(1)]
  performer = grown(first + [:run(2, 4), :copy_branch(2)])
  expect_order_is_ignored(character, performer, [(4, 2), (12, 21)], 0)
}

// Each case is the character's parents, the performer's, and the pairings.
test "the order of the lines decides nothing certain among lookalikes that are all paired" {
  (ours, theirs, pairs) = each(
    // The two pairings are at different depths in the runs.
    ("0 1 2 3 2 2 0 7 8 9 8 8 0 13 14 15 14 14 2", "", "j3 j0, j13 j0, j8 j0, j5 j0"),
    // A pelvis could run on into either of two, which are paired differently.
    (
      "0 1 0 3 3 5 3 7 4 9 4 11 0 13 14 15 14 17 14 14 13 21 22 21 24 21 21 13 28 29 28 31 28 28",
      "0 1 0 3 4 5 6",
      "j5 -, j26 j1, j21 j6, j28 j1",
    ),
    // Only one of three could be joined with a branch of another shape.
    (
      "0 1 2 0 4 5 1 7 4 4 4",
      "0 1 0 3 0 5 0 7 3 9 7",
      "j11 j1, j9 j8, j6 j11, j2 j2, j4 -, j3 j1, j10 j5",
    ),
    // Either of two could lead to the head, and only one of them looks like a skull.
    (
      "0 1 0 3 0 5 2 7 8 7 7 7 12 7 14 2 16 17 16 16 16 21 16 23",
      "",
      "j10 j0, j13 -, j22 j0, j16 j0, j7 j0",
    ),
    // Either of two could, and only one of them looks like a mount for wings.
    (
      "0 1 1 2 0 5 0 7 4 9 9 9 9 11 11 12 12 4 18 18 18 18 20 20 21 21 4 27 27 27 27 29 29 30 30",
      "",
      "j10 j0, j9 j0, j18 j0",
    ),
    // Either of two could be the head, and one of them is paired with the spine.
    (
      "0 1 2 0 4 5 0 7 8 9 10 7 12 13 14 7 16 17 18 19 17 21 22 7 24 25 26 27 25 29 30 7 32 33 34 35 33 37 38",
      "0 1 2 0 4 5 0 7 8 8 10 11 8 13 14",
      "j16 j9, j24 j7",
    ),
    // Whichever of three goes in the middle, just one of them would make a head.
    (
      "0 1 2 0 4 5 0 7 8 1 10 11 12 10 14 15 1 17 18 19 17 21 22 1 24 25 26 24 28 29",
      "0 1 2 0 4 5 0 7 8 8 10 11 8 13 14",
      "j16 j1, j23 j0, j30 j1, j29 j0",
    ),
    // A strand's pairing frees the spine to run on into either of two, and just one is paired.
    (
      "0 1 2 3 4 2 6 7 0 9 10 11 12 10 14 15 0 17 18 19 20 18 22 23 0 25 26 27 28 26 30 31",
      "0 1 2 0 4 5 0 7 8 8 10 11 8 13 14",
      "j4 j10, j17 j0, j23 j9, j10 -",
    ),
    // What hangs from the one that a pelvis runs on into gets the tail.
    (
      "0 0 1 3 4 5 6 5 8 5 10 5 12 2 0 8 16 8 18 1 20 21 22 23 22 25 22 27 22 29 25 31 25 33 14 35 36 35 38 37 40 41 37 43 44 38 38 40 14 49 50 49 52 51 54 55 51 57 58 52 52 54",
      "0 1 0 3 1 5 5 5 1 9 9 9 5",
      "j3 j2, j35 j1, j49 j5",
    ),
  )

  orders = List.filled_by(12, seed => {
    compared(
      shuffled(numbered(ours), u8(seed)),
      shuffled(numbered(theirs), u8(seed)),
      pairs.replace(", ", "\n"),
    )
  })

  for other in orders { expect_same_where_certain(orders[0], other) }
}

test "the order of the lines decides nothing certain, with pairings inside lookalikes" (
  cast: LookalikeCast,
  seed: u8,
) {
  both = cast.comparison(seed)
  for step in u8(1)..=3 {
    expect_same_where_certain(both, cast.comparison(seed +% step))
  }
}

fn expect_same_guesses_when_shuffled(ours: [Growth], theirs: [Growth], seed: u8) {
  character = Anatomy(grown(ours))
  performer = Anatomy(grown(theirs))
  other_character = Anatomy(shuffled(character.skeleton, seed))
  other_performer = Anatomy(shuffled(performer.skeleton, seed +% 1))
  found = guessed(character, performer)
  again = guessed(other_character, other_performer)
  for name in character.skeleton.names {
    before = drivers_in(found, character, performer, name)
    if not before.ends_with("?") {
      expect drivers_in(again, other_character, other_performer, name) == before
    }
  }
}

test "the order of the lines never decides a certain match" (
  ours: Growths,
  theirs: Growths,
  seed: u8,
  is_self: Bool,
) {
  expect_same_guesses_when_shuffled(ours, if is_self { ours } else { theirs }, seed)
}

test "which side of a lopsided pair comes first doesn't make it arms or legs" {
  first: List<Growth> = [:two_runs(0, 2), :two_runs(7, 4), :run(5, 3), :run(2, 3)]
  ours = first + [:two_runs(8, 2), :two_runs(0, 3), :two_runs(8, 2)]
  expect_same_guesses_when_shuffled(ours, [:run(0, 5), :copy_branch(3), :run(0, 3), :run(7, 2)], 0)
}

fn sorted_rows(both: Comparison) -> List<List<Text>> {
  rows: List<List<Text>> = csv(both).lines().map(line => line.split(',').map(word => "{word}"))
  rows.sorted()
}

test "the order of the lines never decides the driver on a line that isn't uncertain" (
  cast: BorrowingCast,
  seed: u8,
) {
  lines = sorted_rows(cast.comparison(seed))
  for step in u8(1)..=3 {
    again = sorted_rows(cast.comparison(seed +% step))
    for at, line in lines {
      if line[2] != "uncertain" or again[at][2] != "uncertain" {
        expect line[..2] == again[at][..2]
      }
    }
  }
}

test "names decide nothing at all" (
  ours: Growths,
  theirs: Growths,
  wishes: List<(u8, u8?)>,
  seed: u8,
) {
  (character, performer) = (grown(ours), grown(theirs))
  given = wished(character, performer, wishes.first_items(4))
  expect Comparison(renamed(character, seed), renamed(performer, seed +% 1), given).matching.links
    == Comparison(character, performer, given).matching.links
}

// Each line of the map without its names: the position of the driver in its list, and the match.
fn nameless_map(both: Comparison) -> List<(Joint?, Text)> {
  csv(both).lines()[1..].map(line => {
    cells = line.split(',').list()
    driver: Joint? = if cells[1] == "-" {
      none
    } else {
      joint_named(both.performer.skeleton, cells[1])
    }

    (driver, "{cells[2]}")
  })
}

test "names decide nothing in the map" (cast: BorrowingCast, seed: u8) {
  both = cast.comparison(0)
  (ours, theirs) =
    (renamed(both.character.skeleton, seed), renamed(both.performer.skeleton, seed +% 1))
  expect nameless_map(Comparison(ours, theirs, both.pairings)) == nameless_map(both)
}
