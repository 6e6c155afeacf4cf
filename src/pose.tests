import ./bodies { hand, person, trunk }
import ./comparison { Comparison }
import ./models { outline }
import ./readings { compared }
import ./rigs { Growth, Growths, grown, joint_named, rig, wished, with_copies, with_limbs }

fn bone(tree: Skeleton, points: [Point], joint: Joint) -> Point {
  points[joint] - points[tree.parents[joint] else joint]
}

// Whether one branch is the other's reflection, judged from the points alone.
fn looks_mirrored(tree: Skeleton, points: [Point], a: Joint, b: Joint) -> Bool {
  (bone(tree, points, a).times(vec2(-1.0, 1.0)) - bone(tree, points, b)).length() < 1e-9
    and tree.children[a].size == tree.children[b].size
    and tree.children[a].all(child => {
      tree.children[b].any(other => looks_mirrored(tree, points, child, other))
    })
}

fn crosses(a: Point, b: Point, c: Point, d: Point) -> Bool {
  (b - a).cross(c - a) * (b - a).cross(d - a) < -1e-9
    and (d - c).cross(a - c) * (d - c).cross(b - c) < -1e-9
}

test "a person stands upright and symmetrical" {
  tree = rig("{person()}, tail 5 hips1")
  points = spread(Anatomy(tree))
  heights = ["neck3", "spine3", "hips1", "lLeg4"].map(name => points[joint_named(tree, name)].y)
  expect heights.is_sorted()
  for point in points {
    expect points.any(other => (other - point.times(vec2(-1.0, 1.0))).length() < 1e-9)
  }
}

test "an arm with a sword isn't posed like the other, even at the elbow" {
  tree = rig("{person()}, sword 1 rArm4")
  points = spread(Anatomy(tree))
  expect points[joint_named(tree, "lArm3")].y - points[joint_named(tree, "rArm3")].y > 0.5
}

test "no bones cross in an ordinary creature" {
  tree = rig(
    each(
      "{person()}, lEye 1 neck3, rEye 1 neck3, jaw 2 neck3, sword 1 rArm4",
      "{person()}, tail 9 hips1, lWing 6 spine3, rWing 6 spine3",
      "body 1, head 2 body1, a 4 body1, b 4 body1, c 4 body1, d 4 body1, e 4 body1, f 4 body1",
      "s 4, head 2 s4, a 3 s1, b 3 s1, c 3 s2, d 3 s2, e 3 s3, f 3 s3, g 3 s4, h 3 s4",
    )
  )

  points = spread(Anatomy(tree))
  for a in 1..tree.size() {
    for b in 1..a {
      from_a = points[a] - bone(tree, points, a)
      expect not crosses(from_a, points[a], points[b] - bone(tree, points, b), points[b])
    }
  }
}

test "no joint hides another, and only matching branches are mirrored" (steps: Growths) {
  expect_clear_pose(grown(steps))
}

test "a slanted chain doesn't carry on into the right of a pair" {
  expect_clear_pose(grown([:two_runs(0, 4), :two_runs(7, 1), :two_runs(12, 2)]))
}

test "a single offshoot doesn't mirror the slanted chain that it leaves" {
  expect_clear_pose(grown([
    :run(0, 5),
    :copy_branch(2),
    :run(6, 1),
    :two_runs(13, 3),
    :two_runs(10, 3),
    :copy_branch(1),
    :two_runs(3, 3),
    :two_runs(8, 3),
  ]))
}

test "a fan that points straight up or down isn't mirrored" {
  first: List<Growth> = [:two_runs(0, 2), :two_runs(0, 3), :two_runs(12, 4), :two_runs(3, 3)]
  second: List<Growth> = [:two_runs(5, 1), :two_runs(30, 1), :copy_branch(22), :copy_branch(3)]
  expect_clear_pose(grown(first + second + [:run(19, 4), :two_runs(27, 1)]))
}

test "a single offshoot of a slanted chain doesn't hide one of a pair" {
  first: List<Growth> = [:two_runs(0, 1), :two_runs(13, 3), :two_runs(7, 1), :two_runs(1, 3)]
  second: List<Growth> = [:copy_branch(24), :two_runs(7, 1), :two_runs(0, 3), :two_runs(11, 3)]
  expect_clear_pose(grown(first + second))
}

test "only matching branches are mirrored, whatever the pairings make a pair of" (
  steps: Growths,
  chest: u8?,
  wishes: List<(u8, u8?)>,
) {
  tree = chest.map(at => with_limbs(grown(steps), at)) else grown(steps)
  performer = rig("{trunk}, lArm 5 spine3, rArm 5 spine3, tail 2 hips1")
  expect_clear_body(
    Comparison(tree, performer, wished(tree, performer, wishes.first_items(8))).character
  )
}

test "two unlike branches that are paired with the legs aren't mirrored" {
  tree = rig(
    "hips 1, leg 6 hips1, peg 2 hips1, spine 3 hips1, neck 3 spine3, lArm 4 spine3, rArm 4 spine3"
  )
  expect_clear_body(compared(tree, rig(person()), "peg1 lLeg1, leg1 rLeg1").character)
}

fn expect_clear_pose(tree: Skeleton) { expect_clear_body(Anatomy(tree)) }

fn expect_clear_body(body: Anatomy) {
  tree = body.skeleton
  points = spread(body)
  for a in 0..tree.size() {
    for b in 0..a {
      expect (points[a] - points[b]).length() > 1e-6

      // Even the first bones of two branches face each other only if the branches match.
      faces = (bone(tree, points, a).times(vec2(-1.0, 1.0)) - bone(tree, points, b)).length() < 1e-9
      if tree.parents[a] == tree.parents[b] and faces {
        expect outline(tree, a) == outline(tree, b)
      }
    }
  }

  for chain in body.chains {
    if chain.pair is some(pair) {
      expect looks_mirrored(tree, points, pair.left, pair.right) == pair.is_mirrored
    }
  }
}

test "a lone arm that's paired with the performer's right arm is drawn on the right" {
  tree = rig("{trunk}, arm 4 spine3, {hand("l", "arm4")}")
  performer = rig(person())
  body = compared(tree, performer, "arm1 rArm1").character
  expect spread(body)[joint_named(tree, "arm4")].x > 0.0
}

test "any limb is drawn on the side of the driver that it's paired with, and mirrors no unlike one" (
  steps: Growths,
  arms_at: List<u8>,
  choice: u8,
  is_right: Bool,
) {
  var tree = grown(steps.first_items(6))
  arm = rig("arm 3, {hand("a", "arm3")}")
  for at in arms_at.first_items(3) { tree = with_copies(tree, arm, at, 1) }

  limbs = Anatomy(tree).chains.filter(chain => chain.role is :arm | :leg)
  if limbs.is_empty() { return }

  joint = limbs[Int(choice) % limbs.size].first()
  performer = rig(person())
  pairs = "j{joint} {if is_right { "rArm1" } else { "lArm1" }}"
  body = compared(tree, performer, pairs).character
  if body.chain_at(joint).role is :arm | :leg {
    expect (bone(tree, spread(body), joint).x > 0.0) == is_right
  }

  expect_clear_body(body)
}
