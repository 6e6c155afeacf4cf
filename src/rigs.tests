// Builds skeletons, from short descriptions or from drawn steps, for the other tests.
import random
import ./lines { Line }
import ./pairings { Pairing }
import ./skeleton { Joint, Skeleton }

// Builds a skeleton from runs of joints. "hips 1, leg 2 hips1" has hips1, with leg1 and then leg2
// below it. `listed` has any other joints, as lines of a joint list.
pub fn rig(runs: Str, listed: Str = "") -> Skeleton {
  var text: Text = listed
  for run in runs.split(',') {
    words = run.words().list()
    var parent: Text = words.get(2) else "-"
    for number in 1..=(words[1].to_int() else panic("a run has a length")) {
      text.add("{words[0]}{number} {parent}\n")
      parent = "{words[0]}{number}"
    }
  }

  skeleton.parse(text) catch e { panic("the runs make a tree") }
}

// The text of a joint list, with `prefix` before every name. Commas separate the paths, and in each
// one a name is the parent of the next. The root's parent is a dash, as in "- hips chest, hips
// tail".
pub fn joint_list(paths: Str, prefix: Str = "") -> Text {
  between = if prefix.has(' ') { ", " } else { " " }
  var text = ""
  for path in paths.split(',') {
    names = path.words().map(name => "{if name == "-" { "" } else { prefix }}{name}")
    for at in 1..names.size { text.add("{names[at]}{between}{names[at - 1]}\n") }
  }

  text
}

pub fn from_paths(paths: Str) -> Skeleton { skeleton.parse(joint_list(paths)) }

pub fn joint_named(rigged: Skeleton, name: Str) -> Joint {
  rigged.find(name) else panic("the rig has that joint")
}

pub type RunLength = u8 where 1 <= it <= 5

// Random trees seldom have matching branches, so these steps make some.
pub type Growth = run(u8, RunLength) | two_runs(u8, RunLength) | copy_branch(u8)
pub type Growths = List<Growth> where it.size <= 12

pub fn grown(steps: [Growth]) -> Skeleton {
  var parents: List<Joint?> = [none]
  for step in steps {
    match step {
      :run(at, length) => add_run(edit parents, Int(at) % parents.size, length)
      :two_runs(at, length) => {
        parent = Int(at) % parents.size
        for _ in 0..2 { add_run(edit parents, parent, length) }
      }
      :copy_branch(at) => copy_branch(edit parents, Int(at) % parents.size)
    }
  }

  from_parents(parents)
}

// Growth seldom makes a hand, so this gives a tree legs at its root, and arms with hands at
// `chest`.
pub fn with_limbs(tree: Skeleton, chest: u8) -> Skeleton {
  var parents = copy tree.parents
  for _ in 0..2 {
    add_run(edit parents, tree.root(), 4)
    add_run(edit parents, Int(chest) % tree.size(), 3)
    wrist = parents.size - 1
    for _ in 0..4 { add_run(edit parents, wrist, 2) }
  }

  from_parents(parents)
}

// A tree with some copies of a branch, which hang from one joint and are listed last.
pub fn with_copies(tree: Skeleton, branch: Skeleton, at: u8, copies: Int) -> Skeleton {
  var parents = copy tree.parents
  for _ in 0..copies {
    top = parents.size
    for parent in branch.parents {
      parents.push(parent.map(above => Size(top + above)) else Int(at) % tree.size())
    }
  }

  from_parents(parents)
}

// The root is j0, and these are the numbers of the parents of j1, j2 and so on.
pub fn numbered(parents: Str) -> Skeleton {
  var all: List<Joint?> = [none]
  for word in parents.words() { all.push(Size(word.to_int() else panic("it's a number"))) }
  from_parents(all)
}

// Each joint is named after its position.
pub fn from_parents(parents: [Joint?]) -> Skeleton {
  given = List.filled_by(parents.size, joint => {
    Line { number: joint + 1, first: "j{joint}", second: parents[joint].map(above => "j{above}") }
  })

  skeleton.from_lines(given) catch _ { panic("the parents make a tree") }
}

fn add_run(edit parents: List<Joint?>, parent: Joint, length: RunLength) {
  for step in 0..length {
    parents.push(if step == 0 { parent } else { parents.size - 1 })
  }
}

fn copy_branch(edit parents: List<Joint?>, top: Joint) {
  parent = parents[top] else return
  size = parents.size
  var copies = Map.of_pairs([(top, size)])
  parents.push(parent)
  for joint in top + 1..size {
    if parents[joint] is some(above) and copies.get(above) is some(copied) {
      parents.push(copied)
      copies[joint] = parents.size - 1
    }
  }
}

// The same skeleton, from a file whose lines are in another order.
pub fn shuffled(original: Skeleton, seed: u8) -> Skeleton {
  var given = List.filled_by(original.size(), joint => {
    second = original.parents[joint].map(parent => original.names[parent])
    Line { number: joint + 1, first: original.names[joint], second }
  })

  var rng = random.new(seed)
  rng.shuffle(edit given)
  skeleton.from_lines(given) catch _ { panic("shuffling keeps it a tree") }
}

// The same lines in the same order, with names that seem to mean something.
pub fn renamed(original: Skeleton, seed: u8) -> Skeleton {
  words = ["Left", "Right", "L_Arm", "R_Leg", "Head", "Hips", "Spine", "Tail", "root"]
  var names = List.filled_by(original.size(), joint => "{words[joint % words.size]}{joint}")
  var rng = random.new(seed)
  rng.shuffle(edit names)
  given = List.filled_by(original.size(), joint => {
    Line {
      number: joint + 1,
      first: names[joint],
      second: original.parents[joint].map(parent => names[parent]),
    }
  })

  skeleton.from_lines(given) catch _ { panic("renaming keeps it a tree") }
}

// The same lines in the same order, with `prefix` before every name.
pub fn prefixed(original: Skeleton, prefix: Str) -> Skeleton {
  given = List.filled_by(original.size(), joint => {
    Line {
      number: joint + 1,
      first: "{prefix}{original.names[joint]}",
      second: original.parents[joint].map(parent => "{prefix}{original.names[parent]}"),
    }
  })

  skeleton.from_lines(given) catch _ { panic("a prefix keeps it a tree") }
}

// Turns generated numbers into pairings.
pub fn wished(character: Skeleton, performer: Skeleton, wishes: [(u8, u8?)]) -> List<Pairing?> {
  var given = pairings.unpaired(character)
  for (joint, driver) in wishes {
    given[Int(joint) % character.size()] = if driver is some(number) {
      :driven_by(Int(number) % performer.size())
    } else {
      :undriven
    }
  }

  given
}

// The file for these pairings, between skeletons whose joints are named after their positions.
pub fn pairings_text(given: [Pairing?]) -> Text {
  var text = ""
  for joint, pairing in given {
    if pairing is some(:undriven) { text.add("j{joint} -\n") }
    if pairing is some(:driven_by(driver)) { text.add("j{joint} j{driver}\n") }
  }

  text
}
