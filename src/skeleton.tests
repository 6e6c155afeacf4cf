fn list_refusal(text: Str) -> Text {
  _ = parse(text) catch BadLine(bad) { return "{bad.number}: {bad.message}" }
  "accepted"
}

test "a parent may be listed after its child" {
  skeleton = parse("hand arm\nhips -\narm hips\nleg hips")
  expect skeleton.names == ["hand", "hips", "arm", "leg"]
  expect skeleton.parents == [2, none, 1, 1]
  expect skeleton.top_down == [1, 2, 3, 0]
  expect skeleton.find("arm") == 2 and skeleton.find("tail") is none
}

test "a list that isn't one tree is refused, with the line that's wrong" {
  expect parse("# nothing\n") fails NoJoints {}
  expect list_refusal("a\nb a\nb a") == "3: b is already listed on line 2"
  expect list_refusal("a\nb c") == "2: the parent c isn't listed"
  expect list_refusal("a\n\nb") == "3: b has no parent, but a is already the root"
  expect list_refusal("a a") == "1: a is its own ancestor"
  expect list_refusal("a\nhanger b\nb c\nc b") == "4: c is its own ancestor"
}

type Name = u8 where it < 5

test "whatever is accepted has each joint once, after its given parent" (given: List<Name?>) {
  listed = List.filled_by(given.size, joint => {
    Line { number: joint + 1, first: "{joint}", second: given[joint].map(parent => "{parent}") }
  })

  skeleton = from_lines(listed) catch _ { return }
  expect skeleton.top_down.sorted() == List.filled_by(given.size, joint => joint)
  for at, joint in skeleton.top_down {
    expect skeleton.parents[joint] == given[joint].map(parent => Int(parent))
    if skeleton.parents[joint] is some(parent) { expect skeleton.top_down[..at].has(parent) }
  }
}

fn is_own_ancestor(parents: [Name?], joint: Int) -> Bool {
  var above = joint
  for _ in parents {
    if above >= parents.size { return false }
    above = parents[above] else return false
    if above == joint { return true }
  }

  false
}

test "every tree is accepted, and a refusal names a line that's wrong" (given: List<Name?>) {
  parents = given.first_items(5)
  text = List.filled_by(
    parents.size,
    joint => "{joint} {parents[joint].map(parent => "{parent}") else "-"}",
  )
  var wrong = List<Int>()
  for joint, parent in parents {
    is_wrong = if parent is some(above) {
      above >= parents.size or is_own_ancestor(parents, joint)
    } else {
      parents[..joint].has(none)
    }

    if is_wrong { wrong.push(joint + 1) }
  }

  _ = parse(text.join("\n")) catch e {
    match e {
      BadLine(bad) => expect wrong.has(bad.number)
      NoJoints(_) => expect parents.is_empty()
    }

    return
  }

  expect wrong.is_empty() and not parents.is_empty()
}
