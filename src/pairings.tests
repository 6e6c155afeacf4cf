fn pairs_refusal(text: Str, ours: Str = "a\nb a", theirs: Str = "x\ny x") -> Text {
  _ = parse(text, skeleton.parse(ours), skeleton.parse(theirs)) catch BadLine(bad) {
    return "{bad.number}: {bad.message}"
  }

  "accepted"
}

test "a joint is paired with a driver, or with nothing" {
  found = parse("c -\na y", skeleton.parse("a\nb a\nc a"), skeleton.parse("x\ny x"))
  expect found == [:driven_by(1), none, :undriven]
}

test "a pairing that can't be followed is refused, and never skipped" {
  expect pairs_refusal("x a") == "1: the character has no joint x"
  expect pairs_refusal("a b") == "1: the performer has no joint b"
  expect pairs_refusal("a x\nb x\na y") == "3: a is already paired on line 1"
}

test "a comment doesn't swallow the pairings after it, if the lines end with CR" {
  expect parse("# mine\ra y\r", skeleton.parse("a"), skeleton.parse("x\ny x")) == [:driven_by(1)]
}

test "prefixes are ignored in both columns" {
  (ours, theirs) = (skeleton.parse("imp:a\nimp:b imp:a"), skeleton.parse("Ben:x\nBen:y Ben:x"))
  expect parse("a Anna:y\nold:b x", ours, theirs) == [:driven_by(1), :driven_by(0)]
}

test "a refusal has the name as it was written" {
  expect pairs_refusal("imp:x a") == "1: the character has no joint imp:x"
  expect pairs_refusal("a Anna:b") == "1: the performer has no joint Anna:b"
  expect pairs_refusal("new:a x\nold:a x") == "2: old:a is already paired on line 1"
}

test "only a dash by itself means no driver" {
  expect pairs_refusal("a Anna:-") == "1: the performer has no joint Anna:-"
  expect parse("a Anna:-\nb -", skeleton.parse("a\nb a"), skeleton.parse("Ben:-"))
    == [:driven_by(0), :undriven]
}

test "a name that could mean two joints is refused, unless it's given in full" {
  (ours, theirs) = ("body:a\nhat:a body:a", "Ben:x\nprop:x Ben:x")
  expect pairs_refusal("a Ben:x", ours, theirs)
    == "1: a could be the character's body:a or hat:a, so name it in full"
  expect pairs_refusal("body:a Ben:x\nhat:a Anna:x", ours, theirs)
    == "2: Anna:x could be the performer's Ben:x or prop:x, so name it in full"
  expect parse("hat:a Ben:x\nbody:a prop:x", skeleton.parse(ours), skeleton.parse(theirs))
    == [:driven_by(1), :driven_by(0)]
}
