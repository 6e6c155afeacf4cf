fn refused(text: Str) -> Text {
  _ = parse(text, skeleton.parse("a\nb a"), skeleton.parse("x\ny x")) catch BadLine(bad) {
    return "{bad.number}: {bad.message}"
  }

  "accepted"
}

test "a joint is paired with a driver, or with nothing" {
  found = parse("c -\na y", skeleton.parse("a\nb a\nc a"), skeleton.parse("x\ny x"))
  expect found == [:driven_by(1), none, :undriven]
}

test "a pairing that can't be followed is refused, and never skipped" {
  expect refused("x a") == "1: the character has no joint x"
  expect refused("a b") == "1: the performer has no joint b"
  expect refused("a x\nb x\na y") == "3: a is already paired on line 1"
}

test "a comment doesn't swallow the pairings after it, if the lines end with CR" {
  expect parse("# mine\ra y\r", skeleton.parse("a"), skeleton.parse("x\ny x")) == [:driven_by(1)]
}
