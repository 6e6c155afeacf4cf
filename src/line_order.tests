import ./bodies { person }
import ./rigs { rig }

fn loose(runs: Str) -> Text {
  body = Anatomy(rig(runs))
  is_loose = loose_chains(body)
  chains = body.reading_order().filter(id => is_loose[id])
  chains.map(id => body.span(body.chains[id].joints)).join(" ")
}

// A root with three of these branches. A * stands for a, b or c.
fn three_of(runs: Str) -> Text {
  "root 1, {["a", "b", "c"].map(name => runs.replace("*", name)).join(", ")}"
}

test "pairs, and lookalikes that are cut alike, aren't loose" {
  expect loose(person()) == ""
  expect loose(three_of("* 4 root1")) == ""
  expect loose(three_of("* 4 root1, *Big 1 *4, *Little 1 *4")) == ""
}

test "if the middle lookalike is cut another way, that chain is loose in all of them" {
  expect loose(three_of("* 3 root1, *X 1 *1, *Y 1 *1")) == "a1..a3 b1..b3 c1 c2..c3"
}

test "a chain that runs on into one of some lookalikes is loose" {
  expect loose(three_of("* 1 root1, *X 3 *1, *Y 3 *1")) == "root1..c1 a1 b1"
}
