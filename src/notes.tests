fn about(chains: [ChainId]) -> List<Stretch> {
  chains.map(chain => Stretch { chain, from: 0, to: 1 })
}

test "each kind of note is numbered by itself" {
  var notes = Notes()
  notes.add(:uncertain, "", about([0, 2]))
  notes.add(:undriven, "", about([2]))
  notes.add(:uncertain, "", about([0]))
  expect notes.codes(:uncertain, :character, 3).map(codes => codes.join(" ")) == ["?1 ?2", "", "?1"]
  expect notes.codes(:undriven, :character, 3).map(codes => codes.join(" ")) == ["", "", "x1"]
}
