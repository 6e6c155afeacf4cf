// The table of what drives what.
part of comparison

fn Comparison.character_rows(self, notes: Notes) -> List<Row> {
  codes = notes.codes_by_chain(0, @character.chains.size)
  driver_codes = notes.codes_by_chain(1, @performer.chains.size)
  var rows = List<Row>()
  for id in @character.reading_order() {
    for joints in @character.chains[id].joints.chunks_by(joint => @matching.links[joint]) {
      link = @matching.links[joints[0]]
      role = link.driver.map(driver => @performer.chains[driver].role.name) else "-"
      span = link.driver.map(driver => @performer.span(@performer.chains[driver].joints)) else "-"
      remark = @remark(id, link, codes[id], link.driver.map(driver => driver_codes[driver]) else "")
      cells: List<Text> = [
        @character.part_name(id),
        @character.span(joints),
        role,
        span,
        verdict(link),
        remark,
      ]
      rows.push(Row { paint: paint_for(link), cells })
    }
  }

  rows
}

// An uncertain chain with no note of its own points to where its doubt comes from.
fn Comparison.remark(self, id: ChainId, link: Link, own: Str, of_driver: Str) -> Text {
  if not link.basis.is_uncertain or own.contains(NoteKind.uncertain.sign) { return own }
  if not of_driver.is_empty() { return of_driver }

  cause: Text = match @character.skeleton.parents[@character.chains[id].first()] {
    some(parent) if @matching.links[parent].basis.is_uncertain =>
      "as its {@character.chains[@character.chain_of[parent]].role.name} is"
    else => "rests on a guess in the notes"
  }

  "{own} ({cause})".trim()
}

fn Comparison.unused_rows(self, notes: Notes, uses: [Link]) -> List<Row> {
  codes = notes.codes_by_chain(1, @performer.chains.size)
  @performer.reading_order().filter(id => uses[id].driver is none).map(id => {
    chain = @performer.chains[id]
    Row {
      paint: paint_for(uses[id]),
      cells: ["-", "-", chain.role.name, @performer.span(chain.joints), "unused", codes[id]],
    }
  })
}

fn verdict(link: Link) -> Str {
  match (link.driver, link.basis) {
    (some(_), :given) => "your pairing"
    (none, :given) => "undriven, as you asked"
    (some(_), :loosely_given) => "your pairing, uncertain"
    (none, :loosely_given) => "undriven, as you asked, uncertain"
    (some(_), :best) => "best guess"
    (some(_), :uncertain) => "uncertain"
    (none, :best) => "undriven"
    (none, :uncertain) => "undriven, uncertain"
  }
}
