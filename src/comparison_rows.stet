// The table of what drives what.
part of comparison

// A stretch has at least one joint, and they all have one link.
spec fn Comparison.is_even(self, stretch: Stretch) -> Bool {
  @character.chains.get(stretch.chain) is some(chain)
    and stretch.from < stretch.to <= chain.joints.size
    and every at in stretch.from..stretch.to {
      @matching.links[chain.joints[at]] == @matching.links[chain.joints[stretch.from]]
    }
}

// The row names the stretch's joints and their driver, and says how sure that is. If a note says
// that the chain is uncertain, the row has its code.
spec fn Comparison.shows(self, row: Row, stretch: Stretch, notes: [Note]) -> Bool {
  if not @is_even(stretch) { return false }

  joints = @character.chains[stretch.chain].joints[stretch.from..stretch.to]
  link = @matching.links[joints[0]]
  row.cells is [_, ours, _, theirs, said, remark]
    and ours == @character.span(joints)
    and match link.driver {
      some(id) =>
        @performer.chains.get(id) is some(driver) and theirs == @performer.span(driver.joints)
      none => theirs == "-"
    }
    and is_said_of(said, link)
    and every note in notes {
      if note.kind is :uncertain and note.is_about(:character, stretch.chain) {
        remark.contains(note.code)
      }
    }
}

spec fn is_said_of(said: Str, link: Link) -> Bool {
  said.ends_with("uncertain") == link.basis.is_uncertain
    and said.starts_with("undriven") == (link.driver is none)
    and (said.starts_with("your pairing") or said.starts_with("undriven, as you asked"))
      == link.basis.is_given
}

spec fn Comparison.is_in_any(self, joint: Joint, stretches: [Stretch]) -> Bool {
  joint < @character.chain_of.size and any stretch in stretches {
    stretch.chain == @character.chain_of[joint]
      and stretch.from <= @character.position_of[joint] < stretch.to
  }
}

fn Comparison.stretches(self) -> List<Stretch> {
  claim every stretch in result { @is_even(stretch) }

  // No joint is left out.
  claim every joint in 0..@character.chain_of.size { @is_in_any(joint, result) }

  var found = List<Stretch>()
  order = @character.reading_order()
  for done, id in order {
    invariant every joint in 0..@character.chain_of.size {
      if order[..done].has(@character.chain_of[joint]) { @is_in_any(joint, found) }
    }

    more = @stretches_in(id)
    prove every joint in 0..@character.chain_of.size {
      if @character.chain_of[joint] == id or @is_in_any(joint, found) {
        @is_in_any(joint, found + more)
      }
    }

    found.append(more)
  }

  found
}

fn Comparison.stretches_in(self, id: ChainId) -> List<Stretch> {
  require id < @character.chains.size
  claim every stretch in result { stretch.chain == id and @is_even(stretch) }
  claim every joint, own in @character.chain_of {
    if own == id { @is_in_any(joint, result) }
  }

  joints = @character.chains[id].joints[..]
  var found = List<Stretch>(), from: Size = 0
  for at, joint in joints {
    invariant from <= at and (at < joints.size or from == at)
    invariant every done in 0..from {
      any stretch in found { stretch.from <= done < stretch.to }
    }

    if joints.get(at + 1) is some(next) and @matching.links[next] == @matching.links[joint] {
      continue
    }

    found.push(Stretch { chain: id, from, to: at + 1 })
    from = at + 1
  }

  found
}

fn Comparison.character_rows(self, notes: Notes, stretches: [Stretch]) -> List<Row> {
  proved require every stretch in stretches { @is_even(stretch) }
  claim result.size == stretches.size
  claim every at, stretch in stretches { @shows(result[at], stretch, notes.items) }

  doubts_of = notes.codes(:uncertain, :character, @character.chains.size)
  callouts_of = notes.codes(:undriven, :character, @character.chains.size)
  doubts_of_driver = notes.codes(:uncertain, :performer, @performer.chains.size)
  stretches.map(stretch => {
    id = stretch.chain
    joints = @character.joints_in(stretch)
    link = @matching.links[joints[0]]
    role = link.driver.map(driver => @performer.chains[driver].role.name) else "-"
    span = link.driver.map(driver => @performer.span(@performer.chains[driver].joints)) else "-"
    remark = @remark(id, link, doubts_of[id], callouts_of[id], doubts_of_driver)
    cells: List<Text> = [
      @character.part_name(id),
      @character.span(joints),
      role,
      span,
      verdict(link),
      remark,
    ]
    Row { paint: paint_for(link), cells }
  })
}

// An uncertain chain with no note of its own points to where its doubt comes from.
fn Comparison.remark(
  self,
  id: ChainId,
  link: Link,
  own_doubts: [Text],
  callouts: [Text],
  doubts_of_driver: [List<Text>],
) -> Text {
  claim every code in own_doubts { result.contains(code) }

  own = if link.driver is none { (own_doubts + callouts).join(" ") } else { own_doubts.join(" ") }
  if not link.basis.is_uncertain or not own_doubts.is_empty() { return own }
  if link.driver is some(driver) and not doubts_of_driver[driver].is_empty() {
    return doubts_of_driver[driver].join(" ")
  }

  cause: Text = match @character.skeleton.parents[@character.chains[id].first()] {
    some(parent) if @matching.links[parent].basis.is_uncertain =>
      "as its {@character.chain_at(parent).role.name} is"
    else => "rests on a guess in the notes"
  }

  "{own} ({cause})".trim()
}

fn Comparison.unused_rows(self, notes: Notes, uses: [Link]) -> List<Row> {
  codes = notes.codes(:uncertain, :performer, @performer.chains.size)
  @performer.reading_order().filter(id => uses[id].driver is none).map(id => {
    chain = @performer.chains[id]
    Row {
      paint: paint_for(uses[id]),
      cells: [
        "-",
        "-",
        chain.role.name,
        @performer.span(chain.joints),
        "unused",
        codes[id].join(" "),
      ],
    }
  })
}

fn verdict(link: Link) -> Str {
  claim is_said_of(result, link)

  match (link.driver, link.basis) {
    (some(_), :given) => "your pairing"
    (none, :given) => "undriven, as you asked"
    (some(_), :loosely_given) => "your pairing, uncertain"
    (none, :loosely_given) => "undriven, as you asked, uncertain"
    (some(_), :best) => "best guess"
    (some(_), :uncertain) => "uncertain"
    (none, :best) => "undriven"
    (none, :uncertain) => "undriven, uncertain"
  }
}
