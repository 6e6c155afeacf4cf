// The sheet for one skeleton by itself.
import ./anatomy { Anatomy, ChainId }
import ./doubts
import ./figure { Figure }
import ./notes { Notes }
import ./paint { Paint }
import ./sheet { Row, Sheet }
import ./stakes

pub fn of(title: Str, take body: Anatomy) -> Sheet {
  var notes = Notes()
  for doubt in body.doubts {
    notes.add(
      :uncertain,
      doubts.explain(body, doubt),
      in_character: doubts.chains_named(body, doubt),
    )
  }

  is_doubted = stakes.doubted_chains(body)
  paints = body.chain_of.map(id => Paint { color: paint.color(id), is_dashed: is_doubted[id] })
  codes = notes.codes(:uncertain, :character, body.chains.size)
  rows = body.reading_order().map(id => row(body, id, paints[body.chains[id].first()], codes[id]))
  joints = body.skeleton.size().with_noun("joint", "joints")
  summary = "{joints} in {body.chains.size.with_noun("chain", "chains")}."
  Sheet {
    figures: [Figure { subject: :character, title, body, paints }],
    key: "Dashed parts are uncertain.",
    summary,
    notes: notes.items,
    headings: ["Part", "Chain", "Joints", "Hangs from", "Pairs with", "Notes"],
    rows,
  }
}

fn row(body: Anatomy, id: ChainId, take look: Paint, codes: [Text]) -> Row {
  chain = body.chains[id]
  names = body.skeleton.names[..]
  partner: Text = if chain.pair is some(pair) {
    other = names[if chain.side is :left { pair.right } else { pair.left }]
    if pair.is_mirrored { other } else { "{other} (not mirrored)" }
  } else {
    ""
  }

  parent = body.skeleton.parents[chain.first()].map(joint => names[joint]) else ""
  cells: List<Text> = [
    body.part_name(id),
    body.span(chain.joints),
    "{chain.joints.size}",
    parent,
    partner,
    codes.join(" "),
  ]
  Row { paint: look, cells }
}
