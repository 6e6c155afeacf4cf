// The sheet for one skeleton by itself.
import ./anatomy { Anatomy, ChainId }
import ./figure { Figure }
import ./paint { Paint }
import ./sheet { Row, Sheet }

pub fn of(title: Str, take body: Anatomy) -> Sheet {
  paints = body.chain_of.map(id => Paint { color: paint.color(id) })
  rows = body.reading_order().map(id => row(body, id, paints[body.chains[id].first()]))
  Sheet {
    figures: [Figure { title, body, paints }],
    headings: ["Part", "Chain", "Joints", "Hangs from", "Pairs with"],
    rows,
  }
}

fn row(body: Anatomy, id: ChainId, take look: Paint) -> Row {
  chain = body.chains[id]
  names = body.skeleton.names[..]
  partner: Text = if chain.pair is some(pair) {
    other = names[if chain.side is :left { pair.right } else { pair.left }]
    if pair.is_mirrored { other } else { "{other} (not mirrored)" }
  } else {
    ""
  }

  parent = body.skeleton.parents[chain.first()].map(joint => names[joint]) else ""
  cells: List<Text> = [
    body.part_name(id),
    body.span(chain.joints),
    "{chain.joints.size}",
    parent,
    partner,
  ]
  Row { paint: look, cells }
}
