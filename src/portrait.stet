// The sheet for one skeleton by itself.
import ./anatomy { Anatomy }
import ./figure { Figure }
import ./paint { Paint }
import ./sheet { Sheet }

pub fn of(title: Str, take body: Anatomy) -> Sheet {
  paints = body.chain_of.map(id => Paint { color: paint.color(id) })
  Sheet { figures: [Figure { title, body, paints }] }
}
