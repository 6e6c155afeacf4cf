// The numbered callouts that tie a sentence on the sheet to chains in a figure.
import ./anatomy { ChainId }

pub table NoteKind | sign: Str | color: Str {
  uncertain        | "?"       | "#b45309"
  undriven         | "x"       | "#5b6470"
}

// `chains` has a list for each figure.
pub data Note { kind: NoteKind, code: Text, text: Text, chains: List<List<ChainId>> }

// Whether a note of this kind points to a chain of the first figure.
pub spec fn mentions(notes: [Note], kind: NoteKind, id: ChainId) -> Bool {
  any note in notes {
    note.kind == kind and note.chains.first() is some(chains) and chains.has(id)
  }
}

pub type Notes { pub readonly items: List<Note> = [], counts: Map<NoteKind, Int> = Map() }

pub fn Notes.new() -> Notes { Notes {} }

pub fn Notes.add(edit self, kind: NoteKind, take text: Text, take chains: List<List<ChainId>>) {
  edit count = @counts.get_or_insert(kind, 0)
  count += 1
  @items.push(Note { kind, code: "{kind.sign}{count}", text, chains })
}

// The codes of the notes about a chain, such as "?1 x2", and whether any says that it's uncertain.
pub data Codes { text: Text, has_doubt: Bool }

// Returns an item for each chain of one figure.
pub fn Notes.codes_by_chain(self, figure: Size, chain_count: Size) -> List<Codes> {
  claim result.size == chain_count
  claim every note in @items {
    note.chains.get(figure) is some(chains) and every chain in chains {
      result.get(chain) is some(codes)
        and codes.text.contains(note.code)
        and (codes.has_doubt or note.kind is not :uncertain)
    }
  }

  var codes = List.filled(chain_count, List<Text>()), has_doubt = List.filled(chain_count, false)
  for done, note in @items {
    invariant every earlier in @items[..done] { is_listed(earlier, figure, codes, has_doubt) }

    for chain in note.chains[figure] {
      codes[chain].push_unique(note.code)
      if note.kind is :uncertain { has_doubt[chain] = true }
    }
  }

  List.filled_by(chain_count, chain => Codes {
    text: spaced(codes[chain]),
    has_doubt: has_doubt[chain],
  })
}

spec fn is_listed(note: Note, figure: Size, codes: [List<Text>], has_doubt: [Bool]) -> Bool {
  note.chains.get(figure) is some(chains)
    and every chain in chains { is_listed_at(note, chain, codes, has_doubt) }
}

spec fn is_listed_at(note: Note, chain: ChainId, codes: [List<Text>], has_doubt: [Bool]) -> Bool {
  codes.get(chain) is some(listed)
    and listed.has(note.code)
    and (note.kind is not :uncertain or has_doubt.get(chain) == true)
}

fn spaced(codes: [Text]) -> Text {
  claim every code in codes { result.contains(code) }

  codes.join(" ")
}

test "each kind of note is numbered by itself" {
  var notes = Notes()
  notes.add(:uncertain, "", [[0, 2]])
  notes.add(:undriven, "", [[2]])
  notes.add(:uncertain, "", [[0]])
  expect notes.codes_by_chain(0, 3).map(codes => codes.text) == ["?1 ?2", "", "?1 x1"]
}
