// The numbered callouts that tie a sentence on the sheet to chains in a figure.
import ./anatomy { ChainId }

pub table NoteKind | sign: Str | color: Str {
  uncertain        | "?"       | "#b45309"
  undriven         | "x"       | "#5b6470"
}

// `chains` has a list for each figure.
pub data Note { kind: NoteKind, code: Text, text: Text, chains: List<List<ChainId>> }

// Whether a note of this kind points to a chain of the first figure.
pub spec fn mentions(notes: [Note], kind: NoteKind, id: ChainId) -> Bool {
  any note in notes {
    note.kind == kind and note.chains.first() is some(chains) and chains.has(id)
  }
}

pub type Notes { pub readonly items: List<Note> = [], counts: Map<NoteKind, Int> = Map() }

pub fn Notes.new() -> Notes { Notes {} }

pub fn Notes.add(edit self, kind: NoteKind, take text: Text, take chains: List<List<ChainId>>) {
  edit count = @counts.get_or_insert(kind, 0)
  count += 1
  @items.push(Note { kind, code: "{kind.sign}{count}", text, chains })
}

// The codes of the notes about each chain of one figure, such as "?1 x2".
pub fn Notes.codes_by_chain(self, figure: Size, chain_count: Size) -> List<Text> {
  var codes = List.filled(chain_count, List<Text>())
  for note in @items {
    for chain in note.chains[figure] { codes[chain].push_unique(note.code) }
  }

  codes.map(list => list.join(" "))
}

test "each kind of note is numbered by itself" {
  var notes = Notes()
  notes.add(:uncertain, "", [[0, 2]])
  notes.add(:undriven, "", [[2]])
  notes.add(:uncertain, "", [[0]])
  expect notes.codes_by_chain(0, 3) == ["?1 ?2", "", "?1 x1"]
}
