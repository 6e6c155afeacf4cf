// The numbered callouts that tie a sentence on the sheet to parts of a figure.
import ./anatomy { ChainId, Stretch }

pub table NoteKind | sign: Str | color: Str {
  uncertain        | "?"       | "#b45309"
  undriven         | "x"       | "#5b6470"
}

// `parts` has a list for each figure.
pub data Note { kind: NoteKind, code: Text, text: Text, parts: List<List<Stretch>> }

// Whether a note points to any of a chain in one of the figures.
pub spec fn Note.is_about(self, figure: Size, id: ChainId) -> Bool {
  @parts.get(figure) is some(parts) and any stretch in parts { stretch.chain == id }
}

pub type Notes { pub readonly items: List<Note> = [], counts: Map<NoteKind, Int> = Map() }

pub fn Notes.new() -> Notes { Notes {} }

pub fn Notes.add(edit self, kind: NoteKind, take text: Text, take parts: List<List<Stretch>>) {
  edit count = @counts.get_or_insert(kind, 0)
  count += 1
  @items.push(Note { kind, code: "{kind.sign}{count}", text, parts })
}

// For each chain of one figure, the codes of the notes of one kind that are about it.
pub fn Notes.codes(self, kind: NoteKind, figure: Size, chain_count: Size) -> List<List<Text>> {
  claim result.size == chain_count
  claim every note in @items {
    if note.kind == kind { is_listed(note, figure, result) }
  }

  var codes = List.filled(chain_count, List<Text>())
  for note in @items {
    if note.kind != kind { continue }
    for stretch in note.parts[figure] { codes[stretch.chain].push_unique(note.code) }
  }

  codes
}

spec fn is_listed(note: Note, figure: Size, codes: [List<Text>]) -> Bool {
  note.parts.get(figure) is some(parts) and every stretch in parts {
    codes.get(stretch.chain) is some(listed) and listed.has(note.code)
  }
}
