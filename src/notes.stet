// The numbered callouts that tie a sentence on the sheet to parts of a figure.
import ./anatomy { ChainId, Stretch }

pub table NoteKind | sign: Str | color: Str {
  uncertain        | "?"       | "#b45309"
  undriven         | "x"       | "#5b6470"
}

// Whose figure something is in. A skeleton by itself is a character.
pub type Subject = character | performer

pub data Note {
  kind: NoteKind,
  code: Text,
  text: Text,
  in_character: List<Stretch>,
  in_performer: List<Stretch>,
}

// What a note points to in one of the figures.
pub fn Note.parts(self, subject: Subject) -> [Stretch] {
  match subject {
    :character => @in_character
    :performer => @in_performer
  }
}

// Whether a note points to any of a chain in one of the figures.
pub spec fn Note.is_about(self, subject: Subject, id: ChainId) -> Bool {
  any stretch in @parts(subject) { stretch.chain == id }
}

pub type Notes { pub readonly items: List<Note> = [], counts: Map<NoteKind, Int> = Map() }

pub fn Notes.new() -> Notes { Notes {} }

pub fn Notes.add(
  edit self,
  kind: NoteKind,
  take text: Text,
  take in_character: List<Stretch> = [],
  take in_performer: List<Stretch> = [],
) {
  edit count = @counts.get_or_insert(kind, 0)
  count += 1
  @items.push(Note { kind, code: "{kind.sign}{count}", text, in_character, in_performer })
}

// For each chain of one figure, the codes of the notes of one kind that are about it.
pub fn Notes.codes(self, kind: NoteKind, subject: Subject, chain_count: Size) -> List<List<Text>> {
  claim result.size == chain_count
  claim every note in @items {
    if note.kind == kind { is_listed(note, subject, result) }
  }

  var codes = List.filled(chain_count, List<Text>())
  for note in @items {
    if note.kind != kind { continue }
    for stretch in note.parts(subject) { codes[stretch.chain].push_unique(note.code) }
  }

  codes
}

spec fn is_listed(note: Note, subject: Subject, codes: [List<Text>]) -> Bool {
  every stretch in note.parts(subject) {
    codes.get(stretch.chain) is some(listed) and listed.has(note.code)
  }
}
