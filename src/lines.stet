// The line format of an input file: one or two names on each line.

// `second` is none if the line has only one name, or has `-` for its second.
pub data Line { number: Size, first: Text, second: Text? }

pub data BadLine { number: Size, message: Text }

const byte_order_mark = "\u{feff}"

// Leaves out blank lines and comments.
pub fn read(text: Str) -> List<Line> {
  // A CR by itself ends a line too, but not one that's just before the end of a line.
  all = text.trim_prefix(byte_order_mark).lines().flat_map(raw => raw.trim_end().split('\r').list())
  var lines = List<Line>()
  for index, raw in all {
    line = raw.trim()
    if not line.is_empty() and not line.starts_with("#") { lines.push(read_line(index + 1, line)) }
  }

  lines
}

fn read_line(number: Size, line: Str) -> Line {
  // A comma lets names have spaces in them, as "Bip01 L Thigh" does.
  names = if line.has(',') { line.split(',').map(name => name.trim()) } else { line.words().list() }
  if names.size > 2 {
    fail BadLine {
      number,
      message: "expected two names (if they have spaces, put a comma between)",
    }
  }

  if names.any(name => name.char_list().any(c => c.is_unsafe_to_print())) {
    fail BadLine { number, message: "a name has a control character in it" }
  }

  if is_nothing(names[0]) {
    fail BadLine { number, message: "the first name is missing" }
  }

  second: Text? = if names.get(1) is some(name) and not is_nothing(name) { name } else { none }
  Line { number, first: names[0], second }
}

fn is_nothing(name: Str) -> Bool { name.is_empty() or name == "-" }

test "names are split at spaces, or else at a comma" {
  expect read("\u{feff}a\tb\r\n\n # a comment\nL Thigh , Bip 01\nc -\nd,\ne") == [
    Line { number: 1, first: "a", second: "b" },
    Line { number: 4, first: "L Thigh", second: "Bip 01" },
    Line { number: 5, first: "c", second: none },
    Line { number: 6, first: "d", second: none },
    Line { number: 7, first: "e", second: none },
  ]
}

test "a bad line is refused with its number" {
  line = each("a b c", "a,b,c", ",a", "- a", "a\u{1b}[0m b")
  expect read("root\n{line}") fails BadLine { number: 2, .. }
}

type Sample = blank | comment | joint

test "a file reads the same however its lines end" (samples: List<Sample>) {
  texts = samples.map(sample => match sample {
    :blank => ""
    :comment => "# a comment"
    :joint => "a b"
  })

  expect read(texts.join(each("\r\n", "\r", "\r\r\n"))) == read(texts.join("\n"))
}
