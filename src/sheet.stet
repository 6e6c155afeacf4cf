// The page that a technician reads: figures, the notes on their callouts, and a table of chains.
import markup
import unicode
import vectors { vec2 }
import unicode/wrapping
import ./figure { Figure }
import ./notes { Note }
import ./paint { Paint, ink, paper, pixels }
import ./tags

pub data Row { paint: Paint, cells: List<Text> }

pub data Sheet {
  figures: List<Figure>,
  key: Text,  // What the styles of line mean.
  summary: Text,
  notes: List<Note>,
  headings: List<Text>,
  rows: List<Row>,
}

const title_height = 52.0
const margin = 30.0
const line_height = 20.0
const sample_width = 46.0
const letter_width = 7.9  // A little more than a monospace font needs at 13 pixels.

pub fn Sheet.text(self) -> Text {
  var rows: List<List<Text>> = [@headings]
  for row in @rows { rows.push(row.cells) }
  var text = "{@summary}\n\n{unicode.format_table(rows, [])}"
  if not @notes.is_empty() { text.add("\n") }
  for note in @notes { text.add("{note.code}  {note.text}\n") }
  text
}

pub fn Sheet.svg(self) -> Text {
  columns = @column_edges()
  figures_width = F64(@figures.size) * figure.width
  width = max(figures_width, columns[columns.size - 1] + margin)
  var parts = List<Html>()
  for index, drawn in @figures {
    left = (width - figures_width) / 2.0 + F64(index) * figure.width
    parts.push(panel(drawn.title, drawn.svg(@notes), left))
  }

  var y = title_height + figure.height + line_height
  parts.append(paragraph("{@summary} {@key}", margin, width, edit y))
  y += line_height / 2.0
  for note in @notes {
    half = vec2(max(F64(note.code.size) * 3.7 + 5.0, 15.0), 8.5)
    parts.push(tags.pill(note.code, note.kind.color, vec2(margin + 15.0, y - 4.5), half))
    parts.append(paragraph(note.text, margin + sample_width, width, edit y))
  }

  y += line_height
  parts.push(cells(@headings, columns, y, "bold"))
  for row in @rows {
    y += line_height
    parts.push(sample(row.paint, y))
    parts.push(cells(row.cells, columns, y, "normal"))
  }

  page(parts, pixels(width), pixels(y + margin)).xml()
}

// Where each column starts, and then where the last one ends.
fn Sheet.column_edges(self) -> List<F64> {
  var edges: List<F64> = [margin + sample_width]
  for column, heading in @headings {
    var widest = unicode.display_width(heading)
    for row in @rows {
      widest = max(widest, unicode.display_width(row.cells[column]))
    }

    edges.push(edges[column] + F64(widest + 2) * letter_width)
  }

  edges
}

fn page(parts: [Html], width: Str, height: Str) -> Html {
  """
    <svg xmlns="http://www.w3.org/2000/svg" width="{width}" height="{height}" viewBox="0 0 {width} {height}" font-family="monospace" font-size="13" fill="{ink}">
    <rect width="{width}" height="{height}" fill="{paper}"/>
    {parts}</svg>\n
    """
}

fn panel(title: Str, drawing: Html, left: F64) -> Html {
  """
    <g class="figure" transform="translate({pixels(left)} {pixels(title_height)})">
    <text x="{pixels(figure.width / 2.0)}" y="-16" text-anchor="middle" font-family="sans-serif" font-size="19" font-weight="bold">{title}</text>
    {drawing}</g>\n
    """
}

// Wraps text to the page's width, and moves `y` past it.
fn paragraph(text: Str, left: F64, page_width: F64, edit y: F64) -> List<Html> {
  room = (page_width - left - margin) / letter_width
  var parts = List<Html>()
  for line in wrapping.at_spaces(text, room, words => F64(unicode.display_width(words))) {
    parts.push("<text x='{pixels(left)}' y='{pixels(y)}'>{line}</text>\n")
    y += line_height
  }

  parts
}

fn cells(texts: [Text], columns: [F64], y: F64, weight: Str) -> Html {
  var spans = List<Html>()
  for column, text in texts {
    spans.push("<tspan x='{pixels(columns[column])}'>{text}</tspan>")
  }

  "<text y='{pixels(y)}' font-weight='{weight}' style='white-space:pre'>{spans}</text>\n"
}

// A short bone, drawn as the row's chain is.
fn sample(look: Paint, y: F64) -> Html {
  middle = pixels(y - 4.5)
  end = pixels(margin + 30.0)
  """
    <path d="M{pixels(margin)} {middle}H{end}" stroke="{look.color}" stroke-width="3" stroke-linecap="round" stroke-dasharray="{look.dashes(4.0)}"/><circle cx="{end}" cy="{middle}" r="4" fill="{look.fill()}" stroke="{look.color}" stroke-width="1.5"/>\n
    """
}
