// The page that a technician reads.
import markup
import ./figure { Figure, pixels }
import ./paint { ink, paper }

pub data Sheet { figures: List<Figure> }

const title_height = 52.0

pub fn Sheet.svg(self) -> Text {
  var parts = List<Html>()
  for index, drawn in @figures { parts.push(panel(drawn, F64(index) * figure.width)) }

  width = pixels(F64(@figures.size) * figure.width)
  height = pixels(title_height + figure.height)
  page: Html = """
    <svg xmlns="http://www.w3.org/2000/svg" width="{width}" height="{height}" viewBox="0 0 {width} {height}" font-family="sans-serif" font-size="13" fill="{ink}">
    <rect width="{width}" height="{height}" fill="{paper}"/>
    {parts}</svg>\n
    """
  page.xml()
}

fn panel(drawn: Figure, left: F64) -> Html {
  """
    <g class="figure" transform="translate({pixels(left)} {pixels(title_height)})">
    <text x="{pixels(figure.width / 2.0)}" y="-16" text-anchor="middle" font-size="19" font-weight="bold">{drawn.title}</text>
    {drawn.svg()}</g>\n
    """
}
