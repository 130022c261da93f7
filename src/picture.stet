// Lays out the whole SVG.
import markup
import ./coverage_curve
import ./drawing { accent, bold, ink, label }
import ./findings { Findings }
import ./heat_map

const title = "Bat activity by weather"
pub const margin = 24.0
pub const line_height = 22

pub fn draw(found: Findings) -> Text {
  var body = bold(label(margin, 72, found.advice(), size: 17, fill: accent))
  if found.outcome() is some(outcome) { body.add(label(margin, 95, outcome, size: 14, fill: ink)) }
  body.add(heat_map.draw(found))
  body.add(coverage_curve.draw(found))
  body.add(label(margin, 698, found.accounting(), size: 13))
  var height = 720
  if found.not_drawn() is some(words) {
    body.add(label(margin, F64(698 + line_height), words, size: 13))
    height += line_height
  }

  page(1260, height, found.summary(), body)
}

// Puts the title and the body on a white page.
pub fn page(width: Int, height: Int, summary: Str, body: Html) -> Text {
  svg: Html = """
    <svg xmlns='http://www.w3.org/2000/svg' width='{width}' height='{height}' viewBox='0 0 {width} {height}'
      font-family='Helvetica, Arial, sans-serif' role='img'>
    <title>{title}</title>
    <desc>{summary}</desc>
    <rect width='100%' height='100%' fill='white'/>
    {bold(label(margin, 42, title, size: 24, fill: ink))}{body}</svg>

    """
  svg.xml()
}
