// Lays out the whole SVG.
import markup
import ./coverage_curve
import ./drawing { accent, bold, ink, label, muted }
import ./findings { PairFindings }
import ./heat_map
import ./summary

const title = "Bat activity by weather"
const margin = 24.0
pub const line_height = 22

// The page ends with lines of the summary, and is as tall as they need.
const footer_baseline = 698

pub fn draw(found: PairFindings) -> Text {
  whole = found.whole
  var body = bold(label(margin, 72, summary.advice(whole), size: 17, fill: accent))
  if summary.outcome(whole) is some(outcome) {
    body.add(label(margin, 95, outcome, size: 14, fill: ink))
  }

  body.add(heat_map.draw(found))
  body.add(coverage_curve.draw(whole))
  footer = [summary.accounting(whole)] + summary.not_drawn(found.crop)
  body.add(paragraph(footer_baseline, footer, size: 13, fill: muted))
  page(1260, footer_baseline + line_height * footer.size, summary.of_pair(found), body)
}

// Writes the first line on the baseline, and the others below it.
pub fn paragraph(baseline: Int, lines: [Text], size: Int, fill: Literal) -> Html {
  var svg: Html = ""
  for at, words in lines {
    svg.add(label(margin, F64(baseline + line_height * at), words, :start, size, fill))
  }

  svg
}

// Puts the title and the body on a white page.
pub fn page(width: Int, height: Int, description: Str, body: Html) -> Text {
  svg: Html = """
    <svg xmlns='http://www.w3.org/2000/svg' width='{width}' height='{height}' viewBox='0 0 {width} {height}'
      font-family='Helvetica, Arial, sans-serif' role='img'>
    <title>{title}</title>
    <desc>{description}</desc>
    <rect width='100%' height='100%' fill='white'/>
    {bold(label(margin, 42, title, size: 24, fill: ink))}{body}</svg>

    """
  svg.xml()
}
