// Lays out the SVG for monthly limits. It grows by rows, so that no map has to shrink.
import markup
import ./calendar { Month }
import ./coverage_curve
import ./drawing { Frame, ink }
import ./heat_map { Palette, whole_plot }
import ./monthly_findings { MonthlyFindings }
import ./picture { line_height }
import ./summary

// The header has the title, lines of the summary and the legend. It keeps room for the accounting
// and three conclusions, even if there are fewer.
const summary_baseline = 72
const reserved_lines = 4
const legend_height = 45

// A panel has room for one chart, with its heading and its scales.
const panel_width = 800
const panel_height = 540
const panels_per_row = 2

fn plot_of(panel: Int, header_height: Int) -> Frame {
  Frame {
    ..whole_plot,
    left: F64(panel % panels_per_row * panel_width) + whole_plot.left,
    top: F64(header_height + panel / panels_per_row * panel_height) + 56,
  }
}

pub fn draw(found: MonthlyFindings) -> Text {
  not_drawn = summary.not_drawn(found.crop)
  legend_top = summary_baseline + line_height * (reserved_lines + not_drawn.size)
  header_height = legend_top + legend_height

  lines = [summary.accounting(found.whole)] + summary.conclusions(found) + not_drawn
  palette = Palette(found.months)
  var body = heat_map.hatching
  body.add(picture.paragraph(summary_baseline, lines, size: 14, fill: ink))
  body.add(heat_map.legend(palette, top: F64(legend_top)))

  // The curve comes first, and leaves room beside it for its target's label.
  body.add(coverage_curve.draw_monthly(Frame { ..plot_of(0, header_height), width: 605 }, found))
  months = found.monitored()
  for at, month in months {
    body.add(month_map(plot_of(at + 1, header_height), found, month, palette))
  }

  height = header_height + (months.size + 1).ceil_div(panels_per_row) * panel_height
  picture.page(panels_per_row * panel_width, height, summary.of_months(found), body)
}

fn month_map(plot: Frame, found: MonthlyFindings, month: Month, palette: Palette) -> Html {
  heading = if found.whole.total.passes == 0 {
    plot.heading(calendar.name(month))
  } else {
    plot.heading_with_note(
      summary.month_advice(found, month),
      summary.coverage_and_cost(found, month),
    )
  }

  layout = heat_map.Layout(plot, found.crop.winds, found.whole.tally.grid)
  limits = found.chosen.plans[month].limits
  var svg = layout.chart(heading, found.months[month], palette)
  if not limits.never_pause() {
    svg.add("<g class='paused'>{layout.paused_area(limits)}</g>")
  }

  svg
}
