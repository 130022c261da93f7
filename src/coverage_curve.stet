// Draws the most coverage that any limits give for each amount of lost energy.
import markup
import ./drawing { Frame, Scale, Tick, accent, bold, ink, label, line, muted, px }
import ./findings { Findings }
import ./formats
import ./monthly_findings { MonthlyFindings }
import ./pausing { Plan, Target }
import ./power { Energy }
import ./summary

data Point { covered: Size, lost: Energy, note: Text = "" }

// The energy axis has `steps` intervals, each a round number of kilowatt-hours.
data Layout { plot: Frame, step_kwh: F64, steps: Int, matched: Size }

fn Layout.new(plot: Frame, dearest: Point, matched: Size) -> Layout {
  // The axis needs a length even if every pass can be covered for nothing.
  longest = if dearest.lost == 0 { 1.0 } else { power.kilowatt_hours(dearest.lost) }
  step_kwh = drawing.round_number(drawing.round_position(longest / 7))
  steps = (longest / step_kwh).ceil().to_int() else panic("there are about seven steps")
  Layout { plot, step_kwh, steps, matched }
}

fn Layout.position(self, point: Point) -> (F64, F64) {
  (
    @plot.x(power.kilowatt_hours(point.lost) / (@step_kwh * F64(@steps))),
    @plot.y(F64(point.covered) / F64(@matched)),
  )
}

fn Layout.describe(self, point: Point) -> Text {
  "{formats.coverage(point.covered, @matched)} for {formats.energy(point.lost)}{point.note}"
}

fn Layout.energy_scale(self) -> Scale {
  (unit, step) = if @step_kwh < 1000 { ("kWh", @step_kwh) } else { ("MWh", @step_kwh / 1000) }
  ticks = List.filled_by(@steps + 1, at => Tick {
    share: F64(at) / F64(@steps),
    text: formats.rounded(step * F64(at)),
  })

  Scale { name: "Lost energy ({unit})", ticks }
}

fn point_of(plan: Plan, found: Findings) -> Point {
  Point {
    covered: plan.covered,
    lost: plan.lost,
    note: ": pause when {summary.describe(found, plan.limits)}",
  }
}

pub fn draw(found: Findings) -> Html {
  plot = Frame { left: 870, top: 150, width: 360, height: 420 }
  points = pausing.frontier(found.tally.grid).map(plan => point_of(plan, found))
  layout = Layout(plot, points[points.size - 1], found.total.passes)
  backdrop = layout.backdrop(plot.heading("Best coverage for the energy lost"))
  if found.total.passes == 0 { return backdrop }
  chosen = point_of(found.chosen, found)
  Html.join([
    backdrop,
    layout.staircase(points),
    target_line(plot, found.target, :inside),
    layout.mark(chosen),
    layout.foot_label(Point { ..chosen, note: "" }),
  ])
}

// A floor can put the points anywhere in the plot, so this curve keeps its labels outside.
pub fn draw_monthly(plot: Frame, found: MonthlyFindings) -> Html {
  points = found.curve.map(year => Point { covered: year.covered, lost: year.lost })
  layout = Layout(plot, points[points.size - 1], found.whole.total.passes)
  heading = "The cheapest schedule for each target"
  if found.whole.total.passes == 0 { return layout.backdrop(plot.heading(heading)) }
  chosen = Point { covered: found.chosen.covered, lost: found.chosen.lost }
  Html.join([
    layout.backdrop(plot.heading_with_note(heading, "Chosen: {layout.describe(chosen)}")),
    layout.staircase(points),
    target_line(plot, found.whole.target, :beside),
    layout.mark(chosen),
  ])
}

fn Layout.backdrop(self, heading: Html) -> Html {
  ticks = List.filled_by(6, at => Tick { share: F64(at) / 5, text: "{20 * at}%" })
  var svg = Html.join(ticks.map(tick => level_line(@plot, tick.share, "#e6e9ed")))
  svg.add(@plot.axes(heading, @energy_scale(), Scale { name: "Matched passes covered", ticks }))
  if @matched == 0 {
    svg.add(label(@plot.x(0.5), @plot.y(0.5), "No matched passes", :middle, 14))
  }

  svg
}

fn level_line(plot: Frame, share: F64, stroke: Literal) -> Html {
  line(plot.left, plot.y(share), plot.right(), plot.y(share), stroke)
}

// A slope between two plans would promise coverage that no limits on the grid give.
fn Layout.staircase(self, points: [Point]) -> Html {
  var path = "M{px(@plot.left)} {px(@plot.bottom())}", dots = List<Html>()
  for point in points {
    (x, y) = @position(point)
    path.add("H{px(x)}V{px(y)}")
    tooltip = @describe(point)
    dots.push("<circle cx='{px(x)}' cy='{px(y)}' r='2.2'><title>{tooltip}</title></circle>\n")
  }

  """
    <path d='{path}H{px(@plot.right())}V{px(@plot.bottom())}z' fill='{ink}' fill-opacity='0.05'/>
    <path d='{path}' fill='none' stroke='{ink}' stroke-width='1.2'/>
    <g fill='{ink}'>{dots}</g>
    """
}

type Placement = inside | beside

fn target_line(plot: Frame, target: Target, placement: Placement) -> Html {
  share = F64(target) / 100
  (y, words) = (plot.y(share), "Target {formats.percent(target)}")
  caption = match placement {
    :inside => label(plot.right() - 6, if share > 0.5 { y + 20 } else { y - 6 }, words, :end)
    :beside => label(plot.right() + 12, y + 4, words)
  }

  "<g stroke-dasharray='5 4'>{level_line(plot, share, muted)}</g>{caption}"
}

// The mark hides its point, so it needs the same hover text.
fn Layout.mark(self, chosen: Point) -> Html {
  (x, y) = @position(chosen)
  shapes: Html = """
    {line(x, y, x, @plot.bottom(), accent)}
    <circle id='chosen' cx='{px(x)}' cy='{px(y)}' r='6.5' fill='{accent}' stroke='white'/>

    """
  "<g><title>{@describe(chosen)}</title>{shapes}</g>"
}

// The label stands at the foot of the point's line, where it's clear of the curve.
fn Layout.foot_label(self, chosen: Point) -> Html {
  (x, _) = @position(chosen)
  baseline = @plot.bottom() - 12
  caption = if x < @plot.x(0.6) {
    label(x + 10, baseline, @describe(chosen), :start, 13, accent)
  } else {
    label(x - 10, baseline, @describe(chosen), :end, 13, accent)
  }

  """
    <g stroke='white' stroke-width='4' stroke-linejoin='round' paint-order='stroke'>
    {bold(caption)}</g>
    """
}
