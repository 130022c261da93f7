// Draws the most coverage that any limits give for each amount of lost energy.
import markup
import ./drawing { Frame, Scale, Tick, accent, bold, ink, label, line, muted, px }
import ./findings { Findings }
import ./pausing { Plan }
import ./power

const plot = Frame { left: 870, top: 150, width: 360, height: 420 }

// The energy axis has `steps` intervals, each a round number of kilowatt-hours.
data Layout { step_kwh: F64, steps: Int, matched: Size }

fn Layout.new(dearest: Plan, matched: Size) -> Layout {
  // The axis needs a length even if every pass can be covered for nothing.
  longest = if dearest.lost == 0 { 1.0 } else { power.kilowatt_hours(dearest.lost) }
  step_kwh = drawing.round_number(drawing.round_position(longest / 7))
  steps = (longest / step_kwh).ceil().to_int() else panic("there are about seven steps")
  Layout { step_kwh, steps, matched }
}

fn Layout.position(self, plan: Plan) -> (F64, F64) {
  (
    plot.x(power.kilowatt_hours(plan.lost) / (@step_kwh * F64(@steps))),
    plot.y(F64(plan.covered) / F64(@matched)),
  )
}

fn Layout.energy_scale(self) -> Scale {
  (unit, step) = if @step_kwh < 1000 { ("kWh", @step_kwh) } else { ("MWh", @step_kwh / 1000) }
  ticks = List.filled_by(@steps + 1, at => Tick {
    share: F64(at) / F64(@steps),
    text: findings.rounded(step * F64(at)),
  })

  Scale { name: "Lost energy ({unit})", ticks }
}

pub fn draw(found: Findings) -> Html {
  best = pausing.frontier(found.tally.grid)
  layout = Layout(best[best.size - 1], found.total.passes)
  ticks = List.filled_by(6, at => Tick { share: F64(at) / 5, text: "{20 * at}%" })

  var svg = Html.join(ticks.map(tick => level_line(tick.share, "#e6e9ed")))
  svg.add(
    plot.axes(plot.heading("Best coverage for the energy lost"), layout.energy_scale(), Scale {
      name: "Matched passes covered",
      ticks,
    })
  )

  if found.total.passes == 0 {
    svg.add(label(plot.x(0.5), plot.y(0.5), "No matched passes", :middle, 14))
    return svg
  }

  Html.join([svg, staircase(found, best, layout), target_line(found), chosen_point(found, layout)])
}

fn level_line(share: F64, stroke: Literal) -> Html {
  line(plot.left, plot.y(share), plot.right(), plot.y(share), stroke)
}

// A slope between two plans would promise coverage that no limits on the grid give.
fn staircase(found: Findings, best: [Plan], layout: Layout) -> Html {
  var path = "M{px(plot.left)} {px(plot.bottom())}", dots = List<Html>()
  for plan in best {
    (x, y) = layout.position(plan)
    path.add("H{px(x)}V{px(y)}")
    tooltip = "{findings.coverage(plan.covered, layout.matched)} for {findings.energy(plan.lost)}: pause when {found.describe(plan.limits)}"
    dots.push("<circle cx='{px(x)}' cy='{px(y)}' r='2.2'><title>{tooltip}</title></circle>\n")
  }

  """
    <path d='{path}H{px(plot.right())}V{px(plot.bottom())}z' fill='{ink}' fill-opacity='0.05'/>
    <path d='{path}' fill='none' stroke='{ink}' stroke-width='1.2'/>
    <g fill='{ink}'>{dots}</g>
    """
}

fn target_line(found: Findings) -> Html {
  share = F64(found.target) / 100
  words = "Target {findings.percent(found.target)}"
  baseline = if share > 0.5 { plot.y(share) + 20 } else { plot.y(share) - 6 }
  caption = label(plot.right() - 6, baseline, words, :end)
  "<g stroke-dasharray='5 4'>{level_line(share, muted)}</g>{caption}"
}

fn chosen_point(found: Findings, layout: Layout) -> Html {
  (x, y) = layout.position(found.chosen)
  words = "{findings.coverage(found.chosen.covered, layout.matched)} for {findings.energy(found.chosen.lost)}"

  // The label stands at the foot of the point's line, where it's clear of the curve.
  baseline = plot.bottom() - 12
  caption = if x < plot.x(0.6) {
    label(x + 10, baseline, words, :start, 13, accent)
  } else {
    label(x - 10, baseline, words, :end, 13, accent)
  }

  """
    {line(x, y, x, plot.bottom(), accent)}
    <circle id='chosen' cx='{px(x)}' cy='{px(y)}' r='6.5' fill='{accent}' stroke='white'/>
    <g stroke='white' stroke-width='4' stroke-linejoin='round' paint-order='stroke'>
    {bold(caption)}</g>
    """
}
