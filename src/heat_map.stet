// Draws the grid, with an outline around the cells in which the blades pause.
import markup
import ./drawing { Frame, Scale, Tick, accent, ink, label, muted, px }
import ./findings { PairFindings }
import ./formats
import ./grid { Activity, Axis, Cell, Grid }
import ./pausing { Limits }
import ./weather

// Where the whole survey's map goes. Each month's is the same size.
pub const whole_plot = Frame { left: 80, top: 150, width: 690, height: 420 }

const shades: [Literal; 7] = [
  "#fdf0b0", "#fdd27e", "#fba55f", "#ee7151", "#c94160", "#8b2470", "#45145e",
]

const first_dark_shade = 4

// The shades of the rates, which change at round numbers.
pub type Palette { lowest_position: Int }

// One pass in a few minutes makes a huge rate, which says little.
fn is_brief(cell: Cell) -> Bool { cell.hours() < 1 }

fn highest_rate(cells: [Cell]) -> F64? {
  cells
    .filter_map(cell => if cell.activity() is :passes_per_hour(rate) { rate } else { none })
    .max_by(rate => rate)
}

// Brief cells set the scale only if no others have bats, since they could wash out all the rest.
pub fn Palette.new(maps: [Grid]) -> Palette {
  cells = maps.flat_map(
    totals => totals.columns.flat_map(column => column.filter(cell => cell.passes > 0))
  )
  highest = highest_rate(cells.filter(cell => not is_brief(cell))) else highest_rate(cells) else 10
  Palette { lowest_position: drawing.round_position(highest) - shades.size }
}

// Returns the rate at which a shade takes over from the one before it.
fn Palette.threshold(self, shade: Int) -> F64 { drawing.round_number(@lowest_position + shade) }

fn Palette.fill(self, activity: Activity) -> Literal {
  match activity {
    :never_monitored => "url(#hatching)"
    :no_bats => "#d3dfe8"
    :passes_per_hour(rate) =>
      shades[(shades.size - 1).partition_point(shade => @threshold(shade + 1) <= rate)]
  }
}

// A picture defines this once, for all its maps.
pub const hatching: Html = """
  <defs><pattern id='hatching' width='6' height='6' patternUnits='userSpaceOnUse' patternTransform='rotate(45)'>
    <line x1='3' y1='0' x2='3' y2='6' stroke='#b9bec6'/>
  </pattern></defs>
  """

// Where a map goes, and how much of the grid it shows.
pub type Layout { plot: Frame, winds: Axis, temperatures: Axis }

pub fn Layout.new(plot: Frame, winds: Axis, totals: Grid) -> Layout {
  Layout { plot, winds, temperatures: totals.temperatures }
}

pub fn draw(found: PairFindings) -> Html {
  totals = found.whole.tally.grid
  palette = Palette([totals])
  heading = whole_plot.heading("Passes per listening hour")
  layout = Layout(whole_plot, found.crop.winds, totals)
  var svg = Html.join([hatching, layout.chart(heading, totals, palette)])
  if found.whole.total.passes > 0 {
    svg.add("<g id='paused'>{layout.paused_area(found.whole.chosen.limits)}</g>")
  }

  svg.add(legend(palette, top: whole_plot.bottom() + 62))
  svg
}

// Draws the cells and the axes.
pub fn Layout.chart(self, heading: Html, totals: Grid, palette: Palette) -> Html {
  // The hatching shows wherever no cell is drawn over it.
  var svg = @plot.filled(palette.fill(:never_monitored))
  for column, cells in totals.columns[..@winds.bands] {
    for row, cell in cells {
      if cell.activity() is not :never_monitored {
        svg.add(@draw_cell(totals, column, row, palette))
      }
    }
  }

  svg.add(
    @plot.axes(heading, scale(@winds, "Wind speed (m/s)"), scale(@temperatures, "Temperature (°C)"))
  )
  svg
}

pub fn Layout.paused_area(self, limits: Limits) -> Html {
  require limits.wind_edge <= @winds.bands

  outline(@area(0, limits.wind_edge, limits.temperature_edge, @temperatures.bands))
}

fn share(axis: Axis, edge: Int) -> F64 { F64(edge) / F64(axis.bands) }

// Returns the rectangle between these edges of the grid.
fn Layout.area(self, calm: Int, windy: Int, cold: Int, warm: Int) -> Frame {
  Frame {
    left: @plot.x(share(@winds, calm)),
    top: @plot.y(share(@temperatures, warm)),
    width: @plot.width * share(@winds, windy - calm),
    height: @plot.height * share(@temperatures, warm - cold),
  }
}

fn Layout.draw_cell(self, totals: Grid, column: Int, row: Int, palette: Palette) -> Html {
  cell = totals.columns[column][row]
  frame = @area(column, column + 1, row, row + 1)
  var svg: Html =
    "<g shape-rendering='crispEdges'>{frame.filled(palette.fill(cell.activity()))}</g>"
  if min(frame.width, frame.height) >= 8 { svg.add(frame.outlined("white", 0.6)) }
  var mark_color: Literal = muted
  if cell.activity() is :passes_per_hour(rate) {
    mark_color = if rate >= palette.threshold(first_dark_shade) { "white" } else { ink }
    svg.add(rate_label(frame, rate, mark_color))
  }

  if is_brief(cell) { svg.add(corner_mark(frame, mark_color)) }
  tooltip = "{band(totals.winds, column)} m/s, {band(totals.temperatures, row)} °C: "
    + "{formats.pass_count(cell.passes)} in {formats.rounded(cell.hours())} h"
  "<g><title>{tooltip}</title>{svg}</g>\n"
}

fn band(axis: Axis, index: Int) -> Text {
  "{weather.show(axis.edge(index))} to {weather.show(axis.edge(index + 1))}"
}

// Returns nothing if the number doesn't fit in the cell.
fn rate_label(frame: Frame, rate: F64, fill: Literal) -> Html {
  digits: Text = if rate < 0.1 {
    "<.1"
  } else {
    rate.to_fixed(if rate < 9.95 { 1 } else { 0 })
  }

  if frame.width < 5.5 * F64(max(digits.size, 3)) or frame.height < 12 { return "" }
  label(frame.x(0.5), frame.y(0.5) + 3, digits, :middle, 9, fill)
}

// The dot is set in from the corner, where the outline would hide it.
fn corner_mark(frame: Frame, fill: Literal) -> Html {
  inset = min(6.0, min(frame.width, frame.height) / 2.5)
  (x, y) = (px(frame.right() - inset), px(frame.top + inset))
  "<circle cx='{x}' cy='{y}' r='{px(inset / 3)}' fill='{fill}'/>"
}

// The white edge keeps the outline clear on any shade.
fn outline(frame: Frame) -> Html {
  Html.join([frame.outlined("white", 5.5), frame.outlined(accent, 3)])
}

// Labels every edge if there's room, and otherwise every second, fifth, tenth and so on from zero.
fn scale(axis: Axis, name: Str) -> Scale {
  stride = drawing.round_number(drawing.round_position(F64(axis.bands.ceil_div(20)))).to_int()
    else panic("a stride is a small whole number")
  spacing = (axis.edge(1) - axis.edge(0)) * stride
  var ticks = List<Tick>()
  for edge in 0..=axis.bands {
    if axis.edge(edge) % spacing == 0 {
      ticks.push(Tick { share: share(axis, edge), text: weather.show(axis.edge(edge)) })
    }
  }

  Scale { name, ticks }
}

fn swatch(top: F64, offset: F64, width: F64 = 20) -> Frame {
  Frame { left: whole_plot.left + offset, top, width, height: 16 }
}

fn caption(frame: Frame, words: Str) -> Html { label(frame.right() + 8, frame.bottom() - 4, words) }

pub fn legend(palette: Palette, top: F64) -> Html {
  var svg: Html = ""
  for shade, fill in shades {
    frame = swatch(top, 36 * F64(shade), width: 36)
    svg.add(frame.filled(fill))
    threshold: Text = if shade == 0 { ">0" } else { formats.rounded(palette.threshold(shade)) }
    svg.add(label(frame.left, frame.bottom() + 14, threshold, :middle, 11))
    if shade == shades.size - 1 { svg.add(caption(frame, "Passes per hour")) }
  }

  (quiet, unknown, brief, paused) =
    (swatch(top, 395), swatch(top, 570), swatch(top, 725), swatch(top, 910))
  Html.join([
    svg,
    quiet.filled(palette.fill(:no_bats)),
    caption(quiet, "Monitored, no bats"),
    unknown.filled(palette.fill(:never_monitored)),
    unknown.outlined(muted, 0.5),
    caption(unknown, "Never monitored"),
    corner_mark(brief, muted),
    brief.outlined(muted, 0.5),
    caption(brief, "Under 1 h of listening"),
    outline(paused),
    caption(paused, "Blades paused"),
  ])
}
