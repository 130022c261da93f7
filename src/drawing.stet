// What the two charts have in common.
import markup

pub const ink = "#1f2430"
pub const muted = "#5c6470"
pub const accent = "#00838f"  // Only the chosen limits have this color.

// A rectangle in pixels.
pub data Frame { left: F64, top: F64, width: F64, height: F64 }

pub fn Frame.right(self) -> F64 { @left + @width }

pub fn Frame.bottom(self) -> F64 { @top + @height }

// A share runs from 0 at the left or the bottom to 1 at the other side.
pub fn Frame.x(self, share: F64) -> F64 { @left + share * @width }

pub fn Frame.y(self, share: F64) -> F64 { @bottom() - share * @height }

pub type Pixels = Decimal(2)

pub fn px(value: F64) -> Pixels {
  Pixels.from_float(value, :half_up) else panic("it's on the page")
}

pub fn Frame.filled(self, fill: Literal) -> Html {
  "<rect x='{px(@left)}' y='{px(@top)}' width='{px(@width)}' height='{px(@height)}' fill='{fill}'/>"
}

pub fn Frame.outlined(self, stroke: Literal, thickness: F64) -> Html {
  """
    <rect x='{px(@left)}' y='{px(@top)}' width='{px(@width)}' height='{px(@height)}'
      fill='none' stroke='{stroke}' stroke-width='{px(thickness)}'/>
    """
}

pub fn line(x1: F64, y1: F64, x2: F64, y2: F64, stroke: Literal) -> Html {
  "<line x1='{px(x1)}' y1='{px(y1)}' x2='{px(x2)}' y2='{px(y2)}' stroke='{stroke}'/>\n"
}

pub type Anchor = start | middle | end

pub fn label(
  x: F64,
  y: F64,
  words: Str,
  anchor: Anchor = :start,
  size: Int = 12,
  fill: Literal = muted,
) -> Html {
  "<text x='{px(x)}' y='{px(y)}' text-anchor='{anchor}' font-size='{size}' fill='{fill}'>{words}</text>\n"
}

pub fn bold(content: Html) -> Html { "<g font-weight='bold'>{content}</g>" }

pub data Tick { share: F64, text: Text }

pub data Scale { name: Text, ticks: List<Tick> }

pub fn Frame.heading(self, words: Str) -> Html {
  bold(label(@left, @top - 14, words, size: 14, fill: ink))
}

pub fn Frame.heading_with_note(self, words: Str, note: Str) -> Html {
  raised = Frame { ..self, top: @top - 19 }
  Html.join([raised.heading(words), label(@left, @top - 14, note, size: 14, fill: accent)])
}

// Draws a chart's border, with its heading above and its scales below and to the left.
pub fn Frame.axes(self, heading: Html, across: Scale, up: Scale) -> Html {
  var svg = @outlined(muted, 1)
  svg.add(heading)
  for tick in across.ticks {
    x = @x(tick.share)
    svg.add(line(x, @bottom(), x, @bottom() + 5, muted))
    svg.add(label(x, @bottom() + 19, tick.text, :middle))
  }

  for tick in up.ticks {
    y = @y(tick.share)
    svg.add(line(@left - 5, y, @left, y, muted))
    svg.add(label(@left - 9, y + 4, tick.text, :end))
  }

  svg.add(label(@x(0.5), @bottom() + 40, across.name, :middle, 13, ink))
  upright = label(-@y(0.5), @left - 48, up.name, :middle, 13, ink)
  svg.add("<g transform='rotate(-90)'>{upright}</g>")
  svg
}

// Returns the number at this position in … 0.2, 0.5, 1, 2, 5, 10 …, where 1 is at position 0.
pub fn round_number(position: Int) -> F64 {
  digit = [1.0, 2.0, 5.0][position.floor_mod(3)]
  exponent = position.floor_div(3)
  if exponent < 0 { digit / 10.0.powi(-exponent) } else { digit * 10.0.powi(exponent) }
}

// Returns the position of the first round number that isn't below the value.
pub fn round_position(value: F64) -> Int {
  require value > 0

  var position = 0
  while round_number(position) < value { position += 1 }
  while round_number(position - 1) >= value { position -= 1 }
  position
}

expect [0.013, 0.2, 1.0, 1.1, 420.0].map(value => round_number(round_position(value)))
  == [0.02, 0.2, 1.0, 2.0, 500.0]
