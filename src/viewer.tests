// Reads an SVG as a person would: by what's painted where, and by the words beside it. It knows
// none of the drawing code's colors, ids or positions.
import ./drawing { Frame }
import ./weather { Measure }

// An opening tag, with the text that follows it.
pub data Element { name: Text, attributes: Map<Text, Text>, text: Text }

fn Element.new(source: Str) -> Element? {
  (tag, text) = source.cut('>')
  if tag.starts_with("/") { return none }
  (name, rest) = tag.cut(' ')
  pieces = (rest else "").split('\'').list()
  var attributes = Map<Text, Text>()
  for at in 1..pieces.size by 2 {
    attributes[pieces[at - 1].trim().trim_suffix("=")] = pieces[at]
  }

  Element { name, attributes, text: (try text).replace("&lt;", "<").replace("&gt;", ">") }
}

pub fn Element.has(self, name: Str, value: Str) -> Bool { @attributes.get(name) == value }

pub fn Element.number(self, name: Str) -> F64 {
  number_in(@attributes.get(name) else panic("the attribute is missing"))
}

pub fn number_in(text: Str) -> F64 {
  text.replace(",", "").trim_prefix(">").trim_suffix("%").to_float() else panic("not a number")
}

pub fn Element.frame(self) -> Frame {
  Frame {
    left: @number("x"),
    top: @number("y"),
    width: @number("width"),
    height: @number("height"),
  }
}

// Positions are written to a hundredth of a pixel.
pub fn is_near(one: F64, other: F64) -> Bool { (one - other).abs() < 0.05 }

pub fn is_inside(x: F64, y: F64, frame: Frame) -> Bool {
  frame.left <= x <= frame.left + frame.width and frame.top <= y <= frame.top + frame.height
}

pub data Page { elements: List<Element>, paint: List<(Frame, Text)> }

pub fn Page.new(svg: Str) -> Page {
  elements = svg.split('<').filter_map(source => Element.new(source))
  var paint = List<(Frame, Text)>()
  for element in elements {
    fill = element.attributes.get("fill") else continue
    if element.name == "rect" and element.attributes.has("x") and fill != "none" {
      paint.push((element.frame(), fill))
    }
  }

  Page { elements, paint }
}

pub fn Page.all(self, name: Str) -> List<Element> { @elements.filter(each => each.name == name) }

pub fn Page.label(self, words: Str) -> Element {
  @elements.first_where(each => each.name == "text" and each.text == words)
    else panic("the label is missing")
}

pub fn Page.labels_in(self, frame: Frame) -> List<Element> {
  @elements.filter(
    each => each.name == "text" and is_inside(each.number("x"), each.number("y"), frame)
  )
}

pub fn Page.has_dot_in(self, frame: Frame) -> Bool {
  @elements.any(
    each => each.name == "circle" and is_inside(each.number("cx"), each.number("cy"), frame)
  )
}

// Returns the fill of the topmost rectangle at a point.
pub fn Page.fill_at(self, x: F64, y: F64) -> Text? {
  (try @paint.last_where(((frame, _)) => is_inside(x, y, frame))).1
}

pub fn Page.fill_of(self, frame: Frame) -> Text? {
  @fill_at(frame.left + frame.width / 2, frame.top + frame.height / 2)
}

// Returns the topmost rectangle that's just left of a caption in the legend.
pub fn Page.swatch(self, words: Str) -> Element {
  caption = @label(words)
  (x, y) = (caption.number("x") - 15, caption.number("y") - 4)
  @elements.last_where(
    each => each.name == "rect" and each.attributes.has("x") and is_inside(x, y, each.frame())
  ) else panic("the caption has no swatch")
}

// One axis of a chart. Each tick is a value and the pixel that it's marked at.
pub data Ruler { name: Text, ticks: List<(F64, F64)> }

pub fn Ruler.pixel(self, value: F64) -> F64 {
  (low, start) = @ticks[0]
  (high, end) = @ticks[@ticks.size - 1]
  start + (end - start) * (value - low) / (high - low)
}

pub fn Ruler.is_even(self) -> Bool {
  @ticks.all(((value, pixel)) => is_near(@pixel(value), pixel))
}

pub data Chart { frame: Frame, across: Ruler, up: Ruler }

// Finds the chart below a heading, and reads its axes from their tick marks.
pub fn Page.chart(self, heading: Str) -> Chart {
  title = @label(heading)
  (x, y) = (title.number("x") + 1, title.number("y") + 40)
  border = @all("rect")
      .filter(each => each.has("fill", "none") and is_inside(x, y, each.frame()))
      .max_by(each => each.number("width") * each.number("height"))
    else panic("the chart has no border")
  frame = border.frame()
  bottom = frame.top + frame.height
  var across = List<(F64, F64)>(), up = List<(F64, F64)>()
  for at, mark in @elements {
    if mark.name != "line" or not is_inside(mark.number("x2"), mark.number("y1"), frame) {
      continue
    }

    label = @elements[at + 1]
    if mark.number("y2") > bottom {
      expect is_near(label.number("x"), mark.number("x1"))
      across.push((number_in(label.text), mark.number("x1")))
    } else if mark.number("x1") < frame.left {
      expect (label.number("y") - mark.number("y1")).abs() < 5
      up.push((number_in(label.text), mark.number("y1")))
    }
  }

  // The upright name is turned by a right angle, so its x and y are swapped.
  below = @labels_in(Frame { ..frame, top: bottom + 30, height: 20 })
  beside =
    @labels_in(Frame { left: -bottom, top: frame.left - 60, width: frame.height, height: 30 })
  Chart {
    frame,
    across: Ruler { name: below[0].text, ticks: across },
    up: Ruler { name: beside[0].text, ticks: up },
  }
}

// Returns where the heat map's axes put the weather between two winds and two temperatures.
pub fn place_on(map: Chart, calm: Measure, windy: Measure, cold: Measure, warm: Measure) -> Frame {
  (left, top) = (map.across.pixel(F64(calm)), map.up.pixel(F64(warm)))
  Frame {
    left,
    top,
    width: map.across.pixel(F64(windy)) - left,
    height: map.up.pixel(F64(cold)) - top,
  }
}

pub fn coincide(one: Frame, other: Frame) -> Bool {
  is_near(one.left, other.left)
    and is_near(one.top, other.top)
    and is_near(one.width, other.width)
    and is_near(one.height, other.height)
}

// Returns each shade in the legend, with the rate that's written below its left edge.
pub fn legend_shades(page: Page) -> List<(F64, Text?)> {
  darkest = page.swatch("Passes per hour").frame()
  row = Frame { left: 0, top: darkest.bottom(), width: darkest.right(), height: 20 }
  page.labels_in(row)
    .map(each => (number_in(each.text), page.fill_at(each.number("x") + 1, darkest.top + 1)))
}

pub fn microjoules_in_unit(axis_name: Str) -> F64 {
  match axis_name {
    "Lost energy (kWh)" => 3.6e12
    "Lost energy (MWh)" => 3.6e15
    else => panic("the axis has no unit of energy")
  }
}

// Allows more for each letter than Helvetica needs.
pub fn space_for(text: Element) -> Frame {
  size = text.number("font-size")
  width = 0.6 * size * F64(text.text.char_count())
  before = if text.has("text-anchor", "start") {
    0.0
  } else if text.has("text-anchor", "end") {
    width
  } else {
    width / 2
  }

  (left, top) = (text.number("x") - before, text.number("y") - 0.8 * size)

  // An upright name is placed before it's turned.
  if text.number("x") < 0 {
    return Frame { left: top, top: -left - width, width: size, height: width }
  }

  Frame { left, top, width, height: size }
}

pub fn overlap(one: Frame, other: Frame) -> Bool {
  one.left < other.right()
    and other.left < one.right()
    and one.top < other.bottom()
    and other.top < one.bottom()
}

// Whether this label is on the page, and touches no other label or rectangle.
pub fn Page.shows_clearly(self, words: Str) -> Bool {
  (root, space) = (@elements[0], space_for(@label(words)))
  parts = @all("text").map(space_for) + @all("rect")[1..].map(each => each.frame())
  space.left >= 0
    and space.top >= 0
    and space.right() <= root.number("width")
    and space.bottom() <= root.number("height")
    and parts.count(part => overlap(part, space)) == 1
}

// Returns the rectangles that have the color of the legend's outline. Each has to be visible, and
// to leave its inside clear.
pub fn Page.outlines(self) -> List<Frame> {
  key = @swatch("Blades paused")
  color = key.attributes.get("stroke") else panic("the key has no outline")
  outlines = @all("rect").filter(each => each.has("stroke", color) and each != key)
  expect outlines.all(each => each.has("fill", "none") and each.number("stroke-width") >= 1)
  outlines.map(each => each.frame())
}

fn Element.is_circle_over(self, x: F64, y: F64) -> Bool {
  @name == "circle" and (@number("cx") - x).hypot(@number("cy") - y) <= @number("r")
}

// Returns what a browser shows over the topmost circle at a point. That's the circle's own title,
// or else that of the nearest element around it.
pub fn hover_text(svg: Str, x: F64, y: F64) -> Text? {
  var open = List<(Element, Text?)>(), shown: Text? = none
  for source in svg.split('<') {
    if Element.new(source) is some(element) {
      if element.name == "title" { open[open.size - 1].1 = element.text }
      title: Text? = if open.last() is some((_, outer)) { outer } else { none }
      open.push((element, title))
    }

    if source.starts_with("/") or source.cut('>').0.ends_with("/") {
      (element, title) = open.pop() else panic("the tags don't match")
      if element.is_circle_over(x, y) { shown = title }
    }
  }

  shown
}

// Expects each mark to show its own words, or those of the last one that's drawn over its middle.
pub fn expect_hover_texts(svg: Str, marks: [Element], words: [Text]) {
  for mark in marks {
    (x, y) = (mark.number("cx"), mark.number("cy"))
    top = marks.find_last_where(each => each.is_circle_over(x, y)) else panic("it covers itself")
    expect hover_text(svg, x, y) == words[top]
  }
}
