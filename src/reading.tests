// Reads the SVG back as a designer would, by the numbers on its grids.

pub type Pixel = (F64, F64)

// What's between each `before` and the `after` that follows it.
pub fn between(svg: Str, before: Str, after: Str) -> List<Text> {
  svg.split_text(before).list()[1..].map(rest => "{rest.cut_text(after).0}")
}

fn number(text: Str) -> F64 { text.to_float() else panic("the picture has a number here") }

fn pixel(text: Str, separator: Str) -> Pixel {
  (x, some(y)) = text.cut_text(separator) else panic("a point has two numbers")
  (number(x), number(y))
}

fn attribute(tag: Str, name: Str) -> F64 { number(between(tag, " {name}=\"", `"`)[0]) }

// The page's width and height.
pub fn page_size(svg: Str) -> Pixel { pixel(between(svg, `viewBox="0 0 `, `"`)[0], " ") }

// A piece of text, and where its baseline starts.
pub data Label { words: Text, x: F64, y: F64 }

pub fn labels(svg: Str) -> List<Label> {
  between(svg, "<text", "</text>").map(source => {
    (tag, some(words)) = source.cut('>') else panic("a tag is closed")
    Label { words, x: attribute(tag, "x"), y: attribute(tag, "y") }
  })
}

pub fn Label.is_about_lost_drift(self) -> Bool { @words.contains("of the drift") }

// The top and the bottom of each panel, strip and dot of the legend.
pub fn shape_heights(svg: Str) -> List<(F64, F64)> {
  panels = between(svg, `<rect class="panel"`, ">")
    .map(tag => (attribute(tag, "y"), attribute(tag, "y") + attribute(tag, "height")))
  dots = between(svg, `<circle class="mark`, ">").map(tag => {
    (middle, radius) = (attribute(tag, "cy"), attribute(tag, "r"))
    (middle - radius, middle + radius)
  })

  panels + dots
}

data Tick { label: F64, pixel: F64 }

fn by_ticks(ticks: [Tick], value: Int) -> F64 {
  (first, last) = (ticks[0], ticks[ticks.size - 1])
  first.pixel + (F64(value) - first.label) * (last.pixel - first.pixel) / (last.label - first.label)
}

pub type Panel { source: Text, across: List<Tick>, up: List<Tick> }

pub fn Panel.new(svg: Str, title: Str) -> Panel {
  [source] = between(svg, ">{title} <tspan", `<text class="title"`) else panic("one has this title")
  var across = List<Tick>(), up = List<Tick>()
  for grid_line in between(source, `<path class="grid" d="M`, "</text>") {
    label = number(grid_line.cut_last('>').1 else panic("a grid line has a label"))
    path = grid_line.cut('"').0
    if path.has('v') {
      across.push(Tick { label, pixel: pixel(path.cut('v').0, " ").0 })
    } else {
      up.push(Tick { label, pixel: pixel(path.cut('h').0, " ").1 })
    }
  }

  Panel { source, across, up }
}

pub fn Panel.place(self, across: Int, up: Int) -> Pixel {
  (by_ticks(@across, across), by_ticks(@up, up))
}

pub fn Panel.shows(self, points: [Pixel]) -> Bool {
  tag = between(@source, `<rect class="panel"`, ">")[0]
  (left, top) = (attribute(tag, "x"), attribute(tag, "y"))
  (right, bottom) = (left + attribute(tag, "width"), top + attribute(tag, "height"))
  points.all(((x, y)) => left <= x <= right and top <= y <= bottom)
}

pub fn Panel.line(self, class: Str) -> List<Pixel> {
  between(@source, "<polyline class=\"line {class}\" points=\"", `"`)[0]
    .words()
    .map(point => pixel(point, ","))
}

pub fn Panel.dots(self, kind: Str) -> List<Pixel> {
  between(@source, "<path class=\"dots {kind}\" d=\"", `"`)
    .flat_map(path => between(path, "M", "h0").map(dot => pixel(dot, " ")))
}

pub fn Panel.circle(self, class: Str) -> Pixel {
  tag = between(@source, "<circle class=\"{class}\"", ">")[0]
  (attribute(tag, "cx"), attribute(tag, "cy"))
}

// Where each path of this class starts.
pub fn starts(source: Str, class: Str) -> List<Pixel> {
  between(source, "<path class=\"{class}\" d=\"M", `"`)
    .map(path => pixel(path.cut('v').0.cut('m').0, " "))
}

pub fn Panel.starts(self, class: Str) -> List<Pixel> { starts(@source, class) }

// The cues' names, each with the middle of its baseline.
pub fn Panel.names(self) -> List<Label> {
  between(@source, `<text class="name"`, "\n").flat_map(rest => labels("<text{rest}"))
}

// The corners of the dashed line.
pub fn Panel.straight(self) -> List<Pixel> {
  between(@source, `<path class="straight" d="M`, `"`)[0].split('L').map(point => pixel(point, " "))
}

// A bar's edges, and the frames in its tooltip.
pub data Bar { left: F64, right: F64, first: Int, last: Int }

// The bars on the strip that's labelled `kind`.
pub fn bars(svg: Str, kind: Str) -> List<Bar> {
  strip = between(svg, ">{kind}</text>", "<text")[0]
  between(strip, "<rect class=\"mark {kind}\"", "</title>").map(tag => {
    expect attribute(tag, "y") == attribute(strip, "y") and attribute(tag, "height") > 0.0
    left = attribute(tag, "x")
    frames = tag.words().filter_map(word => word.to_int())
    Bar {
      left,
      right: left + attribute(tag, "width"),
      first: frames[0],
      last: frames[frames.size - 1],
    }
  })
}
