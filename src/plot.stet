// The parts that the picture's panels share: scales, grids and lines.
import markup

// A rectangle on the page, in pixels.
pub data Area { left: F64, top: F64, width: F64, height: F64 }

// Puts the values from `low` to `high` on the pixels from `first` to `last`.
pub data Scale { low: F64, high: F64, first: F64, last: F64 }

pub fn Scale.pixel(self, value: Int) -> F64 {
  @first + (F64(value) - @low) / (@high - @low) * (@last - @first)
}

// Whole, round values to label, at least `spacing` pixels apart.
fn Scale.ticks(self, spacing: F64) -> List<Int> {
  step = round_number_from(spacing * (@high - @low) / (@last - @first).abs())
  var ticks = List<Int>()
  var tick = (@low / F64(step)).ceil().to_int() else panic("a scale's ends are finite")
  while F64(tick * step) <= @high {
    ticks.push(tick * step)
    tick += 1
  }

  ticks
}

// The first of 1, 2, 5, 10, 20, 50 and so on that's at least `least`.
fn round_number_from(least: F64) -> Int {
  var power = 1
  loop {
    for digit in [1, 2, 5] {
      if F64(digit * power) >= least { return digit * power }
    }

    power *= 10
  }
}

// The lowest of `values` and the highest.
pub fn extent(values: [Int]) -> (F64, F64) {
  (F64(values.min() else panic("there's a value")), F64(values.max() else panic("there's a value")))
}

pub fn px(pixels: F64) -> Text { pixels.to_fixed(1) }

pub data Plot { area: Area, across: Scale, up: Scale }

pub fn Plot.new(area: Area, across: (F64, F64), up: (F64, F64)) -> Plot {
  Plot {
    area,
    across: Scale { low: across.0, high: across.1, first: area.left, last: area.left + area.width },
    up: Scale { low: up.0, high: up.1, first: area.top + area.height, last: area.top },
  }
}

pub fn Plot.place(self, across: Int, up: Int) -> (F64, F64) {
  (@across.pixel(across), @up.pixel(up))
}

// The panel's title, background, grid and labels.
pub fn Plot.backdrop(self, title: Str, units: Str) -> Html {
  Area { left, top, width, height } = @area
  var parts = List<Html>()
  parts.push("""
    <text class="title" x="{px(left)}" y="{px(top - 10.0)}">{title} <tspan class="units">{units}</tspan></text>
    <rect class="panel" x="{px(left)}" y="{px(top)}" width="{px(width)}" height="{px(height)}"/>

    """)

  for tick in @across.ticks(80.0) {
    x = px(@across.pixel(tick))
    parts.push("""
      <path class="grid" d="M{x} {px(top)}v{px(height)}"/>
      <text class="tick" x="{x}" y="{px(top + height + 16.0)}" text-anchor="middle">{tick}</text>

      """)
  }

  for tick in @up.ticks(26.0) {
    y = @up.pixel(tick)
    parts.push("""
      <path class="grid" d="M{px(left)} {px(y)}h{px(width)}"/>
      <text class="tick" x="{px(left - 6.0)}" y="{px(y + 4.0)}" text-anchor="end">{tick}</text>

      """)
  }

  Html.join(parts)
}

// Joins the points with a line. It leaves out those within half a pixel of the one before, so that
// a slow move doesn't make a huge file.
pub fn line(class: Str, count: Size, point_at: fn(Int) -> (F64, F64)) -> Html {
  var points = "", drawn = point_at(0)
  for index in 0..count {
    (x, y) = point_at(index)
    is_apart = (x - drawn.0).abs() >= 0.5 or (y - drawn.1).abs() >= 0.5
    if is_apart or index == 0 or index == count - 1 {
      points.add("{px(x)},{px(y)} ")
      drawn = (x, y)
    }
  }

  "<polyline class=\"line {class}\" points=\"{points.trim_end()}\"/>\n"
}

test "ticks are round numbers, with room between them" {
  expect Scale { low: -130.0, high: 420.0, first: 300.0, last: 0.0 }.ticks(50.0)
    == [-100, 0, 100, 200, 300, 400]
  expect Scale { low: 0.0, high: 2.0, first: 0.0, last: 900.0 }.ticks(50.0) == [0, 1, 2]
}

test "a line keeps its ends, and drops what can't be seen" {
  expect line("z", 5, index => (F64(index) * 0.2, 7.0)).text().contains(`"0.0,7.0 0.6,7.0 0.8,7.0"`)
}
