import ./checks
import ./cue { Cue, DriftSize, Ending }
import ./cues { LoneCue, Sample, SampleScene, crossing, vertical, with_drifts }
import ./reading { Panel, Pixel, between }
import ./scene { Scene }
import ./space { Axis }
import ./winch

fn picture_of(cue: LoneCue) -> Text { draw(cue.flown()) }

test "both views show the path from start to end, with up at the top" {
  [front, plan] = between(picture_of(crossing(300)), `"line flown" points="`, `"`)
    else panic("there are two views")

  // 6,000 mm across fill 380 pixels, so 2,000 down take 126.7, and 1,500 upstage take 95.
  expect front.starts_with("120.0,236.7 ") and front.ends_with(" 500.0,363.3")
  expect plan.starts_with("650.0,347.5 ") and plan.ends_with(" 1030.0,252.5")
}

test "each frame near a limit has a dot on the path" {
  svg = picture_of(crossing(169))
  expect svg.contains("135 frames at 90% or more of the speed limit (peak 40, limit 40)")
  expect between(svg, `"dots speed" d="`, `"`).map(dots => dots.count("M")) == [135, 135]
  front = between(svg, `"dots acceleration" d="`, `"`)[0]
  expect front.starts_with("M120 237h0") and front.ends_with("M500 363h0")
}

test "a cue that stays clear of its limits has no dots" {
  cue = LoneCue { ..crossing(1000), limits: winch.Limits { speed: 40, acceleration: 4 } }
  expect not picture_of(cue).contains(`class="dots`)
}

test "a prop that stays still can be drawn" {
  cue = crossing(each(0, 1, 50))
  svg = picture_of(LoneCue { ..cue, end: cue.start })
  expect not svg.contains("NaN") and not svg.contains("inf")
}

test "the strips mark the frames near each limit" {
  svg = picture_of(crossing(169))
  expect between(svg, `<rect class="mark `, `"`) == ["speed", "acceleration", "acceleration"]
  expect between(svg, "<title>frames ", "<") == ["18 to 152", "0 to 19", "150 to 169"]

  // Frame 18 of 169 is 105.4 pixels into a strip that starts at 80, and a bar overhangs by 1.
  expect svg.contains(`<rect class="mark speed" x="184.4" y="968.0" width="787.0"`)
}

test "a speed at the limit is drawn on the limit's line" {
  svg = picture_of(crossing(169))
  expect between(svg, `"limit speed" d="M80.0 `, "h") == ["715.7", "924.3"]
  speeds = between(svg, `"line x" points="`, `"`)[0]
  expect speeds.starts_with("80.0,820.0 ") and speeds.contains(" 197.2,715.7 ")
}

test "the lines about lost drift are on the page, by the heading and clear of all else" {
  // The move takes all of the speed, so each axis that's asked to drift loses it.
  end = space.Point { x: 3000, y: 6000, z: 0 }
  (drift, period, count) = each(
    (DriftSize { x: 0, y: 0, z: 0 }, 150, 0),
    (DriftSize { x: 0, y: 0, z: 900 }, 150, 1),
    (DriftSize { x: 900, y: 900, z: 0 }, 150, 2),
    (DriftSize { x: 900, y: 900, z: 900 }, 150, 3),
    (DriftSize { x: 900, y: 900, z: 900 }, 300, 4),
    (DriftSize { x: 900, y: 900, z: 900 }, winch.max_frames, 4),
  )

  svg = picture_of(LoneCue { ..crossing(169), end, drift, period })
  (width, height) = reading.page_size(svg)
  (labels, shapes) = (reading.labels(svg), reading.shape_heights(svg))
  expect svg.contains("width=\"{width}\" height=\"{height}\"")
  expect labels.all(label => label.y + 4.0 <= height) and shapes.all(shape => shape.1 <= height)

  // The rest of the page moves down together, and not at all if there are no lines.
  shift = 20.0 * F64(count)
  usual = reading.shape_heights(picture_of(crossing(169)))
  expect (width, height) == (1110.0, 1030.0 + shift)
  expect shapes == usual.map(((top, bottom)) => (top + shift, bottom + shift))

  // Each has a row to itself. The type is 13 pixels high, and averages under 9 wide.
  lines = labels.filter(label => label.is_about_lost_drift())
  expect lines.size == count
  for line in lines {
    expect 0.0 <= line.x and line.x + 9.0 * F64(line.words.size) <= width
    expect 66.0 < line.y <= 160.0
    expect labels.count(label => (label.y - line.y).abs() < 18.0) == 1
    expect shapes.all(((top, _)) => top >= line.y + 8.0)
  }
}

// What the hardest-working axis does at each frame, worked out from the positions alone.
data Effort { kind: Str, limit: Int, by_frame: List<Int> }

fn Effort.is_near(self, frame: Int) -> Bool { 10 * @by_frame[frame] >= 9 * @limit }

fn Effort.near_frames(self) -> List<Int> {
  List.filled_by(@by_frame.size, frame => frame).filter(frame => @is_near(frame))
}

fn hardest(flown: Flight, measure: fn([Int]) -> List<Int>) -> List<Int> {
  (x, y, z) = (measure(flown.x), measure(flown.y), measure(flown.z))
  List.filled_by(flown.x.size, frame => max(x[frame].abs(), max(y[frame].abs(), z[frame].abs())))
}

fn efforts(flown: Flight) -> List<Effort> {
  limits = flown.scene.limits
  [
    Effort {
      kind: "speed",
      limit: limits.speed,
      by_frame: hardest(flown, track => checks.steps_of(track)),
    },
    Effort {
      kind: "acceleration",
      limit: limits.acceleration,
      by_frame: hardest(flown, track => checks.changes_of(track)),
    },
  ]
}

fn whole(pixels: F64) -> Int { pixels.round().to_int() else panic("a pixel is finite") }

// The whole pixels that a point may round to, as a reading off the grid can be a little out.
fn roundings(point: Pixel) -> List<(Int, Int)> {
  [-0.25, 0.25].flat_map(dx => [-0.25, 0.25].map(dy => (whole(point.0 + dx), whole(point.1 + dy))))
}

fn expect_dots(panel: Panel, across: [Int], up: [Int], effort: Effort) {
  dots = panel.dots(effort.kind)
  expect panel.shows(dots)

  drawn = Set.of(dots.map(((x, y)) => (whole(x), whole(y))))
  var allowed = Set<(Int, Int)>()
  for frame in effort.near_frames() {
    places = roundings(panel.place(across[frame], up[frame]))
    expect places.any(place => drawn.has(place))
    allowed.extend(places)
  }

  expect allowed.has_all(drawn)
}

// The strips have no grid of their own, and are read by the speed chart's.
fn expect_bars(svg: Str, effort: Effort) {
  chart = Panel(svg, "Speed")
  var barred = List<Int>()
  for bar in reading.bars(svg, effort.kind) {
    expect effort.is_near(bar.first) and effort.is_near(bar.last)
    expect (bar.left + 1.0 - chart.place(bar.first, 0).0).abs() <= 0.25
    expect (bar.right - 1.0 - chart.place(bar.last, 0).0).abs() <= 0.25

    // A bar hides no calm stretch of more than a pixel.
    var latest = bar.first
    for frame in bar.first..=bar.last {
      if effort.is_near(frame) {
        barred.push(frame)
        latest = frame
      }

      expect chart.place(frame, 0).0 - chart.place(latest, 0).0 <= 1.01
    }
  }

  expect barred == effort.near_frames()
}

fn expect_marks(flown: Flight) {
  svg = draw(flown)
  for effort in efforts(flown) {
    expect_dots(Panel(svg, "From the front"), flown.x, flown.z, effort)
    expect_dots(Panel(svg, "From above"), flown.x, flown.y, effort)
    expect_bars(svg, effort)

    count = effort.near_frames().size.with_noun("frame", "frames")
    peak = effort.by_frame.max() else panic("there are frames")
    expect svg.contains(
      ">{count} at 90% or more of the {effort.kind} limit (peak {peak}, limit {effort.limit})<"
    )
  }
}

// A bob that's too lively for the winch, so it comes near a limit now and then, for a frame or two.
fn restless(duration: winch.Frames, limits: winch.Limits) -> Flight {
  LoneCue {
    ..crossing(duration),
    limits,
    drift: DriftSize { x: 0, y: 300, z: 900 },
    period: 20,
  }.flown()
}

const speed_bound = winch.Limits { speed: 40, acceleration: 30 }
const acceleration_bound = winch.Limits { speed: 400, acceleration: 10 }

test "any cue is marked at the frames near a limit, and nowhere else" (sample: Sample) {
  expect_marks(sample.cue().flown())
}

test "a cue with more frames than the strips have pixels loses no mark" {
  // The strips are 990 pixels wide.
  flown = restless(each(990, 991, 1981, 20_000), each(speed_bound, acceleration_bound))
  expect efforts(flown).any(effort => effort.near_frames().size > 1)
  expect_marks(flown)
}

test "a long cue that's near a limit on most frames loses no mark" {
  limits = winch.Limits { speed: 2, acceleration: 1 }
  expect_marks(restless(each(3001, 3500, 10_000), limits))
}

// A dot is a stroke of no length, which a browser only paints if it has a round cap.
test "the style sheet makes the marks visible" {
  expect picture_of(crossing(169)).contains(
    each(
      ".dots \{ stroke: currentColor; stroke-linecap: round }",
      ".dots.speed \{ stroke-width: 9 }",
      ".dots.acceleration \{ stroke-width: 5 }",
      ".mark \{ fill: currentColor }",
      ".speed \{ color: #e0455a }",
      ".acceleration \{ color: #f5b027 }",
    )
  )
}

// Whether, within a pixel or two of each of `points`, `others` go as high and as low as it does.
// A line may skip a point that's within half a pixel of the one before.
fn are_spanned(points: [Pixel], others: [Pixel]) -> Bool {
  var spans = Map<Int, (F64, F64)>()
  for (x, y) in others {
    for column in whole(x) - 2..=whole(x) + 2 {
      edit span = spans.get_or_insert(column, (y, y))
      span = (min(span.0, y), max(span.1, y))
    }
  }

  points.all(
    ((x, y)) => spans.get(whole(x)) is some((top, bottom)) and top - 0.75 <= y <= bottom + 0.75
  )
}

// The curve has every peak of `values`, and none of its own.
fn expect_curve(chart: Panel, axis: Axis, values: [Int]) {
  drawn = chart.line(axis.name)
  actual = List.filled_by(values.size, frame => chart.place(frame, values[frame]))
  expect chart.shows(drawn)
  expect are_spanned(actual, drawn)
  expect are_spanned(drawn, actual)
}

fn expect_charts(flown: Flight) {
  svg = draw(flown)
  expect_curve(Panel(svg, "Height"), :z, flown.z)
  for axis, track in [flown.x, flown.y, flown.z] {
    expect_curve(Panel(svg, "Speed"), Axis.all[axis], checks.steps_of(track)[..track.size])
  }
}

test "the charts of any cue show its height and its speeds" (sample: Sample) {
  expect_charts(sample.cue().flown())
}

test "a cue with more frames than the charts have pixels loses no peak" {
  // At 50,000 frames, each pixel holds more than two whole bobs.
  expect_charts(restless(each(990, 991, 1981, 50_000), each(speed_bound, acceleration_bound)))
}

test "the speed limit is drawn unless it's over four times the peak" {
  (speed, lines) = each((32, 2), (33, 0))
  cue = LoneCue { ..crossing(1000), limits: winch.Limits { speed, acceleration: 3 } }
  svg = picture_of(cue)
  expect svg.contains("(peak 8, limit {speed})") and svg.count(`class="limit speed"`) == lines
}

fn is_beside(a: Pixel, b: Pixel) -> Bool { max((a.0 - b.0).abs(), (a.1 - b.1).abs()) <= 0.25 }

fn expect_path(panel: Panel, across: [Int], up: [Int]) {
  drawn = panel.line("flown")
  actual = List.filled_by(across.size, frame => panel.place(across[frame], up[frame]))
  expect panel.shows(drawn)
  expect are_spanned(actual, drawn) and are_spanned(drawn, actual)
  expect is_beside(panel.circle("start"), actual[0])
  expect is_beside(panel.circle("end"), actual[actual.size - 1])
}

test "the views of any cue show its path, its start and its end" (sample: Sample) {
  flown = sample.cue().flown()
  svg = draw(flown)
  expect_path(Panel(svg, "From the front"), flown.x, flown.z)
  expect_path(Panel(svg, "From above"), flown.x, flown.y)
}

test "any scene has the marks, curves and paths of a cue" (sample: SampleScene) {
  flown = flight.plan(sample.scene())
  expect_marks(flown)
  expect_charts(flown)

  svg = draw(flown)
  expect_path(Panel(svg, "From the front"), flown.x, flown.z)
  expect_path(Panel(svg, "From above"), flown.x, flown.y)
}

// Whether each of either list is beside one of the other.
fn are_same_places(drawn: [Pixel], actual: [Pixel]) -> Bool {
  drawn.all(a => actual.any(b => is_beside(a, b)))
    and actual.all(a => drawn.any(b => is_beside(a, b)))
}

test "any scene shows each join and each position, as a float or a landing" (sample: SampleScene) {
  scene = sample.scene()
  svg = draw(flight.plan(scene))
  for title in ["Height", "Speed"] {
    chart = Panel(svg, title)
    for ending in Ending.all {
      joins = scene.cues[..scene.cues.size - 1].filter(cue => cue.drawn_ending == ending)
      expect are_same_places(
        chart.starts("join {ending.name}").map(((x, _)) => (x, 0.0)),
        joins.map(cue => (chart.place(cue.last_frame, 0).0, 0.0)),
      )
    }
  }

  for (title, upward) in [("From the front", Axis.z), ("From above", Axis.y)] {
    view = Panel(svg, title)
    corners = [scene.start] + scene.cues.map(cue => cue.end)
    expect are_same_places(
      view.straight(),
      corners.map(point => view.place(point.x, point.on(upward))),
    )
    for ending in Ending.all {
      drawn = view.starts("position {ending.name}")
      cues = scene.cues.filter(cue => cue.drawn_ending == ending)
      expect view.shows(drawn)
      expect are_same_places(drawn, cues.map(cue => view.place(cue.end.x, cue.end.on(upward))))
    }
  }
}

// A hang of 990 frames in all has a frame to each pixel.
fn hangs(rows: [(Str, Int)]) -> Scene {
  limits = winch.Limits { speed: 40, acceleration: 3 }
  scene = vertical(limits, 250, rows.map(((_, duration)) => (duration, 0, Ending.land)))
  var cues = List<Cue>()
  for index, cue in scene.cues { cues.push(Cue { ..cue, origin: :sheet(rows[index].0) }) }
  Scene { ..scene, cues }
}

test "a name is shown in the middle of its cue, if it fits between the joins" {
  scene = hangs([("облако", 45), ("fly up", 44), ("雲雲雲", 44), ("a & <b>", 457), ("out", 400)])
  chart = Panel(draw(flight.plan(scene)), each("Height", "Speed"))
  expect chart.names().map(name => (name.words, name.x))
    == [("облако", 102.5), ("a &amp; &lt;b&gt;", 441.5), ("out", 870.0)]
  expect chart.shows(chart.names().map(name => (name.x, name.y)))
}

test "a scene's heading counts its cues and frames, and a legend tells the endings apart" {
  (scene, length) = each(
    (hangs([("a", 300)]), "1 cue and 300 frames"),
    (hangs([("a", 300), ("b", 750), ("c", 300)]), "3 cues and 1,350 frames"),
  )

  svg = draw(flight.plan(scene))
  expect svg.contains(">From 0,0,0 to 0,0,0 in {length} · drift 0,0,250 · ")

  legend = svg.cut_text(`<text class="title"`).0
  for ending in Ending.all {
    [words] = reading.labels(legend).filter(label => label.words == "a cue that {ending.name}s")
      else panic("the legend has a row for each ending")
    expect reading.starts(legend, "position {ending.name}") == [(words.x - 18.0, words.y - 4.0)]
    expect reading.starts(legend, "join {ending.name}") == [(words.x - 38.0, words.y - 12.0)]
  }
}

test "a scene's heading gives the drift only if every cue has the same" {
  usual = DriftSize { x: 10, y: 20, z: 30 }
  (other, words) = each(
    (usual, "10,20,30"),
    (DriftSize { ..usual, x: 11 }, "by cue"),
    (DriftSize { ..usual, y: 0 }, "by cue"),
    (DriftSize { ..usual, z: 29 }, "by cue"),
  )

  odd_one = each(0..3)
  scene = with_drifts(hangs([("a", 300), ("b", 300), ("c", 300)]), index => if index == odd_one {
    other
  } else {
    usual
  })

  expect draw(flight.plan(scene)).contains(" 900 frames · drift {words} · period 150 · ")
}

test "the style sheet tells floats from landings, and doesn't fill in the dashed line" {
  expect draw(flight.plan(hangs([("a", 300)]))).contains(
    each(
      ".straight \{ fill: none }",
      ".join \{ stroke: #25364d;",
      ".join.float \{ stroke-dasharray: 2 3 }",
      ".position.land \{ fill: #25364d;",
      ".position.float \{ fill: none; stroke: #12a08c;",
    )
  )
}

test "a cue by itself has none of a scene's extras" {
  expect not picture_of(crossing(300))
    .contains(each(`class="join`, "position", "cue", `class="name"`))
}

test "the page grows to hold every line about lost drift, however long its name" {
  name = "a very long name ".repeat(20)
  svg = draw(flight.plan(hangs(List.filled(30, ("short", 9)) + [(name[..], 9)])))
  (width, height) = reading.page_size(svg)
  lines = reading.labels(svg).filter(label => label.is_about_lost_drift())
  expect lines.size == 31 and height == 1030.0 + 31.0 * 20.0
  for line in lines {
    expect line.x + 9.0 * F64(line.words.size) <= width
    expect reading.shape_heights(svg).all(((top, _)) => top >= line.y + 8.0)
  }
}
