// The prop's path, as it's seen from one side of the stage.
import markup
import ./flight { Flight }
import ./landmarks
import ./plot { Area, Plot, px }
import ./space { Axis }
import ./strain { Marks }

// A prop that barely moves is shown in at least this many millimetres.
const least_span = 20.0

// The least and the most of the track and of the cues' positions, which a float may never reach.
fn reach(flown: Flight, axis: Axis) -> (F64, F64) {
  (least, most) = plot.extent(flown.track(axis))
  (least_cue, most_cue) = plot.extent(flown.scene.cues.map(cue => Int(cue.end.on(axis))))
  (min(least, least_cue), max(most, most_cue))
}

// Fits both axes in the area at the same scale, so that the path keeps its shape.
fn fit(area: Area, flown: Flight, upward: Axis) -> Plot {
  (left, right) = reach(flown, :x)
  (bottom, top) = reach(flown, upward)
  mm_per_pixel = max(
    max(right - left, least_span) / (area.width - 80.0),
    max(top - bottom, least_span) / (area.height - 70.0),
  )

  Plot(
    area,
    around((left + right) / 2.0, area.width * mm_per_pixel),
    around((bottom + top) / 2.0, area.height * mm_per_pixel),
  )
}

fn around(middle: F64, span: F64) -> (F64, F64) { (middle - span / 2.0, middle + span / 2.0) }

// A dot for each marked frame. Frames that fall on the same pixel share one.
fn dots(marks: Marks, place: fn(Int) -> (F64, F64)) -> Html {
  var drawn = Set<Text>()
  for frame in marks.frames {
    (x, y) = place(frame)
    drawn.add("M{x.round()} {y.round()}h0")
  }

  if drawn.is_empty() { return "" }
  "<path class=\"dots {marks.kind.name}\" d=\"{drawn.keys().join("")}\"/>\n"
}

// Draws x across and `upward` up. The dots go on last, so that nothing hides them.
pub fn draw(area: Area, title: Str, flown: Flight, upward: Axis, marks: [Marks]) -> Html {
  panel = fit(area, flown, upward)
  (across, up) = (flown.track(:x), flown.track(upward))
  last = across.size - 1
  (start_x, start_y) = panel.place(across[0], up[0])
  (end_x, end_y) = panel.place(across[last], up[last])
  marked = marks.map(each_kind => dots(each_kind, frame => panel.place(across[frame], up[frame])))
  path = plot.line("flown", across.size, frame => panel.place(across[frame], up[frame]))

  stops = flown.scene.cues.map(cue => (Int(cue.end.x), Int(cue.end.on(upward)), cue.drawn_ending))
  var straight = "M{px(start_x)} {px(start_y)}"
  for (x, y, _) in stops {
    straight.add("L{px(panel.across.pixel(x))} {px(panel.up.pixel(y))}")
  }

  positions = if flown.scene.is_from_sheet() { landmarks.on_view(panel, stops) } else { [] }

  """
    {panel.backdrop(title, "x and {upward.name}, mm")}<g transform="translate({px(end_x)} {px(end_y)})">
    <path class="cloud" d="M-17 11a9 9 0 0 1-1-18a12 12 0 0 1 22-5a9 9 0 0 1 13 6a8.5 8.5 0 0 1 0 17z"/>
    </g>
    <path class="straight" d="{straight}"/>
    {path}<circle class="start" cx="{px(start_x)}" cy="{px(start_y)}" r="7"/>
    <circle class="end" cx="{px(end_x)}" cy="{px(end_y)}" r="3.5"/>
    {positions}{marked}
    """
}
