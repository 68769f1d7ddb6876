// The panels that run from the first frame to the last.
import markup
import ./flight { Flight }
import ./landmarks
import ./plot { Area, Plot, px }
import ./space { Axis }
import ./strain { Kind, Marks }

// A cue of no duration still needs a scale with some width.
fn frame_range(flown: Flight) -> (F64, F64) { (0.0, F64(max(flown.x.size - 1, 1))) }

fn frames_per_pixel(panel: Plot) -> Int {
  (panel.across.high / panel.area.width).ceil().to_int() else panic("a panel has a width")
}

// Whether `drawn` has a frame that's at least as high as `frame`, and one that's at least as low,
// each less than `reach` frames from it.
spec fn is_spanned(values: [Int], frame: Int, drawn: [Int], reach: Int) -> Bool {
  (any kept in drawn {
    (kept - frame).abs() < reach and values.get(kept) is some(value) and value >= values[frame]
  })
    and any kept in drawn {
      (kept - frame).abs() < reach and values.get(kept) is some(value) and value <= values[frame]
    }
}

// The frames worth drawing: of those that share a pixel, the lowest and the highest.
fn extremes(values: [Int], frames_per_pixel: Int) -> List<Int> {
  require frames_per_pixel >= 1

  // No peak or trough is lost, and none is moved out of its pixel.
  claim every kept in result { 0 <= kept < values.size }
  claim every frame in 0..values.size { is_spanned(values, frame, result, frames_per_pixel) }

  var frames = List<Int>()
  for first in 0..values.size by frames_per_pixel {
    column = values[first..].first_items(frames_per_pixel)
    lowest = column.find_min_by(value => value) else panic("a column has a frame")
    highest = column.find_max_by(value => value) else panic("a column has a frame")
    frames.extend([first + min(lowest, highest), first + max(lowest, highest)])
  }

  frames
}

fn curve(panel: Plot, axis: Axis, values: [Int]) -> Html {
  frames = extremes(values, frames_per_pixel(panel))
  plot.line(axis.name, frames.size, index => panel.place(frames[index], values[frames[index]]))
}

fn cues_on(panel: Plot, flown: Flight) -> List<Html> {
  if flown.scene.is_from_sheet() { landmarks.on_chart(panel, flown.scene) } else { [] }
}

pub fn height(area: Area, flown: Flight) -> Html {
  (lowest, highest) = plot.extent(flown.z)

  // A scene's names go above the curve.
  margin = max((highest - lowest) * if flown.scene.is_from_sheet() { 0.16 } else { 0.1 }, 2.0)
  panel = Plot(area, frame_range(flown), (lowest - margin, highest + margin))
  "{panel.backdrop("Height", "z in mm, by frame")}{cues_on(panel, flown)}{curve(panel, :z, flown.z)}"
}

fn limit_line(panel: Plot, speed: Int) -> Html {
  y = px(panel.up.pixel(speed))
  "<path class=\"limit speed\" d=\"M{px(panel.area.left)} {y}h{px(panel.area.width)}\"/>\n"
}

fn key(area: Area, axis: Axis) -> Html {
  x = area.left + area.width - 136.0 + 50.0 * F64(Int(axis))
  """
    <path class="line {axis.name}" d="M{px(x)} {px(area.top - 14.0)}h22"/>
    <text x="{px(x + 27.0)}" y="{px(area.top - 10.0)}">{axis.name}</text>

    """
}

// Each axis's speed. A limit that's far above them all is left off, as it would flatten the curves.
pub fn speed(area: Area, flown: Flight) -> Html {
  limits = flown.scene.limits
  peak = max(Kind.speed.peak(flown), 1)
  shows_limit = limits.speed <= 4 * peak
  top = 1.15 * F64(if shows_limit { limits.speed } else { peak })
  panel = Plot(area, frame_range(flown), (-top, top))

  var parts: List<Html> = [panel.backdrop("Speed", "mm per frame, by frame")]
  parts.append(cues_on(panel, flown))
  if shows_limit {
    parts.extend([limit_line(panel, limits.speed), limit_line(panel, -limits.speed)])
  }

  for axis in Axis.all {
    track = flown.track(axis)
    speeds = List.filled_by(track.size, frame => strain.speed_at(track, frame))
    parts.extend([curve(panel, axis, speeds), key(area, axis)])
  }

  Html.join(parts)
}

// Groups rising `frames` into runs, each with its first and last, that have no gap above `max_gap`.
fn runs(frames: [Int], max_gap: Int) -> List<(Int, Int)> {
  proved require strain.is_rising(frames)

  // No frame is left out of the runs.
  claim every frame in frames {
    any run in result { run.0 <= frame <= run.1 }
  }

  // A run doesn't reach past its frames.
  claim every run in result { run.0 <= run.1 and frames.has(run.0) and frames.has(run.1) }

  var found = List<(Int, Int)>()
  for at, frame in frames {
    // The last run ends on the frame before this one, so stretching it to here drops no frame.
    invariant if at == 0 {
      found.is_empty()
    } else {
      found.size > 0 and found[found.size - 1].1 == frames[at - 1]
    }

    invariant every run in found { run.0 <= run.1 and frames.has(run.0) and frames.has(run.1) }

    if found.last() is some((first, last)) and frame - last <= max_gap {
      found[found.size - 1] = (first, frame)
    } else {
      found.push((frame, frame))
    }
  }

  found
}

// A strip with a bar under each marked frame. A bar's tooltip gives its frames.
pub fn strip(area: Area, flown: Flight, marks: Marks) -> Html {
  claim every frame in marks.frames {
    any bar(_, kind, first, last) returned _ { kind == marks.kind and first <= frame <= last }
  }

  Area { left, top, width, height: thickness } = area
  panel = Plot(area, frame_range(flown), (0.0, 1.0))
  spans = runs(marks.frames, frames_per_pixel(panel))
  var bars = List<Html>()
  for at, span in spans {
    invariant every done in spans[..at] {
      any bar(_, kind, first, last) returned _ { kind == marks.kind and (first, last) == done }
    }

    bars.push(bar(panel, marks.kind, span.0, span.1))
  }

  """
    <text class="tick" x="{px(left - 6.0)}" y="{px(top + 11.0)}" text-anchor="end">{marks.kind.name}</text>
    <rect class="panel" x="{px(left)}" y="{px(top)}" width="{px(width)}" height="{px(thickness)}"/>
    {bars}
    """
}

fn bar(panel: Plot, kind: Kind, first: Int, last: Int) -> Html {
  left = panel.across.pixel(first) - 1.0
  width = panel.across.pixel(last) + 1.0 - left
  frames = if first == last { "frame {first}" } else { "frames {first} to {last}" }
  """
    <rect class="mark {kind.name}" x="{px(left)}" y="{px(panel.area.top)}" width="{px(width)}" height="{px(panel.area.height)}"><title>{frames}</title></rect>

    """
}

expect extremes([5, 9, 1, 4, 0, 3, 7], 3) == [1, 2, 3, 4, 6, 6]
expect runs([0, 1, 2, 5, 7, 8], 1) == [(0, 2), (5, 5), (7, 8)]
expect runs([0, 1, 2, 5, 7, 8], 2) == [(0, 2), (5, 8)]
