// Lays out the SVG of a flight.
import markup
import ./flight { Flight }
import ./landmarks
import ./plot { Area }
import ./strain { Marks, near_percent }
import ./timeline
import ./view

const style: Html = embed "style.html"

const row_height = 20

fn warnings(top: Int, lines: [Text]) -> List<Html> {
  var rows = List<Html>()
  for row, line in lines {
    rows.push("""
      <text x="80" y="{top + row_height * row}" style="font-weight: bold">{line}</text>

      """)
  }

  rows
}

fn legend(top: Int, flown: Flight, marks: [Marks]) -> List<Html> {
  var rows = List<Html>()
  for row, Marks { kind, frames } in marks {
    y = top + row_height * row
    rows.push("""
      <circle class="mark {kind.name}" cx="86" cy="{y - 4}" r="5"/>
      <text x="98" y="{y}">{frames.size.with_noun("frame", "frames")} at {near_percent}% or more of the {kind.name} limit (peak {kind.peak(flown)}, limit {kind.limit(flown.scene.limits)})</text>

      """)
  }

  rows
}

fn full_width(top: F64, height: F64) -> Area { Area { left: 80.0, top, width: 990.0, height } }

pub fn draw(flown: Flight) -> Text {
  scene = flown.scene
  end = scene.cues[scene.cues.size - 1].end
  marks = strain.marks(flown)

  // The lines about lost drift go under the heading, and move the rest of the page down.
  lost_drift = flown.lost_drift()
  shift = row_height * lost_drift.size
  page_height = 1030 + shift

  // A cue's name can make a line of any length. The type averages under 10 pixels a column.
  page_width = max(1110, 120 + 10 * (lost_drift.map(line => landmarks.columns(line)).max() else 0))

  front_area = Area { left: 80.0, top: F64(160 + shift), width: 460.0, height: 280.0 }
  plan_area = Area { ..front_area, left: 610.0 }
  front = view.draw(front_area, "From the front", flown, :z, marks)
  plan = view.draw(plan_area, "From above", flown, :y, marks)

  height = timeline.height(full_width(F64(500 + shift), 140.0), flown)
  speed = timeline.speed(full_width(F64(700 + shift), 240.0), flown)
  var strips = List<Html>()
  for row, kind_marks in marks {
    area = full_width(F64(968 + shift + row_height * row), 14.0)
    strips.push(timeline.strip(area, flown, kind_marks))
  }

  drift: Text = if scene.common_drift() is some(size) { size.text() } else { "by cue" }
  var length = scene.last_frame().with_noun("frame", "frames")
  var styles: List<Html> = [style], endings = List<Html>()
  if scene.is_from_sheet() {
    length = "{scene.cues.size.with_noun("cue", "cues")} and {length}"
    styles.push(landmarks.style)
    endings = [
      landmarks.key(:land, 920.0, F64(92 + shift)),
      landmarks.key(:float, 920.0, F64(92 + shift + row_height)),
    ]
  }

  page: Html = """
    <svg xmlns="http://www.w3.org/2000/svg" width="{page_width}" height="{page_height}" viewBox="0 0 {page_width} {page_height}">
    <title>Cloud drift</title>
    {styles}<rect class="page" width="100%" height="100%"/>
    <text class="heading" x="80" y="42">Cloud drift</text>
    <text x="80" y="66">From {scene.start.text()} to {end.text()} in {length} · drift {drift} · period {scene.period} · seed {scene.seed}</text>
    {warnings(86, lost_drift)}{legend(92 + shift, flown, marks)}{endings}{front}{plan}{height}{speed}{strips}</svg>

    """

  page.xml()
}
