// What the picture adds for the cues of a sheet: their joins, their names and their positions.
import markup
import unicode
import ./cue { Ending }
import ./plot { Plot, px }
import ./scene { Scene }

pub const style: Html = embed "scene_style.html"

// The width of a column of the names' type, in pixels.
const column_width = 6.7

// How many columns to allow for the text. A letter that comes after Latin, Greek and Cyrillic may
// be drawn in another font, so it gets two, unless it's an accent.
pub fn columns(text: Str) -> Int {
  text.char_list().sum(letter => {
    if Int(letter) < 128 { return 1 }
    width = unicode.char_width(letter)
    if Int(letter) < 0x530 or width == 0 { width } else { 2 }
  })
}

fn join_line(ending: Ending, x: Str, top: F64, height: F64) -> Html {
  "<path class=\"join {ending.name}\" d=\"M{x} {px(top)}v{px(height)}\"/>\n"
}

// A float is hollow and larger, so that both show when one cue floats where another lands.
fn position_mark(ending: Ending, x: F64, y: F64) -> Html {
  outline = match ending {
    :float => "m0-11l11 11l-11 11l-11-11z"
    :land => "m-4.5-4.5h9v9h-9z"
  }

  "<path class=\"position {ending.name}\" d=\"M{px(x)} {px(y)}{outline}\"/>\n"
}

// A line down the chart at each join, and each name that fits between its cue's two.
pub fn on_chart(panel: Plot, scene: Scene) -> List<Html> {
  var parts = List<Html>(), drawn = Set<(Text, Ending)>(), left = panel.area.left
  for index, cue in scene.cues {
    is_last = index == scene.cues.size - 1
    right = if is_last {
      panel.area.left + panel.area.width
    } else {
      panel.across.pixel(cue.last_frame)
    }

    if cue.shown_name() is some(name) and column_width * F64(columns(name)) + 4.0 <= right - left {
      parts.push("""
        <text class="name" x="{px((left + right) / 2.0)}" y="{px(panel.area.top + 11.0)}" text-anchor="middle">{name}</text>

        """)
    }

    if not is_last and drawn.add((px(right), cue.drawn_ending)) {
      parts.push(join_line(cue.drawn_ending, px(right), panel.area.top, panel.area.height))
    }

    left = right
  }

  parts
}

// A mark at each of the positions, which are in millimetres across the view and up it.
pub fn on_view(panel: Plot, positions: [(Int, Int, Ending)]) -> List<Html> {
  var parts = List<Html>(), drawn = Set<(Text, Text, Ending)>()
  for (across, up, ending) in positions {
    (x, y) = panel.place(across, up)
    if drawn.add((px(x), px(y), ending)) { parts.push(position_mark(ending, x, y)) }
  }

  parts
}

// A row of the legend, with its baseline at `y`.
pub fn key(ending: Ending, x: F64, y: F64) -> Html {
  """
    {join_line(ending, px(x), y - 12.0, 16.0)}{position_mark(ending, x + 20.0, y - 4.0)}<text x="{px(x + 38.0)}" y="{px(y)}">a cue that {ending.name}s</text>

    """
}
