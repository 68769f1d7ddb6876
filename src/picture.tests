import ./cue { Cue }
import ./cues { crossing }
import ./winch

fn picture_of(cue: Cue) -> Text { draw(flight.plan(cue)) }

// What's between each `before` and the `after` that follows it.
fn between(svg: Str, before: Str, after: Str) -> List<Text> {
  svg.split_text(before).list()[1..].map(rest => "{rest.cut_text(after).0}")
}

test "both views show the path from start to end, with up at the top" {
  [front, plan] = between(picture_of(crossing(300)), `"line flown" points="`, `"`)
    else panic("there are two views")

  // 6,000 mm across fill 380 pixels, so 2,000 down take 126.7, and 1,500 upstage take 95.
  expect front.starts_with("120.0,236.7 ") and front.ends_with(" 500.0,363.3")
  expect plan.starts_with("650.0,347.5 ") and plan.ends_with(" 1030.0,252.5")
}

test "each frame near a limit has a dot on the path" {
  svg = picture_of(crossing(169))
  expect svg.contains("135 frames at 90% or more of the speed limit (peak 40, limit 40)")
  expect between(svg, `"dots speed" d="`, `"`).map(dots => dots.count("M")) == [135, 135]
  front = between(svg, `"dots acceleration" d="`, `"`)[0]
  expect front.starts_with("M120 237h0") and front.ends_with("M500 363h0")
}

test "a cue that stays clear of its limits has no dots" {
  cue = Cue { ..crossing(1000), limits: winch.Limits { speed: 40, acceleration: 4 } }
  expect not picture_of(cue).contains(`class="dots`)
}

test "a prop that stays still can be drawn" {
  cue = crossing(each(0, 1, 50))
  svg = picture_of(Cue { ..cue, end: cue.start })
  expect not svg.contains("NaN") and not svg.contains("inf")
}

test "the strips mark the frames near each limit" {
  svg = picture_of(crossing(169))
  expect between(svg, `<rect class="mark `, `"`) == ["speed", "acceleration", "acceleration"]
  expect between(svg, "<title>frames ", "<") == ["18 to 152", "0 to 19", "150 to 169"]

  // Frame 18 of 169 is 105.4 pixels into a strip that starts at 80, and a bar overhangs by 1.
  expect svg.contains(`<rect class="mark speed" x="184.4" y="968.0" width="787.0"`)
}

test "a speed at the limit is drawn on the limit's line" {
  svg = picture_of(crossing(169))
  expect between(svg, `"limit speed" d="M80.0 `, "h") == ["715.7", "924.3"]
  speeds = between(svg, `"line x" points="`, `"`)[0]
  expect speeds.starts_with("80.0,820.0 ") and speeds.contains(" 197.2,715.7 ")
}
