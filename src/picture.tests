import ./cues { crossing }
import ./winch

fn picture_of(cue: Cue) -> Text { draw(cue, flight.plan(cue)) }

// What's between each `before` and the `after` that follows it.
fn between(svg: Str, before: Str, after: Str) -> List<Text> {
  svg.split_text(before).list()[1..].map(rest => "{rest.cut_text(after).0}")
}

test "both views show the path from start to end, with up at the top" {
  [front, plan] = between(picture_of(crossing(300)), `"line flown" points="`, `"`)
    else panic("there are two views")

  // 6,000 mm across fill 380 pixels, so 2,000 down take 126.7, and 1,500 upstage take 95.
  expect front.starts_with("120.0,236.7 ") and front.ends_with(" 500.0,363.3")
  expect plan.starts_with("650.0,347.5 ") and plan.ends_with(" 1030.0,252.5")
}

test "each frame near a limit has a dot on the path" {
  svg = picture_of(crossing(169))
  expect svg.contains("135 frames at 90% or more of the speed limit (peak 40, limit 40)")
  expect between(svg, `"dots speed" d="`, `"`).map(dots => dots.count("M")) == [135, 135]
  for dots in between(svg, `"dots acceleration" d="`, `"`)[..1] {
    expect dots.starts_with("M120 237h0") and dots.ends_with("M500 363h0")
  }
}

test "a cue that stays clear of its limits has no dots" {
  cue = Cue { ..crossing(1000), limits: winch.Limits { speed: 40, acceleration: 4 } }
  expect not picture_of(cue).contains(`class="dots`)
}

test "a prop that stays still can be drawn" {
  cue = crossing(each(0, 1, 50))
  svg = picture_of(Cue { ..cue, end: cue.start })
  expect not svg.contains("NaN") and not svg.contains("inf")
}
