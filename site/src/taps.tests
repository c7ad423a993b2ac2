data Step { pause: u8, hold: u8, moves: Bool, wobble: i8 }

test "a tap is a repeat just when it's soon after the last and near it, however late its click" (
  steps: List<Step>,
  lag: u8,
) {
  var taps = Taps(), time = 0.0, x = 0.0, clicks = List<(F64, Bool)>()
  for at, step in steps {
    pause = 1 + 3 * Int(step.pause)
    time += F64(pause)
    if step.moves { x += 31.0 }
    y = F64(step.wobble % 10)
    taps.press(Touch { x, y, time })
    time += 3.0 * F64(step.hold)
    taps.lift(Touch { x, y, time })
    clicks.push((time, at > 0 and pause <= 400 and not step.moves))
    for (clicked, is_repeat) in clicks[max(0, at - lag % 5)..] {
      expect taps.is_repeat_at(clicked) == is_repeat
    }
  }
}

expect not Taps().is_repeat_at(0.0)
