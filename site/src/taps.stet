// Telling the second half of a double tap from a tap of its own. A mouse's click is a tap too.

pub const double_tap_time = 400ms

// A finger doesn't come down on quite the same pixel twice.
const same_spot_pixels = 30.0

// Where a pointer went down or came up, and when, in milliseconds. On a slow device, the page hears
// of it long after.
pub data Touch { x: F64, y: F64, time: F64 }

data Press { time: F64, is_repeat: Bool }

// A busy page may hear of several presses before the first one's click, so it keeps them all.
pub type Taps { presses: List<Press> = [], last_lift: Touch? = none }

pub fn Taps.new() -> Taps { Taps {} }

pub fn Taps.press(edit self, touch: Touch) {
  is_repeat = @last_lift is some(last)
    and touch.time - last.time <= F64(double_tap_time.ms())
    and (touch.x - last.x).hypot(touch.y - last.y) <= same_spot_pixels
  @presses.push(Press { time: touch.time, is_repeat })
}

pub fn Taps.lift(edit self, touch: Touch) { @last_lift = touch }

// Whether the press that led to a click at this time was a repeat.
pub fn Taps.is_repeat_at(self, time: F64) -> Bool {
  @presses.last_where(press => press.time <= time)?.is_repeat else false
}
