// The player's taps, anywhere on the page.
import ./taps { Taps, Touch }

var heard = Taps()

pub fn press(event: PointerEvent) { @heard.press(touch_of(event)) }

pub fn lift(event: PointerEvent) { @heard.lift(touch_of(event)) }

fn touch_of(event: PointerEvent) -> Touch {
  Touch { x: event.client_x, y: event.client_y, time: event.time_stamp }
}

// A key makes a click too, but with no count.
pub fn is_second_tap(click: PointerEvent) -> Bool {
  click.click_count > 0 and @heard.is_repeat_at(click.time_stamp)
}
