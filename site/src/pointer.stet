// The player's taps, anywhere on the page, and which of them may end a season.
import ./evidence { Parents }
import ./game
import ./taps { Taps, Touch }

var heard = Taps()

pub fn press(event: PointerEvent) { @heard.press(touch_of(event)) }

pub fn lift(event: PointerEvent) { @heard.lift(touch_of(event)) }

fn touch_of(event: PointerEvent) -> Touch {
  Touch { x: event.client_x, y: event.client_y, time: event.time_stamp }
}

// A key makes a click too, but with no count.
fn is_second_tap(click: PointerEvent) -> Bool {
  click.click_count > 0 and @heard.is_repeat_at(click.time_stamp)
}

// Every button that ends a season does it through this. The next season has a litter if `parents`
// are given. It returns false, and does nothing, if the click is the second half of a double tap.
pub fn end_season(click: PointerEvent, parents: Parents?) -> Bool {
  if is_second_tap(click) { return false }
  match parents {
    some(pair) => game.pair(pair)
    none => game.rest()
  }

  true
}
