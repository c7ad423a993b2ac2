// Going from cat to cat on the chart by the keyboard.
import page
import ../game
import ./current
import ./layout { Direction }
import ./zooming

// The cat that the keyboard is on, until the pointer moves.
pub var on_cat: Size? = none

// Tab skips the many cats that have left, but always finds the newest, to take the arrows from.
pub fn is_tab_stop(id: Size) -> Bool {
  game.house.homes[id] is not :gone(_) or id == game.record.cats.size - 1
}

table direction_of(key: Str) -> Direction? {
  "ArrowLeft"  => :left
  "ArrowRight" => :right
  "ArrowUp"    => :up
  "ArrowDown"  => :down
  else         => none
}

// On a cat, an arrow goes to the next cat, and doesn't pan the chart.
pub fn step_from(id: Size, event: KeyEvent) {
  if event.alt or event.ctrl or event.meta { return }
  direction = direction_of(event.key) else return
  event.prevent_default()
  event.stop_propagation()
  if current.layout.next_to(id, direction) is some(next) { Window.focus("medallion-{next}") }
}

pub fn follow_to(id: Size) {
  // A press of the pointer gives the focus too, and the cat mustn't slide out from under it.
  if page.rect("#medallion-{id}:focus-visible") is none { return }
  @on_cat = id
  zooming.pan_to(id)
}

pub fn let_go() { @on_cat = none }
