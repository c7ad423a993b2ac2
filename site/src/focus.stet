// What the player is looking at. None of it is saved.
import ./game
import ./genes { Gene }
import ./looks { Look }

pub var gene = Gene.gray
pub var shows_plan = false
pub var shows_shelter = false
var plan_opener = ""

// Another tab may start a new game, so a cat is known by its markings as well as its number.
var opened: (Size, Int)? = none

pub live profile: Size? = match @opened {
  some((id, markings)) if game.record.cats.get(id)?.markings == markings => id
  else => none
}

pub fn follow(chosen: Gene) { @gene = chosen }

pub fn open_profile(id: Size) { @opened = (id, game.record.cats[id].markings) }

pub fn close_profile() { @opened = none }

// `opener` is the id of the control that gets the focus back when the plan is closed.
pub action open_plan(opener: Text) {
  restart if running

  @shows_plan = true
  @plan_opener = opener
  await next_draw()
  Window.focus("plan-title")
  Window.scroll_to("plan-title")
}

pub fn plan_for(look: Look, opener: Str) {
  game.choose_goal(look)
  open_plan(opener)
}

pub fn hide_plan() { @shows_plan = false }

pub fn close_plan() {
  hide_plan()
  Window.focus(@plan_opener)
}

pub fn open_shelter() { @shows_shelter = true }

// The door gets the focus if there's a new stray to see, or if the shelter's button can't have it.
pub action close_shelter(has_paid: Bool = false) {
  restart if running

  @shows_shelter = false
  await next_draw()
  Window.focus(if has_paid or game.house.shortfall() is not none { "door" } else { "ask-shelter" })
}
