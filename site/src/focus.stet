// What the player is looking at. None of it is saved.
import ./game
import ./genes { Gene }
import ./looks { Look }

pub var gene = Gene.gray
pub var shows_plan = false

// Another tab may start a new game, so a cat is known by its markings as well as its number.
var opened: (Size, Int)? = none

pub live profile: Size? = match @opened {
  some((id, markings)) if game.record.cats.get(id)?.markings == markings => id
  else => none
}

pub fn follow(chosen: Gene) { @gene = chosen }

pub fn open_profile(id: Size) { @opened = (id, game.record.cats[id].markings) }

pub fn close_profile() { @opened = none }

pub fn open_plan() { @shows_plan = true }

pub fn plan_for(look: Look) {
  game.choose_goal(look)
  open_plan()
}

pub fn close_plan() { @shows_plan = false }
