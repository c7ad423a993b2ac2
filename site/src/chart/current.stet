// The layout of the game that's being played.
import ../game
import ./layout { Layout }

// A cat that has left with no kittens is still evidence, but it needs less room.
pub live is_small = game.record.ids()
  .map(id => game.house.homes[id] is :gone(_) and game.record.kittens_of(id).is_empty())

pub live layout = Layout(game.record, @is_small)
