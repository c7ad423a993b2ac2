import widgets/dialog
import ./chart/chart { Chart }
import ./focus
import ./game
import ./household { Household }
import ./pointer
import ./portrait/shapes { Shapes }
import ./views/masthead { Masthead }
import ./views/nursery { Nursery }
import ./views/planner { Planner }
import ./views/profile { Profile }
import ./views/shelf { Shelf }
import ./views/shelter { Shelter }
import ./views/wish_list { WishList }

// Starting over can't be undone.
claim before game.start_over() { dialog.confirm returned true }

// Nothing else can replace the saved game, and no move can make a new household.
claim never uses Storage.set except [
  game.play,
  game.choose_goal,
  game.save_first_game,
  game.start_over,
]

claim never uses Household.new except [game.first_household, game.start_over]

// The second half of a double tap never ends a season, and only these two moves can end one.
claim before game.pair(_) { pointer.is_second_tap returned false }
claim before game.rest() { pointer.is_second_tap returned false }
claim never uses Household.turn_season except [game.pair, game.rest]

view Page() {
  <div class="page light" on.pointerdown={pointer.press(event)} on.pointerup={pointer.lift(event)}>
    <Shapes/>
    <Masthead/>
    <main>
      <div class="plan-place">
        if focus.shows_plan { <Planner/> }
      </div>
      <Chart/>
      <div class="sidebar"><Nursery/><WishList/></div>
      <Shelf/>
    </main>
    if focus.profile is some(id) { <Profile id={id} key={id}/> }
    if focus.shows_shelter { <Shelter/> }
  </div>
}
