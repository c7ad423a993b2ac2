import ./chart/chart { Chart }
import ./focus
import ./game
import ./portrait/shapes { Shapes }
import ./views/nursery { Nursery }
import ./views/profile { Profile }
import ./views/shelf { Shelf }
import ./views/wish_list { WishList }

view Page() {
  <div class="page light">
    <Shapes/>
    <header class="masthead">
      <h1>"What the Cat Carries"</h1>
      <p id="season">"Season {game.house.season}"</p>
      <p id="hearts">
        <span class="hearts" aria-hidden="true">"♥ "</span>
        {game.house.hearts().with_noun("heart", "hearts")}
      </p>
    </header>
    <main>
      <Chart/>
      <div class="sidebar"><Nursery/><WishList/></div>
      <Shelf/>
    </main>
    if focus.profile is some(id) { <Profile id={id} key={id}/> }
  </div>
}
