import ./chart/chart { Chart }
import ./game
import ./portrait/shapes { Shapes }
import ./views/nursery { Nursery }
import ./views/shelf { Shelf }

view Page() {
  <div class="page light">
    <Shapes/>
    <header class="masthead">
      <h1>"What the Cat Carries"</h1>
      <p id="season">"Season {game.house.season}"</p>
    </header>
    <main>
      <Chart/>
      <div class="sidebar"><Nursery/></div>
      <Shelf/>
    </main>
  </div>
}
