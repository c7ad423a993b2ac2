import ./portrait/shapes { Shapes }
import ./views/shelf { Shelf }

view Page() {
  <div class="page light">
    <Shapes/>
    <header class="masthead">
      <h1>"What the Cat Carries"</h1>
    </header>
    <main>
      <Shelf/>
    </main>
  </div>
}
