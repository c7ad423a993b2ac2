import ./looks { Look }
import ./portrait/portrait { Portrait }
import ./portrait/shapes { Shapes }

view Page() {
  <main class="row light">
    <Shapes/>
    for seed, look in Look.all key seed {
      <figure style.width="11rem">
        <Portrait coat={look.example()} seed={seed} is_kitten={seed % 4 == 2}/>
        <figcaption>{look.label}</figcaption>
      </figure>
    }
  </main>
}
