// The grown cats of the house, side by side, each with all of its odds.
import ../game
import ../genes { Gene }
import ../household { cushions }
import ../portrait/portrait { Portrait }
import ./cat_parts { CatName, HomeButtons }

pub view Shelf() {
  live residents = game.record.ids()
    .filter(id => game.house.homes[id] is not :gone(_) and game.house.stage(id) != :kitten)
  live staying = game.house.staying()

  <section class="shelf panel" aria-label="At home">
    <header>
      <h2>"At home"</h2>
      <p id="cushions" class.danger={@staying > cushions}>
        "{@staying.with_noun("cat", "cats")} staying, {cushions} cushions"
      </p>
    </header>
    <ul>
      for id in @residents { <Resident id={id}/> }
      for place in max(@staying, @residents.size)..cushions key place {
        <li class="spare"><div class="cushion"></div>"A free cushion"</li>
      }
    </ul>
  </section>
}

view Resident(id: Size) {
  cat = game.record.cats[id]

  <li id="resident-{id}" class="resident" class.leaving={game.house.homes[id] != :here}>
    <div class="cushion"><Portrait coat={cat.coat} seed={cat.markings}/></div>
    <h3><CatName cat={cat}/></h3>
    <dl>
      for gene in Gene.all { <GeneBar id={id} gene={gene}/> }
    </dl>
    <HomeButtons id={id}/>
  </li>
}

view GeneBar(id: Size, gene: Gene) {
  reading = game.reading(id, gene)

  <div
    class="gene-bar gene-{gene.name}"
    class.shows={reading.mark() == :shows}
    class.certain={reading.mark() == :certain}
    style.background-size="{reading.chance() * 100.0}% 100%"
  >
    <dt>{gene.label}</dt>
    <dd>{reading.mark().label()}</dd>
  </div>
}
