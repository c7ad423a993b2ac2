// The grown cats of the house, side by side, each with all of its odds.
import ../focus
import ../game
import ../household { cushions }
import ../looks
import ../portrait/portrait { Portrait }
import ../words
import ./cat_parts { BestMate, CatName, HomeButtons, PortraitButton }
import ./gene_bars { GeneBars }

pub view Shelf() {
  live residents = game.record.ids()
    .filter(id => game.house.homes[id] is not :gone(_) and game.house.stage(id) != :kitten)
  live staying = game.house.staying()
  live kept_kittens = game.house.kittens().count(id => game.house.homes[id] == :here)

  <section class="shelf panel" aria-label="At home">
    <header>
      <h2>"At home"</h2>
      <p id="cushions" class.danger={@staying > cushions}>
        "{@staying.with_noun("cat", "cats")} staying, {cushions} cushions"
      </p>
    </header>
    <ul>
      for id in @residents { <Resident id={id}/> }
      for place in @residents.size..cushions key place {
        <li class="spare">
          <div class="cushion"></div>
          <p>
            if place < @residents.size + @kept_kittens {
              "Saved for a kitten"
            } else {
              "A free cushion"
            }
          </p>
        </li>
      }
      <Door/>
    </ul>
    <AskShelter/>
  </section>
}

view Resident(id: Size) {
  cat = game.record.cats[id]

  <li id="resident-{id}" class="resident" class.leaving={game.house.homes[id] != :here}>
    <div class="cushion"><PortraitButton id={id}/></div>
    if game.house.stage(id) == :retired { <small class="retired">"retired"</small> }
    <h3><CatName cat={cat}/></h3>
    <GeneBars id={id}/>
    <BestMate id={id}/>
    <HomeButtons id={id}/>
  </li>
}

view Door() {
  <li id="door" tabindex="-1">
    if game.house.stray is some(stray) {
      <div class="doorway"><Portrait coat={stray.cat.coat} seed={stray.cat.markings}/></div>
      <h3><CatName cat={stray.cat}/></h3>
      <p>"A stray at the door: {looks.describe(stray.cat.coat)}."</p>
      if stray.asked_for is some(gene) {
        <p id="asked-for" class="gene-{gene.name}">
          "Has two copies of {gene.label.lower_ascii()}."
        </p>
      }
      <BestMate id={game.house.stray_id()}/>
      <div class="home-buttons">
        if game.house.unmet() > 0 {
          <small>"Meet the litter first"</small>
        } else if not game.house.has_room() {
          <small>"Needs a cushion"</small>
        }
        <button
          class="small"
          aria-label="Take in {stray.cat.name}"
          disabled={not game.house.has_room()}
          on.click={game.take_in_stray()}
        >
          "Take in"
        </button>
      </div>
    } else {
      <div class="doorway"></div>
      <p>"A stray will come by next season."</p>
    }
  </li>
}

view AskShelter() {
  shortfall = game.house.shortfall()

  <div class="ask-shelter">
    <button
      id="ask-shelter"
      class="small"
      aria-describedby="shortfall"
      disabled={shortfall is not none}
      on.click={focus.open_shelter()}
    >
      "Ask the shelter"
    </button>
    <small id="shortfall">
      if shortfall is some(reason) { {words.shortfall(reason, game.house.hearts())} }
    </small>
  </div>
}
