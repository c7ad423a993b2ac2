// The small pieces that several views use to show a cat, and what it's worth to the neighbors.
import icons { Icon }
import ../family { Cat }
import ../focus
import ../game
import ../genes { Coat }
import ../portrait/portrait { Face, Portrait }
import ../words

pub view FaceIcon(coat: Coat, seed: Int) {
  <svg class="face-icon" viewBox="-66 -68 132 120" aria-hidden="true">
    <Face coat={coat} seed={seed}/>
  </svg>
}

pub view PortraitButton(id: Size) {
  cat = game.record.cats[id]

  <button
    class="plain portrait-button"
    aria-label="About {cat.name}"
    on.click={focus.open_profile(id)}
  >
    <Portrait coat={cat.coat} seed={cat.markings} is_kitten={game.house.stage(id) == :kitten}/>
  </button>
}

pub view CatName(cat: Cat) {
  <span class="cat-name {cat.coat.sex.name}">
    {cat.name}
    <Icon name={if cat.coat.sex == :female { icons.venus } else { icons.mars }}/>
  </span>
  <span class="sr-only">", {cat.coat.sex.name}"</span>
}

pub view BestMate(id: Size) {
  plan = game.goal_plan else return

  <div class="best-mate" class.unpaired={plan.first_row_of(id) is none}>
    <Icon name={icons.target}/>
    {words.best_mate(plan, id)}
  </div>
}

pub view HomeButtons(id: Size) {
  name = game.record.cats[id].name

  <div class="home-buttons" tabindex="-1">
    match game.house.homes[id] {
      :here => {
        for wish in game.house.wishes if game.house.can_grant(wish, id) {
          <button
            class="small grant"
            aria-label="Give {name} to {wish.person}"
            on.click={game.grant(wish, id)}
          >
            "To {wish.person} " <Hearts count={wish.look.hearts}/>
          </button>
        }
        <button class="small" aria-label="Find a home for {name}" on.click={game.find_home(id)}>
          "Find a home"
        </button>
      }
      :promised(adopter) => {
        <small>"Going to {adopter.person}"</small>
        <button class="small" aria-label="Keep {name}" on.click={game.keep(id)}>"Keep"</button>
      }
      :gone(adopter) => <small>"Lives with {adopter.person}"</small>
    }
  </div>
}

pub view Hearts(count: Int) {
  <span class="hearts" role="img" aria-label={count.with_noun("heart", "hearts")}>
    {"♥".repeat(count)}
  </span>
}
