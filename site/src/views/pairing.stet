// Choosing a mother and a father, with a forecast of their kittens.
import ../evidence { Parents }
import ../forecast { Forecast }
import ../game
import ../genes { Base, Gene, Sex }
import ../looks { Look }
import ../pointer
import ../taps { double_tap_time }
import ../words
import ./cat_parts { FaceIcon }

// Unlike the plan's candidates, these have nothing to wait for.
fn ready_to_pair(sex: Sex) -> List<Size> {
  game.record.ids()
    .filter(id => game.record.cats[id].coat.sex == sex and game.house.can_be_parent(id))
}

pub view Pairing() {
  var picked_mother: Size? = none
  var picked_father: Size? = none
  live mothers = ready_to_pair(:female)
  live fathers = ready_to_pair(:male)

  // Until the player picks, or if their pick leaves, the first mother stands in, with a father who
  // isn't her close kin if there is one.
  live mother = @mothers.first_where(id => @picked_mother == id) else @mothers.first()
  live father = @fathers.min_by(id => (@picked_father != id, is_kin(id, @mother)))

  <div class="pairing">
    <Picker
      role="Mother"
      ids={@mothers}
      chosen={@mother}
      mate={@father}
      on.pick={
        @picked_father = @father
        @picked_mother = value
      }
    />
    <Picker
      role="Father"
      ids={@fathers}
      chosen={@father}
      mate={@mother}
      on.pick={@picked_father = value}
    />
    if (@mother, @father) is (some(mother), some(father)) {
      <ChosenPair parents={Parents { mother, father }}/>
    }
    // Unlike a "Pair" button, this one is still there in the next season, and a key isn't a tap. So
    // it takes no presses for as long as a double tap lasts, in case a key is pressed twice.
    <button
      class="ghost small"
      disabled={game.house.unfinished() is not none}
      on.click={if pointer.end_season(event, none) { await sleep(double_tap_time) }}
    >
      "Let a season pass without kittens"
    </button>
  </div>
}

fn is_kin(id: Size, mate: Size?) -> Bool {
  mate is some(other) and game.record.are_close_kin(id, other)
}

view Picker(role: Str, ids: List<Size>, chosen: Size?, mate: Size?, on.pick: Size) {
  <div class="picker" role="group" aria-label={role}>
    <h3>{role}</h3>
    <div>
      if ids.is_empty() {
        <p class="muted">
          "Nobody yet. Kittens grow up in a season, and each season brings a stray."
        </p>
      }
      for id in ids {
        cat = game.record.cats[id]
        <button
          class="plain"
          aria-pressed={chosen == id}
          aria-label="{role}: {cat.name}"
          on.click={on.pick(id)}
        >
          <FaceIcon coat={cat.coat} seed={cat.markings}/>
          <span>
            {cat.name} if is_kin(id, mate) { <small>"close kin"</small> }
          </span>
        </button>
      }
    </div>
  </div>
}

view ChosenPair(parents: Parents) {
  obstacle = game.house.obstacle_to(parents)

  if obstacle is some(reason) {
    <p class="notice">{words.obstacle(reason, game.house.staying())}</p>
  }
  <button
    id="pair"
    class="primary"
    disabled={obstacle is not none}
    on.click={_ = pointer.end_season(event, parents)}
  >
    "Pair {words.couple(game.record, parents)}"
  </button>
  <Prospects parents={parents}/>
}

view Prospects(parents: Parents) {
  live coats = Forecast(game.record, parents)
  live likely = @coats.possible_looks()

  <div class="prospects">
    <h3>
      "The odds for each kitten"
      <small>
        <span class="hearts">"♥"</span>
        " wished for, "
        <span class="star">"★"</span>
        " new to the album"
      </small>
    </h3>
    <p id="orange-rule">
      "Sons get " <b>{bases(@coats, :male)}</b> " from their mother. "
      "Daughters get a color from each parent, which makes " <b>{bases(@coats, :female)}</b> ". "
      "Then these may show on top:"
    </p>
    <dl id="gene-forecast">
      for gene in Gene.all {
        <div class="gene-{gene.name}">
          <dt>{gene.label}</dt><dd>{@coats.label(coat => coat.shows(gene))}</dd>
        </div>
      }
    </dl>
    <ul id="look-forecast">
      for look in @likely {
        <li>
          <FaceIcon coat={look.example()} seed={Int(look)}/>
          "{look.label} "
          <b>{@coats.label(coat => look.matches(coat))}</b>
          if game.house.is_wanted_next_season(look) { <span class="hearts">"♥"</span> }
          if not game.album.has(look) { <span class="star">"★"</span> }
        </li>
      }
    </ul>
  </div>
}

fn bases(coats: Forecast, sex: Sex) -> Text {
  possible = Base.all.filter(base => coats.allows(coat => coat.sex == sex and coat.base == base))
  possible.map(base => base.name).join(" or ")
}
