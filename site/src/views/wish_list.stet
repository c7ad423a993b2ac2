// The neighbors who are waiting for a kitten.
import ../focus
import ../game
import ../wishes { Wish }
import ./cat_parts { FaceIcon, Hearts }

pub view WishList() {
  <section class="panel" aria-label="Wishes">
    <h2>"Neighbors are hoping for…"</h2>
    <ul>
      for wish in game.house.wishes { <WishCard wish={wish}/> }
    </ul>
  </section>
}

view WishCard(wish: Wish) {
  promised = game.house.promised_for(wish)

  <li class="wish" class.granted={promised is not none}>
    <button
      id="wish-{wish.look.name}"
      class="plain"
      on.click={focus.plan_for(wish.look, "wish-{wish.look.name}")}
    >
      <span class="top">
        <FaceIcon coat={wish.look.example()} seed={Int(wish.look)}/>
        <Hearts count={wish.look.hearts}/>
      </span>
      <b>{wish.look.label}</b>
      <small>
        match promised {
          some(id) => "{wish.person} gets {game.record.cats[id].name}!"
          none => "{wish.person}, until season {wish.last_season}"
        }
      </small>
    </button>
  </li>
}
