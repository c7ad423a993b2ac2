// This season's litter, which the player meets one kitten at a time.
import ../game
import ../looks
import ../portrait/portrait { Portrait }
import ../words
import ./cat_parts { CatName, HomeButtons }
import ./gene_bars { GeneBars }

pub view Basket(on.done) {
  litter = game.house.litter else return

  <div class="basket">
    <h2>"{words.couple(game.record, litter.parents)}’s kittens"</h2>
    if litter.unmet > 0 {
      <Sleepers count={litter.unmet}/>
      <button id="meet" class="primary" on.click={game.meet_kitten()}>
        "Meet a kitten ({litter.unmet} to go)"
      </button>
    } else if game.house.unfinished() is some(obstacle) {
      <p class="notice">{words.obstacle(obstacle, game.house.staying())}</p>
    } else {
      <button class="primary" on.click={on.done()}>"Plan the next pairing"</button>
    }
    <ul aria-live="polite">
      for id in game.house.kittens().reversed() { <Kitten id={id}/> }
    </ul>
  </div>
}

// The kittens that haven't been met are lumps under a blanket.
view Sleepers(count: Size) {
  <svg viewBox="-170 0 340 92" aria-hidden="true">
    for place in 0..count {
      <g transform="translate({place * 50 - (count - 1) * 25} 52)">
        <path
          class="sleeper"
          style.animation-delay="{F64(place) * -0.7}s"
          d="M-27 6 Q-28 -14 -21 -24 Q-23 -36 -19 -42 Q-11 -38 -7 -32 H7 Q11 -38 19 -42 Q23 -36 21 -24 Q28 -14 27 6 Z"
        />
      </g>
    }
    <path class="wicker" d="M-144 54 H144 Q140 89 112 89 H-112 Q-140 89 -144 54"/>
    <path class="weave" d="M-134 66 H136 M-122 74 H130 M-116 82 H120"/>
    <rect class="wicker" x="-150" y="46" width="300" height="13" rx="6.5"/>
  </svg>
}

view Kitten(id: Size) {
  cat = game.record.cats[id]

  <li class="kitten" class.leaving={game.house.homes[id] != :here}>
    <div class="picture"><Portrait coat={cat.coat} seed={cat.markings} is_kitten={true}/></div>
    <div>
      <h3><CatName cat={cat}/></h3>
      <p class="coat">{looks.describe(cat.coat)}</p>
      <HomeButtons id={id}/>
    </div>
    <GeneBars id={id}/>
  </li>
}
