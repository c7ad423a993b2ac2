// This season's litter, which the player meets one kitten at a time.
import ../focus
import ../game
import ../genes { Gene }
import ../looks
import ../portrait/portrait { Face }
import ../words
import ./cat_parts { BestMate, CatName, HomeButtons, PortraitButton }
import ./gene_bars { GeneBars }

const sleeper = """
  M-27 6 Q-28 -14 -21 -24 Q-23 -36 -19 -42 Q-11 -38 -7 -32
  H7 Q11 -38 19 -42 Q23 -36 21 -24 Q28 -14 27 6 Z
  """

pub view Basket(on.done) {
  litter = game.house.litter else return

  <div class="basket">
    <h2>"{words.couple(game.record, litter.parents)}’s kittens"</h2>
    <Wicker met={game.house.kittens()} unmet={litter.unmet}/>
    if litter.unmet > 0 {
      <button id="meet" class="primary" on.click={game.meet_kitten()}>
        "Meet a kitten ({litter.unmet} to go)"
      </button>
    } else if game.house.unfinished() is some(obstacle) {
      <p class="notice">{words.obstacle(obstacle, game.house.staying())}</p>
    } else {
      <button class="primary" on.click={on.done()}>"Plan the next pairing"</button>
    }
    <ul aria-live="polite">
      for id in game.house.kittens().reversed() { <Kitten id={id}/> }
    </ul>
  </div>
}

// The kittens that haven't been met are lumps under a blanket.
view Wicker(met: List<Size>, unmet: Size) {
  count = met.size + unmet

  <svg viewBox="-170 0 340 92" aria-hidden="true">
    for place in 0..count {
      <g transform="translate({place * 56 - (count - 1) * 28} 52)">
        if met.get(place) is some(id) {
          cat = game.record.cats[id]
          <g transform="translate(0 -22) scale(0.46)">
            <Face coat={cat.coat} seed={cat.markings}/>
          </g>
        } else {
          <path class="sleeper" style.animation-delay="{F64(place) * -0.7}s" d={sleeper}/>
        }
      </g>
    }
    <path class="wicker" d="M-144 54 H144 Q140 89 112 89 H-112 Q-140 89 -144 54"/>
    <path class="weave" d="M-134 66 H136 M-122 74 H130 M-116 82 H120"/>
    <rect class="wicker" x="-150" y="46" width="300" height="13" rx="6.5"/>
  </svg>
}

view Kitten(id: Size) {
  cat = game.record.cats[id]

  <li class="kitten" class.leaving={game.house.homes[id] != :here}>
    <div class="picture"><PortraitButton id={id}/></div>
    <div>
      <h3>
        <CatName cat={cat}/> if game.album.values().has(id) {
          <small class="new-look">"★ new look"</small>
        }
      </h3>
      <p class="coat">{looks.describe(cat.coat)}</p>
      <BestMate id={id}/>
      <HomeButtons id={id}/>
    </div>
    <GeneBars id={id}/>
    for gene in Gene.all { <Revelation kitten={id} gene={gene}/> }
  </li>
}

view Revelation(kitten: Size, gene: Gene) {
  carriers = game.given_away_by(kitten, gene).map(id => game.record.cats[id].name)

  if carriers.is_empty() { return }

  <button
    class="plain revelation gene-{gene.name}"
    on.click={
      focus.follow(gene)
      focus.hide_plan()
      Window.scroll_into_view("chart-frame")
    }
  >
    <b>"So {carriers.join(" and ")} must carry {gene.noun}!"</b>
    <span>"See the chart"</span>
  </button>
}
