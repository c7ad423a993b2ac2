// The cats on the chart, each with its odds, and the threads from parents to their litters.
import ../evidence { Parents }
import ../focus
import ../game
import ../portrait/portrait { Face }
import ./current
import ./keyboard
import ./layout { Place, small_cat_scale }

var pointed_at: Size? = none

// The keyboard's cat comes first, since cats slide under a pointer that's resting.
live traced = keyboard.on_cat else @pointed_at

pub view Drawing() {
  <svg viewBox="0 0 {current.layout.width} {current.layout.height}" class="family">
    for group in current.layout.groups key group.cats[0] {
      if group.parents is some(parents) { <Threads parents={parents} kittens={group.cats}/> }
    }
    for id, place in current.layout.places key id { <Medallion id={id} place={place}/> }
  </svg>
}

// A thread from each parent meets at a knot, and the litter hangs from that.
view Threads(parents: Parents, kittens: List<Size>) {
  middle = current.layout.area_round(kittens)
  knot = Place { x: middle.x, y: middle.y - 80.0 }
  is_lit = match @traced {
    some(id) => parents.has(id) or kittens.has(id)
    none => game.record.cats[kittens[0]].season == game.house.season
  }

  <g class="threads" class.lit={is_lit}>
    <path class="mother" d={thread(current.layout.places[parents.mother], knot)}/>
    <path class="father" d={thread(current.layout.places[parents.father], knot)}/>
    <path
      class="brood"
      d={kittens.map(id => "M{knot.x} {knot.y} H{current.layout.places[id].x} v36").join(" ")}
    />
    <circle cx={knot.x} cy={knot.y} r="4"/>
  </g>
}

fn thread(parent: Place, knot: Place) -> Text {
  top = parent.y + 60.0
  "M{parent.x} {top} C{parent.x} {top + 42.0} {knot.x} {knot.y - 52.0} {knot.x} {knot.y}"
}

view Medallion(id: Size, place: Place) {
  live cat = game.record.cats[id]
  live reading = game.reading(id, focus.gene)
  scale = if current.is_small[id] { small_cat_scale } else { 1.0 }

  <g
    id="medallion-{id}"
    class="medallion"
    class.away={game.house.homes[id] != :here}
    class.shows={@reading.mark() == :shows}
    class.certain={@reading.mark() == :certain}
    transform="translate({place.x} {place.y}) scale({scale})"
    role="button"
    tabindex={if keyboard.is_tab_stop(id) { 0 } else { -1 }}
    aria-label="{@cat.name}, {focus.gene.noun}: {@reading.mark().label()}"
    on.click={focus.open_profile(id)}
    on.keydown.enter.prevent={focus.open_profile(id)}
    on.keydown.space.prevent={focus.open_profile(id)}
    on.keydown={keyboard.step_from(id, event)}
    on.focus={keyboard.follow_to(id)}
    on.blur={keyboard.let_go()}
    on.pointerenter={@pointed_at = id}
    on.pointermove={keyboard.let_go()}
    on.pointerleave={@pointed_at = none}
  >
    <circle class="disc" r="38"/>
    <circle
      class="ring"
      r="38"
      pathLength="100"
      transform="rotate(-90)"
      stroke-dasharray="{(@reading.chance() * 100.0).round()} 100"
    />
    <g transform="translate(0 5) scale(0.52)"><Face coat={@cat.coat} seed={@cat.markings}/></g>
    <text class="name" class.long={@cat.name.char_count() > 9} y="56">{@cat.name}</text>
    <Tag now={@reading.mark().label()} before={game.earlier_mark(id, focus.gene)?.label()}/>
  </g>
}

view Tag(now: Str, before: Text?) {
  width = if before is none { 60 } else { 92 }

  <g class="tag" class.changed={before is not none} key={now}>
    <rect x={-width / 2} y="-62" width={width} height="22" rx="11"/>
    <text y="-46">
      if before is some(label) { <tspan class="before">"{label} › "</tspan> }
      <tspan class="now">{now}</tspan>
    </text>
  </g>
}
