// The family chart, which follows one gene at a time.
import page
import extra/zoomable { Zoom, Zoomable }
import ../evidence { Parents }
import ../focus
import ../game
import ../genes { Gene }
import ../portrait/portrait { Face }
import ./layout { Direction, Layout, Place }

// The chart zooms out this far to fit the whole family, and further to fit a litter's parents.
const readable_scale = 0.85
const smallest_scale = 0.55

// The player can always zoom in this far, where even the smallest type is over 14 px.
const close_scale = 2.0

// A cat that has left with no kittens is still evidence, but it needs less room.
live is_small = game.record.ids()
  .map(id => game.house.homes[id] is :gone(_) and game.record.kittens_of(id).is_empty())

live layout = Layout(game.record, @is_small)

var zoom = Zoom.new()
var pointed_at: Size? = none

// The keyboard's cat comes first until the pointer moves, since cats slide under one that's
// resting.
var keyboard_at: Size? = none
live traced = @keyboard_at else @pointed_at

pub view Chart() {
  var is_tall = false
  var closest_zoom = 1.0

  // A zoom of 1 fits the whole family in the frame, so the limit depends on the size of both.
  task limit_zoom {
    restart on @layout.width, @layout.height

    await page.watch_rect("#chart-frame", frame => {
      if frame is some(box) {
        @closest_zoom = close_scale / fitted_scale(box.width, box.height)
      }
    })
  }

  // It's never below the present zoom, which the next drag would then shrink.
  live most = max(max(4.0 + @layout.height / 150.0, @closest_zoom), @zoom.scale)

  task follow_newest_cats {
    restart on game.record.cats.size, @is_tall

    _ = await Window.next_frame()
    frame = page.rect("#chart-frame") else return
    @zoom = zoom_to_newest(frame.width, frame.height)
  }

  <section
    class="chart panel gene-{focus.gene.name}"
    class.tall={@is_tall}
    class.covered={focus.shows_plan}
    aria-label="Family chart"
  >
    <header>
      <h2>"Who carries " <em>{focus.gene.noun}</em> "?"</h2>
      <div class="genes" role="group" aria-label="Gene to follow">
        for gene in Gene.all {
          <button
            class="plain gene-{gene.name}"
            aria-pressed={gene == focus.gene}
            on.click={focus.follow(gene)}
          >
            {gene.label}
          </button>
        }
      </div>
      <button class="ghost small resize" on.click={@is_tall = not @is_tall}>
        if @is_tall { "Smaller chart" } else { "Larger chart" }
      </button>
    </header>
    <div id="chart-frame">
      <Zoomable label="The family" zoom={edit @zoom} most={@most} fills={true}>
        <Drawing/>
      </Zoomable>
    </div>
    if game.house.season == 1 {
      <p class="welcome">
        "Any cat may be hiding a coat that only its kittens will show. Each number is the chance of "
        "that. Choose a pairing, and watch the odds move with every birth."
      </p>
    }
  </section>
}

// Fits the latest litter and its parents in a frame of this size.
fn zoom_to_newest(width: F64, height: F64) -> Zoom {
  litter = @layout.groups.last_where(group => group.parents is not none) else return Zoom.new()
  area = @layout.area_round(litter.cats + game.record.parents_of(litter.cats[0]))
  wanted = min(width / area.width, height / area.height).clamp(smallest_scale, readable_scale)
  scale = max(fitted_scale(width, height), wanted)

  // Where the parents are too far away to fit, it's the kittens that stay in view.
  kittens = @layout.area_round(litter.cats)
  x = if area.width > width / scale + 1.0 { kittens.x } else { area.x }
  y = kittens.y + (kittens.height - height / scale) / 2.0
  zoom_to(Place { x, y }, scale, width, height)
}

// The scale at which the whole chart just fits a frame of this size.
fn fitted_scale(width: F64, height: F64) -> F64 {
  min(width / @layout.width, height / @layout.height)
}

fn zoom_to(middle: Place, scale: F64, width: F64, height: F64) -> Zoom {
  fitted = fitted_scale(width, height)
  x = offset_within(middle.x, width / scale, @layout.width)
  y = offset_within(middle.y, height / scale, @layout.height)
  Zoom.new(scale: scale / fitted, x: 0.5 + x * fitted / width, y: 0.5 + y * fitted / height)
}

// How far from the chart's middle to center a view, without looking past the chart's edge.
fn offset_within(wanted: F64, visible: F64, whole: F64) -> F64 {
  margin = min(visible, whole) / 2.0
  wanted.clamp(margin, whole - margin) - whole / 2.0
}

view Drawing() {
  <svg viewBox="0 0 {@layout.width} {@layout.height}" class="family">
    for group in @layout.groups key group.cats[0] {
      if group.parents is some(parents) { <Threads parents={parents} kittens={group.cats}/> }
    }
    for id, place in @layout.places key id { <Medallion id={id} place={place}/> }
  </svg>
}

// A thread from each parent meets at a knot, and the litter hangs from that.
view Threads(parents: Parents, kittens: List<Size>) {
  middle = @layout.area_round(kittens)
  knot = Place { x: middle.x, y: middle.y - 80.0 }
  is_lit = match @traced {
    some(id) => parents.has(id) or kittens.has(id)
    none => game.record.cats[kittens[0]].season == game.house.season
  }

  <g class="threads" class.lit={is_lit}>
    <path class="mother" d={thread(@layout.places[parents.mother], knot)}/>
    <path class="father" d={thread(@layout.places[parents.father], knot)}/>
    <path
      class="brood"
      d={kittens.map(id => "M{knot.x} {knot.y} H{@layout.places[id].x} v36").join(" ")}
    />
    <circle cx={knot.x} cy={knot.y} r="4"/>
  </g>
}

fn thread(parent: Place, knot: Place) -> Text {
  top = parent.y + 60.0
  "M{parent.x} {top} C{parent.x} {top + 42.0} {knot.x} {knot.y - 52.0} {knot.x} {knot.y}"
}

table direction_of(key: Str) -> Direction? {
  "ArrowLeft"  => :left
  "ArrowRight" => :right
  "ArrowUp"    => :up
  "ArrowDown"  => :down
  else         => none
}

// On a cat, an arrow goes to the next cat, and doesn't pan the chart.
fn step_from(id: Size, event: KeyEvent) {
  if event.alt or event.ctrl or event.meta { return }
  direction = direction_of(event.key) else return
  event.prevent_default()
  event.stop_propagation()
  if @layout.next_to(id, direction) is some(next) { Window.focus("medallion-{next}") }
}

fn follow_keyboard_to(id: Size) {
  // A press of the pointer gives the focus too, and the cat mustn't slide out from under it.
  if page.rect("#medallion-{id}:focus-visible") is none { return }
  @keyboard_at = id
  frame = page.rect("#chart-frame") else return
  scale = @zoom.scale * fitted_scale(frame.width, frame.height)
  @zoom = zoom_to(@layout.places[id], scale, frame.width, frame.height)
}

view Medallion(id: Size, place: Place) {
  live cat = game.record.cats[id]
  live reading = game.reading(id, focus.gene)

  // Tab skips the many cats that have left, but always finds the newest, to take the arrows from.
  is_tab_stop = game.house.homes[id] is not :gone(_) or id == game.record.cats.size - 1

  <g
    id="medallion-{id}"
    class="medallion"
    class.away={game.house.homes[id] != :here}
    class.shows={@reading.mark() == :shows}
    class.certain={@reading.mark() == :certain}
    transform="translate({place.x} {place.y}) scale({if @is_small[id] { 0.76 } else { 1.0 }})"
    role="button"
    tabindex={if is_tab_stop { 0 } else { -1 }}
    aria-label="{@cat.name}, {focus.gene.noun}: {@reading.mark().label()}"
    on.click={focus.open_profile(id)}
    on.keydown.enter.prevent={focus.open_profile(id)}
    on.keydown.space.prevent={focus.open_profile(id)}
    on.keydown={step_from(id, event)}
    on.focus={follow_keyboard_to(id)}
    on.blur={@keyboard_at = none}
    on.pointerenter={@pointed_at = id}
    on.pointermove={@keyboard_at = none}
    on.pointerleave={@pointed_at = none}
  >
    <circle class="disc" r="38"/>
    <circle
      class="ring"
      r="38"
      pathLength="100"
      transform="rotate(-90)"
      stroke-dasharray="{(@reading.chance() * 100.0).round()} 100"
    />
    <g transform="translate(0 5) scale(0.52)"><Face coat={@cat.coat} seed={@cat.markings}/></g>
    <text class="name" class.long={@cat.name.char_count() > 9} y="56">{@cat.name}</text>
    <Tag now={@reading.mark().label()} before={game.earlier_mark(id, focus.gene)?.label()}/>
  </g>
}

view Tag(now: Str, before: Text?) {
  width = if before is none { 60 } else { 92 }

  <g class="tag" class.changed={before is not none} key={now}>
    <rect x={-width / 2} y="-62" width={width} height="22" rx="11"/>
    <text y="-46">
      if before is some(label) { <tspan class="before">"{label} › "</tspan> }
      <tspan class="now">{now}</tspan>
    </text>
  </g>
}
