// A portrait is how the player sees the evidence, so these put every coat on the page and read back
// what's drawn. The colors are written out again, so that a slip in one table can't hide.
import test_tabs { BrowserTab, css, open_tab }
import ../genes { Base, Genome, Pigment }
import ../playing { open_game, open_saved }
import ../sample_coats { every_coat }
import ../sample_games { SavedCat, first_litter_where, saved_with }

with test_tabs

fn genome_for(coat: Coat) -> Genome {
  fathers_x: Pigment = if coat.base == :black { :black } else { :orange }
  Genome {
    mothers_x: if coat.base == :orange { :orange } else { :black },
    fathers_x: if coat.sex == :female { fathers_x } else { none },
    white: coat.white,
    gray: if coat.is_gray { 2 } else { 0 },
    long: if coat.is_long { 2 } else { 0 },
    chocolate: if coat.is_chocolate { 2 } else { 0 },
    points: if coat.is_pointed { 2 } else { 0 },
    plain: if coat.is_plain { 2 } else { 0 },
  }
}

// A house with a cat for each coat, named by its position.
fn open_cat_show(coats: [Coat]) -> BrowserTab {
  cats = List.filled_by(coats.size, id => SavedCat {
    name: "{id}",
    genome: genome_for(coats[id]),
    markings: id,
  })

  open_saved(saved_with(cats))
}

// Where to find each part of each cat, and the name that goes with it.
table Drawing | cat: Str     | part: Str | label: Str {
  face        | ".medallion" | "head"    | ".name"
  head        | ".resident"  | "head"    | ".cat-name"
  body        | ".resident"  | "body"    | ".cat-name"
  tail        | ".resident"  | "tail"    | ".cat-name"
}

fn Drawing.fur(self) -> Text { ".fur[href$={@part}]" }

data Show { tab: BrowserTab, coats: List<Coat>, drawing: Drawing }

// Expects `shape` in the drawings of just the cats whose coats call for it.
fn Show.check(self, shape: Str, calls_for_it: fn(Coat) -> Bool) {
  drawn = @tab.texts(css("{@drawing.cat}:has({shape}) {@drawing.label}"))
  var wanted = List<Text>()
  for id, coat in @coats {
    if calls_for_it(coat) { wanted.push("{id}") }
  }

  expect (shape, drawn) == (shape, wanted)
}

table DarkFur | is_gray: Bool | is_chocolate: Bool | plain: Str | ground: Str | stripe: Str {
  black       | false         | false              | "#38323a"  | "#94795a"   | "#352b27"
  gray        | true          | false              | "#8590a0"  | "#aab2bd"   | "#667183"
  chocolate   | false         | true               | "#70432d"  | "#b07c58"   | "#68391f"
  lilac       | true          | true               | "#b8a5b0"  | "#d3c5cb"   | "#a08997"
}

table OrangeFur | is_gray: Bool | ground: Str | stripe: Str {
  ginger        | false         | "#ec9a45"   | "#cf6d22"
  cream         | true          | "#f5d9ac"   | "#e4b677"
}

fn DarkFur.is_in(self, coat: Coat) -> Bool {
  coat.base != :orange and coat.is_gray == @is_gray and coat.is_chocolate == @is_chocolate
}

fn OrangeFur.is_in(self, coat: Coat) -> Bool { coat.base != :black and coat.is_gray == @is_gray }

fn Show.check_colors(self, base: Base) {
  fur = @drawing.fur()

  // A tortoiseshell's dark fur is drawn as patches over her orange.
  @check("{fur} ~ .patches", coat => coat.base == :tortoiseshell)
  dark = if base == :tortoiseshell { "{fur} ~ .patches[d^=M]" } else { copy fur }
  for color in DarkFur.all {
    @check("{dark}[fill='{color.plain}']", coat => color.is_in(coat) and coat.is_plain)
    for shape in ["{dark}[fill='{color.ground}']", "{fur} ~ .stripes[fill='{color.stripe}']"] {
      @check(shape, coat => color.is_in(coat) and not coat.is_plain)
    }
  }

  for color in OrangeFur.all {
    @check("{fur}[fill='{color.ground}']", coat => color.is_in(coat))
    @check("{fur} ~ [fill='{color.stripe}']", coat => color.is_in(coat))
  }
}

fn Show.check_markings(self) {
  fur = @drawing.fur()
  @check("{fur}[href*=long]", coat => coat.is_long)
  if @drawing is :face | :head {
    @check("{fur} ~ [fill='url(#pale-face)']", coat => coat.is_pointed)
    @check(".iris[fill='#7db9ec']", coat => coat.is_pointed)

    // One copy of white gives a muzzle, and two give a blaze that reaches the brow.
    @check("{fur} ~ .white", coat => coat.white > 0)
    @check("{fur} ~ .white[d$=' -28']", coat => coat.white == 2)
  } else if @drawing == :body {
    @check("{fur} ~ [fill='url(#pale-body)']", coat => coat.is_pointed)

    // With one copy, the bib and the socks are separate.
    @check("{fur} ~ .white", coat => coat.white > 0)
    @check("{fur} ~ .white + .white", coat => coat.white == 1)
  }
}

test "every coat is drawn with its own colors, stripes, patches, points, white and length" {
  set_time_limit(120s)
  base = each(Base.black, Base.orange, Base.tortoiseshell)
  coats = every_coat().filter(coat => coat.base == base)
  tab = open_cat_show(coats)
  expect tab.count(css("#pale-face stop, #pale-body stop")) == 4
  for drawing in Drawing.all {
    show = Show { tab, coats, drawing }
    show.check_colors(base)
    show.check_markings()
  }
}

// Enough of the head inside `place` to tell one cat's from another's.
fn likeness(tab: BrowserTab, place: Str) -> List<Text?> {
  fur = "{place} .fur[href$=head]"
  [
    tab.attribute(css(fur), "href"),
    tab.attribute(css(fur), "fill"),
    tab.attribute(css("{fur} ~ .patches"), "fill"),
    tab.attribute(css("{fur} ~ .patches"), "d"),
  ]
}

test "a cat has the same face wherever it's drawn" {
  set_time_limit(120s)
  household = first_litter_where(
    it => it.family().album().get(:calico) == 4 and it.stray?.cat.coat.base == Base.tortoiseshell
  )
  tab = open_game(household)
  (kitten, stray) = (likeness(tab, "#medallion-4"), likeness(tab, "#door"))
  expect likeness(tab, ".kitten:last-child") == kitten
  expect likeness(tab, ".basket > svg > g:first-child") == kitten
  tab.click(css("#album"))
  expect likeness(tab, "#look-calico") == kitten
  tab.press("escape")
  tab.press_in(css("#medallion-4"), "enter")
  expect likeness(tab, "dialog") == kitten
  tab.press("escape")

  for id in household.kittens() {
    tab.click("Find a home for {household.family().cats[id].name}")
  }

  tab.click(css("#door button"))
  expect likeness(tab, "#resident-{household.homes.size}") == stray
  tab.click("Next pairing")
  expect likeness(tab, "[aria-label='Mother: Juniper']") == likeness(tab, "#medallion-2")
}

test "a portrait has stripes, white and long hair only where the coat does" {
  tab = open_tab("/")
  first_cats = [0, 1, 2, 3]
  expect first_cats.filter(id => tab.count(css("#resident-{id} .stripes")) > 0) == [1, 3]
  expect first_cats.filter(id => tab.count(css("#resident-{id} .white")) > 0) == [1, 2]
  expect first_cats.map(id => tab.count(css("#resident-{id} .fur[href*=long]"))) == [0, 0, 3, 0]
}

test "each tortoiseshell is drawn with her own patches, on the chart and in her portrait" {
  household =
    first_litter_where(it => it.family().cats[4..6].all(cat => cat.coat.base == :tortoiseshell))
  tab = open_game(household)
  patches = [4, 5].map(id => tab.attribute(css("#medallion-{id} .patches"), "d"))
  expect patches[0] != patches[1] and tab.count(css("#medallion-0 .patches")) == 0
  tab.click("About {household.family().cats[5].name}")
  expect tab.attribute(css("dialog .portrait > g:last-child .patches"), "d") == patches[1]
}
