import random
import test_tabs { BrowserTab, css, open_tab, wait }
import ../household { Household }
import ../playing { let_season_pass, open_game, raise_one_kitten }
import ../sample_games { bred_from_strays, played_for, with_misty_and_fog }

with test_tabs

test "the chart follows the chosen gene" {
  tab = open_tab("/")
  tab.click("Long hair")
  expect tab.is_visible("Who carries long hair?")
  expect tab.texts(css(".tag")) == ["52%", "52%", "shows", "52%"]
}

test "each birth updates the odds over its mother" {
  set_time_limit(120s)
  tab = open_tab("/")
  expect tab.texts(css(".tag")) == ["57%", "57%", "57%", "shows"]

  // Each quiet season uses up some luck, so that the litter is a different one.
  for _ in 0..each(0..5) { let_season_pass(tab) }
  tab.click("Father: Bramble")
  tab.click("Pair Soot and Bramble")

  // Bramble is gray, so each kitten that isn't halves Soot's odds, which start at 4 to 3.
  for percent in [40, 25, 14, 8, 4] {
    if tab.count(css("#meet")) == 0 { break }
    tab.click(css("#meet"))
    are_gray = tab.texts(css(".kitten .coat"))
      .reversed()
      .map(coat => coat.contains("gray") or coat.contains("lilac"))
    (soot, ring) = if are_gray.has(true) { ("certain", 100) } else { ("{percent}%", percent) }
    tags = tab.texts(css(".tag"))
    expect tags[..4] == ["57% › {soot}", "57%", "57%", "shows"]
    for at, is_gray in are_gray {
      expect tags[4 + at] == if is_gray { "shows" } else { "certain" }
    }

    expect tab.attribute(css("#medallion-0 .ring"), "stroke-dasharray") == "{ring} 100"
    expect tab.texts(css("#resident-0 dd"))[0] == soot
  }
}

test "in a long game, each cat has its own mark for each gene, after the one that it replaced" {
  set_time_limit(120s)
  household = played_for(7, 1)
  (family, tab) = (household.family(), open_game(household))
  for gene in Gene.all {
    tab.click(gene.label)
    marks = family.readings(gene).map(reading => reading.mark().label())
    earlier = family.first(household.kittens()[0]).readings(gene).map(it => it.mark().label())
    expect tab.texts(css(".tag")) == family.ids().map(id => {
      if earlier.get(id) is some(was) and was != marks[id] {
        "{was} › {marks[id]}"
      } else {
        marks[id]
      }
    })

    // The solid and the hollow styles say "certain" and "shows" too.
    for word in ["certain", "shows"] {
      expect tab.texts(css(".medallion.{word} .now")) == marks.filter(mark => mark == word)
      expect tab.texts(css(".gene-bar.{word} dd")) == tab.texts(css(".gene-bar dd", text: word))
    }

    expect tab.texts(css(".kitten .gene-{gene.name} dd")).reversed() == marks[earlier.size..]
    residents = family.ids()[..earlier.size].filter(id => household.homes[id] is not :gone(_))
    expect tab.texts(css(".resident .gene-{gene.name} dd")) == residents.map(id => marks[id])
  }
}

test "a litter's threads start at its own parents" {
  tab = open_tab("/")
  tab.click("Mother: Juniper")
  _ = raise_one_kitten(tab)
  for (role, id) in [("mother", 2), ("father", 1)] {
    place = tab.attribute(css("#medallion-{id}"), "transform") else ""
    thread = tab.attribute(css(".threads .{role}"), "d") else "none"
    expect thread.cut(' ').0 == place.cut(' ').0.replace("translate(", "M")
  }
}

test "the keyboard can open the profile of a cat that has left" {
  tab = open_tab("/")
  tab.click("Find a home for Soot")
  let_season_pass(tab)
  tab.focus("The family")
  for key in ["tab", "left", "enter"] { tab.press(key) }
  expect tab.texts(css("dialog .cat-name")) == ["Soot"]
}

fn focused(tab: BrowserTab) -> Text { tab.attribute(css(":focus"), "id") else "no cat" }

// Presses the key, and says whether that moved the focus.
fn moves(tab: BrowserTab, key: Str) -> Bool {
  before = focused(tab)
  tab.press(key)
  focused(tab) != before
}

// Tabs into the chart, and goes along each of its rows by the arrows.
fn walk_chart(tab: BrowserTab, at_each_cat: fn()) {
  tab.press_in("The family", "tab")
  while moves(tab, "up") {}
  loop {
    while moves(tab, "left") {}
    at_each_cat()
    while moves(tab, "right") { at_each_cat() }
    if not moves(tab, "down") { return }
  }
}

test "the keyboard reaches every cat on the chart, even when they've all left" {
  set_time_limit(120s)
  var luck = random.new(1), household = played_for(6, each(1, 2))
  if each(false, true) {
    for id in household.family().ids() { household.find_home(id, edit luck) }
    household.rest(edit luck)
  }

  tab = open_game(household)
  var reached = List<Text>()
  walk_chart(tab, () => reached.push(focused(tab)))
  expect reached.sorted() == household.family().ids().map(id => "medallion-{id}").sorted()
}

test "Tab doesn't go to a cat that's out of sight" {
  tab = open_game(played_for(9, 1))
  wait(1s)
  tab.press_in("The family", "tab")
  wait(1s)
  expect tab.bounding_box(css(":focus")).overlaps(tab.bounding_box(css("#chart-frame")))
}

test "the keyboard lights a cat's threads, as the pointer does" {
  tab = open_game(played_for(9, 1))
  wait(1s)
  expect tab.count(css(".threads.lit")) == 1

  // Bagel was born here, and has had one litter.
  tab.press_in("The family", "tab")
  tab.press("tab")
  expect tab.is_focused("Bagel, gray: shows") and tab.count(css(".threads.lit")) == 2
  tab.focus("Zoom in")
  expect tab.count(css(".threads.lit")) == 1
  wait(1s)
  tab.hover("Bagel, gray: shows")
  expect tab.count(css(".threads.lit")) == 2
}

test "whichever cat the keyboard is on is in full view, with its own threads lit" {
  set_time_limit(180s)
  household = played_for(7, 1)
  (family, tab) = (household.family(), open_game(household))
  tab.resize(each(360, 1280), 800)
  tab.reload()
  wait(1s)

  // Other cats will pass under this pointer as the chart moves.
  tab.hover(css("#chart-frame"))
  walk_chart(tab, () => {
    wait(300ms)
    (cat, frame) = (tab.bounding_box(css(":focus")), tab.bounding_box(css("#chart-frame")))
    expect frame.x <= cat.x and cat.x + cat.width <= frame.x + frame.width
    expect frame.y <= cat.y and cat.y + cat.height <= frame.y + frame.height

    medallion = focused(tab)
    id = family.ids().first_where(it => medallion == "medallion-{it}") else panic("not on a cat")
    born_here = if family.cats[id].parents is none { 0 } else { 1 }
    expect tab.count(css(".threads.lit")) == family.litter_count(id) + born_here
  })
}

test "a click after the keyboard opens that cat's profile, and leaves the chart where it is" {
  household = played_for(9, 1)
  (tab, id) = (open_game(household), household.kittens()[0])
  wait(1s)
  tab.press_in("Zoom in", "shift+tab")
  wait(1s)
  before = tab.bounding_box(css("#medallion-{id} .disc"))
  tab.click(css("#medallion-{id}"))
  wait(1s)
  expect tab.texts(css("dialog .cat-name")) == [household.family().cats[id].name]
  expect tab.bounding_box(css("#medallion-{id} .disc")) == before
}

test "the chart keeps the newest kittens in view, at either size" {
  set_time_limit(120s)
  household = played_for(15, each(1, 2))
  tab = open_game(household)
  for next_size in ["Larger chart", "Smaller chart"] {
    wait(1s)
    frame = tab.bounding_box(css("#chart-frame"))
    expect household.kittens().size >= 3
    for id in household.kittens() {
      disc = tab.bounding_box(css("#medallion-{id} .disc"))
      expect frame.x < disc.x and disc.x + disc.width < frame.x + frame.width
      expect frame.y < disc.y and disc.y + disc.height < frame.y + frame.height
      expect disc.width > 40.0
    }

    tab.click(next_size)
  }
}

// The size of the odds over the smallest cat, in pixels. A disc is 76 across where they're 14.
fn type_size(tab: BrowserTab) -> F64 {
  (tab.bounding_boxes(css(".disc")).map(disc => disc.width).min() else 0.0) * 14.0 / 76.0
}

fn open_chart(household: Household, width: Int, height: Int) -> BrowserTab {
  tab = open_game(household)
  tab.resize(width, height)
  tab.set_frame_rate(10)
  tab.reload()
  wait(1s)
  tab
}

fn expect_drag_only_to_pan(tab: BrowserTab) {
  before = type_size(tab)
  tab.point_at(css(".zoomable-frame"), 40.0, 20.0)
  tab.pointer_down()
  for x in [80.0, 120.0] { tab.point_at(css(".zoomable-frame"), x, 20.0) }
  tab.pointer_up()
  wait(1s)
  expect (type_size(tab) / before - 1.0).abs() < 0.001
}

fn can_press(tab: BrowserTab, button: Str) -> Bool {
  tab.is_enabled(button) and tab.attribute(button, "aria-disabled") != "true"
}

fn expect_zoom_to_enlarge(tab: BrowserTab) {
  var size = type_size(tab)
  while can_press(tab, "Zoom in") {
    tab.click("Zoom in")
    wait(1s)
    larger = type_size(tab)
    expect larger > size
    size = larger
  }

  expect size >= 14.0
}

fn expect_zoom_to_show_all(tab: BrowserTab) {
  while can_press(tab, "Zoom out") {
    tab.click("Zoom out")
    wait(1s)
  }

  frame = tab.bounding_box(css(".zoomable-frame"))
  for disc in tab.bounding_boxes(css(".disc")) {
    expect frame.x <= disc.x and disc.x + disc.width <= frame.x + frame.width
    expect frame.y <= disc.y and disc.y + disc.height <= frame.y + frame.height
  }
}

test "in season 60 of breeding only strays, the chart can be dragged, read and seen whole" {
  set_time_limit(180s)
  household = bred_from_strays(60, 1)
  expect 250 < household.homes.size < 290
  (width, height) = each((390, 844), (1366, 768))
  tab = open_chart(household, width, height)
  expect_drag_only_to_pan(tab)
  expect_zoom_to_enlarge(tab)
  expect_zoom_to_show_all(tab)
}

test "any family in any window can be dragged, read and seen whole, even once the window changes" {
  set_time_limit(180s)
  household = each(played_for(1, 1), played_for(16, 1), bred_from_strays(16, 1))
  (first, second) =
    each(((320, 568), (1920, 1080)), ((844, 340), (340, 844)), ((1920, 1080), (568, 260)))
  tab = open_chart(household, first.0, first.1)
  expect_drag_only_to_pan(tab)
  expect_zoom_to_enlarge(tab)
  tab.resize(second.0, second.1)
  wait(1s)
  expect_drag_only_to_pan(tab)
  expect_zoom_to_enlarge(tab)
  expect_zoom_to_show_all(tab)
}

test "on a phone that's held sideways, there's always some page to swipe beside the chart" {
  set_time_limit(180s)
  tab = open_chart(played_for(20, 1), 844, 340)
  expect tab.bounding_box(css(".zoomable-frame")).height <= 227.0

  // Each swipe starts at the foot of the taller gap, above the chart or below it.
  var frame = tab.bounding_box(css(".zoomable-frame"))
  while frame.y + frame.height > 0.0 {
    (above, below) = (frame.y, 340.0 - frame.y - frame.height)
    expect max(above, below) > 50.0
    page = tab.bounding_box(css(".page"))
    y = (if above > below { above } else { 340.0 }) - 3.0 - page.y
    tab.finger_down(css(".page"), 400.0, y)
    tab.finger_move(css(".page"), 400.0, y - 45.0)
    tab.finger_up()
    wait(1s)
    scrolled = tab.bounding_box(css(".zoomable-frame"))
    expect scrolled.y < frame.y
    frame = scrolled
  }
}

test "in any window with one column, the part that pans takes at most two thirds of its height" {
  set_time_limit(180s)
  tab = open_game(played_for(each(1, 3), 1))
  for width in [320, 568, 844, 959] {
    for height in [240, 340, 430, 530, 568, 844] {
      tab.resize(width, height)
      (frame, panel) = (tab.bounding_box(css(".zoomable-frame")), tab.bounding_box(css(".chart")))
      expect frame.height <= F64(height) * 2.0 / 3.0

      // It gives up no more than it has to, and leaves no gap in its panel.
      expect panel.height == 416.0 or frame.height > F64(height) * 2.0 / 3.0 - 1.0
      expect panel.height <= 416.0
      last = tab.bounding_box(css(".chart > :last-child"))
      expect panel.y + panel.height - last.y - last.height < 20.0
    }
  }
}

// Each cat's size on the chart, as a percentage of the first cat's.
fn sizes(tab: BrowserTab) -> List<F64> {
  discs = tab.bounding_boxes(css(".disc"))
  discs.map(disc => (100.0 * disc.width / discs[0].width).round())
}

test "a cat is drawn smaller once it has left, unless it has kittens" {
  set_time_limit(120s)
  tab = open_game(with_misty_and_fog())
  for move in ["Give Misty to Noor", "Give Fog to Ivo"] { tab.click(move) }
  for name in ["Pip", "Bramble"] { tab.click("Find a home for {name}") }
  expect sizes(tab) == List.filled(7, 100.0)
  tab.click("Next pairing")
  let_season_pass(tab)
  expect sizes(tab) == [100.0, 100.0, 100.0, 100.0, 76.0, 76.0, 76.0]
}

test "the chart has a note for the first season alone" {
  tab = open_tab("/")
  expect tab.texts(css(".welcome"))[0].starts_with("Any cat may be hiding a coat")
  let_season_pass(tab)
  expect tab.count(css(".welcome")) == 0
}

test "a new game's cats can be zoomed in on well past the size at which they can be read" {
  set_time_limit(120s)
  tab = open_chart(played_for(1, 1), 1366, 768)
  opened_at = type_size(tab)
  expect_zoom_to_enlarge(tab)
  expect (type_size(tab) / opened_at).to_fixed(2) == "5.27"
}

test "an arrow goes to the next cat, but not while Ctrl, Meta or Alt is held" {
  tab = open_tab("/")
  tab.focus(css("#medallion-0"))
  for held in ["ctrl", "meta", "alt"] { expect not moves(tab, "{held}+right") }
  expect moves(tab, "right") and tab.is_focused("Marmalade, gray: 57%")
}
