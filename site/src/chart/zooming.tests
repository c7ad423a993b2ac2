import test_tabs { BrowserTab, css, wait }
import ../household { Household }
import ../playing { open_game }
import ../sample_games { bred_from_strays, played_for }
import ./layout { small_cat_scale }

with test_tabs

test "at the close scale, a small cat's smallest type is over 14 px" {
  // That's the mark that a litter has replaced, which is `.before` in drawing.css.
  smallest_type = 10.5
  expect smallest_type * small_cat_scale * close_scale > 14.0
}

test "the chart keeps the newest kittens in view, at either size" {
  set_time_limit(120s)
  household = played_for(15, each(1, 2))
  tab = open_game(household)
  for next_size in ["Larger chart", "Smaller chart"] {
    wait(1s)
    frame = tab.bounding_box(css("#chart-frame"))
    expect household.kittens().size >= 3
    for id in household.kittens() {
      disc = tab.bounding_box(css("#medallion-{id} .disc"))
      expect frame.x < disc.x and disc.x + disc.width < frame.x + frame.width
      expect frame.y < disc.y and disc.y + disc.height < frame.y + frame.height
      expect disc.width > 40.0
    }

    tab.click(next_size)
  }
}

// The size of the odds over the smallest cat, in pixels. A disc is 76 across where they're 14.
fn type_size(tab: BrowserTab) -> F64 {
  (tab.bounding_boxes(css(".disc")).map(disc => disc.width).min() else 0.0) * 14.0 / 76.0
}

fn open_chart(household: Household, width: Int, height: Int) -> BrowserTab {
  tab = open_game(household)
  tab.resize(width, height)
  tab.set_frame_rate(10)
  tab.reload()
  wait(1s)
  tab
}

fn expect_drag_only_to_pan(tab: BrowserTab) {
  before = type_size(tab)
  tab.point_at(css(".zoomable-frame"), 40.0, 20.0)
  tab.pointer_down()
  for x in [80.0, 120.0] { tab.point_at(css(".zoomable-frame"), x, 20.0) }
  tab.pointer_up()
  wait(1s)
  expect (type_size(tab) / before - 1.0).abs() < 0.001
}

fn can_press(tab: BrowserTab, button: Str) -> Bool {
  tab.is_enabled(button) and tab.attribute(button, "aria-disabled") != "true"
}

fn expect_zoom_to_enlarge(tab: BrowserTab) {
  var size = type_size(tab)
  while can_press(tab, "Zoom in") {
    tab.click("Zoom in")
    wait(1s)
    larger = type_size(tab)
    expect larger > size
    size = larger
  }

  expect size >= 14.0
}

fn expect_zoom_to_show_all(tab: BrowserTab) {
  while can_press(tab, "Zoom out") {
    tab.click("Zoom out")
    wait(1s)
  }

  frame = tab.bounding_box(css(".zoomable-frame"))
  for disc in tab.bounding_boxes(css(".disc")) {
    expect frame.x <= disc.x and disc.x + disc.width <= frame.x + frame.width
    expect frame.y <= disc.y and disc.y + disc.height <= frame.y + frame.height
  }
}

test "a new game's cats can be zoomed in on well past the size at which they can be read" {
  set_time_limit(120s)
  tab = open_chart(played_for(1, 1), 1366, 768)
  opened_at = type_size(tab)
  expect_zoom_to_enlarge(tab)
  expect (type_size(tab) / opened_at).to_fixed(2) == "5.27"
}

test "in season 60 of breeding only strays, the chart can be dragged, read and seen whole" {
  set_time_limit(180s)
  household = bred_from_strays(60, 1)
  expect 250 < household.homes.size < 290
  (width, height) = each((390, 844), (1366, 768))
  tab = open_chart(household, width, height)
  expect_drag_only_to_pan(tab)
  expect_zoom_to_enlarge(tab)
  expect_zoom_to_show_all(tab)
}

test "any family in any window can be dragged, read and seen whole, even once the window changes" {
  set_time_limit(180s)
  household = each(played_for(1, 1), played_for(16, 1), bred_from_strays(16, 1))
  (first, second) =
    each(((320, 568), (1920, 1080)), ((844, 340), (340, 844)), ((1920, 1080), (568, 260)))
  tab = open_chart(household, first.0, first.1)
  expect_drag_only_to_pan(tab)
  expect_zoom_to_enlarge(tab)
  tab.resize(second.0, second.1)
  wait(1s)
  expect_drag_only_to_pan(tab)
  expect_zoom_to_enlarge(tab)
  expect_zoom_to_show_all(tab)
}

test "on a phone that's held sideways, there's always some page to swipe beside the chart" {
  set_time_limit(180s)
  tab = open_chart(played_for(20, 1), 844, 340)
  expect tab.bounding_box(css(".zoomable-frame")).height <= 227.0

  // Each swipe starts at the foot of the taller gap, above the chart or below it.
  var frame = tab.bounding_box(css(".zoomable-frame"))
  while frame.y + frame.height > 0.0 {
    (above, below) = (frame.y, 340.0 - frame.y - frame.height)
    expect max(above, below) > 50.0
    page = tab.bounding_box(css(".page"))
    y = (if above > below { above } else { 340.0 }) - 3.0 - page.y
    tab.finger_down(css(".page"), 400.0, y)
    tab.finger_move(css(".page"), 400.0, y - 45.0)
    tab.finger_up()
    wait(1s)
    scrolled = tab.bounding_box(css(".zoomable-frame"))
    expect scrolled.y < frame.y
    frame = scrolled
  }
}

test "in any window with one column, the part that pans takes at most two thirds of its height" {
  set_time_limit(180s)
  tab = open_game(played_for(each(1, 3), 1))
  for width in [320, 568, 844, 959] {
    for height in [240, 340, 430, 530, 568, 844] {
      tab.resize(width, height)
      (frame, panel) = (tab.bounding_box(css(".zoomable-frame")), tab.bounding_box(css(".chart")))
      expect frame.height <= F64(height) * 2.0 / 3.0

      // It gives up no more than it has to, and leaves no gap in its panel.
      expect panel.height == 416.0 or frame.height > F64(height) * 2.0 / 3.0 - 1.0
      expect panel.height <= 416.0
      last = tab.bounding_box(css(".chart > :last-child"))
      expect panel.y + panel.height - last.y - last.height < 20.0
    }
  }
}
