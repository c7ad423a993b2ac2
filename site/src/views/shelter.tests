import json
import random
import test_tabs { BrowserTab, css, open_tab, wait }
import ../family { Cat }
import ../genes { Coat, Gene }
import ../household { Household }
import ../looks { Look }
import ../playing {
  kitten_names, let_season_pass, meet_litter, open_game, open_saved, plan_for, rows, saved_game,
  stray_name,
}
import ../sample_games {
  saved_with_hearts, saved_with_rusty, with_ash, with_hearts, with_misty_and_fog,
}

with test_tabs

fn ask_for(tab: BrowserTab, gene: Gene) {
  tab.click("Ask the shelter")
  choose(tab, gene)
  tab.click("Pay 5 hearts")
  wait(1s)
}

fn choose(tab: BrowserTab, gene: Gene) { tab.click(css("dialog .gene-{gene.name} input")) }

fn hearts(tab: BrowserTab) -> Text { tab.texts(css("#hearts"))[0].replace("♥ ", "") }

// The game in which the shelter happens to send such a stray in Ash's place.
fn after_asking(gene: Gene, is_wanted: fn(Cat) -> Bool) -> Household {
  var luck = random.new(1)
  start = with_ash()
  loop {
    var household = copy start
    household.ask_shelter(gene, edit luck)
    if household.stray is some(stray) and is_wanted(stray.cat) { return household }
  }
}

test "a new game can't pay the shelter, and is told the price" {
  tab = open_tab("/")
  expect hearts(tab) == "0 hearts" and tab.is_disabled("Ask the shelter")
  expect tab.texts(css("#shortfall")) == ["This takes 5 hearts, and you have 0."]
}

test "hearts for promised cats can be spent once the cats have left" {
  set_time_limit(120s)
  tab = open_game(with_misty_and_fog())
  tab.click("Give Misty to Noor")
  expect tab.is_visible("This takes 5 hearts, and you have 2.")
  tab.click("Give Fog to Ivo")
  tab.click("Find a home for Pip")
  expect hearts(tab) == "5 hearts" and tab.is_disabled("Ask the shelter")
  expect tab.is_visible("Hearts for promised cats can be spent once the cats have left.")
  tab.click("Next pairing")
  let_season_pass(tab)
  expect not tab.is_disabled("Ask the shelter") and tab.texts(css("#shortfall")) == [""]
}

test "backing out keeps the hearts, and the stray who would have gone" {
  set_time_limit(120s)
  tab = open_game(with_ash())
  tab.click("Ask the shelter")
  expect tab.is_visible("Ash is at the door, and would go to make way.")
  expect tab.texts(css("dialog label")) == ["Gray", "Long hair", "Chocolate", "Points", "Plain"]
  choose(tab, :points)
  if each(true, false) { tab.click("Cancel") } else { tab.press("escape") }
  expect tab.count(css("dialog")) == 0 and saved_game(tab) == with_ash()
  expect hearts(tab) == "5 hearts" and stray_name(tab) == "Ash"
}

fn season_wishes_and_marks(tab: BrowserTab) -> List<Text> {
  var shown = tab.texts(css("#season, .wish"))
  for gene in Gene.all {
    tab.click(gene.label)
    shown += tab.texts(css(".medallion"))
  }

  shown
}

test "paying brings a stray in Ash's place and changes nothing else, even after a reload" {
  set_time_limit(120s)
  tab = open_game(with_ash())
  before = season_wishes_and_marks(tab)
  expect before[0] == "Season 3"
  ask_for(tab, :points)
  door = tab.texts(css("#door"))
  expect tab.texts(css("#door p"))[0].contains(" point") and stray_name(tab) != "Ash"
  for _ in 0..2 {
    expect hearts(tab) == "0 hearts" and tab.is_disabled("Ask the shelter")
    expect tab.texts(css("#door")) == door and not tab.texts(css(".medallion .name")).has("Ash")
    expect season_wishes_and_marks(tab) == before
    tab.reload()
  }
}

test "each gene's button brings a stray for that gene" {
  set_time_limit(120s)
  tab = open_game(with_hearts(25))
  for at, name in ["gray", "long hair", "chocolate", "points", "plain"] {
    ask_for(tab, Gene.all[at])
    expect tab.texts(css("#asked-for")) == ["Has two copies of {name}."]
    expect hearts(tab) == "{20 - 5 * at} hearts"
  }
}

// Pairs Soot with the stray who has just come in, and gives each kitten's mark.
fn marks_of_litter(tab: BrowserTab, father: Str, gene: Gene) -> List<Text> {
  tab.click("Pair Soot and {father} now")
  meet_litter(tab)
  marks = tab.texts(css(".kitten .gene-{gene.name} dd"))
  expect marks.size >= 3
  marks
}

test "the plan counts on Sage's points at once, and the chart does once he's in" {
  set_time_limit(120s)
  sage = Coat { sex: :male, base: :black, is_pointed: true }
  tab = open_game(after_asking(:points, cat => cat.coat == sage and cat.name == "Sage"))
  plan_for(tab, "dark point")
  expect rows(tab)[..2]
    == ["Soot, Sage, 17%, 31%, Take in Sage first", "Juniper, Sage, 10%, 27%, Take in Sage first"]
  tab.click("Take in Sage")
  expect tab.texts(css("#resident-7 dd")) == ["57%", "52%", "46%", "shows", "75%"]
  expect marks_of_litter(tab, "Sage", :points).all(mark => mark is "shows" | "certain")
}

test "both copies of plain count, since the stray's coat shows them" {
  set_time_limit(120s)
  plain_tom = Coat { sex: :male, base: :black, is_plain: true }
  tab = open_game(after_asking(:plain, cat => cat.coat == plain_tom))
  name = stray_name(tab)
  expect tab.texts(css("#door p"))
    == ["A stray at the door: plain black.", "Has two copies of plain."]

  // Soot is plain too, so none of their sons can be a tabby.
  plan_for(tab, "brown tabby")
  expect rows(tab).any(row => row.starts_with("Soot, Marmalade"))
  expect not rows(tab).any(row => row.contains(name))

  tab.click("Take in {name}")
  tab.reload()
  expect tab.texts(css("#resident-7 dd")) == ["57%", "52%", "46%", "40%", "shows"]
  tab.click("About {name}")
  expect tab.texts(css("dialog dd"))[4].starts_with("It takes two copies to show")
  tab.click("Close")
  tab.click("Father: {name}")
  expect tab.texts(css("#gene-forecast .gene-plain dd")) == ["all"]
  plan_for(tab, "plain black")
  expect marks_of_litter(tab, name, :plain).all(mark => mark == "shows")
}

test "a saved ginger tom who was asked for chocolate has the odds of any ginger tom" {
  set_time_limit(120s)
  is_in = each(false, true)
  tab = open_saved(saved_with_rusty(is_in))
  expect hearts(tab) == "0 hearts" and tab.texts(css("#season")) == ["Season 3"]
  plan_for(tab, "chocolate")
  if not is_in {
    expect tab.texts(css("#door p"))
      == ["A stray at the door: ginger.", "Has two copies of chocolate."]
    expect rows(tab)[..2] == ["Soot, Marmalade, 2%, 8%", "Soot, Rusty, 2%, 8%, Take in Rusty first"]
    tab.click("Take in Rusty")
  }

  expect rows(tab)[..2] == ["Soot, Marmalade, 2%, 8%", "Soot, Rusty, 2%, 8%"]
  expect tab.texts(css("#resident-7 dd")) == ["57%", "52%", "51%", "40%", "84%"]
  tab.click("About Rusty")
  expect not tab.has_text(css("dialog"), "shelter")
  expect tab.texts(css("dialog dd"))[2]
    == "His odds start from how common it is in strays. Orange fur would hide even two copies."

  // His genes and the hearts are as they were.
  expect json.encode(saved_game(tab)).contains(`"chocolate":2`)
  var expected = json.decode<Household>(saved_with_rusty(true))
  expected.choose_goal(Look.chocolate)
  expect saved_game(tab) == expected
}

test "a saved stray keeps its request and its best mate through later saves, and can be taken in" {
  set_time_limit(120s)
  tab = open_saved(saved_with_rusty(false))
  plan_for(tab, "chocolate")
  said: List<Text> = ["Has two copies of chocolate.", "8% with Soot"]
  expect tab.texts(css("#door #asked-for, #door .best-mate")) == said
  tab.click("Find a home for Marmalade")
  tab.reload()
  expect tab.texts(css("#door #asked-for, #door .best-mate")) == said
  tab.click("Take in Rusty")
  tab.reload()
  expect tab.texts(css("#resident-7 .best-mate")) == ["8% with Soot"]
  expect tab.texts(css("#door")) == ["A stray will come by next season."]
}

test "the shelter can be asked twice with a kitten unmet, and its stray goes with the season" {
  set_time_limit(120s)
  tab = open_game(with_hearts(11, unmet: 1))
  expect hearts(tab) == "11 hearts" and tab.is_visible("A stray will come by next season.")
  tab.click("Ask the shelter")
  expect tab.texts(css("#shelter-warning")) == [""]
  tab.click("Cancel")
  ask_for(tab, :long)
  first = stray_name(tab)
  expect hearts(tab) == "6 hearts" and tab.has_text(css("#door"), "long-haired")
  expect tab.is_disabled("Take in {first}")

  ask_for(tab, :gray)
  second = stray_name(tab)
  expect hearts(tab) == "1 heart" and second != first
  expect saved_game(tab).stray?.cat.coat.is_gray == true

  meet_litter(tab)
  tab.click("Find a home for {kitten_names(tab).last() else ""}")
  tab.click("Next pairing")
  let_season_pass(tab)
  expect hearts(tab) == "1 heart" and tab.count(css("#asked-for")) == 0
  expect stray_name(tab) != second and not tab.texts(css(".medallion .name")).has(second)
}

test "two tabs that have both started to ask can't spend the same hearts" {
  set_time_limit(120s)
  (first, second) = (open_game(with_hearts(5)), open_tab("/"))
  second.click("Ask the shelter")
  choose(second, :points)
  ask_for(first, :gray)
  expect hearts(second) == "0 hearts" and second.texts(css("#door")) == first.texts(css("#door"))
  expect second.is_disabled("Pay 5 hearts")
  expect second.texts(css("#shelter-warning")) == ["This takes 5 hearts, and you have 0."]
  second.click("Cancel")
  expect second.is_disabled("Ask the shelter") and second.is_focused(css("#door"))
}

test "nor can a tab that hasn't yet heard that they're spent" {
  set_time_limit(120s)
  tab = open_game(with_ash())
  paid = after_asking(:gray, _ => true)
  tab.click("Ask the shelter")
  choose(tab, :points)
  tab.store(:unsent, "household", json.encode(paid), is_heard: false)
  tab.click("Pay 5 hearts")
  expect saved_game(tab) == paid and hearts(tab) == "0 hearts"
}

test "a tab that can still pay is told of the stray that another has just brought" {
  set_time_limit(120s)
  (first, second) = (open_game(with_hearts(10)), open_tab("/"))
  second.click("Ask the shelter")
  choose(second, :points)
  ask_for(first, :gray)
  expect second.is_visible("{stray_name(first)} is at the door, and would go to make way.")
  second.click("Pay 5 hearts")
  expect hearts(first) == "0 hearts" and first.is_visible("Has two copies of points.")
}

test "an older save has spent nothing, and nor has a new game" {
  set_time_limit(120s)
  saved = saved_with_hearts(7)
  expect not saved.contains("spent") and not saved.contains("asked")
  tab = open_saved(saved)
  expect hearts(tab) == "7 hearts"
  ask_for(tab, :plain)
  expect hearts(tab) == "2 hearts"
  tab.click("New game")
  tab.click("Start over")
  expect hearts(tab) == "0 hearts"

  // Raise litters until a kitten suits a wish.
  while tab.count(css(".grant")) == 0 {
    for name in kitten_names(tab) { tab.click("Find a home for {name}") }
    if tab.is_visible("Next pairing") { tab.click("Next pairing") }
    wait(1s)
    tab.click(css("#pair"))
    meet_litter(tab)
  }

  household = saved_game(tab)
  for wish in household.wishes {
    id = household.kittens().first_where(kitten => household.can_grant(wish, kitten)) else continue
    tab.click("Give {household.family().cats[id].name} to {wish.person}")
    expect hearts(tab) == wish.look.hearts.with_noun("heart", "hearts")
    return
  }

  panic("no wish was granted")
}

test "the keyboard can back out, or choose a gene, pay and take the stray in" {
  set_time_limit(120s)
  tab = open_game(with_hearts(10))
  tab.press_in("Ask the shelter", "enter")
  expect tab.is_disabled("Pay 5 hearts")
  tab.press("enter")
  tab.press("escape")
  expect tab.is_focused("Ask the shelter") and hearts(tab) == "10 hearts"

  for key in ["enter", "space", "down", "tab", "tab"] { tab.press(key) }
  expect tab.is_focused("Pay 5 hearts")
  tab.press("enter")
  expect tab.is_focused(css("#door")) and tab.is_visible("Has two copies of long hair.")
  tab.press("tab")
  tab.press("enter")
  expect tab.count(css(".resident")) == 5 and hearts(tab) == "5 hearts"
}

test "a double click pays once" {
  set_time_limit(120s)
  tab = open_game(with_hearts(10))
  tab.click("Ask the shelter")
  choose(tab, :gray)
  tab.double_click("Pay 5 hearts")
  expect hearts(tab) == "5 hearts"
}

test "the shelter fits a small screen, and its stray comes into view" {
  set_time_limit(120s)
  tab = open_game(with_ash())
  width = each(320, 960)
  tab.resize(width, 568)
  tab.click("Ask the shelter")
  choose(tab, :long)
  frame = tab.bounding_box(css("dialog"))
  expect 0.0 <= frame.x and frame.x + frame.width <= F64(width)
  expect not tab.overflows_horizontally(css("dialog"))
  tab.click("Pay 5 hearts")
  wait(1s)
  (stray, shelf) = (tab.bounding_box(css("#door .doorway")), tab.bounding_box(css(".shelf")))
  expect 0.0 <= stray.y and stray.y + stray.height <= 568.0
  expect stray.x + stray.width <= shelf.x + shelf.width
  expect not tab.overflows_horizontally(css("html"))
}

test "clicking at random with hearts to spend breaks nothing" {
  set_time_limit(120s)
  tab = open_game(with_hearts(15))
  tab.click("Ask the shelter")
  choose(tab, :plain)
  tab.run_random_steps(40)
}

test "How to play gives the shelter's price, and leaves the shelter out of the odds" {
  tab = open_tab("/")
  tab.click("How to play")
  expect tab.texts(css("dialog h3")).has("Ask the shelter")
  expect tab.has_text(css("dialog"), "pay 5 hearts, and a stray with two copies comes at once")
  expect tab.has_text(css("dialog"), "a stray for chocolate or plain is never all orange")
  expect tab.has_text(css("dialog"), "coats and parents that you’ve seen, and from how common")
}
