import test_tabs { BrowserTab, css, open_tab }
import ../playing {
  kitten_names, let_season_pass, meet_litter, open_game, open_saved, raise_one_kitten, saved_text,
  stray_name,
}
import ../sample_games { with_misty_and_fog }

with test_tabs

fn chart_names(tab: BrowserTab) -> List<Text> { tab.texts(css(".medallion .name")) }

fn rename(tab: BrowserTab, cat: Str, name: Str) {
  tab.click("About {cat}")
  tab.type("Name", name)
  tab.click("Rename")
  tab.click("Close")
}

fn expect_refusal(tab: BrowserTab, typed: Str, namesake: Str) {
  expect_refusal_saying(tab, typed, "There’s already a cat called {namesake}.")
}

fn expect_refusal_saying(tab: BrowserTab, typed: Str, why: Str) {
  before = saved_text(tab)
  tab.press_in("Name", "enter")
  expect saved_text(tab) == before and tab.value("Name") == typed and tab.is_disabled("Rename")
  expect tab.attribute("Name", "aria-invalid") == "true"
  note = tab.attribute("Name", "aria-describedby") else panic("no description")
  expect tab.texts(css("#{note}[role=status]")) == [why]
}

test "a cat's profile gives the reason for each of its marks" {
  tab = open_tab("/")
  tab.click("Mother: Juniper")
  name = raise_one_kitten(tab)
  tab.click(css("#medallion-4"))
  expect tab.texts(css("dialog .cat-name")) == [name]
  expect tab.has_text(css("#story"), "Born to Juniper and Marmalade in season 2.")
  expect tab.texts(css("dialog dt"))[1] == "Long hair certain"
  expect tab.texts(css("dialog dd"))[1]
    .ends_with("mother Juniper has two copies, and had to pass one on.")
  (juniper, marmalade) = (tab.texts(css("#resident-2 dd"))[0], tab.texts(css("#resident-1 dd"))[0])
  expect tab.texts(css("dialog dd"))[0]
    .ends_with("Juniper ({juniper}) and Marmalade ({marmalade}).")
  tab.press("escape")
  tab.press_in(css("#medallion-1"), "enter")
  expect tab.texts(css("#story"))
    == ["Came as a stray in season 1. Has had 1 of at most 4 litters."]
  expect tab.texts(css("dialog dd"))[2].contains("Orange fur would hide even two copies.")
}

test "a cat can be renamed, but not to nothing, and a draft doesn't follow to the next cat" {
  tab = open_tab("/")
  tab.click("About Soot")
  tab.type("Name", "  ")
  expect tab.is_disabled("Rename")
  tab.click("Close")
  tab.click("About Bramble")
  expect tab.value("Name") == "Bramble"
  tab.type("Name", " Éclair ")
  tab.click("Rename")
  tab.click("Close")
  expect tab.texts(css(".medallion .name")) == ["Soot", "Marmalade", "Juniper", "Éclair"]
}

test "a name that can't be seen is refused, and any kind of space is trimmed from one that can" {
  tab = open_tab("/")
  tab.click("About Soot")
  for blank in ["\u{a0}", "\u{3000}", "\u{200b}"] {
    tab.type("Name", blank)
    expect tab.is_disabled("Rename")
  }

  tab.type("Name", "\u{3000}たま\u{3000}")
  tab.click("Rename")
  expect tab.attribute(css("dialog"), "aria-label") == "About たま"
}

test "a name is refused for as long as it's another cat's, but a cat can change its capitals" {
  tab = open_tab("/")
  tab.click("About Juniper")
  expect not tab.has_text(css("dialog"), "already")
  tab.type("Name", " soot ")
  expect_refusal(tab, " soot ", "Soot")
  tab.type("Name", "Sooty")
  expect not tab.has_text(css("dialog"), "already")
    and tab.attribute("Name", "aria-invalid") == "false"
  tab.press_in("Name", "enter")
  tab.click("Close")
  rename(tab, "Soot", "SOOT")
  expect chart_names(tab) == ["SOOT", "Marmalade", "Sooty", "Bramble"]
}

test "a cat that has left keeps its name" {
  tab = open_tab("/")
  rename(tab, "Bramble", "Éclair")
  tab.click("Find a home for Éclair")
  let_season_pass(tab)
  tab.click("About Juniper")
  tab.type("Name", "éclair")
  expect_refusal(tab, "éclair", "Éclair")
  tab.type("Name", "Eclair")
  tab.click("Rename")
  expect chart_names(tab) == ["Soot", "Marmalade", "Eclair", "Éclair"]
}

test "a stray's name is taken until it goes from the door" {
  tab = open_tab("/")
  let_season_pass(tab)
  stray = stray_name(tab)
  tab.click("About Juniper")
  tab.type("Name", stray)
  expect_refusal(tab, stray, stray)
  tab.click("Close")
  let_season_pass(tab)
  rename(tab, "Juniper", stray)
  expect chart_names(tab)[2] == stray
}

test "a name that's being typed is refused once another tab gives it away" {
  (first, second) = (open_tab("/"), open_tab("/"))
  first.click("About Soot")
  first.type("Name", "Pudding")
  rename(second, "Juniper", "Pudding")
  expect_refusal(first, "Pudding", "Pudding")
  expect chart_names(first) == ["Soot", "Marmalade", "Pudding", "Bramble"]
}

test "a name that another tab has given away is refused, even before this tab hears of it" {
  tab = open_tab("/")
  tab.click("About Soot")
  tab.type("Name", "pudding")
  tab.store(:unsent, "household", saved_text(tab).replace("Juniper", "Pudding"), is_heard: false)
  tab.click("Rename")
  expect_refusal(tab, "pudding", "Pudding")
  expect chart_names(tab) == ["Soot", "Marmalade", "Pudding", "Bramble"]
}

test "a saved game with two Soots plays on, and either can be given a free name" {
  set_time_limit(120s)
  tab = open_saved(saved_text(open_tab("/")).replace("Juniper", "Soot"))
  var expected: List<Text> = ["Soot", "Marmalade", "Soot", "Bramble"]
  expect chart_names(tab) == expected and tab.count(css(".notice")) == 0
  tab.click(css("#pair"))
  meet_litter(tab)
  expect kitten_names(tab).size >= 3

  id = each(0, 2)
  tab.click(css("#resident-{id} .portrait-button"))
  tab.type("Name", "SOOT")
  expect_refusal(tab, "SOOT", "Soot")
  tab.type("Name", "Juniper")
  tab.click("Rename")
  expected[id] = "Juniper"
  expect chart_names(tab)[..4] == expected
}

test "a stray whose name a saved game gave to another cat can still be taken in" {
  earlier = open_tab("/")
  let_season_pass(earlier)
  stray = stray_name(earlier)
  tab = open_saved(saved_text(earlier).replace("Juniper", stray))
  tab.click("Take in {stray}")
  expect chart_names(tab) == ["Soot", "Marmalade", stray, "Bramble", stray]
}

test "a name that turns text round or can't be seen is refused, and the profile says why" {
  set_time_limit(120s)
  turns =
    "This has a hidden character that changes the direction of text. Clear it and type it again."
  blank = "A name needs something in it that can be seen."
  tab = open_tab("/")
  tab.click("About Soot")
  for (typed, why) in [
    ("\u{202e}evil", turns),
    ("So\u{2067}ot", turns),
    ("\u{2800}", blank),
    ("\u{fffc} \u{2800}", blank),
    ("  ", blank),
  ] {
    tab.type("Name", typed)
    expect_refusal_saying(tab, typed, why)
  }

  expect chart_names(tab)[0] == "Soot"
  for name in ["שלום", "Zoë", "🐈"] {
    tab.type("Name", name)
    expect tab.texts(css("dialog [role=status]")) == [""]
    tab.click("Rename")
    expect chart_names(tab)[0] == name
  }
}

test "a saved game that has such names plays on, and those cats can be renamed" {
  set_time_limit(120s)
  saved = saved_text(open_tab("/")).replace("Soot", "\u{2800}").replace("Juniper", "\u{202e}evil")
  tab = open_saved(saved)
  expect tab.count(css(".notice")) == 0
  tab.click(css("#pair"))
  meet_litter(tab)
  expect kitten_names(tab).size >= 3
  for (id, name) in [(0, "Smut"), (2, "Jinx")] {
    tab.click(css("#resident-{id} .portrait-button"))
    tab.type("Name", name)
    tab.click("Rename")
    tab.click("Close")
  }

  expect chart_names(tab)[..4] == ["Smut", "Marmalade", "Jinx", "Bramble"]
}

test "an empty field gets no reason, but a single space does" {
  tab = open_tab("/")
  tab.click("About Soot")
  tab.type("Name", "")
  expect tab.is_disabled("Rename") and tab.attribute("Name", "aria-invalid") == "false"
  expect tab.texts(css("dialog [role=status]")) == [""]
  tab.type("Name", " ")
  expect_refusal_saying(tab, " ", "A name needs something in it that can be seen.")
}

test "a profile says where its cat is going, and offers no way back once the cat has left" {
  set_time_limit(120s)
  tab = open_game(with_misty_and_fog())
  for move in ["Give Misty to Noor", "Give Fog to Ivo", "Find a home for Pip"] { tab.click(move) }
  tab.click("About Misty")
  expect tab.texts(css("dialog .home-buttons > *")) == ["Going to Noor", "Keep"]
  tab.click("Close")
  tab.click("Next pairing")
  let_season_pass(tab)
  tab.press_in(css("#medallion-5"), "enter")
  expect tab.texts(css("dialog .home-buttons > *")) == ["Lives with Noor"]
}
