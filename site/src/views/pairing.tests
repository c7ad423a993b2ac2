import test_tabs { BrowserTab, css }
import ../playing { open_game }
import ../sample_games { with_dot_and_pip }

with test_tabs

fn marked_close_kin(tab: BrowserTab) -> List<Text> {
  tab.texts(css(".picker span:has(small)")).map(label => label.replace("close kin", "").trim())
}

test "the first father offered isn't the mother's close kin, and those who are can't be paired" {
  tab = open_game(with_dot_and_pip())
  expect tab.texts(css("#pair")) == ["Pair Dot and Bramble"] and tab.is_enabled(css("#pair"))
  expect marked_close_kin(tab) == ["Marmalade", "Pip"]
  tab.click("Father: Pip")
  expect marked_close_kin(tab) == ["Dot", "Marmalade", "Pip"] and tab.is_disabled(css("#pair"))
  expect tab.is_visible("These two are close kin. Choose another mate, or take in a stray.")
}
