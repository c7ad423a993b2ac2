import test_tabs { css, open_tab }

with test_tabs

test "the first cats' odds are those of strays with their coats" {
  tab = open_tab("/")
  expect tab.texts(css(".resident .cat-name")) == ["Soot", "Marmalade", "Juniper", "Bramble"]

  // A stray that doesn't show a gene of frequency q carries it 2q / (1 + q) of the time.
  expect tab.texts(css("#resident-0 dd")) == ["57%", "52%", "46%", "40%", "shows"]

  // Orange masks chocolate and plain, which leaves those at 1 - (1 - q)².
  expect tab.texts(css("#resident-1 dd")) == ["57%", "52%", "51%", "40%", "84%"]
}

test "a promised cat can be kept after all, even after a reload" {
  tab = open_tab("/")
  tab.click("Find a home for Soot")
  tab.reload()
  expect tab.texts(css("#cushions")) == ["3 cats staying, 6 cushions"]
  tab.click("Keep Soot")
  expect tab.texts(css("#cushions")) == ["4 cats staying, 6 cushions"]
}
