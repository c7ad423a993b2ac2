import test_tabs { BrowserTab, css, open_tab }
import ./playing { raise_one_kitten }

with test_tabs

// A browser that's killed may not have written any of `:local` to disk. Only `:unsent` is sure to
// come back (stet doc PAGES.saving).
fn crash_and_reopen(tab: BrowserTab) {
  for key in tab.stored_keys(:local) { tab.store(:local, key, none, is_heard: false) }
  tab.reload()
}

test "a kitten outlasts a crash of the browser" {
  tab = open_tab("/")
  name = raise_one_kitten(tab)
  crash_and_reopen(tab)
  expect tab.texts(css(".medallion .name")).has(name)
}
