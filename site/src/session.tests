import test_tabs { BrowserTab, css, open_tab, wait }

with test_tabs

// The map has a letter for each cushion, and a number for each post.
fn rim(tab: BrowserTab) -> Text { tab.texts(css(".rim span")).join("") }

test "a table of one's own is still there after a reload, and the tour leaves it alone" {
  tab = open_tab("/")
  tab.click("Triangle")
  tab.press("o")
  tab.reload()
  wait(1m)
  expect rim(tab) == "ABC1" and tab.has_text(css(".caption"), "A table of your own")
}

// A key that's held down makes this many changes in eight seconds.
test "Undo brings back a table after hundreds of small changes to another" {
  set_time_limit(5m)
  tab = open_tab("/")
  tab.click("Triangle")
  tab.press("o")
  tab.click("Lens")
  for k in 0..240 { tab.type("Fan", "{k % 2}") }
  for _ in 0..241 { tab.press("ctrl+z") }
  expect rim(tab) == "ABC1"
}
