import json
import shading { vec2 }
import test_tabs { BrowserTab, css, open_tab, wait }
import ./disc { Disc }
import ./onlooker { drag_through, open_page }
import ./outline { Outline }

with test_tabs

// The map has a letter for each cushion, and a number for each post.
fn rim(tab: BrowserTab) -> Text { tab.texts(css(".rim span")).join("") }

test "a table of one's own is still there after a reload, and the tour leaves it alone" {
  tab = open_tab("/")
  tab.click("Triangle")
  tab.press("o")
  tab.reload()
  wait(1m)
  expect rim(tab) == "ABC1" and tab.has_text(css(".caption"), "A table of your own")
}

// A key that's held down makes this many changes in eight seconds.
test "Undo brings back a table after hundreds of small changes to another" {
  set_time_limit(5m)
  tab = open_tab("/")
  tab.click("Triangle")
  tab.press("o")
  tab.click("Lens")
  for k in 0..240 { tab.type("Fan", "{k % 2}") }
  for _ in 0..241 { tab.press("ctrl+z") }
  expect rim(tab) == "ABC1"
}

test "choosing a table clears the brush and sets the sliders, and Undo brings back only the fan" {
  set_time_limit(5m)
  tab = open_page()
  tab.click(css("#map"))
  expect tab.is_visible("Clear the brush")
  tab.click("Weave")
  expect not tab.is_visible("Clear the brush")
  expect tab.texts(css(".reading")) == ["10°", "8.0 m/s", "22.6 m"]
  tab.click("Undo")
  expect tab.attribute("Oval", "aria-pressed") == "true"
  expect tab.texts(css(".reading")) == ["360°", "8.0 m/s", "22.6 m"]
}

fn is_own(tab: BrowserTab) -> Bool { tab.has_text(css(".caption"), "A table of your own") }

fn summary(tab: BrowserTab) -> Text {
  "{rim(tab)} {tab.texts(css(".reading"))[0]} {tab.texts(css("#verdict"))[0]}"
}

type Move = post | pocket | fan | look_elsewhere | tour | undo | redo | reload

test "whatever is done, the page opens on the last table of one's own" (moves: [Move; 6]) {
  set_time_limit(10m)
  tab = open_tab("/")
  var last = summary(tab)
  for move in moves {
    match move {
      :post => tab.press("o")
      :pocket => tab.press("k")
      :fan => tab.type("Fan", "3")
      :look_elsewhere => tab.click("Pool")
      :tour => {
        tab.click("Tour")
        wait(40s)
      }
      :undo => tab.press("ctrl+z")
      :redo => tab.press("ctrl+shift+z")
      :reload => tab.reload()
    }

    if is_own(tab) { last = summary(tab) }
  }

  tab.reload()
  expect summary(tab) == last
}

test "the page opens on the oval if what was saved is damaged" {
  good = Scene.post.setup()
  tab = open_tab("/")
  for (text, expected) in [
    (json.encode(good), "ABCD1"),
    (Text("nonsense"), "ABCDEFGH"),
    (json.encode(Setup { ..good, outline: Outline { sides: [] } }), "ABCDEFGH"),
    (json.encode(Setup { ..good, spread: 99 }), "ABCDEFGH"),
    (json.encode(Setup { ..good, striker: good.posts[0].center }), "ABCDEFGH"),
    (json.encode(Setup { ..good, pockets: List.filled(9, good.posts[0]) }), "ABCDEFGH"),
  ] {
    tab.store(:local, "table", text)
    tab.reload()
    expect rim(tab) == expected
  }
}

test "two tabs each keep their own table, and the page goes on if it can't save" {
  (first, second) = (open_tab("/"), open_tab("/"))
  first.press("o")
  second.click("Lens")
  second.press("o")
  first.set_storage_full(true)
  first.press("o")
  expect rim(first) == "ABCDEFGH12" and rim(second) == "AB1" and rim(open_tab("/")) == "AB1"
}

test "a click that changes nothing leaves the table that another tab saved" {
  set_time_limit(5m)
  (first, second) = (open_page(), open_page())
  first.press("o")
  second.click("Lens")
  for _ in 0..2 { second.press("o") }
  first.click("Cushion C")
  first.press_in("Cushion C", "delete")
  drag_through(first, [(-1.041, 0.0), (-0.7, 0.4), (-1.03, 0.01)])
  second.reload()
  expect rim(second) == "AB12"

  first.press_in("Cushion C", "up")
  second.reload()
  expect rim(second) == "ABCDEFGH1" and second.count(css(".focus")) == 0
}

// Something has been saved that isn't this tab's table, as if by another tab.
fn expect_no_save(tab: BrowserTab, gesture: fn()) {
  tab.store(:local, "table", json.encode(Scene.lens.setup()))
  before = tab.stored(:local, "table")
  gesture()
  expect tab.stored(:local, "table") == before
}

test "no press, drag or key saves anything unless it changes the table" {
  set_time_limit(10m)
  tab = open_page()
  own = Setup {
    ..Scene.post.setup(),
    posts: [Disc { center: vec2(0.3, 0.2), radius: 0.04 }],
    pockets: List.filled_by(8, k => Disc { center: vec2(F32(k) * 0.23 - 0.8, -0.6), radius: 0.1 }),
  }

  tab.store(:local, "table", json.encode(own))
  tab.reload()
  tab.click("Pause")

  for handle in [
    "Cushion C", "Corner after A", "Edge of post 1", "Center of pocket 2", "Aim", "Striking point",
  ] {
    expect_no_save(tab, () => tab.click(handle))
    box = tab.bounding_box(handle)
    (x, y) = (box.x + box.width / 2, box.y + box.height / 2)
    expect_no_save(tab, () => {
      tab.point_at(css("main"), x, y)
      tab.pointer_down()
      for aside in [25.0, 0.0] { tab.point_at(css("main"), x - aside, y - aside) }
      tab.pointer_up()
    })
  }

  // The post can't be any smaller, there's no room for a ninth pocket, and there's nothing to undo.
  for (target, key) in [
    ("Cushion C", "delete"), ("Edge of post 1", "right"), ("Aim", "k"), ("Aim", "ctrl+z"),
    ("Aim", "ctrl+shift+z"), ("Aim", "s"),
  ] {
    expect_no_save(tab, () => tab.press_in(target, key))
  }

  for tool in ["Move", "Add post", "Cut pocket", "Erase"] {
    tab.click(tool)
    expect_no_save(tab, () => drag_through(tab, [(1.5, 0.5)]))
  }

  expect tab.is_disabled("Undo")
}
