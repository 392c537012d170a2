import test_tabs { BrowserTab, css, wait }
import ./onlooker { counts, frame, let_go_at, lit_count, open_page, pick_up_at, point_at, press_at }

with test_tabs

// Where a handle is on the table.
fn place_of(tab: BrowserTab, name: Str) -> Text {
  style = tab.attribute(name, "style") else panic("it has no place")
  style.split(';').list().map(part => part.trim()).sorted().join(";")
}

test "deleting the post that's being dragged doesn't hand the pointer the next one" {
  set_time_limit(5m)
  tab = open_page()
  tab.click("Pool")
  second = place_of(tab, "Center of post 2")
  pick_up_at(tab, 0.62, 0)
  tab.press("delete")
  let_go_at(tab, 0.2, 0)
  expect place_of(tab, "Center of post 1") == second
}

test "any other change to the table ends a drag" {
  set_time_limit(5m)
  tab = open_page()
  for (target, key) in [
    ("Striking point", "left"), ("Aim", "r"), ("Post", "enter"), ("Tour", "enter"), ("Fan", "left"),
  ] {
    tab.click("Pool")
    pick_up_at(tab, -0.75, 0)
    tab.press_in(target, key)
    before = place_of(tab, "Striking point")
    let_go_at(tab, -0.6, -0.5)
    expect place_of(tab, "Striking point") == before
  }
}

test "Undo does nothing during a drag, and the whole drag is then one step" {
  set_time_limit(5m)
  tab = open_page()
  unbent = place_of(tab, "Cushion C")
  tab.press("o")
  pick_up_at(tab, 0, -1.08)
  point_at(tab, 0, -0.8)
  halfway = place_of(tab, "Cushion C")
  tab.press("ctrl+z")
  expect place_of(tab, "Cushion C") == halfway and tab.is_visible("Center of post 1")

  let_go_at(tab, 0, -0.7)
  expect halfway != unbent and place_of(tab, "Cushion C") != halfway
  tab.click("Undo")
  expect place_of(tab, "Cushion C") == unbent and tab.is_visible("Center of post 1")
  tab.click("Undo")
  expect not tab.is_visible("Center of post 1") and tab.is_disabled("Undo")
}

test "the aim's arrow can still be reached when it points off the top of the table" {
  set_time_limit(5m)
  tab = open_page()
  tab.click("Post")
  press_at(tab, 0.5, -1.07)
  for _ in 0..20 { tab.press_in("Aim", "up") }
  arrow = tab.bounding_box("Aim")
  expect arrow.y + arrow.height / 2 > tab.bounding_box(css(".stage")).y
}

test "the keyboard alone can stand a post" {
  set_time_limit(5m)
  tab = open_page()
  tab.press("o")
  expect tab.count(css(".center")) == 1 and tab.is_focused("Center of post 1")
}

test "asking for a thirteenth post does nothing, and isn't a step for Undo" {
  set_time_limit(5m)
  tab = open_page()
  for _ in 0..13 { tab.press("o") }
  expect tab.count(css(".center")) == 12 and tab.is_focused("Center of post 12")
  tab.press("ctrl+z")
  expect tab.count(css(".center")) == 11
}

test "the keyboard alone can cut a pocket, and it takes the whole shot at the other focus" {
  set_time_limit(5m)
  tab = open_page()
  tab.press("k")
  for _ in 0..50 { tab.press("right") }
  wait(3s)
  expect counts(tab) == ["0", "100,000", "3.0 m"]
}

test "the keyboard can put the striking point right on a focus, and take it off again" {
  set_time_limit(5m)
  tab = open_page()

  // The focus is at 1.041 m, which is 79.74% of the way across the picture.
  press_at(tab, 0.91, 0.01)
  for _ in 0..4 { tab.press_in("Striking point", "right") }
  expect place_of(tab, "Striking point").contains("79.74")
  tab.press("right")
  expect place_of(tab, "Striking point").contains("80.31")
  tab.press("shift+right")
  expect place_of(tab, "Striking point").contains("80.37")
}

// Two steps and the brush's own width come to 11% of the rim.
test "the keyboard alone can brush a stroke" {
  set_time_limit(5m)
  tab = open_page()
  tab.click("Circle")
  press_at(tab, 0, 0)
  wait(1500ms)
  for key in ["right", "shift+right", "shift+right"] { tab.press_in(css("#map"), key) }
  wait(frame * 2)
  expect 10_800 < lit_count(tab) < 11_200
}

fn has_focused_handle(tab: BrowserTab) -> Bool { tab.count(css(".handle:focus")) > 0 }

test "the keyboard stays on a cushion when Undo takes away a post" {
  set_time_limit(5m)
  tab = open_page()
  (c, e) = (place_of(tab, "Cushion C"), place_of(tab, "Cushion E"))
  tab.press("o")
  for _ in 0..4 { tab.press("tab") }
  expect tab.is_focused("Cushion C")
  tab.press("ctrl+z")
  tab.press("up")
  expect not tab.is_visible("Center of post 1")
  expect place_of(tab, "Cushion C") != c and place_of(tab, "Cushion E") == e
}

test "no handle takes the keyboard from a post that's undone, and Redo still works" {
  set_time_limit(5m)
  tab = open_page()
  tab.press("o")
  expect has_focused_handle(tab)
  tab.press("ctrl+z")
  expect not has_focused_handle(tab)
  tab.press("up")
  expect tab.is_disabled("Undo")
  tab.press("ctrl+shift+z")
  expect tab.is_visible("Center of post 1") and not has_focused_handle(tab)
}

// The lower post is at 0.98 m, and 0.96 m is 77.43% of the way across the picture.
test "Delete passes the keyboard on, and it stays on a post whose number Undo changes" {
  set_time_limit(5m)
  tab = open_page()
  tab.click("Pool")
  before = [1, 2, 3].map(number => place_of(tab, "Center of post {number}"))
  tab.press_in("Center of post 1", "delete")
  expect tab.is_focused("Center of post 1")
  for _ in 0..2 { tab.press("tab") }
  expect tab.is_focused("Center of post 2")
  tab.press("ctrl+z")
  tab.press("left")
  after = [1, 2, 3].map(number => place_of(tab, "Center of post {number}"))
  expect after[..2] == before[..2] and after[2].contains("77.42") and after[2].contains("60.15")
}

// Its kind and its place, which say which thing it is whatever its number, if nothing has moved.
fn focused_handle(tab: BrowserTab) -> (Text?, Text)? {
  if not has_focused_handle(tab) { return none }
  (tab.attribute(css(":focus"), "class"), place_of(tab, css(":focus")))
}

test "Undo and Redo leave the keyboard on the same thing, or on no handle if that's gone" {
  set_time_limit(10m)
  (target, key, gone) = each(
    ("Aim", "o", "Center of post 4"),
    ("Aim", "k", "Edge of pocket 7"),
    ("Center of post 1", "delete", "Center of post 1"),
    ("Edge of pocket 2", "delete", "Edge of pocket 2"),
  )
  tab = open_page()
  tab.click("Pool")
  tab.press_in(target, key)
  steps: List<Str> = ["ctrl+z", "ctrl+shift+z"]
  for handle in [
    "Edge of post 2", "Center of pocket 5", "Corner after B", "Aim", "Striking point",
  ] {
    tab.focus(handle)
    chosen = focused_handle(tab)
    for step in steps {
      tab.press(step)
      expect focused_handle(tab) == chosen and chosen is not none
    }
  }

  // What was added goes with Undo, and what was deleted goes with Redo.
  if key == "delete" { tab.press(steps[0]) }
  tab.focus(gone)
  for step in if key == "delete" { steps.reversed() } else { steps } {
    tab.press(step)
    expect not has_focused_handle(tab)
  }

  expect tab.is_visible(gone)
}

test "when Undo brings back another table, only the aim and the striking point keep the keyboard" {
  set_time_limit(10m)
  tab = open_page()
  for title in ["Post", "Pool"] { tab.click(title) }
  for (handle, stays) in [
    ("Center of post 1", false), ("Cushion A", false), ("Corner after A", false), ("Aim", true),
    ("Striking point", true),
  ] {
    tab.focus(handle)
    for step in ["ctrl+z", "ctrl+shift+z"] {
      tab.press(step)
      expect tab.is_focused(handle) == stays and has_focused_handle(tab) == stays
    }
  }
}
