import test_tabs { BrowserTab, css }
import ./onlooker { open_page, point_at, press_at }

with test_tabs

// Where a handle is on the table.
fn place_of(tab: BrowserTab, name: Str) -> Text {
  style = tab.attribute(name, "style") else panic("it has no place")
  style.split(';').list().map(part => part.trim()).sorted().join(";")
}

test "deleting the post that's being dragged doesn't hand the pointer the next one" {
  set_time_limit(5m)
  tab = open_page()
  tab.click("Pool")
  second = place_of(tab, "Center of post 2")
  point_at(tab, 0.62, 0)
  tab.pointer_down()
  tab.press("delete")
  point_at(tab, 0.2, 0)
  tab.pointer_up()
  expect place_of(tab, "Center of post 1") == second
}

test "any other change to the table ends a drag" {
  set_time_limit(5m)
  tab = open_page()
  for (target, key) in [
    ("Striking point", "left"), ("Aim", "r"), ("Post", "enter"), ("Tour", "enter"), ("Fan", "left"),
  ] {
    tab.click("Pool")
    point_at(tab, -0.75, 0)
    tab.pointer_down()
    tab.press_in(target, key)
    before = place_of(tab, "Striking point")
    point_at(tab, -0.6, -0.5)
    tab.pointer_up()
    expect place_of(tab, "Striking point") == before
  }
}

test "the aim's arrow can still be reached when it points off the top of the table" {
  set_time_limit(5m)
  tab = open_page()
  tab.click("Post")
  press_at(tab, 0.5, -1.07)
  for _ in 0..20 { tab.press_in("Aim", "up") }
  arrow = tab.bounding_box("Aim")
  expect arrow.y + arrow.height / 2 > tab.bounding_box(css(".stage")).y
}
