import test_tabs { BrowserTab, css, wait }
import ./onlooker { counts, frame, number_in, open_page, point_at, press_at }

with test_tabs

// Where a handle is on the table.
fn place_of(tab: BrowserTab, name: Str) -> Text {
  style = tab.attribute(name, "style") else panic("it has no place")
  style.split(';').list().map(part => part.trim()).sorted().join(";")
}

test "deleting the post that's being dragged doesn't hand the pointer the next one" {
  set_time_limit(5m)
  tab = open_page()
  tab.click("Pool")
  second = place_of(tab, "Center of post 2")
  point_at(tab, 0.62, 0)
  tab.pointer_down()
  tab.press("delete")
  point_at(tab, 0.2, 0)
  tab.pointer_up()
  expect place_of(tab, "Center of post 1") == second
}

test "any other change to the table ends a drag" {
  set_time_limit(5m)
  tab = open_page()
  for (target, key) in [
    ("Striking point", "left"), ("Aim", "r"), ("Post", "enter"), ("Tour", "enter"), ("Fan", "left"),
  ] {
    tab.click("Pool")
    point_at(tab, -0.75, 0)
    tab.pointer_down()
    tab.press_in(target, key)
    before = place_of(tab, "Striking point")
    point_at(tab, -0.6, -0.5)
    tab.pointer_up()
    expect place_of(tab, "Striking point") == before
  }
}

test "the aim's arrow can still be reached when it points off the top of the table" {
  set_time_limit(5m)
  tab = open_page()
  tab.click("Post")
  press_at(tab, 0.5, -1.07)
  for _ in 0..20 { tab.press_in("Aim", "up") }
  arrow = tab.bounding_box("Aim")
  expect arrow.y + arrow.height / 2 > tab.bounding_box(css(".stage")).y
}

test "the keyboard alone can stand a post" {
  set_time_limit(5m)
  tab = open_page()
  tab.press("o")
  expect tab.count(css(".center")) == 1 and tab.is_focused("Center of post 1")
}

test "the keyboard alone can cut a pocket, and it takes the whole shot at the other focus" {
  set_time_limit(5m)
  tab = open_page()
  tab.press("k")
  for _ in 0..50 { tab.press("right") }
  wait(3s)
  expect counts(tab) == ["0", "100,000", "3.0 m"]
}

test "the keyboard can put the striking point right on a focus, and take it off again" {
  set_time_limit(5m)
  tab = open_page()

  // The focus is at 1.041 m, which is 79.74% of the way across the picture.
  press_at(tab, 0.91, 0.01)
  for _ in 0..4 { tab.press_in("Striking point", "right") }
  expect place_of(tab, "Striking point").contains("79.74")
  tab.press("right")
  expect place_of(tab, "Striking point").contains("80.31")
  tab.press("shift+right")
  expect place_of(tab, "Striking point").contains("80.37")
}

// Two steps and the brush's own width come to 11% of the rim.
test "the keyboard alone can brush a stroke" {
  set_time_limit(5m)
  tab = open_page()
  tab.click("Circle")
  press_at(tab, 0, 0)
  wait(1500ms)
  for key in ["right", "shift+right", "shift+right"] { tab.press_in(css("#map"), key) }
  wait(frame * 2)
  expect 10_800 < number_in(tab.texts(css("#lit"))[0].replace(" lit on the table", "")) < 11_200
}
