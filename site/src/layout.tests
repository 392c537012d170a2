// How the page fits windows of every size.
import test_tabs { BrowserTab, css }
import ./onlooker { open_page }

with test_tabs

fn is_in_window(tab: BrowserTab, target: Str, width: Int, height: Int) -> Bool {
  box = tab.bounding_box(target)
  box.x >= 0
    and box.x + box.width <= F64(width)
    and box.y > -1
    and box.y + box.height < F64(height + 1)
}

test "in a short window the table can be bent, and the rest can be reached" {
  set_time_limit(5m)
  (width, height, has_touch) = each(
    (844, 390, true),
    (852, 393, true),
    (932, 430, true),
    (360, 320, true),
    (844, 390, false),
    (1280, 400, false),
  )
  tab = open_page(width, height, has_touch)
  expect tab.bounding_box(css("#table")).height >= 240
  tab.point_at(css(".stage"), 5, 5)
  tab.scroll_by(css(".stage"), 0, tab.bounding_box(css("#table")).y)
  expect is_in_window(tab, css("#table"), width, height)

  before = tab.bounding_box("Cushion C")
  if has_touch {
    tab.finger_down("Cushion C", 9, 9)
    tab.finger_move("Cushion C", 9, 39)
    tab.finger_up()
  } else {
    tab.point_at("Cushion C", 9, 9)
    tab.pointer_down()
    tab.point_at("Cushion C", 9, 39)
    tab.pointer_up()
  }

  after = tab.bounding_box("Cushion C")
  expect (after.y + after.height / 2 - before.y - before.height / 2).is_near(30, 3)

  for target in [Text("Strike"), "Timeline", css("#map")] {
    tab.click(target)
    expect is_in_window(tab, target, width, height)
  }

  expect tab.is_visible("Play") and tab.is_visible("Clear the brush")
}
