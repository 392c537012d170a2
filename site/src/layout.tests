// How the page fits windows of every size.
import test_tabs { BrowserTab, css, open_blank_tab, open_tab }
import ./onlooker { open_page }

with test_tabs

fn is_in_window(tab: BrowserTab, target: Str, width: Int, height: Int) -> Bool {
  box = tab.bounding_box(target)
  box.x >= 0
    and box.x + box.width <= F64(width)
    and box.y > -1
    and box.y + box.height < F64(height + 1)
}

test "in a short window the table can be bent, and the rest can be reached" {
  set_time_limit(5m)
  (width, height, has_touch) = each(
    (844, 390, true),
    (852, 393, true),
    (932, 430, true),
    (360, 320, true),
    (844, 390, false),
    (1280, 400, false),
  )
  tab = open_page(width, height, has_touch)
  expect tab.bounding_box(css("#table")).height >= 240
  tab.point_at(css(".stage"), 5, 5)
  tab.scroll_by(css(".stage"), 0, tab.bounding_box(css("#table")).y)
  expect is_in_window(tab, css("#table"), width, height)

  before = tab.bounding_box("Cushion C")
  if has_touch {
    tab.finger_down("Cushion C", 9, 9)
    tab.finger_move("Cushion C", 9, 39)
    tab.finger_up()
  } else {
    tab.point_at("Cushion C", 9, 9)
    tab.pointer_down()
    tab.point_at("Cushion C", 9, 39)
    tab.pointer_up()
  }

  after = tab.bounding_box("Cushion C")
  expect (after.y + after.height / 2 - before.y - before.height / 2).is_near(30, 3)

  for target in [Text("Strike"), "Timeline", css("#map")] {
    tab.click(target)
    expect is_in_window(tab, target, width, height)
  }

  expect tab.is_visible("Play") and tab.is_visible("Clear the brush")
}

// The layout changes at a width of 820 px, and the longest caption and advice leave the least room.
test "in any window from 360 × 320 up, the table is 240 px high and fits, and nothing is off to the side" {
  set_time_limit(10m)
  tab = open_blank_tab()
  if each(true, false) { tab.add_touch_screen() }
  tab.visit("/")
  tab.click("Stadium")
  tab.click("Add post")
  for width in [360, 568, 820, 821, 1000, 1400, 2560] {
    for height in [320, 430, 600, 1300] {
      tab.resize(width, height)
      (picture, footer) = (tab.bounding_box(css("#table")), tab.bounding_box(css("main > footer")))
      expect 240 <= picture.height <= F64(height)
        and 240 * 3.5 / 2.56 <= picture.width <= F64(width)
      expect footer.y >= picture.y + picture.height - 0.5
      expect not tab.overflows_horizontally(css("html, main > *"))
    }
  }
}

test "an upright phone scrolls, and a large window has the table in all the room that's left" {
  set_time_limit(5m)
  tab = open_tab("/")
  (picture, footer) = (tab.bounding_box(css("#table")), tab.bounding_box(css("main > footer")))
  expect picture.height > 590 and (footer.y + footer.height).is_near(800, 0.5)
  tab.resize(390, 844)
  expect tab.bounding_box(css("#table")).height.is_near(390 * 0.76, 0.5)
}
