import test_tabs { BrowserTab, TestColor, css, wait }
import ./onlooker {
  brightness, dab, drawn, frame, go_to, is_bare_cloth, light_near, lit_count, map_light, open_page,
  press_at, rolled, table_color, type_distance, watch, watch_jump,
}

with test_tabs

// From the middle of the circle, the balls go straight out for 1.12 m, and all bounce at 0°.
fn open_circle() -> BrowserTab {
  tab = open_page()
  tab.click("Circle")
  press_at(tab, 0, 0)
  tab.type("Trails", "0")
  tab
}

fn light_at_radius(tab: BrowserTab, radius: F64) -> Int {
  List
      .filled_by(8, k => F64(k) * 0.05 + 0.3)
      .sum(angle => brightness(table_color(tab, radius * angle.cos(), radius * angle.sin())))
    / 8
}

test "after a jump, the trails and the map show what led up to it, and nothing from later" {
  set_time_limit(10m)
  tab = open_circle()
  watch(tab, 1)
  ruling = map_light(tab, 0.56, 0)
  watch_jump(tab, "3.3")
  expect map_light(tab, 0.56, 0) > 150 and light_at_radius(tab, 0.95) > 45
  watch_jump(tab, "0.6")
  expect map_light(tab, 0.56, 0) == ruling and light_at_radius(tab, 0.3) > 60
  expect is_bare_cloth(table_color(tab, 0.9, 0.3))
}

test "a jump leaves much the same trails as playing, without bands, and keeps those that it had" {
  set_time_limit(20m)
  tab = open_circle()
  radii = [0.2, 0.35, 0.47, 0.53, 0.7]
  tab.type("Pace", "-2")
  watch(tab, 8)
  played = radii.map(radius => light_at_radius(tab, radius))

  for stops in [["0", "1"], ["0.4", "1"]] {
    for meters in stops { watch_jump(tab, meters) }
    for k, radius in radii {
      expect (light_at_radius(tab, radius) - played[k]).abs() < played[k] / 10
    }
  }
}

test "after a long jump, the map has earlier bounces, and the trails that have faded are gone" {
  set_time_limit(10m)
  tab = open_circle()
  tab.type("Fan", "7")
  tab.type("Trails", "-6")
  watch_jump(tab, "0.5")
  expect not is_bare_cloth(table_color(tab, 0.23, -0.36))

  // The fan has bounced at the top right, and then across from there.
  watch_jump(tab, "3.5")
  expect is_bare_cloth(table_color(tab, 0.23, -0.36)) and map_light(tab, 0.83, 0) > 150
}

// In this window the circle's caption takes two lines, so the change resizes the table too.
test "a change while paused leaves the changed shot's trails and map, and none of the old ones" {
  set_time_limit(20m)
  tab = open_circle()
  tab.resize(830, 699)
  tab.click("Undo")
  go_to(tab, "0")
  watch_jump(tab, "1.2")

  // This is the bounce of the ball that was struck straight up from off center.
  (height, old_bounce) = (tab.bounding_box(css("#table")).height, map_light(tab, 0.219, 33.6))

  drawn(tab, () => {
    tab.click("Redo")
    wait(frame)
  })

  changed = (light_at_radius(tab, 0.3), light_at_radius(tab, 0.8), map_light(tab, 0.219, 33.6))
  expect tab.bounding_box(css("#table")).height != height
  expect map_light(tab, 0.56, 0) > 150 and changed.0 > 45 and changed.2 < 45 < old_bounce

  tab.click("Strike")
  go_to(tab, "0")
  watch_jump(tab, "1.2")
  expect changed
    == (light_at_radius(tab, 0.3), light_at_radius(tab, 0.8), map_light(tab, 0.219, 33.6))
}

// The middle of cushion E on the circle is this far along the rim.
const middle_of_e = 0.5625

test "a paused shot's bright point stays in view under a dab, and is as bright again once that's cleared" {
  set_time_limit(10m)
  tab = open_page()
  tab.click("Circle")
  go_to(tab, "0")
  watch_jump(tab, "4")
  at_first = light_near(tab, 0.55, 0)
  dab(tab, middle_of_e, 0, is_drawn: true)
  watch(tab, 1)
  expect 2000 < lit_count(tab) < 10_000 and 120 < light_near(tab, 0.55, 0) < at_first
  drawn(tab, () => tab.click("Clear the brush"))
  expect light_near(tab, 0.55, 0) == at_first
  expect tab.is_visible("Play") and rolled(tab) == "4.000 m"
}

// Pixels from all over both pictures.
fn samples(tab: BrowserTab) -> List<TestColor> {
  ["#table", "#map"].flat_map(id => {
    box = tab.bounding_box(css(id))
    List.filled_by(
      60,
      k => tab.color_at(
        css(id),
        box.width * (F64(k * 37 % 60) + 0.5) / 60,
        box.height * (F64(k) + 0.5) / 60,
      ),
    )
  })
}

test "after a resize, a paused shot looks as it does in a page that was opened at that size" {
  set_time_limit(20m)
  tab = open_page(1280, 800)
  tab.click("Pebble")
  go_to(tab, "30")
  drawn(tab, () => {
    tab.resize(1000, 700)
    wait(frame * 8)
  })

  resized = samples(tab)
  tab.close()

  fresh = open_page(1000, 700)
  fresh.click("Pebble")
  go_to(fresh, "0")
  watch_jump(fresh, "30")
  expect resized == samples(fresh)
}

type Upset = stroke | stroke_and_jump | resize | longer_advice | resize_in_a_drag | resize_in_a_jump

// Only the end of each is drawn, so all that's then on show has been drawn again. At this width the
// advice for Add post takes two lines, and so resizes the table.
test "whatever wipes or colors a paused picture, it ends up as going to that moment draws it" {
  set_time_limit(20m)
  tab = open_circle()
  tab.resize(830, 600)
  go_to(tab, "0")
  watch_jump(tab, "1.5")
  (jumped, height) = (samples(tab), tab.bounding_box(css("#table")).height)
  var spoiled = List<Upset>()
  for upset in Upset.all {
    match upset {
      :stroke | :stroke_and_jump => {
        go_to(tab, if upset == :stroke { "1.5" } else { "1" })
        tab.click(css("#map"))
        go_to(tab, "1.5")
        drawn(tab, () => tab.click("Clear the brush"))
      }
      :resize => {
        tab.resize(700, 560)
        drawn(tab, () => tab.resize(830, 600))
      }
      :longer_advice => {
        tab.click("Add post")
        expect tab.bounding_box(css("#table")).height < height
        drawn(tab, () => tab.click("Move"))
      }
      :resize_in_a_drag => {
        tab.resize(830, 560)
        tab.hover("Cushion C")
        tab.pointer_down()
        tab.resize(830, 600)
        drawn(tab, () => tab.pointer_up())
      }
      :resize_in_a_jump => {
        tab.resize(830, 560)
        type_distance(tab, "1000")
        tab.resize(830, 600)
        tab.type("Distance in meters", "1.5")
        drawn(tab, () => tab.press("enter"))
      }
    }

    watch(tab, 1)
    if samples(tab) != jumped { spoiled.push(upset) }
  }

  expect spoiled == []
}

// Bare cloth has a brightness of 33 there.
test "a second stroke shows the trails of all the balls again, and a step leaves them as they are" {
  set_time_limit(10m)
  tab = open_circle()
  go_to(tab, "0")
  watch_jump(tab, "1.5")
  plain = light_at_radius(tab, 0.95)
  dab(tab, 0.3, 0, is_drawn: true)
  dimmed = light_at_radius(tab, 0.95)
  dab(tab, 0.8, 0, is_drawn: true)
  expect 42 < dimmed < plain and light_at_radius(tab, 0.95) == dimmed

  // A jump under a stroke leaves the unlit balls' trails all but dark.
  go_to(tab, "0")
  watch_jump(tab, "1.5")
  expect light_at_radius(tab, 0.95) < dimmed - 10
  dab(tab, 0.3, 0, is_drawn: true)
  expect light_at_radius(tab, 0.95) == dimmed

  drawn(tab, () => tab.press("n"))
  expect (light_at_radius(tab, 0.95) - dimmed).abs() <= 2
}

test "a stroke on a shot that's playing starts its trails afresh" {
  set_time_limit(10m)
  tab = open_circle()
  watch(tab, 3)
  expect light_at_radius(tab, 0.4) > 60
  dab(tab, middle_of_e, 0, is_drawn: true)
  expect light_at_radius(tab, 0.4) < 36 and tab.is_visible("Pause")
}
