import test_tabs { BrowserTab, css, open_tab, role, wait }
import ./onlooker {
  brightness, brush_between, counts, drag_through, frame, gathered, go_to, is_bare_cloth, is_wood,
  light_near, lit_count, map_light, number_in, open_page, pick_up_at, point_at, press_at,
  table_color, wait_to_arrive, watch,
}

with test_tabs

test "a browser with no GPU is told so" {
  expect open_tab("/").has_text(css("body"), "This page needs WebGPU")
}

test "the ring spreads from one focus of the oval, leaves trails, and meets at the other" {
  set_time_limit(5m)
  tab = open_page()
  watch(tab, 2)
  expect is_wood(table_color(tab, 1.54, 0)) and is_wood(table_color(tab, 0, -1.12))
  expect is_bare_cloth(table_color(tab, 0.6, 0.3))
  expect brightness(table_color(tab, 1.6, 1.1)) < 22

  // The balls have rolled half a meter. Those that went up are blue, and those that went down are
  // red.
  expect light_near(tab, -0.541, 0) > 170
  (above, below) = (table_color(tab, -1.041, -0.25), table_color(tab, -1.041, 0.25))
  expect above.b > above.r + 20 and below.r > below.b + 20

  // Only the thin line of the white ball's path is at the other focus yet.
  expect light_near(tab, 1.041, 0) < 130 and light_near(tab, 1.08, -0.05) < 45

  wait(frame * 9)
  watch(tab, 1)
  expect light_near(tab, 1.041, 0) > 245
  expect light_near(tab, -0.541, 0) < 130
}

test "the example in README.md runs as shown" {
  set_time_limit(10m)
  tab = open_page()
  tab.click("Oval")
  go_to(tab, "2.99")
  expect gathered(tab) == "16.9 mm"
  tab.click("Step on 1 cm")
  wait_to_arrive(tab)
  expect counts(tab) == ["100,000", "0", "3.000 m"] and gathered(tab) == "0.0 mm"

  tab.click("Cushion C")
  for (key, presses, expected) in [
    ("up", 1, "75.6 mm"), ("up", 2, "223.5 mm"), ("ctrl+z", 3, "0.0 mm"),
  ] {
    for _ in 0..presses { tab.press(key) }
    wait_to_arrive(tab)
    expect counts(tab)[2] == "3.000 m" and gathered(tab) == expected
  }

  tab.click("Cut pocket")
  press_at(tab, 1.041, 0)
  wait_to_arrive(tab)
  expect counts(tab) == ["0", "100,000", "3.000 m"]
}

test "posts and pockets are drawn where they stand" {
  set_time_limit(5m)
  tab = open_page()
  tab.click("Pool")
  watch(tab, 2)
  expect is_wood(table_color(tab, 0.62, 0)) and is_bare_cloth(table_color(tab, 0.98, 0))
  expect brightness(table_color(tab, 0, -0.87)) < 6 and is_wood(table_color(tab, 0.3, -0.87))
}

test "the balls on the table and in the pockets total the shot, and a strike brings them all back" {
  set_time_limit(5m)
  tab = open_page()
  tab.click("Pool")
  var last_pocketed = 0
  for _ in 0..4 {
    wait(2s)
    (rolling, pocketed) = (number_in(counts(tab)[0]), number_in(counts(tab)[1]))
    expect rolling + pocketed == 100_000 and pocketed > last_pocketed
    expect tab.texts(css(".held")).sum(number_in) == pocketed
    last_pocketed = pocketed
  }

  tab.click("Strike")
  wait(frame)
  expect counts(tab) == ["100,000", "0", "0.4 m"]
}

test "the ring is gathered within its radius, and within nothing at the other focus" {
  set_time_limit(5m)
  tab = open_page()
  wait(frame)
  expect gathered(tab) == "250.0 mm"
  wait(frame * 11)
  expect counts(tab)[2] == "3.0 m" and gathered(tab) == "0.0 mm"
}

test "the pace sets how fast the clock runs, and a pause stops it" {
  set_time_limit(5m)
  tab = open_page()
  wait(1s)
  expect counts(tab)[2] == "1.0 m"
  tab.type("Pace", "4")
  wait(1s)
  expect counts(tab)[2] == "5.0 m" and tab.is_visible("4.0 m/s")
  tab.click("Pause")
  wait(1s)
  expect counts(tab)[2] == "5.000 m"
  tab.click("Play")
  wait(1s)
  expect counts(tab)[2] == "9.0 m"
}

test "the table comes back after the GPU is lost" {
  set_time_limit(5m)
  tab = open_page()
  tab.click("Post")
  wait(1s)
  tab.lose_gpu(missing_for: 1s)
  wait(3s)
  watch(tab, 1)
  expect is_wood(table_color(tab, 0.1, 0.1)) and counts(tab)[0] == "100,000"
}

test "a dragged cushion bends, with a preview of the rays, and Undo straightens it" {
  set_time_limit(5m)
  tab = open_page()
  expect tab.count(css(".focus")) == 2
  pick_up_at(tab, 0, -1.08)
  point_at(tab, 0, -0.9)
  point_at(tab, 0, -0.7)
  watch(tab, 1)
  expect is_wood(table_color(tab, 0, -0.74)) and brightness(table_color(tab, 0, -1.12)) < 22
  expect light_near(tab, 0.6, 0.3) > 60
  expect tab.count(css(".focus")) == 0 and tab.has_text(css(".caption"), "A table of your own")

  tab.pointer_up()
  watch(tab, 1)
  expect is_wood(table_color(tab, 0, -0.74)) and is_bare_cloth(table_color(tab, 0.6, 0.3))

  tab.click("Undo")
  watch(tab, 1)
  expect is_wood(table_color(tab, 0, -1.12)) and tab.is_disabled("Undo")
  expect tab.has_text(css(".caption"), "Struck from one focus")
}

test "a press on the cloth strikes from there, and one on the floor does nothing" {
  set_time_limit(5m)
  tab = open_page()
  press_at(tab, 1.6, 1.1)
  expect tab.is_disabled("Undo")
  press_at(tab, 0.5, 0.3)
  watch(tab, 1)
  expect light_near(tab, 0.75, 0.3) > 170 and is_bare_cloth(table_color(tab, -1, 0.1))
}

test "a pocket that's cut at the other focus takes the whole shot" {
  set_time_limit(5m)
  tab = open_page()
  tab.click("Cut pocket")
  press_at(tab, 1.02, 0.02)
  wait(3s)
  expect counts(tab) == ["0", "100,000", "3.0 m"] and tab.texts(css(".held")) == ["100,000"]
  expect tab.texts(css("#verdict")) == ["Pocketed after 1 bounce"] and gathered(tab) == "–"
  wait(1s)
  watch(tab, 1)
  expect light_near(tab, 1.041, 0.04) > 200 and is_bare_cloth(table_color(tab, 0, 0.5))
}

// From the middle, a pocket of radius 0.1 m at a distance d takes asin(0.1 / d) / π of the shot.
test "each pocket shows its own count, also after an erasure, Undo and Redo" {
  set_time_limit(5m)
  tab = open_page()
  tab.click("Circle")
  press_at(tab, 0, 0)
  tab.click("Cut pocket")
  press_at(tab, 0.4, 0)
  press_at(tab, 0, 0.8)
  expect_counts(tab, [8043, 3989])
  tab.click("Erase")
  press_at(tab, 0.4, 0)
  expect_counts(tab, [3989])
  tab.click("Undo")
  expect_counts(tab, [8043, 3989])
  tab.click("Redo")
  expect_counts(tab, [3989])
}

// A press can be a fraction of a pixel out, which changes a count by under 1%.
fn expect_counts(tab: BrowserTab, expected: [Int]) {
  wait(1s)
  held = tab.texts(css(".held")).map(number_in)
  expect held.size == expected.size and number_in(counts(tab)[1]) == held.sum()
  for k, count in held { expect (count - expected[k]).abs() < expected[k] / 100 }
}

test "a post can be added, made larger and erased" {
  set_time_limit(5m)
  tab = open_page()
  tab.click("Add post")
  press_at(tab, 0.5, 0.3)
  drag_through(tab, [(0.34, 0.3), (0.1, 0.3)])
  watch(tab, 1)
  expect is_wood(table_color(tab, 0.5, -0.05)) and is_bare_cloth(table_color(tab, 0.5, -0.15))

  tab.click("Erase")
  press_at(tab, 0.5, 0.3)
  watch(tab, 1)
  expect is_bare_cloth(table_color(tab, 0.5, -0.05))
}

test "the arrow keys move a handle, and Delete removes a post" {
  set_time_limit(5m)
  tab = open_page()
  tab.click("Post")
  for _ in 0..5 { tab.press_in("Center of post 1", "right") }
  watch(tab, 1)
  expect is_wood(table_color(tab, 0.42, 0)) and is_bare_cloth(table_color(tab, -0.3, 0))
  tab.press_in("Center of post 1", "delete")
  expect not tab.is_visible("Center of post 1")
}

// The striker is 0.37 m from the left and the bottom of a square that's 2.2 m on a side, and the
// rim is 8.8 m of cushions and then 2.262 m of post. So a ball that's struck down and to the right,
// at 30° from straight down, meets cushion C 1.616 m along it, and leaves against the way that the
// rim runs.
test "the map plots a bounce by its place on the rim and its angle" {
  set_time_limit(5m)
  tab = open_page()
  tab.click("Post")
  expect tab.texts(css(".rim span")) == ["A", "B", "C", "D", "1"]
  (map, label) = (tab.bounding_box(css("#map")), tab.bounding_box(css(".rim span", text: "1")))
  expect ((label.x - map.x) / map.width).is_near(8.8 / 11.062, 0.005)

  rim = (4.4 + 1.616) / 11.062
  watch(tab, 1)
  expect map_light(tab, rim, -30) < 45
  watch(tab, 1)
  expect map_light(tab, rim, -30) > 150 and map_light(tab, rim, 30) < 45

  // By now that ball has bounced again, and its first bounce is still on the map.
  wait(3s)
  watch(tab, 1)
  expect map_light(tab, rim, -30) > 55
}

// In one frame of 4 m, each ball bounces at the top right of the circle, and then across from
// there.
test "the map plots both of two bounces that come in one frame" {
  set_time_limit(5m)
  tab = open_page()
  tab.click("Circle")
  tab.type("Fan", "7")
  tab.type("Pace", "8")
  press_at(tab, 0, 0)
  watch(tab, 1)
  expect map_light(tab, 0.83, 0) > 150 and map_light(tab, 0.33, 20) < 45
  expect map_light(tab, 0.33, 0) > 150
}

test "brushing the map lights the balls that bounced there, and dims the rest" {
  set_time_limit(5m)
  tab = open_page()
  tab.click("Circle")
  press_at(tab, 0, 0)
  wait(1500ms)
  tab.click("Pause")

  // Every ball has bounced straight back, and is 0.74 m from the middle. The stroke is under
  // cushion C, which is at the top, and with the brush's own width it covers 11% of the rim.
  brush_between(tab, (0.2875, 0), (0.3375, 0))
  wait(frame)
  watch(tab, 1)
  expect 10_800 < lit_count(tab) < 11_200
  expect light_near(tab, 0, -0.74) > 235 and light_near(tab, 0, 0.74) < 190
  expect map_light(tab, 0.3125, 7.2) > 120

  tab.click("Clear the brush")
  watch(tab, 1)
  expect light_near(tab, 0, 0.74) > 220 and map_light(tab, 0.3125, 7.2) < 45

  // Nothing was drawn as the balls bounced, so this is the layer that has each one's latest bounce.
  expect map_light(tab, 0.56, 0) > 150
}

test "the white ball rolls along its path, which is labeled and turns gold when it repeats" {
  set_time_limit(5m)
  tab = open_page()
  expect tab.texts(css("#verdict")) == ["No return in 40 bounces"]
  expect tab.has_text(css(".fine-print"), "within 1 mm")
    and tab.has_text(css(".fine-print"), "0.1°")

  // It's aimed 0.9 radians above the x axis, so each meter takes it 0.622 m across and 0.783 m up.
  watch(tab, 2)
  ball = table_color(tab, -1.041 + 0.311, -0.392 - 0.012)
  expect ball.r > 240 and ball.g > 240 and ball.b > 240
  expect light_near(tab, -1.041 + 0.622, -0.783) > 90

  // From the middle of the circle, it only goes to and fro.
  tab.click("Circle")
  press_at(tab, 0, 0)
  watch(tab, 1)
  expect tab.texts(css("#verdict")) == ["Repeating after 2 bounces"]
  line = table_color(tab, -0.362 * 0.9, 0.932 * 0.9)
  expect line.r > 150 and line.r > line.g > line.b
  expect map_light(tab, 0.3715, 0) > 240
}

test "the white ball's label says whether it bounces before it's pocketed" {
  set_time_limit(5m)
  tab = open_page()
  tab.click("Circle")
  tab.click("Pause")
  press_at(tab, 0, 0)
  tab.click("Cut pocket")
  press_at(tab, -0.22, 0.56)
  expect tab.texts(css("#verdict")) == ["Pocketed after 1 bounce"]
  press_at(tab, 0.25, -0.65)
  expect tab.texts(css("#verdict")) == ["Straight into a pocket"]
}

test "the search finds one repeating path after another, and a nudge spoils it" {
  set_time_limit(5m)
  tab = open_page()
  tab.click("Circle")
  tab.click("Find a repeat")
  expect tab.texts(css("#verdict")) == ["Repeating after 3 bounces"]
  tab.click("Find another")
  expect tab.texts(css("#verdict")) == ["Repeating after 4 bounces"]
  tab.press_in("Cushion C", "down")
  expect tab.texts(css("#verdict")) == ["No return in 40 bounces"]
}

test "balls that are turned back gather where they were struck" {
  set_time_limit(5m)
  tab = open_page()
  tab.click("Triangle")
  wait(3s)
  tab.click("Turn back")
  wait(3s - frame)
  watch(tab, 1)
  expect light_near(tab, 0, 0.36) > 245 and is_bare_cloth(table_color(tab, -0.6, 0.7))
}

test "a narrow fan only goes where it's aimed" {
  set_time_limit(5m)
  tab = open_page()
  expect tab.is_visible("360°")
  tab.type("Fan", "7")
  watch(tab, 2)
  expect tab.texts(css(".reading"))[0] == "45°"
  expect light_near(tab, -1.041 + 0.35, -0.25) > 150
    and is_bare_cloth(table_color(tab, -1.041, 0.3))
}

test "the tour goes from table to table, until the person takes a hand" {
  tab = open_tab("/")
  wait(13s)
  expect tab.has_text(css(".caption"), "one focus of an ellipse")
  wait(2s)
  expect tab.has_text(css(".caption"), "Off center") and tab.is_disabled("Undo")
  tab.click("Lens")
  wait(5m)
  expect tab.has_text(css(".caption"), "Two parabolas")
  tab.click("Tour")
  wait(17s)
  expect tab.has_text(css(".caption"), "kaleidoscope")
}

test "the tour waits while the shot is paused, and then gives the table its whole stay" {
  tab = open_tab("/")
  tab.click("Pause")
  wait(30s)
  expect tab.attribute("Oval", "aria-pressed") == "true"
  expect tab.attribute("Tour", "aria-pressed") == "true"
  tab.click("Play")
  wait(13s)
  expect tab.attribute("Oval", "aria-pressed") == "true"
  wait(2s)
  expect tab.attribute("Circle", "aria-pressed") == "true"
}

test "the keyboard's shortcuts work, and the help lists them" {
  tab = open_tab("/")
  tab.press("p")
  expect tab.is_visible("Play")
  tab.press("r")
  expect tab.texts(css("#verdict")) == ["Repeating after 3 bounces"] and tab.is_visible("Play")
  tab.press("ctrl+z")
  expect tab.texts(css("#verdict")) == ["No return in 40 bounces"]
  tab.click("Redo")
  expect tab.texts(css("#verdict")) == ["Repeating after 3 bounces"]
  tab.click("Help")
  expect tab.has_text(role(:dialog), "Turn back")
  expect tab.has_text(role(:dialog), "while the shot is paused, and it stays at that moment")
  expect tab.has_text(role(:dialog), "spoils the oval's meetings after about 15 m")
  expect tab.has_text(role(:dialog), "in the circle depends on where they're struck from")
  tab.click("Close")
  expect not tab.is_visible(role(:dialog))
}

// A bead is struck every 2.25°, and one of them goes 4.68° below the x axis.
test "beads stand out from the crowd, with tails behind them" {
  set_time_limit(5m)
  tab = open_page()
  wait(frame * 7)
  watch(tab, 1)
  (bead, gap) = (F64(4.68).to_radians(), F64(5.8).to_radians())
  expect light_near(tab, 1.95 * bead.cos() - 1.041, 1.95 * bead.sin()) > 130
  expect light_near(tab, 1.95 * gap.cos() - 1.041, 1.95 * gap.sin()) < 110

  // The bead itself sticks out in front of the ring.
  expect brightness(table_color(tab, 2.007 * bead.cos() - 1.041, 2.007 * bead.sin())) > 150
  expect brightness(table_color(tab, 2.007 * gap.cos() - 1.041, 2.007 * gap.sin())) < 110
}

test "short trails fade away, and long ones last" {
  set_time_limit(5m)
  (notch, lasts) = each(("-6", false), ("2", true))
  tab = open_page()
  tab.click("Circle")
  press_at(tab, 0, 0)
  tab.type("Trails", notch)
  watch(tab, 4)
  expect is_bare_cloth(table_color(tab, 0.15, 0.15)) != lasts
}

// From the middle of the circle, every ball meets the cushion squarely.
test "the map follows a drag before the shot is struck" {
  set_time_limit(5m)
  tab = open_page()
  tab.click("Circle")
  pick_up_at(tab, 0, 0)
  watch(tab, 1)
  expect map_light(tab, 0.56, 0) > 150 and map_light(tab, 0.56, 20) < 45
  expect counts(tab)[2] == "0.0 m"
}

test "on a phone, the page fits and a finger bends a cushion" {
  set_time_limit(5m)
  tab = open_page()
  tab.resize(390, 800)
  expect not tab.overflows_horizontally(css("html"))
  handle = tab.bounding_box("Cushion G")
  stage = tab.bounding_box(css(".stage"))
  (x, y) = (handle.x + handle.width / 2 - stage.x, handle.y + handle.height / 2 - stage.y)
  tab.finger_down(css(".stage"), x, y)
  tab.finger_move(css(".stage"), x, y - 0.3 * 390 / 3.5)
  tab.finger_up()
  watch(tab, 1)
  expect is_wood(table_color(tab, 0, 0.82))
}

test "pressing things at random breaks nothing" {
  set_time_limit(5m)
  tab = open_page()
  tab.run_random_steps(40)
}
