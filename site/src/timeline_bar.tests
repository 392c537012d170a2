import test_tabs { css, role, wait }
import ./onlooker {
  counts, frame, gathered, go_to, is_on_the_way, number_in, open_page, type_distance,
  wait_to_arrive, watch, light_near, millimeters_gathered, open_pool, rolled, turns,
}

with test_tabs

test "on Oval, the balls can be caught at each focus" {
  set_time_limit(10m)
  tab = open_page()
  go_to(tab, "0.25")
  expect millimeters_gathered(tab).is_near(250, 0.1)
  go_to(tab, "2.99")
  expect millimeters_gathered(tab).is_near(16.9, 0.1) and rolled(tab) == "2.990 m"
  tab.click("Step on 1 cm")
  watch(tab, 1)
  expect millimeters_gathered(tab) <= 0.1 and rolled(tab) == "3.000 m"

  // Three legs of the white ball's path cross at the left focus, and are all that's there.
  expect light_near(tab, 1.041, 0) > 245 and light_near(tab, -1.041, 0) < 160
  go_to(tab, "6")
  watch(tab, 1)
  expect millimeters_gathered(tab) <= 0.1
  expect light_near(tab, -1.041, 0) > 245 and light_near(tab, 1.041, 0) < 130
}

test "on Oval, rounding has hardly touched the meeting at 12 m, and has spoiled the one at 24 m" {
  set_time_limit(10m)
  tab = open_page()
  go_to(tab, "12")
  expect millimeters_gathered(tab) < 2
  go_to(tab, "24")
  expect millimeters_gathered(tab) > 500
}

test "on Lens, the balls are spread across the table, and then back at the focus" {
  set_time_limit(10m)
  tab = open_page()
  tab.click("Lens")
  go_to(tab, "1.56")
  expect millimeters_gathered(tab).is_near(1560, 0.2)
  for meters in ["3.12", "6.24"] {
    go_to(tab, meters)
    expect millimeters_gathered(tab) <= 0.1
  }
}

test "on Pool, the figures are those of the moment that's typed, going on or back" {
  set_time_limit(10m)
  tab = open_pool()
  go_to(tab, "5")
  at_five = tab.texts(css(".held"))
  expect (number_in(counts(tab)[1]) - 34_615).abs() <= 20 and rolled(tab) == "5.000 m"
  go_to(tab, "2")
  (rolling, pocketed) = (number_in(counts(tab)[0]), number_in(counts(tab)[1]))
  expect (pocketed - 11_320).abs() <= 20 and rolling + pocketed == 100_000
  expect millimeters_gathered(tab).is_near(1511, 2)
  go_to(tab, "1")
  expect tab.texts(css(".held")) == ["0", "0", "0", "0", "0", "0"]
  expect counts(tab) == ["100,000", "0", "1.000 m"]
  go_to(tab, "5")
  expect tab.texts(css(".held")) == at_five
}

test "going to a moment stops the tour and pauses, and Play goes on from there" {
  set_time_limit(10m)
  tab = open_page()
  type_distance(tab, "abc")
  expect tab.attribute("Tour", "aria-pressed") == "true" and tab.is_visible("Pause")
  go_to(tab, "7")
  wait(1s)
  expect tab.attribute("Tour", "aria-pressed") == "false" and rolled(tab) == "7.000 m"
  expect tab.is_disabled("Undo") and tab.stored_keys(:local).is_empty()
  tab.click("Play")
  wait(1s)
  expect rolled(tab) == "8.0 m"
}

test "what isn't a distance from 0 to 1,000 m is refused with a reason, and the rest is rounded" {
  set_time_limit(10m)
  tab = open_page()
  go_to(tab, "2")
  for (typed, reason) in [
    ("-1", "A shot starts at 0 m."),
    ("1000.001", "The timeline ends at 1,000 m."),
    ("abc", "That isn't a number such as 2.99."),
    ("", "Type a distance in meters, such as 2.99."),
  ] {
    go_to(tab, typed)
    expect tab.texts(role(:alert)) == [reason] and rolled(tab) == "2.000 m"
  }

  go_to(tab, "2.9996")
  expect not tab.is_visible(role(:alert)) and rolled(tab) == "3.000 m"
}

test "a long jump says so, keeps the old figures meanwhile, and gives way to a later one" {
  set_time_limit(10m)
  tab = open_page()
  tab.click("Pebble")
  go_to(tab, "0.5")
  type_distance(tab, "1000")
  wait(frame * 2)
  expect tab.is_visible("Going to 1000.000 m…") and rolled(tab) == "0.500 m"
  go_to(tab, "1")
  for _ in 0..8 {
    expect rolled(tab) == "1.000 m" and tab.is_visible("Play") and not is_on_the_way(tab)
    wait(2s)
  }
}

test "Play during a jump goes on from its end, and Strike gives it up" {
  set_time_limit(10m)
  tab = open_pool()
  type_distance(tab, "300")
  wait(frame)
  expect is_on_the_way(tab)
  tab.click("Play")
  wait_to_arrive(tab)
  arrived = rolled(tab)
  wait(1s)

  // The frame that arrives plays on too, if any time has passed since the one before.
  expect (arrived, rolled(tab)) is ("300.0 m", "301.0 m") | ("300.3 m", "301.3 m")

  type_distance(tab, "1000")
  wait(frame)
  tab.click("Strike")
  wait(1s)
  expect rolled(tab) == "1.0 m" and not is_on_the_way(tab)
}

test "the buttons and the keys step by 1 cm, or 1 mm with Shift, and Help lists the keys" {
  set_time_limit(10m)
  tab = open_page()
  wait(1s)
  tab.click("Step back 1 cm")
  wait(1s)
  expect rolled(tab) == "0.990 m" and tab.attribute("Tour", "aria-pressed") == "false"
  tab.key_down("shift")
  tab.click("Step on 1 cm")
  tab.key_up("shift")
  wait(frame)
  expect rolled(tab) == "0.991 m"
  for (key, expected) in [
    ("n", "1.001 m"), ("shift+n", "1.002 m"), ("b", "0.992 m"), ("shift+b", "0.991 m"),
    ("right", "1.001 m"), ("shift+left", "1.000 m"), ("down", "0.990 m"),
  ] {
    tab.press_in("Timeline", key)
    wait(frame)
    expect rolled(tab) == expected
  }

  go_to(tab, "0.004")
  tab.click("Step back 1 cm")
  watch(tab, 1)
  expect rolled(tab) == "0.000 m" and gathered(tab) == "0.0 mm" and light_near(tab, -1.041, 0) > 245

  tab.click("Help")
  for label in ["Step back 1 cm", "Step on 1 cm", "Step back 1 mm", "Step on 1 mm"] {
    expect tab.has_text(role(:dialog), label)
  }
}

test "steps stop at 1,000 m, and the shot plays on past that without them" {
  set_time_limit(10m)
  tab = open_pool()
  go_to(tab, "999.995")
  tab.click("Step on 1 cm")
  wait(frame)
  expect rolled(tab) == "1000.000 m" and tab.is_enabled("Step back 1 cm")
  tab.click("Play")
  wait(1s)
  expect tab.is_disabled("Step back 1 cm") and tab.is_disabled("Step on 1 cm")
  tab.press("b")
  tab.press("t")
  wait(1s)
  expect rolled(tab) == "1002.0 m" and turns(tab).is_empty()
  expect tab.attribute("Timeline", "max") == "1000000" and tab.value("Timeline") == "1000000"
}

test "the timeline follows the shot, and runs to the farthest that it has really been" {
  set_time_limit(10m)
  tab = open_pool()
  tab.type("Pace", "4")
  wait(1s)
  expect tab.value("Timeline") == "4000" and tab.is_visible("4.0 m of 10.0 m")
  wait(2s)
  expect tab.value("Timeline") == "12000" and tab.attribute("Timeline", "max") == "12000"
  type_distance(tab, "1000")
  wait(frame)
  go_to(tab, "3")
  expect tab.value("Timeline") == "3000" and tab.is_visible("3.000 m of 12.000 m")
  tab.click("Strike")
  expect tab.attribute("Timeline", "max") == "10000"
}

test "on a phone, the timeline is under the table, and can be dragged along" {
  set_time_limit(10m)
  tab = open_page()
  tab.resize(390, 800)
  (stage, track) = (tab.bounding_box(css(".stage")), tab.bounding_box("Timeline"))
  expect 0 <= track.y - stage.y - stage.height < 30 and track.width > 250
  tab.point_at("Timeline", 8, track.height / 2)
  tab.pointer_down()
  for (share, meters) in [(0.8, 8.0), (0.3, 3.0)] {
    tab.point_at("Timeline", 8 + (track.width - 16) * share, track.height / 2)
    wait_to_arrive(tab)
    expect (rolled(tab).replace(" m", "").to_float() else -1.0).is_near(meters, 0.1)
  }

  tab.pointer_up()
  expect tab.is_visible("Play") and tab.attribute("Tour", "aria-pressed") == "false"

  // The longest reason moves nothing.
  type_distance(tab, "")
  expect not tab.overflows_horizontally(css("html")) and tab.bounding_box("Timeline") == track
}

test "each turn is marked where it's made, until it's dropped, removed or there's a new shot" {
  set_time_limit(10m)
  tab = open_pool()
  for meters in ["1", "5", "7.5"] {
    go_to(tab, meters)
    tab.click("Turn back")
  }

  expect turns(tab) == ["Turn at 1.000 m", "Turn at 5.000 m", "Turn at 7.500 m"]
  (track, mark) = (tab.bounding_box("Timeline"), tab.bounding_box("Turn at 5.000 m"))
  expect (mark.x + mark.width / 2).is_near(track.x + track.width / 2, 1)
  tab.click("Turn at 5.000 m")
  tab.click("Turn back")
  expect turns(tab) == ["Turn at 1.000 m"] and tab.is_visible("Pause")
  tab.click("Strike")
  expect turns(tab).is_empty()

  // A turn that's asked for on the way is made at the end of it.
  type_distance(tab, "300")
  expect is_on_the_way(tab)
  tab.click("Turn back")
  wait_to_arrive(tab)
  expect turns(tab) == ["Turn at 300.000 m"]
  tab.press_in("Striking point", "down")
  expect turns(tab).is_empty() and tab.value("Timeline") == "0"
}

test "jumps that arrive or are given up leave nothing behind on the GPU" {
  set_time_limit(10m)
  tab = open_pool()
  for meters in ["2", "1"] { go_to(tab, meters) }
  before = tab.memory()
  for meters in ["2", "1", "3", "0.5"] { go_to(tab, meters) }
  type_distance(tab, "1000")
  go_to(tab, "1")

  // One jump's balls alone are some 20 MB.
  expect tab.memory() - before < 200_000
}

test "when the GPU is lost during a jump, a new shot starts from 0 with no marks" {
  set_time_limit(10m)
  tab = open_pool()
  go_to(tab, "1")
  tab.click("Turn back")
  type_distance(tab, "1000")
  tab.lose_gpu(missing_for: 1s)
  wait(3s)
  expect rolled(tab) == "0.000 m" and turns(tab).is_empty() and not is_on_the_way(tab)
}
