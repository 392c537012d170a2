import test_tabs { BrowserTab, css, role, wait }
import ./onlooker {
  counts, frame, gathered, go_to, is_on_the_way, number_in, open_page, type_distance,
  wait_to_arrive,
}

with test_tabs

fn rolled(tab: BrowserTab) -> Text { counts(tab)[2] }

fn millimeters_gathered(tab: BrowserTab) -> F64 {
  gathered(tab).replace(" mm", "").replace(",", "").to_float() else panic("it isn't a number")
}

test "on Pool, the figures are those of the moment that's typed, going on or back" {
  set_time_limit(5m)
  tab = open_page()
  tab.click("Pool")
  go_to(tab, "5")
  at_five = tab.texts(css(".held"))
  expect (number_in(counts(tab)[1]) - 34_615).abs() <= 20 and rolled(tab) == "5.000 m"
  go_to(tab, "2")
  (rolling, pocketed) = (number_in(counts(tab)[0]), number_in(counts(tab)[1]))
  expect (pocketed - 11_320).abs() <= 20 and rolling + pocketed == 100_000
  expect millimeters_gathered(tab).is_near(1511, 2)
  go_to(tab, "1")
  expect tab.texts(css(".held")) == ["0", "0", "0", "0", "0", "0"]
  expect counts(tab) == ["100,000", "0", "1.000 m"]
  go_to(tab, "5")
  expect tab.texts(css(".held")) == at_five
}

test "going to a moment stops the tour and pauses, and Play goes on from there" {
  set_time_limit(5m)
  tab = open_page()
  type_distance(tab, "abc")
  expect tab.attribute("Tour", "aria-pressed") == "true" and tab.is_visible("Pause")
  go_to(tab, "7")
  wait(1s)
  expect tab.attribute("Tour", "aria-pressed") == "false" and rolled(tab) == "7.000 m"
  expect tab.is_disabled("Undo") and tab.stored_keys(:local).is_empty()
  tab.click("Play")
  wait(1s)
  expect rolled(tab) == "8.0 m"
}

test "what isn't a distance from 0 to 1,000 m is refused with a reason, and the rest is rounded" {
  set_time_limit(5m)
  tab = open_page()
  go_to(tab, "2")
  for (typed, reason) in [
    ("-1", "A shot starts at 0 m."),
    ("1000.001", "The timeline ends at 1,000 m."),
    ("abc", "That isn't a number such as 2.99."),
    ("", "Type a distance in meters, such as 2.99."),
  ] {
    go_to(tab, typed)
    expect tab.texts(role(:alert)) == [reason] and rolled(tab) == "2.000 m"
  }

  go_to(tab, "2.9996")
  expect not tab.is_visible(role(:alert)) and rolled(tab) == "3.000 m"
}

test "a long jump says so, keeps the old figures meanwhile, and gives way to a later one" {
  set_time_limit(5m)
  tab = open_page()
  tab.click("Pebble")
  go_to(tab, "0.5")
  type_distance(tab, "1000")
  wait(frame * 2)
  expect tab.is_visible("Going to 1000.000 m…") and rolled(tab) == "0.500 m"
  go_to(tab, "1")
  for _ in 0..8 {
    expect rolled(tab) == "1.000 m" and tab.is_visible("Play") and not is_on_the_way(tab)
    wait(2s)
  }
}

test "Play during a jump goes on from its end, and Strike gives it up" {
  set_time_limit(5m)
  tab = open_page()
  type_distance(tab, "300")
  wait(frame)
  expect is_on_the_way(tab)
  tab.click("Play")
  wait_to_arrive(tab)
  arrived = rolled(tab)
  wait(1s)

  // The frame that arrives plays on too, if any time has passed since the one before.
  expect (arrived, rolled(tab)) is ("300.0 m", "301.0 m") | ("300.3 m", "301.3 m")

  type_distance(tab, "1000")
  wait(frame)
  tab.click("Strike")
  wait(1s)
  expect rolled(tab) == "1.0 m" and not is_on_the_way(tab)
}
