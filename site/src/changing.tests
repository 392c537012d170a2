// What a change to the table does to a shot that's paused.
import test_tabs { BrowserTab, css, wait }
import ./onlooker {
  counts, frame, gathered, go_to, is_bare_cloth, is_on_the_way, is_wood, light_near,
  millimeters_gathered, number_in, open_page, open_pool, pick_up_at, point_at, press_at, rolled,
  slow_down_jumps, table_color, turns, type_distance, wait_to_arrive, watch,
}

with test_tabs

fn expect_paused(tab: BrowserTab, meters: Str, gathered_within: F64) {
  wait_to_arrive(tab)
  expect tab.is_visible("Play") and rolled(tab) == meters
  expect millimeters_gathered(tab).is_near(gathered_within, 0.2)
}

// The pace has to be 1 m/s.
fn expect_new_shot(tab: BrowserTab) {
  expect tab.is_visible("Pause") and tab.value("Timeline") == "0" and turns(tab).is_empty()
  wait(1s)
  expect tab.is_visible("1.0 m of 10.0 m")
}

test "nudging a cushion at 3 m takes the meeting apart, and Undo puts it together" {
  set_time_limit(10m)
  tab = open_page()
  go_to(tab, "3")
  tab.press_in("Cushion C", "up")
  expect_paused(tab, "3.000 m", 75.6)
  for _ in 0..2 { tab.press("up") }
  expect_paused(tab, "3.000 m", 223.5)
  for _ in 0..3 { tab.click("Undo") }
  expect_paused(tab, "3.000 m", 0)
  expect tab.is_disabled("Undo")
  tab.click("Redo")
  expect_paused(tab, "3.000 m", 75.6)
}

test "the striking point can be nudged at 3 m, and Play goes on from there" {
  set_time_limit(10m)
  tab = open_page()
  go_to(tab, "3")
  tab.press_in("Striking point", "up")
  expect_paused(tab, "3.000 m", 76.9)
  tab.click("Play")
  wait(1s)
  expect rolled(tab) == "4.0 m"
}

test "a pocket that's cut at 3 m already holds the balls that would have fallen in" {
  set_time_limit(10m)
  tab = open_page()
  go_to(tab, "3")
  tab.press_in("Go", "k")
  expect_paused(tab, "3.000 m", 0)
  (rolling, pocketed) = (number_in(counts(tab)[0]), number_in(counts(tab)[1]))
  expect (pocketed - 19_644).abs() <= 5 and rolling + pocketed == 100_000
  expect tab.texts(css(".held")) == [counts(tab)[1]]
}

test "the fan can be narrowed at 0.25 m" {
  set_time_limit(10m)
  tab = open_page()
  go_to(tab, "0.25")
  tab.type("Fan", "8")
  expect_paused(tab, "0.250 m", 183.3)
  expect tab.is_visible("90°")
}

test "choosing a table, a change while playing, Strike and Tour each start a new shot" {
  set_time_limit(10m)
  tab = open_page()
  tab.click("Circle")
  go_to(tab, "5")
  tab.click("Turn back")
  go_to(tab, "4")
  tab.click("Lens")
  expect_new_shot(tab)
  tab.press_in("Striking point", "up")
  expect_new_shot(tab)

  // The last of these is the table that's already in play.
  for button in ["Strike", "Tour", "Oval"] {
    go_to(tab, "3")
    tab.click("Turn back")
    go_to(tab, "3")
    tab.click(button)
    expect_new_shot(tab)
  }
}

test "a change keeps the moment at 1,000 m, and starts a new shot past that" {
  set_time_limit(10m)
  tab = open_pool()
  go_to(tab, "1000")
  tab.press_in("Striking point", "down")
  wait_to_arrive(tab)
  expect tab.is_visible("Play") and tab.is_visible("1000.000 m of 1000.000 m")
  tab.click("Play")
  wait(frame)
  tab.click("Pause")
  tab.press_in("Striking point", "up")
  expect_new_shot(tab)
}

test "a key or a click that changes nothing keeps the shot and its marks, playing or past 1,000 m" {
  set_time_limit(10m)
  tab = open_pool()
  go_to(tab, "1")
  tab.click("Turn back")
  tab.press_in("Cushion C", "delete")
  expect tab.is_visible("Pause") and turns(tab) == ["Turn at 1.000 m"]

  go_to(tab, "1000")
  tab.click("Play")
  wait(frame)
  tab.click("Pause")
  wait(frame)
  before = rolled(tab)
  tab.click("Cushion C")
  wait(frame)
  expect tab.is_visible("Play") and turns(tab) == ["Turn at 1.000 m"] and rolled(tab) == before
}

test "Find another is no change when it finds the very same path" {
  set_time_limit(10m)
  tab = open_page()
  tab.click("Triangle")
  tab.press("k")
  tab.click("Find a repeat")
  expect tab.texts(css("#verdict")) == ["Repeating after 6 bounces"]
  go_to(tab, "2")
  tab.click("Turn back")
  tab.click("Find another")
  expect tab.texts(css("#verdict")) == ["Repeating after 6 bounces"]
  expect tab.is_visible("Pause") and turns(tab) == ["Turn at 2.000 m"]
  tab.click("Undo")
  expect tab.texts(css("#verdict")) == ["Pocketed after 5 bounces"]
  expect tab.is_visible("Center of pocket 1")
}

test "a change during a jump keeps its end and the figures on show, and the latest change wins" {
  set_time_limit(10m)
  tab = open_page()
  slow_down_jumps(tab)
  go_to(tab, "3")
  type_distance(tab, "60")
  for target in ["Cushion C", "Striking point"] {
    tab.press_in(target, "up")
    wait(frame)
    expect tab.is_visible("Going to 60.000 m…")
    expect rolled(tab) == "3.000 m" and gathered(tab) == "0.0 mm"
  }

  wait_to_arrive(tab)
  changed = gathered(tab)
  expect tab.is_visible("Play") and tab.is_visible("60.000 m of 60.000 m") and changed != "0.0 mm"
  tab.click("Strike")
  go_to(tab, "60")
  expect gathered(tab) == changed

  // Play can be pressed on the way too, and then the shot is playing.
  tab.click("Undo")
  wait(frame)
  expect is_on_the_way(tab)
  tab.click("Play")
  tab.click("Undo")
  expect_new_shot(tab)
}

// Where each handle is, and the width of the fan.
fn table_on_show(tab: BrowserTab) -> List<Text?> {
  count = tab.count(css(".handle"))
  List.filled_by(count, k => tab.attribute(css("#handle-{k}"), "style")) + [some(tab.value("Fan"))]
}

fn expect_change_keeps_moment(tab: BrowserTab, change: fn()) {
  before = table_on_show(tab)
  change()
  wait_to_arrive(tab)
  expect table_on_show(tab) != before
  expect tab.is_visible("Play") and tab.is_visible("0.300 m of 10.500 m")
  expect turns(tab) == ["Turn at 0.200 m", "Turn at 0.700 m"]
}

test "no kind of change while paused moves the moment or a mark, or starts the shot playing" {
  set_time_limit(10m)
  tab = open_pool()
  for meters in ["0.2", "0.7"] {
    go_to(tab, meters)
    tab.click("Turn back")
  }

  for meters in ["10.5", "0.3"] { go_to(tab, meters) }
  for (target, key) in [
    ("Cushion A", "down"), ("Corner after A", "down"), ("Center of post 1", "up"),
    ("Edge of post 1", "left"), ("Center of pocket 1", "right"), ("Edge of pocket 1", "right"),
    ("Center of post 2", "delete"), ("Center of pocket 2", "delete"), ("Aim", "left"),
    ("Fan", "left"), ("Go", "o"), ("Go", "k"), ("Go", "r"), ("Go", "ctrl+z"),
    ("Go", "ctrl+shift+z"),
  ] {
    expect_change_keeps_moment(tab, () => tab.press_in(target, key))
  }

  for (tool, x) in [("Move", -1.1), ("Add post", -0.6), ("Cut pocket", 0.5), ("Erase", -0.6)] {
    tab.click(tool)
    expect_change_keeps_moment(tab, () => press_at(tab, x, 0.5))
  }
}

test "the curves follow a drag, and the moment is back when it's let go" {
  set_time_limit(10m)
  tab = open_page()
  go_to(tab, "0.25")

  // The first drag never moves, and the second bends the cushion.
  for end in [-1.08, -0.7] {
    pick_up_at(tab, 0, -1.08)
    if end != -1.08 { point_at(tab, 0, end) }
    watch(tab, 1)
    expect light_near(tab, 0.6, 0.3) > 60 and is_wood(table_color(tab, 0, end - 0.04))
    tab.pointer_up()
    expect_paused(tab, "0.250 m", 250)
    watch(tab, 1)
    expect is_bare_cloth(table_color(tab, 0.6, 0.3)) and is_wood(table_color(tab, 0, end - 0.04))
    expect light_near(tab, -0.791, 0) > 170
  }
}

test "on the way the table isn't blank, and no pocket shows another's count" {
  set_time_limit(10m)
  tab = open_pool()
  go_to(tab, "2")
  before = counts(tab)
  slow_down_jumps(tab)
  type_distance(tab, "1000")

  // The old picture stays at first, with its post and its ring of balls.
  tab.press_in("Center of post 1", "delete")
  watch(tab, 1)
  expect is_wood(table_color(tab, 0.62, 0)) and light_near(tab, 1.129, 0.684) > 100
  expect tab.texts(css(".held")).sum(number_in) == number_in(before[1])

  tab.press_in("Center of pocket 1", "delete")
  watch(tab, 1)
  expect not is_wood(table_color(tab, 0.62, 0)) and light_near(tab, -0.6, 0.1) > 100
  expect is_on_the_way(tab) and counts(tab) == before and tab.count(css(".held")) == 0

  go_to(tab, "2")
  held = tab.texts(css(".held")).map(number_in)
  expect held.size == 5 and held.sum() == number_in(counts(tab)[1])
}

test "changes that arrive or are overtaken leave nothing behind on the GPU" {
  set_time_limit(10m)
  tab = open_pool()
  go_to(tab, "1")
  for _ in 0..2 { tab.press_in("Striking point", "down") }
  before = tab.memory()
  for _ in 0..3 { tab.press("down") }
  type_distance(tab, "1000")
  for _ in 0..2 { tab.press_in("Striking point", "down") }
  go_to(tab, "1")
  expect tab.memory() - before < 200_000
}
