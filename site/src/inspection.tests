// The rules again, for the balls that the page's own loop moves on the tests' software GPU.
import json
import shading { vec2 }
import test_tabs { BrowserTab, css, wait }
import ./fixtures { into_a_crack }
import ./onlooker {
  brush_between, dab, drag_through, frame, go_to, is_on_the_way, lit_count, map_light, open_page,
  pick_up_at, point_at_map, press_at, slow_down_jumps, turns, type_distance, wait_to_arrive, watch,
}
import ./path { Path }
import ./referee { Motion, Referee, is_on_time }
import ./scenes { Scene }
import ./timetable { Leg }

const spacing = 100
const white_ball = 50_000 / spacing

data Camera {}

Camera is Inspector {
  fn wishes(self) -> Inspector.wishes { :one_ball_in(spacing) }

  fn inspect(self, _snapshot: Snapshot) -> Inspector.inspect { :done }
}

with test_tabs, Inspector = Camera {}

// There's one for each frame.
fn next_snapshots(frames: Int) -> List<Snapshot> {
  earlier = Inspector.inspect.calls.size
  wait(frame * frames)
  Inspector.inspect.calls[earlier..].map(call => call.args.snapshot)
}

fn expect_the_rules(snapshots: [Snapshot]) {
  referee = Referee(snapshots[0].setup.course())
  var bounces = 0
  for index, snapshot in snapshots {
    for k, seen in snapshot.balls {
      rolled = F32(min(snapshot.now - seen.start, seen.length)) / 1e6
      expect is_on_time(seen, snapshot.now)
      expect (snapshot.drawn_at[k] - seen.from - seen.heading * rolled).length() < 0.000001
      if index == 0 {
        expect referee.allows(seen)
        continue
      }

      before = snapshots[index - 1].balls[k]
      expect referee.allows_step(before, seen, snapshot.now)
      if seen.start == before.start + before.length { bounces += 1 }
    }
  }

  // The referee has seen the angles of this many.
  expect bounces > 500
}

test "on the GPU, the balls keep the rules on every table" {
  set_time_limit(10m)
  tab = open_page()
  for scene in Scene.all {
    tab.click(scene.title)
    tab.type("Fan", "10")
    tab.type("Pace", "3")
    expect_the_rules(next_snapshots(6))
  }
}

test "on the GPU, the balls keep the rules on a reshaped table, and when they're turned back" {
  set_time_limit(10m)
  tab = open_page()
  drag_through(tab, [(0.0, -1.08), (0.1, -0.4)])
  tab.click("Add post")
  press_at(tab, -0.9, 0.75)
  tab.click("Cut pocket")
  press_at(tab, -0.3, 0.4)
  tab.type("Pace", "3")
  out = next_snapshots(6)
  expect out[0].setup.posts.size == 1 and out[5].balls.count(seen => seen.place == 1) > 50
  expect_the_rules(out)

  tab.click("Turn back")
  back = next_snapshots(4)
  expect_the_rules(back)

  // The turn is made at the next whole millimeter, and a few balls bounce before that.
  mark = out[5].now.ceil_div(1000) * 1000
  var turns_seen = 0
  for k, seen in out[5].balls {
    turned = back[0].balls[k]
    if seen.place != 0 {
      expect turned == seen
    } else if turned.start == mark and seen.start + seen.length > mark {
      at_mark = out[5].drawn_at[k] + seen.heading * (F32(mark - out[5].now) / 1e6)
      expect turned.heading == -seen.heading and (turned.from - at_mark).length() < 0.000001
      turns_seen += 1
    }
  }

  expect turns_seen > 100
}

test "on the GPU, every ball that's turned back in the triangle comes home at the same time" {
  set_time_limit(10m)
  tab = open_page()
  tab.click("Triangle")
  tab.type("Pace", "8")
  striker = next_snapshots(2)[0].setup.striker
  tab.click("Turn back")
  expect next_snapshots(2)[1].drawn_at.all(point => (point - striker).length() < 0.0001)
}

test "on the GPU, balls keep the pace in the crack where a post touches a cushion" {
  set_time_limit(10m)
  setup = Setup { ..into_a_crack(spread: 0.0175), striker: vec2(-0.68, 1.08) }
  tab = open_page()
  tab.store(:local, "table", json.encode(setup))
  tab.reload()
  snapshots = next_snapshots(6)
  referee = Referee(setup.course())
  expect snapshots[0].setup == setup and snapshots.any(snapshot => snapshot.now == 1_000_000)
  for snapshot in snapshots {
    expect snapshot.balls.all(seen => is_on_time(seen, snapshot.now) and referee.allows(seen))
  }
}

// Works the Pace slider until the clock is well within a leg, and returns how the white ball began
// it.
fn white_ball_on(tab: BrowserTab, leg: Leg, edit now: Int) -> Motion {
  loop {
    room = F64(leg.end() - 10_000 - now) / 250_000
    tab.type("Pace", "{(room.log2() * 2).floor().to_int_clamped(-4, 8)}")
    snapshot = next_snapshots(1)[0]
    now = snapshot.now
    seen = snapshot.balls[white_ball]
    if now > leg.start + 10_000 {
      expect (seen.start - leg.start).abs() < 10_000
      return Motion { at: seen.from.to_f64(), heading: seen.heading.to_f64() }
    }
  }
}

// Most repeating paths on these tables are unstable.
test "on the GPU, the white ball comes back whenever its path is labeled repeating" {
  set_time_limit(10m)
  scene = each(Scene.weave, Scene.stadium, Scene.post)
  tab = open_page()
  tab.click(scene.title)
  for _ in 0..6 {
    tab.press("r")
    tab.type("Pace", "-4")
    start = next_snapshots(1)[0]
    path = Path.of(start.setup)
    :repeating(period) = path.verdict else panic("nothing was found")
    expect tab.texts(css("#verdict")) == ["Repeating after {period} bounces"]

    var now: Int = start.now
    first = white_ball_on(tab, path.legs[1].journey.leg, edit now)
    expect white_ball_on(tab, path.legs[period + 1].journey.leg, edit now).is_back_at(first)
  }
}

// The balls at a moment that the shot is paused at.
fn seen_at(tab: BrowserTab, meters: Str) -> Snapshot {
  go_to(tab, meters)
  next_snapshots(1)[0]
}

test "on the GPU, the balls gather on one focus of the oval and then on the other" {
  set_time_limit(10m)
  tab = open_page()
  for (meters, x) in [("3", F32(1.04096)), ("6", F32(-1.04096))] {
    expect seen_at(tab, meters).drawn_at.all(point => (point - vec2(x, 0)).length() < 0.0001)
  }

  start = seen_at(tab, "0")
  expect start.drawn_at.all(point => point == start.setup.striker)
}

test "on the GPU, 60 m on the stadium is exactly the same however it's reached" {
  set_time_limit(10m)
  tab = open_page()
  tab.click("Stadium")
  typed = seen_at(tab, "60")
  referee = Referee(typed.setup.course())
  expect typed.now == 60_000_000
  expect typed.balls.all(seen => is_on_time(seen, typed.now) and referee.allows(seen))

  tab.click("Strike")
  tab.type("Pace", "8")
  expect next_snapshots(16)[14] == typed
  expect seen_at(tab, "60") == typed

  tab.click("Strike")
  for meters in ["80", "7", "59.99"] { go_to(tab, meters) }
  tab.click("Step on 1 cm")
  expect next_snapshots(1)[0] == typed
}

fn are_home(snapshot: Snapshot) -> Bool {
  snapshot.drawn_at.all(point => (point - snapshot.setup.striker).length() < 0.001)
}

test "on the GPU, the balls turn at each mark, by playing or by a jump, until it's taken away" {
  set_time_limit(10m)
  tab = open_page()
  tab.click("Circle")
  fresh = seen_at(tab, "4")
  unturned = seen_at(tab, "5")
  tab.click("Turn back")
  expect tab.is_visible("Turn at 5.000 m") and are_home(seen_at(tab, "10"))

  // At the mark, they've already turned.
  for k, seen in seen_at(tab, "5").balls { expect seen.heading == -unturned.balls[k].heading }

  // The mark comes in the middle of a frame.
  jumped = seen_at(tab, "5.4")
  go_to(tab, "4.15")
  tab.click("Play")
  expect next_snapshots(5)[4] == jumped

  go_to(tab, "2")
  tab.click("Turn back")
  expect tab.count(css(".turns button")) == 1 and tab.is_visible("Turn at 2.000 m")
  expect are_home(seen_at(tab, "4"))

  go_to(tab, "2")
  tab.click("Turn back")
  expect tab.count(css(".turns button")) == 0 and seen_at(tab, "4") == fresh
}

test "on the GPU, lit balls can be followed back to the start" {
  set_time_limit(10m)
  tab = open_page()
  watch(tab, 1)
  ruling = map_light(tab, 0.8, -44)
  go_to(tab, "2")
  brush_between(tab, (0.3, 30), (0.3, 60))
  (lit, count) = (next_snapshots(1)[0].lit, lit_count(tab))
  expect 2000 < count < 10_000

  // They're one arc of the ring, and none has bounced yet.
  tab.set_gpu_drawing(true)
  expect seen_at(tab, "0.25").lit == lit and lit_count(tab) == count
  expect List.filled_by(lit.size - 1, k => lit[k] != lit[k + 1]).count(is_edge => is_edge) == 2
  expect map_light(tab, 0.8, -44) == ruling
  expect seen_at(tab, "2.5").lit == lit and lit_count(tab) == count
  expect map_light(tab, 0.8, -44) > ruling + 30
}

test "on the GPU, a jump lights the balls that playing would, and one that's overtaken lights none" {
  set_time_limit(10m)
  tab = open_page()
  tab.click("Triangle")
  go_to(tab, "0")
  dab(tab, 0.3, 20)
  tab.click("Play")
  wait(5s)
  tab.click("Pause")
  (played, count) = (seen_at(tab, "20"), lit_count(tab))

  tab.click("Strike")
  go_to(tab, "0")
  dab(tab, 0.3, 20)
  type_distance(tab, "1000")
  expect is_on_the_way(tab)
  expect seen_at(tab, "20") == played and lit_count(tab) == count

  // A new stroke lights only those whose latest bounce is under it, even if it's just like the
  // last.
  dab(tab, 0.3, 20)
  wait(frame)
  expect 0 < lit_count(tab) < count / 4
}

test "on the GPU, a stroke that's made during a jump counts from the moment on show" {
  set_time_limit(10m)
  tab = open_page()
  tab.click("Pool")
  go_to(tab, "1")
  dab(tab, 0.3, 20)
  brushed_first = seen_at(tab, "600")
  expect brushed_first.lit.count(is_lit => is_lit) > 5

  tab.click("Clear the brush")
  go_to(tab, "1")
  type_distance(tab, "600")
  dab(tab, 0.3, 20)
  expect is_on_the_way(tab)
  wait_to_arrive(tab)
  expect next_snapshots(1)[0] == brushed_first
}

test "on the GPU, the balls come home to a striking point that's moved while paused" {
  set_time_limit(10m)
  tab = open_page()
  tab.click("Circle")
  go_to(tab, "5")
  tab.click("Turn back")
  for meters in ["12", "10"] { go_to(tab, meters) }
  press_at(tab, 0.3, 0.4)
  wait_to_arrive(tab)
  expect tab.is_visible("Play") and tab.is_visible("10.000 m of 12.000 m")
  expect turns(tab) == ["Turn at 5.000 m"]
  home = next_snapshots(1)[0]
  expect (home.setup.striker - vec2(0.3, 0.4)).length() < 0.01 and are_home(home)
}

test "on the GPU, the stroke outlasts a change, and lights what it would from the new strike" {
  set_time_limit(10m)
  tab = open_page()
  go_to(tab, "2")
  brush_between(tab, (0.3, 30), (0.3, 60))
  before = next_snapshots(1)[0]
  tab.press_in("Striking point", "up")
  wait_to_arrive(tab)
  (changed, count) = (next_snapshots(1)[0], lit_count(tab))
  expect 2000 < count < 10_000 and changed.lit != before.lit

  tab.click("Strike")
  expect seen_at(tab, "2") == changed and lit_count(tab) == count
}

test "on the GPU, a change lights from the strike, but a later stroke or an idle press doesn't" {
  set_time_limit(10m)
  tab = open_page()
  tab.click("Triangle")
  slow_down_jumps(tab)
  go_to(tab, "60")
  dab(tab, 0.3, 20)
  (brushed, count) = (next_snapshots(1)[0], lit_count(tab))
  pick_up_at(tab, 0, 0.36)
  wait(frame)
  tab.pointer_up()
  expect next_snapshots(1)[0] == brushed

  // Undo overtakes the change, and is one itself.
  tab.press_in("Striking point", "up")
  tab.click("Undo")
  wait_to_arrive(tab)
  expect next_snapshots(1)[0].balls == brushed.balls and lit_count(tab) > 4 * count

  // Each step of a test runs some eight frames, so only one comes between the change and the
  // stroke.
  tab.click("Redo")
  point_at_map(tab, 0.3, 20)
  tab.press("ctrl+z")
  expect is_on_the_way(tab)
  tab.pointer_down()
  expect is_on_the_way(tab)
  tab.pointer_up()
  wait_to_arrive(tab)
  expect next_snapshots(1)[0] == brushed and lit_count(tab) == count
}

test "on the GPU, drawing a paused picture again moves no ball, mark or moment, and changes no light" {
  set_time_limit(10m)
  tab = open_page()
  tab.click("Circle")
  go_to(tab, "2")
  dab(tab, 0.5625, 0)
  go_to(tab, "5")
  tab.click("Turn back")
  before = seen_at(tab, "7")
  tab.resize(1000, 650)
  expect next_snapshots(4).all(snapshot => snapshot == before) and before.lit.has(true)
  expect turns(tab) == ["Turn at 5.000 m"] and tab.is_visible("Play")
  expect tab.is_visible("7.000 m of 10.000 m")
}
