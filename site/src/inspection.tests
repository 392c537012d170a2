// The rules again, for the balls that the page's own loop moves on the tests' software GPU.
import json
import shading { vec2 }
import test_tabs { BrowserTab, css, wait }
import ./disc { Disc }
import ./onlooker { frame, open_page, point_at, press_at }
import ./path { Path }
import ./referee { Motion, Referee, is_on_time }
import ./scenes { Scene }
import ./timetable { Leg }

const spacing = 100
const white_ball = 50_000 / spacing

data Camera {}

Camera is Inspector {
  fn wishes(self) -> Inspector.wishes { :one_ball_in(spacing) }

  fn inspect(self, _snapshot: Snapshot) -> Inspector.inspect { :done }
}

with test_tabs, Inspector = Camera {}

// The snapshots of the next few frames.
fn film(frames: Int) -> List<Snapshot> {
  earlier = Inspector.inspect.calls.size
  wait(frame * frames)
  Inspector.inspect.calls[earlier..].map(call => call.args.snapshot)
}

fn expect_the_rules(snapshots: [Snapshot]) {
  referee = Referee(snapshots[0].setup.course())
  var bounces = 0
  for index, snapshot in snapshots {
    for k, seen in snapshot.balls {
      rolled = F32(min(snapshot.now - seen.start, seen.length)) / 1e6
      expect is_on_time(seen, snapshot.now)
      expect (snapshot.drawn_at[k] - seen.from - seen.heading * rolled).length() < 0.000001
      if index == 0 {
        expect referee.allows(seen)
        continue
      }

      before = snapshots[index - 1].balls[k]
      expect referee.allows_step(before, seen, snapshot.now)
      if seen.start == before.start + before.length { bounces += 1 }
    }
  }

  // The referee has seen the angles of this many.
  expect bounces > 500
}

test "on the GPU, the balls keep the rules on every table" {
  set_time_limit(10m)
  tab = open_page()
  for scene in Scene.all {
    tab.click(scene.title)
    tab.type("Fan", "10")
    tab.type("Pace", "3")
    expect_the_rules(film(6))
  }
}

test "on the GPU, the balls keep the rules on a reshaped table, and when they're turned back" {
  set_time_limit(10m)
  tab = open_page()
  point_at(tab, 0, -1.08)
  tab.pointer_down()
  point_at(tab, 0.1, -0.4)
  tab.pointer_up()
  tab.click("Add post")
  press_at(tab, -0.9, 0.75)
  tab.click("Cut pocket")
  press_at(tab, -0.3, 0.4)
  tab.type("Pace", "3")
  out = film(6)
  expect out[0].setup.posts.size == 1 and out[5].balls.count(seen => seen.place == 1) > 50
  expect_the_rules(out)

  tab.click("Turn back")
  back = film(4)
  expect_the_rules(back)

  // The turn is made at the next whole millimeter, and a few balls bounce before that.
  mark = out[5].now.ceil_div(1000) * 1000
  var turns_seen = 0
  for k, seen in out[5].balls {
    turned = back[0].balls[k]
    if seen.place != 0 {
      expect turned == seen
    } else if turned.start == mark and seen.start + seen.length > mark {
      at_mark = out[5].drawn_at[k] + seen.heading * (F32(mark - out[5].now) / 1e6)
      expect turned.heading == -seen.heading and (turned.from - at_mark).length() < 0.000001
      turns_seen += 1
    }
  }

  expect turns_seen > 100
}

test "on the GPU, every ball that's turned back in the triangle comes home at the same time" {
  set_time_limit(10m)
  tab = open_page()
  tab.click("Triangle")
  tab.type("Pace", "8")
  striker = film(2)[0].setup.striker
  tab.click("Turn back")
  expect film(2)[1].drawn_at.all(point => (point - striker).length() < 0.0001)
}

test "on the GPU, balls keep the pace in the crack where a post touches a cushion" {
  set_time_limit(10m)
  setup = Setup {
    ..Scene.post.setup(),
    posts: [Disc { center: vec2(0.3, 0.74), radius: 0.36 }],
    striker: vec2(-0.68, 1.08),
    aim: 0.02,
    spread: 0.0175,
  }

  tab = open_page()
  tab.store(:local, "table", json.encode(setup))
  tab.reload()
  snapshots = film(6)
  referee = Referee(setup.course())
  expect snapshots[0].setup == setup and snapshots.any(snapshot => snapshot.now == 1_000_000)
  for snapshot in snapshots {
    expect snapshot.balls.all(seen => is_on_time(seen, snapshot.now) and referee.allows(seen))
  }
}

// Works the Pace slider until the clock is well within a leg, and returns how the white ball began
// it.
fn white_ball_on(tab: BrowserTab, leg: Leg, edit now: Int) -> Motion {
  loop {
    room = F64(leg.end() - 10_000 - now) / 250_000
    tab.type("Pace", "{(room.log2() * 2).floor().to_int_clamped(-4, 8)}")
    snapshot = film(1)[0]
    now = snapshot.now
    seen = snapshot.balls[white_ball]
    if now > leg.start + 10_000 {
      expect (seen.start - leg.start).abs() < 10_000
      return Motion { at: seen.from.to_f64(), heading: seen.heading.to_f64() }
    }
  }
}

// Most repeating paths on these tables are unstable.
test "on the GPU, the white ball comes back whenever its path is labeled repeating" {
  set_time_limit(10m)
  scene = each(Scene.weave, Scene.stadium, Scene.post)
  tab = open_page()
  tab.click(scene.title)
  for _ in 0..6 {
    tab.press("r")
    tab.type("Pace", "-4")
    start = film(1)[0]
    path = Path.of(start.setup)
    :repeating(period) = path.verdict else panic("nothing was found")
    expect tab.texts(css("#verdict")) == ["Repeating after {period} bounces"]

    var now: Int = start.now
    first = white_ball_on(tab, path.legs[1].journey.leg, edit now)
    expect white_ball_on(tab, path.legs[period + 1].journey.leg, edit now).is_back_at(first)
  }
}
