test "a turn drops the later marks, and one on a mark removes it" {
  var timeline = Timeline { now: 2000, turns: [1000, 3000, 4000] }
  timeline.turn_back()
  expect timeline.turns == [1000, 2000]
  timeline.turn_back()
  expect timeline.turns == [1000]
  timeline.play(1)
  timeline.turn_back()
  expect timeline.turns == [1000, 3000] and timeline.now == 3000
}

test read_stop {
  "0"        => 0
  " 2.99 "   => 2_990_000
  ".25"      => 250_000
  "2.9996"   => 3_000_000
  "2.9994"   => 2_999_000
  "999.9999" => 1_000_000_000
  "1000"     => 1_000_000_000
  "1,000"    => 1_000_000_000
}

test "anything but a distance from 0 to 1,000 m is refused, even if it would round to one" {
  for text in ["", "  "] { expect read_stop(text) fails Misread.blank }
  for text in ["abc", "2,5", "0,250", "2 3", "nan", "inf", "1e999", "."] {
    expect read_stop(text) fails Misread.no_number
  }

  for text in ["-1", "-0.0001"] { expect read_stop(text) fails Misread.negative }
  for text in ["1000.001", "1000.0001", "1,000.5", "1e30"] {
    expect read_stop(text) fails Misread.too_far
  }
}

test "every millimeter can be typed" (meters: u16, millimeters: u16) {
  (whole, part) = (Int(meters) % 1000, Int(millimeters) % 1000)
  expect read_stop("{whole}.{part.zero_pad(3)}") == whole * 1_000_000 + part * 1000
}

test "steps stop at 0 and 1,000 m, and there are none past that" {
  expect Timeline { now: 4000 }.stepped(-10) == 0 and Timeline { now: 4000 }.stepped(-1) == 3000
  expect Timeline { now: 4001 }.stepped(10) == 15_000
  expect Timeline { now: 999_995_000 }.stepped(10) == longest
  expect Timeline { now: longest }.stepped(-10) == 999_990_000
  expect Timeline { now: longest + 1 }.stepped(-10) is none
}
