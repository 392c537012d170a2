import test_tabs { BoundingBox, BrowserTab, css }
import ./framing
import ./onlooker { go_to, number_in, open_page, wait_to_arrive }

// A pocket anywhere on the table, of any size that it can have. Small steps are drawn more often,
// so many of them are crowded together.
data Cut { x: i8, y: i8, size: u8 }
type Cuts = List<Cut> where it.size <= 8

fn pockets_of(cuts: Cuts) -> List<Disc> {
  cuts.map(cut => Disc {
    center: vec2(F32(cut.x % 33), F32(cut.y % 24)) * 0.05,
    radius: 0.04 + F32(cut.size % 77) / 100,
  })
}

test "a count is in its own pocket or nearest to it, and is in the picture" (cuts: Cuts) {
  pockets = pockets_of(cuts)
  for k, pocket in pockets {
    at = place_of_count(pockets, k)
    expect at.x.abs() < framing.shown.x / 2 and at.y.abs() < framing.shown.y / 2
    own = pocket.distance_to(at)
    for j, other in pockets { expect j == k or own < 0 or own < other.distance_to(at) }
  }
}

test "two counts are at least 0.2 m apart, unless their pockets' centers aren't" (cuts: Cuts) {
  pockets = pockets_of(cuts)
  for k, pocket in pockets {
    for j, other in pockets[..k] {
      apart = (place_of_count(pockets, k) - place_of_count(pockets, j)).length()
      expect apart > min((pocket.center - other.center).length(), 0.2) - 0.0001
    }
  }
}

fn middle_of(box: BoundingBox) -> (F64, F64) { (box.x + box.width / 2, box.y + box.height / 2) }

// The pockets are all of one size, and `expected` has their counts row by row from the top left.
fn expect_counts_at_their_pockets(tab: BrowserTab, expected: [Int]) {
  wait_to_arrive(tab)
  pockets = tab.bounding_boxes(css(".center"))
    .map(middle_of)
    .sorted_by(((x, y)) => (y.round().ordered_bits(), x.ordered_bits()))
  (labels, held) = (tab.bounding_boxes(css(".held")), tab.texts(css(".held")).map(number_in))
  expect pockets.size == expected.size and labels.size == expected.size
  for k, label in labels {
    (x, y) = middle_of(label)
    nearest = pockets.min_by(((left, top)) => (left - x).hypot(top - y).ordered_bits())
      else panic("no pockets")
    expect (held[k] - expected[pockets.find(nearest) else panic("it's one of them")]).abs() <= 10
    expect labels.count(other => other.overlaps(label)) == 1
  }
}

test "each count is at its own pocket, in a pair of them and in a block of eight" with test_tabs {
  set_time_limit(10m)
  tab = open_page(1280, 800)
  go_to(tab, "3")
  tab.press_in("Go", "k")
  tab.press("k")
  expect_counts_at_their_pockets(tab, [16_100, 19_570])
  for _ in 0..6 { tab.press("k") }
  expect_counts_at_their_pockets(tab, [15_410, 2627, 3305, 17_700, 0, 0, 15_410, 2627])
}
