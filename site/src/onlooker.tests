// Helpers for the tests that open the page. The GPU is drawn in software, at about a frame a
// second, so nothing is drawn until a test looks.
import test_tabs { BrowserTab, TestColor, becomes_true, css, open_blank_tab, wait }

pub const frame = 250ms

pub fn open_page(width: Int = 960, height: Int = 699, has_touch: Bool = false) -> BrowserTab {
  tab = open_blank_tab()
  tab.add_gpu()
  if has_touch { tab.add_touch_screen() }
  tab.resize(width, height)
  tab.set_frame_rate(4)
  tab.set_gpu_drawing(false)
  tab.visit("/")
  tab
}

// A long jump is quickest there, since few balls are left to roll.
pub fn open_pool() -> BrowserTab {
  tab = open_page()
  tab.click("Pool")
  tab.type("Pace", "0")
  tab
}

// Draws the frames that pass during these steps.
pub fn drawn(tab: BrowserTab, steps: fn()) {
  tab.set_gpu_drawing(true)
  steps()
  tab.set_gpu_drawing(false)
}

// Draws this many frames.
pub fn watch(tab: BrowserTab, frames: Int) { drawn(tab, () => wait(frame * frames)) }

pub fn watch_jump(tab: BrowserTab, meters: Str) { drawn(tab, () => go_to(tab, meters)) }

// The pixel of the table's canvas for a place that's given in meters.
fn pixel_of(tab: BrowserTab, x: F64, y: F64) -> (F64, F64) {
  box = tab.bounding_box(css("#table"))
  scale = min(box.width / 3.5, box.height / 2.56)
  (box.width / 2 + x * scale, box.height / 2 + y * scale)
}

pub fn point_at(tab: BrowserTab, x: F64, y: F64) {
  (left, top) = pixel_of(tab, x, y)
  tab.point_at(css(".stage"), left, top)
}

// With `let_go_at`, this makes a drag that a test can interrupt.
pub fn pick_up_at(tab: BrowserTab, x: F64, y: F64) {
  point_at(tab, x, y)
  tab.pointer_down()
}

pub fn let_go_at(tab: BrowserTab, x: F64, y: F64) {
  point_at(tab, x, y)
  tab.pointer_up()
}

// Presses at the first of these places on the table, and lets go at the last.
pub fn drag_through(tab: BrowserTab, places: [(F64, F64)]) {
  for k, (x, y) in places {
    if k == 0 { pick_up_at(tab, x, y) } else { point_at(tab, x, y) }
  }

  tab.pointer_up()
}

pub fn press_at(tab: BrowserTab, x: F64, y: F64) { drag_through(tab, [(x, y)]) }

pub fn table_color(tab: BrowserTab, x: F64, y: F64) -> TestColor {
  (left, top) = pixel_of(tab, x, y)
  tab.color_at(css("#table"), left, top)
}

pub fn brightness(color: TestColor) -> Int { max(color.r, max(color.g, color.b)) }

// The brightest that the table is within a pixel of a place.
pub fn light_near(tab: BrowserTab, x: F64, y: F64) -> Int {
  (left, top) = pixel_of(tab, x, y)
  around = [(0.0, 0.0), (-1.0, 0.0), (1.0, 0.0), (0.0, -1.0), (0.0, 1.0)]
  around.map(((dx, dy)) => brightness(tab.color_at(css("#table"), left + dx, top + dy))).max()
    else 0
}

pub fn is_bare_cloth(color: TestColor) -> Bool { color.r < 15 and color.r + 8 < color.b < 45 }

pub fn is_wood(color: TestColor) -> Bool { 35 < color.r < 110 and color.r > color.g > color.b }

// The balls on the table, the balls in pockets, and the distance rolled.
pub fn counts(tab: BrowserTab) -> List<Text> { tab.texts(css(".counts dd:not(#gathered)")) }

pub fn rolled(tab: BrowserTab) -> Text { counts(tab)[2] }

pub fn gathered(tab: BrowserTab) -> Text { tab.texts(css("#gathered"))[0] }

pub fn millimeters_gathered(tab: BrowserTab) -> F64 {
  gathered(tab).replace(" mm", "").replace(",", "").to_float() else panic("it isn't a number")
}

pub fn lit_count(tab: BrowserTab) -> Int {
  number_in(tab.texts(css("#lit"))[0].replace(" lit on the table", ""))
}

pub fn turns(tab: BrowserTab) -> List<Text> {
  List.filled_by(
    tab.count(css(".turns button")),
    k => tab.name_of(css(".turns button:nth-of-type({k + 1})")),
  )
}

pub fn type_distance(tab: BrowserTab, meters: Str) {
  tab.type("Distance in meters", meters)
  tab.press("enter")
}

// With the longest trails a jump goes only 4 m in a frame, so a test can look at it on the way.
pub fn slow_down_jumps(tab: BrowserTab) { tab.type("Trails", "11") }

pub fn is_on_the_way(tab: BrowserTab) -> Bool { tab.has_text(css(".timeline"), "Going to") }

pub fn wait_to_arrive(tab: BrowserTab) {
  wait(frame)
  expect becomes_true(1m, () => not is_on_the_way(tab))
}

pub fn go_to(tab: BrowserTab, meters: Str) {
  type_distance(tab, meters)
  wait_to_arrive(tab)
}

pub fn number_in(text: Str) -> Int {
  text.replace(",", "").to_int() else panic("it isn't a number")
}

// `rim` runs from 0 to 1 along the rim, and `angle` is in degrees.
fn map_pixel(tab: BrowserTab, rim: F64, angle: F64) -> (F64, F64) {
  box = tab.bounding_box(css("#map"))
  (box.width * rim, box.height * (0.5 - angle / 180))
}

// The brightest that the map is within a pixel above or below a place.
pub fn map_light(tab: BrowserTab, rim: F64, angle: F64) -> Int {
  (left, top) = map_pixel(tab, rim, angle)
  [-1.0, 0.0, 1.0].map(dy => brightness(tab.color_at(css("#map"), left, top + dy))).max() else 0
}

pub fn point_at_map(tab: BrowserTab, rim: F64, angle: F64) {
  (left, top) = map_pixel(tab, rim, angle)
  tab.point_at(css("#map"), left, top)
}

// Each end of the stroke is a place along the rim and an angle.
pub fn brush_between(tab: BrowserTab, from: (F64, F64), to: (F64, F64)) {
  point_at_map(tab, from.0, from.1)
  tab.pointer_down()
  point_at_map(tab, to.0, to.1)
  tab.pointer_up()
}

// With `is_drawn`, the frames of the press itself are drawn.
pub fn dab(tab: BrowserTab, rim: F64, angle: F64, is_drawn: Bool = false) {
  point_at_map(tab, rim, angle)
  if is_drawn { drawn(tab, () => tab.pointer_down()) } else { tab.pointer_down() }
  tab.pointer_up()
}
