// Steps and questions that the page's tests share.
import test_tabs { BrowserTab, TestColor, css, open_blank_tab, role, wait }

pub const stage = css("#stage")
const backdrop = TestColor { r: 7, g: 8, b: 13, a: 255 }

// A window's width and height.
pub const phone = (390, 800)

// A small window and few frames keep a test quick. Below 20 frames a second, the film falls behind
// the clock. After the usual settling, the hoops have opened to 58 mm.
pub fn open_bench(
  settling: Duration = 2s,
  window: (Int, Int) = (1000, 666),
  frame_rate: Int = 20,
  has_touch_screen: Bool = false,
  has_reduced_motion: Bool = false,
) -> BrowserTab {
  tab = open_blank_tab()
  if has_touch_screen { tab.add_touch_screen() }
  if has_reduced_motion { tab.set_reduced_motion(true) }
  (width, height) = window
  tab.resize(width, height)
  tab.set_frame_rate(frame_rate)
  tab.visit("/")
  wait(settling)
  tab
}

pub fn open_phone(window: (Int, Int) = phone) -> BrowserTab {
  open_bench(settling: 3s, window: window, has_touch_screen: true)
}

pub fn caption(tab: BrowserTab) -> Text { tab.texts(css(".caption")).join("") }
pub fn headline(tab: BrowserTab) -> Text { tab.texts(css(".caption strong")).join("") }
pub fn states(tab: BrowserTab) -> Text { tab.texts(css(".state")).join(" ") }
pub fn past(tab: BrowserTab) -> Text? { tab.texts(css(".past")).first() }

pub fn mark(word: Str) -> Text { css(".mark button", text: word) }
pub fn marks(tab: BrowserTab) -> List<Text> { tab.texts(css(".mark button")) }
pub fn breaks(tab: BrowserTab) -> Int { tab.count(css(".break")) }

pub fn is_pressed(tab: BrowserTab, button: Str) -> Bool {
  state = tab.attribute(role(:button, button), "aria-pressed")
  expect state == "true" or state == "false"
  state == "true"
}

pub fn is_paused(tab: BrowserTab) -> Bool { is_pressed(tab, "Pause") }

pub fn amounts(tab: BrowserTab) -> List<Text> { tab.texts(css(".amount")) }

pub fn figure(tab: BrowserTab, label: Str) -> F64 {
  position = tab.texts(css(".figures dt")).find(label) else panic("there's no such figure")
  tab.texts(css(".figures dd"))[position].cut(' ').0.to_float() else panic("it has no number")
}

// Each unbroken line of the chart's trail, as gaps and waists in millimeters.
pub fn trail_lines(tab: BrowserTab) -> List<List<(F64, F64)>> {
  path = tab.attribute(css(".trail"), "d") else panic("there's no trail")
  path.split('M').list()[1..].map(line => line.split('L').list().map(point => {
    (across, down) = point.cut(',')
    (some(x), some(y)) = (across.to_float(), down?.to_float()) else panic("it isn't a point")
    ((x - 28.0) * 160.0 / 268.0, (96.0 - y) * 120.0 / 90.0)
  }))
}

// Where a place on the bench is on the stage, until the view is turned. This repeats the camera's
// sums in another form, so that a slip in those shows.
pub fn on_stage(tab: BrowserTab, x: F64, y: F64, z: F64 = 0.0) -> (F64, F64) {
  box = tab.bounding_box(stage)
  (across, nearer, above) = (0.9359 * x - 0.3523 * z, 0.3523 * x + 0.9359 * z, y + 9.0)
  distance = 620.0 - 0.9902 * nearer - 0.1395 * above
  scale = min(box.width / 230.0, box.height / 184.0) * 620.0 / distance
  (box.width / 2.0 + scale * across, box.height / 2.0 - scale * (0.9902 * above - 0.1395 * nearer))
}

pub fn point_at(tab: BrowserTab, x: F64, y: F64, z: F64 = 0.0) {
  (left, top) = on_stage(tab, x, y, z: z)
  tab.point_at(stage, left, top)
}

// Presses the mouse's button on a place on the bench, and keeps it down.
pub fn grab(tab: BrowserTab, x: F64, y: F64) {
  point_at(tab, x, y)
  tab.pointer_down()
}

pub fn poke(tab: BrowserTab, x: F64, y: F64) {
  grab(tab, x, y)
  tab.pointer_up()
}

// Drags the mouse through these pixels of the stage.
pub fn drag(tab: BrowserTab, path: [(F64, F64)]) {
  for i, (left, top) in path {
    tab.point_at(stage, left, top)
    if i == 0 { tab.pointer_down() }
  }

  tab.pointer_up()
}

pub fn stir_sleeve(tab: BrowserTab) {
  drag(tab, [on_stage(tab, 0.0, -15.0), on_stage(tab, 0.0, 15.0)])
}

pub fn turn_view(tab: BrowserTab) { drag(tab, [(10.0, 50.0), (100.0, 50.0)]) }

pub fn step_back(tab: BrowserTab, frames: Int) {
  for _ in 0..frames { tab.press(",") }
}

// The stage's color at a place on the bench.
pub fn color_of(tab: BrowserTab, x: F64, y: F64, z: F64 = 0.0) -> TestColor {
  (left, top) = on_stage(tab, x, y, z: z)
  tab.color_at(stage, left, top)
}

pub fn is_drawn(tab: BrowserTab, x: F64, y: F64, z: F64 = 0.0) -> Bool {
  color_of(tab, x, y, z: z) != backdrop
}

// Whether a red mark stands on the rail, this far along it.
pub fn has_red_mark(tab: BrowserTab, x: F64) -> Bool {
  (left, top) = on_stage(tab, x, -81.0)
  tab.color_at(stage, left, top - 18.0) == TestColor { r: 255, g: 107, b: 94, a: 255 }
}

// The differences in red, green and blue, added up.
pub fn total_difference(one: TestColor, other: TestColor) -> Int {
  (one.r - other.r).abs() + (one.g - other.g).abs() + (one.b - other.b).abs()
}

// A grid of the stage's pixels, all the words and numbers that describe the bench, and the waist
// chart's trail and dot.
pub data Appearance { pixels: List<TestColor>, words: List<Text>, trail: Text?, dot_height: Text? }

// This points at the film first, so that the words include a reading.
pub fn measure_appearance(tab: BrowserTab) -> Appearance {
  point_at(tab, 0.0, 5.0)
  wait(100ms)
  expect tab.has_text(css(".reading"), " nm thick")
  box = tab.bounding_box(stage)
  (x, y) = (box.width / 2.0, box.height / 2.0)
  Appearance {
    pixels: List.filled_by(
      64,
      i => tab.color_at(stage, x + 20.0 * F64(i % 8 - 4), y + 20.0 * F64(i / 8 - 5)),
    ),
    words: tab.texts(css(".figures dd, .reading, .caption, .amount")),
    trail: tab.attribute(css(".trail"), "d"),
    dot_height: tab.attribute(css(".waist-chart circle"), "cy"),
  }
}
