// Helpers for the page tests, which work in the chart's meters.
import test_tabs { BrowserTab, TestColor, becomes_true, css, open_blank_tab, open_tab, wait }
import ./draw/lens { Lens }
import ./vector { Vector }

pub fn open_desk(address: Str = "/") -> BrowserTab {
  tab = open_tab(address)
  tab.resize(1280, 800)
  tab.set_frame_rate(4)
  wait(500ms)
  tab
}

pub fn open_touch_screen(address: Str = "/", width: Int = 390, height: Int = 844) -> BrowserTab {
  tab = open_blank_tab()
  tab.add_touch_screen()
  tab.resize(width, height)
  tab.visit(address)
  tab.set_frame_rate(4)
  wait(500ms)
  tab
}

pub fn pixel_of(tab: BrowserTab, x: Int, y: Int) -> (F64, F64) {
  box = tab.bounding_box(css("#chart"))
  pixel = Lens { width: box.width, height: box.height }.to_screen(Vector(F64(x), F64(y)))
  (pixel.x, pixel.y)
}

pub fn color_at(tab: BrowserTab, x: Int, y: Int) -> TestColor {
  (left, top) = pixel_of(tab, x, y)
  tab.color_at(css("#chart"), left, top)
}

pub fn is_water(color: TestColor) -> Bool { color.b > color.r }

// The roof of her wheelhouse, which is 15 m aft of her middle, has her color.
pub const kittiwake_red = TestColor { r: 217, g: 72, b: 47, a: 255 }

// Places on chart 1, which the page opens with.
pub const anchorage = (105, 400)
pub const the_bar = (300, 360)
pub const deep_pier = (535, 625)
pub const market_quay = (1062, 440)

// Her plan after the keys `m t j t s`.
pub const whole_visit = "To Market Quay, then Fuel Jetty, then the sea"

pub fn point_at(tab: BrowserTab, spot: (Int, Int)) {
  (left, top) = pixel_of(tab, spot.0, spot.1)
  tab.point_at(css("#chart"), left, top)
}

// Presses at the first spot and drags through the rest, without letting go.
pub fn start_drawing(tab: BrowserTab, spots: [(Int, Int)]) {
  point_at(tab, spots[0])
  tab.pointer_down()
  for spot in spots[1..] { point_at(tab, spot) }
}

pub fn draw(tab: BrowserTab, spots: [(Int, Int)]) {
  start_drawing(tab, spots)
  tab.pointer_up()
}

// Puts a finger on a spot, slides it to each of these offsets in pixels, and lifts it.
pub fn touch(tab: BrowserTab, spot: (Int, Int), slips: [Vector]) {
  (left, top) = pixel_of(tab, spot.0, spot.1)
  tab.finger_down(css("#chart"), left, top)
  for slip in slips { tab.finger_move(css("#chart"), left + slip.x, top + slip.y) }
  tab.finger_up()
}

pub fn text_of(tab: BrowserTab, selector: Str) -> Text { tab.texts(css(selector)).join(" | ") }
pub fn doing(tab: BrowserTab, name: Str) -> Text { text_of(tab, "#{name} .doing") }

pub fn outlook(tab: BrowserTab) -> List<Text> { tab.texts(css("#outlook li")) }

pub fn is_then_lit(tab: BrowserTab) -> Bool { tab.attribute("Then", "aria-pressed") == "true" }

// Presses each of the keys, which are separated by spaces.
pub fn press(tab: BrowserTab, keys: Str) {
  for key in keys.split(' ') { tab.press(key) }
}

pub fn play_until(tab: BrowserTab, time: Str) {
  tab.set_frame_rate(7)
  press(tab, "p")
  expect becomes_true(30s, () => text_of(tab, "#clock") == time)
  press(tab, "p")
}
