// Helpers for the page tests, which work in the chart's meters.
import test_tabs { BrowserTab, TestColor, css, open_tab, wait }

pub fn open_desk(address: Str = "/") -> BrowserTab {
  tab = open_tab(address)
  tab.resize(1280, 800)
  tab.set_frame_rate(4)
  wait(500ms)
  tab
}

pub fn pixel_of(tab: BrowserTab, x: Int, y: Int) -> (F64, F64) {
  scale = tab.bounding_box(css("#chart")).width / 1200.0
  (F64(x) * scale, F64(y) * scale)
}

pub fn color_at(tab: BrowserTab, x: Int, y: Int) -> TestColor {
  (left, top) = pixel_of(tab, x, y)
  tab.color_at(css("#chart"), left, top)
}

pub fn is_water(color: TestColor) -> Bool { color.b > color.r }

// The roof of her wheelhouse, which is 15 m aft of her middle, has her color.
pub const kittiwake_red = TestColor { r: 217, g: 72, b: 47, a: 255 }
