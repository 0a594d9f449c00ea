// How the page's tests look at the picture.
import test_tabs { BrowserTab, TestColor, css, wait }

// Drawing in software is slow, so it's only turned on for a picture.
pub fn draw(tab: BrowserTab) {
  tab.set_gpu_drawing(true)
  wait(500ms)
  tab.set_gpu_drawing(false)
}

pub fn pixel(tab: BrowserTab, x: Int, y: Int) -> TestColor {
  tab.color_at(css("canvas"), F64(x), F64(y))
}

// How many of the pixels in a rectangle look a certain way.
pub fn count(
  tab: BrowserTab,
  left: Int,
  top: Int,
  width: Size,
  height: Size,
  looks: fn(TestColor) -> Bool,
) -> Int {
  List.filled_by(width * height, k => pixel(tab, left + k % width, top + k / width)).count(looks)
}

pub fn is_sky(color: TestColor) -> Bool { color.b > 180 and color.b > color.g > color.r }

pub fn is_water(color: TestColor) -> Bool {
  color.g > color.r + 15 and color.r + 15 < color.b < 180
}

pub fn is_red(color: TestColor) -> Bool { color.r > max(max(color.g, color.b) + 60, 150) }

pub fn is_blue(color: TestColor) -> Bool { color.b > color.r + 60 and color.b > color.g + 25 }

pub fn is_warm(color: TestColor) -> Bool { color.r > color.g and color.r > color.b + 30 }

pub fn is_pale(color: TestColor) -> Bool { color.r > 185 and color.g > 150 }

pub fn is_white(color: TestColor) -> Bool { color.r > 185 and min(color.g, color.b) >= color.r }

pub fn is_dark(color: TestColor) -> Bool { color.r + color.g + color.b < 200 }

pub fn is_gold(color: TestColor) -> Bool { color.r > 190 and color.g > 165 and color.b < 90 }
