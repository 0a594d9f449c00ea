import test_tabs { BrowserTab, TestColor, css, open_blank_tab, open_tab, wait }

with test_tabs

// At first a pixel of this window is a meter, and low water is 305 pixels down.
fn open_town() -> BrowserTab {
  tab = open_blank_tab()
  tab.add_gpu()
  tab.resize(800, 400)
  tab.set_frame_rate(4)
  tab.set_gpu_drawing(false)
  tab.visit("/")
  wait(250ms)
  tab
}

// Drawing in software is slow, so it's only turned on for a picture.
fn draw(tab: BrowserTab) {
  tab.set_gpu_drawing(true)
  wait(500ms)
  tab.set_gpu_drawing(false)
}

fn pixel(tab: BrowserTab, x: Int, y: Int) -> TestColor {
  tab.color_at(css("canvas"), F64(x), F64(y))
}

fn is_sky(color: TestColor) -> Bool { color.b > 180 and color.b > color.g > color.r }

fn is_water(color: TestColor) -> Bool { color.g > color.r + 15 and color.r + 15 < color.b < 180 }

test "a browser with no GPU is told what's missing" {
  expect open_tab("/").is_visible("This page needs a browser that has WebGPU.")
}

test "there's a sky above the river, even after the GPU has been lost" {
  set_time_limit(5m)
  tab = open_town()
  draw(tab)
  expect is_sky(pixel(tab, 780, 30)) and is_water(pixel(tab, 780, 340))

  tab.lose_gpu(missing_for: 1s)
  wait(3s)
  draw(tab)
  expect is_sky(pixel(tab, 780, 30)) and is_water(pixel(tab, 780, 340))
}

fn is_red(color: TestColor) -> Bool {
  color.r > 150 and color.r > color.g + 60 and color.r > color.b + 60
}

test "the town starts on the bank, in quarters of one color" {
  set_time_limit(5m)
  tab = open_town()
  draw(tab)
  expect List.filled_by(20, k => pixel(tab, 390 + k, 260)).count(is_red) > 6
}

test "the river can be set by a drag, the slider or the keys, and handed back to the seasons" {
  set_time_limit(5m)
  tab = open_town()
  expect tab.attribute("Let the seasons run", "aria-pressed") == "true"
  tab.point_at(css("canvas"), 400.0, 300.0)
  tab.pointer_down()
  tab.point_at(css("canvas"), 400.0, 200.0)
  tab.pointer_up()
  wait(500ms)
  expect tab.value("River") == "105"
  expect tab.attribute("Let the seasons run", "aria-pressed") == "false"

  tab.press("down")
  wait(500ms)
  expect tab.value("River") == "85"

  tab.type("River", "30")
  tab.press_in("Pause", "up")
  wait(500ms)
  expect tab.value("River") == "50"

  tab.click("Let the seasons run")
  wait(500ms)
  expect tab.attribute("Let the seasons run", "aria-pressed") == "true"
}

test "the page counts the timber, and names a house that's tapped" {
  set_time_limit(5m)
  tab = open_town()
  expect tab.is_visible("Ten thousand houses, each on its doorstep.")
  expect tab.texts(css(".figures span"))
    == ["Year 1 · Dry season", "River 0 m", "Legs 0", "0 poles up", "0 carried", "50,000 spare"]

  tab.point_at(css("canvas"), 400.0, 260.0)
  tab.click(css("canvas"))
  wait(500ms)
  expect tab.has_text(css(".caption"), "is at its doorstep.")
  tab.click("See the town")
  wait(500ms)
  expect tab.count(css(".caption")) == 0
}
