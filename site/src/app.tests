import random
import shading { vec2 }
import test_tabs {
  BoundingBox, BrowserTab, TestColor, becomes_true, css, open_blank_tab, open_tab, wait,
}
import ./area { Area }
import ./life/valley { Valley }
import ./picture/paint { in_meters }
import ./running { hold_for, loach, pause_for }
import ./world { World }

with test_tabs

// At first a pixel of this window is a meter, and low water is 305 pixels down.
fn open_town() -> BrowserTab {
  tab = open_blank_tab()
  tab.add_gpu()
  tab.resize(800, 400)
  tab.set_frame_rate(4)
  tab.set_gpu_drawing(false)
  tab.visit("/")
  wait(250ms)
  tab
}

// Drawing in software is slow, so it's only turned on for a picture.
fn draw(tab: BrowserTab) {
  tab.set_gpu_drawing(true)
  wait(500ms)
  tab.set_gpu_drawing(false)
}

fn pixel(tab: BrowserTab, x: Int, y: Int) -> TestColor {
  tab.color_at(css("canvas"), F64(x), F64(y))
}

// How many of the pixels in a rectangle look a certain way.
fn count(
  tab: BrowserTab,
  left: Int,
  top: Int,
  width: Size,
  height: Size,
  looks: fn(TestColor) -> Bool,
) -> Int {
  List.filled_by(width * height, k => pixel(tab, left + k % width, top + k / width)).count(looks)
}

fn is_sky(color: TestColor) -> Bool { color.b > 180 and color.b > color.g > color.r }

fn is_water(color: TestColor) -> Bool { color.g > color.r + 15 and color.r + 15 < color.b < 180 }

fn is_red(color: TestColor) -> Bool { color.r > max(max(color.g, color.b) + 60, 150) }

fn is_blue(color: TestColor) -> Bool { color.b > color.r + 60 and color.b > color.g + 25 }

fn is_warm(color: TestColor) -> Bool { color.r > color.g and color.r > color.b + 30 }

fn is_pale(color: TestColor) -> Bool { color.r > 185 and color.g > 150 }

fn is_white(color: TestColor) -> Bool { color.r > 185 and min(color.g, color.b) >= color.r }

fn is_dark(color: TestColor) -> Bool { color.r + color.g + color.b < 200 }

test "a browser with no GPU is told what's missing" {
  expect open_tab("/").is_visible("This page needs a browser that has WebGPU.")
}

test "there's a sky above the river, even after the GPU was lost in a hidden tab" {
  set_time_limit(15m)
  tab = open_town()
  draw(tab)
  expect is_sky(pixel(tab, 780, 30)) and is_water(pixel(tab, 780, 340))

  tab.hide()
  tab.lose_gpu(missing_for: 1s)
  wait(3s)
  tab.show()
  draw(tab)
  expect is_sky(pixel(tab, 780, 30)) and is_water(pixel(tab, 780, 340))
}

test "the river can be set by a drag, the slider or the keys, and handed back to the seasons" {
  set_time_limit(5m)
  tab = open_town()
  expect tab.attribute("Let the seasons run", "aria-pressed") == "true"
  tab.point_at(css("canvas"), 400.0, 300.0)
  tab.pointer_down()
  tab.point_at(css("canvas"), 400.0, 200.0)
  tab.pointer_up()
  wait(500ms)
  expect tab.value("River") == "105"
  expect tab.attribute("Let the seasons run", "aria-pressed") == "false"

  tab.press("down")
  wait(500ms)
  expect tab.value("River") == "85"

  tab.type("River", "30")
  tab.press_in("Pause", "up")
  wait(500ms)
  expect tab.value("River") == "50"

  tab.click("Let the seasons run")
  wait(500ms)
  expect tab.attribute("Let the seasons run", "aria-pressed") == "true"
}

test "an arrow key that's held on the slider moves it a meter each time that it repeats" {
  set_time_limit(5m)
  tab = open_town()
  tab.set_frame_rate(60)
  for _ in 0..20 {
    tab.press_in("River", "right")
    wait(33ms)
  }

  wait(500ms)
  expect tab.value("River") == "20"
}

test "the slider stays wherever it's put, at every moment and any frame rate" {
  set_time_limit(5m)
  tab = open_town()
  for frames_a_second in [4, 25, 60] {
    tab.set_frame_rate(frames_a_second)
    for meters in ["260", "0", "77"] {
      tab.type("River", meters)
      for _ in 0..30 {
        expect tab.value("River") == meters
        wait(10ms)
      }
    }
  }
}

fn are_seasons_running(tab: BrowserTab) -> Bool {
  wait(500ms)
  tab.attribute("Let the seasons run", "aria-pressed") == "true"
}

fn gauge(tab: BrowserTab) -> Int {
  words = tab.texts(css(".figures span"))[1].words().list()
  words[1].to_int() else panic("the gauge has a number")
}

// Presses a key on the slider, and hands the river back. It has to go on in `season`, and its gauge
// mustn't go against `way`, which is 1 for up and -1 for down.
fn press_and_hand_back(tab: BrowserTab, key: Str, season: Str, way: Int) {
  var level = gauge(tab)
  tab.press_in("River", key)
  for frame in 0..30 {
    if frame == 15 { tab.click("Let the seasons run") }
    wait(17ms)
    was = replace(edit level, gauge(tab))
    expect (level - was) * way >= 0
  }

  expect tab.is_visible("Year 1 · {season}")
}

test "an arrow key on the slider turns back neither the rains nor the ebb" {
  set_time_limit(30m)
  tab = open_town()
  for (from, key, season, way) in [(65, "right", "The rains", 1), (240, "left", "The ebb", -1)] {
    tab.set_frame_rate(4)
    expect becomes_true(300s, () => {
      tab.is_visible("Year 1 · {season}") and (gauge(tab) - from) * way >= 0
    })

    tab.set_frame_rate(60)
    for moment in 0..20 {
      wait(400ms + 17ms * moment)
      press_and_hand_back(tab, key, season, way)
    }

    tab.set_frame_rate(4)
    if way > 0 {
      expect becomes_true(120s, () => tab.is_visible("River 260 m"))
    }
  }
}

test "however fast the river is going, it goes on the way that any of the slider's keys pulled it" {
  set_time_limit(15m)
  tab = open_town()
  tab.click("Hurry")
  expect becomes_true(60s, () => gauge(tab) >= 30)
  tab.set_frame_rate(25)
  var rng = random.new(1)
  for _ in 0..40 {
    wait(250ms + 10ms * rng.below(20))
    key = ["right", "up", "right", "up", "left", "down"][rng.below(6)]
    tab.press_in("River", key)
    tab.click("Let the seasons run")
    wait(80ms)
    expect tab.is_visible(
      if key is "right" | "up" { "Year 1 · The rains" } else { "Year 1 · The ebb" }
    )
  }
}

test "the last finger of a pinch doesn't take hold of the river" {
  set_time_limit(5m)
  tab = open_town()
  tab.finger_down(css("canvas"), 380.0, 300.0)
  tab.finger_down(css("canvas"), 420.0, 300.0, finger: 2)
  tab.finger_move(css("canvas"), 360.0, 300.0)
  tab.finger_up(finger: 2)
  tab.finger_move(css("canvas"), 360.0, 298.0)
  tab.finger_up()
  expect are_seasons_running(tab)
}

test "a pinch never sets the river, however it ends, and the next drag does" {
  set_time_limit(5m)
  (tab, canvas) = (open_town(), css("canvas"))
  tab.click("Pause")
  for fingers in [2, 3] {
    for last in 1..=fingers {
      for slip in [-40.0, 3.0] {
        for finger in 1..=fingers {
          tab.finger_down(canvas, 100.0 * F64(finger), 300.0, finger: finger)
        }

        for finger in 1..=fingers {
          if finger != last { tab.finger_up(finger: finger) }
        }

        tab.finger_move(canvas, 100.0 * F64(last), 300.0 + slip, finger: last)
        tab.finger_up(finger: last)
        expect are_seasons_running(tab)
      }
    }
  }

  tab.finger_down(canvas, 100.0, 300.0)
  tab.finger_move(canvas, 100.0, 260.0)
  expect not are_seasons_running(tab)
}

test "the page counts the timber, and names a house that's tapped" {
  set_time_limit(5m)
  tab = open_town()
  expect tab.is_visible("Ten thousand houses, each on its doorstep.")
  expect tab.texts(css(".figures span"))
    == ["Year 1 · Dry season", "River 0 m", "Legs 0", "0 poles up", "0 carried", "50,000 spare"]

  tab.point_at(css("canvas"), 400.0, 260.0)
  tab.pointer_down()
  tab.pointer_up()
  wait(500ms)
  expect tab.has_text(css(".caption"), "is at its doorstep.")
  tab.click("See the town")
  wait(500ms)
  expect tab.count(css(".caption")) == 0
}

test "a right-click follows no house, where a click with the main button does" {
  set_time_limit(5m)
  tab = open_town()
  tab.right_click(css("canvas"))
  wait(500ms)
  expect tab.texts(css(".caption")) == []
  tab.click(css("canvas"))
  wait(500ms)
  expect tab.texts(css(".caption")) == ["Loach House, no. 5,256, is at its doorstep."]
}

// The page starts afresh, paused and close up, and then gets these keys.
fn reload_and_press(tab: BrowserTab, keys: Str) {
  tab.reload()
  for key in ["p", "i", "i", "i"] { tab.press(key) }
  wait(500ms)
  for key in keys.words() {
    tab.press(key)
    wait(250ms)
  }
}

test "the keys can look up and down, and choose the house that's in the middle" {
  set_time_limit(5m)
  tab = open_town()
  var captions = List<Text>()
  for keys in ["m", "shift+down m", "shift+down shift+up m"] {
    reload_and_press(tab, keys)
    captions.extend(tab.texts(css(".caption")))
  }

  expect captions.size == 3 and captions[0] != captions[1] and captions[0] == captions[2]
}

test "in every direction, the keys reach the same house as a tap" {
  set_time_limit(5m)
  tab = open_town()
  for (key, x, y) in [
    ("left", 320.0, 200.0), ("right", 480.0, 200.0), ("shift+up", 400.0, 160.0),
    ("shift+down", 400.0, 240.0),
  ] {
    reload_and_press(tab, "")
    tab.point_at(css("canvas"), x, y)
    tab.pointer_down()
    tab.pointer_up()
    wait(250ms)
    tapped = tab.texts(css(".caption"))

    reload_and_press(tab, "{key} m")
    expect tapped.size == 1 and tab.texts(css(".caption")) == tapped
  }
}

test "the first screen has quarters of houses, rafts, canoes, fish, birds and kites" {
  set_time_limit(5m)
  tab = open_town()
  draw(tab)
  expect count(tab, 390, 260, 20, 2, is_red) > 9                                     // houses
  expect count(tab, 200, 200, 20, 2, is_blue) > 9                                    // houses
  expect count(tab, 86, 303, 12, 2, color => is_warm(color) and color.b < 110) > 10  // a raft
  expect count(tab, 470, 309, 40, 4, color => color.r > color.g) > 10                // canoes
  expect count(tab, 648, 350, 12, 10, is_warm) > 15                                  // fish
  expect count(tab, 398, 88, 20, 10, color => color.b < 170) > 4                     // birds
  expect count(tab, 67, 160, 7, 7, is_pale) > 3                                      // a kite
}

test "as the river rises, porters take poles up the stilts, and a followed house gets a ring" {
  set_time_limit(20m)
  tab = open_town()
  tab.type("River", "260")
  wait(4500ms)
  draw(tab)
  expect tab.is_visible("People lash on poles, and the houses shin upward.")
  expect count(tab, 380, 266, 60, 2, color => is_warm(color) and color.r < 130) > 20  // stilts
  expect count(tab, 380, 266, 60, 2, is_pale) > 1  // porters
  expect count(tab, 740, 44, 40, 1, is_white) > 15  // the dashed line

  wait(4s)
  expect tab.is_visible("The spare timber has run out, so neighbors lean together.")
  spare = tab.texts(css("span.spare"))[0].replace(",", "").cut(' ').0.to_int()
  expect spare is some(poles) and poles <= 5000
  tab.click("Pause")
  tab.point_at(css("canvas"), 400.0, 220.0)
  tab.click(css("canvas"))
  wait(5s)
  draw(tab)
  expect count(tab, 402, 189, 10, 1, is_white) > 0  // the ring, which is kept clear of the diary
}

test "a great flood leaves four trees over the old doorsteps, and their windows light up" {
  set_time_limit(40m)
  tab = open_town()
  tab.type("River", "260")
  wait(134s)
  draw(tab)
  expect tab.is_visible("River 260 m") and tab.is_visible("Legs 4")
  expect tab.is_visible("The town stands as a grove.")
  expect is_water(pixel(tab, 240, 275))
  for trunk in [157, 319, 465, 627] { expect count(tab, trunk, 235, 9, 1, is_warm) > 6 }
  expect count(tab, 320, 300, 10, 1, color => color.r > color.b - 25) > 6  // a trunk underwater
  expect count(tab, 400, 150, 20, 3, is_red) > 9                           // houses
  expect count(tab, 515, 335, 30, 3, color => color.r > 55) > 20           // doorsteps

  wait(40s)
  draw(tab)
  expect is_dark(pixel(tab, 20, 120))
  expect count(tab, 400, 150, 20, 5, color => color.r > 200) > 5  // windows
}

// ## Following a household

fn heading(tab: BrowserTab) -> List<Text> { tab.texts(css(".diary summary")) }

test "a diary is empty at first, can be folded away, and goes when the following ends" {
  set_time_limit(5m)
  tab = open_town()
  tab.click(css("canvas"))
  wait(500ms)
  empty = "Its diary is empty. No flood has stirred it from its doorstep yet."
  expect heading(tab) == ["Diary of Loach House, no. 5,256"] and tab.is_visible(empty)

  tab.press_in(css(".diary summary"), "enter")
  wait(500ms)
  expect not tab.is_visible(empty)
  tab.click(css(".diary summary"))
  expect tab.is_visible(empty)

  tab.click("See the town")
  wait(500ms)
  expect heading(tab) == []
}

fn find(tab: BrowserTab, text: Str) {
  tab.type("House number", text)
  tab.press("enter")
  wait(500ms)
}

const loach_heading: List<Text> = ["Diary of Loach House, no. 5,256"]

test "a house is found by its number, and anything else gets a message and changes nothing" {
  set_time_limit(5m)
  tab = open_town()
  message = "Try a number from 1 to 10,000."
  for text in ["5256", "5,256"] {
    tab.click("See the town")
    wait(500ms)
    expect heading(tab) == []
    find(tab, text)
    expect heading(tab) == loach_heading
  }

  for text in ["0", "10001", "52.5", "heron"] {
    find(tab, "5256")
    expect not tab.is_visible(message)
    find(tab, text)
    expect tab.is_visible(message) and heading(tab) == loach_heading
  }

  expect tab.attribute("Hurry", "aria-pressed") == "false"
  tab.type("House number", "10000")
  tab.click("Find")
  wait(500ms)
  expect heading(tab) == ["Diary of Heron House, no. 10,000"] and not tab.is_visible(message)
}

// A row of pixels across the followed house and its neighbors.
fn middle_row(tab: BrowserTab) -> List<TestColor> {
  draw(tab)
  List.filled_by(40, k => pixel(tab, 200 + 10 * k, 200))
}

test "no key is a shortcut in the number's field" {
  set_time_limit(40m)
  tab = open_town()
  tab.click("Pause")
  find(tab, "5256")
  wait(15s)
  before = middle_row(tab)
  for key in "h e r o n i i p s f m escape up left shift+up".words() {
    tab.press_in("House number", key)
  }

  expect middle_row(tab) == before and heading(tab) == loach_heading
  expect ["Pause", "Hurry", "Let the seasons run"].map(
    tool => tab.attribute(tool, "aria-pressed") else ""
  ) == ["true", "false", "true"]
}

test "a lopsided pinch keeps the following, and a slide of one finger or two ends it" {
  set_time_limit(5m)
  (tab, canvas) = (open_town(), css("canvas"))
  find(tab, "5256")
  tab.finger_down(canvas, 100.0, 250.0)
  tab.finger_down(canvas, 160.0, 250.0, finger: 2)
  tab.finger_move(canvas, 360.0, 230.0, finger: 2)
  tab.finger_up(finger: 2)
  tab.finger_move(canvas, 108.0, 250.0)
  tab.finger_up()
  wait(500ms)
  expect heading(tab) == loach_heading

  for fingers in [1, 2] {
    find(tab, "5256")
    expect heading(tab) == loach_heading
    for finger in 1..=fingers {
      tab.finger_down(canvas, 100.0 * F64(finger), 250.0, finger: finger)
    }

    for finger in reverse 1..=fingers {
      tab.finger_move(canvas, 100.0 * F64(finger) + 80.0, 250.0, finger: finger)
    }

    for finger in 1..=fingers { tab.finger_up(finger: finger) }
    wait(500ms)
    expect heading(tab) == []
  }
}

fn is_gold(color: TestColor) -> Bool { color.r > 190 and color.g > 165 and color.b < 90 }

test "a followed house's old doorstep is marked under water, and the town is faded, until it's left" {
  set_time_limit(40m)
  tab = open_town()
  tab.type("River", "20")
  wait(10s)
  tab.click("Pause")
  find(tab, "1")
  wait(4s)
  draw(tab)
  expect tab.texts(css(".diary li"))
    == ["The flood of year 1 has reached 20 m so far. The house has stood on its own legs."]
  expect is_water(pixel(tab, 370, 260)) and count(tab, 391, 180, 1, 100, is_gold) > 3  // the mark
  expect count(tab, 383, 128, 16, 1, is_red) > 5                                       // the house
  expect count(tab, 430, 60, 1, 100, is_red) == 0                                      // the town

  tab.press_in("Pause", "shift+down")
  draw(tab)
  expect count(tab, 391, 180, 1, 100, is_gold) == 0 and count(tab, 430, 60, 1, 100, is_red) > 5
}

// Checks the picture of two houses on one leg. `houses` is where their floors meet, `foot` is where
// the leg stands, and a meter is `scale` pixels.
fn check_pair(tab: BrowserTab, houses: (Int, Int), foot: (Int, Int), scale: Int) {
  wait(4s)
  draw(tab)
  (x, y) = houses
  for left in [x - 3 * scale, x] {
    expect count(tab, left, y - scale / 2, 3 * scale, 1, is_red) > scale
  }

  expect count(tab, foot.0 - scale, foot.1 - 2 * scale, 2 * scale, 1, is_warm) > 0
  expect count(tab, x - 16 * scale, y, 8 * scale, 1, is_red) == 0

  pair = BoundingBox {
    x: F64(x - 5 * scale),
    y: F64(y - 6 * scale),
    width: F64(10 * scale),
    height: F64(foot.1 - y + 7 * scale),
  }

  expect tab.bounding_boxes(css(".panel")).all(panel => not panel.overlaps(pair))
}

test "Loach House's first tie can be seen on a desk or a phone, and leads to its partner" {
  set_time_limit(30m)
  tab = open_town()
  tab.resize(1280, 720)
  wait(40s)
  find(tab, "5256")
  expect becomes_true(120s, () => tab.has_text(css(".caption"), "shares its legs with a neighbor."))
  tab.click("Pause")
  wait(500ms)
  expect tab.texts(css(".diary li")) == [
    "The flood of year 1 has reached 60 m so far. The house's first partner was Egret House, no. 5,255, and its largest party so far is 2 houses.",
  ]

  check_pair(tab, (634, 313), (629, 406), 8)
  tab.resize(390, 844)
  check_pair(tab, (188, 497), (183, 608), 9)
  expect tab.bounding_boxes(css(".panel"))
    .all(panel => 0.0 <= panel.x and panel.x + panel.width <= 390.0)

  tab.finger_down(css("canvas"), 166.0, 483.0)
  tab.finger_up()
  wait(500ms)
  expect heading(tab) == ["Diary of Egret House, no. 5,255"]
  tab.press_in("Loach House, no. 5,256", "enter")
  wait(500ms)
  expect heading(tab) == loach_heading
}

fn run_six_low_floods(tab: BrowserTab) {
  for meters in 3..=8 {
    tab.type("River", "{meters}")
    expect becomes_true(30s, () => tab.is_visible("River {meters} m"))
    wait(2s)
    tab.type("River", "0")
    expect becomes_true(60s, () => tab.is_visible("Ten thousand houses, each on its doorstep."))
  }
}

test "a diary shows its last five floods, newest first, and is scrolled without moving the river" {
  set_time_limit(20m)
  tab = open_town()
  run_six_low_floods(tab)
  find(tab, "1")
  rest = "The house stood on its own legs. It came back to the same doorstep."
  expect tab.texts(css(".diary li"))
    == [8, 7, 6, 5, 4].map(meters => "The flood of year 1 reached {meters} m. {rest}")
  tab.press_in(css(".diary ol"), "up")
  wait(500ms)
  expect tab.value("River") == "0"

  for (width, height) in [(1280, 720), (390, 844), (844, 390)] {
    tab.resize(width, height)
    find(tab, "0")
    diary = tab.bounding_box(css(".diary"))
    expect tab.bounding_boxes(css(".caption, .toolbar")).all(panel => not panel.overlaps(diary))
  }
}

// ## Keeping a doorstep

const keep = "Keep its doorstep"
const promise = "The house will come back to its doorstep."

// Whether the switch is on, and the sentence beside it.
fn keeping(tab: BrowserTab) -> (Bool, Text) {
  wait(250ms)
  (tab.is_checked(keep), tab.texts(css("#promise")).join(""))
}

test "each house has its own switch, which a click or a tap turns while paused, and which stays" {
  set_time_limit(5m)
  tab = open_town()
  tab.click("Pause")
  find(tab, "5256")
  expect keeping(tab) == (false, "") and tab.count(css(".diary li")) == 0
  tab.click(keep)
  expect keeping(tab) == (true, promise)

  find(tab, "5255")
  expect keeping(tab) == (false, "")
  tab.click("See the town")
  find(tab, "5256")
  expect keeping(tab) == (true, promise)
  tab.tap(keep)
  expect keeping(tab) == (false, "") and heading(tab) == loach_heading

  // The shortcuts still work from the switch.
  tab.press_in(keep, "p")
  expect tab.attribute("Pause", "aria-pressed") == "false"
}

test "the switch answers at once, however often it's turned between two frames" {
  set_time_limit(5m)
  tab = open_town()
  find(tab, "5256")
  for is_on in [true, false, true] {
    tab.click(keep)
    expect tab.is_checked(keep) == is_on
  }

  expect keeping(tab) == (true, promise)
}

test "in one flood, a house that's kept in time comes back, and another is told that it's too late" {
  set_time_limit(30m)
  tab = open_town()
  tab.type("River", "100")
  expect becomes_true(120s, () => tab.is_visible("River 100 m"))
  find(tab, "5256")
  tab.click(keep)
  expect keeping(tab) == (true, promise)

  find(tab, "1")
  tab.type("River", "0")
  wait(2s)
  tab.click("Pause")
  tab.click(keep)
  expect keeping(tab) == (true, "Too late for this flood. The wish holds from the next.")

  tab.click("Pause")
  tab.click("See the town")
  expect becomes_true(180s, () => tab.is_visible("Ten thousand houses, each on its doorstep."))
  for (number, ending) in [("1", "It moved"), ("5256", "It came back to the same doorstep.")] {
    find(tab, number)
    expect tab.has_text(css(".diary li"), ending) and keeping(tab) == (true, promise)
  }
}

fn is_inside(box: BoundingBox, outer: BoundingBox) -> Bool {
  outer.x <= box.x
    and box.x + box.width <= outer.x + outer.width
    and outer.y <= box.y
    and box.y + box.height <= outer.y + outer.height
}

test "above five entries the switch is seen whole, covers no house, and is turned by Tab and Space" {
  set_time_limit(30m)
  tab = open_town()
  run_six_low_floods(tab)
  tab.click("Pause")

  // The ring around the house is centered at `x` and `y`.
  for (width, height, x, y) in [(1280, 720, 640, 340), (390, 844, 195, 553)] {
    tab.resize(width, height)
    find(tab, "1")
    for _ in 0..3 { tab.press("tab") }
    expect tab.is_focused(keep) and tab.count(css(".diary li")) == 5
    tab.press("space")
    expect keeping(tab) == (true, promise) and heading(tab) == ["Diary of Heron House, no. 1"]

    diary = tab.bounding_box(css(".diary"))
    expect is_inside(diary, BoundingBox { x: 0.0, y: 0.0, width: F64(width), height: F64(height) })
    for part in tab.bounding_boxes(css(".keeping label, #promise")) {
      expect is_inside(part, diary) and not part.overlaps(tab.bounding_box(css(".diary ol")))
    }

    wait(4s)
    draw(tab)
    expect count(tab, x - 55, y, 16, 1, is_white) > 0 and count(tab, x + 39, y, 16, 1, is_white) > 0
    ring = BoundingBox { x: F64(x - 55), y: F64(y - 55), width: 110.0, height: 110.0 }
    expect tab.bounding_boxes(css(".panel")).all(panel => not panel.overlaps(ring))

    tab.press("space")
    expect keeping(tab) == (false, "")
  }
}

// ## On a phone

fn open_phone(width: Int, height: Int) -> BrowserTab {
  tab = open_blank_tab()
  tab.add_gpu()
  tab.add_touch_screen()
  tab.resize(width, height)
  tab.set_frame_rate(4)
  tab.set_gpu_drawing(false)
  tab.visit("/")
  wait(250ms)
  tab
}

// One finger goes on the middle of a panel's part, and slides by `by`. The other goes on the
// picture, and slides 100 pixels down.
fn pinch_across(tab: BrowserTab, part: Str, by: (F64, F64), is_panel_first: Bool) {
  (box, canvas) = (tab.bounding_box(part), css("canvas"))
  (x, y) = (box.width / 2.0, box.height / 2.0)
  if is_panel_first { tab.finger_down(part, x, y) }
  tab.finger_down(canvas, 195.0, 620.0, finger: 2)
  if not is_panel_first { tab.finger_down(part, x, y) }
  tab.finger_move(part, x + by.0, y + by.1)
  tab.finger_move(canvas, 195.0, 720.0, finger: 2)
  for finger in [1, 2] { tab.finger_up(finger: finger) }
  wait(500ms)
}

test "a pinch with one finger on the diary leaves high water alone, and one finger then drags it" {
  set_time_limit(30m)
  tab = open_phone(390, 844)
  expect becomes_true(180s, () => tab.is_visible("Year 1 · High water"))
  wait(10s)
  find(tab, "5256")
  for is_diary_first in [true, false] {
    pinch_across(tab, css(".diary li"), (0.0, -50.0), is_diary_first)
    expect tab.texts(css(".figures span"))[..2] == ["Year 1 · High water", "River 260 m"]
    expect heading(tab) == loach_heading
  }

  tab.tap(keep)
  expect keeping(tab) == (true, promise)

  tab.click("See the town")
  tab.finger_down(css("canvas"), 195.0, 620.0)
  tab.finger_move(css("canvas"), 195.0, 720.0)
  tab.finger_up()
  expect not are_seasons_running(tab)
}

test "whichever panel a pinch has a finger on, it leaves the river and the following alone" {
  set_time_limit(10m)
  tab = open_phone(390, 844)
  tab.click("Pause")
  find(tab, "5256")

  // A finger goes through the other panels to the picture.
  for part in [
    css(".finder"), css(".diary summary"), keep, css(".diary > p"), css(".toolbar"), "River",
    "Let the seasons run", "See the town",
  ] {
    for is_panel_first in [true, false] {
      for by in [(0.0, -50.0), (-30.0, 0.0)] {
        pinch_across(tab, part, by, is_panel_first)
        expect are_seasons_running(tab)
          and tab.value("River") == "0"
          and heading(tab) == loach_heading
      }
    }
  }

  // Nor is it a tap on the picture if neither finger moves, or a slide if both are on panels.
  for (first, second) in [
    (css(".diary > p"), css("canvas")), (css("canvas"), css(".diary > p")),
    ("River", css(".diary > p")), (css(".diary > p"), "River"),
  ] {
    tab.finger_down(first, 30.0, 8.0)
    wait(500ms)
    tab.finger_down(second, 30.0, 8.0, finger: 2)
    for finger in [1, 2] { tab.finger_up(finger: finger) }
    expect are_seasons_running(tab) and tab.value("River") == "0" and heading(tab) == loach_heading
  }

  // The first finger may be well on its way before the second lands.
  tab.finger_down(css(".diary > p"), 30.0, 8.0)
  tab.finger_move(css(".diary > p"), 30.0, -42.0)
  tab.finger_down(css("canvas"), 195.0, 620.0, finger: 2)
  tab.finger_move(css("canvas"), 195.0, 720.0, finger: 2)
  for finger in [1, 2] { tab.finger_up(finger: finger) }
  expect are_seasons_running(tab) and heading(tab) == loach_heading
}

test "one finger sets the slider with a tap, or as it slides" {
  set_time_limit(5m)
  tab = open_phone(390, 844)
  tab.tap("River")
  expect not are_seasons_running(tab) and tab.value("River") == "130"

  tab.click("Let the seasons run")
  expect are_seasons_running(tab)
  tab.finger_down("River", 20.0, 8.0)
  tab.finger_move("River", 200.0, 8.0)
  expect not are_seasons_running(tab) and tab.value("River") == "260"
}

const too_late = "Too late for this flood. The wish holds from the next."

// Pauses three seconds into the fall of a 100 m flood, and wishes for Loach House's doorstep.
fn wish_too_late(tab: BrowserTab) {
  tab.type("River", "100")
  wait(100s)
  tab.type("River", "0")
  wait(3s)
  tab.click("Pause")
  find(tab, "5256")
  tab.click(keep)
  expect keeping(tab) == (true, too_late)
}

// The same moment without the page, to tell where the camera will put the house.
fn world_too_late() -> World {
  var world = World(Valley(1))
  hold_for(edit world, 100, 100s)
  hold_for(edit world, 0, 3s)
  world.grant(:follow(loach))
  world
}

// The ring around Loach House, once the view has glided clear of the panels.
fn ring_among(panels: [BoundingBox], window: BoundingBox, edit world: World) -> BoundingBox {
  size = vec2(F32(window.width), F32(window.height))
  world.camera.aspect = size.x / size.y
  world.camera.keep_clear_of(panels.map(box => Area {
    low: vec2(F32(box.x), F32(box.y)) / size,
    high: vec2(F32(box.x + box.width), F32(box.y + box.height)) / size,
  }))

  pause_for(edit world, 4s)
  floor = in_meters(world.valley.joints[world.valley.plan.joint_of(loach)])
  at = world.camera.place_of(floor + vec2(0, 2.5)) * size
  radius = max(F64(5.5 * size.y / world.camera.height), 12.0)
  BoundingBox {
    x: F64(at.x) - radius,
    y: F64(at.y) - radius,
    width: 2.0 * radius,
    height: 2.0 * radius,
  }
}

// Checks a window of this size, and returns where the ring is in it.
fn check_layout(tab: BrowserTab, width: Int, height: Int, edit world: World) -> BoundingBox {
  tab.resize(width, height)
  wait(250ms)
  window = BoundingBox { x: 0.0, y: 0.0, width: F64(width), height: F64(height) }
  panels = tab.bounding_boxes(css(".panel"))
  ring = ring_among(panels, window, edit world)
  expect is_inside(ring, window)
  for k, panel in panels {
    expect is_inside(panel, window) and not panel.overlaps(ring)
    expect panels[..k].all(other => not other.overlaps(panel))
  }

  for name in ["figures", "finder", "diary", "toolbar"] {
    panel = tab.bounding_box(css(".{name}"))
    for part in tab.bounding_boxes(
      css(".{name} :is(span, input, button.icon, label, summary, ol, p)")
    ) {
      expect is_inside(part, panel)
    }
  }

  // At least two lines of the entry show at a time, and it scrolls from its top to its end.
  list = tab.bounding_box(css(".diary ol"))
  expect list.height >= 36.0 and tab.is_visible(too_late)
  expect tab.bounding_boxes(css(".keeping label, #promise")).all(part => not part.overlaps(list))
  tab.press_in(css(".diary ol"), "home")
  expect becomes_true(2s, () => tab.bounding_box(css(".diary li")).y > list.y - 1.0)
  tab.press("end")
  expect becomes_true(2s, () => {
    entry = tab.bounding_box(css(".diary li"))
    entry.y + entry.height < list.y + list.height + 1.0
  })

  ring
}

test "on a phone held either way, the panels keep off each other and the house, and can be read" {
  set_time_limit(30m)
  tab = open_phone(844, 390)
  wish_too_late(tab)
  var world = world_too_late()
  for (width, height) in [
    (844, 390), (667, 375), (640, 360), (667, 331), (568, 320), (375, 553), (390, 844),
  ] {
    _ = check_layout(tab, width, height, edit world)
  }
}

test "so they do in any window of at least 568 by 320 or 320 by 548, with a finger or a mouse" {
  set_time_limit(30m)
  tab = if each(true, false) { open_phone(844, 390) } else { open_town() }
  wish_too_late(tab)

  // The finder is at its largest with its message showing.
  find(tab, "0")
  var world = world_too_late(), rng = random.new(1)
  var sizes: List<(Int, Int)> = [
    (568, 320), (320, 548), (568, 548), (641, 548), (800, 400), (1280, 320),
  ]
  for _ in 0..20 {
    sizes.push((rng.between(568, 1000), rng.between(320, 600)))
    sizes.push((rng.between(320, 700), rng.between(548, 900)))
  }

  for (width, height) in sizes { _ = check_layout(tab, width, height, edit world) }
}
