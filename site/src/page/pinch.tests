// Two fingers or more, on the picture and on the panels.
import test_tabs { BrowserTab, becomes_true, css, wait }
import ./visitor {
  are_seasons_running, find, heading, keep, keeping, loach_heading, open_town, promise,
}

with test_tabs

test "the last finger of a pinch doesn't take hold of the river" {
  set_time_limit(5m)
  tab = open_town()
  tab.finger_down(css("canvas"), 380.0, 300.0)
  tab.finger_down(css("canvas"), 420.0, 300.0, finger: 2)
  tab.finger_move(css("canvas"), 360.0, 300.0)
  tab.finger_up(finger: 2)
  tab.finger_move(css("canvas"), 360.0, 298.0)
  tab.finger_up()
  expect are_seasons_running(tab)
}

test "a pinch never sets the river, however it ends, and the next drag does" {
  set_time_limit(5m)
  (tab, canvas) = (open_town(), css("canvas"))
  tab.click("Pause")
  for fingers in [2, 3] {
    for last in 1..=fingers {
      for slip in [-40.0, 3.0] {
        for finger in 1..=fingers {
          tab.finger_down(canvas, 100.0 * F64(finger), 300.0, finger: finger)
        }

        for finger in 1..=fingers {
          if finger != last { tab.finger_up(finger: finger) }
        }

        tab.finger_move(canvas, 100.0 * F64(last), 300.0 + slip, finger: last)
        tab.finger_up(finger: last)
        expect are_seasons_running(tab)
      }
    }
  }

  tab.finger_down(canvas, 100.0, 300.0)
  tab.finger_move(canvas, 100.0, 260.0)
  expect not are_seasons_running(tab)
}

test "a lopsided pinch keeps the following, and a slide of one finger or two ends it" {
  set_time_limit(5m)
  (tab, canvas) = (open_town(), css("canvas"))
  find(tab, "5256")
  tab.finger_down(canvas, 100.0, 250.0)
  tab.finger_down(canvas, 160.0, 250.0, finger: 2)
  tab.finger_move(canvas, 360.0, 230.0, finger: 2)
  tab.finger_up(finger: 2)
  tab.finger_move(canvas, 108.0, 250.0)
  tab.finger_up()
  wait(500ms)
  expect heading(tab) == loach_heading

  for fingers in [1, 2] {
    find(tab, "5256")
    expect heading(tab) == loach_heading
    for finger in 1..=fingers {
      tab.finger_down(canvas, 100.0 * F64(finger), 250.0, finger: finger)
    }

    for finger in reverse 1..=fingers {
      tab.finger_move(canvas, 100.0 * F64(finger) + 80.0, 250.0, finger: finger)
    }

    for finger in 1..=fingers { tab.finger_up(finger: finger) }
    wait(500ms)
    expect heading(tab) == []
  }
}

// ## With a finger on a panel

// One finger goes on the middle of a panel's part, and slides by `by`. The other goes on the
// picture, and slides 100 pixels down.
fn pinch_across(tab: BrowserTab, part: Str, by: (F64, F64), is_panel_first: Bool) {
  (box, canvas) = (tab.bounding_box(part), css("canvas"))
  (x, y) = (box.width / 2.0, box.height / 2.0)
  if is_panel_first { tab.finger_down(part, x, y) }
  tab.finger_down(canvas, 195.0, 620.0, finger: 2)
  if not is_panel_first { tab.finger_down(part, x, y) }
  tab.finger_move(part, x + by.0, y + by.1)
  tab.finger_move(canvas, 195.0, 720.0, finger: 2)
  for finger in [1, 2] { tab.finger_up(finger: finger) }
  wait(500ms)
}

test "a pinch with one finger on the diary leaves high water alone, and one finger then drags it" {
  set_time_limit(30m)
  tab = open_town(390, 844, has_touch_screen: true)
  expect becomes_true(180s, () => tab.is_visible("Year 1 · High water"))
  wait(10s)
  find(tab, "5256")
  for is_diary_first in [true, false] {
    pinch_across(tab, css(".diary li"), (0.0, -50.0), is_diary_first)
    expect tab.texts(css(".figures span"))[..2] == ["Year 1 · High water", "River 260 m"]
    expect heading(tab) == loach_heading
  }

  tab.tap(keep)
  expect keeping(tab) == (true, promise)

  tab.click("See the town")
  tab.finger_down(css("canvas"), 195.0, 620.0)
  tab.finger_move(css("canvas"), 195.0, 720.0)
  tab.finger_up()
  expect not are_seasons_running(tab)
}

test "whichever panel a pinch has a finger on, it leaves the river and the following alone" {
  set_time_limit(10m)
  tab = open_town(390, 844, has_touch_screen: true)
  tab.click("Pause")
  find(tab, "5256")

  // A finger goes through the other panels to the picture.
  for part in [
    css(".finder"), css(".diary summary"), keep, css(".diary > p"), css(".toolbar"), "River",
    "Let the seasons run", "See the town",
  ] {
    for is_panel_first in [true, false] {
      for by in [(0.0, -50.0), (-30.0, 0.0)] {
        pinch_across(tab, part, by, is_panel_first)
        expect are_seasons_running(tab)
          and tab.value("River") == "0"
          and heading(tab) == loach_heading
      }
    }
  }

  // Nor is it a tap on the picture if neither finger moves, or a slide if both are on panels.
  for (first, second) in [
    (css(".diary > p"), css("canvas")), (css("canvas"), css(".diary > p")),
    ("River", css(".diary > p")), (css(".diary > p"), "River"),
  ] {
    tab.finger_down(first, 30.0, 8.0)
    wait(500ms)
    tab.finger_down(second, 30.0, 8.0, finger: 2)
    for finger in [1, 2] { tab.finger_up(finger: finger) }
    expect are_seasons_running(tab) and tab.value("River") == "0" and heading(tab) == loach_heading
  }

  // The first finger may be well on its way before the second lands.
  tab.finger_down(css(".diary > p"), 30.0, 8.0)
  tab.finger_move(css(".diary > p"), 30.0, -42.0)
  tab.finger_down(css("canvas"), 195.0, 620.0, finger: 2)
  tab.finger_move(css("canvas"), 195.0, 720.0, finger: 2)
  for finger in [1, 2] { tab.finger_up(finger: finger) }
  expect are_seasons_running(tab) and heading(tab) == loach_heading
}
