// Setting the river, above all with the slider.
import random
import test_tabs { BrowserTab, becomes_true, css, wait }
import ./visitor { are_seasons_running, gauge, open_town, settled }

with test_tabs

test "the river can be set by a drag, the slider or the keys, and handed back to the seasons" {
  set_time_limit(5m)
  tab = open_town()
  expect tab.attribute("Let the seasons run", "aria-pressed") == "true"
  tab.point_at(css("canvas"), 400.0, 300.0)
  tab.pointer_down()
  tab.point_at(css("canvas"), 400.0, 200.0)
  tab.pointer_up()
  wait(500ms)
  expect tab.value("River") == "105"
  expect tab.attribute("Let the seasons run", "aria-pressed") == "false"

  tab.press("down")
  wait(500ms)
  expect tab.value("River") == "85"

  tab.type("River", "30")
  tab.press_in("Pause", "up")
  wait(500ms)
  expect tab.value("River") == "50"

  tab.click("Let the seasons run")
  wait(500ms)
  expect tab.attribute("Let the seasons run", "aria-pressed") == "true"
}

// ## The slider

test "the slider stays wherever it's put, at every moment and any frame rate" {
  set_time_limit(5m)
  tab = open_town()
  for frames_a_second in [4, 25, 60] {
    tab.set_frame_rate(frames_a_second)
    for meters in ["260", "0", "77"] {
      tab.type("River", meters)
      for _ in 0..30 {
        expect tab.value("River") == meters
        wait(10ms)
      }
    }
  }
}

test "an arrow key that's held on the slider moves it a meter each time that it repeats" {
  set_time_limit(5m)
  tab = open_town()
  tab.set_frame_rate(60)
  for _ in 0..20 {
    tab.press_in("River", "right")
    wait(33ms)
  }

  wait(500ms)
  expect tab.value("River") == "20"
}

// Presses a key on the slider, and hands the river back. It has to go on in `season`, and its gauge
// mustn't go against `way`, which is 1 for up and -1 for down.
fn press_and_hand_back(tab: BrowserTab, key: Str, season: Str, way: Int) {
  var level = gauge(tab)
  tab.press_in("River", key)
  for frame in 0..30 {
    if frame == 15 { tab.click("Let the seasons run") }
    wait(17ms)
    was = replace(edit level, gauge(tab))
    expect (level - was) * way >= 0
  }

  expect tab.is_visible("Year 1 · {season}")
}

test "an arrow key on the slider turns back neither the rains nor the ebb" {
  set_time_limit(30m)
  tab = open_town()
  for (from, key, season, way) in [(65, "right", "The rains", 1), (240, "left", "The ebb", -1)] {
    tab.set_frame_rate(4)
    expect becomes_true(300s, () => {
      tab.is_visible("Year 1 · {season}") and (gauge(tab) - from) * way >= 0
    })

    tab.set_frame_rate(60)
    for moment in 0..20 {
      wait(400ms + 17ms * moment)
      press_and_hand_back(tab, key, season, way)
    }

    tab.set_frame_rate(4)
    if way > 0 {
      expect becomes_true(120s, () => tab.is_visible("River 260 m"))
    }
  }
}

test "however fast the river is going, it goes on the way that any of the slider's keys pulled it" {
  set_time_limit(15m)
  tab = open_town()
  tab.click("Hurry")
  expect becomes_true(60s, () => gauge(tab) >= 30)
  tab.set_frame_rate(25)
  var rng = random.new(1)
  for _ in 0..40 {
    wait(250ms + 10ms * rng.below(20))
    key = ["right", "up", "right", "up", "left", "down"][rng.below(6)]
    tab.press_in("River", key)
    tab.click("Let the seasons run")
    wait(80ms)
    expect tab.is_visible(
      if key is "right" | "up" { "Year 1 · The rains" } else { "Year 1 · The ebb" }
    )
  }
}

test "one finger sets the slider with a tap, or as it slides" {
  set_time_limit(5m)
  tab = open_town(390, 844, has_touch_screen: true)
  tab.tap("River")
  expect not are_seasons_running(tab) and tab.value("River") == "130"

  tab.click("Let the seasons run")
  expect are_seasons_running(tab)
  tab.finger_down("River", 20.0, 8.0)
  tab.finger_move("River", 200.0, 8.0)
  expect not are_seasons_running(tab) and tab.value("River") == "260"
}

test "End on the slider sends the river to 260 m, and Home calls the flood off" {
  set_time_limit(10m)
  tab = open_town()
  tab.press_in("River", "end")
  wait(2s)
  expect tab.value("River") == "260"
  expect tab.texts(css(".caption"))
    == ["The river is rising to 260 m, but only as fast as the lowest house can climb."]

  tab.press_in("River", "home")
  wait(1s)
  expect tab.value("River") == "0" and gauge(tab) == 0 and tab.texts(css(".caption")) == []
  wait(20s)
  expect tab.is_visible(settled) and tab.is_visible("50,000 spare")
}
