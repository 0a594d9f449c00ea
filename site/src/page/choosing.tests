// Choosing a house to follow.
import test_tabs { BrowserTab, TestColor, css, wait }
import ./pixels { draw, pixel }
import ./visitor { find, heading, loach_heading, open_town }

with test_tabs

test "a right-click follows no house, where a click with the main button does" {
  set_time_limit(5m)
  tab = open_town()
  tab.right_click(css("canvas"))
  wait(500ms)
  expect tab.texts(css(".caption")) == []
  tab.click(css("canvas"))
  wait(500ms)
  expect tab.texts(css(".caption")) == ["Loach House, no. 5,256, is at its doorstep."]
}

// ## By the keys

// The page starts afresh, paused and close up, and then gets these keys.
fn reload_and_press(tab: BrowserTab, keys: Str) {
  tab.reload()
  for key in ["p", "i", "i", "i"] { tab.press(key) }
  wait(500ms)
  for key in keys.words() {
    tab.press(key)
    wait(250ms)
  }
}

test "the keys can look up and down, and choose the house that's in the middle" {
  set_time_limit(5m)
  tab = open_town()
  var captions = List<Text>()
  for keys in ["m", "shift+down m", "shift+down shift+up m"] {
    reload_and_press(tab, keys)
    captions.extend(tab.texts(css(".caption")))
  }

  expect captions.size == 3 and captions[0] != captions[1] and captions[0] == captions[2]
}

test "in every direction, the keys reach the same house as a tap" {
  set_time_limit(5m)
  tab = open_town()
  for (key, x, y) in [
    ("left", 320.0, 200.0), ("right", 480.0, 200.0), ("shift+up", 400.0, 160.0),
    ("shift+down", 400.0, 240.0),
  ] {
    reload_and_press(tab, "")
    tab.point_at(css("canvas"), x, y)
    tab.pointer_down()
    tab.pointer_up()
    wait(250ms)
    tapped = tab.texts(css(".caption"))

    reload_and_press(tab, "{key} m")
    expect tapped.size == 1 and tab.texts(css(".caption")) == tapped
  }
}

// ## By its number

test "a house is found by its number, and anything else gets a message and changes nothing" {
  set_time_limit(5m)
  tab = open_town()
  message = "Try a number from 1 to 10,000."
  for text in ["5256", "5,256"] {
    tab.click("See the town")
    wait(500ms)
    expect heading(tab) == []
    find(tab, text)
    expect heading(tab) == loach_heading
  }

  for text in ["0", "10001", "52.5", "heron"] {
    find(tab, "5256")
    expect not tab.is_visible(message)
    find(tab, text)
    expect tab.is_visible(message) and heading(tab) == loach_heading
  }

  expect tab.attribute("Hurry", "aria-pressed") == "false"
  tab.type("House number", "10000")
  tab.click("Find")
  wait(500ms)
  expect heading(tab) == ["Diary of Heron House, no. 10,000"] and not tab.is_visible(message)
}

// A row of pixels across the followed house and its neighbors.
fn middle_row(tab: BrowserTab) -> List<TestColor> {
  draw(tab)
  List.filled_by(40, k => pixel(tab, 200 + 10 * k, 200))
}

test "no key is a shortcut in the number's field" {
  set_time_limit(40m)
  tab = open_town()
  tab.click("Pause")
  find(tab, "5256")
  wait(15s)
  before = middle_row(tab)
  for key in "h e r o n i i p s f m escape up left shift+up".words() {
    tab.press_in("House number", key)
  }

  expect middle_row(tab) == before and heading(tab) == loach_heading
  expect ["Pause", "Hurry", "Let the seasons run"].map(
    tool => tab.attribute(tool, "aria-pressed") else ""
  ) == ["true", "false", "true"]
}
