// The diary's panel, and the switch in it.
import test_tabs { becomes_true, css, wait }
import ./visitor {
  find, heading, keep, keeping, loach_heading, open_town, promise, run_six_low_floods, settled,
  too_late,
}

with test_tabs

test "a diary is empty at first, can be folded away, and goes when the following ends" {
  set_time_limit(5m)
  tab = open_town()
  tab.click(css("canvas"))
  wait(500ms)
  empty = "Its diary is empty. No flood has stirred it from its doorstep yet."
  expect heading(tab) == ["Diary of Loach House, no. 5,256"] and tab.is_visible(empty)

  tab.press_in(css(".diary summary"), "enter")
  wait(500ms)
  expect not tab.is_visible(empty)
  tab.click(css(".diary summary"))
  expect tab.is_visible(empty)

  tab.click("See the town")
  wait(500ms)
  expect heading(tab) == []
}

test "a diary shows its last five floods, newest first, and is scrolled without moving the river" {
  set_time_limit(20m)
  tab = open_town()
  run_six_low_floods(tab)
  find(tab, "1")
  rest = "The house stood on its own legs. It came back to the same doorstep."
  expect tab.texts(css(".diary li"))
    == [8, 7, 6, 5, 4].map(meters => "The flood of year 1 reached {meters} m. {rest}")
  tab.press_in(css(".diary ol"), "up")
  wait(500ms)
  expect tab.value("River") == "0"

  for (width, height) in [(1280, 720), (390, 844), (844, 390)] {
    tab.resize(width, height)
    find(tab, "0")
    diary = tab.bounding_box(css(".diary"))
    expect tab.bounding_boxes(css(".caption, .toolbar")).all(panel => not panel.overlaps(diary))
  }
}

// ## Keeping a doorstep

test "each house has its own switch, which a click or a tap turns while paused, and which stays" {
  set_time_limit(5m)
  tab = open_town()
  tab.click("Pause")
  find(tab, "5256")
  expect keeping(tab) == (false, "") and tab.count(css(".diary li")) == 0
  tab.click(keep)
  expect keeping(tab) == (true, promise)

  find(tab, "5255")
  expect keeping(tab) == (false, "")
  tab.click("See the town")
  find(tab, "5256")
  expect keeping(tab) == (true, promise)
  tab.tap(keep)
  expect keeping(tab) == (false, "") and heading(tab) == loach_heading

  // The shortcuts still work from the switch.
  tab.press_in(keep, "p")
  expect tab.attribute("Pause", "aria-pressed") == "false"
}

test "the switch answers at once, however often it's turned between two frames" {
  set_time_limit(5m)
  tab = open_town()
  find(tab, "5256")
  for is_on in [true, false, true] {
    tab.click(keep)
    expect tab.is_checked(keep) == is_on
  }

  expect keeping(tab) == (true, promise)
}

test "in one flood, a house that's kept in time comes back, and another is told that it's too late" {
  set_time_limit(30m)
  tab = open_town()
  tab.type("River", "100")
  expect becomes_true(120s, () => tab.is_visible("River 100 m"))
  find(tab, "5256")
  tab.click(keep)
  expect keeping(tab) == (true, promise)

  find(tab, "1")
  tab.type("River", "0")
  wait(2s)
  tab.click("Pause")
  tab.click(keep)
  expect keeping(tab) == (true, too_late)

  tab.click("Pause")
  tab.click("See the town")
  expect becomes_true(180s, () => tab.is_visible(settled))
  for (number, ending) in [("1", "It moved"), ("5256", "It came back to the same doorstep.")] {
    find(tab, number)
    expect tab.has_text(css(".diary li"), ending) and keeping(tab) == (true, promise)
  }
}
