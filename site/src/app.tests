// The page as it opens, and a first visit. The rest of its tests are in page/, by subject.
import test_tabs { becomes_true, css, open_tab, wait }
import ./page/pixels { draw, is_sky, is_water, pixel }
import ./page/visitor { find, keep, keeping, open_town, promise, settled }

with test_tabs

test "a browser with no GPU is told what's missing" {
  expect open_tab("/").is_visible("This page needs a browser that has WebGPU.")
}

test "there's a sky above the river, even after the GPU was lost in a hidden tab" {
  set_time_limit(15m)
  tab = open_town()
  draw(tab)
  expect is_sky(pixel(tab, 780, 30)) and is_water(pixel(tab, 780, 340))

  tab.hide()
  tab.lose_gpu(missing_for: 1s)
  wait(3s)
  tab.show()
  draw(tab)
  expect is_sky(pixel(tab, 780, 30)) and is_water(pixel(tab, 780, 340))
}

test "the page counts the timber, and names a house that's tapped" {
  set_time_limit(5m)
  tab = open_town()
  expect tab.is_visible(settled)
  expect tab.texts(css(".figures span"))
    == ["Year 1 · Dry season", "River 0 m", "Legs 0", "0 poles up", "0 carried", "50,000 spare"]

  tab.point_at(css("canvas"), 400.0, 260.0)
  tab.pointer_down()
  tab.pointer_up()
  wait(500ms)
  expect tab.has_text(css(".caption"), "is at its doorstep.")
  tab.click("See the town")
  wait(500ms)
  expect tab.count(css(".caption")) == 0
}

test "the first visit goes as README.md shows it" {
  set_time_limit(40m)
  tab = open_town()
  expect becomes_true(5s, () => tab.is_visible("Year 1 · The rains"))
  expect becomes_true(20s, () => tab.has_text(css(".story"), "The spare timber has run out"))
  expect becomes_true(2m, () => tab.is_visible("Year 1 · High water"))
  expect tab.is_visible("River 260 m")
  expect becomes_true(10s, () => tab.is_visible("The town stands as a grove."))

  wait(15s)
  tab.press("p")
  find(tab, "5256")
  expect tab.is_visible("Loach House, no. 5,256, shares its legs with 2,323 others.")
  for tool in ["See the town", "Pause"] { tab.click(tool) }

  expect becomes_true(4m, () => tab.is_visible("Year 2 · Dry season"))
  tab.press("p")
  find(tab, "5256")
  expect tab.texts(css(".diary li")) == [
    "The flood of year 1 reached 260 m. The house's first partner was Egret House, no. 5,255, and its largest party was 2,324 houses. It moved 7 m upstream and 93 m downhill.",
  ]

  tab.click(keep)
  expect keeping(tab) == (true, promise)
  for tool in ["See the town", "Pause"] { tab.click(tool) }
  tab.press_in("River", "end")
  wait(1s)
  expect tab.has_text(css(".caption"), "The river is rising to 260 m")
}
