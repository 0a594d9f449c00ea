// The page as it opens. The rest of its tests are in page/, by subject.
import test_tabs { css, open_tab, wait }
import ./page/pixels { draw, is_sky, is_water, pixel }
import ./page/visitor { open_town, settled }

with test_tabs

test "a browser with no GPU is told what's missing" {
  expect open_tab("/").is_visible("This page needs a browser that has WebGPU.")
}

test "there's a sky above the river, even after the GPU was lost in a hidden tab" {
  set_time_limit(15m)
  tab = open_town()
  draw(tab)
  expect is_sky(pixel(tab, 780, 30)) and is_water(pixel(tab, 780, 340))

  tab.hide()
  tab.lose_gpu(missing_for: 1s)
  wait(3s)
  tab.show()
  draw(tab)
  expect is_sky(pixel(tab, 780, 30)) and is_water(pixel(tab, 780, 340))
}

test "the page counts the timber, and names a house that's tapped" {
  set_time_limit(5m)
  tab = open_town()
  expect tab.is_visible(settled)
  expect tab.texts(css(".figures span"))
    == ["Year 1 · Dry season", "River 0 m", "Legs 0", "0 poles up", "0 carried", "50,000 spare"]

  tab.point_at(css("canvas"), 400.0, 260.0)
  tab.pointer_down()
  tab.pointer_up()
  wait(500ms)
  expect tab.has_text(css(".caption"), "is at its doorstep.")
  tab.click("See the town")
  wait(500ms)
  expect tab.count(css(".caption")) == 0
}
