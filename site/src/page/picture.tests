// What's seen in the picture.
import test_tabs { BoundingBox, BrowserTab, becomes_true, css, wait }
import ./pixels {
  count, draw, is_blue, is_dark, is_gold, is_pale, is_red, is_warm, is_water, is_white, pixel,
}
import ./visitor { find, heading, loach_heading, open_town }

with test_tabs

test "the first screen has quarters of houses, rafts, canoes, fish, birds and kites" {
  set_time_limit(5m)
  tab = open_town()
  draw(tab)
  expect count(tab, 390, 260, 20, 2, is_red) > 9                                     // houses
  expect count(tab, 200, 200, 20, 2, is_blue) > 9                                    // houses
  expect count(tab, 86, 303, 12, 2, color => is_warm(color) and color.b < 110) > 10  // a raft
  expect count(tab, 470, 309, 40, 4, color => color.r > color.g) > 10                // canoes
  expect count(tab, 648, 350, 12, 10, is_warm) > 15                                  // fish
  expect count(tab, 398, 88, 20, 10, color => color.b < 170) > 4                     // birds
  expect count(tab, 67, 160, 7, 7, is_pale) > 3                                      // a kite
}

test "as the river rises, porters take poles up the stilts, and a followed house gets a ring" {
  set_time_limit(20m)
  tab = open_town()
  tab.type("River", "260")
  wait(4500ms)
  draw(tab)
  expect tab.is_visible("People lash on poles, and the houses shin upward.")
  expect count(tab, 380, 266, 60, 2, color => is_warm(color) and color.r < 130) > 20  // stilts
  expect count(tab, 380, 266, 60, 2, is_pale) > 1  // porters
  expect count(tab, 740, 44, 40, 1, is_white) > 15  // the dashed line

  wait(4s)
  expect tab.is_visible("The spare timber has run out, so neighbors lean together.")
  spare = tab.texts(css("span.spare"))[0].replace(",", "").cut(' ').0.to_int()
  expect spare is some(poles) and poles <= 5000
  tab.click("Pause")
  tab.point_at(css("canvas"), 400.0, 220.0)
  tab.click(css("canvas"))
  wait(5s)
  draw(tab)
  expect count(tab, 402, 189, 10, 1, is_white) > 0  // the ring, which is kept clear of the diary
}

test "a great flood leaves four trees over the old doorsteps, and their windows light up" {
  set_time_limit(40m)
  tab = open_town()
  tab.type("River", "260")
  wait(134s)
  draw(tab)
  expect tab.is_visible("River 260 m") and tab.is_visible("Legs 4")
  expect tab.is_visible("The town stands as a grove.")
  expect is_water(pixel(tab, 240, 275))
  for trunk in [157, 319, 465, 627] { expect count(tab, trunk, 235, 9, 1, is_warm) > 6 }
  expect count(tab, 320, 300, 10, 1, color => color.r > color.b - 25) > 6  // a trunk underwater
  expect count(tab, 400, 150, 20, 3, is_red) > 9                           // houses
  expect count(tab, 515, 335, 30, 3, color => color.r > 55) > 20           // doorsteps

  wait(40s)
  draw(tab)
  expect is_dark(pixel(tab, 20, 120))
  expect count(tab, 400, 150, 20, 5, color => color.r > 200) > 5  // windows
}

test "a followed house's old doorstep is marked under water, and the town is faded, until it's left" {
  set_time_limit(40m)
  tab = open_town()
  tab.type("River", "20")
  wait(10s)
  tab.click("Pause")
  find(tab, "1")
  wait(4s)
  draw(tab)
  expect tab.texts(css(".diary li"))
    == ["The flood of year 1 has reached 20 m so far. The house has stood on its own legs."]
  expect is_water(pixel(tab, 370, 260)) and count(tab, 391, 180, 1, 100, is_gold) > 3  // the mark
  expect count(tab, 383, 128, 16, 1, is_red) > 5                                       // the house
  expect count(tab, 430, 60, 1, 100, is_red) == 0                                      // the town

  tab.press_in("Pause", "shift+down")
  draw(tab)
  expect count(tab, 391, 180, 1, 100, is_gold) == 0 and count(tab, 430, 60, 1, 100, is_red) > 5
}

// Checks the picture of two houses on one leg. `houses` is where their floors meet, `foot` is where
// the leg stands, and a meter is `scale` pixels.
fn check_pair(tab: BrowserTab, houses: (Int, Int), foot: (Int, Int), scale: Int) {
  wait(4s)
  draw(tab)
  (x, y) = houses
  for left in [x - 3 * scale, x] {
    expect count(tab, left, y - scale / 2, 3 * scale, 1, is_red) > scale
  }

  expect count(tab, foot.0 - scale, foot.1 - 2 * scale, 2 * scale, 1, is_warm) > 0
  expect count(tab, x - 16 * scale, y, 8 * scale, 1, is_red) == 0

  pair = BoundingBox {
    x: F64(x - 5 * scale),
    y: F64(y - 6 * scale),
    width: F64(10 * scale),
    height: F64(foot.1 - y + 7 * scale),
  }

  expect tab.bounding_boxes(css(".panel")).all(panel => not panel.overlaps(pair))
}

test "Loach House's first tie can be seen on a desk or a phone, and leads to its partner" {
  set_time_limit(30m)
  tab = open_town()
  tab.resize(1280, 720)
  wait(40s)
  find(tab, "5256")
  expect becomes_true(120s, () => tab.has_text(css(".caption"), "shares its legs with a neighbor."))
  tab.click("Pause")
  wait(500ms)
  expect tab.texts(css(".diary li")) == [
    "The flood of year 1 has reached 60 m so far. The house's first partner was Egret House, no. 5,255, and its largest party so far is 2 houses.",
  ]

  check_pair(tab, (634, 313), (629, 406), 8)
  tab.resize(390, 844)
  check_pair(tab, (188, 497), (183, 608), 9)
  expect tab.bounding_boxes(css(".panel"))
    .all(panel => 0.0 <= panel.x and panel.x + panel.width <= 390.0)

  tab.finger_down(css("canvas"), 166.0, 483.0)
  tab.finger_up()
  wait(500ms)
  expect heading(tab) == ["Diary of Egret House, no. 5,255"]
  tab.press_in("Loach House, no. 5,256", "enter")
  wait(500ms)
  expect heading(tab) == loach_heading
}
