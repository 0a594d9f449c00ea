// Where the panels are, in windows of each size.
import random
import shading { vec2 }
import test_tabs { BoundingBox, BrowserTab, becomes_true, css, wait }
import ../area { Area }
import ../life/valley { Valley }
import ../picture/paint { in_meters }
import ../running { hold_for, loach, pause_for }
import ../screens { desktop, phone }
import ../world { World }
import ./pixels { count, draw, is_white }
import ./visitor {
  find, heading, keep, keeping, open_town, promise, run_six_low_floods, settled, too_late,
}

with test_tabs

fn is_inside(box: BoundingBox, outer: BoundingBox) -> Bool {
  outer.x <= box.x
    and box.x + box.width <= outer.x + outer.width
    and outer.y <= box.y
    and box.y + box.height <= outer.y + outer.height
}

test "above five entries the switch is seen whole, covers no house, and is turned by Tab and Space" {
  set_time_limit(30m)
  tab = open_town()
  run_six_low_floods(tab)
  tab.click("Pause")

  // The ring around the house is centered at `x` and `y`.
  for (width, height, x, y) in [(1280, 720, 640, 340), (390, 844, 195, 553)] {
    tab.resize(width, height)
    find(tab, "1")
    for _ in 0..3 { tab.press("tab") }
    expect tab.is_focused(keep) and tab.count(css(".diary li")) == 5
    tab.press("space")
    expect keeping(tab) == (true, promise) and heading(tab) == ["Diary of Heron House, no. 1"]

    diary = tab.bounding_box(css(".diary"))
    expect is_inside(diary, BoundingBox { x: 0.0, y: 0.0, width: F64(width), height: F64(height) })
    for part in tab.bounding_boxes(css(".keeping label, #promise")) {
      expect is_inside(part, diary) and not part.overlaps(tab.bounding_box(css(".diary ol")))
    }

    wait(4s)
    draw(tab)
    expect count(tab, x - 55, y, 16, 1, is_white) > 0 and count(tab, x + 39, y, 16, 1, is_white) > 0
    ring = BoundingBox { x: F64(x - 55), y: F64(y - 55), width: 110.0, height: 110.0 }
    expect tab.bounding_boxes(css(".panel")).all(panel => not panel.overlaps(ring))

    tab.press("space")
    expect keeping(tab) == (false, "")
  }
}

// ## In any window

// Pauses three seconds into the fall of a 100 m flood, and wishes for Loach House's doorstep.
fn wish_too_late(tab: BrowserTab) {
  tab.type("River", "100")
  wait(100s)
  tab.type("River", "0")
  wait(3s)
  tab.click("Pause")
  find(tab, "5256")
  tab.click(keep)
  expect keeping(tab) == (true, too_late)
}

// The same moment without the page, to tell where the camera will put the house.
fn world_too_late() -> World {
  var world = World(Valley(1))
  hold_for(edit world, 100, 100s)
  hold_for(edit world, 0, 3s)
  world.grant(:follow(loach))
  world
}

// The ring around Loach House, once the view has glided clear of the panels.
fn ring_among(panels: [BoundingBox], window: BoundingBox, edit world: World) -> BoundingBox {
  size = vec2(F32(window.width), F32(window.height))
  world.camera.aspect = size.x / size.y
  world.camera.keep_clear_of(panels.map(box => Area {
    low: vec2(F32(box.x), F32(box.y)) / size,
    high: vec2(F32(box.x + box.width), F32(box.y + box.height)) / size,
  }))

  pause_for(edit world, 4s)
  floor = in_meters(world.valley.joints[world.valley.plan.joint_of(loach)])
  at = world.camera.place_of(floor + vec2(0, 2.5)) * size
  radius = max(F64(5.5 * size.y / world.camera.height), 12.0)
  BoundingBox {
    x: F64(at.x) - radius,
    y: F64(at.y) - radius,
    width: 2.0 * radius,
    height: 2.0 * radius,
  }
}

fn check_layout(tab: BrowserTab, width: Int, height: Int, edit world: World) {
  tab.resize(width, height)
  wait(250ms)
  window = BoundingBox { x: 0.0, y: 0.0, width: F64(width), height: F64(height) }
  panels = tab.bounding_boxes(css(".panel"))
  ring = ring_among(panels, window, edit world)
  expect is_inside(ring, window)
  for k, panel in panels {
    expect is_inside(panel, window) and not panel.overlaps(ring)
    expect panels[..k].all(other => not other.overlaps(panel))
  }

  for name in ["figures", "finder", "diary", "toolbar"] {
    panel = tab.bounding_box(css(".{name}"))
    for part in tab.bounding_boxes(
      css(".{name} :is(span, input, button.icon, label, summary, ol, p)")
    ) {
      expect is_inside(part, panel)
    }
  }

  // At least two lines of the entry show at a time, and it scrolls from its top to its end.
  list = tab.bounding_box(css(".diary ol"))
  expect list.height >= 36.0 and tab.is_visible(too_late)
  expect tab.bounding_boxes(css(".keeping label, #promise")).all(part => not part.overlaps(list))
  tab.press_in(css(".diary ol"), "home")
  expect becomes_true(2s, () => tab.bounding_box(css(".diary li")).y > list.y - 1.0)
  tab.press("end")
  expect becomes_true(2s, () => {
    entry = tab.bounding_box(css(".diary li"))
    entry.y + entry.height < list.y + list.height + 1.0
  })
}

test "on a phone held either way, the panels keep off each other and the house, and can be read" {
  set_time_limit(30m)
  tab = open_town(844, 390, has_touch_screen: true)
  wish_too_late(tab)
  var world = world_too_late()
  for (width, height) in [
    (844, 390), (667, 375), (640, 360), (667, 331), (568, 320), (375, 553), (390, 844),
  ] {
    check_layout(tab, width, height, edit world)
  }
}

test "the panels fit any window of at least 568 by 320 or 320 by 548, with a finger or a mouse" {
  set_time_limit(30m)
  tab = open_town(has_touch_screen: each(true, false))
  wish_too_late(tab)

  // The finder is at its largest with its message showing.
  find(tab, "0")
  var world = world_too_late(), rng = random.new(1)
  var sizes: List<(Int, Int)> = [
    (568, 320), (320, 548), (568, 548), (641, 548), (800, 400), (1280, 320),
  ]
  for _ in 0..20 {
    sizes.push((rng.between(568, 1000), rng.between(320, 600)))
    sizes.push((rng.between(320, 700), rng.between(548, 900)))
  }

  for (width, height) in sizes { check_layout(tab, width, height, edit world) }
}

test "the panels are where the tests of following take them to be" {
  set_time_limit(10m)
  tab = open_town()
  tab.type("River", "100")
  wait(1m)
  tab.click("Pause")
  find(tab, "5256")
  for screen in [desktop, phone] {
    tab.resize(screen.size.x.to_int_clamped(), screen.size.y.to_int_clamped())
    wait(250ms)
    measured = tab.bounding_boxes(css(".panel")).map(
      box => (
        F32(box.x).round(),
        F32(box.y).round(),
        F32(box.x + box.width).round(),
        F32(box.y + box.height).round(),
      )
    )

    expect measured == screen.panels
  }
}

// Whether the heading is shown, and the sentence under it.
fn title_of(tab: BrowserTab) -> (Bool, Bool) {
  wait(500ms)
  (tab.is_visible("The Town That Shares Legs"), tab.is_visible(settled))
}

test "where room is short the heading goes, and so does its sentence while a house is followed" {
  set_time_limit(5m)
  tab = open_town(320, 568, has_touch_screen: true)
  tab.click("Pause")
  window = BoundingBox { x: 0.0, y: 0.0, width: 320.0, height: 568.0 }
  expect is_inside(tab.bounding_box(css(".toolbar")), window)
  expect title_of(tab) == (false, true)
  find(tab, "5256")
  expect title_of(tab) == (false, false)
  tab.tap("See the town")
  expect title_of(tab) == (false, true)

  tab.resize(390, 844)
  expect title_of(tab) == (true, true)
  tab.resize(844, 390)
  expect title_of(tab) == (false, true)
}
