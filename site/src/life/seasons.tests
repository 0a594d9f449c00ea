test "a year goes from dry weather to a flood and back" {
  var seasons = Seasons(), seen = List<(Season, Int)>()
  while seasons.year == 1 {
    before = seasons.season
    seasons.step(seasons.goal, seasons.goal == 0, true)
    if seasons.season != before { seen.push((seasons.season, seasons.goal)) }
  }

  expect seen == [(:rains, 0), (:high_water, 26_000), (:ebb, 26_000), (:dry, 0)]
}

test "the rains wait for the timber to come home, but a visitor doesn't" {
  var seasons = Seasons()
  for _ in 0..1000 { seasons.step(0, true, false) }
  expect (seasons.season, seasons.goal) == (:dry, 0)

  var held = copy seasons
  held.hold_at(5000, 0)
  held.step(0, true, false)
  expect held.goal == 5000

  seasons.step(0, true, true)
  expect seasons.season == :rains
}

test "a river that's held stays put, and goes on the same way once it's let go" {
  var seasons = Seasons()
  seasons.hold_at(99_999, 5000)
  for _ in 0..1000 { seasons.step(5000, false, true) }
  expect seasons.goal == 26_000
  seasons.let_run(5000, false)
  expect seasons.season == :rains

  seasons.hold_at(-7, 5000)
  seasons.let_run(5000, false)
  expect (seasons.season, seasons.goal) == (:ebb, 5000)
}

test "taking hold of a low river and letting it go doesn't skip a year" {
  var seasons = Seasons()
  seasons.hold_at(0, 0)
  seasons.let_run(0, true)
  seasons.step(0, true, true)
  expect (seasons.season, seasons.year) == (:dry, 1)
}

test "a river that has come down to where it was pulled goes on ebbing once it's let go" {
  var seasons = Seasons()
  seasons.hold_at(5000, 5400)
  for water in [5400, 5200, 5000, 5000] { seasons.step(water, false, true) }
  seasons.let_run(5000, false)
  expect seasons.season == :ebb
}

// A river with no town to wait for, which goes toward the goal at a meter a step.
fn flow(edit seasons: Seasons, edit water: Int) {
  seasons.step(water, water == 0, true)
  water = Int(seasons.goal).clamp(water - meter, water + meter)
}

type Pull = Int where -99 <= it <= 99

test "a river that's handed back goes on as it was pulled, or else as it was going" (
  was_ebbing: Bool,
  meters: Pull,
  steps_held: u8,
) {
  var seasons = Seasons(), water = 0
  while water < 130 * meter { flow(edit seasons, edit water) }
  while was_ebbing and (seasons.season != :ebb or water > 130 * meter) {
    flow(edit seasons, edit water)
  }

  seasons.hold_at(water + meters * meter, water)
  for _ in 0..steps_held { flow(edit seasons, edit water) }
  left_at = water
  seasons.let_run(water, false)
  flow(edit seasons, edit water)

  should_fall = if meters == 0 { was_ebbing } else { meters < 0 }
  expect if should_fall { water < left_at } else { water > left_at }
}

// The river has no time to move, so only the visitor can say which way it goes on.
test "a river that's pulled away and back again goes on the way that it was last pulled" (
  was_ebbing: Bool,
  meters: Pull,
) {
  var seasons = Seasons(), water = 0
  while water < 130 * meter { flow(edit seasons, edit water) }
  while was_ebbing and (seasons.season != :ebb or water > 130 * meter) {
    flow(edit seasons, edit water)
  }

  for level in [water - meters * meter, water] { seasons.hold_at(level, water) }
  seasons.let_run(water, false)
  should_fall = if meters == 0 { was_ebbing } else { meters < 0 }
  expect seasons.season == (if should_fall { :ebb } else { :rains })
}
