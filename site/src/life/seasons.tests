test "a year goes from dry weather to a flood and back" {
  var seasons = Seasons(), seen = List<(Season, Int)>()
  while seasons.year == 1 {
    before = seasons.season
    seasons.step(seasons.goal, seasons.goal == 0)
    if seasons.season != before { seen.push((seasons.season, seasons.goal)) }
  }

  expect seen == [(:rains, 0), (:high_water, 26_000), (:ebb, 26_000), (:dry, 0)]
}

test "a river that's held stays put, and goes on the same way once it's let go" {
  var seasons = Seasons()
  seasons.hold_at(99_999)
  for _ in 0..1000 { seasons.step(5000, false) }
  expect seasons.goal == 26_000
  seasons.let_run(5000, false)
  expect seasons.season == :rains

  seasons.hold_at(-7)
  seasons.let_run(5000, false)
  expect (seasons.season, seasons.goal) == (:ebb, 5000)
}

test "taking hold of a low river and letting it go doesn't skip a year" {
  var seasons = Seasons()
  seasons.hold_at(0)
  seasons.let_run(0, true)
  seasons.step(0, true)
  expect (seasons.season, seasons.year) == (:dry, 1)
}

test "a river that has come down to where it was pulled goes on ebbing once it's let go" {
  var seasons = Seasons()
  seasons.hold_at(5000)
  for water in [5400, 5200, 5000, 5000] { seasons.step(water, false) }
  seasons.let_run(5000, false)
  expect seasons.season == :ebb
}
