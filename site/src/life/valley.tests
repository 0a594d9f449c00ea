// Runs until the condition holds, and returns false if it doesn't within five minutes.
fn run_until(edit valley: Valley, goal: Level, condition: fn(Valley) -> Bool) -> Bool {
  for _ in 0..300 * steps_per_second {
    checked_step(edit valley, goal)
    if condition(valley) { return true }
  }

  false
}

// The frame allows any safe move, so it's up to the builders that nothing leaps.
fn checked_step(edit valley: Valley, goal: Level) {
  before = house_positions(valley)
  porters = valley.town.porters.map(porter => porter.at)
  valley.step(goal)
  for id, porter in valley.town.porters {
    if not porter.at.is_within(7 * meter, porters[id]) { panic("porter {id} leapt") }
  }

  for house, at in house_positions(valley) {
    if not at.is_within(50 * meter / steps_per_second, before[house]) {
      panic("house {house} leapt")
    }
  }
}

fn house_positions(valley: Valley) -> List<Point> {
  var found = List.filled(valley.plan.street.houses.size, point.zero)
  for id, at in valley.joints {
    if valley.plan.house_on(id) is some(house) { found[house] = at }
  }

  found
}

fn leg_count(valley: Valley) -> Int {
  valley.town.frame.joints.count(joint => joint.bearing.anchor is :bed(_))
}

fn is_everyone_home(valley: Valley) -> Bool {
  houses = house_positions(valley)
  valley.plan.street.houses.map(house => houses[house]) == valley.town.frame.doorsteps
}

test "nobody shares legs while there's timber to spare" {
  var valley = Valley(1, houses: 200)
  expect run_until(edit valley, 8 * meter, now => now.water() == 8 * meter)
  for _ in 0..100 { valley.step(8 * meter) }
  expect not is_everyone_home(valley) and leg_count(valley) == 200
}

test "a great flood makes one tree of a village, which comes down in a new order" {
  set_time_limit(120s)
  var valley = Valley(each(1, 2), houses: 400)
  for _ in 0..2 {
    street = copy valley.plan.street.houses
    expect run_until(edit valley, highest_flood, now => now.water() == highest_flood)
    expect leg_count(valley) == 1
    expect run_until(edit valley, 0, now => now.is_settled)
    expect is_everyone_home(valley) and valley.plan.street.houses != street
  }
}

test "however the river is dragged about, the town can still climb and still come home" (
  seed: u8,
  drags: [(Level, u8); 4],
) {
  set_time_limit(120s)
  var valley = Valley(seed, houses: 150)
  for (goal, steps) in drags {
    for _ in 0..steps { checked_step(edit valley, goal) }
  }

  expect run_until(edit valley, 100 * meter, now => now.water() == 100 * meter)
  expect run_until(edit valley, 0, now => now.is_settled)
  expect is_everyone_home(valley)
}

test "all ten thousand houses become a few trees, and most settle at a new doorstep" {
  set_time_limit(5m)
  var valley = Valley(2)
  expect run_until(edit valley, highest_flood, now => leg_count(now) <= 5)
  expect valley.water() == highest_flood
  expect run_until(edit valley, 0, now => now.is_settled)
  expect is_everyone_home(valley) and valley.spare_poles() == 50_000
  expect List.filled_by(10_000, k => valley.plan.street.houses[k] != k).count(moved => moved) > 5000
}
