import ../rules/frame { Joint }
import ../rules/limb { Limb }
import ./footing

// Takes checked steps until the condition holds, and returns false if it doesn't within five
// minutes.
fn check_until(edit valley: Valley, goal: Level, condition: fn(Valley) -> Bool) -> Bool {
  for _ in 0..300 * steps_per_second {
    checked_step(edit valley, goal)
    if condition(valley) { return true }
  }

  false
}

// The frame allows any number of safe moves in a step, so it's up to the builders that nothing
// leaps.
fn checked_step(edit valley: Valley, goal: Level) {
  before = house_positions(valley)
  was = copy valley.town
  valley.step(goal)
  expect -220 <= valley.water() - was.frame.water <= 140
  if valley.joints != valley.town.frame.positions() { panic("the valley's joints are out of date") }
  for id, porter in valley.town.porters {
    if not porter.at.is_within(7 * meter, was.porters[id].at) { panic("porter {id} leapt") }
  }

  expect footing.flyers(was, valley.town) == []
  for id, joint in valley.town.frame.joints {
    if not valley.is_settled() and has_leapt(was.frame.joints[id], joint) {
      panic("a limb of joint {id} leapt")
    }
  }

  for house, at in house_positions(valley) {
    if not at.is_within(50 * meter / steps_per_second, before[house]) {
      panic("house {house} leapt")
    }
  }
}

// A joint's two limbs may have changed roles.
fn has_leapt(was: Joint, now: Joint) -> Bool {
  not (is_near(was.bearing, now.bearing) and is_near(was.spare, now.spare))
    and not (is_near(was.bearing, now.spare) and is_near(was.spare, now.bearing))
}

fn is_near(was: Limb, now: Limb) -> Bool {
  was.poles == 0 or (now.anchor == was.anchor and now.span.is_within(7 * meter, was.span))
}

fn house_positions(valley: Valley) -> List<Point> {
  var found = List.filled(valley.plan.street.houses.size, point.zero)
  for id, at in valley.joints {
    if valley.plan.house_on(id) is some(house) { found[house] = at }
  }

  found
}

fn leg_count(valley: Valley) -> Int {
  valley.town.frame.joints.count(joint => joint.bearing.anchor is :bed(_))
}

fn is_everyone_home(valley: Valley) -> Bool {
  houses = house_positions(valley)
  valley.plan.street.houses.map(house => houses[house]) == valley.town.frame.doorsteps
}

test "nobody shares legs while there's timber to spare" {
  var valley = Valley(1, houses: 200)
  expect check_until(edit valley, 8 * meter, now => now.water() == 8 * meter)
  for _ in 0..100 { valley.step(8 * meter) }
  expect not is_everyone_home(valley) and leg_count(valley) == 200
}

// Some rafts run short from 28 m up, and 38 m takes nearly every pole that the others have.
test "the page's town reaches a low flood, and shares only if its timber has run out" {
  set_time_limit(5m)
  level = each(20, 24, 28, 32, 38, 40) * meter
  var valley = Valley(1), fewest_spare = 50_000
  for _ in 0..60 * steps_per_second {
    valley.step(level)
    fewest_spare = min(fewest_spare, valley.spare_poles())
    expect fewest_spare <= 5000 or leg_count(valley) == 10_000
  }

  expect valley.water() == level and (leg_count(valley) < 10_000) == (level == 40 * meter)
}

test "a great flood makes one tree of a village, which comes down in a new order" {
  set_time_limit(120s)
  var valley = Valley(each(1, 2), houses: 400)
  for _ in 0..2 {
    street = copy valley.plan.street.houses
    expect check_until(edit valley, highest_flood, now => now.water() == highest_flood)
    expect leg_count(valley) == 1
    expect check_until(edit valley, 0, now => now.is_settled())
    expect is_everyone_home(valley) and valley.plan.street.houses != street
  }
}

test "however the river is dragged about, the town can still climb and still come home" (
  seed: u8,
  drags: [(Level, u8); 4],
) {
  set_time_limit(120s)
  var valley = Valley(seed, houses: 150)
  for (goal, steps) in drags {
    for _ in 0..steps { checked_step(edit valley, goal) }
  }

  expect check_until(edit valley, 100 * meter, now => now.water() == 100 * meter)
  expect check_until(edit valley, 0, now => now.is_settled())
  expect is_everyone_home(valley)
}

test "a village's reserve of poles never keeps it from sharing, with one raft or several" {
  set_time_limit(120s)
  var valley = Valley(1, houses: each(40, 60, 99, 500, 1750))
  expect check_until(edit valley, 60 * meter, now => now.water() == 60 * meter)
  expect check_until(edit valley, 0, now => now.is_settled())
}

test "all ten thousand houses become a few trees, and most settle at a new doorstep" {
  set_time_limit(5m)
  var valley = Valley(2)
  expect check_until(edit valley, highest_flood, now => leg_count(now) <= 5)
  expect valley.water() == highest_flood
  expect check_until(edit valley, 0, now => now.is_settled())
  expect is_everyone_home(valley) and valley.spare_poles() == 50_000
  expect List.filled_by(10_000, k => valley.plan.street.houses[k] != k).count(moved => moved) > 5000
}

test "no house is flung about when the river is let down from under a full-grown grove" {
  set_time_limit(5m)
  var valley = Valley(3)
  for (goal, steps) in [(highest_flood, 750), (0, 60), (highest_flood, 200)] {
    for _ in 0..steps { valley.step(goal) }
  }

  for _ in 0..30 { checked_step(edit valley, 0) }
}

// The second rise finds the houses still high, so nothing but its own limit holds the river back.
test "the river rises at most 1.4 m in a step and falls at most 2.2 m, even under a tall town" {
  set_time_limit(5m)
  var valley = Valley(1), changes = List<Int>()
  for (goal, seconds) in [(highest_flood, 150), (0, 10), (highest_flood, 10)] {
    for _ in 0..seconds * steps_per_second {
      before = valley.water()
      valley.step(goal)
      changes.push(valley.water() - before)
    }
  }

  expect changes.max() == 140 and changes.min() == -220
}

// ## Who settles beside whom

// Houses whose weight came down one leg at the same moment.
type Party = List<Int>

// This follows the limbs that were really built, and not the groups that the plan had in mind.
fn parties_now(valley: Valley) -> List<Party> {
  var legs = List<Size>(), houses_by_leg = Map<Size, Party>()
  for id, joint in valley.town.frame.joints {
    legs.push(if joint.bearing.anchor is :joint(below) { legs[below] } else { id })
    if valley.plan.house_on(id) is some(house) {
      houses_by_leg.get_or_insert(legs[id], []).push(house)
    }
  }

  houses_by_leg.values().filter(party => party.size > 1)
}

// The number of the doorstep that each house is standing on.
fn homes_now(valley: Valley) -> List<Int> {
  var numbers = Map<Point, Int>()
  for number, at in valley.town.frame.doorsteps { numbers[at] = number }
  house_positions(valley).map(at => numbers.get(at) else panic("a house isn't on a doorstep"))
}

// Each party fills a run of doorsteps with no stranger among them, and a house that moved has the
// old doorstep of one that it sheltered with.
fn check_neighbors(parties: Set<Party>, old_homes: [Int], homes: [Int]) {
  var is_explained = List.filled_by(homes.size, house => homes[house] == old_homes[house])
  for party in parties {
    run = party.map(house => homes[house]).sorted()
    expect run == List.filled_by(party.size, k => run[0] + k)

    left_behind = Set.of(party.map(house => old_homes[house]))
    for house in party {
      if left_behind.has(homes[house]) { is_explained[house] = true }
    }
  }

  expect is_explained.find(false) == none
}

// Holds the river at each level for a number of steps, and then lets it go down. The neighbors are
// checked each time that the town settles. Returns how many houses end at a new doorstep.
fn houses_moved_by(edit valley: Valley, drags: [(Level, Int)]) -> Int {
  first_homes = homes_now(valley)
  goals = drags.flat_map(((goal, steps)) => List.filled(steps, goal))
  var homes = copy first_homes, parties = Set<Party>()
  for step in 0..goals.size + 300 * steps_per_second {
    valley.step(goals.get(step) else 0)
    for party in parties_now(valley) { parties.add(party) }
    if not valley.is_settled() { continue }

    old_homes = replace(edit homes, homes_now(valley))
    check_neighbors(replace(edit parties, Set()), old_homes, homes)
    if step >= goals.size { break }
  }

  expect valley.is_settled()
  List.filled_by(homes.size, house => homes[house] != first_homes[house]).count(moved => moved)
}

test "after a flood of the whole town, all who shared a leg settle side by side" {
  set_time_limit(5m)
  var valley = Valley(1)
  expect houses_moved_by(edit valley, [(highest_flood, 700)]) > 5000
}

test "lesser floods move houses only among the few that they sheltered with" {
  set_time_limit(120s)
  var valley = Valley(each(1, 2), houses: 600)
  expect houses_moved_by(edit valley, [(8 * meter, 200)]) == 0
  for meters in [60, 100] {
    expect houses_moved_by(edit valley, [(meters * meter, 400)]) > 0
  }
}

test "a river that rises and falls several times parts nobody from their companions" (
  seed: u8,
  drags: [(Level, u8); 4],
) {
  set_time_limit(120s)
  var valley = Valley(seed, houses: 150)
  _ = houses_moved_by(edit valley, drags.map(((goal, steps)) => (goal, Int(steps))))
}

test "a house that keeps its doorstep parts nobody from their companions" (
  seed: u8,
  kept: [u8; 3],
  drags: [(Level, u8); 4],
) {
  set_time_limit(120s)
  var valley = Valley(seed, houses: 150)
  for house in kept { valley.keep_doorstep(house % 150, true) }
  _ = houses_moved_by(edit valley, drags.map(((goal, steps)) => (goal, Int(steps))))
  expect kept.all(house => homes_now(valley)[house % 150] == house % 150)
}

test "a village in which every house is kept still becomes one tree, and comes down as it was" {
  set_time_limit(120s)
  var valley = Valley(1, houses: 400)
  for house in 0..400 { valley.keep_doorstep(house, true) }
  expect check_until(edit valley, highest_flood, now => now.water() == highest_flood)
  expect leg_count(valley) == 1
  expect check_until(edit valley, 0, now => now.is_settled())
  expect house_positions(valley) == valley.town.frame.doorsteps
}
