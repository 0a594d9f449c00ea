// Houses that keep their doorsteps, and the floods of a town in which none does.
import ./life/census { Census }
import ./life/valley { Valley }
import ./picture/paint { in_meters }
import ./report { Report }
import ./rules/point { Point, meter }
import ./rules/street { Keeping }
import ./running {
  bring_to, finish_year, hold_at, hold_for, let_down, loach, run_for, run_to_season, run_until,
  tick_by_tick,
}
import ./world { World }

// What the page would show for a house, if it were followed now.
fn keeping_of(world: World, house: Int) -> Keeping? {
  var onlooker = copy world
  onlooker.grant(:follow(house))
  Report.of(onlooker).diary?.keeping
}

fn places_of(world: World) -> List<Point> { Census(world.valley).households.map(one => one.at) }

// Runs to the end of the year, and returns how many doorsteps then have another house than before
// its flood, and how many of those have one from a quarter of another color.
fn reshuffle_of_a_year(edit world: World) -> (Int, Int) {
  began_with = copy world.valley.plan.street.settled
  finish_year(edit world)
  pairs = List.filled_by(10_000, k => (began_with[k], world.valley.plan.street.houses[k]))
  (
    pairs.count(((was, now)) => was != now),
    pairs.count(((was, now)) => was / 667 % 7 != now / 667 % 7),
  )
}

// How far a house moved in each flood, newest first, and none for one that's going on.
fn moves_of(world: World, house: Int) -> List<Point?> {
  world.diaries.entries_of(house).map(entry => entry.settled_at.map(at => at.minus(entry.doorstep)))
}

const came_back: Point? = point.zero

// Year 1 takes Loach House 7 m upstream and 93 m downhill, unless it's kept.
fn is_first_move(move: Point?) -> Bool {
  move is some(by) and by.is_within(71, Point { x: -7 * meter, y: -93 * meter })
}

// ## The page's town

test "kept from before the rains or from high water, Loach House shares a tree and comes back" {
  set_time_limit(10m)
  var world = World(Valley(1))
  if each(false, true) {
    run_to_season(edit world, :high_water)
    run_for(edit world, 10s)
  }

  expect keeping_of(world, loach) == :off
  world.grant(:keep_doorstep(loach, true))
  expect keeping_of(world, loach) == :promised
  expect reshuffle_of_a_year(edit world).0 > 5000

  [entry] = world.diaries.entries_of(loach) else panic("it hasn't just one entry")
  expect entry.flood.crest == 260 * meter and entry.first_partner is not none
  expect entry.largest_party > 2000 and moves_of(world, loach) == [came_back]
  expect world.old_doorstep(loach) == in_meters(places_of(world)[loach])
}

test "three kept houses come back three years running, while the town's colors are reshuffled" {
  set_time_limit(15m)
  var world = World(Valley(1))
  for house in [0, loach, 9999] {
    world.grant(:follow(house))
    world.grant(:keep_doorstep(house, true))
  }

  world.grant(:pull_back)
  for _ in 0..3 {
    (moved, recolored) = reshuffle_of_a_year(edit world)
    expect moved > 5000 and recolored > 4000
  }

  for house in [0, loach, 9999] {
    expect moves_of(world, house) == [came_back, came_back, came_back]
    expect keeping_of(world, house) == :promised
  }

  expect keeping_of(world, loach - 1) == :off
}

test "ten scattered houses that are kept all come back, and 7,507 others move" {
  set_time_limit(5m)
  var world = World(Valley(1))
  (kept, before) = (List.filled_by(10, k => 1000 * k + 999), places_of(world))
  for house in kept { world.grant(:keep_doorstep(house, true)) }
  expect reshuffle_of_a_year(edit world).0 == 7507

  after = places_of(world)
  expect kept.all(house => after[house] == before[house])
  move = after[loach].minus(before[loach])
  expect (move.x - 31 * meter).abs() <= 50 and (move.y + 51 * meter).abs() <= 50
}

test "a house that's kept after a flood stays put, and comes back to its new doorstep" {
  set_time_limit(10m)
  var world = World(Valley(1))
  finish_year(edit world)
  (places, first) = (places_of(world), world.diaries.entries_of(loach)[0])
  world.grant(:keep_doorstep(loach, true))
  expect keeping_of(world, loach) == :promised
  run_to_season(edit world, :rains)
  expect places_of(world)[loach] == places[loach] and world.diaries.entries_of(loach) == [first]
  expect is_first_move(moves_of(world, loach)[0])

  finish_year(edit world)
  [second, oldest] = world.diaries.entries_of(loach) else panic("it hasn't two entries")
  expect oldest == first and second.flood.crest == 180 * meter
  expect second.doorstep == places[loach] and second.settled_at == places[loach]
}

test "in the ebb it's too late for Loach House, which is then promised its new doorstep" {
  set_time_limit(10m)
  var world = World(Valley(1))
  run_until(edit world, now => now.valley.water() == 260 * meter)
  run_until(edit world, now => now.valley.water() < 260 * meter)
  world.grant(:keep_doorstep(loach, true))
  expect keeping_of(world, loach) == :too_late

  finish_year(edit world)
  expect keeping_of(world, loach) == :promised
  finish_year(edit world)
  [second, first] = moves_of(world, loach) else panic("it hasn't two entries")
  expect second == came_back and is_first_move(first)
}

test "after high water has dipped by a meter and come back, it's too late for Loach House" {
  set_time_limit(5m)
  var world = World(Valley(1))
  run_to_season(edit world, :high_water)
  run_for(edit world, 10s)
  for meters in [259, 260] { hold_for(edit world, meters, 1s) }
  expect world.valley.water() == 260 * meter

  world.grant(:keep_doorstep(loach, true))
  expect keeping_of(world, loach) == :too_late
}

test "a low flood brings one kept house back on its own legs, and doesn't stir another" {
  set_time_limit(5m)
  var world = World(Valley(1))
  for house in [0, loach] { world.grant(:keep_doorstep(house, true)) }
  hold_for(edit world, 20, 1m)
  let_down(edit world)

  expect moves_of(world, 0) == [came_back] and world.diaries.entries_of(0)[0].first_partner is none
  expect moves_of(world, loach) == [] and keeping_of(world, loach) == :promised
}

test "↓ and ↑ a tenth of a second apart are only too late if the river really dipped" {
  set_time_limit(5m)
  var held = World(Valley(1)), still_tries = 0
  hold_for(edit held, 100, 100s)
  for _ in 0..12 {
    run_for(edit held, 1s / tick_by_tick, frames_a_second: tick_by_tick)
    var world = copy held, has_dipped = false, is_said_to_fall = false
    for (meters, time) in [(-20, 100ms), (20, 500ms)] {
      world.grant(:nudge_river(meters))
      run_for(edit world, time, frames_a_second: tick_by_tick, watch: now => {
        report = Report.of(now)
        if report.water != 100 { has_dipped = true }
        if report.story().contains("climb down") { is_said_to_fall = true }
      })
    }

    world.grant(:keep_doorstep(0, true))
    if has_dipped { continue }
    expect keeping_of(world, 0) == :promised and not is_said_to_fall
    still_tries += 1
  }

  expect still_tries == 6
}

// ## A village, with its switches turned on any tick

const village = 150

// It notes where each house stood when the town was last settled, and holds every promise to that.
// `said` has what was last said of each house whose switch is on. `water` and `is_settled` are as
// of the last tick.
type Notary {
  homes: List<Point>,
  said: Map<Int, Keeping> = Map(),
  has_fallen: Bool = false,
  water: Int = 0,
  is_settled: Bool = true,
}

fn Notary.turn(edit self, edit world: World, house: Int) {
  is_on = not @said.has(house)
  world.grant(:keep_doorstep(house, is_on))
  keeping = keeping_of(world, house) else panic("it's followed")
  is_traded_away = Census(world.valley).households[house].doorstep != @homes[house]
  expect keeping == (if not is_on { :off } else if is_traded_away { :too_late } else { :promised })
  expect keeping != :too_late or @has_fallen
  if is_on { @said[house] = keeping } else { @said.swap_remove(house) }
}

fn Notary.look_at(edit self, world: World) {
  was_settled = replace(edit @is_settled, world.valley.is_settled())
  water = replace(edit @water, world.valley.water())
  if world.valley.water() < water { @has_fallen = true }
  expect @has_fallen or world.valley.plan.street.houses == world.valley.plan.street.settled
  if world.valley.is_settled() and not was_settled {
    places = places_of(world)
    for house, keeping in copy @said {
      expect (places[house] == @homes[house]) == (keeping == :promised)
      @said[house] = :promised
    }

    (@homes, @has_fallen) = (places, false)
  }

  expect world.valley.plan.street.kept.size == @said.size
  for house, keeping in @said { expect world.valley.plan.street.keeping_of(house) == keeping }
}

// Only a few houses are turned, so that their switches often go off again.
type Few = Int where 0 <= it < 5
type Pull = hold(meters: u8) | hold_high | drop | let_down

test "however the river is dragged and the switches are turned, each promise is kept" (
  seed: u8,
  deeds: [(Pull, u8, Few); 12],
) {
  set_time_limit(5m)
  var world = World(Valley(seed, houses: village))
  var notary = Notary { homes: places_of(world) }
  for (pull, pause, few) in deeds {
    var time = 1s * pause / tick_by_tick
    match pull {
      :hold(meters) => hold_at(edit world, meters)
      :hold_high => {
        hold_at(edit world, 100)
        time += 50s
      }
      :drop => hold_at(edit world, 0)
      :let_down => let_down(
        edit world,
        within: 5m,
        frames_a_second: tick_by_tick,
        watch: now => notary.look_at(now),
      )
    }

    run_for(edit world, time, frames_a_second: tick_by_tick, watch: now => notary.look_at(now))
    notary.turn(edit world, few * 37)
  }

  let_down(edit world, within: 5m, frames_a_second: tick_by_tick, watch: now => notary.look_at(now))
}

test "a house whose switch is off again may move again" {
  var world = World(Valley(1, houses: village))
  for is_on in [true, false] {
    world.grant(:keep_doorstep(70, is_on))
    bring_to(edit world, 120)
    let_down(edit world)
    expect (moves_of(world, 70)[0] == came_back) == is_on
  }
}

// ## With every switch off

fn stir_in(edit digest: Int, number: Int) {
  digest = (digest * 31 + number).floor_mod(1_000_000_007)
}

// Runs a year, and returns a digest of the river and every joint at each step, and the new street.
fn digest_of_a_year(edit world: World) -> Int {
  var digest = 0
  finish_year(edit world, watch: now => {
    stir_in(edit digest, now.valley.water())
    for at in now.valley.joints { stir_in(edit digest, at.x * 100_000 + at.y) }
  })

  for house in world.valley.plan.street.houses { stir_in(edit digest, house) }
  digest
}

// The digests were taken before there were any switches.
test "the floods are exactly as they were, even if a switch went on and off before the rains" {
  set_time_limit(10m)
  var world = World(Valley(1))
  if each(false, true) {
    for is_on in [true, false] { world.grant(:keep_doorstep(loach, is_on)) }
  }

  expect keeping_of(world, loach) == :off
  for digest in [391_443_235, 885_030_607] { expect digest_of_a_year(edit world) == digest }
  expect is_first_move(moves_of(world, loach)[1])
}
