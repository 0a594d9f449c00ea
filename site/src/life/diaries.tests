import ../rules/point { Point, meter }
import ../running {
  hold_at, hold_for, let_down, loach, one_step, run_for, run_to_season, run_until,
}
import ../world { World }
import ./census { Census }

// ## A plain model, which films a whole flood and then reads each house's entry off the film

data Film { year: Int, before: Census, levels: List<Int> = [], frames: List<Census> = [] }

fn Film.entry_of(self, house: Int, is_over: Bool) -> Entry? {
  if @frames.all(census => census.is_at_rest(house)) { return none }
  first_shared = @frames.first_where(census => census.party_of(house).size > 1)
  Entry {
    flood: Flood { year: @year, crest: try @levels.max() },
    doorstep: @before.households[house].at,
    first_partner: if first_shared is some(census) {
      census.party_of(house).filter(other => other != house).min()
    } else {
      none
    },
    largest_party: try @frames.map(census => Int(census.party_of(house).size)).max(),
    settled_at: if is_over { (try @frames.last()).households[house].at } else { none },
  }
}

// `films` has every flood so far, and `last` is the town at the last step.
type Model { films: List<Film> = [], last: Census, is_settled: Bool = true }

fn Model.look_at(edit self, world: World) {
  before = replace(edit @last, Census(world.valley))
  if replace(edit @is_settled, world.valley.is_settled()) {
    if world.valley.is_settled() { return }
    @films.push(Film { year: world.seasons.year, before })
  }

  edit film = @films[@films.size - 1]
  film.levels.push(world.valley.water())
  film.frames.push(@last)
}

fn Model.check(self, world: World) {
  for house in 0..@last.households.size {
    var entries = List<Entry>()
    for k, film in reverse @films {
      is_over = @is_settled or k < @films.size - 1
      if entries.size < 5 and film.entry_of(house, is_over) is some(entry) { entries.push(entry) }
    }

    expect world.diaries.entries_of(house) == entries
  }
}

type Pull = hold(meters: u8) | hold_low(meters: u8) | let_down | toggle_seasons

test "however the river is dragged, each diary is what a film of the floods would show" (
  seed: u8,
  pulls: [(Pull, u8); 10],
) {
  set_time_limit(5m)
  var world = World(Valley(seed, houses: 50))
  var model = Model { last: Census(world.valley) }
  for (pull, steps) in pulls {
    match pull {
      :hold(meters) => hold_at(edit world, meters)
      :hold_low(meters) => hold_at(edit world, meters % 20)
      :let_down => let_down(edit world, watch: now => model.look_at(now))
      :toggle_seasons => world.grant(:toggle_seasons)
    }

    // After a flood, the next pull comes on the very step that the town settles.
    if pull != :let_down {
      run_for(edit world, one_step * steps, watch: now => model.look_at(now))
    }

    model.check(world)
  }
}

// A smaller village hasn't the timber to reach the first year's crest.
test "through two years of a village's seasons, each diary is what a film of the floods would show" {
  set_time_limit(5m)
  var world = World(Valley(1, houses: 400))
  var model = Model { last: Census(world.valley) }
  run_until(
    edit world,
    now => now.seasons.year == 3,
    within: 1000s,
    watch: now => model.look_at(now),
  )
  model.check(world)
  expect world.diaries.entries_of(0).map(entry => entry.flood)
    == [Flood { year: 2, crest: 180 * meter }, Flood { year: 1, crest: 260 * meter }]
}

// ## The page's town

test "a low flood gets an entry only from the houses that stir, and they keep their last five" {
  set_time_limit(10m)
  var world = World(Valley(1))
  home = world.valley.town.frame.doorsteps[0]
  entry = Entry { flood: Flood { year: 1, crest: 20 * meter }, doorstep: home, settled_at: home }
  for floods in 1..=6 {
    hold_for(edit world, 20, 1m)
    let_down(edit world)
    expect world.diaries.entries_of(0) == List.filled(min(floods, 5), entry)
    expect world.diaries.entries_of(loach).is_empty()
  }
}

test "a river that falls and rises again before the town has settled is one flood" {
  set_time_limit(10m)
  var world = World(Valley(1))
  for (meters, time) in [(260, 150s), (60, 1m), (260, 1m)] { hold_for(edit world, meters, time) }
  let_down(edit world)
  for house, one in Census(world.valley).households {
    [entry] = world.diaries.entries_of(house) else panic("house {house} hasn't just one entry")
    expect entry.flood == Flood { year: 1, crest: 260 * meter }
    expect entry.doorstep == world.valley.town.frame.doorsteps[house] and entry.settled_at == one.at
  }
}

test "a year whose flood is ended by hand is played again, and each flood gets its own entry" {
  set_time_limit(10m)
  var world = World(Valley(1))
  run_to_season(edit world, :ebb)
  let_down(edit world)
  world.grant(:toggle_seasons)
  expect world.seasons.year == 1

  run_to_season(edit world, :ebb)
  [newer, older] = world.diaries.entries_of(loach) else panic("it hasn't two entries")
  expect newer.flood == Flood { year: 1, crest: 260 * meter } and older.flood == newer.flood
  expect newer.settled_at is none and older.settled_at is not none
  expect (newer.largest_party, older.largest_party) == (2486, 2324)
}
