import ../rules/point { Point, meter }
import ../world { World }
import ./census { Census }

// ## A plain model, which films a whole flood and then reads each house's entry off the film

data Film { year: Int, before: Census, levels: List<Int> = [], frames: List<Census> = [] }

fn Film.entry_of(self, house: Int, is_over: Bool) -> Entry? {
  if @frames.all(census => census.is_at_rest(house)) { return none }
  first_shared = @frames.first_where(census => census.party_of(house).size > 1)
  Entry {
    flood: Flood { year: @year, crest: try @levels.max() },
    doorstep: @before.households[house].at,
    first_partner: if first_shared is some(census) {
      census.party_of(house).filter(other => other != house).min()
    } else {
      none
    },
    largest_party: try @frames.map(census => Int(census.party_of(house).size)).max(),
    settled_at: if is_over { (try @frames.last()).households[house].at } else { none },
  }
}

// `films` has every flood so far, and `last` is the town at the last step.
type Model { films: List<Film> = [], last: Census, is_settled: Bool = true }

fn Model.watch_a_step(edit self, edit world: World) {
  world.advance(0.2)
  before = replace(edit @last, Census(world.valley))
  if replace(edit @is_settled, world.valley.is_settled) {
    if world.valley.is_settled { return }
    @films.push(Film { year: world.seasons.year, before })
  }

  edit film = @films[@films.size - 1]
  film.levels.push(world.valley.water())
  film.frames.push(@last)
}

fn Model.check(self, world: World) {
  for house in 0..@last.households.size {
    var entries = List<Entry>()
    for k, film in reverse @films {
      is_over = @is_settled or k < @films.size - 1
      if entries.size < 5 and film.entry_of(house, is_over) is some(entry) { entries.push(entry) }
    }

    expect world.diaries.entries_of(house) == entries
  }
}

type Pull = hold(meters: u8) | hold_low(meters: u8) | let_down | toggle_seasons

test "however the river is dragged, each diary is what a film of the floods would show" (
  seed: u8,
  pulls: [(Pull, u8); 10],
) {
  set_time_limit(5m)
  var world = World(Valley(seed, houses: 50))
  var model = Model { last: Census(world.valley) }
  for (pull, steps) in pulls {
    world.grant(match pull {
      :hold(meters) => :hold_river(meters)
      :hold_low(meters) => :hold_river(meters % 20)
      :let_down => :hold_river(0)
      :toggle_seasons => :toggle_seasons
    })

    // The next pull comes on the very step that the town settles.
    for _ in 0..(if pull == :let_down { 1500 } else { Int(steps) }) {
      model.watch_a_step(edit world)
      if pull == :let_down and world.valley.is_settled { break }
    }

    model.check(world)
  }
}

// A smaller village hasn't the timber to reach the first year's crest.
test "so it is through two years of a village's seasons" {
  set_time_limit(5m)
  var world = World(Valley(1, houses: 400))
  var model = Model { last: Census(world.valley) }
  while world.seasons.year < 3 {
    model.watch_a_step(edit world)
    if world.time > 1000.0 { panic("year {world.seasons.year} is stuck") }
  }

  model.check(world)
  expect world.diaries.entries_of(0).map(entry => entry.flood)
    == [Flood { year: 2, crest: 180 * meter }, Flood { year: 1, crest: 260 * meter }]
}

// ## The page's town

fn hold_for(edit world: World, meters: Int, seconds: Int) {
  world.grant(:hold_river(meters))
  for _ in 0..seconds * 5 { world.advance(0.2) }
}

fn let_down(edit world: World) {
  world.grant(:hold_river(0))
  deadline = world.time + 600.0
  while not world.valley.is_settled and world.time < deadline { world.advance(0.2) }
  expect world.valley.is_settled
}

test "a low flood gets an entry only from the houses that stir, and they keep their last five" {
  set_time_limit(10m)
  var world = World(Valley(1))
  home = world.valley.town.frame.doorsteps[0]
  entry = Entry { flood: Flood { year: 1, crest: 20 * meter }, doorstep: home, settled_at: home }
  for floods in 1..=6 {
    hold_for(edit world, 20, 60)
    let_down(edit world)
    expect world.diaries.entries_of(0) == List.filled(min(floods, 5), entry)
    expect world.diaries.entries_of(5255).is_empty()
  }
}

test "a river that falls and rises again before the town has settled is one flood" {
  set_time_limit(10m)
  var world = World(Valley(1))
  for (meters, seconds) in [(260, 150), (60, 60), (260, 60)] {
    hold_for(edit world, meters, seconds)
  }

  let_down(edit world)
  for house, one in Census(world.valley).households {
    [entry] = world.diaries.entries_of(house) else panic("house {house} hasn't just one entry")
    expect entry.flood == Flood { year: 1, crest: 260 * meter }
    expect entry.doorstep == world.valley.town.frame.doorsteps[house] and entry.settled_at == one.at
  }
}
