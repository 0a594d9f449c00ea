import ./life/census { Census }
import ./shortage { Witness }

test "the report follows a village from its doorsteps into one tree" {
  var world = World(Valley(1, houses: 100))
  world.grant(:follow(12))
  expect Report.of(world).household == "Reed House, no. 13, is at its doorstep."

  world.grant(:hold_river(120))
  for _ in 0..2000 {
    world.advance(0.1, speed: 3.0)
    now = Report.of(world)
    expect now.standing + now.carried + now.spare == 500
  }

  report = Report.of(world)
  expect (report.water, report.legs, report.largest, report.carried) == (120, 1, 100, 0)
  expect report.household == "Reed House, no. 13, shares its legs with 99 others."
  expect report.story().starts_with("Pairs join into dozens")

  world.grant(:pull_back)
  expect Report.of(world).caption() is none
  world.grant(:nudge_river(20))
  expect (Report.of(world).caption() else "").starts_with("The river is rising to 140 m")

  world.grant(:hold_river(0))
  while world.valley.water() == 120 * meter { world.advance(one_tick) }
  expect Report.of(world).story().starts_with("The houses climb down")
}

test "houses that are left high above a lowered river are still said to be climbing down" {
  var world = World(Valley(1, houses: 100))
  for meters in [100, 3] {
    world.grant(:hold_river(meters))
    while world.valley.water() != meters * meter { world.advance(0.2) }
  }

  expect Report.of(world).story().starts_with("The houses climb down")
}

test "a lowered river that's held still has a grove again, and still ebbs when it's handed back" {
  set_time_limit(5m)
  var world = World(Valley(1))
  world.grant(:hold_river(260))
  for _ in 0..200 * 5 { world.advance(0.2) }
  world.grant(:nudge_river(-20))
  world.advance(0.2)
  expect Report.of(world).story().starts_with("The houses climb down")

  // The words change once, and don't flicker.
  var stories = List<Text>()
  for _ in 0..60 * 5 {
    world.advance(0.2)
    story = Report.of(world).story()
    if stories.last() != story { stories.push(story) }
  }

  expect Report.of(world).water == 240 and stories[1..] == ["The town stands as a grove."]
  world.grant(:toggle_seasons)
  for _ in 0..5 { world.advance(0.2) }
  now = Report.of(world)
  expect now.season == :ebb and now.water < 240 and now.story().starts_with("The houses climb down")
}

const one_tick = 1.0 / 60.0

// The next plan has a tree more than this one, and so a joint fewer.
test "the house on the last joint can be followed through the moment that the town settles" {
  var world = World(Valley(6, houses: 2500))
  last_joint = world.valley.joints.size - 1
  world.grant(:follow(world.valley.plan.house_on(last_joint) else panic("forks come first")))
  world.grant(:hold_river(1))
  while world.valley.is_settled { world.advance(one_tick) }
  world.grant(:hold_river(0))
  while not world.valley.is_settled { world.advance(one_tick) }

  expect world.valley.joints.size == last_joint
  expect Report.of(world).household == "Otter House, no. 2,500, is at its doorstep."
}

type Meters = Int where 0 <= it <= 260

test "what's said of a house on any tick doesn't depend on when it was chosen" (
  seed: u8,
  house: u8,
  meters: Meters,
  steps: u8,
) {
  set_time_limit(120s)
  var world = World(Valley(seed, houses: 40))
  world.grant(:follow(house))
  world.grant(:hold_river(meters))
  while world.valley.town.steps < steps or not world.valley.is_settled {
    if world.valley.town.steps == steps { world.grant(:hold_river(0)) }
    world.advance(one_tick)

    var newcomer = copy world
    newcomer.grant(:follow(house))
    expect Report.of(world).household == Report.of(newcomer).household
  }
}

test "in the page's first flood, nobody shares or hears of a shortage until 5,000 poles are left" {
  set_time_limit(5m)
  var world = World(Valley(1)), now = Report.of(world)
  while now.largest == 1 and not now.story().contains("run out") {
    world.advance(0.2)
    now = Report.of(world)
  }

  expect now.spare <= 5000
  expect now.story() == "The spare timber has run out, so neighbors lean together."
}

type Houses = Int where 20 <= it <= 300

test "on every tick of any flood, a village's sharing and its story agree with the count" (
  seed: u8,
  houses: Houses,
  drags: [(Meters, u8); 4],
) {
  set_time_limit(5m)
  var world = World(Valley(seed, houses: houses)), witness = Witness()
  for (meters, steps) in drags {
    world.grant(:hold_river(meters))
    for _ in 0..Int(steps) * valley.ticks_per_step {
      world.advance(one_tick)
      witness.look_at(world)
    }
  }
}

test "the houses are said to climb down, or the last poles to go home, only while they do" (
  seed: u8,
  drags: [(Meters?, u8); 5],
) {
  set_time_limit(5m)
  var world = World(Valley(seed, houses: 60)), went_down_at = -10.0
  var census = Census(world.valley)
  for (meters, steps) in drags {
    world.grant(:hold_river(meters else 0))
    for _ in 0..Int(steps) * 2 {
      water = world.valley.water()
      world.advance(0.2)
      before = replace(edit census, Census(world.valley))
      has_fallen = world.valley.water() < water
      houses = List.filled_by(60, house => Int(house))
      if has_fallen or houses.any(k => census.households[k].at.y < before.households[k].at.y) {
        went_down_at = world.time
      }

      story = Report.of(world).story()
      is_over = world.valley.water() == 0
        and world.seasons.goal == 0
        and houses.all(house => census.is_at_rest(house))
      if is_over {
        expect story.contains(
          if world.valley.is_settled { "each on its doorstep" } else { "last poles" }
        )
      } else if story.contains("climb down") {
        expect world.time - went_down_at <= 5.0
      } else {
        expect not has_fallen and not story.contains("last poles")
      }
    }
  }
}

test "once poles are spare again, the sharing is told of in other words until the town settles" {
  var world = World(Valley(1, houses: 100)), stories = List<Text>()
  for meters in [40, 8, 40, 0, 40] {
    world.grant(:hold_river(meters))
    for _ in 0..100 * 60 {
      world.advance(one_tick)
      story = Report.of(world).story()
      if story.contains("lean together") and stories.last() != story { stories.push(story) }
    }
  }

  run_out = "The spare timber has run out, so neighbors lean together."
  custom = "Sharing is the custom now, and neighbors lean together."
  expect stories == [run_out, custom, run_out, custom]
}

test "the caption counts those who are really on the same leg, at every step of a flood" {
  var world = World(Valley(1, houses: 100))
  world.grant(:follow(12))
  for meters in [120, 0] {
    world.grant(:hold_river(meters))
    for _ in 0..1500 {
      step = world.valley.town.steps
      while world.valley.town.steps == step { world.advance(one_tick) }
      caption = Report.of(world).household else panic("it's followed")
      match Census(world.valley).party_of(12).size - 1 {
        0 => expect not caption.contains("shares")
        1 => expect caption.ends_with("shares its legs with a neighbor.")
        others => expect caption.ends_with("shares its legs with {others} others.")
      }
    }
  }
}

test "paused on any tick, the diary is as far along as the caption and the gauge" {
  var world = World(Valley(1, houses: 100))
  world.grant(:follow(12))
  world.grant(:hold_river(120))
  while world.valley.water() < 120 * meter {
    world.advance(one_tick)
    now = Report.of(world)
    entry = now.diary?.entries.first()
    is_sharing = (now.household else "").contains("shares")
    expect is_sharing == (entry?.first_partner is not none)
    if entry is some(newest) { expect newest.flood.crest / meter == now.water }
  }
}
