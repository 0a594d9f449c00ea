import ./life/census { Census }
import ./running {
  Meters, bring_to, hold_at, hold_for, let_down, one_step, run_for, run_to_step, run_until,
  tick_by_tick,
}
import ./shortage { Witness }

test "the report follows a village from its doorsteps into one tree" {
  var world = World(Valley(1, houses: 100))
  world.grant(:follow(12))
  expect Report.of(world).household == "Reed House, no. 13, is at its doorstep."

  hold_at(edit world, 120)
  run_for(edit world, 200s, frames_a_second: 10, speed: 3.0, watch: seen => {
    now = Report.of(seen)
    expect now.standing + now.carried + now.spare == 500
  })

  report = Report.of(world)
  expect (report.water, report.legs, report.largest_group, report.carried) == (120, 1, 100, 0)
  expect report.household == "Reed House, no. 13, shares its legs with 99 others."
  expect report.story().starts_with("Pairs join into dozens")

  world.grant(:pull_back)
  expect Report.of(world).caption() is none
  world.grant(:nudge_river(20))
  expect (Report.of(world).caption() else "").starts_with("The river is rising to 140 m")

  hold_at(edit world, 0)
  run_until(edit world, now => now.valley.water() != 120 * meter, frames_a_second: tick_by_tick)
  expect Report.of(world).story().starts_with("The houses climb down")
}

test "houses that are left high above a lowered river are still said to be climbing down" {
  var world = World(Valley(1, houses: 100))
  for meters in [100, 3] { bring_to(edit world, meters) }
  expect Report.of(world).story().starts_with("The houses climb down")
}

test "a lowered river that's held still has a grove again, and still ebbs when it's handed back" {
  set_time_limit(5m)
  var world = World(Valley(1))
  hold_for(edit world, 260, 200s)
  world.grant(:nudge_river(-20))
  run_for(edit world, one_step)
  expect Report.of(world).story().starts_with("The houses climb down")

  // The words change once, and don't flicker.
  var stories = List<Text>()
  run_for(edit world, 1m, watch: seen => {
    story = Report.of(seen).story()
    if stories.last() != story { stories.push(story) }
  })

  expect Report.of(world).water == 240 and stories[1..] == ["The town stands as a grove."]
  world.grant(:toggle_seasons)
  run_for(edit world, 1s)
  now = Report.of(world)
  expect now.season == :ebb and now.water < 240 and now.story().starts_with("The houses climb down")
}

test "↑ on a river that's been sent far down only raises its target, and it goes on falling" {
  set_time_limit(5m)
  var world = World(Valley(1))
  hold_for(edit world, 260, 200s)
  hold_for(edit world, 0, 2s)
  world.grant(:nudge_river(20))
  var water = copy world.valley.water()
  run_for(edit world, 100s, watch: now => {
    expect now.valley.water() <= replace(edit water, now.valley.water())
  })

  expect water == 20 * meter and Report.of(world).story().starts_with("The houses climb down")
  run_for(edit world, 50s)
  expect Report.of(world).story()
    == "Pairs join into dozens, and divers go down for the freed poles."
  world.grant(:toggle_seasons)
  expect Report.of(world).season == :ebb
}

// The next plan has a tree more than this one, and so a joint fewer.
test "the house on the last joint can be followed through the moment that the town settles" {
  var world = World(Valley(6, houses: 2500))
  last_joint = world.valley.joints.size - 1
  world.grant(:follow(world.valley.plan.house_on(last_joint) else panic("forks come first")))
  hold_at(edit world, 1)
  run_until(edit world, now => not now.valley.is_settled(), frames_a_second: tick_by_tick)
  let_down(edit world, frames_a_second: tick_by_tick)

  expect world.valley.joints.size == last_joint
  expect Report.of(world).household == "Otter House, no. 2,500, is at its doorstep."
}

fn check_against_a_newcomer(world: World, house: Int) {
  var newcomer = copy world
  newcomer.grant(:follow(house))
  expect Report.of(world).household == Report.of(newcomer).household
}

test "what's said of a house on any tick doesn't depend on when it was chosen" (
  seed: u8,
  house: u8,
  meters: Meters,
  steps: u8,
) {
  set_time_limit(120s)
  var world = World(Valley(seed, houses: 40))
  world.grant(:follow(house))
  hold_at(edit world, meters)
  run_to_step(edit world, steps, watch: now => check_against_a_newcomer(now, house))
  let_down(
    edit world,
    frames_a_second: tick_by_tick,
    watch: now => check_against_a_newcomer(now, house),
  )
}

test "in the page's first flood, nobody shares or hears of a shortage until 5,000 poles are left" {
  set_time_limit(5m)
  var world = World(Valley(1))
  run_until(edit world, seen => {
    report = Report.of(seen)
    report.largest_group > 1 or report.story().contains("run out")
  })

  now = Report.of(world)
  expect now.spare <= 5000
  expect now.story() == "The spare timber has run out, so neighbors lean together."
}

type Houses = Int where 20 <= it <= 300

test "on every tick of any flood, a village's sharing and its story agree with the count" (
  seed: u8,
  houses: Houses,
  drags: [(Meters, u8); 4],
) {
  set_time_limit(5m)
  var world = World(Valley(seed, houses: houses)), witness = Witness()
  for (meters, steps) in drags {
    hold_at(edit world, meters)
    run_for(
      edit world,
      one_step * steps,
      frames_a_second: tick_by_tick,
      watch: now => witness.look_at(now),
    )
  }
}

test "the houses are said to climb down, or the last poles to go home, only while they do" (
  seed: u8,
  drags: [(Meters?, u8); 5],
) {
  set_time_limit(5m)
  var world = World(Valley(seed, houses: 60)), went_down_at = -10.0
  var census = Census(world.valley)
  for (meters, steps) in drags {
    hold_at(edit world, meters else 0)
    for _ in 0..Int(steps) * 2 {
      water = world.valley.water()
      run_for(edit world, one_step)
      before = replace(edit census, Census(world.valley))
      has_fallen = world.valley.water() < water
      houses = List.filled_by(60, house => Int(house))
      if has_fallen or houses.any(k => census.households[k].at.y < before.households[k].at.y) {
        went_down_at = world.time
      }

      story = Report.of(world).story()
      is_over = world.valley.water() == 0
        and world.seasons.goal == 0
        and houses.all(house => census.is_at_rest(house))
      if is_over {
        expect story.contains(
          if world.valley.is_settled() { "each on its doorstep" } else { "last poles" }
        )
      } else if story.contains("climb down") {
        expect world.time - went_down_at <= 5.0
      } else {
        expect not has_fallen and not story.contains("last poles")
      }
    }
  }
}

test "once poles are spare again, the sharing is told of in other words until the town settles" {
  var world = World(Valley(1, houses: 100)), stories = List<Text>()
  for meters in [40, 8, 40, 0, 40] {
    hold_at(edit world, meters)
    run_for(edit world, 100s, frames_a_second: tick_by_tick, watch: now => {
      story = Report.of(now).story()
      if story.contains("lean together") and stories.last() != story { stories.push(story) }
    })
  }

  run_out = "The spare timber has run out, so neighbors lean together."
  custom = "Sharing is the custom now, and neighbors lean together."
  expect stories == [run_out, custom, run_out, custom]
}

test "the caption counts those who are really on the same leg, at every step of a flood" {
  var world = World(Valley(1, houses: 100))
  world.grant(:follow(12))
  for meters in [120, 0] {
    hold_at(edit world, meters)
    for _ in 0..1500 {
      run_to_step(edit world, world.valley.town.steps + 1)
      caption = Report.of(world).household else panic("it's followed")
      match Census(world.valley).party_of(12).size - 1 {
        0 => expect not caption.contains("shares")
        1 => expect caption.ends_with("shares its legs with a neighbor.")
        others => expect caption.ends_with("shares its legs with {others} others.")
      }
    }
  }
}

test "paused on any tick, the diary is as far along as the caption and the gauge" {
  var world = World(Valley(1, houses: 100))
  world.grant(:follow(12))
  hold_at(edit world, 120)
  run_until(edit world, seen => {
    now = Report.of(seen)
    entry = now.diary?.entries.first()
    is_sharing = (now.household else "").contains("shares")
    expect is_sharing == (entry?.first_partner is not none)
    if entry is some(newest) { expect newest.flood.crest / meter == now.water }
    now.water == 120
  }, frames_a_second: tick_by_tick)
}
