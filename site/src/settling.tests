// How soon a flood is over, once every house is home.
import random
import ./life/valley { Valley }
import ./report { Report }
import ./rules/point { meter }
import ./running { hold_for, let_down, one_step, run_for, run_until }
import ./world { World }

fn is_any_house_out(world: World) -> Bool {
  for id in 0..world.valley.joints.size {
    if world.valley.plan.house_on(id) is not none and not world.parties.is_at_rest(id) {
      return true
    }
  }

  false
}

// Lets the river down, and returns how long the town takes to settle after its last house is home.
fn seconds_to_settle(edit world: World) -> F64 {
  var home_at = world.time, was_out = is_any_house_out(world)
  let_down(edit world, watch: now => {
    if replace(edit was_out, is_any_house_out(now)) { home_at = now.time }
    if now.time > home_at and not now.valley.is_settled() and now.valley.water() == 0 {
      expect Report.of(now).story()
        == "Every house is home, and the last poles go back to the rafts."
    }
  })

  world.time - home_at
}

test "four seconds at 260 m are over in 25, and the next flood gets an entry of its own" {
  set_time_limit(5m)
  var world = World(Valley(1))
  hold_for(edit world, 260, 4s)
  hold_for(edit world, 0, 25s)
  expect Report.of(world).story() == "Ten thousand houses, each on its doorstep."

  hold_for(edit world, 0, 35s)
  hold_for(edit world, 10, 30s)
  _ = seconds_to_settle(edit world)
  [newer, _] = world.diaries.entries_of(0) else panic("it hasn't two entries")
  expect newer.flood.crest == 10 * meter
}

test "a small flood is over within 20 s of its last house getting home, and its timber goes back" {
  set_time_limit(5m)
  (meters, seconds) = each((31, 60), (20, 60), (35, 60), (38, 60), (45, 60), (260, 6), (260, 15))
  var world = World(Valley(1))
  hold_for(edit world, meters, 1s * seconds)
  expect seconds_to_settle(edit world) <= 20.0

  world.grant(:toggle_seasons)
  run_until(edit world, now => now.seasons.season != :dry, within: 40s)
  expect world.seasons.season == :rains
  expect world.valley.town.rafts.map(raft => Int(raft.poles)) == List.filled(40, 1250)
}

// It takes the whole town for a porter to be a minute from home, so these are drawn by hand. With
// no dry season between them, the floods leave the rafts more and more uneven.
test "any flood is over within 20 s of its last house getting home, whatever the last one left" {
  set_time_limit(10m)
  seed = each(1, 2, 3)
  var world = World(Valley(seed)), rng = random.new(seed)
  for _ in 0..8 {
    for _ in 0..=rng.below(3) {
      meters = [rng.below(50), rng.between(28, 45), 260][rng.below(3)]
      hold_for(edit world, meters, one_step * rng.between(1, 100))
    }

    expect seconds_to_settle(edit world) <= 20.0
  }
}

test "a river that's raised while the last poles go back is still the same flood" {
  set_time_limit(5m)
  var world = World(Valley(1))
  hold_for(edit world, 31, 1m)
  hold_for(edit world, 0, 7s)
  expect Report.of(world).story() == "Every house is home, and the last poles go back to the rafts."

  hold_for(edit world, 10, 1s)
  expect Report.of(world).story() == "People lash on poles, and the houses shin upward."
  run_for(edit world, 29s)
  let_down(edit world)
  expect world.diaries.entries_of(0).map(entry => entry.flood.crest) == [31 * meter]
}
