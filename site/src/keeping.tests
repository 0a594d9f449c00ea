// Houses that keep their doorsteps, and the floods of a town in which none does.
import ./life/valley { Valley }
import ./world { World }

// ## With every switch off

fn stir_in(edit digest: Int, number: Int) {
  digest = (digest * 31 + number).floor_mod(1_000_000_007)
}

// Runs a year, and returns a digest of the river and every joint at each step, and the new street.
fn digest_of_a_year(edit world: World) -> Int {
  (year, deadline) = (world.seasons.year, world.time + 600.0)
  var digest = 0
  while world.seasons.year == year and world.time < deadline {
    world.advance(0.2)
    stir_in(edit digest, world.valley.water())
    for at in world.valley.joints { stir_in(edit digest, at.x * 100_000 + at.y) }
  }

  for house in world.valley.plan.street.houses { stir_in(edit digest, house) }
  digest
}

// The digests were taken before there were any switches.
test "until a switch is turned on, the floods are exactly as they were" {
  set_time_limit(10m)
  var world = World(Valley(1))
  for digest in [391_443_235, 885_030_607] { expect digest_of_a_year(edit world) == digest }
}
