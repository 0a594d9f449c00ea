// A visitor who checks the story of the shortage against the count of spare poles, knowing nothing
// of how the town decides.
import ./report { Report }
import ./world { World }

// What they've seen in this flood.
pub type Witness { has_run_out: Bool = false, has_been_told: Bool = false, is_over: Bool = false }

pub fn Witness.new() -> Witness { Witness {} }

pub fn Witness.look_at(edit self, world: World) {
  now = Report.of(world)
  expect now.standing + now.carried + now.spare == world.valley.town.timber
  if now.stage == :settled { self = Witness() }

  is_low = now.spare * 10 <= world.valley.town.timber
  if is_low { @has_run_out = true }
  is_sharing = world.valley.plan.groups.any(group => group.patch.size > 1 and group.bond != :apart)
  expect @has_run_out or not is_sharing

  // Once the count has belied it, it isn't said again.
  if now.story().contains("run out") {
    expect is_low and not @is_over
    @has_been_told = true
  } else if @has_been_told and not is_low {
    @is_over = true
  }

  if is_sharing { expect not now.story().contains("shin upward") }
}
