import ../rules/town { Raft }
import ./bank

// A town whose joints form the plan's trees, but are all still on the ground, with timber to spare.
// Every doorstep is in one place, so that a porter can stock the limbs without a step.
fn folded_up(plan: Plan) -> Town {
  place = Point { x: 0, y: meter }
  rafts = [Raft { x: 0, poles: full_load * plan.groups.size }]
  var town = Town(List.filled(plan.street.houses.size, place), rafts, [place])
  expect town.lay_out(plan.groups.map(group => {
    if group.parent is some(fork) { Anchor.joint(fork) } else { Anchor.bed(0) }
  }))

  for joint in 0..plan.groups.size {
    town.pick_up(0, :raft(0), full_load)
    town.end_step()
    town.put_down(0, :limb(LimbId { joint, role: :bearing }))
  }

  town
}

test "no joint of any full-sized tree goes 10 m in a step, even if every limb swings at once" (
  seed: u8,
) {
  set_time_limit(5m)
  var plan = Plan(bank.doorsteps(2200), seed)
  for id in 0..plan.groups.size { plan.set_bond(id, :together) }

  var town = folded_up(plan), builders = Builders(2200), orders = List<Order>()
  before = town.frame.positions()
  for id in 0..before.size {
    builders.work_on(id, edit town, plan, 260 * meter, before, edit orders)
  }

  after = town.frame.positions()
  expect after.all(at => at.is_within(10 * meter, before[0]))
  expect after.any(at => not at.is_within(5 * meter, before[0]))
}
