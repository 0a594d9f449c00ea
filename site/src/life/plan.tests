import ../rules/frame { Frame }
import ./bank

fn houses_by_joint(plan: Plan) -> List<Int?> {
  List.filled_by(plan.groups.size, id => plan.house_on(id))
}

test "a new plan rests every house on its own doorstep" (seed: u8) {
  doorsteps = bank.doorsteps(60)
  plan = Plan(doorsteps, seed)
  var frame = Frame(doorsteps)
  expect frame.lay_out(plan.resting_anchors())

  expect Set.of(houses_by_joint(plan).filter_map(house => house)).size == 60
  for id, house in houses_by_joint(plan) {
    if house is some(number) { expect frame.position(id) == doorsteps[number] }
  }
}

test "trades give houses new doorsteps, and leave each on its own joint" {
  doorsteps = bank.doorsteps(900)
  var plan = Plan(doorsteps, each(1, 2, 3))
  before = houses_by_joint(plan)
  plan.trade_doorsteps(doorsteps)
  expect plan.street.houses == Street(900).houses

  for id in 0..plan.groups.size { plan.set_bond(id, :together) }
  plan.trade_doorsteps(doorsteps)
  expect plan.street.houses != Street(900).houses
  expect houses_by_joint(plan) == before
}

test "trades leave kept houses at their doorsteps, and each house on its own joint" (
  seed: u8,
  kept: [u8; 3],
) {
  doorsteps = bank.doorsteps(900)
  var plan = Plan(doorsteps, seed)
  before = houses_by_joint(plan)
  for house in kept { plan.keep_doorstep(Int(house) * 3, true) }
  for id in 0..plan.groups.size { plan.set_bond(id, :together) }
  plan.trade_doorsteps(doorsteps)
  expect kept.all(house => plan.street.houses[Int(house) * 3] == Int(house) * 3)
  expect plan.street.houses != Street(900).houses and houses_by_joint(plan) == before
}
