// Who will share legs with whom in this flood. The street is cut into a few groups, one for each
// tree, and each group is cut in two again and again, down to single houses. Every group has the
// joint with the same number in the town's frame.
import random { Rng }
import ../rules/limb { Anchor }
import ../rules/point { Point }
import ../rules/street { Street }

// Whether a group's two halves stand on one set of legs. A single house is always together.
pub type Bond = apart | joining | together | parting

// The doorsteps that a group will go home to. `foot` is one near their center, where its legs
// would stand, and `top` is the height of the highest.
pub data Patch {
  first: Size = 0,
  size: Size,
  foot: Size = 0,
  center: Point = point.zero,
  top: Int = 0,
}

pub fn Patch.has(self, doorstep: Size) -> Bool { @first <= doorstep < @first + @size }

// `whim` is a random number from 0 to 1, which keeps neighbors from all acting alike.
pub data Group {
  parent: Size?,
  halves: (Size, Size)? = none,
  patch: Patch,
  whim: F64,
  bond: Bond,
  will_trade: Bool = false,
}

// The square root of the number of houses, to which all of a group's lengths are proportional.
pub fn Group.girth(self) -> F64 { F64(@patch.size).sqrt() }

// Whether its joint has a house on it, and isn't a fork.
pub fn Group.is_house(self) -> Bool { @halves is none }

// The number of the doorstep that a house will go home to.
pub fn Group.doorstep(self) -> Size { @patch.first }

pub fn Group.shares_a_leg(self) -> Bool { @bond is :together | :parting }

// `draft` changes whenever houses get different joints, and `edition` whenever they get different
// joints or doorsteps.
pub type Plan {
  pub readonly groups: List<Group> = [],
  pub readonly street: Street,
  pub readonly draft: Int = 0,
  pub readonly edition: Int = 0,
  rng: Rng,
}

pub fn Plan.new(doorsteps: [Point], seed: Int) -> Plan {
  var plan = Plan { street: Street(doorsteps.size), rng: random.new(seed) }
  plan.draw_up(doorsteps)
  plan
}

// Forgets the last flood's groups and trades, and chooses new groups.
pub fn Plan.draw_up(edit self, doorsteps: [Point]) {
  @street.settle()
  @groups.clear()
  @draft += 1
  var left = doorsteps.size
  for trees in reverse 1..=doorsteps.size.ceil_div(@rng.between(2200, 2900)) {
    size = if trees == 1 { left } else { left * @rng.between(82, 118) / (100 * trees) }
    _ = @add_group(none, size)
    left -= size
  }

  @survey(doorsteps)
}

fn Plan.add_group(edit self, parent: Size?, size: Size) -> Size {
  decreases size

  id = @groups.size
  bond: Bond = if size == 1 { :together } else { :apart }
  @groups.push(Group { parent, patch: Patch { size }, whim: @rng.float(), bond })
  if size > 1 {
    share = (size * @rng.between(25, 75) / 100).clamp(1, size - 1)
    halves = (@add_group(id, share), @add_group(id, size - share))
    @groups[id].halves = halves
  }

  id
}

// Gives each group its patch of the street.
fn Plan.survey(edit self, doorsteps: [Point]) {
  var next_tree = 0
  for id in 0..@groups.size {
    var first = @groups[id].patch.first
    size = @groups[id].patch.size
    if @groups[id].parent is none { (first, next_tree) = (next_tree, next_tree + size) }

    @groups[id].patch = patch_of(doorsteps, first, size)
    if @groups[id].halves is some((earlier, later)) {
      @groups[earlier].patch.first = first
      @groups[later].patch.first = first + @groups[earlier].patch.size
    }
  }

  @edition += 1
}

fn patch_of(doorsteps: [Point], first: Size, size: Size) -> Patch {
  own = doorsteps[first..first + size]
  center = Point { x: own.sum(at => at.x) / size, y: own.sum(at => at.y) / size }
  var nearest = 0, top = 0
  for k, at in own {
    if at.minus(center).length_squared() < own[nearest].minus(center).length_squared() {
      nearest = k
    }

    top = max(top, at.y)
  }

  Patch { first, size, foot: first + nearest, center, top }
}

// What each joint rests on while every house is on its doorstep. A fork that isn't in use yet lies
// under one of its houses, ready to take over that house's legs.
pub fn Plan.resting_anchors(self) -> List<Anchor> {
  var anchors = List<Anchor>(), feet = List<Size>()
  for group in @groups {
    if group.parent is some(parent) and group.patch.has(feet[parent]) {
      anchors.push(:joint(parent))
      feet.push(feet[parent])
    } else {
      anchors.push(:bed(group.patch.foot))
      feet.push(group.patch.foot)
    }
  }

  anchors
}

// Whether the group has no part in a larger one just now.
pub fn Plan.is_alone(self, id: Size) -> Bool {
  parent = @groups[id].parent else return true
  @groups[parent].bond == :apart
}

// Two halves that have sheltered together may decide to trade doorsteps. Large ones are likelier
// to, which moves the town's colors in patches and doesn't grind them to a speckle.
pub fn Plan.set_bond(edit self, id: Size, bond: Bond) {
  @groups[id].bond = bond
  @groups[id].will_trade =
    bond == :together and @rng.chance(min(F64(@groups[id].patch.size) / 400.0, 0.6))
}

pub spec fn only_switch_turned(before: Plan, after: Plan, house: Int, is_on: Bool) -> Bool {
  identical(after, Plan { ..before, street: after.street })
    and street.only_switch_turned(before.street, after.street, house, is_on)
}

pub fn Plan.keep_doorstep(edit self, house: Int, is_on: Bool) {
  claim only_switch_turned(old self, self, house, is_on)

  @street.keep(house, is_on)
}

// Makes the trades that have been decided on, as the river starts to fall. Any that the street
// refuses are forgotten.
pub fn Plan.trade_doorsteps(edit self, doorsteps: [Point]) {
  if not @groups.any(group => group.will_trade) { return }

  // Halves go before the groups that they're in, so each patch is still right when its turn comes.
  for id in reverse 0..@groups.size {
    if not replace(edit @groups[id].will_trade, false) { continue }
    (earlier, later) = @groups[id].halves else continue
    patch = @groups[id].patch
    if @street.trade(patch.first, @groups[later].patch.first, patch.first + patch.size) {
      @groups[id].halves = (later, earlier)
    }
  }

  @survey(doorsteps)
}

// The house on a joint, or none for a fork.
pub fn Plan.house_on(self, id: Size) -> Int? {
  if @groups[id].is_house() { @street.houses[@groups[id].doorstep()] } else { none }
}

pub fn Plan.joint_of(self, house: Int) -> Size {
  for id in 0..@groups.size {
    if @house_on(id) == house { return id }
  }

  panic("every house has a joint")
}
