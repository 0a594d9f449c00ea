// The whole simulation, which knows nothing of pictures.
import random { Rng }
import ../rules/point { Point, meter }
import ../rules/town { Town }
import ./bank
import ./builders
import ./crew { Crew, found_town }
import ./plan { Plan }
import ./sharing

pub const steps_per_second = 10
pub const highest_flood = 300 * meter

// How far the river can go in one step, and how far ahead of it the town builds.
const fastest_rise = 70
const fastest_fall = 110
const forecast = 20 * meter

pub type Level = Int where 0 <= it <= highest_flood

// `joints` has the position of each of the frame's joints. The town is settled from when the last
// pole of a flood is back on a raft until the river next rises.
pub type Valley {
  pub readonly town: Town,
  pub readonly plan: Plan,
  pub readonly crew: Crew,
  pub readonly joints: List<Point> = [],
  pub readonly thrift: F64 = 0.0,
  pub readonly is_settled: Bool = true,
  pub readonly is_short_of_timber: Bool = false,
  rng: Rng,
}

pub fn Valley.new(seed: Int, houses: Size = bank.house_count) -> Valley {
  doorsteps = bank.doorsteps(houses)
  (town, crew) = found_town(doorsteps)
  var valley = Valley { town, crew, plan: Plan(doorsteps, seed), rng: random.stream(seed, 1) }
  valley.settle()
  valley
}

pub fn Valley.water(self) -> Int { @town.frame.water }

// Moves everything on by one step, with the river heading for `goal`.
pub fn Valley.step(edit self, goal: Level) {
  if goal > 0 { @is_settled = false }
  if not @is_settled { @build_for(goal) }

  // Nobody pays calls while the town is packing up, as that waits for everyone to be home.
  if (@is_settled or goal > 0) and @rng.chance(F64(@joints.size) / 20_000.0) {
    @crew.visit(edit @town, @rng.below(@joints.size))
  }

  @crew.walk(edit @town, @joints)
}

fn Valley.build_for(edit self, goal: Level) {
  water = @water()
  level = goal.clamp(water, water + forecast)
  if goal < water {
    @plan.trade_doorsteps(@town.frame.doorsteps)
    @thrift = min(@thrift, 1.0)
  }

  sharing.decide(edit @plan, @town.frame, level, @thrift)
  orders = builders.work(edit @town, @plan, level, @joints)
  @is_short_of_timber = @crew.dispatch(edit @town, orders)
  @crew.even_out(edit @town)
  @thrift = sharing.next_thrift(@thrift, @is_short_of_timber)
  @town.flow_to(goal.clamp(water - fastest_fall, water + fastest_rise))
  @joints = @town.frame.positions()

  if level == 0
      and orders.is_empty()
      and @crew.errands.is_empty()
      and @spare_poles() == @town.timber {
    @plan.draw_up(@town.frame.doorsteps)
    @settle()
  }
}

fn Valley.settle(edit self) {
  if not @town.lay_out(@plan.resting_anchors()) { panic("the town settled with poles standing") }
  @joints = @town.frame.positions()
  (@thrift, @is_settled) = (0.0, true)
}

pub fn Valley.spare_poles(self) -> Int { @town.rafts.sum(raft => raft.poles) }
