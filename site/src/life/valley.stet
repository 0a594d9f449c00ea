// The whole simulation, which knows nothing of pictures.
import random { Rng }
import ../rules/point { Point, meter }
import ../rules/street
import ../rules/town { Town }
import ./bank
import ./builders { Builders }
import ./course { Course }
import ./crew { Crew, Order, Policy, found_town, small_job }
import ./plan { Plan }
import ./sharing { Supply }

pub const steps_per_second = 5
pub const highest_flood = 260 * meter

// How far the river can go in one step, and how far ahead of it the town builds.
const fastest_rise = 140
const fastest_fall = 220
const forecast = 20 * meter

pub type Level = Int where 0 <= it <= highest_flood

// `joints` has the position of each of the frame's joints, and `waterline` the river's level, as of
// when the houses last moved.
pub type Valley {
  pub readonly town: Town,
  pub readonly plan: Plan,
  pub readonly crew: Crew,
  pub readonly joints: List<Point> = [],
  pub readonly waterline: Int = 0,
  pub readonly course: Course = Course(),
  pub readonly supply: Supply = :ample,
  thrift: F64 = 0.0,
  is_short_of_timber: Bool = false,
  pub readonly tick: Tick = 0,
  builders: Builders,
  rng: Rng,
}
  claim if @course.stage == :settled { @supply == :ample }
  claim if @supply == :ample { @thrift == 0.0 }
  claim @town.frame.water <= @waterline

  // So it's never too late to keep a doorstep in a settled town.
  claim if @course.stage == :settled { @plan.street.settled == @plan.street.houses }

pub fn Valley.new(seed: Int, houses: Size = bank.house_count) -> Valley {
  doorsteps = bank.doorsteps(houses)
  (town, crew) = found_town(doorsteps)
  var valley = Valley {
    town,
    crew,
    plan: Plan(doorsteps, seed),
    builders: Builders(houses),
    rng: random.stream(seed, 1),
  }

  valley.settle()
  valley
}

pub fn Valley.water(self) -> Int { @town.frame.water }

pub fn Valley.is_settled(self) -> Bool { @course.stage == :settled }

pub spec fn only_switch_turned(before: Valley, after: Valley, house: Int, is_on: Bool) -> Bool {
  identical(after, Valley { ..before, plan: after.plan })
    and plan.only_switch_turned(before.plan, after.plan, house, is_on)
}

pub fn Valley.keep_doorstep(edit self, house: Int, is_on: Bool) {
  claim only_switch_turned(old self, self, house, is_on)

  @plan.keep_doorstep(house, is_on)
}

// ## A step

// A step is too much work for one frame, so it's done in ticks, each of which does one part. Most
// of them each build one stretch of the town.
pub type Part = prepare | build(stretch: Int) | move | walk | finish

pub const ticks_per_step = 12
const stretches = 8

pub type Tick = Int where 0 <= it < ticks_per_step

pub fn Valley.next_part(self) -> Part {
  match @tick {
    0 => :prepare
    1..=8 => :build(@tick - 1)
    9 => :move
    10 => :walk
    11 => :finish
  }
}

// Does the next part of a step, with the river heading for `goal`.
pub fn Valley.run_tick(edit self, goal: Level) {
  // The town's clock moves once in twelve ticks, so no helper can win its porters an extra stride.
  claim Town.end_step.calls.size == (if old @tick == 11 { 1 } else { 0 })
  claim @tick == (old @tick + 1) % 12

  // The river moves once in a step at most. It only falls on the first tick, which leaves it below
  // the waterline until the houses move, and it only rises then, from the waterline itself.
  claim Town.flow_to.calls.size <= (if old @tick is 0 | 9 { 1 } else { 0 })
  claim @water() >= old @water() or old @tick == 0
  claim @water() <= old @water() or (old @tick == 9 and old @water() == old @waterline)
  claim old @tick == 9 or @waterline == old @waterline

  // It keeps to its speed, and never goes against the way that it's sent.
  claim old @water() - 220 <= @water() <= old @water() + 140
  claim min(goal, old @water()) <= @water() <= max(goal, old @water())

  // Nobody is keen to share until a tenth of the timber, or less, has been left spare.
  spec may_share = old @supply != :ample or old @spare_poles() * 10 <= old @town.timber
  claim may_share or @supply == :ample
  claim before sharing.decide(_, _, _, thrift) { may_share or thrift == 0.0 }
  claim never uses Plan.set_bond except [sharing.decide]

  // The timber is only out while the count shows it, and only once in a flood.
  claim if @supply == :run_out { @spare_poles() * 10 <= @town.timber }
  claim if old @supply != :ample and not @is_settled() {
    @supply is :eased or @supply == old @supply
  }

  // A promise is of the doorstep from before the flood, until the town has settled.
  claim street.promises_held(old @plan.street, @plan.street)
  claim @is_settled() or @plan.street.settled == old @plan.street.settled

  // No house loses its doorstep unless the river has really gone down.
  claim @plan.street.houses == old @plan.street.houses or @water() < old @water()

  match @next_part() {
    :prepare => {
      if @is_settled() and goal > 0 { @course.begin() }
      if not @is_settled() {
        @take_stock()

        // A falling river waits for nobody, so it goes first.
        if goal < @water() {
          @lower_river(goal)
          @plan.trade_doorsteps(@town.frame.doorsteps)
        }

        sharing.decide(edit @plan, @town.frame, @expected_level(goal), @thrift)
      }

      @pass_timber_on()
    }
    :build(stretch) => if not @is_settled() { @build(stretch, goal) }
    :move => if not @is_settled() {
      // A rising river goes last, as far as the legs now allow, unless it fell in this very step.
      if goal > @water() {
        @course.note_sent_up()
        if @water() == @waterline { @raise_river(goal) }
      }

      has_gone_down = @place_houses()
      @course.note_move(has_gone_down, @is_all_down(goal))
      if @course.stage == :packing_up and @is_all_packed() {
        @plan.draw_up(@town.frame.doorsteps)
        @settle()
      }
    }
    :walk => @walk(goal)

    // This tick's time is left for whoever draws the result.
    :finish => @town.end_step()
  }

  if @supply == :run_out and not @is_timber_low() { @supply = :eased }
  @tick = (@tick + 1) % ticks_per_step
}

pub fn Valley.step(edit self, goal: Level) {
  for _ in 0..ticks_per_step { @run_tick(goal) }
}

// Whether this step's changes have begun, and the houses haven't moved yet.
pub fn Valley.is_building(self) -> Bool { @next_part() is :build(_) | :move }

// ## The river

fn Valley.expected_level(self, goal: Level) -> Int { goal.clamp(@waterline, @waterline + forecast) }

// The town grows less keen to share as the water goes.
fn Valley.lower_river(edit self, goal: Level) {
  proved require goal < @water()

  @town.flow_to(max(goal, @water() - fastest_fall))
  @thrift = min(@thrift, 1.0)
  @course.note_fall()
}

fn Valley.raise_river(edit self, goal: Level) {
  @town.flow_to(min(goal, @water() + fastest_rise))
  @waterline = @town.frame.water
}

// ## The houses

// These ask about the house that's on a joint.
pub fn Valley.doorstep_of(self, joint: Size) -> Point {
  @town.frame.doorsteps[@plan.groups[joint].doorstep()]
}

pub fn Valley.is_home(self, joint: Size) -> Bool { @joints[joint] == @doorstep_of(joint) }

fn Valley.build(edit self, stretch: Int, goal: Level) {
  var orders = List<Order>()
  (level, policy) = (@expected_level(goal), @policy())
  for id in @joints.size * stretch / stretches..@joints.size * (stretch + 1) / stretches {
    @builders.work_on(id, edit @town, @plan, level, @joints, edit orders)
  }

  if @crew.dispatch(edit @town, orders, policy) { @is_short_of_timber = true }
}

// Notes where the builders have left everything. Returns whether a house has followed a fallen
// river down.
fn Valley.place_houses(edit self) -> Bool {
  joints = @town.frame.positions()
  has_gone_down = @course.has_fallen() and @is_any_house_above(joints)
  (@joints, @waterline) = (joints, @water())
  has_gone_down
}

fn Valley.is_any_house_above(self, joints: [Point]) -> Bool {
  for id, group in @plan.groups {
    if group.is_house() and @joints[id].y > joints[id].y { return true }
  }

  false
}

fn Valley.is_all_down(self, goal: Level) -> Bool {
  @expected_level(goal) == 0 and @is_every_house_home()
}

fn Valley.is_every_house_home(self) -> Bool {
  for id, group in @plan.groups {
    if group.is_house() and not @is_home(id) { return false }
  }

  true
}

fn Valley.settle(edit self) {
  proved require @plan.street.settled == @plan.street.houses

  if not @town.lay_out(@plan.resting_anchors()) { panic("the town settled with poles standing") }
  @joints = @town.frame.positions()
  (@supply, @thrift) = (:ample, 0.0)
  @course.settle()
}

// ## The timber and its porters

// Goes by whether any place was short in the last step.
fn Valley.take_stock(edit self) {
  proved require not @is_settled()

  is_short = replace(edit @is_short_of_timber, false)
  if @supply == :ample and is_short and @is_timber_low() { @supply = :run_out }
  if @supply != :ample { @thrift = sharing.next_thrift(@thrift, is_short) }
}

fn Valley.pass_timber_on(edit self) {
  match @course.stage {
    :settled => @crew.bring_home(edit @town)
    :aloft | :climbing_down => @crew.even_out(edit @town)
    :packing_up => @crew.cut_trips_short(@town)
  }
}

// At the end of a flood, all of a raft's porters may be far away, so no job is left for them.
fn Valley.policy(self) -> Policy {
  Policy {
    from_any_raft: @supply == :ample,
    can_wait: if @course.stage == :packing_up { 0 } else { small_job },
  }
}

fn Valley.walk(edit self, goal: Level) {
  // Nobody pays calls at the end of a flood, as the town can't settle while anyone is on a limb.
  if @is_settled() or goal > 0 {
    for _ in 0..@joints.size.ceil_div(2000) { @crew.visit(edit @town, @rng.below(@joints.size)) }
  }

  @crew.walk(edit @town, @joints)
}

fn Valley.is_all_packed(self) -> Bool {
  @crew.errands.all(errand => errand.is_done()) and @spare_poles() == @town.timber
}

pub fn Valley.spare_poles(self) -> Int { @town.rafts.sum(raft => raft.poles) }

// Whether every raft holds just the poles that it began with.
pub fn Valley.is_timber_home(self) -> Bool { @crew.is_timber_home(@town) }

fn Valley.is_timber_low(self) -> Bool { @spare_poles() <= @town.timber / 10 }
