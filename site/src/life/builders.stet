// The builders move every joint a little toward where the plan wants it, and order the poles that
// it needs. They only propose, and the frame refuses whatever isn't safe yet.
import ../rules/frame { Frame, LimbId }
import ../rules/limb { Anchor, Limb, poles_for }
import ../rules/point { Point, meter }
import ../rules/town { Town, full_load }
import ./crew { Order }
import ./plan { Plan }
import ./shape

// How far the top of a leg can move in one step, and how far a joint can on all the limbs under it.
const climb = 240
const longest_ride = 9 * meter

// `headings` has the angle of each joint's bough, and `rides` how far each joint may have gone in
// this step.
pub type Builders { headings: List<F64>, rides: List<Int> }

pub fn Builders.new(houses: Size) -> Builders {
  Builders { headings: List.filled(2 * houses, 0.0), rides: List.filled(2 * houses, 0) }
}

// Builds one joint for a river at `level`. `joints` has where each joint was before this step.
pub fn Builders.work_on(
  edit self,
  id: Size,
  edit town: Town,
  plan: Plan,
  level: Int,
  joints: [Point],
  edit orders: List<Order>,
) {
  var goal = @bough_of(id, plan), pace = shape.bough_pace(plan.groups[id])
  anchor = town.frame.joints[id].bearing.anchor
  if anchor is :bed(foot) {
    span = leg_top(town.frame, plan, id, level, joints, goal).minus(town.frame.doorsteps[foot])
    (goal, pace) = (Point { x: span.x, y: max(span.y, 0) }, climb)
  }

  pace = @allow_ride(id, town.frame.joints[id].bearing, goal, pace)
  bearing = shortfall(lean_toward(edit town, id, goal, pace), town.frame.joints[id].bearing)
  if bearing != 0 {
    // The river waits for the legs, so they come first.
    is_urgent = bearing > 0 and anchor is :bed(_)
    limb = LimbId { joint: id, role: :bearing }
    orders.push(Order { limb, poles: bearing, x: joints[id].x, is_urgent })
  }

  spare = shortfall(change_support(edit town, plan, id), town.frame.joints[id].spare)
  if spare != 0 {
    orders.push(Order { limb: LimbId { joint: id, role: :spare }, poles: spare, x: joints[id].x })
  }
}

// Returns as much of a limb's pace as the limbs below have left for it.
fn Builders.allow_ride(edit self, id: Size, limb: Limb, goal: Point, pace: Int) -> Int {
  carried = if limb.anchor is :joint(below) { @rides[below] } else { 0 }
  allowed = min(pace, longest_ride - carried)
  @rides[id] = carried + min(allowed, (goal.x - limb.span.x).abs() + (goal.y - limb.span.y).abs())
  allowed
}

// The span that a joint's bough should have.
fn Builders.bough_of(edit self, id: Size, plan: Plan) -> Point {
  @headings[id] = 0.0
  fork = plan.groups[id].parent else return point.zero
  if plan.is_alone(id) { return point.zero }
  @headings[id] = shape.bough_heading(plan.groups[id], plan.groups[fork], @headings[fork])
  shape.bough(plan.groups[id], @headings[id])
}

// Where the top of a joint's leg should be.
fn leg_top(frame: Frame, plan: Plan, id: Size, level: Int, joints: [Point], bough: Point) -> Point {
  // A guest leans in toward the fork that it's going to be tied to.
  if plan.groups[id].parent is some(fork) and plan.groups[fork].bond == :joining {
    height = shape.perch_height(plan.groups[fork], level)
    return Point { x: joints[fork].x + bough.x, y: height + meter }
  }

  crown = plan.groups[crown_on(frame, plan, id)]
  var height = shape.perch_height(crown, level)

  // A host stoops for its guest, since a bough can't hang downward.
  if crown.bond == :joining and crown.halves is some((one, other)) {
    guest = if frame.joints[one].bearing.anchor is :bed(_) { one } else { other }
    height = min(height, joints[guest].y)
  }

  Point { x: crown.patch.center.x, y: height }
}

// The group that a leg really carries, past any forks on it that aren't in use.
fn crown_on(frame: Frame, plan: Plan, leg: Size) -> Size {
  var id = leg
  while plan.groups[id].bond == :apart and plan.groups[id].halves is some((one, other)) {
    id = if frame.joints[one].bearing.anchor is :joint(_) { one } else { other }
  }

  id
}

// Returns how many poles the bearing limb needs, to stay where it is and to get to its goal.
fn lean_toward(edit town: Town, id: Size, goal: Point, pace: Int) -> Int {
  span = town.frame.joints[id].bearing.span
  if span.x == goal.x and span.y == goal.y { return poles_for(goal) }
  needed = max(poles_for(goal), poles_for(span))
  town.lean(id, span.toward(goal, pace))
  needed
}

// Works on the spare limb of a joint that should rest on something else, and returns how many poles
// that limb needs.
fn change_support(edit town: Town, plan: Plan, id: Size) -> Int {
  anchor = next_anchor(town.frame, plan, id) else return 0

  // What's left of an old limb has to be cleared away first.
  if not town.aim_spare(id, anchor) { return 0 }
  town.shift_weight(id)
  spare = town.frame.joints[id].spare
  if spare.anchor == anchor { poles_for(spare.span) } else { 0 }
}

// When halves part, the one whose doorsteps the leg stands among keeps it.
fn next_anchor(frame: Frame, plan: Plan, id: Size) -> Anchor? {
  group = plan.groups[id]
  fork = try group.parent
  is_tied = frame.joints[id].bearing.anchor is :joint(_)
  match plan.groups[fork].bond {
    :joining if not is_tied => :joint(fork)
    :parting if is_tied and not group.patch.has(foot_under(frame, id)) => :bed(group.patch.foot)
    else => none
  }
}

// The doorstep on which a joint's weight finally comes down.
pub fn foot_under(frame: Frame, joint: Size) -> Size {
  var id = joint
  loop {
    match frame.joints[id].bearing.anchor {
      :bed(foot) => return foot
      :joint(below) => id = below
    }
  }
}

// A large limb is kept to whole loads, so that nobody makes a long trip for one pole.
fn shortfall(needed: Int, limb: Limb) -> Int {
  wanted = if needed > full_load {
    (needed + full_load - 1) / full_load * full_load
  } else {
    needed
  }

  wanted - limb.poles
}
