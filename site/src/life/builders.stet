// The builders move every joint a little toward where the plan wants it, and order the poles that
// it needs. They only propose, and the frame refuses whatever isn't safe yet.
import ../rules/frame { Frame, LimbId }
import ../rules/limb { Anchor, Limb, poles_for }
import ../rules/point { Point, meter }
import ../rules/town { Town, full_load }
import ./crew { Order }
import ./plan { Group, Plan }
import ./shape

// How far the top of a leg can move in one step.
const climb = 120

// Builds for a river at `level`. `joints` has where each joint was before this step.
pub fn work(edit town: Town, plan: Plan, level: Int, joints: [Point]) -> List<Order> {
  var orders = List<Order>(), headings = List.filled(plan.groups.size, 0.0)
  for id, group in plan.groups {
    var bough = point.zero
    if group.parent is some(parent) and not plan.is_alone(id) {
      headings[id] = shape.bough_heading(group, plan.groups[parent], headings[parent])
      bough = shape.bough(group, headings[id])
    }

    var goal = bough, pace = shape.bough_pace(group)
    if town.frame.joints[id].bearing.anchor is :bed(foot) {
      span = leg_top(town.frame, plan, id, level, joints, bough).minus(town.frame.doorsteps[foot])
      (goal, pace) = (Point { x: span.x, y: max(span.y, 0) }, climb)
    }

    // The river waits for the legs, so they come first.
    bearing = shortfall(lean_toward(edit town, id, goal, pace), town.frame.joints[id].bearing)
    if bearing != 0 {
      is_urgent = bearing > 0 and town.frame.joints[id].bearing.anchor is :bed(_)
      limb = LimbId { joint: id, role: :bearing }
      orders.push(Order { limb, poles: bearing, x: joints[id].x, is_urgent })
    }

    spare = shortfall(change_support(edit town, plan, id), town.frame.joints[id].spare)
    if spare != 0 {
      orders.push(Order { limb: LimbId { joint: id, role: :spare }, poles: spare, x: joints[id].x })
    }
  }

  orders
}

// Where the top of a joint's leg should be.
fn leg_top(frame: Frame, plan: Plan, id: Size, level: Int, joints: [Point], bough: Point) -> Point {
  // A guest leans in toward the fork that it's going to be tied to.
  if plan.groups[id].parent is some(fork) and plan.groups[fork].bond == :joining {
    height = shape.perch_height(plan.groups[fork], level)
    return Point { x: joints[fork].x + bough.x, y: height + meter }
  }

  crown = plan.groups[crown_on(frame, plan, id)]
  var height = shape.perch_height(crown, level)

  // A host stoops for its guest, since a bough can't hang downward.
  if crown.bond == :joining and crown.halves is some((one, other)) {
    guest = if frame.joints[one].bearing.anchor is :bed(_) { one } else { other }
    height = min(height, joints[guest].y)
  }

  Point { x: crown.patch.center.x, y: height }
}

// The group that a leg really carries, past any forks on it that aren't in use.
fn crown_on(frame: Frame, plan: Plan, leg: Size) -> Size {
  var id = leg
  while plan.groups[id].bond == :apart and plan.groups[id].halves is some((one, other)) {
    id = if frame.joints[one].bearing.anchor is :joint(_) { one } else { other }
  }

  id
}

// Returns how many poles the bearing limb needs, to stay where it is and to get to its goal.
fn lean_toward(edit town: Town, id: Size, goal: Point, pace: Int) -> Int {
  span = town.frame.joints[id].bearing.span
  if span == goal { return poles_for(goal) }
  town.lean(id, span.toward(goal, pace))
  max(poles_for(goal), poles_for(span))
}

// Works on the spare limb of a joint that should rest on something else, and returns how many poles
// that limb needs.
fn change_support(edit town: Town, plan: Plan, id: Size) -> Int {
  anchor = next_anchor(town.frame, plan, id) else return 0
  town.aim_spare(id, anchor)

  // What's left of an old limb has to be cleared away first.
  if town.frame.joints[id].spare.anchor != anchor { return 0 }
  town.shift_weight(id)
  spare = town.frame.joints[id].spare
  if spare.anchor == anchor { poles_for(spare.span) } else { 0 }
}

// When halves part, the one whose doorsteps the leg stands among keeps it.
fn next_anchor(frame: Frame, plan: Plan, id: Size) -> Anchor? {
  group = plan.groups[id]
  fork = try group.parent
  is_tied = frame.joints[id].bearing.anchor is :joint(_)
  match plan.groups[fork].bond {
    :joining if not is_tied => :joint(fork)
    :parting if is_tied and not group.patch.has(foot_under(frame, id)) => :bed(group.patch.foot)
    else => none
  }
}

// The doorstep on which a joint's weight finally comes down.
pub fn foot_under(frame: Frame, joint: Size) -> Size {
  var id = joint
  loop {
    match frame.joints[id].bearing.anchor {
      :bed(foot) => return foot
      :joint(below) => id = below
    }
  }
}

// A large limb is kept to whole loads, so that nobody makes a long trip for one pole.
fn shortfall(needed: Int, limb: Limb) -> Int {
  wanted = if needed > full_load { needed.ceil_div(full_load) * full_load } else { needed }
  wanted - limb.poles
}
