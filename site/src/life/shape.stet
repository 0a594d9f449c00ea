// The town's architecture: how high a group stands, and how its boughs spread.
import ../rules/point { Point, meter }
import ./plan { Group }

// How far above the middle of its doorsteps a group would like to be, in meters, when the river is
// at `level`. Large groups and those from up the bank stand taller, so that they aren't hidden.
pub fn wanted_lift(group: Group, level: Int) -> F64 {
  (water, ground) = (F64(level) / meter, F64(group.patch.center.y) / meter)
  freeboard = 0.35 * ground + 16.0 * group.whim + group.girth() * (0.3 + group.whim)
  water + 4.0 + min(freeboard, 0.8 * water) - ground
}

// The height for the top of a group's legs. A fork stays above all of its doorsteps, so that either
// half can put a leg down.
pub fn perch_height(group: Group, level: Int) -> Int {
  lowest = group.patch.top + centimeters(group.girth() - 1.0)
  max(group.patch.center.y + centimeters(wanted_lift(group, level)), lowest)
}

// The angle of a half's bough from upright, given that of the limb below it. The smaller half turns
// aside more, and each turns toward its own doorsteps.
pub fn bough_heading(half: Group, whole: Group, below: F64) -> F64 {
  side = if half.patch.center.x <= whole.patch.center.x { -1.0 } else { 1.0 }
  share = F64(half.patch.size) / F64(whole.patch.size)
  (below * 0.8 + side * (1.0 - share) * (1.05 + 0.5 * half.whim)).clamp(-1.55, 1.55)
}

pub fn bough(half: Group, heading: F64) -> Point {
  length = (2.2 + 1.8 * half.girth()) * (0.55 + 0.9 * half.whim)
  Point { x: centimeters(length * heading.sin()), y: centimeters(length * heading.cos()) }
}

// How far the tip of a bough can move in one step. The moves of all the boughs under a house add
// up.
pub fn bough_pace(half: Group) -> Int { centimeters(0.2 + 0.032 * half.girth()) }

fn centimeters(meters: F64) -> Int { (meters * meter).to_int_clamped(-1_000_000, 1_000_000) }
