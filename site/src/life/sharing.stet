// When neighbors decide to share legs, and when they part again.
import ../rules/frame { Frame }
import ./plan { Bond, Plan }
import ./shape

// How the spare timber has lasted in this flood. Once it has run out, the shortage has eased for
// good when more than a tenth is spare again.
pub type Supply = ample | run_out | eased

// Thrift is how keen the town is to share, once the timber has run out. Sharing first becomes the
// custom, and then grows keener still for as long as any place is short.
pub fn next_thrift(thrift: F64, is_short: Bool) -> F64 {
  if thrift < 1.0 { return thrift + 0.03 }
  if is_short { min(thrift + 0.002, 2.0) } else { thrift }
}

pub fn decide(edit plan: Plan, frame: Frame, level: Int, thrift: F64) {
  // Without thrift, no halves that are apart come together.
  claim every id, was in old plan.groups {
    if thrift == 0.0 and was.halves is not none and was.bond == :apart {
      plan.groups[id].bond == :apart
    }
  }

  for id in 0..plan.groups.size {
    bond = next_bond(plan, frame, id, level, thrift)
    if bond != plan.groups[id].bond { plan.set_bond(id, bond) }
  }
}

// Trees are put together from the twigs down, and taken apart from the trunk up.
fn next_bond(plan: Plan, frame: Frame, id: Size, level: Int, thrift: F64) -> Bond {
  group = plan.groups[id]
  (one, other) = group.halves else return :together
  if not plan.is_alone(id) { return group.bond }
  if plan.groups[one].bond != :together or plan.groups[other].bond != :together { return :apart }

  // Legs are worth sharing once they're tall for the number of houses on them.
  tallness = shape.wanted_lift(group, level) / (group.girth() * (3.7 + 1.3 * group.whim))
  is_low = tallness * max(thrift, 1.0) < 0.9
  are_tied = frame.joints[one].bearing.anchor is :joint(_)
    and frame.joints[other].bearing.anchor is :joint(_)

  match group.bond {
    :apart if tallness * thrift > 1.0 => :joining
    :joining | :together if is_low => :parting
    :joining if are_tied => :together
    :parting if not are_tied => :apart
    else => group.bond
  }
}
