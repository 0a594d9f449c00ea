// Who is standing with whom just now. A party is every house whose weight comes down one leg. This
// goes by the limbs that were really built, which the plan may be ahead of or behind.
import ./plan { Plan }
import ./valley { Valley }

// A leg is known by the joint at its top, and `legs` has the one under each joint. The other lists
// have an item for each leg: how many houses it carries, their two lowest numbers, whether there's
// just one, which is on its doorstep, and the leg that they're about to be joined with, if any.
pub type Parties {
  pub readonly legs: List<Size>,
  sizes: List<Int>,
  lowest: List<Int>,
  next_lowest: List<Int>,
  are_at_rest: List<Bool>,
  joining: List<Size?>,
}

// The legs of the parties that are picked out. They're the same, unless a tie is being made.
pub data Spotlight { leg: u32, joining: u32 }

pub fn Spotlight.is_on(self, leg: u32) -> Bool { leg == @leg or leg == @joining }

const nobody = 1 << 30

// How many of the first `count` joints have a house on them, and this leg under them.
spec fn houses_on(leg: Int, legs: [Size], count: Int, plan: Plan) -> Int {
  range_list(0, count).count(id => legs[id] == leg and plan.groups[id].halves is none)
}

pub fn Parties.new(valley: Valley) -> Parties {
  // A party's size is the number of houses whose weight comes down its leg.
  spec count = valley.town.frame.joints.size
  claim result.legs.size == count and result.sizes.size == count
  claim every id in 0..count { result.legs[id] == valley.town.frame.leg_under(id) }
  claim every leg in 0..count {
    result.sizes[leg] == houses_on(leg, result.legs, count, valley.plan)
  }

  (legs, plan) = (valley.town.frame.legs(), valley.plan)
  var sizes = List.filled(legs.size, 0), are_at_rest = List.filled(legs.size, false)
  var lowest = List.filled(legs.size, nobody), next_lowest = List.filled(legs.size, nobody)
  var joining: List<Size?> = List.filled(legs.size, none)
  for id, leg in legs {
    invariant every other in 0..legs.size { sizes[other] == houses_on(other, legs, id, plan) }

    if plan.groups[id].bond == :joining and plan.groups[id].halves is some((one, other)) {
      joining[legs[one]] = legs[other]
      joining[legs[other]] = legs[one]
    }

    house = plan.house_on(id) else continue
    sizes[leg] += 1
    next_lowest[leg] = min(next_lowest[leg], max(lowest[leg], house))
    lowest[leg] = min(lowest[leg], house)
    are_at_rest[leg] = sizes[leg] == 1 and valley.is_home(id)
  }

  Parties { legs, sizes, lowest, next_lowest, are_at_rest, joining }
}

// These ask about the house that's on a joint.
pub fn Parties.size_at(self, joint: Size) -> Int { @sizes[@legs[joint]] }

pub fn Parties.is_at_rest(self, joint: Size) -> Bool { @are_at_rest[@legs[joint]] }

// The lowest number among the others in its party.
pub fn Parties.partner_of(self, house: Int, joint: Size) -> Int? {
  leg = @legs[joint]
  if @sizes[leg] == 1 { return none }
  if @lowest[leg] == house { @next_lowest[leg] } else { @lowest[leg] }
}

// What's picked out while it's followed.
pub fn Parties.spotlight_on(self, joint: Size) -> Spotlight? {
  claim (result is none) == @is_at_rest(joint)
  claim if result is some(spotlight) { spotlight.leg == @legs[joint] }

  if @is_at_rest(joint) { return none }
  leg = @legs[joint]
  Spotlight { leg: u32(leg), joining: u32(@joining[leg] else leg) }
}
