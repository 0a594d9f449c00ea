// A slow and plain count of the town, which traces each house down to the riverbed by itself.
import ../rules/point { Point }
import ./valley { Valley }

// `doorstep` is the one that the street gives it now, and `leg` the joint at the top of its leg.
pub data Household { joint: Size, at: Point, doorstep: Point, leg: Size }

// `households` is by house, and `parties` has the houses on each leg, in order.
pub data Census { households: List<Household>, parties: Map<Size, List<Int>> }

pub fn Census.new(valley: Valley) -> Census {
  frame = valley.town.frame
  var joints = Map<Int, Size>(), doorsteps = Map<Int, Point>()
  for k, house in valley.plan.street.houses { doorsteps[house] = frame.doorsteps[k] }
  for id in 0..frame.joints.size {
    if valley.plan.house_on(id) is some(house) { joints[house] = id }
  }

  var census = Census { households: [], parties: Map() }
  for house in 0..doorsteps.size {
    joint = joints.get(house) else panic("every house has a joint")
    doorstep = doorsteps.get(house) else panic("every house has a doorstep")
    var leg = joint
    while frame.joints[leg].bearing.anchor is :joint(below) { leg = below }
    census.households.push(Household { joint, at: valley.joints[joint], doorstep, leg })
    census.parties.get_or_insert(leg, []).push(house)
  }

  census
}

pub fn Census.party_of(self, house: Int) -> read List<Int> {
  @parties.get(@households[house].leg) else panic("every house is in a party")
}

pub fn Census.is_at_rest(self, house: Int) -> Bool {
  @party_of(house).size == 1 and @households[house].at == @households[house].doorstep
}

// The house's party and those who are leaning together with it, in order, or none if it's at rest.
pub fn Census.picked_with(self, house: Int, valley: Valley) -> List<Int>? {
  if @is_at_rest(house) { return none }
  for group in valley.plan.groups {
    houses = valley.plan.street.houses[group.patch.first..group.patch.first + group.patch.size]
    if group.bond == :joining and houses.has(house) { return houses.sorted() }
  }

  @party_of(house)
}
