// What the page says about the world.
import ./life/course { Stage }
import ./life/parties { Parties }
import ./life/seasons { Season }
import ./life/sharing { Supply }
import ./life/valley { Valley }
import ./names { name_of }
import ./rules/diary { Entry }
import ./rules/point { meter }
import ./rules/street { Keeping }
import ./world { World }

pub data HouseDiary { house: Int, entries: List<Entry>, keeping: Keeping }

// `water` and `goal` are in meters. `largest_group` is the most houses that the plan has sharing a
// leg, which the limbs that are really built may be ahead of or behind. Each of the three counts of
// poles is made separately.
pub data Report {
  year: Int,
  season: Season,
  water: Int,
  goal: Int,
  legs: Int,
  largest_group: Int,
  standing: Int,
  carried: Int,
  spare: Int,
  stage: Stage,
  supply: Supply,
  household: Text?,
  diary: HouseDiary?,
}

pub fn Report.of(world: World) -> Report {
  (valley, town) = (world.valley, world.valley.town)
  var legs = 0, standing = 0, largest_group = 1
  for joint in town.frame.joints {
    standing += joint.bearing.poles + joint.spare.poles
    if joint.bearing.poles > 0 and joint.bearing.anchor is :bed(_) { legs += 1 }
  }

  for group in valley.plan.groups {
    if group.shares_a_leg() { largest_group = max(largest_group, group.patch.size) }
  }

  Report {
    year: world.seasons.year,
    season: world.seasons.season,
    water: valley.water() / meter,
    goal: world.river_setting() / meter,
    legs,
    largest_group,
    standing,
    carried: town.porters.sum(porter => Int(porter.load)),
    spare: valley.spare_poles(),
    stage: valley.course.stage,
    supply: valley.supply,
    household: world.followed.map(followed => describe(followed.house, valley, world.parties)),
    diary: world.followed.map(followed => HouseDiary {
      house: followed.house,
      entries: world.diaries.entries_of(followed.house),
      keeping: valley.plan.street.keeping_of(followed.house),
    }),
  }
}

fn describe(house: Int, valley: Valley, parties: Parties) -> Text {
  joint = valley.plan.joint_of(house)
  lift = (valley.joints[joint].y - valley.doorstep_of(joint).y) / meter
  others = parties.size_at(joint) - 1
  name = "{name_of(house)},"
  if others == 1 { return "{name} shares its legs with a neighbor." }
  if others > 1 {
    return "{name} shares its legs with {others.with_commas()} others."
  }

  if lift > 0 { "{name} is {lift} m up on its own legs." } else { "{name} is at its doorstep." }
}

pub table season_name(season: Season) -> Str {
  :dry        => "Dry season"
  :rains      => "The rains"
  :high_water => "High water"
  :ebb        => "The ebb"
  :by_hand    => "In your hands"
}

pub fn Report.story(self) -> Str {
  match @stage {
    :settled => "Ten thousand houses, each on its doorstep."
    :aloft => @story_of_sharing()
    :climbing_down => "The houses climb down, to settle beside those they sheltered with."
    :packing_up => "Every house is home, and the last poles go back to the rafts."
  }
}

fn Report.story_of_sharing(self) -> Str {
  match @largest_group {
    1..=11 => match @supply {
      :ample => "People lash on poles, and the houses shin upward."
      :run_out => "The spare timber has run out, so neighbors lean together."
      :eased => "Sharing is the custom now, and neighbors lean together."
    }
    12..=199 => "Pairs join into dozens, and divers go down for the freed poles."
    200..=1499 => "Dozens join into hundreds."
    else => "The town stands as a grove."
  }
}

pub fn Report.caption(self) -> Text? {
  if @household is not none or @goal <= @water + 5 { return @household }
  "The river is rising to {@goal} m, but only as fast as the lowest house can climb."
}
