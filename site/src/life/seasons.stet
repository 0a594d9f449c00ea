// What the river wants to do, by the season or because someone has taken hold of it.
import ../rules/point { meter }
import ./valley { Level, highest_flood, steps_per_second }

pub type Season = dry | rains | high_water | ebb | by_hand

const dry_steps = 20 * steps_per_second
const high_water_steps = 85 * steps_per_second

// No two years running have the same flood. These are in meters.
const crests = [260, 180, 260, 100, 240]

// `age` counts the steps since the season began. The first dry season is nearly over, so that a
// visitor soon has something to watch. A river that's held still `is_falling` if it was before.
pub type Seasons {
  pub readonly season: Season = :dry,
  pub readonly goal: Level = 0,
  pub readonly year: Int = 1,
  pub readonly is_falling: Bool = false,
  age: Int = dry_steps - 4 * steps_per_second,
}

pub fn Seasons.new() -> Seasons { Seasons {} }

pub fn Seasons.step(edit self, water: Int, is_settled: Bool, is_timber_home: Bool) {
  @age += 1
  crest = crests[(@year - 1) % crests.size] * meter
  match @season {
    :dry => if @age >= dry_steps and is_timber_home { @begin(:rains) }
    :rains => {
      @aim_at(max(min(@goal + 28 + water / 80, crest), water))
      if water >= crest { @begin(:high_water) }
    }
    :high_water => if @age >= high_water_steps { @begin(:ebb) }
    :ebb => {
      @aim_at(@goal - 16 - water / 200)
      if is_settled {
        @year += 1
        @begin(:dry)
      }
    }
    :by_hand => {}
  }
}

// Where the river's handle is. It rides on the water until someone takes hold of it.
pub fn Seasons.setting(self, water: Int) -> Int {
  if @season == :by_hand { @goal } else { water }
}

// A handle that's brought to the water pulls the way that it came.
pub fn Seasons.hold_at(edit self, level: Int, water: Int) {
  from = if level == water { @setting(water) } else { water }
  if level != from { @is_falling = level < from }
  @season = :by_hand
  @aim_at(level)
}

// The year goes on from wherever the river was left, in the direction that it was being pulled.
pub fn Seasons.let_run(edit self, water: Int, is_settled: Bool) {
  if @season != :by_hand { return }
  @begin(if is_settled { :dry } else if @is_falling { :ebb } else { :rains })
  @aim_at(water)
}

fn Seasons.aim_at(edit self, level: Int) { @goal = level.clamp(0, highest_flood) }

fn Seasons.begin(edit self, season: Season) {
  (@season, @age, @is_falling) = (season, 0, season == :ebb)
}
