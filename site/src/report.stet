// What the page says about the world.
import ./life/seasons { Season }
import ./rules/point { meter }
import ./world { World }

// `water` and `goal` are in meters.
pub data Report { season: Season, water: Int, goal: Int }

pub fn Report.of(world: World) -> Report {
  Report {
    season: world.seasons.season,
    water: world.valley.water() / meter,
    goal: world.seasons.goal / meter,
  }
}
