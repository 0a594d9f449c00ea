// The shape of the river's banks, and where the doorsteps are on them.
import shading { random, sin, smoothstep }
import ../rules/point { Point, meter }

pub const house_count = 10_000

// The town reaches this many meters to each side of its middle.
const half_width: F32 = 760

const terraces = 32
pub const lowest_terrace: F32 = 5
const columns = 320

// The height of the bank's top in meters, `x` meters downstream.
pub fn crest(x: F32) -> F32 {
  hills = 92 + 36 * sin(x / 79 + 2.4) + 15 * sin(x / 41 + 2)
  34 + 5 * sin(x / 53) + hills * smoothstep(820, 560, x.abs())
}

// The doorsteps are numbered along one winding street, so any run of them is a compact patch of the
// town. A few plots are left empty as yards.
pub fn doorsteps(count: Size) -> List<Point> {
  require count <= house_count

  across = column_places()
  var found = List<Point>()
  for plot in 0..columns * terraces {
    if plot * 37 % 128 < 3 or found.size == count { continue }
    (column, terrace) = wind(plot)
    x = across[column] + (random(2 * plot) - 0.5) * 2 + (random(terrace + 77) - 0.5) * 22
    uphill = (F32(terrace) + random(2 * plot + 1) * 0.6) / terraces
    y = lowest_terrace + uphill * (crest(x) - lowest_terrace - 1)
    found.push(Point { x: (x * meter).to_int_clamped(), y: (y * meter).to_int_clamped() })
  }

  found
}

// Columns are farther apart where the bank is low, since the terraces are closer together there.
fn column_places() -> List<F32> {
  var places = List<F32>(), x = -half_width
  for _ in 0..columns {
    places.push(x)
    x += 4.6 * (115 / crest(x)).pow(0.6)
  }

  places.map(place => (place + half_width) / (x + half_width) * 2 * half_width - half_width)
}

// The column and terrace of a plot. The street is a row of Hilbert curves, joined end to end.
fn wind(plot: Size) -> (Int, Int) {
  var x = 0, y = 0, rest = plot, side = 1
  while side < terraces {
    (x, y) = match rest % 4 {
      0 => (y, x)
      1 => (x, y + side)
      2 => (x + side, y + side)
      else => (2 * side - 1 - y, side - 1 - x)
    }

    rest /= 4
    side *= 2
  }

  (rest * terraces + x, y)
}

test "the street visits every plot, and never jumps" {
  plots = List.filled_by(columns * terraces, plot => wind(plot))
  expect Set.of(plots).size == plots.size
  for k in 1..plots.size {
    expect (plots[k].0 - plots[k - 1].0).abs() + (plots[k].1 - plots[k - 1].1).abs() == 1
  }
}

test "there are ten thousand doorsteps, all on the bank and above low water" {
  all = doorsteps(house_count)
  expect Set.of(all).size == 10_000
  expect all.all(at => 500 <= at.y and F32(at.y) / 100 < crest(F32(at.x) / 100))
}

test "houses that are side by side in the street are near each other on the bank" {
  all = doorsteps(house_count)
  gaps = List.filled_by(all.size - 1, k => F64(all[k + 1].minus(all[k]).length_squared()).sqrt())
  expect gaps.sum() / F64(gaps.size) < 700.0
  expect gaps.filter(gap => gap > 3500.0) == []
}
