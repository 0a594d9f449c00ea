// A check that no porter is flying, which knows nothing of how they find their way.
import shading { Vec2 }
import ../picture/paint { in_meters }
import ../rules/point { meter }
import ../rules/town { Town }
import ./bank

// A porter may be a stride from what they're holding on to. This is in meters.
const slack: F32 = 7

// The two ends of a limb's poles.
data Timber { base: Vec2, end: Vec2 }

fn Timber.is_near(self, at: Vec2) -> Bool {
  span = @end - @base
  along = ((at - @base).dot(span) / max(span.length_squared(), 0.0001)).clamp(0, 1)
  (at - @base.mix(@end, along)).length() <= slack
}

fn strip_of(x: F32) -> Int { (x / slack).floor().to_int_clamped() }

// A pole that was picked up in the last step counts too, since it was there for part of it.
fn timber_of(town: Town) -> List<Timber> {
  var found = town.porters
    .filter(porter => porter.loaded_in == town.steps - 1)
    .map(porter => Timber { base: in_meters(porter.at), end: in_meters(porter.at) })
  for joint in town.frame.joints {
    for limb in [joint.bearing, joint.spare] {
      if limb.poles == 0 { continue }
      base = in_meters(town.frame.base(limb.anchor))
      found.push(Timber { base, end: base + in_meters(limb.built_span()) })
    }
  }

  found
}

// The timber that's near each upright strip of the valley.
fn timber_by_strip(town: Town) -> Map<Int, List<Timber>> {
  var strips = Map<Int, List<Timber>>()
  for timber in timber_of(town) {
    (left, right) = (min(timber.base.x, timber.end.x), max(timber.base.x, timber.end.x))
    for strip in strip_of(left - slack)..=strip_of(right + slack) {
      strips.get_or_insert(strip, []).push(timber)
    }
  }

  strips
}

// Those of the porters who aren't in the river, on the bank or on timber.
fn in_the_air(town: Town, porters: [Int]) -> List<Int> {
  aloft = porters.filter(id => {
    at = in_meters(town.porters[id].at)
    at.y > F32(town.frame.water) / meter + 1 and at.y > bank.crest(at.x) + slack
  })

  if aloft.is_empty() { return [] }
  strips = timber_by_strip(town)
  aloft.filter(id => {
    at = in_meters(town.porters[id].at)
    not (strips.get(strip_of(at.x)) is some(near) and near.any(timber => timber.is_near(at)))
  })
}

// Poles can be taken from under a porter, who then has to catch hold again or dive. These are the
// ones who did neither in this step.
pub fn flyers(before: Town, after: Town) -> List<Int> {
  not_diving = List.filled_by(after.porters.size, id => Int(id)).filter(id => {
    moved = after.porters[id].at.minus(before.porters[id].at)
    -moved.y <= max(moved.x.abs(), 4 * meter)
  })

  in_the_air(before, in_the_air(after, not_diving))
}
