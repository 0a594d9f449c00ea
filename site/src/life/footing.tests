// A check that no porter is flying, which knows nothing of how they find their way.
import shading { Vec2 }
import ../picture/paint { in_meters }
import ../rules/frame { Frame }
import ../rules/point { Point, meter }
import ../rules/town { Town }
import ./bank

// A porter may be a stride from what they're holding on to. This is in meters.
const slack: F32 = 7

// The two ends of a limb's poles.
data Timber { base: Vec2, end: Vec2 }

fn Timber.is_near(self, at: Vec2) -> Bool {
  span = @end - @base
  along = ((at - @base).dot(span) / max(span.length_squared(), 0.0001)).clamp(0, 1)
  (at - @base.mix(@end, along)).length() <= slack
}

fn strip_of(x: F32) -> Int { (x / slack).floor().to_int_clamped() }

// The timber that's near each upright strip of the valley.
fn timber_by_strip(frame: Frame) -> Map<Int, List<Timber>> {
  var strips = Map<Int, List<Timber>>()
  for joint in frame.joints {
    for limb in [joint.bearing, joint.spare] {
      if limb.poles == 0 { continue }
      base = in_meters(frame.base(limb.anchor))
      end = base + in_meters(limb.built_span())
      for strip in strip_of(min(base.x, end.x) - slack)..=strip_of(max(base.x, end.x) + slack) {
        strips.get_or_insert(strip, []).push(Timber { base, end })
      }
    }
  }

  strips
}

// Where those porters are who aren't in the river, on the bank, on timber or diving. `before` has
// where each one was a step ago.
pub fn flyers(town: Town, before: [Point]) -> List<Vec2> {
  var aloft = List<Vec2>()
  for id, porter in town.porters {
    (at, moved) = (in_meters(porter.at), porter.at.minus(before[id]))
    is_diving = -moved.y > max(moved.x.abs(), 4 * meter)
    if porter.at.y > town.frame.water + meter and not is_diving and at.y > bank.crest(at.x) + slack {
      aloft.push(at)
    }
  }

  if aloft.is_empty() { return [] }
  strips = timber_by_strip(town.frame)
  aloft.filter(at => not (strips.get(strip_of(at.x)) is some(near) and near.any(timber => timber.is_near(at))))
}
