// A rectangle, of the valley or of the window.
import shading { Vec2, vec2 }

pub data Area { low: Vec2, high: Vec2 }

pub fn Area.of(point: Vec2) -> Area { Area { low: point, high: point } }

pub fn Area.size(self) -> Vec2 { @high - @low }

pub fn Area.middle(self) -> Vec2 { (@low + @high) / 2 }

pub fn Area.including(self, point: Vec2) -> Area {
  Area { low: @low.min(point), high: @high.max(point) }
}

pub fn Area.grown_by(self, margin: F32) -> Area {
  Area { low: @low - margin, high: @high + margin }
}

pub fn Area.mix(self, other: Area, share: F32) -> Area {
  Area { low: @low.mix(other.low, share), high: @high.mix(other.high, share) }
}

// The point of this area that's nearest to `point`.
pub fn Area.nearest(self, point: Vec2) -> Vec2 { point.max(@low).min(@high) }

// The largest rectangles in this one that don't overlap `other`.
pub fn Area.without(self, other: Area) -> List<Area> {
  if not (Area { low: @low.max(other.low), high: @high.min(other.high) }).has_room() {
    return [self]
  }

  [
    Area { ..self, high: vec2(other.low.x, @high.y) },
    Area { ..self, high: vec2(@high.x, other.low.y) },
    Area { ..self, low: vec2(other.high.x, @low.y) },
    Area { ..self, low: vec2(@low.x, other.high.y) },
  ].filter(part => part.has_room())
}

fn Area.has_room(self) -> Bool { @low.x < @high.x and @low.y < @high.y }
