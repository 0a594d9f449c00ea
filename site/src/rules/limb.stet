// A limb is a bundle of poles that are lashed together. One that stands on the riverbed is a leg,
// and one that's tied to a joint is a bough.
import ./point { Point, meter }

pub const pole_length = 12 * meter

// How far a limb's tip can swing about its anchor in one move.
const swing = 7 * meter

// What a limb rests on: the bed at one of the town's doorsteps, or the tip of another limb.
pub type Anchor = bed(Size) | joint(Size)

// `span` goes from the anchor to the tip.
pub data Limb { anchor: Anchor, span: Point = point.zero, poles: Size = 0 }

// A limb that's twice as long has to be twice as thick as well, so it takes four times the poles.
// That's why tall legs are worth sharing.
pub fn poles_for(span: Point) -> Int {
  claim result >= 0
  claim result * pole_length * pole_length >= span.x * span.x + span.y * span.y
  claim (result - 1) * pole_length * pole_length < span.x * span.x + span.y * span.y

  span.length_squared().ceil_div(pole_length * pole_length)
}

// A limb can bear weight if it has the poles for its length, and doesn't hang downward.
pub fn Limb.is_sound(self) -> Bool {
  claim result == (@span.y >= 0 and @poles * 1200 * 1200 >= @span.x * @span.x + @span.y * @span.y)

  @span.y >= 0 and @poles >= poles_for(@span)
}

// Poles have to be carried, so a limb that has any keeps its anchor, and only swings a little.
pub fn Limb.can_move_to(self, anchor: Anchor, span: Point) -> Bool {
  @poles == 0 or (anchor == @anchor and span.is_within(swing, @span))
}

// How much of the span its poles cover, while it's being put up or taken down.
pub fn Limb.built_span(self) -> Point {
  claim if @is_sound() { result == @span }
  claim result.x * result.x + result.y * result.y <= @poles * 1200 * 1200

  needed = poles_for(@span)
  if @poles >= needed { return @span }
  built = Point { x: @span.x * @poles / needed, y: @span.y * @poles / needed }
  proof square_shrinks(@span.x, built.x, @poles, needed)
  proof square_shrinks(@span.y, built.y, @poles, needed)
  built
}

// When a length is cut to a fraction, its square is cut at least as much.
proof fn square_shrinks(length: Int, cut: Int, part: Int, whole: Int) {
  require 0 <= part < whole and cut == length * part / whole
  claim cut * cut * whole <= length * length * part
}

expect poles_for(point.zero) == 0
expect poles_for(Point { x: 0, y: 12 * meter }) == 1
expect poles_for(Point { x: 0, y: 24 * meter }) == 4
expect Limb { anchor: :bed(0), span: Point { x: 0, y: 2400 }, poles: 1 }.built_span().y == 600
