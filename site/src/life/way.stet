// How a porter finds the way to a site: over the water to the leg that it's on, and from there
// along the timber. The river and the trees keep moving, so they look afresh at each step.
import ../rules/frame { Frame, LimbId }
import ../rules/point { Point }
import ../rules/town { Site, Town, reach, stride }

// `hold` is the limb that the porter is on, or none in the river and on the bank.
pub type Way { hold: LimbId? = none }

pub fn Way.new() -> Way { Way {} }

// Takes one step, and returns true if it ends at the site. `joints` has the position of each joint.
pub fn Way.step(edit self, edit town: Town, porter: Size, site: Site, joints: [Point]) -> Bool {
  // Each has their own pace, which strings a crowd out into a line.
  (at, pace) = (town.porters[porter].at, 450 + porter * 37 % 250)
  move = @climb(town.frame, at, pace, site, joints) else cross_water(town, at, pace, site, joints)
  town.step_to(porter, move.to)
  has_reached_end = move.to.is_within(0, move.end)
  @hold = if has_reached_end { move.next } else { move.hold }
  has_reached_end and move.end == town.place_of(site)
}

// A step `to` a place, toward the `end` of one stretch of the way, where the `next` limb is.
data Move { to: Point, end: Point, hold: LimbId?, next: LimbId? }

// The limb that they hold may have changed roles with its joint's other one.
fn Way.climb(self, frame: Frame, at: Point, pace: Int, site: Site, joints: [Point]) -> Move? {
  held = try @hold
  other = LimbId { ..held, role: if held.role == :spare { :bearing } else { :spare } }
  climb_on(held, frame, at, pace, site, joints) else climb_on(other, frame, at, pace, site, joints)
}

// Goes up the limb if the site is above it, and otherwise down. It's none if the limb has sunk, or
// gone from under them.
fn climb_on(
  held: LimbId,
  frame: Frame,
  at: Point,
  pace: Int,
  site: Site,
  joints: [Point],
) -> Move? {
  ladder = ladder_of(frame, held, joints)
  rung = ladder.nearest(at)
  has_sunk = max(ladder.foot.y, ladder.top.y) <= frame.water
  if has_sunk or not at.is_within(stride + reach, rung) { return none }

  above = limb_above(frame, held, site)
  (end, next) = if above is not none or site == :limb(held) {
    (ladder.top, above else held)
  } else {
    (ladder.foot, limb_below(frame, held))
  }

  Move { to: at.toward(rung.toward(end, pace), stride), end, hold: held, next }
}

fn cross_water(town: Town, at: Point, pace: Int, site: Site, joints: [Point]) -> Move {
  next = limb_above(town.frame, none, site)
  end = if next is some(leg) {
    ladder_of(town.frame, leg, joints).foot
  } else {
    town.place_of(site)
  }

  Move { to: paddle(at, end, pace, town.frame.water), end, hold: none, next }
}

// They keep to the surface, and dive for it if need be, until it's time to swim down to the goal or
// walk up the bank to it. A falling river leaves them just above it at each step, so what counts is
// where the step would end.
fn paddle(at: Point, goal: Point, pace: Int, water: Int) -> Point {
  (across, depth) = (goal.x - at.x, water - at.y)
  if across.abs() <= max(pace, depth) {
    straight = at.toward(goal, pace)
    if straight.y <= max(water, goal.y) { return straight }
  }

  rise = depth.clamp(-stride, pace)
  room = min(pace, F64(stride * stride - rise * rise).sqrt().floor().to_int_clamped())
  Point { x: at.x + across.clamp(-room, room), y: at.y + rise }
}

// ## The timber

// The part of a limb that's out of the water, or just its end if that's under too.
data Ladder { foot: Point, top: Point }

fn ladder_of(frame: Frame, id: LimbId, joints: [Point]) -> Ladder {
  limb = frame.limb(id)
  base = if limb.anchor is :joint(below) { joints[below] } else { frame.base(limb.anchor) }
  (span, depth) = (limb.built_span(), frame.water - base.y)
  top = base.plus(span)
  if depth <= 0 { return Ladder { foot: base, top } }
  if depth >= span.y { return Ladder { foot: top, top } }
  Ladder { foot: Point { x: base.x + span.x * depth / span.y, y: frame.water }, top }
}

fn Ladder.nearest(self, at: Point) -> Point {
  (span, offset) = (@top.minus(@foot), at.minus(@foot))
  (along, whole) = (offset.x * span.x + offset.y * span.y, span.length_squared())
  if along <= 0 { return @foot }
  if along >= whole { return @top }
  Point { x: @foot.x + span.x * along / whole, y: @foot.y + span.y * along / whole }
}

// The limb that this one stands on, past any forks that aren't in use.
fn limb_below(frame: Frame, id: LimbId) -> LimbId? {
  var anchor = frame.limb(id).anchor
  while anchor is :joint(joint) {
    if frame.joints[joint].bearing.poles > 0 { return LimbId { joint, role: :bearing } }
    anchor = frame.joints[joint].bearing.anchor
  }

  none
}

// The next limb on the way up from `hold` to the site, or none if the site isn't above it.
fn limb_above(frame: Frame, hold: LimbId?, site: Site) -> LimbId? {
  :limb(highest) = site else return none
  var limb = highest
  loop {
    below = limb_below(frame, limb)
    if below == hold { return limb }
    limb = try below
  }
}
