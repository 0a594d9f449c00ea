// Everything that the town has built, and the river under it. Each house sits on a joint, and the
// other joints are forks. Other modules can ask for any change, and a Frame refuses those that
// would leave a joint unsupported or wet.
import ./limb { Anchor, Limb, poles_for }
import ./point { Point, meter }

// The water always stays this far below every joint.
pub const clearance = 1 * meter

// A joint rests on its bearing limb. Its spare limb is the next one, while that's being put up, or
// the last one, until the divers have taken it apart.
pub data Joint { bearing: Limb, spare: Limb }
pub type Role = bearing | spare
pub data LimbId { joint: Size, role: Role }

pub type Frame {
  pub readonly doorsteps: List<Point>,
  pub readonly joints: List<Joint>,
  pub readonly water: Int,
}
  claim every id, joint in @joints {
    can_anchor(id, joint.bearing.anchor, @doorsteps)
      and can_anchor(id, joint.spare.anchor, @doorsteps)
  }
  claim every joint in @joints { joint.bearing.is_sound() }
  claim every joint in @joints { clears(joint.bearing, @doorsteps, @water) }

// A joint can only rest on an earlier one, so no ring of joints can hold itself up.
fn can_anchor(id: Int, anchor: Anchor, doorsteps: [Point]) -> Bool {
  match anchor {
    :bed(doorstep) => doorstep < doorsteps.size
    :joint(below) => below < id
  }
}

// Boughs never hang downward, so it's enough that each leg clears the water.
fn clears(limb: Limb, doorsteps: [Point], water: Int) -> Bool {
  :bed(doorstep) = limb.anchor else return true
  doorstep < doorsteps.size and doorsteps[doorstep].y + limb.span.y >= water + clearance
}

pub fn Frame.new(take doorsteps: List<Point>) -> Frame { Frame { doorsteps, joints: [], water: 0 } }

// ## Where things are

pub fn Frame.limb(self, id: LimbId) -> Limb {
  match id.role {
    :bearing => @joints[id.joint].bearing
    :spare => @joints[id.joint].spare
  }
}

pub fn Frame.position(self, id: Size) -> Point {
  require id < @joints.size
  claim terminates
  decreases id

  limb = @joints[id].bearing
  match limb.anchor {
    :bed(doorstep) => @doorsteps[doorstep].plus(limb.span)
    :joint(below) => @position(below).plus(limb.span)
  }
}

// Every joint's position, in one pass.
pub fn Frame.positions(self) -> List<Point> {
  claim result.size == @joints.size
  claim every id in 0..@joints.size { result[id] == @position(id) }

  var found = List<Point>()
  for joint in @joints {
    base = match joint.bearing.anchor {
      :bed(doorstep) => @doorsteps[doorstep]
      :joint(below) => found[below]
    }

    found.push(base.plus(joint.bearing.span))
  }

  found
}

// The joint at the top of the leg that a joint's weight comes down.
pub spec fn Frame.leg_under(self, id: Size) -> Size {
  require id < @joints.size
  claim result <= id and @joints[result].bearing.anchor is :bed(_)
  decreases id

  if @joints[id].bearing.anchor is :joint(below) { @leg_under(below) } else { id }
}

// The leg under every joint, in one pass.
pub fn Frame.legs(self) -> List<Size> {
  claim result.size == @joints.size
  claim every id in 0..@joints.size { result[id] == @leg_under(id) }

  var found = List<Size>()
  for id, joint in @joints {
    found.push(if joint.bearing.anchor is :joint(below) { found[below] } else { id })
  }

  found
}

pub fn Frame.base(self, anchor: Anchor) -> Point {
  match anchor {
    :bed(doorstep) => @doorsteps[doorstep]
    :joint(below) => @position(below)
  }
}

// The end of a limb's poles, where the next is lashed on or the last is taken off.
pub fn Frame.working_end(self, id: LimbId) -> Point {
  claim if @limb(id).is_sound() { result == @base(@limb(id).anchor).plus(@limb(id).span) }

  // Nobody can work on a part of a limb that its poles don't reach.
  spec across = result.x - @base(@limb(id).anchor).x
  spec up = result.y - @base(@limb(id).anchor).y
  claim across * across + up * up <= @limb(id).poles * 1200 * 1200

  @base(@limb(id).anchor).plus(@limb(id).built_span())
}

pub spec fn Frame.timber(self) -> Int {
  @joints.sum(joint => joint.bearing.poles + joint.spare.poles)
}

// How many of a limb's poles bear no weight.
pub spec fn Frame.idle_poles(self, id: LimbId) -> Int {
  @limb(id).poles - (if id.role == :spare { 0 } else { poles_for(@limb(id).span) })
}

// ## What must never happen

spec fn reaches_bed(frame: Frame, id: Int) -> Bool {
  decreases id

  if not 0 <= id < frame.joints.size { return false }
  limb = frame.joints[id].bearing
  limb.is_sound() and match limb.anchor {
    :bed(doorstep) => doorstep < frame.doorsteps.size
    :joint(below) => below < id and reaches_bed(frame, below)
  }
}

pub proof fn nothing_falls_or_drowns(frame: Frame, id: Size) {
  require id < frame.joints.size
  claim reaches_bed(frame, id)
  claim frame.position(id).y >= frame.water + 100
  decreases id

  if frame.joints[id].bearing.anchor is :joint(below) { nothing_falls_or_drowns(frame, below) }
}

// Each joint has as many poles on each anchor as it had.
pub spec fn no_pole_changed_place(before: Frame, after: Frame) -> Bool {
  after.joints.size == before.joints.size and every id, joint in before.joints {
    every anchor: Anchor {
      poles_on(after.joints[id], anchor) == poles_on(joint, anchor)
    }
  }
}

spec fn poles_on(joint: Joint, anchor: Anchor) -> Int {
  (if joint.bearing.anchor == anchor { joint.bearing.poles } else { 0 })
    + (if joint.spare.anchor == anchor { joint.spare.poles } else { 0 })
}

// No limb that has poles has swung more than 7 m about its anchor, which is a porter's stride.
pub spec fn no_limb_leapt(before: Frame, after: Frame) -> Bool {
  every id, was in before.joints {
    stays_near(was.bearing, after.joints[id].bearing)
      and stays_near(was.spare, after.joints[id].spare)
  }
}

spec fn stays_near(was: Limb, now: Limb) -> Bool {
  was.poles == 0 or (now.anchor == was.anchor and now.span.is_within(700, was.span))
}

// The doorsteps, the water and every other joint are as they were.
pub spec fn only_joint_changed(before: Frame, after: Frame, id: Size) -> Bool {
  identical(after, Frame { ..before, joints: after.joints })
    and after.joints.size == before.joints.size
    and every other, joint in before.joints { other == id or after.joints[other] == joint }
}

// Nothing is different but the number of poles in one limb.
pub spec fn only_poles_changed(before: Frame, after: Frame, id: LimbId) -> Bool {
  limb = Limb { ..before.limb(id), poles: after.limb(id).poles }
  only_joint_changed(before, after, id.joint)
    and after.joints[id.joint] == match id.role {
      :bearing => Joint { ..before.joints[id.joint], bearing: limb }
      :spare => Joint { ..before.joints[id.joint], spare: limb }
    }
}

// ## Changes

// Only the water has moved. It's at the level, or else a meter below the top of some leg.
pub spec fn has_flowed(before: Frame, after: Frame, level: Int) -> Bool {
  identical(after, Frame { ..before, water: after.water })
    and min(level, before.water) <= after.water <= level
    and (after.water == level or any joint in after.joints {
      joint.bearing.anchor is :bed(doorstep)
        and after.doorsteps[doorstep].y + joint.bearing.span.y == after.water + 100
    })
}

// Moves the river to a level, or as near to it as the lowest leg allows.
pub fn Frame.flow_to(edit self, level: Int) {
  claim has_flowed(old self, self, level)
  claim if (every joint in @joints { clears(joint.bearing, @doorsteps, level) }) { @water == level }

  var allowed = level
  for joint in @joints {
    if joint.bearing.anchor is :bed(doorstep) {
      allowed = min(allowed, @doorsteps[doorstep].y + joint.bearing.span.y - clearance)
    }
  }

  @water = allowed
}

pub spec fn has_leaned(before: Frame, after: Frame, id: Size, span: Point) -> Bool {
  was = before.joints[id]
  wanted = Limb { ..was.bearing, span }
  is_safe = wanted.is_sound()
    and clears(wanted, before.doorsteps, before.water)
    and was.bearing.can_move_to(wanted.anchor, span)
  only_joint_changed(before, after, id)
    and after.joints[id] == (if is_safe { Joint { ..was, bearing: wanted } } else { was })
}

// Slides a joint along its poles or leans them a little, if they reach and it stays dry.
pub fn Frame.lean(edit self, id: Size, span: Point) {
  claim has_leaned(old self, self, id, span)
  claim @timber() == old @timber() and no_pole_changed_place(old self, self)

  leaning = Limb { ..@joints[id].bearing, span }
  if not @joints[id].bearing.can_move_to(leaning.anchor, span) { return }
  if leaning.is_sound() and clears(leaning, @doorsteps, @water) {
    // In a browser, changing the numbers in place is much quicker than storing a new record.
    @joints[id].bearing.span.x = span.x
    @joints[id].bearing.span.y = span.y
  }
}

pub spec fn has_aimed(before: Frame, after: Frame, id: Size, anchor: Anchor, moved: Bool) -> Bool {
  was = before.joints[id]
  spare = Limb { ..was.spare, anchor, span: before.position(id).minus(before.base(anchor)) }
  if not was.spare.can_move_to(anchor, spare.span) { return not moved and identical(after, before) }
  moved and only_joint_changed(before, after, id) and after.joints[id] == Joint { ..was, spare }
}

// Points a joint's spare limb from an anchor to the joint. Returns false if its poles would have to
// be carried there.
pub fn Frame.aim_spare(edit self, id: Size, anchor: Anchor) -> ignorable Bool {
  require can_anchor(id, anchor, @doorsteps)
  claim has_aimed(old self, self, id, anchor, result)
  claim @timber() == old @timber() and no_pole_changed_place(old self, self)

  (spare, span) = (@joints[id].spare, @position(id).minus(@base(anchor)))
  if not spare.can_move_to(anchor, span) { return false }
  @joints[id].spare = Limb { anchor, span, poles: spare.poles }
  true
}

pub spec fn has_shifted(before: Frame, after: Frame, id: Size) -> Bool {
  Joint { bearing, spare } = before.joints[id]
  is_ready = spare.is_sound() and before.base(spare.anchor).plus(spare.span) == before.position(id)
  if not is_ready { return identical(after, before) }
  only_joint_changed(before, after, id)
    and after.joints[id] == Joint { bearing: spare, spare: bearing }
}

// Moves a joint's weight onto its spare limb, if that's finished and ends exactly at the joint.
pub fn Frame.shift_weight(edit self, id: Size) {
  claim has_shifted(old self, self, id)
  claim @timber() == old @timber() and no_pole_changed_place(old self, self)

  Joint { bearing, spare } = @joints[id]
  if not spare.is_sound() or @base(spare.anchor).plus(spare.span) != @position(id) { return }
  proof nothing_falls_or_drowns(self, id)
  @joints[id] = Joint { bearing: spare, spare: bearing }
}

pub fn Frame.lash(edit self, id: LimbId, poles: Size) {
  claim @limb(id).poles == old @limb(id).poles + poles
  claim @timber() == old @timber() + poles and only_poles_changed(old self, self, id)

  match id.role {
    :bearing => @joints[id.joint].bearing.poles += poles
    :spare => @joints[id.joint].spare.poles += poles
  }
}

// Takes up to `wanted` poles that nothing depends on, and returns how many it took.
pub fn Frame.unlash(edit self, id: LimbId, wanted: Size) -> Size {
  claim result == min(wanted, old @idle_poles(id))
  claim @limb(id).poles == old @limb(id).poles - result
  claim @timber() == old @timber() - result and only_poles_changed(old self, self, id)

  limb = @limb(id)
  needed = if id.role == :bearing { poles_for(limb.span) } else { 0 }
  taken = min(wanted, limb.poles - needed)
  match id.role {
    :bearing => @joints[id.joint].bearing.poles -= taken
    :spare => @joints[id.joint].spare.poles -= taken
  }

  taken
}

// Each joint lies on its anchor, with no poles, and the doorsteps and the water are as they were.
pub spec fn is_laid_out(before: Frame, after: Frame, anchors: [Anchor]) -> Bool {
  identical(after, Frame { ..before, joints: after.joints })
    and after.joints.size == anchors.size
    and every id, anchor in anchors {
      after.joints[id] == Joint { bearing: Limb { anchor }, spare: Limb { anchor } }
    }
}

pub spec fn can_lay_out(frame: Frame, anchors: [Anchor]) -> Bool {
  frame.timber() == 0 and every id, anchor in anchors {
    match anchor {
      :bed(doorstep) =>
        doorstep < frame.doorsteps.size and frame.doorsteps[doorstep].y >= frame.water + 100
      :joint(below) => below < id
    }
  }
}

// Starts over with a joint for each anchor. Returns false, and changes nothing, unless every pole
// has been taken down and every anchor is a dry doorstep or an earlier joint.
pub fn Frame.lay_out(edit self, anchors: [Anchor]) -> Bool {
  claim @timber() == old @timber()
  claim result == can_lay_out(old self, anchors)
  claim if result { @timber() == 0 } else { identical(self, old self) }
  claim if result { is_laid_out(old self, self, anchors) }

  if @joints.any(joint => joint.bearing.poles > 0 or joint.spare.poles > 0) { return false }
  for id, anchor in anchors {
    if not can_anchor(id, anchor, @doorsteps) { return false }
    if not clears(Limb { anchor }, @doorsteps, @water) { return false }
  }

  @joints = anchors.map(anchor => Joint { bearing: Limb { anchor }, spare: Limb { anchor } })
  true
}
