// The town's timber. Every pole is in the frame, on a raft or on a porter's shoulder, and the only
// way from one place to another is to be picked up, walked there and put down.
import ./frame { Frame, LimbId, no_pole_changed_place, only_poles_changed }
import ./limb { Anchor }
import ./point { Point, meter }

// How far a porter can go in one step, how far they can reach, and how many poles they can carry.
pub const stride = 7 * meter
pub const reach = 4 * meter
pub const full_load = 4

pub type Load = Int where 0 <= it <= full_load

// `walked_in` and `loaded_in` are the steps in which they last moved and last picked up poles.
pub data Porter { at: Point, load: Load = 0, walked_in: Int = -1, loaded_in: Int = -1 }
pub data Raft { x: Int, poles: Size }

// A place where poles are kept.
pub type Site = raft(Size) | limb(LimbId)

// `steps` is the town's clock, which counts the steps that have ended.
pub type Town {
  pub readonly frame: Frame,
  pub readonly rafts: List<Raft>,
  pub readonly porters: List<Porter>,
  pub readonly timber: Int,
  pub readonly steps: Int = 0,
}
  claim @frame.timber() + @rafts.sum(raft => raft.poles) + @porters.sum(porter => Int(porter.load))
    == @timber

pub fn Town.new(take doorsteps: List<Point>, take rafts: List<Raft>, porters_at: [Point]) -> Town {
  claim result.timber == rafts.sum(raft => raft.poles)

  timber = rafts.sum(raft => raft.poles)
  Town { frame: Frame(doorsteps), rafts, porters: porters_at.map(at => Porter { at }), timber }
}

pub fn Town.place_of(self, site: Site) -> Point {
  claim if site is :raft(id) { result.x == @rafts[id].x and result.y == @frame.water }
  claim if site is :limb(id) { result == @frame.working_end(id) }

  match site {
    :raft(id) => Point { x: @rafts[id].x, y: @frame.water }
    :limb(id) => @frame.working_end(id)
  }
}

pub fn Town.poles_at(self, site: Site) -> Size {
  match site {
    :raft(id) => @rafts[id].poles
    :limb(id) => @frame.limb(id).poles
  }
}

pub fn Town.can_reach(self, porter: Size, site: Site) -> Bool {
  claim result == @porters[porter].at.is_within(400, @place_of(site))

  @porters[porter].at.is_within(reach, @place_of(site))
}

pub fn Town.end_step(edit self) {
  claim identical(self, Town { ..old self, steps: @steps }) and @steps == old @steps + 1

  @steps += 1
}

// ## Carrying

spec fn only_porter_changed(before: [Porter], after: [Porter], porter: Size) -> Bool {
  after.size == before.size and every id, was in before { id == porter or after[id] == was }
}

// Poles have gone from the site to the porter, or the other way if `count` is negative. Nothing
// else is different, so every porter, raft and limb is where it was, and so is the water.
spec fn only_handed_over(before: Town, after: Town, porter: Size, site: Site, count: Int) -> Bool {
  (was, now) = (before.porters[porter], after.porters[porter])
  loaded_in = if count > 0 { before.steps } else { was.loaded_in }
  now.load == was.load + count
    and after.poles_at(site) == before.poles_at(site) - count
    and now == Porter { ..was, load: now.load, loaded_in }
    and only_porter_changed(before.porters, after.porters, porter)
    and (after.timber, after.steps) == (before.timber, before.steps)
    and after.rafts.size == before.rafts.size
    and (every id, raft in before.rafts {
      after.rafts[id].x == raft.x and (site == :raft(id) or after.rafts[id] == raft)
    })
    and match site {
      :raft(_) => identical(after.frame, before.frame)
      :limb(id) => only_poles_changed(before.frame, after.frame, id)
    }
}

// The porter stays put if the place is too far off, or they've already moved in this step.
pub fn Town.step_to(edit self, porter: Size, place: Point) {
  spec was = old @porters[porter]
  spec may_go = was.walked_in != old @steps and was.at.is_within(700, place)
  claim @porters[porter]
    == (if may_go { Porter { ..was, at: place, walked_in: @steps } } else { was })
  claim only_porter_changed(old @porters, @porters, porter)
  claim identical(self, Town { ..old self, porters: @porters })

  edit walker = @porters[porter]
  if walker.walked_in == @steps or not walker.at.is_within(stride, place) { return }
  (walker.at, walker.walked_in) = (place, @steps)
}

// The porter takes as many of the wanted poles as they can carry and the site can spare.
pub fn Town.pick_up(edit self, porter: Size, site: Site, wanted: Size) {
  spec to_spare = if site is :limb(id) { (old @frame).idle_poles(id) } else { old @poles_at(site) }
  spec count = min(wanted, min(to_spare, 4 - old @porters[porter].load))
  claim if old @can_reach(porter, site) {
    only_handed_over(old self, self, porter, site, count)
  } else {
    identical(self, old self)
  }

  if not @can_reach(porter, site) { return }
  room = min(wanted, full_load - @porters[porter].load)
  taken = match site {
    :raft(id) => {
      poles = min(room, @rafts[id].poles)
      @rafts[id].poles -= poles
      poles
    }
    :limb(id) => @frame.unlash(id, room)
  }

  @porters[porter].load += taken
  if taken > 0 { @porters[porter].loaded_in = @steps }
}

// Poles can't be put down in the step in which they were picked up, or a line of porters could pass
// one along the whole river in no time.
pub fn Town.put_down(edit self, porter: Size, site: Site) {
  claim if old @can_reach(porter, site) and old @porters[porter].loaded_in != @steps {
    only_handed_over(old self, self, porter, site, -(old @porters[porter].load))
  } else {
    identical(self, old self)
  }

  if not @can_reach(porter, site) or @porters[porter].loaded_in == @steps { return }
  load = replace(edit @porters[porter].load, 0)
  match site {
    :raft(id) => @rafts[id].poles += load
    :limb(id) => @frame.lash(id, load)
  }
}

// ## Changes to the frame that carry no timber

spec fn only_frame_changed(before: Town, after: Town) -> Bool {
  identical(after, Town { ..before, frame: after.frame })
}

pub fn Town.flow_to(edit self, level: Int) {
  claim only_frame_changed(old self, self) and no_pole_changed_place(old @frame, @frame)
  claim frame.has_flowed(old @frame, @frame, level)

  @frame.flow_to(level)
}

pub fn Town.lean(edit self, joint: Size, span: Point) {
  claim only_frame_changed(old self, self) and no_pole_changed_place(old @frame, @frame)
  claim frame.has_leaned(old @frame, @frame, joint, span)
  claim frame.no_limb_leapt(old @frame, @frame)

  @frame.lean(joint, span)
}

pub fn Town.aim_spare(edit self, joint: Size, anchor: Anchor) -> ignorable Bool {
  claim only_frame_changed(old self, self) and no_pole_changed_place(old @frame, @frame)
  claim frame.has_aimed(old @frame, @frame, joint, anchor, result)
  claim frame.no_limb_leapt(old @frame, @frame)

  @frame.aim_spare(joint, anchor)
}

pub fn Town.shift_weight(edit self, joint: Size) {
  claim only_frame_changed(old self, self) and no_pole_changed_place(old @frame, @frame)
  claim frame.has_shifted(old @frame, @frame, joint)

  @frame.shift_weight(joint)
}

pub fn Town.lay_out(edit self, anchors: [Anchor]) -> Bool {
  claim only_frame_changed(old self, self)
  claim result == frame.can_lay_out(old @frame, anchors)
  claim if result {
    (old @frame).timber() == 0 and frame.is_laid_out(old @frame, @frame, anchors)
  } else {
    identical(self, old self)
  }

  @frame.lay_out(anchors)
}
