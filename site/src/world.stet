// The valley, its seasons, its diaries and the camera, which all move on together.
import shading { Vec2, exp, mix, vec2 }
import ./area { Area }
import ./camera { Camera, Subject }
import ./life/diaries { Diaries }
import ./life/parties { Parties }
import ./life/seasons { Seasons }
import ./life/valley { Valley, steps_per_second, ticks_per_step }
import ./picture/paint { in_meters }
import ./rules/point { meter }
import ./rules/street
import ./rules/town { Town }

// What a visitor can ask for. Places are in the window, and river levels are in meters. A
// pinch may `drift` as it zooms, which moves the view unless a house is followed. The slider is
// moved `from` the level that it was showing.
pub type Wish =
  | nudge_river(Int)
  | slide_river(from: Int, to: Int)
  | toggle_seasons
  | drag(place: Vec2, by: Vec2)
  | let_go
  | pan(Vec2)
  | drift(Vec2)
  | zoom(place: Vec2, scale: F32)
  | follow(Int)
  | pull_back
  | keep_doorstep(house: Int, is_on: Bool)

// What a drag has hold of.
type Grip = river | view

// The camera goes after the house, `from` one place `to` another in the course of this step.
pub data Followed { house: Int, is_at_rest: Bool, from: Subject, to: Subject }

// `unspent` is the part of a tick that has passed since the last one. `parties` and `diaries` are
// as of when the houses last moved, so all that the page says agrees, on whatever tick it's paused.
pub type World {
  pub readonly valley: Valley,
  pub readonly seasons: Seasons = Seasons(),
  pub readonly parties: Parties,
  pub readonly diaries: Diaries,
  pub camera: Camera = Camera(),
  pub readonly time: F64 = 0.0,
  pub readonly rain: F32 = 0,
  pub readonly followed: Followed? = none,
  grip: Grip? = none,
  unspent: F64 = 0.5,
  skyline: F32 = 180,
}

pub fn World.new(take valley: Valley) -> World {
  World { parties: Parties(valley), diaries: Diaries(valley), valley }
}

pub fn World.advance(edit self, real_seconds: F64, speed: F64 = 1.0) {
  // A new town would come with new timber.
  claim never uses Town.new

  // However much time passes, nobody loses a doorstep that they've been promised.
  claim street.promises_held(old @valley.plan.street, @valley.plan.street)

  // A slow computer falls behind, so that its frames don't get ever longer.
  seconds = min(real_seconds * speed * @pace(), 0.3)
  @time += seconds
  @unspent += seconds * steps_per_second * ticks_per_step
  while @unspent >= 1.0 {
    @run_tick()
    @unspent -= 1.0
  }

  is_raining = @seasons.goal > @valley.water() or @seasons.season == :rains
  @rain = mix(@rain, if is_raining { 1 } else { 0 }, 1 - exp(F32(-seconds) / 9))
  @camera.glide(
    F32(real_seconds),
    @skyline,
    @followed.map(followed => followed.subject(@progress())),
  )
}

// Time slows as the camera closes in, or the porters would only be a blur. But a followed house
// that's at rest has nothing to show, so nobody is kept waiting on it.
fn World.pace(self) -> F64 {
  if @followed?.is_at_rest == true { 1.0 } else { F64(@camera.height / 360).clamp(0.2, 1.0) }
}

fn World.run_tick(edit self) {
  claim if old @seasons.season == :dry and @seasons.season != :dry { old @valley.is_timber_home() }

  part = @valley.next_part()
  if part == :prepare {
    @seasons.step(@valley.water(), @valley.is_settled(), @valley.is_timber_home())
    @skyline = F32(@valley.joints.max_by(at => at.y)?.y else 0) / meter
  }

  @valley.run_tick(@seasons.goal)
  if part == :move {
    @parties = Parties(@valley)
    @diaries.write_up(@valley, @parties, @seasons.year)
  }

  if part == :finish and @followed is some(was) {
    @followed = Followed { ..@find(was.house), from: was.to }
  }
}

// How much of the present step has passed, from 0 to 1.
pub fn World.progress(self) -> F32 { F32(F64(@valley.tick) + @unspent) / ticks_per_step }

pub fn World.river_setting(self) -> Int { @seasons.setting(@valley.water()) }

// ## Wishes

// The river's handle has gone up if `way` is positive, and down if it's negative, unless it was at
// the end already. A river that has been taken from the seasons will go on that way too.
spec fn was_pulled(before: World, after: World, way: Int) -> Bool {
  (was, now) = (before.river_setting(), after.seasons.goal)
  after.seasons.season == :by_hand
    and (way <= 0 or now > was or now == 260 * meter)
    and (way >= 0 or now < was or now == 0)
    and (way == 0 or before.seasons.season == :by_hand or after.seasons.is_falling == (way < 0))
}

pub fn World.grant(edit self, wish: Wish) {
  // Nothing that a visitor does moves a pole, a house, the water or the clock by itself.
  claim identical(@diaries, old @diaries)
  claim if wish is :keep_doorstep(house, is_on) {
    valley.only_switch_turned(old @valley, @valley, house, is_on)
  } else {
    identical(@valley, old @valley)
  }

  // Looking leaves the river's course alone too.
  claim if wish is :follow(_) | :zoom(_, _) | :pan(_) | :drift(_) | :pull_back {
    @seasons == old @seasons
  }

  // So does a switch, which doesn't end the following or move the view either.
  claim if wish is :keep_doorstep(_, _) { identical(self, World { ..old self, valley: @valley }) }

  // The slider and the keys pull the river their own way, whatever level the page was showing.
  claim if wish is :slide_river(from, to) { was_pulled(old self, self, to - from) }
  claim if wish is :nudge_river(meters) { was_pulled(old self, self, meters) }

  match wish {
    :nudge_river(meters) => @hold_river(@river_setting() + meters * meter)
    :slide_river(from, to) => @slide_river(from, to)
    :toggle_seasons if @seasons.season == :by_hand =>
      @seasons.let_run(@valley.water(), @valley.is_settled())
    :toggle_seasons => @hold_river(@valley.water())
    :drag(place, by) => @drag(place, by)
    :let_go => @grip = none
    :pan(by) => @pan(by)
    :drift(by) => if @followed is none { @pan(by) }
    :zoom(place, scale) => @zoom(place, scale)
    :follow(number) => @follow(number % @valley.plan.street.houses.size)
    :pull_back => {
      @followed = none
      @camera.pull_back()
    }
    :keep_doorstep(house, is_on) => @valley.keep_doorstep(house, is_on)
  }
}

fn World.hold_river(edit self, level: Int) { @seasons.hold_at(level, @valley.water()) }

// The slider lags behind a moving river, so the river may already have passed where it's been put.
fn World.slide_river(edit self, from: Int, to: Int) {
  setting = @river_setting()
  @hold_river(
    if to > from {
      max(to, setting.floor_div(meter) + 1) * meter
    } else if to < from {
      min(to, setting.ceil_div(meter) - 1) * meter
    } else {
      setting
    }
  )
}

// A drag that starts up or down takes hold of the river. Close up, it has to start at the surface,
// so that others can move the view.
fn World.drag(edit self, place: Vec2, by: Vec2) {
  if @grip is none {
    gap = @camera.point_under(place - by).y - F32(@valley.water()) / meter
    can_reach = not @camera.is_close_up(@skyline) or gap.abs() < @camera.height * 0.05
    @grip = if can_reach and by.y.abs() > by.x.abs() * @camera.aspect {
      Grip.river
    } else {
      Grip.view
    }
  }

  if @grip == Grip.river {
    @hold_river((@camera.point_under(place).y * meter).to_int_clamped())
  } else {
    @pan(by)
  }
}

fn World.pan(edit self, by: Vec2) {
  @followed = none
  @camera.pan(by)
}

// A followed house stays where it is, wherever the pointer may be.
fn World.zoom(edit self, place: Vec2, scale: F32) {
  house = @followed.map(followed => @camera.place_of(followed.subject(@progress()).house))
  @camera.zoom(house else place, scale)
}

pub fn World.follow(edit self, house: Int?) {
  claim identical(self, World { ..old self, followed: @followed, camera: @camera })

  if house is not none and house != @followed?.house { @camera.start_framing() }
  @followed = house.map(number => @find(number))
}

fn World.find(self, house: Int) -> Followed {
  (frame, joint) = (@valley.town.frame, @valley.plan.joint_of(house))
  at = in_meters(@valley.joints[joint])
  var extent = Area.of(at)
  if @parties.spotlight_on(joint) is some(spotlight) {
    for id, leg in @parties.legs {
      if not spotlight.is_on(u32(leg)) { continue }
      extent = extent.including(in_meters(@valley.joints[id]))
      for limb in [frame.joints[id].bearing, frame.joints[id].spare] {
        if limb.poles > 0 and limb.anchor is :bed(foot) {
          extent = extent.including(in_meters(frame.doorsteps[foot]))
        }
      }
    }
  } else if @old_doorstep(house) is some(doorstep) {
    extent = extent.including(doorstep)
  }

  subject = Subject { house: at, extent }
  Followed { house, is_at_rest: @parties.is_at_rest(joint), from: subject, to: subject }
}

// The doorstep that a house had before its newest entry.
pub fn World.old_doorstep(self, house: Int) -> Vec2? {
  @diaries.entries_of(house).first().map(entry => in_meters(entry.doorstep))
}

fn Followed.subject(self, progress: F32) -> Subject {
  Subject {
    house: @from.house.mix(@to.house, progress),
    extent: @from.extent.mix(@to.extent, progress),
  }
}
