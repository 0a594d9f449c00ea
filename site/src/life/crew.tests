const leg = LimbId { joint: 0, role: :bearing }

// Twenty houses, 5 m apart, share a raft of 100 poles. Only the first has a joint.
fn hamlet() -> (Town, Crew) {
  var (town, crew) = found_town(List.filled_by(20, k => Point { x: k * 500, y: 500 }))
  _ = town.lay_out([:bed(0)])
  (town, crew)
}

// Asks at every step for the leg to have this many poles, until the porters have had time to
// finish.
fn keep_asking(edit town: Town, edit crew: Crew, limb: LimbId, poles: Int) {
  for _ in 0..100 {
    _ = crew.dispatch(edit town, [Order { limb, poles: poles - town.poles_at(:limb(limb)), x: 0 }])
    crew.walk(edit town, town.frame.positions())
    town.end_step()
  }
}

test "several porters fill an order between them, once, and later fetch the poles back" {
  var (town, crew) = hamlet()
  keep_asking(edit town, edit crew, leg, 14)
  expect (town.poles_at(:limb(leg)), town.poles_at(:raft(0)), crew.errands.size) == (14, 86, 0)
  keep_asking(edit town, edit crew, leg, 1)
  expect (town.poles_at(:limb(leg)), town.poles_at(:raft(0)), crew.errands.size) == (1, 99, 0)
}

test "the last poles go only to spare limbs" {
  var (town, crew) = hamlet()
  keep_asking(edit town, edit crew, leg, 100)
  expect town.poles_at(:raft(0)) == 8
  expect crew.dispatch(edit town, [Order { limb: leg, poles: 1, x: 0 }])
  keep_asking(edit town, edit crew, LimbId { joint: 0, role: :spare }, 100)
  expect town.poles_at(:raft(0)) == 0
}

test "a place that's short can be sent timber from the far end of the town" {
  var (town, crew) = found_town(List.filled_by(2000, k => Point { x: k * 10, y: 500 }))
  _ = town.lay_out([:bed(0)])
  keep_asking(edit town, edit crew, leg, 10_000)
  expect town.rafts.map(raft => raft.poles) == [50, 50, 50, 1250, 1250, 1250, 1250, 1250]

  far_and_wide = Policy { from_any_raft: true }
  expect not crew.dispatch(edit town, [Order { limb: leg, poles: 5200, x: 0 }], far_and_wide)
  keep_asking(edit town, edit crew, leg, 10_000)
  expect town.rafts.map(raft => raft.poles) == [50, 50, 50, 250, 250, 250, 250, 250]
}

test "poles on a long trip are left at the nearest raft, and the limb can be sent others later" {
  var (town, crew) = found_town(List.filled_by(2000, k => Point { x: k * 50, y: 500 }))
  _ = town.lay_out([:bed(0)])

  // The rafts are 125 m apart, and the porter from the last goes 232 m in 35 steps.
  _ = crew.dispatch(edit town, [Order { limb: leg, poles: 4, x: 1000 * meter }])
  for step in 0..200 {
    if step >= 35 { crew.cut_trips_short(town) }
    if step == 65 { expect crew.errands.size == 1 and crew.errands[0].is_done() }
    crew.walk(edit town, town.frame.positions())
    town.end_step()
  }

  expect town.rafts.map(raft => raft.poles) == [1250, 1250, 1250, 1250, 1250, 1254, 1250, 1246]
  expect crew.errands.is_empty()
  keep_asking(edit town, edit crew, leg, 4)
  expect town.poles_at(:limb(leg)) == 4
}

test "timber is passed to a raft that's running low" {
  var (town, crew) = found_town(List.filled_by(260, k => Point { x: k * 20, y: 500 }))
  expect town.poles_at(:raft(1)) == 50
  for _ in 0..200 {
    crew.even_out(edit town)
    crew.walk(edit town, [])
    town.end_step()
  }

  expect town.poles_at(:raft(1)) >= 400 and crew.errands.is_empty()
}

test "timber goes home from wherever it was left, to rafts of any size" {
  var (town, crew) = found_town(List.filled_by(1100, k => Point { x: k * 15, y: 500 }))
  _ = town.lay_out([:bed(0)])
  keep_asking(edit town, edit crew, leg, 3000)

  // Poles that came from the upstream end are fetched by rafts farther down.
  x = each(80, 160) * meter
  for _ in 0..400 {
    _ = crew.dispatch(edit town, [Order { limb: leg, poles: -town.poles_at(:limb(leg)), x }])
    crew.walk(edit town, town.frame.positions())
    town.end_step()
  }

  expect town.poles_at(:limb(leg)) == 0 and not crew.is_timber_home(town)
  for _ in 0..200 {
    crew.bring_home(edit town)
    crew.walk(edit town, town.frame.positions())
    town.end_step()
  }

  expect town.rafts.map(raft => raft.poles) == [1250, 1250, 1250, 1250, 500]
  expect crew.is_timber_home(town) and crew.errands.is_empty()
}

test "a visitor comes down the leg that's there now, and not the one that they went up" {
  var (town, crew) = hamlet()
  _ = town.lay_out([:bed(0), :joint(0)])
  keep_asking(edit town, edit crew, leg, 20)
  for meters in 1..=50 { town.lean(0, Point { x: 0, y: meters * meter }) }
  town.aim_spare(0, :bed(4))
  keep_asking(edit town, edit crew, LimbId { joint: 0, role: :spare }, 24)

  crew.visit(edit town, 1)
  var path = List<Point>()
  while crew.errands.first()?.porter is some(porter) {
    crew.walk(edit town, town.frame.positions())
    town.end_step()
    place = town.porters[porter].at
    if place == town.frame.position(1) and not path.has(place) { town.shift_weight(0) }
    path.push(place)
  }

  expect path.count(at => at == town.frame.doorsteps[0]) == 1 and path.has(town.frame.doorsteps[4])
}

test "a porter who's on the river goes down with it" {
  var (town, crew) = found_town(List.filled_by(260, k => Point { x: k * meter, y: 500 }))
  for level in 0..=40 {
    town.flow_to(level * meter)
    crew.walk(edit town, [])
    town.end_step()
  }

  crew.even_out(edit town)
  for level in reverse 0..20 {
    town.flow_to(level * 2 * meter)
    crew.walk(edit town, [])
    town.end_step()
    expect town.porters[crew.errands[0].porter].at.y - town.frame.water < meter
  }
}

test "a porter who's climbing a leg leans with it" {
  var (town, crew) = hamlet()
  keep_asking(edit town, edit crew, leg, 48)
  for meters in 1..=50 { town.lean(0, Point { x: 0, y: meters * meter }) }

  crew.visit(edit town, 0)
  for step in 1..=25 {
    town.lean(0, Point { x: -2 * meter * step, y: 50 * meter })
    crew.walk(edit town, town.frame.positions())
    town.end_step()
    at = town.porters[crew.errands[0].porter].at
    leg_x = town.frame.limb(leg).span.x * (at.y - 500) / (50 * meter)
    expect at.y <= 500 or (at.x - leg_x).abs() < 2 * meter
  }
}

test "poles are fetched from an old bough whose end hangs in the river" {
  var (town, crew) = hamlet()
  _ = town.lay_out([:bed(0), :bed(1)])
  keep_asking(edit town, edit crew, leg, 1)
  town.lean(0, Point { x: 0, y: 700 })
  town.aim_spare(1, :joint(0))
  bough = LimbId { joint: 1, role: :spare }
  keep_asking(edit town, edit crew, bough, 1)

  town.lean(0, point.zero)
  expect town.place_of(:limb(bough)).y < town.frame.water
  keep_asking(edit town, edit crew, bough, 0)
  expect town.poles_at(:limb(bough)) == 0 and crew.errands.is_empty()
}

test "a pole gets to a doorstep that's only one stride from the raft" {
  var (town, crew) = hamlet()
  _ = town.lay_out([:bed(10)])
  town.flow_to(300)
  crew.walk(edit town, [])
  town.end_step()
  keep_asking(edit town, edit crew, leg, 1)
  expect town.poles_at(:limb(leg)) == 1
}

test "a porter stays on a limb when the weight is shifted onto it" {
  var (town, crew) = hamlet()
  keep_asking(edit town, edit crew, leg, 12)
  for meters in 1..=40 { town.lean(0, Point { x: 0, y: meters * meter }) }
  new_leg = LimbId { joint: 0, role: :spare }
  town.aim_spare(0, :bed(8))
  keep_asking(edit town, edit crew, new_leg, 24)

  // The new leg slopes at 45°, from a doorstep 40 m away.
  _ = crew.dispatch(edit town, [Order { limb: new_leg, poles: 1, x: 0 }])
  while crew.errands.first()?.porter is some(porter) {
    crew.walk(edit town, town.frame.positions())
    town.end_step()
    at = town.porters[porter].at
    expect at.y <= 500 or (at.x + at.y - 4500).abs() < meter
    if at.y > 15 * meter and town.frame.limb(leg).anchor == :bed(0) { town.shift_weight(0) }
    if at.y <= 500 and town.frame.limb(leg).anchor == :bed(8) { break }
  }

  expect town.frame.limb(leg).anchor == :bed(8)
}

// How far the river goes in each step.
type Flow = Int where -220 <= it <= 140
type Doorstep = Int where 0 <= it < 20

test "whichever way the river is going, a diver gets to the bed and back without waiting for it" (
  flow: Flow,
  doorstep: Doorstep,
) {
  var (town, crew) = hamlet()
  keep_asking(edit town, edit crew, leg, 48)
  for meters in 1..=80 { town.lean(0, Point { x: 0, y: meters * meter }) }
  town.flow_to(60 * meter)
  keep_asking(edit town, edit crew, leg, 48)

  new_leg = LimbId { joint: 0, role: :spare }
  town.aim_spare(0, :bed(doorstep))
  _ = crew.dispatch(edit town, [Order { limb: new_leg, poles: 1, x: 0 }])

  // The slowest porter goes 4.5 m in a step, and no doorstep is over 50 m away and 80 m down.
  steps_each_way = (50 + 80) * meter / 450
  for step in 1..=2 * steps_each_way {
    town.flow_to(max(town.frame.water + flow, 0))
    crew.walk(edit town, town.frame.positions())
    town.end_step()
    if step == steps_each_way { expect town.poles_at(:limb(new_leg)) == 1 }
  }

  expect crew.errands.is_empty()
}
