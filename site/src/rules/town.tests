const leg: Site = :limb(LimbId { joint: 0, role: :bearing })

// Two porters stand on a raft of five poles, which is 9 m from the only house.
fn small_town() -> Town {
  var town = Town([Point { x: 900, y: 100 }], [Raft { x: 0, poles: 5 }], [point.zero, point.zero])
  _ = town.lay_out([:bed(0)])
  town
}

test "a pole has to be walked to its place" {
  var town = small_town()
  town.pick_up(0, :raft(0), 3)
  town.step_to(0, Point { x: 900, y: 100 })
  town.end_step()
  town.put_down(0, leg)
  expect town.porters[0] == Porter { at: point.zero, load: 3, loaded_in: 0 }

  for x in [300, 600, 900] {
    town.step_to(0, Point { x, y: 0 })
    town.end_step()
  }

  town.put_down(0, leg)
  expect (town.poles_at(:raft(0)), town.porters[0].load, town.poles_at(leg)) == (2, 0, 3)

  town.pick_up(1, leg, 3)
  expect town.porters[1].load == 0
}

test "a porter gets one stride in each step, however often they're sent" {
  var town = small_town()
  for x in [700, 1400, 2100] { town.step_to(0, Point { x, y: 0 }) }
  expect town.porters.map(porter => porter.at.x) == [700, 0]

  town.end_step()
  for x in [1401, 1400, 2100] { town.step_to(0, Point { x, y: 0 }) }
  expect town.porters.map(porter => porter.at.x) == [1400, 0]
}

test "a pole isn't passed on in the step in which it was picked up" {
  var town = small_town()
  town.pick_up(0, :raft(0), 1)
  town.step_to(0, Point { x: 600, y: 0 })
  town.put_down(0, leg)
  expect town.poles_at(leg) == 0

  town.end_step()
  town.put_down(0, leg)
  expect town.poles_at(leg) == 1
}

test "two porters who want the same poles get only what's there" {
  var town = small_town()
  town.pick_up(0, :raft(0), 9)
  town.pick_up(1, :raft(0), 9)
  expect town.porters.map(porter => porter.load) == [4, 1]
}

test "the river lifts the rafts, as far as the lowest house allows" {
  var town = small_town()
  town.pick_up(0, :raft(0), 1)
  town.step_to(0, Point { x: 600, y: 0 })
  town.end_step()
  town.put_down(0, leg)
  for y in [500, 1000] { town.lean(0, Point { x: 0, y }) }
  town.flow_to(600)
  expect town.place_of(:raft(0)) == Point { x: 0, y: 600 }
  town.flow_to(5000)
  expect town.place_of(:raft(0)) == Point { x: 0, y: 1000 }
}
