const first_leg = LimbId { joint: 0, role: :bearing }
const second_leg = LimbId { joint: 1, role: :bearing }
const second_spare = LimbId { joint: 1, role: :spare }

fn up(y: Int) -> Point { Point { x: 0, y } }

fn climb(edit frame: Frame, id: Size, height: Int) {
  for _ in 0..100 {
    frame.lean(id, frame.joints[id].bearing.span.toward(up(height), meter))
  }
}

// Two joints stand 5 m apart, on legs of 24 m, over doorsteps that are 3 m above the river.
fn two_on_stilts() -> Frame {
  var frame = Frame([Point { x: 0, y: 300 }, Point { x: 500, y: 300 }])
  _ = frame.lay_out([:bed(0), :bed(1)])
  for leg in [first_leg, second_leg] {
    frame.lash(leg, 4)
    climb(edit frame, leg.joint, 2400)
  }

  frame
}

test "a joint climbs no higher than its poles reach" {
  var frame = two_on_stilts()
  frame.lean(0, up(2401))
  expect frame.position(0) == up(2700)
}

test "the river waits for the lowest joint, which can't then climb down into it" {
  var frame = two_on_stilts()
  climb(edit frame, 0, 1000)
  frame.flow_to(9000)
  expect frame.water == 1200
  frame.lean(0, up(999))
  expect frame.position(0) == up(1300)
}

test "only poles that bear no weight can be taken" {
  var frame = two_on_stilts()
  expect frame.unlash(first_leg, 9) == 0
  climb(edit frame, 0, 1200)
  expect frame.unlash(first_leg, 9) == 3
}

test "a joint moves onto a neighbor once the bough is built, which frees its own leg" {
  var frame = two_on_stilts()
  frame.aim_spare(1, :joint(0))
  frame.shift_weight(1)
  expect frame.limb(second_leg).anchor == :bed(1)

  frame.lash(second_spare, 1)
  frame.shift_weight(1)
  expect frame.limb(second_leg).anchor == :joint(0)
  expect frame.position(1) == Point { x: 500, y: 2700 }
  expect frame.unlash(second_spare, 9) == 4
}

test "a frame can't be laid out again while it's standing" {
  var frame = two_on_stilts()
  expect not frame.lay_out([:bed(1)])
}

test "a limb that has poles can't be swung far in one go" {
  var frame = two_on_stilts()
  frame.aim_spare(1, :joint(0))
  frame.lash(second_spare, 1)
  frame.lash(second_leg, 40)
  frame.lean(1, up(7000))
  expect frame.limb(second_leg).span == up(2400)

  climb(edit frame, 1, 7000)
  expect not frame.aim_spare(1, :joint(0))
  expect frame.limb(second_spare).span == Point { x: 500, y: 0 }
}
