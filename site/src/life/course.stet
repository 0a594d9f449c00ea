// How far a flood has got. It usually goes through these stages in order, but a visitor can send
// the river up again from any of them.
import ./valley { steps_per_second }

pub type Stage =
  | settled        // From when the last pole is back on a raft until the river is next sent up.
  | aloft          // The houses are climbing, or standing above a river that has stopped.
  | climbing_down  // The river has fallen, and it or some house is still on the way down.
  | packing_up     // The river is down and every house is home, but some poles are still out.

// Houses often wait a moment on the way down, and haven't stopped until they've waited this long.
const longest_wait = 3 * steps_per_second

// `still_for` counts the steps since the river or a house went down, from when the river falls
// until it's sent up again.
pub type Course { pub readonly stage: Stage = :settled, still_for: Int? = none }

pub fn Course.new() -> Course { Course {} }

pub fn Course.begin(edit self) { @stage = :aloft }

pub fn Course.note_fall(edit self) { (@stage, @still_for) = (:climbing_down, 0) }

pub fn Course.note_sent_up(edit self) { @still_for = none }

// Whether the river has fallen since it was last sent up.
pub fn Course.has_fallen(self) -> Bool { @still_for is not none }

// The houses have moved for this step. `is_all_down` says that they're home and the river is too.
pub fn Course.note_move(edit self, has_gone_down: Bool, is_all_down: Bool) {
  @still_for = @still_for.map(steps => if has_gone_down { 0 } else { steps + 1 })
  @stage = if is_all_down {
    :packing_up
  } else if @still_for is some(steps) and steps < longest_wait {
    :climbing_down
  } else {
    :aloft
  }
}

pub fn Course.settle(edit self) { self = Course() }

test "the houses climb down from a fall until they've been still for three seconds" {
  var course = Course()
  course.begin()
  course.note_move(true, false)
  expect course.stage == :aloft

  course.note_fall()
  for _ in 0..14 { course.note_move(false, false) }
  expect course.stage == :climbing_down
  course.note_move(false, false)
  expect course.stage == :aloft
  course.note_move(true, false)
  expect course.stage == :climbing_down
}

test "a river that's sent up again ends the climbing down, or the packing up" {
  var course = Course()
  course.begin()
  course.note_fall()
  (is_all_down, stage) = each((false, Stage.climbing_down), (true, Stage.packing_up))
  course.note_move(true, is_all_down)
  expect course.stage == stage

  course.note_sent_up()
  course.note_move(true, false)
  expect course.stage == :aloft
}
