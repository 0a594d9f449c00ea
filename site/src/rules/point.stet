// The rules measure in whole centimeters. x runs downstream from the middle of the town, and y runs
// up from the river's lowest level.
pub const meter = 100

pub data Point { x: Int, y: Int }

pub const zero = Point { x: 0, y: 0 }

pub fn Point.plus(self, other: Point) -> Point {
  claim result.x - @x == other.x and result.y - @y == other.y

  Point { x: @x + other.x, y: @y + other.y }
}

pub fn Point.minus(self, other: Point) -> Point {
  claim result.plus(other) == self

  Point { x: @x - other.x, y: @y - other.y }
}

pub fn Point.length_squared(self) -> Int { @x * @x + @y * @y }

pub fn Point.is_within(self, distance: Int, other: Point) -> Bool {
  spec across = @x - other.x
  spec up = @y - other.y
  claim result == (across * across + up * up <= distance * distance)

  @minus(other).length_squared() <= distance * distance
}

// Goes straight toward the goal, by no more than `stride`.
pub fn Point.toward(self, goal: Point, stride: Int) -> Point {
  if @is_within(stride, goal) { return goal }
  gap = goal.minus(self)
  distance = F64(gap.length_squared()).sqrt().to_int_clamped() + 1
  Point { x: @x + gap.x * stride / distance, y: @y + gap.y * stride / distance }
}

expect Point { x: 3, y: -4 }.is_within(5, zero) and not Point { x: 4, y: -4 }.is_within(5, zero)

test "a step is never longer than the stride, and gets closer" (x: i16, y: i16) {
  goal = Point { x, y }
  next = zero.toward(goal, 50)
  expect next.is_within(50, zero)
  expect next == goal or goal.minus(next).length_squared() < goal.length_squared()
}
