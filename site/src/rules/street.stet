// Which house belongs at each doorstep, and which houses are keeping theirs.

pub type Street { pub readonly houses: List<Int>, pub readonly kept: Set<Int> = Set() }

pub fn Street.new(count: Size) -> Street {
  claim result.houses.size == count and result.kept.is_empty()
  claim every doorstep, house in result.houses { house == doorstep }

  Street { houses: List.filled_by(count, house => Int(house)) }
}

// Turns one house's switch on or off, which moves nothing.
pub fn Street.keep(edit self, house: Int, is_on: Bool) {
  claim identical(self, Street { ..old self, kept: @kept })
  claim every any_house: Int {
    @kept.has(any_house) == (if any_house == house { is_on } else { (old @kept).has(any_house) })
  }

  if is_on { @kept.add(house) } else { @kept.swap_remove(house) }
}

// The houses from `first` up to `middle` change places with those from `middle` up to `end`.
// Returns false, and changes nothing, if one of them is keeping its doorstep.
pub fn Street.trade(edit self, first: Size, middle: Size, end: Size) -> Bool {
  require first <= middle <= end <= @houses.size
  claim result == every at in first..end { not @kept.has((old @houses)[at]) }
  claim identical(self, if result { Street { ..old self, houses: @houses } } else { old self })

  // No house is lost or doubled, and each party stays together.
  claim is_permutation(@houses, old @houses)
  claim if result {
    every at in first..middle { @houses[at + end - middle] == (old @houses)[at] }
  }

  claim if result {
    every at in middle..end { @houses[at - middle + first] == (old @houses)[at] }
  }

  claim every at, house in old @houses { first <= at < end or @houses[at] == house }

  if @houses[first..end].any(house => @kept.has(house)) { return false }
  @houses[first..middle].reverse()
  @houses[middle..end].reverse()
  @houses[first..end].reverse()
  true
}

test "two parties of different sizes change places" {
  var street = Street(7)
  expect street.trade(1, 3, 6)
  expect street.houses == [0, 3, 4, 5, 1, 2, 6]
}

test "a kept house in either party calls their trade off, until its switch is off again" {
  var street = Street(7)
  for neighbor in [0, 6] { street.keep(neighbor, true) }
  house = each(1..6)
  street.keep(house, true)
  expect not street.trade(1, 3, 6) and street.houses == [0, 1, 2, 3, 4, 5, 6]

  street.keep(house, false)
  expect street.trade(1, 3, 6) and street.houses == [0, 3, 4, 5, 1, 2, 6]
}
