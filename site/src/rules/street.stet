// Which house belongs at each doorstep.

pub type Street { pub readonly houses: List<Int> }

pub fn Street.new(count: Size) -> Street {
  claim result.houses.size == count
  claim every doorstep, house in result.houses { house == doorstep }

  Street { houses: List.filled_by(count, house => Int(house)) }
}

// The houses from `first` up to `middle` change places with those from `middle` up to `end`.
pub fn Street.trade(edit self, first: Size, middle: Size, end: Size) {
  require first <= middle <= end <= @houses.size

  // No house is lost or doubled, and each party stays together.
  claim is_permutation(@houses, old @houses)
  claim every at in first..middle { @houses[at + end - middle] == (old @houses)[at] }
  claim every at in middle..end { @houses[at - middle + first] == (old @houses)[at] }
  claim every at, house in old @houses { first <= at < end or @houses[at] == house }

  @houses[first..middle].reverse()
  @houses[middle..end].reverse()
  @houses[first..end].reverse()
}

test "two parties of different sizes change places" {
  var street = Street(7)
  street.trade(1, 3, 6)
  expect street.houses == [0, 3, 4, 5, 1, 2, 6]
}
