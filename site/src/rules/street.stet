// Which house belongs at each doorstep, and which houses are keeping theirs.

// A house's switch is off, or else it's promised the doorstep that it had before this flood, unless
// it had already traded that away.
pub type Keeping = off | promised | too_late

// `settled` has the houses as they were when the town last settled, and `kept` has those whose
// switches are on.
pub type Street {
  pub readonly houses: List<Int>,
  pub readonly settled: List<Int>,
  pub readonly kept: Set<Int> = Set(),
}
  claim @settled.size == @houses.size

pub fn Street.new(count: Size) -> Street {
  claim result.houses.size == count and result.settled == result.houses and result.kept.is_empty()
  claim every doorstep, house in result.houses { house == doorstep }

  houses = List.filled_by(count, house => Int(house))
  Street { houses, settled: houses }
}

// No switch has been turned and no kept house has lost its doorstep. Each house that was promised
// the doorstep that it had before the flood has that one, and is still promised it.
pub spec fn promises_held(before: Street, after: Street) -> Bool {
  identical(after.kept, before.kept)
    and after.houses.size == before.houses.size
    and (every at, house in before.houses {
      not before.kept.has(house) or after.houses[at] == house
    })
    and (every at, house in before.settled {
      before.keeping_of(house) != :promised or after.houses[at] == house
    })
    and every house: Int {
      before.keeping_of(house) != :promised or after.keeping_of(house) == :promised
    }
}

// A flood is over, so these are the doorsteps that the houses have before the next one.
pub fn Street.settle(edit self) {
  claim identical(self, Street { ..old self, settled: @settled }) and @settled == @houses
  claim promises_held(old self, self)

  @settled = @houses
}

pub fn Street.keeping_of(self, house: Int) -> Keeping {
  spec is_home = every at, was in @settled { was != house or @houses[at] == house }
  claim (result == :off) == (not @kept.has(house))
  claim (result == :promised) == (@kept.has(house) and is_home)

  if not @kept.has(house) { return :off }
  for at, was in @settled {
    if was == house and @houses[at] != house { return :too_late }
  }

  :promised
}

// One house's switch is on or off, and every other switch and every house is as it was.
pub spec fn only_switch_turned(before: Street, after: Street, house: Int, is_on: Bool) -> Bool {
  identical(after, Street { ..before, kept: after.kept })
    and after.kept.has(house) == is_on
    and every other: Int {
      other == house or after.kept.has(other) == before.kept.has(other)
    }
}

pub fn Street.keep(edit self, house: Int, is_on: Bool) {
  claim only_switch_turned(old self, self, house, is_on)

  if is_on { @kept.add(house) } else { @kept.swap_remove(house) }
}

// The houses from `first` up to `middle` change places with those from `middle` up to `end`.
// Returns false, and changes nothing, if one of them is keeping its doorstep.
pub fn Street.trade(edit self, first: Size, middle: Size, end: Size) -> Bool {
  require first <= middle <= end <= @houses.size
  claim result == every at in first..end { not @kept.has((old @houses)[at]) }
  claim identical(self, if result { Street { ..old self, houses: @houses } } else { old self })

  // No house is lost or doubled, and each party stays together.
  claim is_permutation(@houses, old @houses)
  claim if result {
    every at in first..middle { @houses[at + end - middle] == (old @houses)[at] }
  }

  claim if result {
    every at in middle..end { @houses[at - middle + first] == (old @houses)[at] }
  }

  claim every at, house in old @houses { first <= at < end or @houses[at] == house }
  claim promises_held(old self, self)

  if @houses[first..end].any(house => @kept.has(house)) { return false }
  @houses[first..middle].reverse()
  @houses[middle..end].reverse()
  @houses[first..end].reverse()
  true
}

test "two parties of different sizes change places" {
  var street = Street(7)
  expect street.trade(1, 3, 6)
  expect street.houses == [0, 3, 4, 5, 1, 2, 6]
}

test "a kept house in either party calls their trade off, until its switch is off again" {
  var street = Street(7)
  for neighbor in [0, 6] { street.keep(neighbor, true) }
  house = each(1..6)
  street.keep(house, true)
  expect not street.trade(1, 3, 6) and street.houses == [0, 1, 2, 3, 4, 5, 6]

  street.keep(house, false)
  expect street.trade(1, 3, 6) and street.houses == [0, 3, 4, 5, 1, 2, 6]
}

test "it's too late for a house that has traded its doorstep away, until the town has settled" {
  var street = Street(4)
  expect street.trade(0, 1, 2)
  for house in [1, 2] { street.keep(house, true) }
  expect [0, 1, 2].map(house => street.keeping_of(house)) == [:off, :too_late, :promised]

  street.settle()
  expect [0, 1, 2].map(house => street.keeping_of(house)) == [:off, :promised, :promised]
}
