import ./census { Census }
import ./valley { Level }

test "at every step of any flood, the parties are those found by tracing each house to the bed" (
  seed: u8,
  drags: [(Level, u8); 4],
) {
  set_time_limit(5m)
  var valley = Valley(seed, houses: 60)
  for (goal, steps) in drags {
    for _ in 0..steps {
      valley.step(goal)
      (parties, census) = (Parties(valley), Census(valley))
      for house, one in census.households {
        party = census.party_of(house)
        expect parties.size_at(one.joint) == party.size
        expect parties.is_at_rest(one.joint) == census.is_at_rest(house)
        expect parties.partner_of(house, one.joint) == party.filter(other => other != house).min()
      }
    }
  }
}
