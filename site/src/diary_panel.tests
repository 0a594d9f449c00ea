import ./life/valley { Valley }
import ./rules/diary { Flood }
import ./rules/point { Point }
import ./running { finish_year, loach }
import ./world { World }

const under_way = Entry {
  flood: Flood { year: 3, crest: 5999 },
  doorstep: Point { x: 100, y: 900 },
}

fn after_moving(x: Int, y: Int) -> Text? {
  move_sentence(Entry { ..under_way, settled_at: under_way.doorstep.plus(Point { x, y }) })
}

test after_moving {
  0, 0       => "It came back to the same doorstep."
  149, 150   => "It moved 1 m downstream and 2 m uphill."
  -150, -149 => "It moved 2 m upstream and 1 m downhill."
  -751, 20   => "It moved 8 m upstream and 0 m uphill."
}

test "a flood that's going on is told as unfinished, with no move, and no higher than it has been" {
  expect flood_sentence(under_way) == "The flood of year 3 has reached 59 m so far."
  expect own_legs_sentence(under_way) == "The house has stood on its own legs."
  expect move_sentence(under_way) is none
}

test "houses that nobody followed through the first year can tell of it" {
  set_time_limit(5m)
  var world = World(Valley(1))
  finish_year(edit world)
  for (number, partner, party, move) in [
    (5256, "Egret House, no. 5,255", "2,324", "7 m upstream and 93 m downhill"),
    (1, "Reed House, no. 2", "2,525", "167 m downstream and 24 m uphill"),
    (10_000, "Alder House, no. 9,998", "2,784", "247 m upstream and 50 m uphill"),
  ] {
    [entry] = world.diaries.entries_of(number - 1) else panic("no. {number} hasn't just one entry")
    expect flood_sentence(entry) == "The flood of year 1 reached 260 m."
    expect entry.first_partner.map(name_of) == partner
    expect party_clause(entry) == "its largest party was {party} houses"
    expect move_sentence(entry) == "It moved {move}."
  }

  expect world.diaries.entries_of(5254)[0].first_partner.map(name_of) == "Loach House, no. 5,256"
}

test "after six years left alone, Loach House's diary tells of the last five" {
  set_time_limit(15m)
  var world = World(Valley(1))
  for _ in 0..6 { finish_year(edit world) }
  entries = world.diaries.entries_of(loach)
  expect entries.map(entry => (entry.flood.year, entry.flood.crest / meter, entry.largest_party))
    == [(6, 260, 2357), (5, 240, 2790), (4, 100, 407), (3, 260, 1835), (2, 180, 2486)]
  expect move_sentence(entries[0]) == "It moved 133 m upstream and 131 m downhill."
}
