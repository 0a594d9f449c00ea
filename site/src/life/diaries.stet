// Every house's diary. They're written from the town alone, and know nothing of who is watching.
import ../rules/diary { Diary, Entry, Flood }
import ../rules/point
import ./parties { Parties }
import ./valley { Valley }

// `flood` is the one that's going on.
pub type Diaries { by_house: List<Diary>, flood: Flood? = none }

pub fn Diaries.new(valley: Valley) -> Diaries {
  var diaries = Diaries { by_house: List.filled(valley.plan.street.houses.size, Diary(point.zero)) }
  diaries.settle(valley)
  diaries
}

pub fn Diaries.entries_of(self, house: Int) -> [Entry] { @by_house[house].entries }

// This has to see every step, as the town may be settled for just one.
pub fn Diaries.write_up(edit self, valley: Valley, parties: Parties, year: Int) {
  if valley.is_settled() {
    if @flood.take() is not none { @settle(valley) }
    return
  }

  so_far = @flood else Flood { year, crest: 0 }
  flood = Flood { ..so_far, crest: max(so_far.crest, valley.water()) }
  @flood = flood
  for id in 0..parties.legs.size {
    house = valley.plan.house_on(id) else continue
    @by_house[house].note(
      flood,
      parties.is_at_rest(id),
      parties.size_at(id),
      parties.partner_of(house, id),
    )
  }
}

fn Diaries.settle(edit self, valley: Valley) {
  for k, house in valley.plan.street.houses {
    @by_house[house].settle(valley.town.frame.doorsteps[k])
  }
}
