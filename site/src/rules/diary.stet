// What one house remembers of its last five floods.
import ./point { Point }

const most_entries = 5

// The year in which a flood began, and its highest level so far.
pub data Flood { year: Int, crest: Int }

// A house that has only stood on its own legs has no partner. `doorstep` is the one that it had
// before the flood, and `settled_at` the one that it had after, once there is one.
pub data Entry {
  flood: Flood,
  doorstep: Point,
  first_partner: Int? = none,
  largest_party: Int = 1,
  settled_at: Point? = none,
}

// The newest entry is first. `home` is the doorstep that it had when the town was last settled.
pub type Diary { pub readonly entries: List<Entry>, home: Point }
  claim @entries.size <= 5
  claim every k in 1..@entries.size { @entries[k].settled_at is not none }

pub fn Diary.new(home: Point) -> Diary {
  claim result.entries.is_empty() and result.home == home

  Diary { entries: [], home }
}

// Whether the newest entry is about a flood that's still going on.
fn Diary.is_open(self) -> Bool {
  claim result == (@entries.size > 0 and @entries[0].settled_at is none)

  not @entries.is_empty() and @entries[0].settled_at is none
}

// Notes how the house stands at one step of a flood. `party` is its party's size.
pub fn Diary.note(edit self, flood: Flood, is_at_rest: Bool, party: Int, partner: Int?) {
  spec before = old @entries
  spec was_open = old @is_open()
  claim @home == old @home
  claim if is_at_rest and not was_open { @entries == before }

  // A flood gets one entry, when the house first stirs, and only the oldest of five makes way.
  claim if not is_at_rest and not was_open {
    @entries.size == min(before.size + 1, 5)
      and @entries[0]
        == Entry { flood, doorstep: @home, first_partner: partner, largest_party: max(party, 1) }
      and every k in 1..@entries.size { @entries[k] == before[k - 1] }
  }

  // After that its first partner stands, its largest party never shrinks, and the past isn't
  // touched.
  claim if was_open {
    @entries.size == before.size
      and @entries[0] == Entry {
        ..before[0],
        flood,
        first_partner: if before[0].first_partner is none {
          partner
        } else {
          before[0].first_partner
        },
        largest_party: max(before[0].largest_party, party),
      }
      and every k in 1..@entries.size { @entries[k] == before[k] }
  }

  if not @is_open() {
    if is_at_rest { return }
    @entries.truncate(most_entries - 1)
    @entries.insert(0, Entry { flood, doorstep: @home })
  }

  edit entry = @entries[0]
  entry.flood = flood
  entry.largest_party = max(entry.largest_party, party)
  if entry.first_partner is none { entry.first_partner = partner }
}

// The town has settled, with this house on the doorstep at `home`.
pub fn Diary.settle(edit self, home: Point) {
  claim @home == home and @entries.size == old @entries.size
  claim every k, was in old @entries {
    @entries[k] == (if was.settled_at is none { Entry { ..was, settled_at: home } } else { was })
  }

  if @is_open() { @entries[0].settled_at = home }
  @home = home
}
