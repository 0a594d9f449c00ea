// The followed house's diary, in plain sentences.
import ./doorstep_switch { DoorstepSwitch }
import ./names { name_of }
import ./rules/diary { Entry }
import ./rules/point { meter }
import ./rules/street { Keeping }

pub view DiaryPanel(house: Int, entries: [Entry], keeping: Keeping, on.follow: Int) {
  <details class="diary panel" open>
    <summary>"Diary of {name_of(house)}"</summary>
    <DoorstepSwitch house={house} keeping={keeping}/>
    if entries.is_empty() {
      <p>"Its diary is empty. No flood has stirred it from its doorstep yet."</p>
    } else {
      // The arrow keys scroll a long diary, and leave the river alone.
      <ol
        tabindex="0"
        aria-label="Floods, newest first"
        on.keydown={
          if event.target_is_self and event.key is "ArrowUp" | "ArrowDown" {
            event.stop_propagation()
          }
        }
      >
        for k, entry in entries key k {
          <li>
            "{flood_sentence(entry)} "
            if entry.first_partner is some(partner) {
              "The house's first partner was "
              <button class="link" on.click={on.follow(partner)}>{name_of(partner)}</button>
              ", and {party_clause(entry)}."
            } else {
              {own_legs_sentence(entry)}
            }
            if move_sentence(entry) is some(move) { " {move}" }
          </li>
        }
      </ol>
      <p class="legend">
        <i aria-hidden="true"></i>"A diamond marks its doorstep before the newest entry."
      </p>
    }
  </details>
}

fn flood_sentence(entry: Entry) -> Text {
  (year, crest) = (entry.flood.year, entry.flood.crest / meter)
  if entry.settled_at is none {
    return "The flood of year {year} has reached {crest} m so far."
  }

  "The flood of year {year} reached {crest} m."
}

fn party_clause(entry: Entry) -> Text {
  verb = if entry.settled_at is none { "so far is" } else { "was" }
  "its largest party {verb} {entry.largest_party.with_commas()} houses"
}

fn own_legs_sentence(entry: Entry) -> Str {
  if entry.settled_at is none {
    "The house has stood on its own legs."
  } else {
    "The house stood on its own legs."
  }
}

fn move_sentence(entry: Entry) -> Text? {
  move = (try entry.settled_at).minus(entry.doorstep)
  if move == point.zero { return "It came back to the same doorstep." }
  along = if move.x < 0 { "upstream" } else { "downstream" }
  slope = if move.y < 0 { "downhill" } else { "uphill" }
  "It moved {whole_meters(move.x)} m {along} and {whole_meters(move.y)} m {slope}."
}

fn whole_meters(centimeters: Int) -> Int {
  claim (result * 100 - centimeters.abs()).abs() <= 50

  (centimeters.abs() + meter / 2) / meter
}
