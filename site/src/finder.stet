// The field in which a visitor finds a house by its number.
import icons { Icon }
import ./life/bank { house_count }
import ./names { house_numbered }

pub view Finder(on.find: Int) {
  var typed = ""
  var is_refused = false

  fn find() {
    found = house_numbered(@typed)
    @is_refused = found is none
    house = found else return
    on.find(house)

    // This puts away a phone's keyboard, which would cover the house.
    if Window.matches_media("(pointer: coarse)") { Window.focus("find") }
  }

  <form class="finder panel" role="search" on.submit={find()}>
    <input
      aria-label="House number"
      aria-invalid={@is_refused}
      placeholder="Find house no."
      inputmode="numeric"
      autocomplete="off"
      value={edit @typed}
      on.input={@is_refused = false}
      on.keydown={event.stop_propagation()}
    />
    <button id="find" class="icon ghost" aria-label="Find"><Icon name={icons.search}/></button>
    if @is_refused {
      <p role="alert">"Try a number from 1 to {house_count.with_commas()}."</p>
    }
  </form>
}
