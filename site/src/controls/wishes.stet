// What the visitor has asked for since the last frame, and so isn't in the report yet.
import shading { Vec2 }
import ../world { Wish }

var waiting: List<Wish> = []
var tapped: Vec2? = none

pub fn make(wish: Wish) { @waiting.push(wish) }

pub fn take_all() -> List<Wish> { replace(edit @waiting, []) }

// A tap isn't a wish, since only the scene knows which house is under it.
pub fn tap(place: Vec2) { @tapped = place }

pub fn take_tap() -> Vec2? { @tapped.take() }

// Where the slider has been put.
pub live level =
  @waiting.filter_map(wish => if wish is :slide_river(_, meters) { meters } else { none }).last()

// How a house's switch has been turned.
pub fn switch_of(house: Int) -> Bool? {
  @waiting
    .filter_map(wish => if wish is :keep_doorstep(own, is_on) and own == house {
      is_on
    } else {
      none
    })
    .last()
}
