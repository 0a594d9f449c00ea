// These run the page's loop without a browser. On each frame they take the scene's own buffers
// through the shader's own functions, to find where each thing would be drawn.
import shading { Camera2d }
import ../life/census { Census }
import ../rules/limb { Anchor }
import ../rules/point { meter }
import ../running { Meters, hold_at, loach, run_to_season }
import ../world { Wish, World }
import ./scene { Scene }

// Places that are this close, in meters, are the same but for rounding.
const slack: F32 = 0.02

// A house's porch reaches this far to each side at most.
const porch: F32 = 2.8

// A piece's quad. `origin` is where (0, 0) of the piece's own meters lands in the valley.
data Drawn { piece: Piece, spot: Spot, origin: Vec2, across: Vec2, up: Vec2 }

fn drawn(buildings: Buildings, piece: Piece, between: F32, light: Light) -> Drawn {
  [(low_left, spot), (low_right, right), (high_left, high)] = List.filled_by(3, number => {
    (clip, corner) =
      corner_of(piece, number, buildings.places_before, buildings.places, between, light)
    (light.view.top_left + vec2(1 + clip.x, 1 - clip.y) / 2 * light.view.size, corner)
  }) else panic("there are three corners")

  across = (low_right - low_left) / (right.at.x - spot.at.x)
  up = (high_left - low_left) / (high.at.y - spot.at.y)
  Drawn { piece, spot, origin: low_left - across * spot.at.x - up * spot.at.y, across, up }
}

// The places that can bear weight, sorted into squares of a meter.
type Footing { squares: Map<(Int, Int), List<Vec2>> = Map() }

fn square_of(at: Vec2) -> (Int, Int) { (at.x.to_int_clamped(), at.y.to_int_clamped()) }

fn Footing.add(edit self, at: Vec2) { @squares.get_or_insert(square_of(at), []).push(at) }

fn Footing.bears(self, at: Vec2) -> Bool {
  [vec2(-1, -1), vec2(-1, 1), vec2(1, -1), vec2(1, 1)].any(way => {
    @squares.get(square_of(at + way * slack)) is some(places)
      and places.any(place => (place - at).length() < slack)
  })
}

// The doorsteps, and the tips of all the limbs that can be traced down to one.
fn footing_of(buildings: Buildings, all: [Drawn]) -> Footing {
  var footing = Footing {}
  for doorstep in buildings.doorsteps.items() { footing.add(doorstep.at) }
  limbs = all.filter(one => one.piece.kind != :house and not one.piece.is_spare)
  for limb in limbs.sorted_by(one => one.piece.tip) {
    if footing.bears(limb.origin) { footing.add(limb.origin + limb.up * limb.spot.bundle.length) }
  }

  footing
}

const morning = Light(0.0, Camera2d { top_left: vec2(0, 0), size: vec2(1, -1) }, 0.01, 0, 0)

fn Drawn.wall_color(self) -> Rgba { @piece.color_at(Spot { ..@spot, at: vec2(0, 0.8) }, morning) }

// A house whose new doorstep is farther up the bank is up to 3.5% hazier.
fn is_same_paint(one: Rgba, other: Rgba) -> Bool {
  [one.r - other.r, one.g - other.g, one.b - other.b].all(gap => gap.abs() < 0.035)
}

// Each frame lasts `seconds`. `floors` has where each house was in the last one, and `colors` how
// it looked in the first. `pictured` is the valley as the scene last took it in.
type Film {
  world: World,
  scene: Scene,
  pictured: Valley,
  seconds: F64,
  floors: List<Vec2> = [],
  colors: List<Rgba> = [],
}

fn Film.new(take valley: Valley, seconds: F64) -> Film {
  Film { scene: Scene(valley), pictured: valley, world: World(valley), seconds }
}

// Checks that each house is drawn once, supported, dry, in its own color and near where it was.
fn Film.next_frame(edit self) {
  @world.advance(@seconds)
  @scene.catch_up(@world)
  if @pictured.town.steps != @world.valley.town.steps { @pictured = @world.valley }
  (buildings, light) = (@scene.buildings, @scene.light(@world, 1000))
  all = buildings.pieces.items().map(piece => drawn(buildings, piece, @world.progress(), light))
  houses = all.filter(one => one.piece.kind == :house).sorted_by(one => one.piece.houses)
  expect houses.size == @world.valley.town.frame.doorsteps.size
  if @colors.is_empty() {
    (@colors, @floors) = (houses.map(one => one.wall_color()), houses.map(one => one.origin))
  }

  // A house goes at 50 m a second at most. A frame that's nearly a step long can skip a step.
  farthest = 50 * F32(if @seconds > 0.15 { @seconds + 0.2 } else { @seconds })
  footing = footing_of(buildings, all)
  for number, one in houses {
    expect one.piece.houses == number
    expect footing.bears(one.origin)
    for edge in [one.origin - one.across * porch, one.origin + one.across * porch] {
      expect edge.y > light.surface(edge.x)
    }

    expect is_same_paint(one.wall_color(), @colors[number])
    expect (one.origin - replace(edit @floors[number], one.origin)).length() < farthest
  }

  if @world.followed is some(followed) {
    in_ring = @scene.ring_floor(followed, @world.progress())
    expect (in_ring - @floors[followed.house]).length() < slack
  }

  @check_layers(all)
}

// Checks that the true party is picked out, and that it stands on limbs that are picked out too.
fn Film.check_layers(self, all: [Drawn]) {
  layers = @scene.layers(@world)
  expected = if @world.followed is some(followed) {
    Census(@pictured).picked_with(followed.house, @pictured)
  } else {
    none
  }

  party = expected else {
    expect layers.map(layer => layer.tone) == [:plain]
    return
  }

  expect layers.map(layer => layer.tone) == [:faded, :bright]
  bright = all.filter(one => is_in(layers[1], one.piece, @scene.legs))
  expect all.count(one => is_in(layers[0], one.piece, @scene.legs)) == all.size - bright.size
  houses = bright.filter(one => one.piece.kind == :house)
  expect houses.map(one => Int(one.piece.houses)).sorted() == party
  footing = footing_of(@scene.buildings, bright)
  expect bright.all(one => footing.bears(one.origin))

  // A limb is theirs if it's tied to one of the joints under them, or is a leg of one.
  var theirs = Set<Int>()
  for one in houses {
    var anchor = Anchor.joint(one.piece.tip)
    while anchor is :joint(id) {
      theirs.add(id)
      anchor = @pictured.town.frame.joints[id].bearing.anchor
    }
  }

  for one in all.filter(other => other.piece.kind != :house) {
    joint = if one.piece.kind == :leg { one.piece.tip } else { one.piece.base }
    expect is_in(layers[1], one.piece, @scene.legs) == theirs.has(joint)
  }
}

// Holds the river at a level, and films until the condition holds.
fn Film.hold_until(edit self, meters: Int, condition: fn(Valley) -> Bool) {
  hold_at(edit @world, meters)
  deadline = @world.time + 300.0
  while not condition(@world.valley) and @world.time < deadline { @next_frame() }
  expect condition(@world.valley)
}

// The river is let go while it's pressing on the lowest house, so the trades come at the worst
// time.
fn Film.flood_to(edit self, meters: Int) {
  street = copy @world.valley.plan.street.houses
  @hold_until(260, now => now.water() >= meters * meter)
  @hold_until(0, now => now.is_settled())
  expect @world.valley.plan.street.houses != street

  // Each house comes down on the mat that's in its own color.
  for _ in 0..30 { @next_frame() }
  for mat in @scene.buildings.doorsteps.items() {
    expect (@floors[mat.house] - mat.at).length() < slack
  }
}

test "a village is drawn supported, dry and in its own colors on every frame of two floods" {
  set_time_limit(5m)
  var film = Film(Valley(1, houses: 200), each(1.0 / 60.0, 0.07, 0.3))
  for meters in [120, 80] { film.flood_to(meters) }
}

// Only here have divers been quick enough to take a house's last pole in the step that it landed.
test "the whole town is drawn supported, dry and in its own colors, in a flood that's cut short" {
  set_time_limit(15m)
  var film = Film(Valley(1), 0.07)
  film.flood_to(60)
}

test "a followed house stays on its limb, at whatever moment it's chosen" {
  set_time_limit(5m)
  var film = Film(Valley(1, houses: 200), each(1.0 / 60.0, 0.3))
  film.hold_until(260, now => now.water() >= 80 * meter)
  hold_at(edit film.world, 0)
  for house in 0..200 {
    film.world.grant(:follow(house))
    for _ in 0..7 { film.next_frame() }
  }

  film.hold_until(0, now => now.is_settled())
  film.hold_until(20, now => now.water() == 20 * meter)
}

type FrameMilliseconds = Int where 16 <= it <= 300

test "a village is drawn supported and dry at any frame rate, however the river is dragged about" (
  seed: u8,
  frame: FrameMilliseconds,
  drags: [(Meters, u8); 4],
) {
  set_time_limit(5m)
  var film = Film(Valley(seed, houses: 60), F64(frame) / 1000.0)
  for (meters, steps) in drags {
    last_step = film.world.valley.town.steps + steps
    film.hold_until(meters, now => now.town.steps >= last_step)
  }
}

test "whoever is chosen and whenever, their true party is picked out, on limbs that reach the bed" (
  seed: u8,
  frame: FrameMilliseconds,
  drags: [(Meters, u8, u8); 4],
) {
  set_time_limit(5m)
  var film = Film(Valley(seed, houses: 60), F64(frame) / 1000.0)
  for (meters, frames, house) in drags {
    hold_at(edit film.world, meters)
    film.world.grant(:follow(house))
    film.world.grant(:zoom(vec2(0.5, 0.5), 0.01))
    for _ in 0..=frames { film.next_frame() }
  }
}

test "a house's party is picked out through two floods, until the view is moved or the town is seen" {
  set_time_limit(5m)
  var film = Film(Valley(1, houses: 200), 0.3)
  for ending in [Wish.pull_back, :pan(vec2(0.1, 0))] {
    film.world.grant(:follow(77))
    film.flood_to(120)
    film.hold_until(60, now => now.water() == 60 * meter)
    expect film.scene.layers(film.world).size == 2
    film.world.grant(ending)
    expect film.scene.layers(film.world).size == 1
  }
}

test "at the end of high water, Loach House's tree is picked out, and no other" {
  set_time_limit(5m)
  var world = World(Valley(1))
  run_to_season(edit world, :ebb)
  var film = Film(world.valley, 1.0 / 60.0)
  film.world.grant(:follow(loach))
  film.next_frame()
  bright = film.scene.buildings.pieces.items()
    .filter(piece => is_in(film.scene.layers(film.world)[1], piece, film.scene.legs))
  expect bright.count(piece => piece.kind == :house) == 2324
}

// ## Tapping

// Returns the house that's followed after a tap on this place in the valley.
fn Film.tap(edit self, at: Vec2) -> Int? {
  view = @world.camera.view()
  @world.follow(@scene.house_at((at - view.top_left) / view.size, @world))
  @world.followed?.house
}

test "a tap on a climbing house follows that house" {
  var film = Film(Valley(1, houses: 200), 1.0 / 60.0)
  film.hold_until(260, now => now.water() >= 100 * meter)
  front = film.scene.buildings.pieces.items().last_where(piece => piece.kind == :house)
    else panic("there are houses")
  expect film.tap(film.floors[front.houses] + vec2(0, 1)) == Int(front.houses)
}

// How much of a place in the valley a house hides, from 0 to 1.
fn Drawn.cover_at(self, place: Vec2, light: Light) -> F32 {
  offset = place - @origin
  at = vec2(offset.cross(@up), @across.cross(offset)) / @across.cross(@up)
  if at.length() > 9 { return 0 }
  @piece.color_at(Spot { ..@spot, at }, Light { ..light, blur: 0.01 }).a
}

test "a tap follows whichever house is seen there, at any moment of a flood" (
  seed: u8,
  frames: u8,
  across: i8,
  up: u8,
) {
  set_time_limit(5m)
  var film = Film(Valley(seed, houses: 60), 0.13)
  hold_at(edit film.world, 100)
  for _ in 0..=frames { film.next_frame() }

  (buildings, light) = (copy film.scene.buildings, film.scene.light(film.world, 1000))
  houses = buildings.pieces.items()
    .filter(piece => piece.kind == :house)
    .map(piece => drawn(buildings, piece, film.world.progress(), light))
  for aimed_at in houses {
    on_wall = aimed_at.origin + vec2(F32(across) / 100, 0.2 + F32(up) / 120)
    seen =
      houses.last_where(one => one.cover_at(on_wall, light) > 0.6) else panic("walls are solid")
    film.world.grant(:pull_back)

    // At an edge or through smoke, two houses are seen.
    if seen.cover_at(on_wall, light) > 0.99 { expect film.tap(on_wall) == Int(seen.piece.houses) }

    // A followed house is drawn in front of all the rest.
    film.world.grant(:follow(aimed_at.piece.houses))
    expect film.tap(on_wall) == Int(aimed_at.piece.houses)
  }

  highest = film.floors.max_by(at => (at.y * meter).to_int_clamped()) else panic("there are houses")
  expect film.tap(highest + vec2(0, 10)) is not none
  expect film.tap(highest + vec2(0, 40)) is none
}

test "while a party is picked out, a tap finds it in front, and finds faded houses elsewhere" (
  seed: u8,
  frames: u8,
  chosen: u8,
) {
  set_time_limit(5m)
  var film = Film(Valley(seed, houses: 60), 0.3)
  hold_at(edit film.world, 100)
  for _ in 0..=frames { film.next_frame() }

  film.world.grant(:follow(chosen))
  (buildings, light) = (copy film.scene.buildings, film.scene.light(film.world, 1000))
  houses = film.scene.layers(film.world)
    .flat_map(
      layer => buildings.pieces.items().filter(piece => is_in(layer, piece, film.scene.legs))
    )
    .filter(piece => piece.kind == :house)
    .map(piece => drawn(buildings, piece, film.world.progress(), light))
  in_order = houses + houses.filter(one => one.piece.houses == chosen % 60)
  for aimed_at in houses {
    on_wall = aimed_at.origin + vec2(0, 1.5)
    seen =
      in_order.last_where(one => one.cover_at(on_wall, light) > 0.6) else panic("walls are solid")
    film.world.grant(:follow(chosen))
    if seen.cover_at(on_wall, light) > 0.99 { expect film.tap(on_wall) == Int(seen.piece.houses) }
  }
}
