import shading { Camera2d }
import ../life/census { Census }
import ../life/parties { Parties }
import ../running { hold_for, let_down }
import ../world { World }
import ./layer { layers_for }

// Whether any of a raft lies along the top edge of its quad, at this time.
fn is_cut_off(stack: Stack, seconds: F64) -> Bool {
  light = Light(seconds, Camera2d { top_left: vec2(0, 0), size: vec2(1, -1) }, 0.01, 0, 0)
  quad = stack.quad(light)
  top = quad.center.y + quad.down.y.abs() - light.surface(stack.x)
  List.filled_by(23, k => vec2(F32(k) - 11, top)).any(at => raft_color(at, stack, light).a > 0)
}

test "the tallest stack of the first dozen years is drawn whole" {
  expect not is_cut_off(Stack { x: 0, poles: 3176 }, 0.0)
}

type Poles = Int where 0 <= it <= 50_000

test "any stack that the town's timber could make is drawn whole, on any wave" (
  poles: Poles,
  tenths: u8,
) {
  expect not is_cut_off(Stack { x: 0, poles: F32(poles) }, F64(tenths) / 10.0)
}

test "every pole that's going home is drawn on a canoe" {
  var world = World(Valley(1, houses: 750))
  hold_for(edit world, 60, 40s)
  let_down(edit world)

  var valley = copy world.valley
  var people = People(valley), most_seen: F32 = 0
  for _ in 0..200 {
    valley.step(0)
    people.update(valley)
    seen = people.walkers.items().filter(walker => walker.is_afloat).sum(walker => walker.load)
    expect seen == F32(valley.town.timber - valley.spare_poles())
    most_seen = max(most_seen, seen)
  }

  expect most_seen > 100 and valley.is_timber_home()
}

test "porters stay bright while they work on a followed party's limbs, and the rest are faded" {
  var valley = Valley(1, houses: 200), seen = Set<(Bool, Bool)>()
  for _ in 0..300 {
    valley.step(120 * meter)
    (parties, census, frame) = (Parties(valley), Census(valley), valley.town.frame)
    picked = census.picked_with(77, valley) else continue
    their_legs = picked.map(house => census.households[house].leg)
    layers = layers_for(parties.spotlight_on(census.households[77].joint))
    legs = gpu.Buffer.of(parties.legs.map(leg => u32(leg)))
    for k, walker in People(valley).walkers.items() {
      // While the river rises, every limb of a party belongs to one of its own joints.
      limb = valley.crew.errands[k].workplace()
      is_theirs = limb is some(id) and their_legs.has(parties.legs[id.joint])
      expect layers.map(layer => walker.is_in(layer, legs)) == [not is_theirs, is_theirs]
      if limb is some(id) and id.role == :spare {
        seen.add((is_theirs, frame.limb(id).anchor is :bed(_)))
      }
    }
  }

  // There was work on new boughs and on legs that were given up, both theirs and others'.
  expect seen.size == 4
}
