// The porters' errands. Each porter lives on a raft, goes out to one limb with poles or for them,
// and comes back.
import ../rules/frame { LimbId }
import ../rules/point { Point, meter }
import ../rules/town { Raft, Site, Town, full_load }
import ./way { Way }

const houses_per_raft = 250
const poles_per_house = 5

// Each raft keeps its last poles for spare limbs, since tying houses together is what frees more.
const reserve = 50

// An order goes only to this many of the nearest rafts, unless it needs timber and that hasn't run
// out yet.
const nearby = 5

// For a job of this many poles, it's usually quicker to wait for a porter than to send one from
// farther off.
pub const small_job = 3 * full_load

// When trips are cut short, only porters who are this near their own rafts go straight back.
const short_trip = 50 * meter

// When timber is going home, this many porters can leave for the next raft in each step.
const convoy = 14

// A limb near `x` needs this many more poles, or has some to spare if `poles` is negative.
pub data Order { limb: LimbId, poles: Int, x: Int, is_urgent: Bool = false }

// How far the crew goes to fill an order. Timber may be sent `from_any_raft`, and the last poles of
// an order wait for the nearest raft's porters if there are no more than `can_wait`.
pub data Policy { from_any_raft: Bool = false, can_wait: Int = small_job }

pub type Errand {
  pub readonly porter: Size,
  raft: Size,
  site: Site,
  poles: Int,
  way: Way = Way(),
  is_returning: Bool = false,
}

// The limb that they've been sent to with poles or for them. Paying a call isn't work.
pub fn Errand.workplace(self) -> LimbId? {
  if @poles != 0 and @site is :limb(limb) { limb } else { none }
}

// Whether they've nothing left to do but paddle back from another raft to their own.
pub fn Errand.is_done(self) -> Bool { @is_returning and @site is :raft(_) }

// `idle` lists the porters on each raft, and `shares` has the poles that each began with.
// `promised` counts the poles on order for each limb.
pub type Crew {
  pub readonly errands: List<Errand> = [],
  idle: List<List<Size>>,
  shares: List<Size>,
  promised: List<Int>,
}

// A town with all of its timber on rafts, and a porter from each house.
pub fn found_town(doorsteps: [Point]) -> (Town, Crew) {
  var rafts = List<Raft>(), idle = List<List<Size>>(), porters = List<Point>()
  for ward in doorsteps.sorted_by(at => at.x).chunks(houses_per_raft) {
    x = ward[ward.size / 2].x
    rafts.push(Raft { x, poles: ward.size * poles_per_house })
    idle.push(List.filled_by(ward.size, k => porters.size + k))
    porters.grow_by(ward.size, Point { x, y: 0 })
  }

  // There are fewer than two joints for each house, and two limbs for each joint.
  promised = List.filled(4 * doorsteps.size, 0)
  crew = Crew { idle, shares: rafts.map(raft => raft.poles), promised }
  (Town(doorsteps, rafts, porters), crew)
}

fn slot(limb: LimbId) -> Size { 2 * limb.joint + Int(limb.role) }

// ## Setting out

// Sends porters for the orders that nobody is seeing to yet. Returns whether any had to wait for
// lack of timber.
pub fn Crew.dispatch(
  edit self,
  edit town: Town,
  orders: [Order],
  policy: Policy = Policy {},
) -> Bool {
  var is_short = false
  for urgency in [true, false] {
    for order in orders {
      if order.is_urgent == urgency and not @fill(edit town, order, policy) { is_short = true }
    }
  }

  is_short
}

// Tries the nearest raft, and then those to each side by turns. Returns false if the order needs
// timber and none of them has any for it.
fn Crew.fill(edit self, edit town: Town, order: Order, policy: Policy) -> Bool {
  var open = order.poles - @promised[slot(order.limb)]
  if open * order.poles <= 0 { return true }

  nearest = nearest_raft(town, order.x)
  tries = if policy.from_any_raft and order.poles > 0 { 2 * town.rafts.size } else { nearby }
  kept = if open < 0 { -1 } else if order.limb.role == :bearing { reserve_in(town) } else { 0 }
  var found_timber = false
  for turn in 0..tries {
    raft = if turn % 2 == 0 { nearest - turn / 2 } else { nearest + (turn + 1) / 2 }
    if not 0 <= raft < town.rafts.size or town.rafts[raft].poles <= kept { continue }
    found_timber = true
    while open != 0 and town.rafts[raft].poles > kept and @has_porter(town, raft) {
      open -= @send(edit town, raft, :limb(order.limb), open.clamp(-full_load, full_load))
    }

    if open.abs() <= policy.can_wait { break }
  }

  found_timber
}

// A small village keeps less, or its timber could never run out and it would never share.
fn reserve_in(town: Town) -> Int { min(reserve, town.timber / 10) }

// Passes timber along the river to rafts that are running low.
pub fn Crew.even_out(edit self, edit town: Town) {
  for right in 1..town.rafts.size {
    for (from, to) in [(right - 1, right), (right, right - 1)] {
      (has, lacks) = (town.rafts[from].poles, town.rafts[to].poles)
      if lacks >= 8 * reserve { continue }
      for _ in 0..min((has - lacks) / reserve, 3) {
        if @has_porter(town, from) { _ = @send(edit town, from, :raft(to), full_load) }
      }
    }
  }
}

// Passes timber from raft to raft, once the limbs are bare, until each has its share again. The
// trips are short, so that the porters are soon back if the river rises.
pub fn Crew.bring_home(edit self, edit town: Town) {
  var held = town.rafts.map(raft => Int(raft.poles))
  for errand in @errands {
    if errand.site is :raft(to) { held[to] += town.porters[errand.porter].load }
  }

  // What all the rafts upstream of a gap have beyond their shares has to cross it.
  var surplus = 0
  for right in 1..town.rafts.size {
    surplus += held[right - 1] - @shares[right - 1]
    (from, to) = if surplus > 0 { (right - 1, right) } else { (right, right - 1) }
    var open = min(surplus.abs(), convoy * full_load)
    while open > 0 and town.rafts[from].poles > 0 and @has_porter(town, from) {
      open -= @send(edit town, from, :raft(to), min(open, full_load))
    }
  }
}

pub fn Crew.is_timber_home(self, town: Town) -> Bool {
  town.rafts.map(raft => raft.poles) == @shares
}

// Anyone who is taking poles to a limb, or has a long way back from one, makes for the nearest raft
// instead. They leave any poles there, and go on to their own.
pub fn Crew.cut_trips_short(edit self, town: Town) {
  for edit errand in @errands {
    :limb(limb) = errand.site else continue
    x = town.porters[errand.porter].at.x
    if errand.is_returning {
      if (town.rafts[errand.raft].x - x).abs() <= short_trip { continue }
    } else {
      if errand.poles <= 0 { continue }
      @promised[slot(limb)] -= errand.poles
    }

    (errand.site, errand.poles, errand.is_returning) = (:raft(nearest_raft(town, x)), 0, false)
  }
}

// Sends someone to call on a house, empty-handed.
pub fn Crew.visit(edit self, edit town: Town, joint: Size) {
  raft = nearest_raft(town, town.frame.position(joint).x)
  if @has_porter(town, raft) {
    _ = @send(edit town, raft, :limb(LimbId { joint, role: :bearing }), 0)
  }
}

fn nearest_raft(town: Town, x: Int) -> Size {
  min(town.rafts.partition_point(raft => raft.x < x - 18 * meter), town.rafts.size - 1)
}

fn Crew.has_porter(self, town: Town, raft: Size) -> Bool {
  @idle[raft].last() is some(porter) and town.can_reach(porter, :raft(raft))
}

// Returns how many of the poles the porter is seeing to.
fn Crew.send(edit self, edit town: Town, raft: Size, site: Site, wanted: Int) -> Int {
  porter = @idle[raft].pop() else panic("the raft was chosen for its idle porter")
  if wanted > 0 { town.pick_up(porter, :raft(raft), wanted) }
  poles = min(wanted, town.porters[porter].load)

  if site is :limb(limb) { @promised[slot(limb)] += poles }
  @errands.push(Errand { porter, raft, site, poles })
  poles
}

// ## On the way

// Moves every porter by one step. `joints` has the position of each joint.
pub fn Crew.walk(edit self, edit town: Town, joints: [Point]) {
  for k in reverse 0..@errands.size {
    if @errands[k].advance(edit town, joints, edit @promised) {
      done = @errands.swap_remove(k)
      @idle[done.raft].push(done.porter)
    }
  }

  for raft, porters in @idle {
    deck = town.place_of(:raft(raft))
    for porter in porters {
      at = town.porters[porter].at
      if not at.is_within(meter, deck) { town.step_to(porter, at.toward(deck, 3 * meter)) }
    }
  }
}

// Returns true when the porter is home again.
fn Errand.advance(edit self, edit town: Town, joints: [Point], edit promised: [Int]) -> Bool {
  goal: Site = if @is_returning { :raft(@raft) } else { @site }
  if not @way.step(edit town, @porter, goal, joints) { return false }

  // Poles that were picked up in this step can't be put down until the next.
  town.put_down(@porter, goal)
  if town.porters[@porter].load > 0 { return false }

  if @is_returning { return true }
  if @poles < 0 { town.pick_up(@porter, @site, -@poles) }
  if @site is :limb(limb) { promised[slot(limb)] -= @poles }
  @is_returning = true
  false
}
