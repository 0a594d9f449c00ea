// The porters' errands. Each porter lives on a raft, goes out to one limb with poles or for them,
// and comes back the same way.
import ../rules/frame { Frame, LimbId }
import ../rules/point { Point, meter }
import ../rules/town { Raft, Town, full_load }

const houses_per_raft = 250
pub const poles_per_house = 5

// A limb near `x` needs this many more poles, or has some to spare if `poles` is negative. With
// none at all, it only wants a visitor.
pub data Order { limb: LimbId, poles: Int, x: Int }

type Stop = raft | surface(x: Int) | joint(Size) | limb

// The porter is on the way to `route[next]`.
pub type Errand {
  pub readonly porter: Size,
  raft: Size,
  order: Order,
  route: List<Stop>,
  next: Size = 1,
  is_returning: Bool = false,
}

// `idle` lists the porters on each raft, and `promised` counts the poles on order for each limb.
pub type Crew {
  pub readonly errands: List<Errand> = [],
  idle: List<List<Size>>,
  promised: List<Int>,
}

// A town with all of its timber on rafts, and a porter from each house.
pub fn found_town(doorsteps: [Point]) -> (Town, Crew) {
  var rafts = List<Raft>(), idle = List<List<Size>>(), porters = List<Point>()
  for ward in doorsteps.sorted_by(at => at.x).chunks(houses_per_raft) {
    x = ward[ward.size / 2].x
    rafts.push(Raft { x, poles: ward.size * poles_per_house })
    idle.push(List.filled_by(ward.size, k => porters.size + k))
    porters.grow_by(ward.size, Point { x, y: 0 })
  }

  // There are fewer than two joints for each house, and two limbs for each joint.
  (Town(doorsteps, rafts, porters), Crew { idle, promised: List.filled(4 * doorsteps.size, 0) })
}

fn slot(limb: LimbId) -> Size { 2 * limb.joint + Int(limb.role) }

// ## Setting out

// Sends porters for the orders that nobody is seeing to yet. Returns whether timber is running out.
pub fn Crew.dispatch(edit self, edit town: Town, orders: [Order]) -> Bool {
  // The last poles are kept for spare limbs, since tying houses together is what frees more.
  is_short = town.rafts.sum(raft => raft.poles) < town.timber / 12

  // Once an order can't be filled, others like it from the same part of the river needn't be tried.
  var is_stalled = List.filled(2 * town.rafts.size, false)
  for order in orders {
    var open = order.poles - @promised[slot(order.limb)]
    if open * order.poles <= 0 or (is_short and open > 0 and order.limb.role == :bearing) {
      continue
    }

    nearest = nearest_raft(town, order.x)
    kind = 2 * nearest + (if open > 0 { 1 } else { 0 })
    while open != 0 and not is_stalled[kind] {
      if @choose_raft(town, nearest, needs_poles: open > 0) is some(raft) {
        open -= @send(edit town, raft, Order { ..order, poles: open.clamp(-full_load, full_load) })
      } else {
        is_stalled[kind] = true
      }
    }
  }

  is_short
}

// Sends someone to call on a house, empty-handed.
pub fn Crew.visit(edit self, edit town: Town, joint: Size) {
  x = town.frame.position(joint).x
  raft = @choose_raft(town, nearest_raft(town, x), needs_poles: false) else return
  _ = @send(edit town, raft, Order { limb: LimbId { joint, role: :bearing }, poles: 0, x })
}

fn nearest_raft(town: Town, x: Int) -> Size {
  min(town.rafts.partition_point(raft => raft.x < x - 15 * meter), town.rafts.size - 1)
}

// Only the nearest few rafts that could help are asked, since it's quicker to wait than to go far.
fn Crew.choose_raft(self, town: Town, nearest: Size, needs_poles: Bool) -> Size? {
  var asked = 0
  for k in 0..2 * town.rafts.size {
    raft = if k % 2 == 0 { nearest + k / 2 } else { nearest - 1 - k / 2 }
    if not 0 <= raft < town.rafts.size or (needs_poles and town.rafts[raft].poles == 0) { continue }
    if @idle[raft].last() is some(porter) and town.can_reach(porter, :raft(raft)) { return raft }
    asked += 1
    if asked == 5 { break }
  }

  none
}

// Returns how many of the order's poles the porter is seeing to.
fn Crew.send(edit self, edit town: Town, raft: Size, take order: Order) -> Int {
  porter = @idle[raft].pop() else panic("the raft was chosen for its idle porter")
  if order.poles > 0 {
    town.pick_up(porter, :raft(raft), order.poles)
    order.poles = town.porters[porter].load
  }

  @promised[slot(order.limb)] += order.poles
  @errands.push(Errand { porter, raft, order, route: route_to(town.frame, order.limb) })
  order.poles
}

// The way to a limb is over the water to the leg that it's on, and from there along the timber.
fn route_to(frame: Frame, id: LimbId) -> List<Stop> {
  var route: List<Stop> = [:limb], limb = frame.limb(id)
  while limb.anchor is :joint(below) {
    limb = frame.joints[below].bearing
    if limb.poles > 0 { route.push(:joint(below)) }
  }

  foot = frame.base(limb.anchor)
  depth = (frame.water - foot.y).clamp(0, max(limb.span.y, 0))
  route.push(:surface(foot.x + limb.span.x * depth / max(limb.span.y, 1)))
  route.push(:raft)
  route.reverse()
  route
}

// ## On the way

// Moves every porter by one step. `joints` has the position of each joint.
pub fn Crew.walk(edit self, edit town: Town, joints: [Point]) {
  for k in reverse 0..@errands.size {
    if @errands[k].advance(edit town, joints, edit @promised) {
      done = @errands.swap_remove(k)
      @idle[done.raft].push(done.porter)
    }
  }

  for raft, porters in @idle {
    deck = town.place_of(:raft(raft))
    for porter in porters {
      at = town.porters[porter].at
      if not at.is_within(meter, deck) { town.step_to(porter, at.toward(deck, 3 * meter)) }
    }
  }
}

// Returns true when the porter is home again.
fn Errand.advance(edit self, edit town: Town, joints: [Point], edit promised: [Int]) -> Bool {
  stop = @route[@next]
  goal = match stop {
    :raft => town.place_of(:raft(@raft))
    :surface(x) => Point { x, y: town.frame.water }
    :joint(id) => joints[id]
    :limb => town.place_of(:limb(@order.limb))
  }

  // Each has their own pace, which strings a crowd out into a line.
  at = town.porters[@porter].at.toward(goal, 190 + @porter * 37 % 100)
  town.step_to(@porter, at)
  if at != goal { return false }

  if stop == :raft {
    town.put_down(@porter, :raft(@raft))
    return true
  }

  if stop == :limb {
    town.put_down(@porter, :limb(@order.limb))
    if @order.poles < 0 { town.pick_up(@porter, :limb(@order.limb), -@order.poles) }
    promised[slot(@order.limb)] -= @order.poles
    @is_returning = true
  }

  @next = if @is_returning { @next - 1 } else { @next + 1 }
  false
}
