// The whole living plant, and what it does in each tick. Nothing here reads a clock or draws a
// random number that its seed doesn't fix, so the same plant always has the same future.
import bytes { Bytes }
import random
import ./aging
import ./light { Canopy }
import ./room { Room, Stake }
import ./sag { sag }
import ./support { Supports }
import ./ticks { hour }
import ./tip { Tip, promise }
import ./vine {
  Leaf, Offcut, Renumbering, Vine, are_in_old_places, cost_of_growth, has_only_aged, has_only_grown,
  has_regained, is_cut, is_offcut, is_untouched, leaf_cost, leaves_on, stem_cost,
}
import ./geometry { Cell }

// The least time that a tip takes to grow a node.
const growing_time = 15

// Ranking the tips means mapping the whole canopy, so they're fed only every so many ticks. This
// divides `growing_time`, so a tip that has just rested needn't wait.
const feeding_interval = 3

const nodes_per_leaf = 3

// For how many ticks a cut can be taken back.
const healing_time = hour

// What's needed to take a cut back. `tips` and `stakes` are as they were before it, and the buds
// that it woke have the ids from `first_bud` up to, but not including, `next_tip_id`.
pub data FreshCut {
  tick: Int,
  offcut: Offcut,
  tips: List<Tip>,
  stakes: List<Stake>,
  first_bud: Int,
  next_tip_id: Int,
}

pub type Plant {
  pub readonly seed: Int,
  pub readonly planted: Int,
  pub readonly tick: Int,
  pub readonly vine: Vine,
  pub readonly tips: List<Tip>,
  pub readonly stakes: List<Stake>,
  pub readonly next_tip_id: Int,
  pub readonly fresh_cut: FreshCut? = none,
}
  claim every method {
    @vine.room == old @vine.room and @seed == old @seed and @planted == old @planted
  }
  claim every method { leaves_on(@vine.nodes) >= min(leaves_on(old @vine.nodes), 2) }
  // Nothing but a whole tick brings in energy, and nothing else grows without paying. `take_back`
  // just gives back what a cut took.
  claim every method except [live_one_tick, take_back] {
    cost_of_growth(old @vine.nodes, @vine.nodes) <= old @vine.stored - @vine.stored
  }
  // Only a cut leaves something to take back.
  claim every method except [cut] { @fresh_cut is none or @fresh_cut == old @fresh_cut }

pub Plant is Bytes

pub fn Plant.new(take room: Room, seed: Int, tick: Int) -> Plant {
  tips: List<Tip> = [Tip { id: 0, node: 1, last_grew: tick, length: 1 }]
  stakes = room.stakes
  Plant { seed, planted: tick, tick, vine: Vine.new(room, tick), tips, stakes, next_tip_id: 1 }
}

pub fn Plant.daylight(self) -> vine.Light { light.daylight(@seed, @tick) }

pub fn Plant.live_one_tick(edit self) {
  // Growth is measured from the aged vine, so what has just fallen doesn't hide any of it. It's all
  // paid for from what was stored before, and one harvest.
  spec aged = (old self).aged().vine
  claim has_only_aged(old @vine, aged)
  claim @vine.nodes.size >= aged.nodes.size and leaves_on(@vine.nodes) >= leaves_on(aged.nodes)
  claim cost_of_growth(aged.nodes, @vine.nodes) + @vine.stored
    <= old @vine.stored + aged.harvest(@daylight())
  claim @fresh_cut == still_fresh(old @fresh_cut, @tick)

  @age()
  @vine.gather(@daylight())
  @grow()
}

// A cut is remembered until the vine is an hour older, and no longer.
spec fn still_fresh(last: FreshCut?, tick: Int) -> FreshCut? {
  if last is some(cut) and (tick - cut.tick) * ticks.tick_seconds < 3600 { last } else { none }
}

// Moves on to the next tick. On the hour, what's old falls, and the leaves take in the light.
fn Plant.age(edit self) {
  claim @tick == old @tick + 1 and has_only_aged(old @vine, @vine)

  @tick += 1
  if @fresh_cut is some(cut) and @tick - cut.tick >= healing_time { @fresh_cut = none }
  if @tick % hour != 0 { return }
  aging.shed_old_leaves(edit @vine, @tick)
  aging.die_back(edit @vine, edit @tips)
  if @daylight() > 0 { light.shine_on(edit @vine, @tick) }
}

// The same, in a form that a claim can call.
fn Plant.aged(self) -> Plant {
  var plant = self
  plant.age()
  plant
}

fn Plant.grow(edit self) {
  claim @tick == old @tick and has_only_grown(old @vine, @vine)

  for edit tip in @tips { tip.search(edit @vine, @stakes, @tick) }
  if @tick % feeding_interval == 0 { @feed_tips() }
  if @tick % hour == 0 { @spend_surplus() }
  sag(edit @vine, @stakes)
}

// The most promising tip may empty the store. Each of the others has to leave more in it than the
// one before, so they only grow in good times.
fn Plant.can_spare(self, rank: Int) -> Bool { @vine.stored >= (rank + 1) * (stem_cost + leaf_cost) }

fn Plant.feed_tips(edit self) {
  claim has_only_grown(old @vine, @vine)

  canopy = Canopy.new(@vine)
  @tips.retain(tip => not tip.is_spent(@vine, canopy, @tick))
  @tips.sort_by(tip => -promise(@vine, canopy, tip.node))
  for rank in 0..@tips.size {
    is_rested = @tick - @tips[rank].last_grew >= growing_time
    if is_rested and @can_spare(rank) { @grow_tip(rank, canopy) }
  }
}

fn Plant.grow_tip(edit self, rank: Size, canopy: Canopy) {
  claim has_only_grown(old @vine, @vine)

  edit tip = @tips[rank]
  heading = tip.steer(@vine, @stakes, canopy) else return
  if not @vine.extend(tip.node, heading, @tick) { panic("the way was open and paid for") }
  tip.advance(edit @vine, @stakes, @tick)
  if tip.length % nodes_per_leaf == 0 { grow_leaf(edit @vine, canopy, tip.node, @tick) }
}

fn grow_leaf(edit vine: Vine, canopy: Canopy, node: Size, tick: Int) {
  claim has_only_grown(old vine, vine)

  expected = canopy.light_at(vine.room, light.sun(vine.room, tick), vine.nodes[node].at.cell())
  if not vine.unfurl(node, Leaf { born: tick, light: expected }) { panic("the leaf was paid for") }
}

fn Plant.spend_surplus(edit self) {
  claim has_only_grown(old @vine, @vine)

  var dice = random.stream(@seed + 1, @tick)
  canopy = Canopy.new(@vine)
  @renew_a_leaf(canopy, edit dice)
  @wake_a_bud(canopy, edit dice)
}

// A stem that still leads to a tip grows new leaves where it has become bare.
fn Plant.renew_a_leaf(edit self, canopy: Canopy, edit dice: random.Rng) {
  claim has_only_grown(old @vine, @vine)

  if not @can_spare(1) { return }
  var node = dice.choice(@tips)?.node else return
  var bare = List<Size>()
  while node > 0 {
    node = @vine.nodes[node].parent
    has_space = canopy.leaves_around(@vine.room, @vine.nodes[node].at.cell()) <= 1
    if has_space and @vine.nodes[node].leaf is none { bare.push(node) }
  }

  grow_leaf(edit @vine, canopy, dice.choice(bare) else return, @tick)
}

// Starts a side shoot, if there's energy left over when all of the tips have had theirs.
fn Plant.wake_a_bud(edit self, canopy: Canopy, edit dice: random.Rng) {
  if @tips.size >= 1 + @vine.leaf_count().isqrt() / 2 or not @can_spare(@tips.size) { return }
  buds = List.filled_by(5, _ => dice.below(@vine.nodes.size))
  @sprout(
    buds.max_by(bud => promise(@vine, canopy, bud) / @woodiness(bud)) else panic("there are five")
  )
}

// Old wood is slow to bud, so that whole branches die back in their turn.
fn Plant.woodiness(self, node: Size) -> Int {
  if @tick - @vine.nodes[node].born > 10 * ticks.day { 3 } else { 1 }
}

fn Plant.sprout(edit self, node: Size) {
  if @tips.any(tip => tip.node == node) { return }
  @tips.push(Tip { id: @next_tip_id, node, last_grew: @tick })
  @next_tip_id += 1
}

// Ends a tip's growth, and wakes two buds behind it. A bud that hasn't grown yet is just rubbed
// out, so the owner can stop a shoot altogether.
pub fn Plant.pinch(edit self, id: Int) {
  claim @vine == old @vine

  pinched = @tips.remove(@tips.find_where(tip => tip.id == id) else return)
  if pinched.length == 0 { return }
  var node = pinched.node
  for back in 1..=4 {
    node = @vine.nodes[node].parent
    if back == 1 or back == 4 { @sprout(node) }
  }
}

// Cuts off a piece of stem and all that grows from it. Unless another stem goes on from the stump,
// two buds wake on it. Nothing happens if the vine can't be cut there.
pub fn Plant.cut(edit self, piece: Size) {
  claim if (old @vine).can_cut(piece) { is_cut(old @vine, piece, @vine) } else { self == old self }
  claim if (old @vine).can_cut(piece) {
    @fresh_cut is some(cut)
      and cut.tick == @tick
      and is_offcut(old @vine, piece, @vine, cut.offcut)
      and cut.tips == old @tips
      and cut.first_bud == old @next_tip_id
      and @stakes == old @stakes
      and if has_spare_ids(old self) { is_as_left(self, cut) }
  }

  if not @vine.can_cut(piece) { return }
  is_at_fork = @vine.is_fork(@vine.nodes[piece].parent)
  (tips, first_bud) = (@tips, @next_tip_id)
  offcut = @vine.cut(piece)
  @tips = tips.filter_map(tip => Tip { ..tip, node: try offcut.uncut_to_cut[tip.node] })
  prove @tips == spared(tips, offcut.uncut_to_cut)
  prove if has_spare_ids(old self) {
    every tip in @tips { tip.id < first_bud }
  }

  if not is_at_fork {
    var node = offcut.uncut_to_cut[offcut.stump] else panic("the stump stays")
    @sprout(node)
    for _ in 0..3 { node = @vine.nodes[node].parent }
    @sprout(node)
  }

  @fresh_cut = FreshCut {
    tick: @tick,
    offcut,
    tips,
    stakes: @stakes,
    first_bud,
    next_tip_id: @next_tip_id,
  }
}

// No tip has an id that's still to be given out.
spec fn has_spare_ids(plant: Plant) -> Bool {
  every tip in plant.tips { tip.id < plant.next_tip_id }
}

// The tips that a cut leaves, as they were before it.
spec fn on_the_vine(tips: [Tip], uncut_to_cut: [Size?]) -> [Tip] {
  tips.filter(tip => uncut_to_cut.get(tip.node) is some(some(_)))
}

// The same tips, at their nodes' new places.
spec fn spared(tips: [Tip], uncut_to_cut: [Size?]) -> [Tip] {
  tips.filter_map(tip => if uncut_to_cut.get(tip.node) is some(some(node)) {
    Tip { ..tip, node }
  } else {
    none
  })
}

// Nothing has happened to the plant since this cut.
spec fn is_as_left(plant: Plant, cut: FreshCut) -> Bool {
  is_untouched(plant.vine, cut.offcut)
    and plant.stakes == cut.stakes
    and plant.next_tip_id == cut.next_tip_id
    and plant.tips.filter(tip => not (cut.first_bud <= tip.id < cut.next_tip_id))
      == spared(cut.tips, cut.offcut.uncut_to_cut)
}

pub fn Plant.can_take_back(self) -> Bool {
  @fresh_cut is some(cut) and @vine.can_rejoin(cut.offcut)
}

// Puts back what the last cut took, and removes the buds that it woke. Nothing happens if it can't
// be taken back.
pub fn Plant.take_back(edit self) {
  claim if (old self).can_take_back() {
    old @fresh_cut is some(cut)
      and has_regained(old @vine, cut.offcut, @vine)
      and @fresh_cut is none
      and @stakes == old @stakes
  } else {
    self == old self
  }

  claim if old @fresh_cut is some(cut) and is_as_left(old self, cut) {
    @vine.nodes == cut.offcut.nodes
      and @vine.stored == old @vine.stored + cut.offcut.energy
      and @tips == cut.tips
      and @next_tip_id == cut.first_bud
      and @fresh_cut is none
  }

  if not @can_take_back() { return }
  cut = @fresh_cut.take() else panic("there's a cut to take back")
  renumbering = @vine.rejoin(cut.offcut)

  // The buds can't have grown, since `growing_time` is longer than `healing_time`. An id decides
  // how a tip circles, so theirs are given out again if they were the last.
  @tips.retain(tip => not (cut.first_bud <= tip.id < cut.next_tip_id))
  if @next_tip_id == cut.next_tip_id { @next_tip_id = cut.first_bud }
  put_tips_back(edit @tips, cut, renumbering)

  // What fell has missed any move of a stake.
  if @stakes != cut.stakes { @check_supports(up_to_date: renumbering.present_to_joined) }
}

// The tips' order settles ties, so each that fell goes back to the rank that it had.
fn put_tips_back(edit tips: List<Tip>, cut: FreshCut, renumbering: Renumbering) {
  spec is_at_once = old tips == spared(cut.tips, cut.offcut.uncut_to_cut)
    and renumbering.uncut_to_joined.size >= cut.offcut.uncut_to_cut.size
    and are_in_old_places(renumbering.present_to_joined, renumbering.uncut_to_joined, cut.offcut)
  claim if is_at_once { tips == cut.tips }

  for edit tip in tips { tip.node = renumbering.present_to_joined[tip.node] }
  prove if is_at_once { tips == on_the_vine(cut.tips, cut.offcut.uncut_to_cut) } by {
    spared_tips_go_back(cut.tips, cut.offcut, renumbering)
  }

  for rank, tip in cut.tips {
    invariant if is_at_once {
      tips == cut.tips[..rank] + on_the_vine(cut.tips[rank..], cut.offcut.uncut_to_cut)
    }

    if cut.offcut.uncut_to_cut[tip.node] is not none { continue }
    node = renumbering.uncut_to_joined[tip.node] else panic("all that fell is back")
    tips.insert(min(rank, tips.size), Tip { ..tip, node })
  }
}

proof fn spared_tips_go_back(tips: [Tip], offcut: Offcut, renumbering: Renumbering) {
  require renumbering.uncut_to_joined.size >= offcut.uncut_to_cut.size
  require are_in_old_places(renumbering.present_to_joined, renumbering.uncut_to_joined, offcut)

  spec before = on_the_vine(tips, offcut.uncut_to_cut)
  claim spared(tips, offcut.uncut_to_cut).size == before.size
  claim every rank, tip in spared(tips, offcut.uncut_to_cut) {
    renumbering.present_to_joined.get(tip.node) is some(node)
      and Tip { ..tip, node } == before[rank]
  }

  if tips.size > 0 {
    spared_tips_go_back(tips[..tips.size - 1], offcut, renumbering)
  }
}

// A cut that's taken back at once leaves the very same plant, with no cut to take back.
pub proof fn taking_back_at_once_leaves_no_trace(plant: Plant, piece: Size) {
  require plant.vine.can_cut(piece) and has_spare_ids(plant)
  claim if plant.cut_and_taken_back(piece) is some(now) {
    now == Plant { ..plant, fresh_cut: none }
  }
}

// To a proof, this is none if either call panics.
fn Plant.cut_and_taken_back(self, piece: Size) -> Plant? {
  var plant = self
  plant.cut(piece)
  plant.take_back()
  plant
}

// Lets go of a stake with its foot in this cell. Nothing happens if it doesn't fit there. Stems
// lose their hold on where it was, and take hold if they touch it where it lands.
pub fn Plant.move_stake(edit self, index: Size, foot: Cell) {
  claim @vine.stored == old @vine.stored and has_only_grown(old @vine, @vine)

  stake = @stakes.get(index) else return
  @stakes[index] = @vine.room.landing(Stake { ..stake, foot }) else return
  @check_supports(up_to_date: [])
}

// Brings the nodes' holds and the tips' grips into line with where the stakes now are.
fn Plant.check_supports(edit self, up_to_date: [Size]) {
  for node in 0..@vine.nodes.size {
    if not up_to_date.has(node) { check_hold(edit @vine, @stakes, node) }
  }

  for edit tip in @tips {
    tip.check_grip(Supports { room: @vine.room, stakes: @stakes })
  }
}

// A node keeps its hold if that's still there, and otherwise takes hold of whatever it touches.
fn check_hold(edit vine: Vine, stakes: [Stake], index: Size) {
  (supports, node) = (Supports { room: vine.room, stakes }, vine.nodes[index])
  if node.hold is some(point) and supports.at(point.cell()) is not none { return }
  vine.set_hold(index, supports.nearest(node.at, 1))
}
