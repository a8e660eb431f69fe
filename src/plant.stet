// The whole living plant, and what it does in each tick. Nothing here reads a clock or draws a
// random number that its seed doesn't fix, so the same plant always has the same future.
import random
import ./light { Canopy }
import ./room { Room, Stake }
import ./sag { sag }
import ./ticks { hour }
import ./tip { Tip, promise }
import ./vine { Leaf, Vine, leaf_cost, stem_cost }
import ./geometry

// The least time that a tip takes to grow a node.
const growing_time = 15

const nodes_per_leaf = 3

pub type Plant {
  pub readonly seed: Int,
  pub readonly planted: Int,
  pub readonly tick: Int,
  pub readonly vine: Vine,
  pub readonly tips: List<Tip>,
  pub readonly stakes: List<Stake>,
  next_tip_id: Int,
}

pub fn Plant.new(take room: Room, seed: Int, tick: Int) -> Plant {
  tips: List<Tip> = [Tip { id: 0, node: 1, last_grew: tick, length: 1 }]
  stakes = room.stakes
  Plant { seed, planted: tick, tick, vine: Vine.new(room, tick), tips, stakes, next_tip_id: 1 }
}

pub fn Plant.daylight(self) -> vine.Light { light.daylight(@seed, @tick) }

pub fn Plant.live_one_tick(edit self) {
  @tick += 1
  is_on_the_hour = @tick % hour == 0
  if is_on_the_hour and @daylight() > 0 { light.shine_on(edit @vine, @tick) }
  @vine.gather(@daylight())
  for edit tip in @tips { tip.search(edit @vine, @stakes, @tick) }
  if @tick % 3 == 0 { @feed_tips() }
  if is_on_the_hour { @wake_a_bud() }
  sag(edit @vine, @stakes)
}

// The most promising tip may empty the store. Each of the others has to leave more in it than the
// one before, so they only grow in good times.
fn Plant.can_spare(self, rank: Int) -> Bool { @vine.stored >= (rank + 1) * (stem_cost + leaf_cost) }

fn Plant.feed_tips(edit self) {
  canopy = Canopy.new(@vine)
  @tips.retain(tip => not tip.is_spent(@vine, canopy, @tick))
  @tips.sort_by(tip => -promise(@vine, canopy, tip.node))
  for rank in 0..@tips.size {
    is_rested = @tick - @tips[rank].last_grew >= growing_time
    if is_rested and @can_spare(rank) { @grow_tip(rank, canopy) }
  }
}

fn Plant.grow_tip(edit self, rank: Size, canopy: Canopy) {
  edit tip = @tips[rank]
  heading = tip.steer(@vine, @stakes, canopy) else return
  if not @vine.extend(tip.node, heading, @tick) { panic("the way was open and paid for") }
  tip.advance(edit @vine, @stakes, @tick)
  if tip.length % nodes_per_leaf == 0 { grow_leaf(edit @vine, canopy, tip.node, @tick) }
}

fn grow_leaf(edit vine: Vine, canopy: Canopy, node: Size, tick: Int) {
  expected = canopy.light_at(vine.room, light.sun(vine.room, tick), vine.nodes[node].at.cell())
  if not vine.unfurl(node, Leaf { born: tick, light: expected }) { panic("the leaf was paid for") }
}

// Starts a side shoot, if there's energy left over when all of the tips have had theirs.
fn Plant.wake_a_bud(edit self) {
  if @tips.size >= 1 + @vine.leaf_count().isqrt() / 2 or not @can_spare(@tips.size) { return }
  var dice = random.stream(@seed + 1, @tick)
  buds = List.filled_by(5, _ => dice.below(@vine.nodes.size))
  canopy = Canopy.new(@vine)
  @sprout(buds.max_by(bud => promise(@vine, canopy, bud)) else panic("there are five"))
}

fn Plant.sprout(edit self, node: Size) {
  if @tips.any(tip => tip.node == node) { return }
  @tips.push(Tip { id: @next_tip_id, node, last_grew: @tick })
  @next_tip_id += 1
}
