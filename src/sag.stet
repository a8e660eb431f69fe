// Gravity. A stem that holds nothing is a lever, and it bends wherever it carries too much.
import ./geometry { degree, full_turn, toward }
import ./room { Stake }
import ./support { Supports }
import ./vine { Node, Pose, Vine, has_only_grown, stem_length }

// A joint can bear the leverage of this many nodes held straight out.
const longest_reach = 10
const strength = longest_reach * (longest_reach + 1) / 2 * stem_length

// A joint that's bent this far bends no more, so a heavy stem makes an arch and not a kink.
const sharpest_bend = 30 * degree

// The turn that moves the end of one piece of stem by half a dot. Most stems fall no faster than
// that in a tick, so they touch a shelf and take hold. But each joint that gives turns by at least
// one unit, so a very long stem can fall by rows. It stops short if a shelf is in the way.
const fastest_turn = 14 * degree

// What a node carries, including itself. It's braced if any of that is holding on to something.
data Load { count: Int, total_x: Int, is_braced: Bool }

fn loads(nodes: [Node]) -> List<Load> {
  var all =
    nodes.map(node => Load { count: 1, total_x: node.at.x, is_braced: node.hold is not none })
  all[0].is_braced = true
  for index in reverse 1..nodes.size {
    load = all[index]
    edit below = all[nodes[index].parent]
    below.count += load.count
    below.total_x += load.total_x
    below.is_braced = below.is_braced or load.is_braced
  }

  all
}

// Which way the joint below this node gives: 1 for clockwise, -1 for the other way, or 0 if it
// holds.
fn give(nodes: [Node], index: Size, load: Load) -> Int {
  if load.is_braced { return 0 }
  parent = nodes[nodes[index].parent]
  leverage = load.total_x - load.count * parent.at.x
  if leverage.abs() <= strength { return 0 }
  bent =
    (nodes[index].heading - parent.heading + full_turn / 2).floor_mod(full_turn) - full_turn / 2
  if bent * leverage.sign() < sharpest_bend { leverage.sign() } else { 0 }
}

// Lets every loose stem sink for one tick. Each moves by itself, so one that's stuck stops no
// other.
pub fn sag(edit vine: Vine, stakes: [Stake]) {
  claim vine.stored == old vine.stored and has_only_grown(old vine, vine)

  carried = loads(vine.nodes)
  for first in 1..vine.nodes.size {
    is_loose_end = not carried[first].is_braced and carried[vine.nodes[first].parent].is_braced
    if is_loose_end and carried[first].count > longest_reach {
      sag_from(edit vine, stakes, carried, first)
    }
  }
}

fn sag_from(edit vine: Vine, stakes: [Stake], carried: [Load], first: Size) {
  stem = vine.branch(first)
  giving = stem.count(index => give(vine.nodes, index, carried[index]) != 0)
  if giving == 0 { return }

  var poses = vine.nodes.map(node => Pose { at: node.at, heading: node.heading })
  for index in stem {
    node = vine.nodes[index]
    inherited = poses[node.parent].heading - vine.nodes[node.parent].heading
    turn =
      give(vine.nodes, index, carried[index]) * max(fastest_turn / giving / carried[index].count, 1)
    heading = (node.heading + inherited + turn).floor_mod(full_turn)
    poses[index] = Pose { at: poses[node.parent].at.plus(toward(heading, stem_length)), heading }
  }

  if not vine.bend(poses) { return }
  for index in stem {
    touched = Supports { room: vine.room, stakes }.nearest(vine.nodes[index].at, 1)
    vine.set_hold(index, touched)
  }
}
