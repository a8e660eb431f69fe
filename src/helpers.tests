import ./plant { Plant }
import ./room

// A plant that was planted at midnight, and has lived for this many ticks.
pub fn grown(drawing: Str, seed: Int, ticks: Int) -> Plant {
  var plant = Plant.new(room.parse(drawing), seed, 0)
  live(edit plant, ticks)
  plant
}

pub fn live(edit plant: Plant, ticks: Int) {
  for _ in 0..ticks { plant.live_one_tick() }
}
