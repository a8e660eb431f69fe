import random
import ./helpers { grown, live }
import ./ticks { hour, week }

test "a new cutting is drawn with its tendril, shelf and window" {
  drawing = "  +--+\n  |::|\n@ +--+\n=#U"
  expect draw(grown(drawing, 1, 0)).text() == "  ┌──┐\n  │  │\n⠸•⠉──┘\n═▉U"
}

test "the sun shows by day" {
  expect draw(grown(room.study, 1, 12 * hour)).text().contains("☼")
  expect not draw(grown(room.study, 1, 22 * hour)).text().contains("☼")
}

test "nothing is ever drawn over a shelf" {
  picture = draw(grown(room.study, each(1..4), 2 * week)).text()
  expect picture.count("═") == room.study.count("=") and picture.contains("♠")
}

test "a leaf yellows when it has less than a day left in its present light" {
  leaf = Leaf { born: 0, light: 0 }
  expect leaf_color(leaf, 7 * day) == palette.shaded_leaf
  expect palette.shaded_leaf.red < leaf_color(leaf, 7 * day + hour).red < palette.dying_leaf.red
  expect leaf_color(leaf, 8 * day) == palette.dying_leaf
}

test "no leaf is drawn through an upright wall" {
  drawing = "::::        #    \n".repeat(11) + "          @ #    \n"
  for line in draw(grown(drawing, each(1..4), 2 * week)).text().lines() {
    expect line.ends_with("▉")
  }
}

// Each row has 16 cells, and about a third are solid, so there are walls and pockets of all shapes.
// The only glass is next to the root, so the vine can get to just the cells that light can.
fn maze(seed: Int) -> Text {
  var dice = random.new(seed)
  var rows =
    List.filled_by(7, _ => List.filled_by(16, _ => if dice.below(3) == 0 { "#" } else { " " }))
  (rows[3][7], rows[3][8]) = ("@", ":")
  rows.map(row => row.join("")).join("\n")
}

test "in any room, no part of the vine is drawn where it can't get to" (seed: u32) {
  var plant = grown(maze(seed), seed, 0)
  for _ in 0..40 {
    live(edit plant, 3 * hour)
    for row, line in draw(plant, plant.tick * 37 % 1000).text().lines() {
      for column, glyph in line.char_list() {
        square = plant.vine.room.square(Cell { column, row })
        if square.distance is none {
          expect glyph == if square.tile is :solid { '▉' } else { ' ' }
        }
      }
    }
  }
}
