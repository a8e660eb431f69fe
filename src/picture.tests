import ./helpers { grown }
import ./ticks { hour, week }

test "a new cutting is drawn with its tendril, shelf and window" {
  drawing = "  +--+\n  |::|\n@ +--+\n=#U"
  expect draw(grown(drawing, 1, 0)).text() == "  ┌──┐\n  │  │\n⠸•⠉──┘\n═▉U"
}

test "the sun shows by day" {
  expect draw(grown(room.study, 1, 12 * hour)).text().contains("☼")
  expect not draw(grown(room.study, 1, 22 * hour)).text().contains("☼")
}

test "nothing is ever drawn over a shelf" {
  picture = draw(grown(room.study, each(1..4), 2 * week)).text()
  expect picture.count("═") == room.study.count("=") and picture.contains("♠")
}

test "a leaf yellows on its last day" {
  leaf = Leaf { born: 0, light: 0 }
  expect leaf_color(leaf, 7 * day) == palette.shaded_leaf
  expect palette.shaded_leaf.red < leaf_color(leaf, 7 * day + hour).red < palette.dying_leaf.red
  expect leaf_color(leaf, 8 * day) == palette.dying_leaf
}

test "no leaf is drawn through an upright wall" {
  drawing = "::::        #    \n".repeat(11) + "          @ #    \n"
  for line in draw(grown(drawing, each(1..4), 2 * week)).text().lines() {
    expect line.ends_with("▉")
  }
}
