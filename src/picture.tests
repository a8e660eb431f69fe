import ./helpers { grown }
import ./ticks { hour, week }

test "a new cutting is drawn with its tendril, shelf and window" {
  drawing = "  +--+\n  |::|\n@ +--+\n=#U"
  expect draw(grown(drawing, 1, 0)).text() == "  ┌──┐\n  │  │\n⠸•⠉──┘\n═▉U"
}

test "the sun shows by day" {
  expect draw(grown(room.study, 1, 12 * hour)).text().contains("☼")
  expect not draw(grown(room.study, 1, 22 * hour)).text().contains("☼")
}

test "nothing is ever drawn over a shelf" {
  picture = draw(grown(room.study, each(1..4), 2 * week)).text()
  expect picture.count("═") == room.study.count("=") and picture.contains("♠")
}
