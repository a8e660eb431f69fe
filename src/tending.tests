// Pinching a tip and moving a stake.
import ./fake_screen { older_screen, young_screen }
import ./geometry { Cell }

test "p marks a tip, the arrows go round the tips, and Enter pinches the marked one" {
  var screen = young_screen()
  count = screen.plant().tips.size
  first = screen.press("p")
  expect count >= 2 and first.contains("✂") and screen.press("\x1b[C") != first
  expect screen.press("l".repeat(count - 1)) == first

  :pinching(id) = screen.app.mode else panic("no tip is chosen")
  expect screen.press("\r").contains("Pinched") and screen.app.diary.events == [:care(:pinch(id))]
  expect screen.app.needs_saving() and screen.wait(6s).contains("Day 4")
}

test "the right arrow takes the tips from left to right" {
  var screen = older_screen(), places = List<Int>()
  _ = screen.press("p")
  for _ in screen.plant().tips.map(tip => tip.id) {
    places.push(screen.app.chosen_cell()?.column else panic("no tip is chosen"))
    _ = screen.press("l")
  }

  // Going once around, there's just one step back to the left.
  steps = List.filled_by(places.size, at => places[(at + 1) % places.size] - places[at])
  expect steps.count(step => step > 0) >= 2 and steps.count(step => step < 0) == 1
}

test "s picks up a stake, and it can only be put down where it fits" {
  var screen = young_screen()
  expect screen.press("ssj").contains("×") and screen.press("\r").contains("doesn't fit")
  expect screen.press("kkkll\r").contains("in place")
  expect screen.plant().stakes[1].foot == Cell { column: 48, row: 20 }
}

test "a stake can't be carried out of the room" {
  var screen = young_screen()
  _ = screen.press("s" + "hk".repeat(30))
  expect screen.app.mode is :carrying(_, stake) and stake.foot == Cell { column: 0, row: 6 }
}

test "the stake that's put down is the one that was picked up" {
  var screen = young_screen()
  (keys, index) = each(("sl\r", 0), ("ssl\r", 1), ("sssl\r", 0))
  var expected = copy screen.plant().stakes
  expected[index].foot.column += 1
  _ = screen.press(keys)
  expect screen.plant().stakes == expected
}
