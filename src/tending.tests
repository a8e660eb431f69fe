// Pinching a tip and moving a stake.
import ./fake_screen { first_noon, older_screen, screen_with, young_screen }
import ./geometry { Cell }
import ./helpers { grown }
import ./room

test "p marks a tip, the arrows go round the tips, and Enter pinches the marked one" {
  var screen = young_screen()
  count = screen.plant().tips.size
  first = screen.press("p")
  expect count >= 2 and first.contains("✂") and screen.press("\x1b[C") != first
  expect screen.press("l".repeat(count - 1)) == first

  :pinching(id) = screen.app.mode else panic("no tip is chosen")
  expect screen.press("\r").contains("Pinched")
    and screen.app.pot.diary.events == [:care(:pinch(id))]
  expect screen.app.needs_saving() and screen.wait(6s).contains("Day 4")
}

test "the right arrow takes the tips from left to right" {
  var screen = older_screen(), places = List<Int>()
  _ = screen.press("p")
  for _ in screen.plant().tips.map(tip => tip.id) {
    places.push(screen.app.chosen_cell()?.column else panic("no tip is chosen"))
    _ = screen.press("l")
  }

  // Going once around, there's just one step back to the left.
  steps = List.filled_by(places.size, at => places[(at + 1) % places.size] - places[at])
  expect steps.count(step => step > 0) >= 2 and steps.count(step => step < 0) == 1
}

test "tips and buds can be pinched until there's none left" {
  var screen = young_screen(), answers = Set<Text>()
  while screen.plant().tips.first() is some(tip) {
    _ = screen.press("p\r")
    expect screen.status()
      == if tip.length > 0 {
        "Pinched. The buds behind it are waking."
      } else {
        "The bud is rubbed out."
      }

    answers.add(screen.status())
  }

  _ = screen.press("p")
  expect answers.size == 2 and screen.status() == "There's no tip to pinch just now."
  _ = screen.wait(5s)
  expect screen.status().contains(" · 0 tips · ")
}

test "in a room with no stakes, s says so, and the other keys are still offered" {
  var screen = screen_with(grown(room.study.replace("!", " "), 1, first_noon))
  expect screen.press("s").lines()[23]
    == "p pinch a tip  s move a stake  c cut it back  r replay the week  q quit"
  expect screen.status() == "This room has no stakes."
}

test "s picks up a stake, and it can only be put down where it fits" {
  var screen = young_screen()
  expect screen.press("ssj").contains("×") and screen.press("\r").contains("doesn't fit")
  expect screen.press("kkkll\r").contains("in place")
  expect screen.plant().stakes[1].foot == Cell { column: 48, row: 20 }
}

test "a stake can't be carried out of the room" {
  var screen = young_screen()
  _ = screen.press("s" + "hk".repeat(30))
  expect screen.app.mode is :carrying(_, stake) and stake.foot == Cell { column: 0, row: 6 }
}

test "the stake that's put down is the one that was picked up" {
  var screen = young_screen()
  (keys, index) = each(("sl\r", 0), ("ssl\r", 1), ("sssl\r", 0))
  var expected = copy screen.plant().stakes
  expected[index].foot.column += 1
  _ = screen.press(keys)
  expect screen.plant().stakes == expected
}
