// What the program does with a file that's damaged, missing or put back, and what it keeps.
import crc
import io
import server/scenarios {
  becomes_true, move_clock, read_file, remove_file, set_disk_fault, write_file,
}
import ./machine {
  files_named, has_named_all_kept, has_pinch, open, pinch, press, quit, refuses, saved_vine, shows,
  stake_has_moved, start, tend_a_vine,
}
import ./main

type Damage = flipped_bit | cut_short | emptied | zeroed

fn damaged(contents: [u8], damage: Damage) -> List<u8> {
  middle = contents.size / 2
  match damage {
    :flipped_bit => concat([contents[..middle], [contents[middle] ^ 4], contents[middle + 1..]])
    :cut_short => copy contents[..middle]
    :emptied => []
    :zeroed => List.filled(contents.size, u8(0))
  }
}

// Starts again and then thinks better of it, as README.md describes. Returns the two vines' files.
fn swap_back_to_the_first_vine(quits_first: Bool) -> (List<u8>, List<u8>) {
  first = tend_a_vine()
  remove_file("pot/vine.pot")
  vine = open()
  scenarios.wait(1s)
  second = saved_vine()
  if quits_first { quit(vine) }
  remove_file("pot/earlier-{crc.crc32(0, first).hex(8)}.pot")
  write_file("pot/vine.pot", first)
  if not quits_first { quit(vine) }
  quit(open())
  (first, second)
}

test "a damaged file loses nothing, and is mended from its spare" with scenarios {
  scenarios.run(main.main, autostart: false, () => {
    saved = tend_a_vine()
    broken = damaged(saved, each(Damage.all))
    write_file("pot/vine.pot", broken)
    vine = start()
    expect shows(vine, "its spare was used") and stake_has_moved(vine)
    expect becomes_true(1s, () => files_named("vine.") == [saved, saved])
    expect files_named("damaged-") == [broken]
  })
}

test "the owner hears of a rescue, even if the disk is full at first" with scenarios {
  scenarios.run(main.main, autostart: false, () => {
    write_file("pot/vine.pot", damaged(tend_a_vine(), :cut_short))
    set_disk_fault(:full)
    vine = start()
    expect shows(vine, "Can't save")
    scenarios.wait(6s)
    set_disk_fault(:ok)
    expect shows(vine, "its spare was used")
  })
}

test "a damaged spare is mended from the file" with scenarios {
  scenarios.run(main.main, autostart: false, () => {
    saved = tend_a_vine()
    write_file("pot/vine.spare", damaged(saved, each(Damage.all)))
    expect stake_has_moved(open())
    expect becomes_true(1s, () => files_named("vine.") == [saved, saved])
  })
}

test "a damaged file that has no spare is left alone" with scenarios {
  scenarios.run(main.main, autostart: false, () => {
    write_file("pot/vine.pot", "shopping list")
    expect refuses("--home pot", "is damaged")
    expect read_file("pot/vine.pot") == "shopping list"
  })
}

test "if the spare is damaged too, both are left alone" with scenarios {
  scenarios.run(main.main, autostart: false, () => {
    broken = damaged(tend_a_vine(), each(Damage.all))
    for name in ["vine.pot", "vine.spare"] { write_file("pot/{name}", broken) }
    expect refuses("--home pot", "no good spare") and files_named("") == [broken, broken]
  })
}

test "after both files are damaged, a backup opens, or else a new vine is planted" with scenarios {
  scenarios.run(main.main, autostart: false, () => {
    backup = tend_a_vine()
    write_file("pot/vine.pot", "rubbish")
    write_file("pot/vine.spare", "other rubbish")
    expect refuses("--home pot", "no good spare") and files_named("").size == 2
    expect read_file("pot/vine.pot") == "rubbish" and read_file("pot/vine.spare") == "other rubbish"

    has_backup = each(true, false)
    if has_backup { write_file("pot/vine.pot", backup) } else { io.rename("pot/vine.pot", "moved") }
    vine = open()
    expect stake_has_moved(vine) == has_backup
    quit(vine)
    expect (saved_vine() == backup) == has_backup
    [kept, "vine.pot", "vine.spare"] = io.list_names("pot") else panic("there are other files")
    expect kept.starts_with("damaged-") and kept.ends_with(".pot")
    expect read_file("pot/{kept}") == "other rubbish"
  })
}

test "ordinary use leaves no extra files, and a rescue leaves just the damaged one" with scenarios {
  scenarios.run(main.main, autostart: false, () => {
    for _ in 0..10 {
      vine = open()
      press(vine, "p\r", "bud")
      press(vine, "c\ry", " fell.")
      press(vine, "u", "came back")
      quit(vine)
      move_clock(24h)
    }

    expect io.list_names("pot") == ["vine.pot", "vine.spare"]
    write_file("pot/vine.pot", damaged(saved_vine(), :flipped_bit))
    rescued = start()
    expect shows(rescued, "its spare was used")
    quit(rescued)
    expect files_named("damaged-").size == 1 and files_named("").size == 3
  })
}

test "deleting the file starts again, and the earlier vine can still be had back" with scenarios {
  scenarios.run(main.main, autostart: false, () => {
    saved = tend_a_vine()
    remove_file("pot/vine.pot")
    second = open()
    expect not stake_has_moved(second)
    quit(second)
    expect files_named("earlier-") == [saved]
  })
}

test "putting an earlier vine back keeps the one that it replaces" with scenarios {
  scenarios.run(main.main, autostart: false, () => {
    (first, second) = swap_back_to_the_first_vine(quits_first: true)
    expect files_named("earlier-") == [second] and files_named("vine.") == [first, first]
  })
}

test "an earlier vine that's put back while the program is open isn't lost" with scenarios {
  scenarios.run(main.main, autostart: false, () => {
    (first, second) = swap_back_to_the_first_vine(quits_first: false)
    expect files_named("earlier-") == [first] and files_named("vine.") == [second, second]
  })
}

test "putting back a backup keeps the newer vine, and says so once" with scenarios {
  scenarios.run(main.main, autostart: false, () => {
    quit(open())
    backup = saved_vine()
    newer = open()
    pinch(newer)
    quit(newer)
    write_file("pot/vine.pot", backup)

    restored = start()
    expect shows(restored, "Another save was kept") and has_named_all_kept([restored])
    quit(restored)
    expect not has_pinch(saved_vine())
    expect files_named("earlier-").map(save => has_pinch(save)) == [true]

    again = open()
    scenarios.wait(6s)
    quit(again)
    expect not again.terminal_output().contains("kept") and again.stderr() == ""
    expect files_named("").size == 3
  })
}

test "a save that's kept on the way out is named on the terminal, however it ends" with scenarios {
  scenarios.run(main.main, autostart: false, () => {
    quit(open())
    backup = saved_vine()
    newer = tend_a_vine()
    write_file("pot/vine.pot", backup)
    remove_file("pot/vine.spare")
    vine = open()
    scenarios.wait(1s)
    write_file("pot/vine.pot", newer)
    match each(0..3) {
      0 => vine.type_text("q")
      1 => vine.type_text("\x03")
      else => vine.signal(:term)
    }

    expect vine.wait_for_exit(1s) is not none and files_named("earlier-") == [newer]
    expect has_named_all_kept([vine])
  })
}
