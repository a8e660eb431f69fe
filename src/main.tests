// These tests run the real main on a simulated machine, so waiting takes no time.
import crc
import ./geometry
import ./machine {
  care_in, files_named, has_named_all_kept, has_pinch, make_a_cut, open, pinch, press, quit,
  refuses, saved_vine, screen, shows, stake_has_moved, start, tend_a_vine,
}
import server/scenarios {
  CommandResult, HostProcess, becomes_true, move_clock, power_loss, read_file, read_file_bytes,
  remove_file, run_command, set_disk_fault, start_command, write_file,
}

test "a vine that was closed catches up to one that stayed open" with scenarios {
  scenarios.run(main, autostart: false, () => {
    quit(open())
    write_file("twin/vine.pot", saved_vine())
    watched = open()
    for _ in 0..20 {
      move_clock(12h)
      scenarios.wait(2s)
    }

    expect shows(watched, "Day 14")
    quit(watched)
    quit(open("--home twin"))
    expect read_file_bytes("twin/vine.pot") == read_file_bytes("pot/vine.pot")
  })
}

test "a second copy is turned away, and the first carries on" with scenarios {
  scenarios.run(main, autostart: false, () => {
    first = open()
    expect refuses("--home pot", "already open")
    quit(first)
    quit(open())
  })
}

test "a damaged file that has no spare is left alone" with scenarios {
  scenarios.run(main, autostart: false, () => {
    write_file("pot/vine.pot", "shopping list")
    expect refuses("--home pot", "is damaged")
    expect read_file("pot/vine.pot") == "shopping list"
  })
}

type Damage = flipped_bit | cut_short | emptied | zeroed

fn damaged(contents: [u8], damage: Damage) -> List<u8> {
  middle = contents.size / 2
  match damage {
    :flipped_bit => concat([contents[..middle], [contents[middle] ^ 4], contents[middle + 1..]])
    :cut_short => copy contents[..middle]
    :emptied => []
    :zeroed => List.filled(contents.size, u8(0))
  }
}

test "a damaged file loses nothing, and is mended from its spare" with scenarios {
  scenarios.run(main, autostart: false, () => {
    saved = tend_a_vine()
    broken = damaged(saved, each(Damage.all))
    write_file("pot/vine.pot", broken)
    vine = start()
    expect shows(vine, "its spare was used") and stake_has_moved(vine)
    expect becomes_true(1s, () => files_named("vine.") == [saved, saved])
    expect files_named("damaged-") == [broken]
  })
}

test "the owner hears of a rescue, even if the disk is full at first" with scenarios {
  scenarios.run(main, autostart: false, () => {
    write_file("pot/vine.pot", damaged(tend_a_vine(), :cut_short))
    set_disk_fault(:full)
    vine = start()
    expect shows(vine, "Can't save")
    scenarios.wait(6s)
    set_disk_fault(:ok)
    expect shows(vine, "its spare was used")
  })
}

test "a damaged spare is mended from the file" with scenarios {
  scenarios.run(main, autostart: false, () => {
    saved = tend_a_vine()
    write_file("pot/vine.spare", damaged(saved, each(Damage.all)))
    expect stake_has_moved(open())
    expect becomes_true(1s, () => files_named("vine.") == [saved, saved])
  })
}

test "if the spare is damaged too, both are left alone" with scenarios {
  scenarios.run(main, autostart: false, () => {
    broken = damaged(tend_a_vine(), each(Damage.all))
    for name in ["vine.pot", "vine.spare"] { write_file("pot/{name}", broken) }
    expect refuses("--home pot", "no good spare") and files_named("") == [broken, broken]
  })
}

test "deleting the file starts again, and the earlier vine can still be had back" with scenarios {
  scenarios.run(main, autostart: false, () => {
    saved = tend_a_vine()
    remove_file("pot/vine.pot")
    second = open()
    expect not stake_has_moved(second)
    quit(second)
    expect files_named("earlier-") == [saved]
  })
}

// Starts again and then thinks better of it, as README.md describes. Returns the two vines' files.
fn swap_back_to_the_first_vine(quits_first: Bool) -> (List<u8>, List<u8>) {
  first = tend_a_vine()
  remove_file("pot/vine.pot")
  vine = open()
  scenarios.wait(1s)
  second = saved_vine()
  if quits_first { quit(vine) }
  remove_file("pot/earlier-{crc.crc32(0, first).hex(8)}.pot")
  write_file("pot/vine.pot", first)
  if not quits_first { quit(vine) }
  quit(open())
  (first, second)
}

test "an earlier vine that's put back while the program is open isn't lost" with scenarios {
  scenarios.run(main, autostart: false, () => {
    (first, second) = swap_back_to_the_first_vine(quits_first: false)
    expect files_named("earlier-") == [first] and files_named("vine.") == [second, second]
  })
}

test "putting an earlier vine back keeps the one that it replaces" with scenarios {
  scenarios.run(main, autostart: false, () => {
    (first, second) = swap_back_to_the_first_vine(quits_first: true)
    expect files_named("earlier-") == [second] and files_named("vine.") == [first, first]
  })
}

test "a vine stays in the room where it was planted" with scenarios {
  scenarios.run(main, autostart: false, () => {
    write_file("mine.txt", "         ::\n @\n=UU=")
    write_file("other.txt", "@   :")
    quit(open("--home pot --room mine.txt"))
    quit(open("--home pot --room mine.txt"))
    expect refuses("--home pot --room other.txt", "another room")
    expect shows(open(), "═UU═")
  })
}

test "a bad room is refused, and nothing is planted" with scenarios {
  scenarios.run(main, autostart: false, () => {
    write_file("dark.txt", "@")
    expect refuses("--home pot --room dark.txt", "it has no window")
    expect refuses("--home pot --room missing.txt", "can't read the room")
    expect run_command("--home pot").stderr.contains("can't use the terminal")
    expect read_file_bytes("pot/vine.pot") is none
  })
}

test "it says when it can't save, and saves once it can" with scenarios {
  scenarios.run(main, autostart: false, () => {
    vine = open()
    scenarios.wait(1s)
    before = read_file_bytes("pot/vine.pot")
    set_disk_fault(:full)
    move_clock(48h)
    expect shows(vine, "Can't save") and read_file_bytes("pot/vine.pot") == before
    set_disk_fault(:ok)
    expect shows(vine, "Day 6") and read_file_bytes("pot/vine.pot") != before
  })
}

test "Ctrl-C isn't a success, but the vine is saved" with scenarios {
  scenarios.run(main, autostart: false, () => {
    vine = open()
    vine.type_text("\x03")
    expect vine.wait_for_exit(10s) == 130 and read_file_bytes("pot/vine.pot") is not none
  })
}

test "what couldn't be saved at the time is saved on the way out, however it ends" with scenarios {
  scenarios.run(main, autostart: false, () => {
    vine = open()
    scenarios.wait(1s)
    set_disk_fault(:full)
    press(vine, "sskll\r", "Can't save")
    set_disk_fault(:ok)
    match each(0..4) {
      0 => vine.type_text("q")
      1 => vine.type_text("\x03")
      2 => vine.signal(:term)
      else => vine.signal(:hup)
    }

    expect vine.wait_for_exit(1s) is not none and stake_has_moved(open())
  })
}

test "quitting isn't a success if the vine can't be saved, and the last save is kept"
    with scenarios {
  scenarios.run(main, autostart: false, () => {
    saved = tend_a_vine()
    vine = open()
    scenarios.wait(1s)
    set_disk_fault(:full)
    vine.type_text("p\rq")
    expect vine.wait_for_exit(10s) == 1 and files_named("vine.") == [saved, saved]
  })
}

test "growth is saved once a day" with scenarios {
  scenarios.run(main, autostart: false, () => {
    _ = open()
    scenarios.wait(1s)
    before = read_file_bytes("pot/vine.pot")
    move_clock(23h)
    scenarios.wait(2s)
    expect read_file_bytes("pot/vine.pot") == before
    move_clock(1h)
    expect becomes_true(2s, () => read_file_bytes("pot/vine.pot") != before)
  })
}

test "the vine is looked for where earlier runs left it" with scenarios {
  (settings, file) = each(
    (["HOME=/me", "TZ=UTC"], "/me/.local/state/vine/vine.pot"),
    (["HOME=/me", "XDG_STATE_HOME=/state"], "/state/vine/vine.pot"),
  )

  scenarios.run(main, autostart: false, settings: settings, () => {
    quit(open(""))
    expect read_file_bytes(file) is not none
  })
}

test "two vines that are planted together aren't twins" with scenarios {
  scenarios.run(main, autostart: false, () => {
    for home in ["pot", "other"] { quit(open("--home {home}")) }
    expect read_file_bytes("pot/vine.pot") != read_file_bytes("other/vine.pot")
  })
}

test "of three copies that start together, just one opens the vine" with scenarios {
  scenarios.run(main, autostart: false, () => {
    copies = List.filled_by(3, _ => start())
    scenarios.wait(2s)
    expect copies.count(vine => vine.exit_code() == 1) == 2
    expect copies.count(vine => screen(vine).contains("energy")) == 1
  })
}

test "a preview prints the room, and plants nothing" with scenarios {
  scenarios.run(main, autostart: false, () => {
    result = run_command("--home pot --preview 5")
    expect result.exit_code == 0
      and result.stdout.lines().size == 22
      and result.stdout.contains("♠")
    expect read_file_bytes("pot/vine.pot") is none
  })
}

test "the terminal is put back after q or SIGTERM" with scenarios {
  scenarios.run(main, autostart: false, () => {
    vine = open()
    if each(true, false) { vine.type_text("q") } else { vine.signal(:term) }
    expect vine.wait_for_exit(10s) is not none and vine.terminal_output().contains("\x1b[?1049l")
  })
}

test "what the owner did survives a power cut" with scenarios {
  scenarios.run(main, autostart: false, () => {
    vine = open()
    press(vine, "sskll\r", "in place")
    power_loss()
    expect stake_has_moved(open())
  })
}

test "a cut outlasts a kill, and the vine catches up to one that was left open" with scenarios {
  scenarios.run(main, autostart: false, () => {
    quit(open())
    write_file("twin/vine.pot", saved_vine())
    write_file("uncut/vine.pot", saved_vine())
    (watched, killed) = (open(), open("--home twin"))
    for vine in [watched, killed] { make_a_cut(vine) }
    killed.signal(:kill)
    for _ in 0..8 {
      move_clock(6h)
      scenarios.wait(2s)
    }

    quit(watched)
    for home in ["twin", "uncut"] { quit(open("--home {home}")) }
    expect read_file_bytes("twin/vine.pot") == read_file_bytes("pot/vine.pot")
    expect read_file_bytes("uncut/vine.pot") != read_file_bytes("pot/vine.pot")
  })
}

test "after quitting, a cut can be taken back at 59 minutes, but not at 60" with scenarios {
  scenarios.run(main, autostart: false, () => {
    // The machine starts on the hour.
    first = open()
    make_a_cut(first)
    quit(first)
    (away, notice) = each((59m, "came back"), (60m, "too late"))
    move_clock(away)
    vine = open()
    expect screen(vine).contains("u undo cut") == (away < 1h)
    press(vine, "u", notice)
  })
}

test "taking a cut back outlasts a kill, and the vine grows as if it were never cut"
    with scenarios {
  scenarios.run(main, autostart: false, () => {
    quit(open())
    write_file("uncut/vine.pot", saved_vine())
    vine = open()
    make_a_cut(vine)
    scenarios.wait(1s)
    press(vine, "u", "came back")
    vine.signal(:kill)
    move_clock(24h * 14)
    for home in ["pot", "uncut"] { quit(open("--home {home}")) }
    expect read_file_bytes("uncut/vine.pot") == read_file_bytes("pot/vine.pot")
  })
}

test "Ctrl-C at a large cut's question quits, and cuts nothing" with scenarios {
  scenarios.run(main, autostart: false, () => {
    quit(open())
    before = read_file_bytes("pot/vine.pot")
    vine = open()

    // This goes to the room's corner, and from there to just above the root.
    press(vine, "c" + "HK".repeat(16) + "LJ".repeat(3) + "\r", "(y/n)")
    vine.type_text("\x03")
    expect vine.wait_for_exit(10s) == 130 and read_file_bytes("pot/vine.pot") == before
  })
}

test "a power cut in the middle of a save leaves the old vine or the new one" with scenarios {
  scenarios.run(main, autostart: false, () => {
    vine = open()
    scenarios.wait(1s)
    set_disk_fault(:slow(100ms), optional: true)
    vine.type_text("sskll\r")
    scenarios.wait(50ms + 100ms * each(0..16))
    power_loss()
    set_disk_fault(:ok)
    stakes = copy screen(open()).lines()[20].char_list()[46..49]
    expect stakes == ['┃', ' ', ' '] or stakes == [' ', ' ', '┃']
  })
}

// Puts the machine in a zone that's this far ahead of UTC, by writing the shortest TZif file.
fn travel_to(hours: Int) {
  var file = concat(["TZif", List.filled(32, u8(0))])
  for number in [1, 4, hours * 3600] { file.put_be32(u32.wrap(number)) }
  write_file("/etc/localtime", concat([file, "\0\0ZZZ\0"]))
}

test "a vine is planted by the owner's clock" with scenarios {
  scenarios.run(main, autostart: false, () => {
    // It's nine in the morning, UTC.
    (hours, part_of_day) = each((0, "morning"), (5, "afternoon"), (9, "evening"), (-5, "night"))
    travel_to(hours)
    vine = open()
    expect shows(vine, "{part_of_day} ·")
    expect screen(vine).contains("☼") == (part_of_day != "night")
  })
}

test "a vine keeps the clock that it was planted by, wherever it's opened" with scenarios {
  scenarios.run(main, autostart: false, () => {
    travel_to(5)
    quit(open())
    write_file("twin/vine.pot", saved_vine())
    move_clock(48h)
    quit(open())

    travel_to(each(-5, 0, 9))
    abroad = open("--home twin")
    expect shows(abroad, "afternoon ·")
    quit(abroad)
    expect read_file_bytes("twin/vine.pot") == read_file_bytes("pot/vine.pot")
  })
}

test "away from UTC, a vine keeps time while it's open, and after a power cut" with scenarios {
  scenarios.run(main, autostart: false, () => {
    // It's seven in the evening there.
    travel_to(10)
    vine = open()
    expect shows(vine, "Day 4, ") and shows(vine, "evening ·")
    move_clock(12h)
    expect shows(vine, "Day 5, ") and shows(vine, "morning ·")

    power_loss()
    expect shows(open(), "morning ·")
  })
}

test "a new vine is three days old, however far it is from UTC" with scenarios {
  scenarios.run(main, autostart: false, () => {
    travel_to(each(-11, 13))
    expect shows(open(), "Day 4, ")
  })
}

// All of the saves that the owner could open.
fn openable() -> List<List<u8>> { files_named("vine.pot") + files_named("earlier-") }

// mv pot NAME; cp -a NAME pot
fn replace_folder_with_a_copy(name: Str = "old") {
  io.rename("pot", "./{name}")
  io.make_folders("pot")
  for file in io.list_names("./{name}") { io.copy_file("./{name}/{file}", "pot/{file}") }
}

test "what's done in each of two copies is kept, after the folder is replaced" with scenarios {
  scenarios.run(main, autostart: false, () => {
    first = open()
    scenarios.wait(1s)
    replace_folder_with_a_copy()
    second = open()
    pinch_at = each(0..4)
    if pinch_at == 1 { pinch(first) }
    press(second, "cb\ry", " fell.")
    if pinch_at == 2 { pinch(first) }
    quit(second)
    if pinch_at == 3 { pinch(first) }
    quit(first)
    expect openable().any(save => care_in(save).any(care => care is :cut(_)))
    expect openable().any(save => has_pinch(save)) == (pinch_at > 0)
    expect has_named_all_kept([first, second])
  })
}

test "putting back a backup keeps the newer vine, and says so once" with scenarios {
  scenarios.run(main, autostart: false, () => {
    quit(open())
    backup = saved_vine()
    newer = open()
    pinch(newer)
    quit(newer)
    write_file("pot/vine.pot", backup)

    restored = start()
    expect shows(restored, "Another save was kept") and has_named_all_kept([restored])
    quit(restored)
    expect not has_pinch(saved_vine())
    expect files_named("earlier-").map(save => has_pinch(save)) == [true]

    again = open()
    scenarios.wait(6s)
    quit(again)
    expect not again.terminal_output().contains("kept") and again.stderr() == ""
    expect files_named("").size == 3
  })
}

test "ordinary use leaves no extra files, and a rescue leaves just the damaged one" with scenarios {
  scenarios.run(main, autostart: false, () => {
    for _ in 0..10 {
      vine = open()
      press(vine, "p\r", "bud")
      press(vine, "c\ry", " fell.")
      press(vine, "u", "came back")
      quit(vine)
      move_clock(24h)
    }

    expect io.list_names("pot") == ["vine.pot", "vine.spare"]
    write_file("pot/vine.pot", damaged(saved_vine(), :flipped_bit))
    rescued = start()
    expect shows(rescued, "its spare was used")
    quit(rescued)
    expect files_named("damaged-").size == 1 and files_named("").size == 3
  })
}

type TerminalNumber = Size where it < 2

// What an owner with two terminals may do to the program, and to its files.
type Move =
  | open_in(TerminalNumber)
  | tend_in(TerminalNumber)
  | quit_in(TerminalNumber)
  | kill_in(TerminalNumber)
  | back_up
  | restore(is_spare: Bool)
  | replace_folder
  | delete_folder

// Each thing that the owner has done, of which one of these saves has a record.
fn records(saves: [List<u8>]) -> Set<diary.Care> { Set.of(saves.flat_map(save => care_in(save))) }

fn in_folder() -> Set<diary.Care> { records(files_named("vine.") + files_named("earlier-")) }

// Every `step` gives a different record: the second stake is dropped from that many rows up.
fn tend_uniquely(vine: HostProcess, step: Int) -> diary.Care {
  vine.type_text("ss{"k".repeat(step)}\r")
  scenarios.wait(1s)
  :move_stake(1, geometry.Cell { column: 46, row: 20 - step })
}

test "whatever happens to the folder, all that's done is saved, and no save destroys it" (
  moves: [Move; 14],
) with scenarios {
  set_time_limit(120s)
  scenarios.run(main, autostart: false, () => {
    first = open()
    scenarios.wait(1s)
    var copies: List<HostProcess?> = [first, none], backup = saved_vine()
    for step, move in moves {
      var precious = in_folder()
      match move {
        :open_in(number) | :tend_in(number) if copies[number] is none => {
          vine = start()
          if vine.wait_for_exit(1s) is none { copies[number] = vine }
        }
        :open_in(_) => {}
        :tend_in(number) => if copies[number] is some(vine) {
          precious.add(tend_uniquely(vine, step))
          expect start().wait_for_exit(1s) == 1
        }
        :quit_in(number) => if copies[number].take() is some(vine) { quit(vine) }
        :kill_in(number) => if copies[number].take() is some(vine) { vine.signal(:kill) }
        :back_up => if read_file_bytes("pot/vine.pot") is some(saved) { backup = saved }
        :restore(is_spare) => {
          // It's the owner who replaces this file, and not the program.
          write_file(if is_spare { "pot/vine.spare" } else { "pot/vine.pot" }, backup)
          continue
        }
        :replace_folder => if io.exists("pot") { replace_folder_with_a_copy("old-{step}") }
        :delete_folder => {
          io.remove_tree("pot")
          continue
        }
      }

      expect in_folder().has_all(precious)
    }
  })
}

test "a save that's kept on the way out is named on the terminal, however it ends" with scenarios {
  scenarios.run(main, autostart: false, () => {
    quit(open())
    backup = saved_vine()
    newer = tend_a_vine()
    write_file("pot/vine.pot", backup)
    remove_file("pot/vine.spare")
    vine = open()
    scenarios.wait(1s)
    write_file("pot/vine.pot", newer)
    match each(0..3) {
      0 => vine.type_text("q")
      1 => vine.type_text("\x03")
      else => vine.signal(:term)
    }

    expect vine.wait_for_exit(1s) is not none and files_named("earlier-") == [newer]
    expect has_named_all_kept([vine])
  })
}

test "a folder that's deleted is made again by the next save, and is locked" with scenarios {
  scenarios.run(main, autostart: false, () => {
    vine = open()
    scenarios.wait(1s)
    io.remove_tree("pot")
    pinches = each(true, false)
    if pinches {
      pinch(vine)
      expect not vine.terminal_output().contains("Can't save") and has_pinch(saved_vine())
      expect refuses("--home pot", "already open")
    }

    quit(vine)
    last = saved_vine()
    quit(open())
    expect files_named("") == [last, last] and has_pinch(last) == pinches
  })
}

test "a file that's put where the folder was is left alone, and nothing is saved" with scenarios {
  scenarios.run(main, autostart: false, () => {
    vine = open()
    scenarios.wait(1s)
    io.remove_tree("pot")
    write_file("pot", "shopping list")
    press(vine, "p\r", "Can't save")
    vine.type_text("q")
    expect vine.wait_for_exit(10s) == 1 and read_file("pot") == "shopping list"
  })
}

test "after a save in a folder that was replaced, a second copy is turned away" with scenarios {
  scenarios.run(main, autostart: false, () => {
    vine = open()
    scenarios.wait(1s)
    replace_folder_with_a_copy()
    pinch(vine)
    second = start()
    expect second.wait_for_exit(1s) == 1 and files_named("").size == 2
  })
}

test "two copies that save at the same time don't destroy each other's saves" with scenarios {
  scenarios.run(main, autostart: false, () => {
    first = open()
    scenarios.wait(1s)
    replace_folder_with_a_copy()
    second = open()
    scenarios.wait(1s)

    // Each is left with something to save on its way out.
    set_disk_fault(:full)
    done = Set.of([tend_uniquely(first, 1), tend_uniquely(second, 2)])
    set_disk_fault(:ok)
    set_disk_fault(:slow(10ms), optional: true)
    (early, late) = each((first, second), (second, first))
    early.type_text("q")
    scenarios.wait(5ms * each(0..12))
    late.type_text("q")
    expect early.wait_for_exit(10s) == 0 and late.wait_for_exit(10s) == 0
    set_disk_fault(:ok)
    expect records(openable()) == done and has_named_all_kept([first, second])
  })
}
