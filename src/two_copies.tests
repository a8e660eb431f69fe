// Several copies of the program at once, and a folder that's deleted or replaced under them.
import io
import server/scenarios { HostProcess, read_file, read_file_bytes, set_disk_fault, write_file }
import ./diary { Care }
import ./geometry { Cell }
import ./machine {
  care_in, files_named, has_named_all_kept, has_pinch, open, pinch, press, quit, refuses,
  saved_vine, screen, start,
}
import ./main

// mv pot NAME; cp -a NAME pot
fn replace_folder_with_a_copy(name: Str = "old") {
  io.rename("pot", "./{name}")
  io.make_folders("pot")
  for file in io.list_names("./{name}") { io.copy_file("./{name}/{file}", "pot/{file}") }
}

// All of the saves that the owner could open.
fn openable() -> List<List<u8>> { files_named("vine.pot") + files_named("earlier-") }

// Each thing that the owner has done, of which one of these saves has a record.
fn records(saves: [List<u8>]) -> Set<Care> { Set.of(saves.flat_map(save => care_in(save))) }

fn in_folder() -> Set<Care> { records(files_named("vine.") + files_named("earlier-")) }

// Every `step` gives a different record: the second stake is dropped from that many rows up.
fn tend_uniquely(vine: HostProcess, step: Int) -> Care {
  vine.type_text("ss{"k".repeat(step)}\r")
  scenarios.wait(1s)
  :move_stake(1, Cell { column: 46, row: 20 - step })
}

test "a second copy is turned away, and the first carries on" with scenarios {
  scenarios.run(main.main, autostart: false, () => {
    first = open()
    expect refuses("--home pot", "already open")
    quit(first)
    quit(open())
  })
}

test "of three copies that start together, just one opens the vine" with scenarios {
  scenarios.run(main.main, autostart: false, () => {
    copies = List.filled_by(3, _ => start())
    scenarios.wait(2s)
    expect copies.count(vine => vine.exit_code() == 1) == 2
    expect copies.count(vine => screen(vine).contains("energy")) == 1
  })
}

test "a folder that's deleted is made again by the next save, and is locked" with scenarios {
  scenarios.run(main.main, autostart: false, () => {
    vine = open()
    scenarios.wait(1s)
    io.remove_tree("pot")
    pinches = each(true, false)
    if pinches {
      pinch(vine)
      expect not vine.terminal_output().contains("Can't save") and has_pinch(saved_vine())
      expect refuses("--home pot", "already open")
    }

    quit(vine)
    last = saved_vine()
    quit(open())
    expect files_named("") == [last, last] and has_pinch(last) == pinches
  })
}

test "a file that's put where the folder was is left alone, and nothing is saved" with scenarios {
  scenarios.run(main.main, autostart: false, () => {
    vine = open()
    scenarios.wait(1s)
    io.remove_tree("pot")
    write_file("pot", "shopping list")
    press(vine, "p\r", "Can't save")
    vine.type_text("q")
    expect vine.wait_for_exit(10s) == 1 and read_file("pot") == "shopping list"
  })
}

test "after a save in a folder that was replaced, a second copy is turned away" with scenarios {
  scenarios.run(main.main, autostart: false, () => {
    vine = open()
    scenarios.wait(1s)
    replace_folder_with_a_copy()
    pinch(vine)
    second = start()
    expect second.wait_for_exit(1s) == 1 and files_named("").size == 2
  })
}

test "what's done in each of two copies is kept, after the folder is replaced" with scenarios {
  scenarios.run(main.main, autostart: false, () => {
    first = open()
    scenarios.wait(1s)
    replace_folder_with_a_copy()
    second = open()
    pinch_at = each(0..4)
    if pinch_at == 1 { pinch(first) }
    press(second, "cb\ry", " fell.")
    if pinch_at == 2 { pinch(first) }
    quit(second)
    if pinch_at == 3 { pinch(first) }
    quit(first)
    expect openable().any(save => care_in(save).any(care => care is :cut(_)))
    expect openable().any(save => has_pinch(save)) == (pinch_at > 0)
    expect has_named_all_kept([first, second])
  })
}

test "a copy that has lost the folder saves aside, and names the file until it quits"
    with scenarios {
  scenarios.run(main.main, autostart: false, () => {
    first = open()
    scenarios.wait(1s)
    replace_folder_with_a_copy()
    _ = open()
    scenarios.wait(1s)
    before = files_named("vine.")
    pinch(first)
    scenarios.wait(5s)
    [kept, "vine.pot", "vine.spare"] = io.list_names("pot") else panic("there are other files")
    news = "Another terminal has the folder, so this vine was kept as {kept}."
    expect screen(first).lines()[22] == news
    expect files_named("earlier-").map(save => has_pinch(save)) == [true]

    quit(first)
    expect first.terminal_output().count("vine: {news}") == 1
    expect files_named("vine.") == before
  })
}

test "two copies that save at the same time don't destroy each other's saves" with scenarios {
  scenarios.run(main.main, autostart: false, () => {
    first = open()
    scenarios.wait(1s)
    replace_folder_with_a_copy()
    second = open()
    scenarios.wait(1s)

    // Each is left with something to save on its way out.
    set_disk_fault(:full)
    done = Set.of([tend_uniquely(first, 1), tend_uniquely(second, 2)])
    set_disk_fault(:ok)
    set_disk_fault(:slow(10ms), optional: true)
    (early, late) = each((first, second), (second, first))
    early.type_text("q")
    scenarios.wait(5ms * each(0..12))
    late.type_text("q")
    expect early.wait_for_exit(10s) == 0 and late.wait_for_exit(10s) == 0
    set_disk_fault(:ok)
    expect records(openable()) == done and has_named_all_kept([first, second])
  })
}

type TerminalNumber = Size where it < 2

// What an owner with two terminals may do to the program, and to its files.
type Move =
  | open_in(TerminalNumber)
  | tend_in(TerminalNumber)
  | quit_in(TerminalNumber)
  | kill_in(TerminalNumber)
  | back_up
  | restore(is_spare: Bool)
  | replace_folder
  | delete_folder

test "whatever happens to the folder, all that's done is saved, and no save destroys it" (
  moves: [Move; 14],
) with scenarios {
  set_time_limit(120s)
  scenarios.run(main.main, autostart: false, () => {
    first = open()
    scenarios.wait(1s)
    var copies: List<HostProcess?> = [first, none], backup = saved_vine()
    for step, move in moves {
      var precious = in_folder()
      match move {
        :open_in(number) | :tend_in(number) if copies[number] is none => {
          vine = start()
          if vine.wait_for_exit(1s) is none { copies[number] = vine }
        }
        :open_in(_) => {}
        :tend_in(number) => if copies[number] is some(vine) {
          precious.add(tend_uniquely(vine, step))
          expect start().wait_for_exit(1s) == 1
        }
        :quit_in(number) => if copies[number].take() is some(vine) { quit(vine) }
        :kill_in(number) => if copies[number].take() is some(vine) { vine.signal(:kill) }
        :back_up => if read_file_bytes("pot/vine.pot") is some(saved) { backup = saved }
        :restore(is_spare) => {
          // It's the owner who replaces this file, and not the program.
          write_file(if is_spare { "pot/vine.spare" } else { "pot/vine.pot" }, backup)
          continue
        }
        :replace_folder => if io.exists("pot") { replace_folder_with_a_copy("old-{step}") }
        :delete_folder => {
          io.remove_tree("pot")
          continue
        }
      }

      expect in_folder().has_all(precious)
    }
  })
}
