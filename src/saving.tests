// When the program saves, and what outlasts a kill, a power cut or a full disk.
import server/scenarios {
  becomes_true, move_clock, power_loss, read_file_bytes, set_disk_fault, write_file,
}
import ./machine {
  files_named, make_a_cut, open, press, quit, saved_vine, screen, shows, stake_has_moved,
  tend_a_vine,
}
import ./main

test "the vine is looked for where earlier runs left it" with scenarios {
  (settings, file) = each(
    (["HOME=/me", "TZ=UTC"], "/me/.local/state/vine/vine.pot"),
    (["HOME=/me", "XDG_STATE_HOME=/state"], "/state/vine/vine.pot"),
  )

  scenarios.run(main.main, autostart: false, settings: settings, () => {
    quit(open(""))
    expect read_file_bytes(file) is not none
  })
}

test "growth is saved once a day" with scenarios {
  scenarios.run(main.main, autostart: false, () => {
    _ = open()
    scenarios.wait(1s)
    before = read_file_bytes("pot/vine.pot")
    move_clock(23h)
    scenarios.wait(2s)
    expect read_file_bytes("pot/vine.pot") == before
    move_clock(1h)
    expect becomes_true(2s, () => read_file_bytes("pot/vine.pot") != before)
  })
}

test "Ctrl-C isn't a success, but the vine is saved" with scenarios {
  scenarios.run(main.main, autostart: false, () => {
    vine = open()
    vine.type_text("\x03")
    expect vine.wait_for_exit(10s) == 130 and read_file_bytes("pot/vine.pot") is not none
  })
}

test "what the owner did survives a power cut" with scenarios {
  scenarios.run(main.main, autostart: false, () => {
    vine = open()
    press(vine, "sskll\r", "in place")
    power_loss()
    expect stake_has_moved(open())
  })
}

test "a power cut in the middle of a save leaves the old vine or the new one" with scenarios {
  scenarios.run(main.main, autostart: false, () => {
    vine = open()
    scenarios.wait(1s)
    set_disk_fault(:slow(100ms), optional: true)
    vine.type_text("sskll\r")
    scenarios.wait(50ms + 100ms * each(0..16))
    power_loss()
    set_disk_fault(:ok)
    stakes = copy screen(open()).lines()[20].char_list()[46..49]
    expect stakes == ['┃', ' ', ' '] or stakes == [' ', ' ', '┃']
  })
}

test "a cut outlasts a kill, and the vine catches up to one that was left open" with scenarios {
  scenarios.run(main.main, autostart: false, () => {
    quit(open())
    write_file("twin/vine.pot", saved_vine())
    write_file("uncut/vine.pot", saved_vine())
    (watched, killed) = (open(), open("--home twin"))
    for vine in [watched, killed] { make_a_cut(vine) }
    killed.signal(:kill)
    for _ in 0..8 {
      move_clock(6h)
      scenarios.wait(2s)
    }

    quit(watched)
    for home in ["twin", "uncut"] { quit(open("--home {home}")) }
    expect read_file_bytes("twin/vine.pot") == read_file_bytes("pot/vine.pot")
    expect read_file_bytes("uncut/vine.pot") != read_file_bytes("pot/vine.pot")
  })
}

test "after quitting, a cut can be taken back at 59 minutes, but not at 60" with scenarios {
  scenarios.run(main.main, autostart: false, () => {
    // The machine starts on the hour.
    first = open()
    make_a_cut(first)
    quit(first)
    (away, notice) = each((59m, "came back"), (60m, "too late"))
    move_clock(away)
    vine = open()
    expect screen(vine).contains("u undo cut") == (away < 1h)
    press(vine, "u", notice)
  })
}

test "taking a cut back outlasts a kill, and the vine grows as if it were never cut"
    with scenarios {
  scenarios.run(main.main, autostart: false, () => {
    quit(open())
    write_file("uncut/vine.pot", saved_vine())
    vine = open()
    make_a_cut(vine)
    scenarios.wait(1s)
    press(vine, "u", "came back")
    vine.signal(:kill)
    move_clock(24h * 14)
    for home in ["pot", "uncut"] { quit(open("--home {home}")) }
    expect read_file_bytes("uncut/vine.pot") == read_file_bytes("pot/vine.pot")
  })
}

test "it says when it can't save, and saves once it can" with scenarios {
  scenarios.run(main.main, autostart: false, () => {
    vine = open()
    scenarios.wait(1s)
    before = read_file_bytes("pot/vine.pot")
    set_disk_fault(:full)
    move_clock(48h)
    expect shows(vine, "Can't save") and read_file_bytes("pot/vine.pot") == before
    set_disk_fault(:ok)
    expect shows(vine, "Day 6") and read_file_bytes("pot/vine.pot") != before
  })
}

test "what couldn't be saved at the time is saved on the way out, however it ends" with scenarios {
  scenarios.run(main.main, autostart: false, () => {
    vine = open()
    scenarios.wait(1s)
    set_disk_fault(:full)
    press(vine, "sskll\r", "Can't save")
    set_disk_fault(:ok)
    match each(0..4) {
      0 => vine.type_text("q")
      1 => vine.type_text("\x03")
      2 => vine.signal(:term)
      else => vine.signal(:hup)
    }

    expect vine.wait_for_exit(1s) is not none and stake_has_moved(open())
  })
}

test "quitting isn't a success if the vine can't be saved, and the last save is kept"
    with scenarios {
  scenarios.run(main.main, autostart: false, () => {
    saved = tend_a_vine()
    vine = open()
    scenarios.wait(1s)
    set_disk_fault(:full)
    vine.type_text("p\rq")
    expect vine.wait_for_exit(10s) == 1 and files_named("vine.") == [saved, saved]
  })
}
