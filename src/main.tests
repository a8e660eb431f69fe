// Starting and stopping the program, its options and its clock.
import server/scenarios {
  CommandResult, move_clock, power_loss, read_file_bytes, run_command, write_file,
}
import ./machine { files_named, open, press, quit, refuses, saved_vine, screen, shows }

// Puts the machine in a zone that's this far ahead of UTC, by writing the shortest TZif file.
fn travel_to(hours: Int) {
  var file = concat(["TZif", List.filled(32, u8(0))])
  for number in [1, 4, hours * 3600] { file.put_be32(u32.wrap(number)) }
  write_file("/etc/localtime", concat([file, "\0\0ZZZ\0"]))
}

test "a preview prints the room, and plants nothing" with scenarios {
  scenarios.run(main, autostart: false, () => {
    result = run_command("--home pot --preview 5")
    expect result.exit_code == 0
      and result.stdout.lines().size == 22
      and result.stdout.contains("♠")
    expect read_file_bytes("pot/vine.pot") is none
  })
}

test "a bad room is refused, and nothing is planted" with scenarios {
  scenarios.run(main, autostart: false, () => {
    write_file("dark.txt", "@")
    expect refuses("--home pot --room dark.txt", "it has no window")
    expect refuses("--home pot --room missing.txt", "can't read the room")
    expect run_command("--home pot").stderr.contains("can't use the terminal")
    expect read_file_bytes("pot/vine.pot") is none
  })
}

test "a drawing's fault is named, with its place" with scenarios {
  scenarios.run(main, autostart: false, () => {
    (drawing, reason) = each(
      ("@:\n @", "line 2 has a second @"),
      ("@=:", "there's no way from the @ to the window"),
      ("@:\t", "character 3 of line 1 isn't one column wide"),
    )
    write_file("mine.txt", drawing)
    expect run_command("--room mine.txt --preview 1")
      == CommandResult { exit_code: 1, stderr: "vine: can't use that room: {reason}\n" }
  })
}

test "a vine stays in the room where it was planted" with scenarios {
  scenarios.run(main, autostart: false, () => {
    write_file("mine.txt", "         ::\n @\n=UU=")
    write_file("other.txt", "@   :")
    quit(open("--home pot --room mine.txt"))
    quit(open("--home pot --room mine.txt"))
    expect refuses("--home pot --room other.txt", "another room")
    expect shows(open(), "═UU═")
  })
}

test "the same drawing with other line endings is another room" with scenarios {
  scenarios.run(main, autostart: false, () => {
    write_file("mine.txt", room.study)
    write_file("crlf.txt", room.study.replace("\n", "\r\n"))
    quit(open("--home pot --room mine.txt"))
    before = saved_vine()
    expect refuses("--home pot --room crlf.txt", "the vine is growing in another room")
    expect saved_vine() == before
    quit(open())
    expect files_named("") == [before, before]
  })
}

test "with no HOME, it asks where to keep the vine, but still prints a preview" with scenarios {
  scenarios.run(main, autostart: false, () => {
    expect run_command("") == CommandResult {
      exit_code: 1,
      stderr: "vine: HOME isn't set, so say where to keep the vine with --home\n",
    }

    result = run_command("--preview 0")
    expect result.exit_code == 0 and result.stdout.lines().size == 22
  })
}

test "two vines that are planted together aren't twins" with scenarios {
  scenarios.run(main, autostart: false, () => {
    for home in ["pot", "other"] { quit(open("--home {home}")) }
    expect read_file_bytes("pot/vine.pot") != read_file_bytes("other/vine.pot")
  })
}

test "the terminal is put back after q or SIGTERM" with scenarios {
  scenarios.run(main, autostart: false, () => {
    vine = open()
    if each(true, false) { vine.type_text("q") } else { vine.signal(:term) }
    expect vine.wait_for_exit(10s) is not none and vine.terminal_output().contains("\x1b[?1049l")
  })
}

test "Ctrl-C at a large cut's question quits, and cuts nothing" with scenarios {
  scenarios.run(main, autostart: false, () => {
    quit(open())
    before = read_file_bytes("pot/vine.pot")
    vine = open()

    // This goes to the room's corner, and from there to just above the root.
    press(vine, "c" + "HK".repeat(16) + "LJ".repeat(3) + "\r", "(y/n)")
    vine.type_text("\x03")
    expect vine.wait_for_exit(10s) == 130 and read_file_bytes("pot/vine.pot") == before
  })
}

test "a vine that was closed catches up to one that stayed open" with scenarios {
  scenarios.run(main, autostart: false, () => {
    quit(open())
    write_file("twin/vine.pot", saved_vine())
    watched = open()
    for _ in 0..20 {
      move_clock(12h)
      scenarios.wait(2s)
    }

    expect shows(watched, "Day 14")
    quit(watched)
    quit(open("--home twin"))
    expect read_file_bytes("twin/vine.pot") == read_file_bytes("pot/vine.pot")
  })
}

test "a new vine is three days old, however far it is from UTC" with scenarios {
  scenarios.run(main, autostart: false, () => {
    travel_to(each(-11, 13))
    expect shows(open(), "Day 4, ")
  })
}

test "a vine is planted by the owner's clock" with scenarios {
  scenarios.run(main, autostart: false, () => {
    // It's nine in the morning, UTC.
    (hours, part_of_day) = each((0, "morning"), (5, "afternoon"), (9, "evening"), (-5, "night"))
    travel_to(hours)
    vine = open()
    expect shows(vine, "{part_of_day} ·")
    expect screen(vine).contains("☼") == (part_of_day != "night")
  })
}

test "a vine keeps the clock that it was planted by, wherever it's opened" with scenarios {
  scenarios.run(main, autostart: false, () => {
    travel_to(5)
    quit(open())
    write_file("twin/vine.pot", saved_vine())
    move_clock(48h)
    quit(open())

    travel_to(each(-5, 0, 9))
    abroad = open("--home twin")
    expect shows(abroad, "afternoon ·")
    quit(abroad)
    expect read_file_bytes("twin/vine.pot") == read_file_bytes("pot/vine.pot")
  })
}

test "away from UTC, a vine keeps time while it's open, and after a power cut" with scenarios {
  scenarios.run(main, autostart: false, () => {
    // It's seven in the evening there.
    travel_to(10)
    vine = open()
    expect shows(vine, "Day 4, ") and shows(vine, "evening ·")
    move_clock(12h)
    expect shows(vine, "Day 5, ") and shows(vine, "morning ·")

    power_loss()
    expect shows(open(), "morning ·")
  })
}
