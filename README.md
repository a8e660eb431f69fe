# A Vine on the Shelf

A slow houseplant for the terminal. Its tips sweep in circles, wind up stakes, creep around shelves
and sag when they reach too far. It grows toward the window as your day passes, whether or not the
program is open. A new vine comes three days old, and gets to the window in about a week.

```
       ♠                                              ⢀⡀
    ♠⢀⣀⠤⠤⢄⣀⣀                                       ♠⢀⢎♥⢺⣄•─⡀♠────┬──────────┐⢄•
     ⠊▉♥▉▉♥⡇♠♠ ♠                                    ⠘⠁♠♥⠈⠑⠉⠘⡄    │         •⠤⠊
     ▉▉▉▉▉▉♠⣀⠖⠢♠⣀⠴⠱⡀♠                                 │    ♠⢸ ☼  │         ⢇♠
   ════════════════⢸                                  │    ♠⢸    │          ⠈⢣
                 ♠⢀⠎♠            ▉ ▉                  │ ⢀⡀  ⢸⣀⣀  │ ⣀⡀     ♠⡰⠊⠁♥
                 ⡔♠             ▉▉▉▉▉               ♠♠♠⡠⠃♥⢣─♠⠎♥⠙⡄♠⡜─♥⢆───⡠⢄⠑⢦♥
                 ⢇♠  ♠⢀⣀♠⣀══════════════════ ♠⠤⠒♥♠⡖⠪⠕⠋⠋♥   ⠉⠁   ⠈⠁    ⠑♠⢄♥ ⠋⠁
                ♠⠸⡀♠ ⡜⠓⠒⠒♥⠭⠏♥♥♥⠉♥♥⠛⠛♥⠉♥♥⠛♥⠉♥♥⠢⠤⠤⠊⠁♥   │          │          │
   ▉▉            ⢠⠃⢀⠜                        ♥ ♥      │          │          │
  ▉▉▉▉          ♠♠⠔♠                                  │          │          │
 ══════════      ⠫♠⢤♠                                 └──────────┴──────────┘
                 ⢀⡠⣿                                ═══════════════════════════
                ⢀⢵♠♥     ═════════════
               ♠♠⣧⠄
               ⢠⠋ ┃                           ┃
               ⠸♠ ┃                           ┃
            ▜███████▛                         ┃
             ▜█████▛                          ┃               ▉▉
      ══════════════════════                  ┃              ▉▉▉▉▉
        ══              ══                    ┃           ══════════════
════════════════════════════════════════════════════════════════════════════════
```

## Running it
Build it with `stet build`, and then:

    tmp/main                  # plants a vine the first time, and shows it
    tmp/main --preview 14     # prints how a vine might look 14 days after planting, and saves nothing

A preview counts its days from planting, so a new vine is like a preview of three days.

It's best in a terminal of at least 80 by 24, with a font that has braille.

| Key | What it does |
|-|-|
| `p` | Choose a tip with the arrows, and Enter pinches it. Two buds wake behind it. |
| `s` | Pick up a stake (again for the next), carry it with the arrows, and Enter puts it down. |
| `c` | Take up the shears, to cut a branch off or the whole vine back. |
| `u` | Take back the last cut. You have 55 to 60 minutes. |
| `r` | Replay the last week in a minute. Space pauses. |
| Arrows or `hjkl` | Look around, if the room is larger than the screen. |
| Esc | Cancel, or leave the replay. |
| `q` | Quit. |

## Pruning
With the shears (✂) in hand, all that would fall is marked: `×` for stem, `♤` for leaves and `~` for
tendrils. The status line counts it.

| Key | What it does |
|-|-|
| Arrows or `hjkl` | Move one cell. `HJKL` move five. |
| `c` | Choose the next piece of stem in this cell. The smallest cut comes first. |
| `b` | Slide back toward the root, a fork at a time. |
| Enter | Cut. If that would take over half of the vine, it asks first, and `y` goes ahead. |
| `u` | Take back the last cut. |
| Esc | Put the shears away. |

The leaves that fall take their share of the energy, and two have to stay. Unless the cut is at a fork,
two buds wake on the stump.

For 55 to 60 minutes, `u` takes the last cut back, even if you've quit in between. The
branch and its share of the energy return, its buds go, and the rest stays as it is. If the stump has
sagged or died back meanwhile, the branch is joined on again. Very rarely something solid is then in the
way, and `u` is refused and says so.

## Drawing your own room
    cp rooms/study.txt mine.txt              # and edit it
    tmp/main --room mine.txt --preview 14
    tmp/main --room mine.txt --home mine

| Character | What it is |
|-|-|
| `@` | Where the vine is planted. There has to be one, with a way from it to the window. |
| `:` | Window glass. |
| `\|` `-` `+` beside glass | The window's frame, which the vine can wind along. |
| `!` | A stake. Stack them to make it taller. |
| `=` and `#` | Shelves and books, which are solid. |
| Anything else but a space | Solid too, and drawn as it is. It has to be one column wide. |

## The vine's files
The vine is kept in `~/.local/state/vine`, or in `$XDG_STATE_HOME/vine` if that variable is set.
`--home FOLDER` keeps another one somewhere else.

| File | What it is |
|-|-|
| `vine.pot` | Your vine. Copy this file to make a backup. |
| `vine.spare` | A second copy, which the program carries on from if `vine.pot` is damaged. |
| `earlier-….pot` | Another vine, or another save of this one, which was set aside and not overwritten. |
| `damaged-….pot` | A damaged file, which was set aside in the same way. |

Quit the program before you do any of these.
- **To start again,** delete `vine.pot`. The last vine is then kept as `earlier-….pot`.
- **To go back to an earlier vine or a backup,** put that file in place of `vine.pot`. The vine that it
  replaces is kept as `earlier-….pot`.
- **If both `vine.pot` and its spare are damaged,** the program won't start, and leaves both alone. Copy a
  backup over `vine.pot`, and that vine opens. If you have none, move `vine.pot` out of the folder, and a
  new vine is planted. Either way, the damaged spare is kept as `damaged-….pot`.

If the folder is deleted or replaced while the vine is open, the next save makes it again, or takes it
over. If a second terminal has opened it by then, what you do in each is kept, and the program says
which file it set aside.

Files from earlier releases still open, but a release from before `u` can't open one that this has saved.

## Limits
- The vine believes the clock. If the program runs while that's years ahead, the vine lives those
  years, and then stands still until the real date gets there.
- In a very large, bare room, the vine often doesn't get to the window, since it has nothing to climb
  and can't hold on to the back wall. Draw it some shelves or stakes.

## What's proved
The vine lives in ticks of five minutes. The proofs say nothing about a run that panics. That growth
doesn't panic is only tested, in generated rooms and over five years in the built-in one. They also stop
short of the screen, the clock and the disk. So which key does what, all that's drawn or said, reading
the time, and reading and writing the files are only tested.

Growing:
- No point of a stem is in a shelf, in anything else that's solid, or outside the room. Growth, sagging
  and a branch's return are checked first, and don't happen if they would break this rule or the next.
  The room never changes. Reading from the drawing what's solid is only tested.
- Nor does a stem meet any of those on its way, as it sags or as its branch is put back. The proof follows
  every millionth of each piece through every millionth of a straight move. It leaves out the return of
  a stump that had died back, though that gets the same check. That a stem isn't stopped when nothing is
  in its way is only tested.
- Unbroken stem leads from every leaf to the root, and the last two leaves never fall. Both hold
  after a cut too, and after it's taken back.
- In each tick, all new stem and leaves are paid for from what was stored and what the leaves gather in
  that tick. They gather nothing at night, and each has a limit by day. The store never goes below zero,
  and a pinch, a cut or a stake adds nothing to it. The exact amount gathered, and that the vine does
  gather and grow, are only tested.
- Catching up gives the same vine however often the program looks at the clock along the way, and
  whichever way the clock has moved. Each look makes up a week, or all that's missing if that's less.
- A saved vine is used as it was read, with the UTC offset that it was planted by, and a new one is
  planted only if none was found.

Tending:
- A pinch, a stake's move, a cut or `u` happens only when the vine has caught up. It happens once for
  each press, and is marked to be saved. Choosing, carrying and replaying don't change the vine.
- A pinch changes no stem or leaf. That it stops the tip that you chose, and wakes buds, is only tested.
- A stake's landing place is straight down, on something solid or the room's bottom edge, and through
  nothing solid. That the stake is then put there, and what stems let go of or catch, are only tested.
- A cut takes the chosen piece and all that grows from it. Every other piece and leaf stays as it was,
  and the store keeps just the share of the leaves that are left, rounded down. That a cut is refused
  only if it would leave under two leaves, which tips go and which buds wake are only tested.
- Nothing is cut during a replay, or if the vine catches up as you press the key and that changes what
  would fall. Working out what would fall, keeping the shears on their piece as others die back, and
  asking before a large cut are only tested.

Taking a cut back:
- `u` adds just the energy, leaves and stem that the cut took, and at most one more piece. It doesn't undo
  what the vine gathered in between, which can be more than it would have gathered uncut.
- It works only once, and not when the vine is twelve ticks older, which is 55 to 60 minutes after the
  cut. Until then it's refused only if something solid is in the way, but that's only tested.
- A `u` that works leaves the shears with nothing chosen. One that's refused does nothing to the vine.
- Joining the branch on changes no other piece or leaf. Each of the branch's own pieces is as it was,
  and moves only if it can't be joined where it was. That `u` moves nothing else afterward, which tips
  and buds come and go, and that the extra piece is a stump that had died back are only tested.
- If nothing has happened since the cut, not even a tick, `u` is never refused, and gives the very same
  plant, tips and all. So it grows on as if it had never been cut. This relies on new tips being
  numbered higher than all the others, which is only tested.

Replaying:
- A replay doesn't start while the vine is known to be behind the clock. It goes through the recorded
  events in order, and they lead to the vine as it was when the replay began. Recording an event
  doesn't rewrite earlier ones, and nothing under a week old is forgotten. The replay's pace, and that
  it plays to the end, are only tested.

Saving:
- The vine is read only after a check that this copy has its folder locked, and each ordinary save needs
  a fresh one. That the check is right, that a copy without the lock leaves `vine.pot` and its spare
  alone, and what a save keeps are only tested.

Checked whenever a file is read: its checksum, and that its stems are joined and clear of shelves.

Also only tested:
- Light, shade and weather, circling, winding and sagging, which shoots are fed and when they stop,
  when leaves fall, the size at which the vine levels off, and the picture.
- That the vine survives a damaged or unreadable file, a power cut during a save or a rescue, a full
  disk, a signal, a second copy of the program and a folder that's deleted or replaced, and that files
  from earlier releases still open.
- That a vine that's never cut grows as it did before the shears, and that one cut back hard regrows.
- That a vine whose cuts aren't taken back grows as it did before `u`.
- That a save destroys neither another vine, nor a save of the same one that it didn't grow from.
