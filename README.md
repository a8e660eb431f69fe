# A Vine on the Shelf

This is a slow houseplant for the terminal, to keep beside your work. Its tips sweep in circles, wind up
stakes, creep around shelves and sag when they reach too far. It grows toward the window in ticks of five
minutes, whether or not the program is open. A new vine comes three days old, and gets to the window in
about a week.

```
       ♠                                              ⢀⡀
    ♠⢀⣀⠤⠤⢄⣀⣀                                       ♠⢀⢎♥⢺⣄•─⡀♠────┬──────────┐⢄•
     ⠊▉♥▉▉♥⡇♠♠ ♠                                    ⠘⠁♠♥⠈⠑⠉⠘⡄    │         •⠤⠊
     ▉▉▉▉▉▉♠⣀⠖⠢♠⣀⠴⠱⡀♠                                 │    ♠⢸ ☼  │         ⢇♠
   ════════════════⢸                                  │    ♠⢸    │          ⠈⢣
                 ♠⢀⠎♠            ▉ ▉                  │ ⢀⡀  ⢸⣀⣀  │ ⣀⡀     ♠⡰⠊⠁♥
                 ⡔♠             ▉▉▉▉▉               ♠♠♠⡠⠃♥⢣─♠⠎♥⠙⡄♠⡜─♥⢆───⡠⢄⠑⢦♥
                 ⢇♠  ♠⢀⣀♠⣀══════════════════ ♠⠤⠒♥♠⡖⠪⠕⠋⠋♥   ⠉⠁   ⠈⠁    ⠑♠⢄♥ ⠋⠁
                ♠⠸⡀♠ ⡜⠓⠒⠒♥⠭⠏♥♥♥⠉♥♥⠛⠛♥⠉♥♥⠛♥⠉♥♥⠢⠤⠤⠊⠁♥   │          │          │
   ▉▉            ⢠⠃⢀⠜                        ♥ ♥      │          │          │
  ▉▉▉▉          ♠♠⠔♠                                  │          │          │
 ══════════      ⠫♠⢤♠                                 └──────────┴──────────┘
                 ⢀⡠⣿                                ═══════════════════════════
                ⢀⢵♠♥     ═════════════
               ♠♠⣧⠄
               ⢠⠋ ┃                           ┃
               ⠸♠ ┃                           ┃
            ▜███████▛                         ┃
             ▜█████▛                          ┃               ▉▉
      ══════════════════════                  ┃              ▉▉▉▉▉
        ══              ══                    ┃           ══════════════
════════════════════════════════════════════════════════════════════════════════
```

## Running it
Run these commands in the project's folder. The vine looks best in a terminal of at least 80 by 24, with
a font that has braille.

    stet build
    tmp/main --preview 14
    tmp/main

The first builds the program. The second prints a picture like the one above, of how a vine might look
14 days after planting, and saves nothing. The third shows your own vine, and plants it the first time.
It needs no care, so you can press `q` and come back tomorrow, or tend it with these keys.

| Key | What it does |
|-|-|
| `p` | Choose a tip with the arrows, and Enter pinches it. Two buds wake behind it. |
| `s` | Pick up a stake (again for the next), carry it with the arrows, and Enter drops it onto what's below. |
| `c` | Take up the shears, to cut a branch off or the whole vine back. |
| `u` | Take back the last cut. You have 55 to 60 minutes. |
| `r` | Replay the last week in a minute. Space pauses. |
| Arrows or `hjkl` | Look around, if the room is larger than the screen. |
| Esc | Cancel, or leave the replay. |
| `q` | Quit. |

## Pruning
With the shears (✂) in hand, all that would fall is marked: `×` for stem, `♤` for leaves and `~` for
tendrils. The status line counts it.

| Key | What it does |
|-|-|
| Arrows or `hjkl` | Move one cell. `HJKL` move five. |
| `c` | Choose the next piece of stem in this cell. The smallest cut comes first. |
| `b` | Slide back toward the root, a fork at a time. |
| Enter | Cut. If that would take over half of the vine, it asks first, and `y` goes ahead. |
| `u` | Take back the last cut. |
| Esc | Put the shears away. |

A cut has to leave at least two leaves. The vine keeps just the share of its energy that belongs to the
leaves that are left, rounded down. Unless the cut is at a fork, two buds wake on the stump.

For twelve ticks, which is 55 to 60 minutes, `u` takes the last cut back, even if you've quit in between.
The branch and its share of the energy return, the cut's buds go, and the rest stays as it is. If the
stump has sagged or died back meanwhile, the branch is joined on again. Very rarely something solid is
then in the way, and `u` is refused and says so.

## Drawing your own room
A room is a text file. These commands copy the built-in one for you to edit, preview a vine in it, and
plant one there that's kept in the folder `mine`.

    cp rooms/study.txt mine.txt
    tmp/main --room mine.txt --preview 14
    tmp/main --room mine.txt --home mine

| Character | What it is |
|-|-|
| `@` | Where the vine is planted. There has to be one, with a way from it to the window. |
| `:` | Window glass. |
| `\|` `-` `+` beside glass | The window's frame, which the vine can wind along. |
| `!` | A stake. Stack them to make it taller. |
| `=` and `#` | Shelves and books, which are solid. |
| Anything else but a space | Solid too, and drawn as it is. It has to be one column wide. |

## The vine's files
The vine is kept in `~/.local/state/vine`, or in `$XDG_STATE_HOME/vine` if that variable is set.
`--home FOLDER` keeps another one somewhere else.

| File | What it is |
|-|-|
| `vine.pot` | Your vine. Copy this file to make a backup. |
| `vine.spare` | A second copy, which the program carries on from if `vine.pot` is damaged. |
| `earlier-….pot` | Another vine, or another save of this one, which was set aside and not overwritten. |
| `damaged-….pot` | A damaged file, which was set aside in the same way. |

Quit the program before you do any of these.
- **To start again,** delete `vine.pot`. The last vine is then kept as `earlier-….pot`.
- **To go back to an earlier vine or a backup,** put that file in place of `vine.pot`. The vine that it
  replaces is kept as `earlier-….pot`.
- **If both `vine.pot` and its spare are damaged,** the program won't start, and leaves both alone. Copy a
  backup over `vine.pot`, and that vine opens. If you have none, move `vine.pot` out of the folder, and a
  new vine is planted. Either way, the damaged spare is kept as `damaged-….pot`.

If the folder is deleted or replaced while the vine is open, the next save makes it again, or takes it
over. If a second terminal has opened it by then, what you do in each is kept, and the program says
which file it set aside.

Files from earlier releases still open, but a release from before `u` can't open one that this has saved.

## Limits
- The vine believes the clock, and waits for it if it goes back. If the program runs while the clock is
  years ahead, the vine lives those years, and then stands still until the real date gets there.
- In a very large, bare room, the vine often doesn't get to the window, since it has nothing to climb
  and can't hold on to the back wall. Draw it some shelves or stakes.

## What's proved
`stet prove` proves these rules for any room and any vine. The proofs say nothing about a run that
crashes, and they stop short of the screen, the clock and the disk.

- **Stems stay clear.** No stem is in anything solid or outside the room, since growth or a move that
  would put it there doesn't happen. Nor does one meet anything solid at any millionth of its straight way
  to a new place. That leaves out a dead stump that `u` brings back, though it gets the same check.
- **The vine stays whole.** Unbroken stem leads from every leaf to the root, and the last two leaves
  never fall.
- **Growth is paid for** from what the leaves have gathered. They gather nothing at night, and each has
  a limit by day. The store never goes below zero, and a pinch, a cut or a stake adds nothing to it.
- **Catching up gives the same vine** as staying open, whichever way the clock has moved.
- **Tending** by a pinch, a stake's move, a cut or `u` happens only when the vine has caught up, and once
  for each press. It's marked to be saved. Choosing, carrying and replaying don't change the vine.
- **A pinch** changes no stem or leaf. **A stake's landing place** is straight down, on something solid
  or the room's bottom edge, and through nothing solid.
- **A cut** takes just the chosen piece, all that grows from it, and those leaves' share of the store.
  Nothing is cut if catching up as you press the key changes what would fall.
- **`u`** adds just the energy, leaves and stem that the cut took, and at most one more piece. Joining
  them on changes no other piece. It works once, and not after twelve ticks. If it's used straight after
  the cut, it gives back the very same plant.
- **A replay** goes through the recorded week in order, and that leads to the vine as it was when the
  replay began. Nothing under a week old is rewritten or forgotten.
- **A saved vine** is used as it was read, with its own clock, and a new one is planted only if none was
  found. Reading it, and each ordinary save, come after a check that this copy has the folder locked.

## What's only tested
These aren't proved. `stet test` tries them on examples, in generated rooms and on a simulated machine.

- **Running:** that growth doesn't crash, in generated rooms and over five years in the built-in one.
  Also which key does what, all that's drawn or said, and reading the time and what's solid in a drawing.
- **Growing:** that the vine gathers and grows at all, and how much. That takes in light, weather,
  winding, sagging, which shoots are fed, when leaves fall, and regrowth after a hard cut. Also that a
  stem isn't stopped when nothing is in its way.
- **Pinches and stakes:** that a pinch stops the chosen tip and wakes buds, that a stake is put at its
  landing place, and what stems then let go of or catch.
- **Cuts:** working out what would fall, keeping the shears on their piece, asking before a large cut,
  refusing only one that leaves under two leaves, and which tips go and which buds wake.
- **`u`:** that it's refused within its time only if something solid is in the way, that the extra piece
  is the stump, which tips come and go, and that nothing else moves afterward. Also that a new tip is
  numbered higher than the others, which the proof of "the very same plant" relies on.
- **Replays:** their pace, and that they play to the end.
- **Files:** that the check of the lock is right, that a copy without the lock leaves `vine.pot` and its
  spare alone, and that a save destroys no other vine or save. Also that the vine survives damage, a
  power cut, a full disk, a signal, a second copy and a lost folder. A file's checksum, and that its
  stems are joined and clear, are checked whenever it's read.
- **Earlier releases:** that their files still open, and that a few of their vines grow as they did.
