# A Vine on the Shelf

A slow houseplant for the terminal. Its tips sweep in circles, wind up stakes, creep around shelves
and sag when they reach too far. It grows toward the window as your day passes, whether or not the
program is open. A new vine comes three days old, and gets to the window in about a week.

```
       ♠                                              ⢀⡀
    ♠⢀⣀⠤⠤⢄⣀⣀                                       ♠⢀⢎♥⢺⣄•─⡀♠────┬──────────┐⢄•
     ⠊▉♥▉▉♥⡇♠♠ ♠                                    ⠘⠁♠♥⠈⠑⠉⠘⡄    │         •⠤⠊
     ▉▉▉▉▉▉♠⣀⠖⠢♠⣀⠴⠱⡀♠                                 │    ♠⢸ ☼  │         ⢇♠
   ════════════════⢸                                  │    ♠⢸    │          ⠈⢣
                 ♠⢀⠎♠            ▉ ▉                  │ ⢀⡀  ⢸⣀⣀  │ ⣀⡀     ♠⡰⠊⠁♥
                 ⡔♠             ▉▉▉▉▉               ♠♠♠⡠⠃♥⢣─♠⠎♥⠙⡄♠⡜─♥⢆───⡠⢄⠑⢦♥
                 ⢇♠  ♠⢀⣀♠⣀══════════════════ ♠⠤⠒♥♠⡖⠪⠕⠋⠋♥   ⠉⠁   ⠈⠁    ⠑♠⢄♥ ⠋⠁
                ♠⠸⡀♠ ⡜⠓⠒⠒♥⠭⠏♥♥♥⠉♥♥⠛⠛♥⠉♥♥⠛♥⠉♥♥⠢⠤⠤⠊⠁♥   │          │          │
   ▉▉            ⢠⠃⢀⠜                        ♥ ♥      │          │          │
  ▉▉▉▉          ♠♠⠔♠                                  │          │          │
 ══════════      ⠫♠⢤♠                                 └──────────┴──────────┘
                 ⢀⡠⣿                                ═══════════════════════════
                ⢀⢵♠♥     ═════════════
               ♠♠⣧⠄
               ⢠⠋ ┃                           ┃
               ⠸♠ ┃                           ┃
            ▜███████▛                         ┃
             ▜█████▛                          ┃               ▉▉
      ══════════════════════                  ┃              ▉▉▉▉▉
        ══              ══                    ┃           ══════════════
════════════════════════════════════════════════════════════════════════════════
```

## Running it
Build it with `stet build`, and then:

    tmp/main                  # plants a vine the first time, and shows it
    tmp/main --preview 14     # prints how a new vine might look in 14 days, and saves nothing

It's best in a terminal of at least 80 by 24, with a font that has braille.

| Key | What it does |
|-|-|
| `p` | Choose a tip with the arrows, and Enter pinches it. Two buds wake behind it. |
| `s` | Pick up a stake (again for the next), carry it with the arrows, and Enter puts it down. |
| `c` | Take up the shears, to cut a branch off or the whole vine back. |
| `u` | Take back the last cut, within an hour of making it. |
| `r` | Replay the last week in a minute. Space pauses. |
| Arrows or `hjkl` | Look around, if the room is larger than the screen. |
| Esc | Cancel, or leave the replay. |
| `q` | Quit. |

The vine is kept in `~/.local/state/vine`, or under `$XDG_STATE_HOME` if that's set. `--home FOLDER`
keeps another one somewhere else. If `vine.pot` there is ever damaged, the program carries on from
`vine.spare`, and keeps the damaged file as `damaged-….pot`. To start again, quit and delete
`vine.pot`. The last vine is then kept as `earlier-….pot`. To have it back, quit and rename that to
`vine.pot`, and the vine that it replaces is kept in the same way. Files from earlier releases
still open, but a release from before `u` can't open one that this has saved.

## Pruning
With the shears (✂) in hand, all that would fall is marked: `×` for stem, `♤` for leaves and `~` for
tendrils. The status line counts it.

| Key | What it does |
|-|-|
| Arrows or `hjkl` | Move one cell. `HJKL` move five. |
| `c` | Choose the next piece of stem in this cell. The smallest cut comes first. |
| `b` | Slide back toward the root, a fork at a time. |
| Enter | Cut. If that would take over half of the vine, it asks first, and `y` goes ahead. |
| `u` | Take back the last cut. |
| Esc | Put the shears away. |

The leaves that fall take their share of the energy, and two have to stay. Unless the cut is at a fork,
two buds wake on the stump.

Until the vine is an hour older, `u` takes the last cut back, even if you've quit in between. The
branch and its share of the energy return, its buds go, and the rest stays as it is. If the stump has
sagged meanwhile, the branch bends to meet it. Very rarely a shelf is then in the way, and `u` says so.

## Drawing your own room
    cp rooms/study.txt mine.txt              # and edit it
    tmp/main --room mine.txt --preview 14
    tmp/main --room mine.txt --home mine

| Character | What it is |
|-|-|
| `@` | Where the vine is planted. There has to be one, with a way from it to the window. |
| `:` | Window glass. |
| `\|` `-` `+` beside glass | The window's frame, which the vine can wind along. |
| `!` | A stake. Stack them to make it taller. |
| `=` and `#` | Shelves and books, which are solid. |
| Anything else but a space | Solid too, and drawn as it is. It has to be one column wide. |

## Limits
- The vine believes the clock. If the program runs while that's years ahead, the vine lives those
  years, and then stands still until the real date gets there.
- In a very large, bare room, the vine often doesn't get to the window, since it has nothing to climb
  and can't hold on to the back wall. Draw it some shelves or stakes.

## What's proved
- No point of a stem is in a shelf, in anything else that's solid, or outside the room. A stem's
  growth or sag is checked before it's made, and doesn't happen if it would break this rule or the
  next. So is a branch's return. Neither a tick nor anything that you do changes the room. Reading from
  the drawing what's solid is only tested.
- Unbroken stem leads from every leaf to the root, and the last two leaves never fall. Both hold
  after a cut too, and after it's taken back.
- In each five-minute tick, all new stem and leaves are paid for from what was stored and at most one
  harvest. The store never goes below zero, and a pinch, a cut or a stake adds nothing to it. There's
  no harvest at night, and a limit for each leaf by day. The exact amount, and that the vine does
  gather and grow, are only tested.
- Catching up gives the same vine however often the program looks at the clock along the way, and
  whichever way the clock has moved. Each look gains a week, or all that's missing if that's less.
- Once the vine has caught up, Enter makes the chosen pinch or move just once, at the present tick,
  and marks it to be saved. Before then it only catches up. Choosing, carrying and replaying don't
  change the vine. What a pinch or a moved stake does to the stems is only tested.
- A cut takes the chosen piece and all that grows from it. Every other piece and leaf stays as it was,
  and the store keeps just the share of the leaves that are left, rounded down. That a cut is refused
  only if it would leave under two leaves, which tips go and which buds wake are only tested.
- The shears cut once, at the present tick, and mark that to be saved. They don't during a replay or a
  long catching up, before a large cut has been asked about, or if catching up has changed the list of
  what would fall. Drawing up that list, finding the piece again after others have died back, what
  counts as large, and the marks and counts on the screen are only tested.
- Taking a cut back adds just the energy, leaves and stem that the cut took, and at most one more
  piece. It can be done only once, and not once the vine is an hour older. When the branch is joined
  on, every other piece and leaf stays as it is, and each of its own is as it was, on the same parent,
  and has moved only if it couldn't be joined where it was. That the extra piece is a stump that had
  died back, which tips and buds come and go, and what follows from a moved stake are only tested. So
  is that within the hour it's refused only if something solid is in the way.
- A cut that's taken back at once is never refused, and leaves the very same plant, tips and all, so it
  grows on the same. That assumes that no tip has an id that's still to be given out, which is only
  tested.
- `u` acts once, at the present tick, marks that to be saved, and leaves the shears with nothing
  chosen. If it's refused, or comes during a long catching up, the vine only catches up. Its notices,
  the help line, and that it's ignored in a replay or with a tip or a stake in hand are only tested.
- A replay doesn't start while the vine is known to be behind the clock. It goes through the recorded
  events in order, and they lead to the vine as it was when the replay began. Recording an event
  doesn't rewrite earlier ones, and nothing under a week old is forgotten. The replay's pace and
  picture, and that it plays to the end, are only tested.
- A vine that's loaded is used as it was read, with the UTC offset that it was planted by, and a new
  one is planted only if none was found. Reading the clock, using that offset while the program is
  open, and the files themselves are only tested.
- The place worked out for a stake to land is straight down, on something solid, and through nothing
  solid.

These say nothing about a run that panics. That growth doesn't panic is only tested, in generated
rooms and over five years in the built-in one. The proofs stop short of the screen, so which key does
what is only tested too.

Checked whenever a file is read: its checksum, and that its stems are joined and clear of shelves.

Also only tested:
- Light, shade and weather, circling, winding and sagging, which shoots are fed and when they stop,
  when leaves fall, the size at which the vine levels off, and the picture.
- That the vine survives a damaged or unreadable file, a power cut during a save or a rescue, a full
  disk, a signal and a second copy of the program, and that files from earlier releases still open.
- That a vine that's never cut grows as it did before the shears, and that one cut back hard regrows.
- That a vine whose cuts aren't taken back grows as it did before `u`.
- That saving one vine never destroys another.
