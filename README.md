# A Vine on the Shelf

A slow houseplant for the terminal. Its tips sweep in circles, wind up stakes, creep around shelves
and sag when they reach too far. It grows toward the window as your day passes, whether or not the
program is open. A new vine comes three days old, and gets to the window in about a week.

```
       ♠                                              ⢀⡀
    ♠⢀⣀⠤⠤⢄⣀⣀                                       ♠⢀⢎♥⢺⣄•─⡀♠────┬──────────┐⢄•
     ⠊▉♥▉▉♥⡇♠♠ ♠                                    ⠘⠁♠♥⠈⠑⠉⠘⡄    │         •⠤⠊
     ▉▉▉▉▉▉♠⣀⠖⠢♠⣀⠴⠱⡀♠                                 │    ♠⢸ ☼  │         ⢇♠
   ════════════════⢸                                  │    ♠⢸    │          ⠈⢣
                 ♠⢀⠎♠            ▉ ▉                  │ ⢀⡀  ⢸⣀⣀  │ ⣀⡀     ♠⡰⠊⠁♥
                 ⡔♠             ▉▉▉▉▉               ♠♠♠⡠⠃♥⢣─♠⠎♥⠙⡄♠⡜─♥⢆───⡠⢄⠑⢦♥
                 ⢇♠  ♠⢀⣀♠⣀══════════════════ ♠⠤⠒♥♠⡖⠪⠕⠋⠋♥   ⠉⠁   ⠈⠁    ⠑♠⢄♥ ⠋⠁
                ♠⠸⡀♠ ⡜⠓⠒⠒♥⠭⠏♥♥♥⠉♥♥⠛⠛♥⠉♥♥⠛♥⠉♥♥⠢⠤⠤⠊⠁♥   │          │          │
   ▉▉            ⢠⠃⢀⠜                        ♥ ♥      │          │          │
  ▉▉▉▉          ♠♠⠔♠                                  │          │          │
 ══════════      ⠫♠⢤♠                                 └──────────┴──────────┘
                 ⢀⡠⣿                                ═══════════════════════════
                ⢀⢵♠♥     ═════════════
               ♠♠⣧⠄
               ⢠⠋ ┃                           ┃
               ⠸♠ ┃                           ┃
            ▜███████▛                         ┃
             ▜█████▛                          ┃               ▉▉
      ══════════════════════                  ┃              ▉▉▉▉▉
        ══              ══                    ┃           ══════════════
════════════════════════════════════════════════════════════════════════════════
```

## Running it
Build it with `stet build`, and then:

    tmp/main                  # plants a vine the first time, and shows it
    tmp/main --preview 14     # prints how a new vine might look in 14 days, and saves nothing

It's best in a terminal of at least 80 by 24, with a font that has braille.

| Key | What it does |
|-|-|
| `p` | Choose a tip with the arrows, and Enter pinches it. Two buds wake behind it. |
| `s` | Pick up a stake (again for the next), carry it with the arrows, and Enter puts it down. |
| `r` | Replay the last week in a minute. Space pauses. |
| Arrows or `hjkl` | Look around, if the room is larger than the screen. |
| Esc | Cancel, or leave the replay. |
| `q` | Quit. |

The vine is kept in `~/.local/state/vine`, or under `$XDG_STATE_HOME` if that's set. `--home FOLDER`
keeps another one somewhere else. If `vine.pot` there is ever damaged, the program carries on from
`vine.spare`, and keeps the damaged file as `damaged-….pot`. To start again, delete `vine.pot`. The
last vine is then kept as `earlier-….pot`, and you can have it back by renaming that to `vine.pot`.

## Drawing your own room
    cp rooms/study.txt mine.txt              # and edit it
    tmp/main --room mine.txt --preview 14
    tmp/main --room mine.txt --home mine

| Character | What it is |
|-|-|
| `@` | Where the vine is planted. There has to be one, with a way from it to the window. |
| `:` | Window glass. |
| `\|` `-` `+` beside glass | The window's frame, which the vine can wind along. |
| `!` | A stake. Stack them to make it taller. |
| `=` and `#` | Shelves and books, which are solid. |
| Anything else but a space | Solid too, and drawn as it is. It has to be one column wide. |

## What's proved
- No point of a stem is in a shelf, in anything else that's solid, or outside the room. A stem's
  growth or sag is checked before it's made, and doesn't happen if it would break this rule or the next.
  Reading from the drawing what's solid is only tested.
- Unbroken stem leads from every leaf to the root.
- Each new piece of stem and each new leaf is paid for from the store, which never goes below zero.
  After planting, only the leaves' harvest adds to it. That they harvest once in each five-minute tick
  is only tested.
- Catching up to a time gives the same vine as stopping at any times along the way, and a replay ends
  at the vine as it was when the replay began. Reading the clock, and saving and loading the vine in
  between, are only tested.

These say nothing about a run that panics. That growth doesn't panic is only tested, in generated
rooms and over five years in the built-in one.

Also only tested: light and shade, circling, winding, sagging, which shoots are fed, the picture, the
keys, and that the vine survives a power cut, a full disk and a second copy of the program. A damaged
file is caught by a checksum when it's read.
