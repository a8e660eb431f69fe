# Reviews

## 2027-01-09, at c400b56 (after `u` was added)

### Bugs, worst first
1. **If the vine's folder is replaced while the vine is open, a second copy gets in, and what's done
   there is lost without a word.** Restoring a backup could replace it so.
   - Input: run `tmp/main --home h` and leave it open. Run `mv h h.old; cp -a h.old h`. In a second
     terminal run `tmp/main --home h`, cut with `c`, `b`, Enter and `y`, and quit. Quit the first
     copy, and open the vine again.
   - Right answer: the second copy is turned away, or its cut is kept, or at least the owner is told.
     Rule 6 in NOTES.md says that what I did is never lost to a second copy, and NOTES.md also says that
     a vine can be open in one terminal at a time.
   - What it did: both copies ran, and both exited with 0. The cut (30 pieces, from 17 leaves to 7) was
     gone, and `u` said that there was no cut. No file in either folder had it.
2. **A notice that repeats the one on the screen doesn't get its five seconds.** This one is slight.
   - Input: on an uncut vine, press `u`, wait 4.6 seconds and press `u` again.
   - Right answer: "There's no cut to take back." stays for five seconds from the second press, as
     NOTES.md says of a notice.
   - What it did: it went after 0.4 seconds, so a slightly later press would seem to do nothing.

### For the owner to decide
- **Cutting, waiting and pressing `u` leaves more energy than never cutting.** Rule 2 says that cutting
  never gains any, even if it's taken back. `u` returns just what was taken, as the ticket asks, but a
  smaller vine gathers faster meanwhile. Take seed 1 in the built-in room, planted at midnight, at
  60 days and 11 hours. Cut piece 162, and take it back 11 ticks later. It has 19,159 stored, and the
  uncut vine has 17,540, with as many pieces and leaves. After eight such rounds, four vines had two to
  three times the store. Should rule 2 speak only of the moment of the cut and of `u`?
- **`u` can be refused within the hour,** when the stump has sagged (the open question in NOTES.md).
  That happened to 10 of 35,819 cuts at 55 minutes, with a stake's move tried after half of them. One
  was of 221 pieces. The notice after the cut promises `u` all the same. Is that rare enough?
- **The hour can be 55 minutes.** A cut at 9:04:50 was "too late" at 10:00:06. NOTES.md allows that, but
  README.md's table of keys says "within an hour of making it". Should it last one more tick?
- **Putting back an older save of the same vine destroys the newer one,** which was still in the spare.
  A cut was lost so, with no notice and no `earlier-….pot`. Should that be kept too?
- **If the folder is deleted while the vine is open, it isn't made again.** The program says that it can't
  save, and on quitting the vine is gone, though it was whole on the screen. Should it be saved anew?
- **`--preview DAYS` leaves out a new vine's three days' start.** `--preview 0` has 2 leaves, and a new
  vine has about 18. README.md says "how a new vine might look in 14 days". Which is meant?
- The other known limits are as described. A vine that's a year ahead of the clock says that it's
  waiting. In a two-cell room, 5 of 30 vines stood still for a month. In a bare 200 by 50 room, 5 of 10
  hadn't reached the window in 120 days.

### Tried, with no bug found
- About 90,000 random keys in four rooms, with the clock jumping both ways. There was no panic, stems
  stayed joined and clear, and each cut took as many pieces as were marked.
- In the built program: `u` twice, at the question, in a replay, with a stake in hand and while saves
  fail. A 40 by 12 terminal. Rooms of up to 1000 by 300, where keys work during a replay and a ten-year
  catching up, within about a second.
- Files that are cut short, missing, linked or folders. A linked home, odd `HOME` and `TZ` settings, no
  terminal, and a preview piped back in as a room.

### What's called proved
In a scratch copy, four slips together left all 139 claims proved: a pinch takes the wrong tip, a stake
doesn't drop, `u` bends the rest of the vine after a stake has moved, and the shears start at the large
cut's question. None is in the program. README.md now says that those parts are only tested.

## 2027-01-09, a second look, at a58e348

The code is as it was for the review above, so its two bugs and its questions still stand.

### Bug
1. **A long stem that has lost its stakes can fall straight through a shelf.** It's rare, and I saw it
   only in large rooms with many stakes.
   - Input: a room of 160 by 50, counting from 0. It has glass in columns 135 to 154 of rows 1 to 5, a
     floor of `=` in row 49, and `@` in column 18 of row 48. Thirteen stakes fill rows 7 to 48 of columns
     20, 30 and so on to 140. A shelf, `=====`, is in columns 145 to 149 of row 19. Take
     `Plant.new(room, 187, 132)` at tick 10,212, which is 35 days on. Carry each stake to column 0, put it
     down, and wait 35 minutes.
   - Right answer: the stem lands on the shelf, or stops above it. SPEC.md says that stems never pass
     through shelves, and so does rule 3 in NOTES.md.
   - What it did: in the built program, a stem ran above the whole shelf at tick 10,218, and under the
     whole shelf at 10,219, where it had never been. These are rows 18 to 20:

     ```
     tick 10,218            tick 10,219
     ♥♠⣇⠤⠤♠⠤⠒⠁  ⠓⠤⢄⠴⠁♥      ⠹♥♠⡄    ♠⣇       ⡇•
      ⠘⠖⠁═════    ♥         ⢠♠⡆⡇═════⡣⠱⢄♠   ⡸
                            ♥♠⠧⠒⠒⠒⠒⠊⠁♥⠈⠑⠢⠤⠴⠁♥
     ```
   - How often: I placed that shelf for seed 187. Of seeds 0 to 999 in the same room, 200 and 854 go
     through it too. In a 200 by 55 room, stems went through shelves nine columns wide. I didn't see it
     in the built-in room, or in rooms with five stakes or fewer.
   - The claims permit it. They say that no stem is in a shelf after a tick, and nothing about the way
     that it got there.

### For the owner to decide
- **Yellow leaves turn green again.** NOTES.md says that a leaf "yellows on its last day". In 40 vines
  in the built-in room, over 90 days, 2,810 of 32,380 leaves went at least three quarters yellow, and then
  wholly green. One lived nearly five days more (seed 3, planted at tick 132, node 341 at tick 6,984).
  And 1,090 had yellowed for six hours or less when they fell. Should yellow mean that it will fall?
- **The same drawing with other line endings counts as another room.** With a CR LF copy of
  rooms/study.txt, `--room` refuses a vine that's in the built-in room, and suggests planting a second
  one. It opens without `--room`. Should only what's drawn be compared?

### Tried, with no bug found
- The figures in README.md and NOTES.md, on 3,000 vines in the built-in room. They got to the window in
  5 to 15 days, half of them within 7, and had 400 to 792 nodes from day 35 to 90. Cut back as far as they
  could be at 90 days, in one cut or several, all had at least 65 leaves two weeks later, and none died.
- Both stakes moved away from 600 young vines in the built-in room. No long stem stayed stuck in the air.
- In the built program: Ctrl-Z in a replay and at the question, a second copy while the first is
  suspended, closing the terminal after a cut and then `u`, Esc and `u` in one read, a pasted Enter and
  `y`, and resizing down to 1 by 1 at the question. Left idle, it used about 4 MB and 0.1% of a core.
- A `vine.pot` that's a link to another home's or to nothing (both refused), a home whose name isn't UTF-8,
  an empty or relative `XDG_STATE_HOME`, and drawings with tabs, a lone CR, a byte order mark or an emoji.
