# Reviews

## 2027-01-09, at c400b56 (after `u` was added)

### Bugs, worst first
1. **If the vine's folder is replaced while the vine is open, a second copy gets in, and what's done
   there is lost without a word.** Restoring a backup could replace it so.
   - Input: run `tmp/main --home h` and leave it open. Run `mv h h.old; cp -a h.old h`. In a second
     terminal run `tmp/main --home h`, cut with `c`, `b`, Enter and `y`, and quit. Quit the first
     copy, and open the vine again.
   - Right answer: the second copy is turned away, or its cut is kept, or at least the owner is told.
     Rule 6 in NOTES.md says that what I did is never lost to a second copy, and NOTES.md also says that
     a vine can be open in one terminal at a time.
   - What it did: both copies ran, and both exited with 0. The cut (30 pieces, from 17 leaves to 7) was
     gone, and `u` said that there was no cut. No file in either folder had it.
2. **A notice that repeats the one on the screen doesn't get its five seconds.** This one is slight.
   - Input: on an uncut vine, press `u`, wait 4.6 seconds and press `u` again.
   - Right answer: "There's no cut to take back." stays for five seconds from the second press, as
     NOTES.md says of a notice.
   - What it did: it went after 0.4 seconds, so a slightly later press would seem to do nothing.

### For the owner to decide
- **Cutting, waiting and pressing `u` leaves more energy than never cutting.** Rule 2 says that cutting
  never gains any, even if it's taken back. `u` returns just what was taken, as the ticket asks, but a
  smaller vine gathers faster meanwhile. Take seed 1 in the built-in room, planted at midnight, at
  60 days and 11 hours. Cut piece 162, and take it back 11 ticks later. It has 19,159 stored, and the
  uncut vine has 17,540, with as many pieces and leaves. After eight such rounds, four vines had two to
  three times the store. Should rule 2 speak only of the moment of the cut and of `u`?
- **`u` can be refused within the hour,** when the stump has sagged (the open question in NOTES.md).
  That happened to 10 of 35,819 cuts at 55 minutes, with a stake's move tried after half of them. One
  was of 221 pieces. The notice after the cut promises `u` all the same. Is that rare enough?
- **The hour can be 55 minutes.** A cut at 9:04:50 was "too late" at 10:00:06. NOTES.md allows that, but
  README.md's table of keys says "within an hour of making it". Should it last one more tick?
- **Putting back an older save of the same vine destroys the newer one,** which was still in the spare.
  A cut was lost so, with no notice and no `earlier-….pot`. Should that be kept too?
- **If the folder is deleted while the vine is open, it isn't made again.** The program says that it can't
  save, and on quitting the vine is gone, though it was whole on the screen. Should it be saved anew?
- **`--preview DAYS` leaves out a new vine's three days' start.** `--preview 0` has 2 leaves, and a new
  vine has about 18. README.md says "how a new vine might look in 14 days". Which is meant?
- The other known limits are as described. A vine that's a year ahead of the clock says that it's
  waiting. In a two-cell room, 5 of 30 vines stood still for a month. In a bare 200 by 50 room, 5 of 10
  hadn't reached the window in 120 days.

### Tried, with no bug found
- About 90,000 random keys in four rooms, with the clock jumping both ways. There was no panic, stems
  stayed joined and clear, and each cut took as many pieces as were marked.
- In the built program: `u` twice, at the question, in a replay, with a stake in hand and while saves
  fail. A 40 by 12 terminal. Rooms of up to 1000 by 300, where keys work during a replay and a ten-year
  catching up, within about a second.
- Files that are cut short, missing, linked or folders. A linked home, odd `HOME` and `TZ` settings, no
  terminal, and a preview piped back in as a room.

### What's called proved
In a scratch copy, four slips together left all 139 claims proved: a pinch takes the wrong tip, a stake
doesn't drop, `u` bends the rest of the vine after a stake has moved, and the shears start at the large
cut's question. None is in the program. README.md now says that those parts are only tested.
