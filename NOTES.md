# Notes

## Rules that must always hold
1. My vine, pruned or not, grows the same whether I leave the program open or it catches up later.
2. New growth never costs more energy than the leaves have stored. A cut adds no energy, and `u` gives
   back just what the cut took. The smaller vine may gather more in between, and keeps it.
3. No stem passes through anything solid, either where it lies or on its way there.
4. Every living leaf stays connected to the root, after a cut or its taking back too.
5. A replay shows what really happened, and watching it changes nothing.
6. I never lose my vine, or the only record of something that I did to it, to a crash, a damaged file,
   a second copy of the program or a save, whatever has happened to its folder.
7. A cut takes exactly what I was shown, and nothing else.

## Other rules
These are the rules that neither SPEC.md nor README.md gives.

### The room and the clock
- A drawing isn't refused for being cramped, though a vine in a pocket of a few cells can fill it and
  stop changing.
- A vine stays in the room where it was planted, even if the drawing's file changes. `--room` is refused
  if its drawing's text differs at all, even in its line endings.
- The sun is up from 6:00 to 20:00 all year, by the UTC offset at planting. It doesn't follow summer
  time or travel, since the vine would then depend on when the program happened to be open.
- Each day is sunny, hazy or overcast. The weather is made up, and each vine has its own.
- A long absence is made up on the screen, a week at a time, and without asking, however long it
  is. Pinching, cutting, `u`, putting a stake down and replaying do nothing until that's over.
- While the vine waits for a clock that has gone back, what the owner does still takes effect.
- A vine that's less than a week old has a shorter replay, at the same speed.

### Growing
- The vine never dies. Old leaves fall, a stem with no leaf or tip at its end dies back, and new shoots
  take their place.
- A tip grows a column's length in 75 minutes at best, by night too if energy is stored.
- Tips in bright, uncrowded places are fed first. A tip stops if it goes unfed for two days, enters a
  thicket, trails for long with nothing to hold, or gets too far from the root.
- Pinching a bud that hasn't grown yet removes it, and wakes no others.
- Only a stem's loose end sags. A span that's held at both ends keeps its shape.
- A stem that moves is taken to go straight to its new place. If any of it would meet something solid
  in a tick's sagging, even at a corner, that loose end stays where it is. A very long stem falls by
  rows at a time, so it can stop that far above a shelf.
- A leaf lasts from 8 days in the dark to three weeks in full sun. It yellows when it has less than a
  day left in its present light. It may green again if it gets more, or fall sooner if it gets less.
- The larger the vine, the less it can gather, so it levels off after a month. In the built-in room
  that's at about 590 pieces of stem, and it wanders between about 400 and 750.
- A built-in room's vine that's cut back as far as it can be at 90 days has at least 50 leaves two
  weeks later.

### Messages
- A notice stays for five seconds from the key that caused it, even if the same words were showing, or
  until a key replaces it.
- News that a file was kept follows any notice on the status line, and then has five seconds alone. No
  key dismisses it, and it waits during a replay, or while a tip, a stake or a piece is chosen. If it
  hasn't had its time by quitting, it's printed.
- Both wait their turn while the program is catching up or can't save. The shears' counts or question
  are shown even while it can't save, after the words that say so.

### Saving
- What the owner does is saved at once. If the disk won't take it, or the folder can't be made, the
  program says so and keeps trying. If it still can't save when they quit, the program fails, and the
  last good save stands.
- Every save writes the spare and then `vine.pot`. Both are in one folder, so they don't outlast the
  disk.
- A save first keeps whatever is in either file, unless this copy of the program opened or wrote it. A
  vine is kept as `earlier-….pot`, even if nothing was done in it, as after a crash between the two
  writes, or if it was put back while the program is open. Anything else is kept as `damaged-….pot`,
  which is empty if the disk couldn't read it. Only a save of the same vine is announced, and nothing
  that's kept replaces a different file.
- If `vine.pot` is missing, a new vine is planted without a question or a notice.
- A vine can be open in one terminal at a time, unless its folder has been deleted or replaced since the
  last save. For as long as a second copy is then open, each of the first copy's saves is a new
  `earlier-….pot`, and is announced. Afterward it saves as usual.
- The file holds the vine of a week ago and the events since, so a release that changes how it grows
  also regrows its last week. So does a vine from an earlier release whose stem crossed something solid
  in that week, from then on. A pinch or a cut since then may fall on another tip or piece.

### The shears
- They're taken up at the tip that `p` would offer first, or at the root if there's none, but not
  during a replay. They pass over shelves, and a move that would leave the room stops at its edge.
- They choose among the pieces that are drawn in their cell, or whose leaves are, from the smallest
  cut to the largest. A piece counts even if a leaf or a stake is in front of it. The root is no
  piece, and can't be cut.
- `b` goes to the next piece that starts at a fork, or else to the piece that starts at the root. A
  fork is where two stems go on from one point, and a bud isn't a stem yet.
- They stay on their piece while the vine grows, sags and dies back. If that piece dies back, they're
  put away with a notice.
- The status line says beforehand if a cut would leave too few leaves.
- A cut's size is counted in pieces. At a large cut's question, any key but `y` just withdraws it, even
  `u`, except that `q` and Ctrl-C still quit. Any change in the marks withdraws it too, though a
  tendril's circling doesn't.
- If Enter or `y` has to catch up first, and that changes which pieces, leaves or tips would fall, or
  whether the cut is allowed, nothing is cut and the new marks are shown. The same goes for an Enter
  within a fifth of a second of such a change, since it was meant for the old marks.
- A cut's two buds are ordinary ones. They wake at the stump's end, and three pieces behind that, or at
  the root if that's nearer. None wakes where there's already a tip.
- After a cut or `u`, a notice counts what fell or came back, and a cut's mentions `u`. The shears stay
  in their cell with nothing chosen. With no piece, they choose one only when they're moved or `c` is
  pressed, even if a stem grows into their cell.

### Taking a cut back
- `u` works while watching or holding the shears, and doesn't ask. Anywhere else it does nothing. The
  help line has it while there's a cut to take back.
- The branch comes back with its leaves, tips and tendrils, as old as if they had stayed on. It doesn't
  make up the growth that it missed, and a leaf whose time ran out falls on the next hour.
- The buds that the cut woke go, even one that a later pinch would have woken too.
- If a stake has moved meanwhile, the branch lets go of where it was, and takes hold if it touches it.
- If the stump's last piece has died back, it comes back too, with no leaf, and is counted.
- If the stump has sagged out of reach, the branch's first pieces are drawn after it, each no farther
  than it takes to join them. If that would put one into something solid, or draw it through, `u` is
  refused.
- If `u` is refused, a notice says why, and the shears keep their piece. It says "too late" while the cut
  is in the week's replay, and after that, that there's no cut to take back.
- A replay shows the branch gone from the cut until it was taken back.
