# Notes

## Open questions
- Should `u` be refused if the branch could lie clear of a shelf, but only by being drawn through it?
  For now it is, by rule 3. It takes a stump that has sunk past a shelf within the hour, which didn't
  happen in 86,000 cuts in the built-in room.

## Rules that must always hold
1. My vine, pruned or not, grows the same whether I leave the program open or it catches up later.
2. New growth never costs more energy than the leaves have stored. A cut adds no energy, and `u` gives
   back just what the cut took. The smaller vine may gather more in between, and keeps it.
3. No stem passes through anything solid, either where it lies or on its way there.
4. Every living leaf stays connected to the root, after a cut or its taking back too.
5. A replay shows what really happened, and watching it changes nothing.
6. I never lose my vine, or what I did to it, to a crash, a damaged file or a second copy of the
   program.
7. A cut takes exactly what I was shown, and nothing else.
8. No save destroys the only record of something that I did to my vine, whatever has happened to its
   folder.

## Other rules
- A room is drawn with the legend in README.md, and there's a built-in one. A drawing isn't refused
  for being cramped, though a vine in a pocket of a few cells can fill it and stop changing.
- The vine never dies. Old leaves fall, bare stems die back and new shoots take their place.
- The vine can't hold on to the back wall, and it doesn't have to get to the window.
- The sun is up from 6:00 to 20:00 all year, by the UTC offset at planting. It doesn't follow summer
  time or travel, since the vine would then depend on when the program happened to be open.
- The vine lives in ticks of five minutes. A tip grows a column's length in 75 minutes at best, by
  night too if energy is stored.
- Each day is sunny, hazy or overcast. The weather is made up, and each vine has its own.
- Tips in bright, uncrowded places are fed first. A tip stops if it goes unfed for two days, enters a
  thicket, trails for long with nothing to hold, or gets too far from the root.
- Only a stem's loose end sags. A span that's held at both ends keeps its shape.
- A stem that moves is taken to go straight to its new place. If any of it would meet something solid
  in a tick's sagging, even at a corner, that loose end stays where it is. A very long stem falls by
  rows at a time, so it can stop that far above a shelf.
- A leaf lasts from 8 days in the dark to three weeks in full sun. It yellows when it has less than a
  day left in its present light. It may green again if it gets more, or fall sooner if it gets less.
- The last two leaves never fall. A stem with no leaf or tip at its end dies back.
- The larger the vine, the less it can gather, so it levels off after a month. In the built-in room
  that's at about 590 pieces of stem, and it wanders between about 400 and 750.
- Pinching a bud that hasn't grown yet removes it, and wakes no others.
- A stake that's put down drops onto what's below. It can't be put down through anything solid.
- A vine that's less than a week old has a shorter replay, at the same speed.
- A long absence is made up on the screen, a week at a time, and without asking, however long it
  is. Pinching, cutting, `u`, putting a stake down and replaying do nothing until that's over.
- A notice stays for five seconds from the key that caused it, even if the same words were showing, or
  until a key replaces it. It waits its turn while the program is catching up or can't save.
- If the clock goes back, the vine waits for it. What the owner does meanwhile still takes effect.
- A vine stays in the room where it was planted, even if the drawing's file changes. `--room` with a
  different drawing is refused. Two drawings are the same room only if their text is the same, line
  endings included.
- A missing `vine.pot` means "start again". A new vine is planted without a question or a notice,
  and the spare isn't used, but it's kept as `earlier-….pot`.
- Every save writes the spare and then the file. Both are in one folder, so they don't outlast the
  disk. If neither can be read, the program refuses to start, and leaves both alone.
- Before a save replaces either file, it keeps another vine that's there as `earlier-….pot`, and
  anything else as `damaged-….pot`. So a vine that's put back while the program is open is just set
  aside again. A file that the disk can't read is kept as an empty one, and nothing that's kept
  replaces a different file.
- A save of the same vine is kept as `earlier-….pot` too, unless this copy of the program opened or
  wrote it. That's so even if nothing was done in it, as after a crash between the two writes.
- Only that kind is announced, by a notice that names the file. It follows any other notice on the
  status line, and then has five seconds alone. No key dismisses it, and it waits during a replay, or
  while a tip, a stake or a piece is chosen. If it hasn't had its time by quitting, it's printed.
- What the owner does is saved at once. If the disk won't take it, the program says so and keeps
  trying. If it still won't when they quit, the program fails, and the last good save stands.
- A vine can be open in one terminal at a time. If its folder is deleted or replaced meanwhile, the next
  save makes it again if need be, and locks it. If it can't be made, that's a failed save.
- Until that save, a second copy can get in. For as long as that one is open, each of the first copy's
  saves is a new `earlier-….pot`, and is announced as above. Afterward it saves as usual.
- The file holds the vine of a week ago and the events since, so a release that changes how it grows
  also regrows its last week. So does a vine from an earlier release whose stem crossed something solid
  in that week, from then on. A pinch or a cut since then may fall on another tip or piece.

### The shears
- They're taken up at the tip that `p` would offer first, or at the root if there's none, but not
  during a replay. They pass over shelves, and a move that would leave the room stops at its edge.
- They choose among the pieces that are drawn in their cell, or whose leaves are, from the smallest
  cut to the largest. A piece counts even if a leaf or a stake is in front of it. The root is no
  piece, and can't be cut.
- `b` goes toward the root, to the next piece that starts at a fork, or else to the piece that starts
  at the root. A fork is where two stems go on from one point, and a bud isn't a stem yet.
- The chosen piece and all that grows from it are marked and counted, and a cut takes them with their
  leaves, tips and tendrils. Nothing else moves at that moment.
- After a cut, the store is multiplied by the leaves left, divided by the leaves before, and rounded
  down.
- A cut at a fork wakes no buds. Any other wakes two ordinary ones: at the stump's end, and three
  pieces behind that, or at the root if that's nearer. None wakes where there's already a tip.
- A cut that would leave fewer than two leaves is refused, and the status line says so beforehand.
- A cut of more than half of the pieces asks first, and only `y` goes ahead. Any other key just
  withdraws the question, except that `q` and Ctrl-C still quit. Any change in the marks withdraws it
  too, though a tendril's circling doesn't.
- After a cut, a notice says what fell and mentions `u`, and the shears stay in their cell. If they have
  no piece, they choose one only when they're moved or `c` is pressed, even if a stem grows into their
  cell.
- They stay on their piece while the vine grows, sags and dies back. If that piece dies back, they're
  put away with a notice.
- If Enter or `y` has to catch up first, and that changes which pieces, leaves or tips would fall, or
  whether the cut is allowed, nothing is cut and the new marks are shown. The same goes for an Enter
  within a fifth of a second of such a change, since it was meant for the old marks.
- While the vine can't be saved, the status line says so in front of the shears' counts or question.
- A built-in room's vine that's cut back as far as it can be at 90 days has at least 50 leaves two
  weeks later.

### Taking a cut back
- `u` takes back the last cut, once and without asking, until the vine is twelve ticks older, which is
  55 to 60 minutes. So a cut at 22:04 can be taken back until 23:00. Quitting in between makes no
  difference.
- The branch comes back where it was, with its leaves, tips and tendrils, as old as if they had stayed
  on. It doesn't make up the growth that it missed, and a leaf whose time ran out falls on the next
  hour. The store gets back what the cut took, and the rest of the vine stays as it is.
- The buds that the cut woke go, even one that a later pinch would have woken too.
- A cut that's taken back before the next tick, with nothing done in between, leaves no trace in how
  the vine grows.
- If a stake has moved meanwhile, the branch lets go of where it was, and takes hold if it touches it.
- A branch is joined on again to a stump that has sagged or died back, and `u` is refused if something
  solid is in the way.
- If the stump's last piece has died back, it comes back too, with no leaf, and is counted.
- If the stump has sagged out of reach, the branch's first pieces are drawn after it, each no farther
  than it takes to join them. If that would put one into something solid, or draw it through, `u` is
  refused.
- A notice counts what came back, and the shears stay in their cell with nothing chosen. If `u` is
  refused, a notice says why, and the shears keep their piece. It says "too late" while the cut is in
  the week's replay, and after that, that there's no cut to take back.
- `u` works while watching or holding the shears, and the help line has it while there's a cut to take
  back. At a large cut's question it only withdraws that, and anywhere else it does nothing.
- A replay shows the branch gone from the cut until it was taken back.
