# Notes

## Open questions
- The brief doesn't say how the owner draws their room. README.md gives the legend that I chose, and
  there's a built-in room for someone who hasn't drawn one.
- It doesn't say what happens after months. Here old leaves fall, bare stems die back and new shoots
  take their place, so the vine keeps changing and never dies. But if it's planted in a pocket of just
  a few cells, it can fill that and stop changing. Such a drawing isn't refused. Should it be?
- It doesn't say that the vine has to get to the window. In a very large, bare room it often doesn't,
  since it has nothing to climb. Should it be able to hold on to the back wall?
- It doesn't say whose "real day" it is. The sun is up from 6:00 to 20:00 all year, by the UTC offset
  at planting. It doesn't follow summer time or travel, since the vine would then depend on when the
  program happened to be open.
- It doesn't say what a wrong clock should do. If the program is open while the clock is years ahead,
  the vine lives those years, and then stands still until the real date gets there. It could ask
  before making up a very long absence, or go on from where it is when the clock goes back, but then
  it would depend on when the program happened to be open.
- A missing `vine.pot` is taken to mean "start again", as README.md says, though a disk repair could
  also remove it. So the spare isn't used then, but it's kept as `earlier-….pot`. The owner isn't
  told, and just sees a new vine. Should the program ask first?

## Rules that must always hold
1. My vine grows the same whether I leave the program open or it catches up later.
2. New growth never costs more energy than the leaves have stored.
3. A stem never passes through a shelf.
4. Every living leaf stays connected to the root.
5. A replay shows what really happened, and watching it changes nothing.
6. I never lose my vine, or what I did to it, to a crash, a damaged file or a second copy of the
   program.

## Other rules
- The vine lives in ticks of five minutes. A tip grows a column's length in 75 minutes at best, by
  night too if energy is stored.
- Each day is sunny, hazy or overcast. The weather is made up, and each vine has its own.
- Tips in bright, uncrowded places are fed first. A tip stops if it goes unfed for two days, enters a
  thicket, trails for long with nothing to hold, or gets too far from the root.
- Only a stem's loose end sags. A span that's held at both ends keeps its shape.
- A leaf lasts from 8 days in the dark to three weeks in full sun, and yellows on its last day. The
  last two never fall. A stem with no leaf or tip at its end dies back.
- The larger the vine, the less it can gather, so it levels off after a month. In the built-in room
  that's at about 590 pieces of stem, and it wanders between about 400 and 750.
- Pinching a bud that hasn't grown yet removes it, and wakes no others.
- A stake that's put down drops onto what's below. It can't be put down through anything solid.
- A vine that's less than a week old has a shorter replay, at the same speed.
- A long absence is made up on the screen, a week at a time. Pinching, putting a stake down and
  replaying do nothing until that's over.
- A notice stays for five seconds, or until a key replaces it. It waits its turn while the program
  is catching up or can't save.
- If the clock goes back, the vine waits for it. What the owner does meanwhile still takes effect.
- A vine stays in the room where it was planted, even if the drawing's file changes. `--room` with a
  different drawing is refused.
- Every save writes the spare and then the file. Both are in one folder, so they don't outlast the
  disk. If neither can be read, the program refuses to start, and leaves both alone.
- Before a save replaces either file, it keeps another vine that's there as `earlier-….pot`, and
  anything else as `damaged-….pot`. So a vine that's put back while the program is open is just set
  aside again. Another save of the same vine isn't kept, and a file that the disk can't read is kept
  as an empty one.
- What the owner does is saved at once. If the disk won't take it, the program says so and keeps
  trying. If it still won't when they quit, the program fails, and the last good save stands.
- A vine can be open in one terminal at a time.
- The file holds the vine of a week ago and the events since, so a release that changes how it grows
  also regrows its last week.
