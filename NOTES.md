# Notes

## Open questions
- The brief doesn't say how the owner draws their room. README.md gives the legend that I chose, and
  there's a built-in room for someone who hasn't drawn one.
- It doesn't say what happens after months. Here old leaves fall, bare stems die back and new shoots
  take their place, so the vine keeps changing and never dies.

## Rules that must always hold
1. My vine grows the same whether I leave the program open or it catches up later.
2. New growth never costs more energy than the leaves have stored.
3. A stem never passes through a shelf.
4. Every living leaf stays connected to the root.
5. A replay shows what really happened, and watching it changes nothing.
6. I never lose my vine, or what I did to it, to a crash, a damaged file or a second copy of the
   program.
