# Notes

## Rules that must always hold
1. The answer is a trip that the riders could make: they take turns, swing quarter circles, stay on
   the map and never bring the sofa back to an earlier position. It hits everything fallen and
   spares everything standing, and no other route does all that.
2. I never have to guess, and the grade tells me how far ahead I have to look. The look-ahead is
   exactly the grade's, whether or not I know of the cake's near miss, on a plain sheet and for
   what's left after a head start. The sheet names every way of ruling out a turn that the grade
   counts on.
3. I can read all that I need. On any of the three pages, with a head start or without, and whether
   or not my viewer blends the inks:
   - Nothing that I need is washed out, covered up or off the page, and I can read every word.
   - The sheet and the answer show both riders and every clue. I can tell which square a thing is
     in, and whether it has fallen, however many tracks cross it.
   - Every track, arrow, number, burst and word is in its own ink. Only the color where inks
     overlap may differ.
4. My puzzle has an answer page, which belongs to it. Each rider's track is in one ink, and the
   report lists every casualty once, in the order that they fell.
5. The help that I get is true. Every swing of a head start is the answer's. I can check a hint from
   the sheet and my right swings alone, and it never looks further ahead than my grade.
6. I get no more of the route than I asked for. The sheet doesn't give the answer away, and with a
   head start it shows no more of the route than it says. A nudge or a hint page gives no swing of
   the route, and `--hint swing` gives just one.
7. A run that's cut short never leaves a new sheet without its answer, or without the hint page that
   I asked for.
8. The pages are saved in the folder that I named, even through a link, but for the two odd kinds
   that README.md gives. Each printed name opens its page. The program may touch nothing but that
   folder, and its pages in the working one.

## Other rules
These are the ones that neither SPEC.md nor README.md gives.

### The puzzle
- An earlier position is the same three squares, whichever way round. The riders may revisit a
  crossing, and the sofa may sweep a square again.
- No kind of thing appears twice on a map.
- The melon stall and the policeman always fall. No standing thing was just missed more often than
  the wedding cake. Which way a thing falls is left to chance.
- Some clues may be redundant. Once a head start is drawn, the standing things alone may settle the
  route.

### The pages
- Empty squares have only road markings.
- On the answer page, tracks may hide much of a fallen thing's drawing. A head start's bare margins
  pass behind the drawings, so only its ink lies on one.
- A casualty is reported against the rider who was swinging. Within a swing, casualties are in the
  order that the sofa comes round to the middles of their squares.
- The hint page's picture has no letters or numbers on its edges, and isn't part of the case's map.
- The hint page's nudges are for someone who has drawn just the swings before them. If I'm further on
  at the other end, the same look is enough, but the things to watch may differ from `--hint nudge`'s.

### The command
- A random case number is below a million.
- A run that's cut short may leave the answer page or the hint page without the sheet. It prints no
  name until all are saved, and the warning about a short head start comes before the names.
- A page isn't saved through a link that has the page's own name.
- Every entry of `--start` and `--end` has to be a quarter circle on from the entry before, even after
  a wrong one. If one isn't, no swing is called wrong. The refusal names the first such entry as it
  was typed, START's before END's.
- An empty `--start` or `--end` lists no swings. Spaces around an entry are ignored, and an empty entry
  is refused.
