# Notes

## Open questions about the spec
- Does `--out` have to follow two odd kinds of link? One leads to a folder that the link itself is in,
  such as `ln -s .. up`, unless that's the working folder. The other is in the working folder and is
  named like a page, `sofa-*.svg`. Stet won't trust a link in a place that the program may edit, so both
  are denied, with its advice and exit code 1. Allowing them all would let the program touch more than
  rule 14 does. The folder's real name works.

## Rules that must always hold
1. The answer is a trip that the riders could make: they take turns, swing quarter circles, stay on
   the map and never bring the sofa back to an earlier position. It hits everything fallen and
   spares everything standing.
2. No other route does that.
3. I never have to guess, and the grade tells me how far ahead I have to look, even if I know about
   the cake. The look-ahead is exactly the grade's, both with its near miss and without. That goes
   for what's left after a head start too. The sheet names every way of ruling out a turn that the
   grade counts on.
4. I can always tell which square a thing is in, and whether it has fallen, however many tracks cross it.
5. My puzzle has an answer page, which belongs to it. Each rider's track is in one ink, and the
   report lists every casualty once, in the order that they fell.
6. The puzzle page doesn't give the answer away.
7. The sheet and the answer show both riders and every clue, whether or not my viewer blends the
   inks. On those and on the hint page, every track, arrow, number, burst and word is in its own ink.
   Only the color where inks overlap may differ.
8. Nothing that I need is washed out, covered up or off the page, on any of the three pages.
9. A hint is true, I can check it from the sheet and my right swings alone, and it never looks
   further ahead than my grade.
10. I get no more than I asked for. A nudge or a hint page gives no swing of the route, and
    `--hint swing` gives just one.
11. A run that's cut short never leaves a new sheet without its answer, or without the hint page that
    I asked for.
12. Every swing of a head start is the answer's, and the sheet shows no more of the route than it says.
13. With a head start drawn, I can still read every clue, both riders and every word.
14. The pages are saved in the folder that I named, even through a link, and each printed name opens
    its page. The program may touch nothing but that folder, and its pages in the working one.

## Other rules
- The riders stop on street crossings, two squares apart. A swing flattens the eight squares that
  the sofa passes over any part of: a block and the ring around it, except for the far crossing.
- The sheet shows where the trip began and ended, and who swung first and last. It doesn't give the
  number of swings, and the route is unique without it.
- A look is just what README.md's "What counts as a look" says.
- An earlier position is the same three squares, whichever way round. The riders may revisit a
  crossing, and the sofa may sweep a square again.
- Pinkerton, in pink, always swings first. Bluett is in blue.
- The sofa starts on a street at the edge of the map, and doesn't finish touching where it started.
- A square holds at most one thing, and there's none under the sofa's start or finish. No kind of
  thing appears twice on a map.
- A fallen thing lies on a pink burst, and a standing one is upright on a line. Empty squares have
  only road markings.
- The melon stall and the policeman always fall. The wedding cake always stands on a crossing that a
  swing just missed, and no standing thing was just missed more often. Which square every other
  thing gets, and which way it falls, is left to chance.
- Tracks run unbroken over fallen things. With their arrows, numbers, dots and bare margins they take at
  most half of a burst, and they leave every word on the map clear. On the answer page they may hide
  much of a drawing. A head start's margins pass behind the drawings, so only its ink lies on one.
- In a browser the pages are grainy, overprinted and slightly misaligned. Their lines and words print
  sharp.
- The things are written into the sheet's SVG in reading order.
- The standing things alone never settle the route, though they may once a head start is drawn. Some
  clues may be redundant.
- A map has at most 24 things, of which at most 14 have fallen.
- A casualty is reported at the first swing that hits it, against the rider who was swinging. Within
  a swing, casualties are in the order that the sofa comes round to the middles of their squares.
- A run that's cut short may leave the answer page or the hint page without the sheet. It prints no
  name until all are saved.
- A page isn't saved through a link that has the page's own name.
- If `--out` has `NAME/..`, then a link, and then a new folder, Stet may print a line about its limits
  on standard error. The pages are still saved.
- A case number is from 0 to 999,999,999,999, and a random one is below a million.
- Every entry of `--start` and `--end` has to be a quarter circle on from the entry before, even after
  a wrong one. If one isn't, the run is refused, and no swing is called wrong. The refusal names the
  first such entry as it was typed, START's before END's.
- An empty `--start` or `--end` lists no swings. Spaces around an entry are ignored, and an empty entry
  is refused.
- The hint page's picture has no letters or numbers on its edges, and isn't part of the case's map.
- The hint page's nudges are for someone who has drawn just the swings before them. If I'm further on
  at the other end, the same look is enough, but the things to watch may differ from `--hint nudge`'s.
- A run without `--hint-page` leaves an earlier hint page where it is.
- `--head-start N` draws the most opening swings, up to N, that leave the rest of the puzzle at its
  grade's look-ahead. So it draws fewer if N would do the last of the hardest steps for me. It always
  draws the first, which has no other way to go. The warning about fewer comes once the pages are saved,
  and before their names.
- A head-start sheet is the plain sheet with the swings and one sentence added. It's saved in place of
  the plain one, which is left alone, and the other pages are the same with it and without.
