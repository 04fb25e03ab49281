# Notes

## Open questions about the spec
- **How long is the sofa, and what counts as its sweep?** The spec doesn't say. Here the riders stop
  on street crossings, two squares apart, and a swing flattens every square that the sofa passes over
  any part of. That's a block and the ring of squares around it, except for the far crossing.
- **Is the solver told where the trip began and ended?** Here, yes, and who swung first and last.
  The number of swings isn't given, and the route is unique without it.
- **What counts as looking N swings ahead?** The spec doesn't say. Here it's following a swing, from
  either end, for up to N swings counting itself, until it's stuck, the other end is stuck, something
  fallen is cut off, or the ends meet too soon. README.md's "What counts as a look" has it exactly.
- **Within one swing, what falls first?** Here, whichever square's middle the sofa comes round to
  first, since that's where things are drawn. Going by when it first enters a square would swap two
  neighboring lines in about 1 report in 40, such as easy case 16's.
- **What is "an earlier position"?** The same three squares, whichever way round. The riders may
  revisit a crossing, and the sofa may sweep a square again.

## Rules that must always hold
1. The answer is a trip that the riders could make: they take turns, swing quarter circles, stay on
   the map and never bring the sofa back to an earlier position. It hits everything fallen and
   spares everything standing.
2. No other route does that.
3. I never have to guess, and the grade tells me how far ahead I have to look, even if I know about
   the cake. The look-ahead is exactly the grade's, both with its near miss and without.
4. I can always tell which square a thing is in, and whether it has fallen.
5. My puzzle has an answer page, which belongs to it. Each rider's track is in one ink, and the
   report lists every casualty once, in the order that they fell.
6. The puzzle page doesn't give the answer away.
7. Both pages show both riders and every clue, whether or not my viewer blends the inks. Every
   track, arrow, number, burst and word is in its own ink. Only the color where inks overlap may
   differ.
8. Nothing that I need is washed out, covered up or off the page.

## Other rules
- Pinkerton, in pink, always swings first. Bluett is in blue.
- The sofa starts on a street at the edge of the map, and doesn't finish touching where it started.
- A square holds at most one thing, and there's none under the sofa's start or finish. No kind of
  thing appears twice on a map.
- A fallen thing lies on a pink burst, and a standing one is upright on a line. Empty squares have
  only road markings.
- The melon stall and the policeman always fall. The wedding cake always stands on a crossing that a
  swing just missed, and no standing thing was just missed more often. Which square every other
  thing gets, and which way it falls, is left to chance.
- On the answer page, tracks run over fallen things and may hide most of a drawing. They leave its
  burst, and every word on the map, clear enough to read.
- The things are written into the sheet's SVG in reading order.
- The standing things alone never settle the route. Some clues may be redundant.
- A map has at most 24 things, of which at most 14 have fallen.
- A casualty is reported at the first swing that hits it, against the rider who was swinging. Within
  a swing, casualties are in the order that the sofa comes round to the middles of their squares.
- A run that's cut short may leave the answer page alone. It prints no name until both are saved.
- A case number is from 0 to 999,999,999,999, and a random one is below a million.
