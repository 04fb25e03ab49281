# Notes

## Open questions about the spec
- **How long is the sofa, and what counts as its sweep?** The spec doesn't say. Here the riders stop
  on street crossings, two squares apart, and a swing flattens every square that the sofa passes over
  any part of. That's a block and the ring of squares around it, except for the far crossing.
- **Is the solver told where the trip began and ended?** Here, yes, and who swung first and last.
  The number of swings isn't given, and the route is unique without it.
- **What is "an earlier position"?** The same three squares, whichever way round. The riders may
  revisit a crossing, and the sofa may sweep a square again.

## Rules that must always hold
1. The answer is a trip that the riders could make: they take turns, swing quarter circles, stay on
   the map and never bring the sofa back to an earlier position. It hits everything fallen and
   spares everything standing.
2. No other route does that.
3. I never have to guess, and the grade tells me how far ahead I have to look.
4. I can always tell which square a thing is in, and whether it has fallen.
5. The answer page belongs to my puzzle. Each rider's track is in one ink, and the report lists every
   casualty once, in the order that they fell.
6. The puzzle page doesn't give the answer away.
