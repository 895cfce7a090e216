# Notes

## Open questions
SPEC.md is a short brief, so these were decided without the owner.

1. **How long is "very long"?** A triangle is a gap if its tests are too far apart in load or in
   angle. By default that's more than three times the spread of the median triangle, and the
   operator can set either limit. The default can't know how fast a real tire's force changes.
2. **What do repeated tests mean?** Two tests at one load and angle can't both be returned exactly,
   and their average isn't a measurement. The server refuses the file, and names both.
3. **Does the simulator run on the same machine?** It's assumed to. Replies are larger than requests
   and a UDP sender's address can be forged, so the server listens only on 127.0.0.1.
4. **Should thin triangles be gaps too?** Only long ones are. Three nearby tests at almost the same
   load make a thin triangle, whose force is in range but whose slope by load is mostly the rig's
   noise. Refusing those would leave holes along each sweep, just where a simulator asks most.

## Rules that must always hold
1. If I ask at a point that was measured, I get exactly that measurement.
2. A blended force is never below or above all the tests that it cites, and those are real tests.
3. If I ask outside the tested region, or in a gap, I'm told so and get no force.
4. If I ask inside the tested region, I'm never refused.
5. The nearest point that I'm offered is one that the server will answer at.
6. A batch gets one answer for each question, in the order that I asked.
7. The slopes that I get are those of the three tests that are cited. A measured point has them
   unless it has only gaps around it.
8. A reply always fits in one datagram.

## Other rules
- Distance, for choosing triangles and the nearest point, measures load and angle each as a share of
  its tested range.
- The nearest point is rounded into the tested region. Beside a triangle that's thinner than a
  millionth, it may be a corner of that triangle and not the very nearest place.
- A triangle includes its sides, so the edge of a gap is answered if a kept triangle shares it.
- On a side or a corner that triangles share, the slopes are those of the largest that isn't a gap.
  A tie always goes the same way.
- The order of the file's rows changes no answer.
- A blend that falls halfway between millionths rounds to the even one. Slopes have nine significant
  digits, and may have an exponent.
- Of two middle spans, the median is the lower.
- A number with more than six places is refused and not rounded, since rounding could move a point
  into the tested region.
- A blank line in a request is a question, and gets `invalid`. Lines may end in LF or CR LF.
- Column names may be in any order and any case. Other columns are ignored, even if they share a name
  or aren't UTF-8. A file in UTF-16 is refused, and so is a row with too few or too many cells.
- Spaces around a cell are ignored, but a cell in quotes can't have any outside them.
- The file is read once, at the start.
- A request that takes over 10 s of CPU time gets no reply. The slowest known is a full batch at the
  center of a ring of tests, which takes 8 s if the ring has 100,000.
