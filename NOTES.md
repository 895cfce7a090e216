# Notes

## Open questions
SPEC.md is a short brief, so these were decided without the owner.

2. **What do repeated tests mean?** Two tests at one load and angle can't both be returned exactly,
   and their average isn't a measurement. The server refuses the file, and names both.
3. **Does the simulator run on the same machine?** It's assumed to. Replies are larger than requests
   and a UDP sender's address can be forged, so the server listens only on 127.0.0.1.
5. **Should a file that may be damaged be refused?** It's taken as CSV reads it. If it's cut short
   in its last number, what's left is served as measured. Two notes that are just `"` swallow the
   rows from one to the other. Refusing a file with no final line break, or with one inside a cell,
   would catch those, and would also refuse some good files.
7. **Do large tables have to be fast in every shape?** Each request holds up the others. With 100,000
   tests in a ring or an L, a full batch can take 4 to 8 s. Scattered tests, grids and parallel
   sweeps take microseconds for each question.

## Rules that must always hold
1. If I ask at a point that was measured, I get exactly that measurement.
2. A blended force is never below or above all the tests that it cites, and those are real tests.
3. If I ask outside the tested region, or in a gap, I'm told so and get no force.
4. If I ask inside the tested region, I'm never refused.
5. The nearest point that I'm offered is one that the server will answer at.
6. A batch gets one answer for each question, in the order that I asked.
7. I get a slope if, and only if, the cited triangle's run that way is long enough, and it's that
   triangle's own slope.
8. A reply always fits in one datagram.
9. I never get a blend of tests that are further apart than the limits that I gave.

## Other rules
- Distance, for choosing triangles and the nearest point, measures load and angle each as a share of
  its tested range.
- The nearest point is rounded into the tested region. Beside a triangle that's thinner than a
  millionth, it may be a corner of that triangle, and so half a step between tests from the very
  nearest place.
- A thin triangle isn't a gap.
- A triangle includes its sides, so the edge of a gap is answered if a kept triangle shares it.
- On a side or a corner that triangles share, the largest that isn't a gap is cited, even if a
  smaller one has the run for a slope that it lacks. A tie always goes the same way.
- The order of the file's rows changes no answer.
- A blend that falls halfway between millionths rounds to the even one. Slopes have nine significant
  digits, and may have an exponent.
- A number with more than six places is refused and not rounded, since rounding could move a point
  into the tested region.
- A blank line in a request is a question, and gets `invalid`. Lines may end in LF or CR LF.
- Column names may be in any order and any case. Other columns are ignored, even if they share a name
  or aren't UTF-8. A file in UTF-16 is refused, and so is a row with too few or too many cells.
- Spaces around a cell are ignored, but a cell in quotes can't have any outside them.
- A reply is also logged as not sent if sending it times out, or is cut off as the server stops. If
  nobody reads standard error and 1 MB of lines is waiting, more are dropped, and one line counts them.
- The file is read once, at the start.
- A request that takes over 10 s of CPU time gets no reply, as a full batch does at the center of a
  ring of 300,000 tests. Sending it again won't help, but a smaller batch will.
