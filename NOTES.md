# Notes

## Open questions
None.

## Rules that must always hold
1. If I ask at a point that was measured, I get exactly a measurement that was made there.
2. A blended force is never below or above all the tests that it cites, and those are real tests.
3. If I ask outside the tested region, or in a gap, I'm told so and get no force, unless it's a
   mirrored one.
4. If I ask inside the tested region, I'm never refused.
5. The nearest point that I'm offered is one that the server will answer at.
6. A batch gets one answer for each question, in the order that I asked.
7. I get a slope if, and only if, the cited triangle's run that way is long enough, and it's that
   triangle's own slope.
8. A reply always fits in one datagram.
9. I never get a blend of tests that are further apart than the limits that I gave.
10. Pooling never changes whether a point is answered.
11. A pooled force is never below or above all the tests in its three pools, and those tests are
    never further apart than my limits.
12. Every test is in exactly one pool, and paging through that pool lists it once.
13. A force that comes from symmetry is always marked `mirrored`, and is exactly the opposite of its
    twin's. Rules 2, 7 and 11 hold for it of the cited tests' mirror images.
14. I only get a mirrored answer with `--mirror`, at a negative angle, and if the twin is in the
    tested region and my own point isn't. Without the flag, or at an angle of 0 or more, symmetry
    changes nothing.
15. `--mirror` never changes an answer that has a force without it.
16. `--mirror` never makes the point that I'm offered further off.
17. A row that begins with `#` never becomes a test.

## Other rules
- The nearest point is rounded into the tested region. Beside a triangle that's thinner than a
  millionth, it may be a corner of that triangle, and so half a step between tests from the very
  nearest place.
- A thin triangle isn't a gap.
- A triangle includes its sides, so the edge of a gap is answered if a kept triangle shares it.
- On a side or a corner that triangles share, the largest that isn't a gap is cited, even if a
  smaller one has the run for a slope that it lacks. A tie always goes the same way.
- The order of the file's rows changes no answer.
- A blend that falls halfway between millionths rounds to the even one. Slopes have nine significant
  digits, and may have an exponent.
- A number with more than six places is refused and not rounded, since rounding could move a point
  into the tested region.
- A blank line in a request is a question, and gets `invalid`. Lines may end in LF or CR LF.
- Column names may be in any order and any case. Other columns are ignored, even if they share a name
  or aren't UTF-8. A file in UTF-16 is refused, and so is a row with too few or too many cells.
- Spaces around a cell are ignored, but a cell in quotes can't have any outside them.
- Without pooling, two tests at one load and angle are refused, and both are named.
- With pooling, names must still be unique, and the tests still can't all be on one line.
- A step is read as a span limit is, so one with more than six places is refused.
- A pool's name may be beyond the range of a load or an angle, as `0@400` is. A zero has no sign.
- On a side or a corner that triangles of pools share, the largest that's usable is cited.
- In a `pool` request, spacing and the line's ending are free, and any one word counts as a name.
  SKIP may begin with zeros. A blank line after the request is a second line, so there's no reply.
- With `--mirror`, the two candidates for an offer are compared after each is rounded to millionths.
- The file is read once, at the start, and is taken as CSV reads it, even with no final line break
  or with one inside a cell.
- The server listens only on 127.0.0.1, with no flag to change that. Replies are larger than
  requests, and a UDP sender's address can be forged.
- A huge table shaped like a ring or an L may be slow, and each request holds up the others.
- A request that takes over 10 s of CPU time gets no reply, as a full batch does at the center of a
  ring of 300,000 tests. Sending it again won't help, but a smaller batch will.
- A reply is also logged as not sent if sending it times out, or is cut off as the server stops.
- If nobody reads standard error and 1 MB of lines is waiting, more are dropped, and one line says
  how many.
