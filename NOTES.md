# Notes

## Open questions
None.

## Rules that must always hold
1. If I ask at a point that was measured, I get exactly a measurement that was made there.
2. A blended or pooled force comes from real tests that are never further apart than my limits, and
   is never below or above all of them. For a pooled force, those are all the tests in its pools.
3. With or without pooling, I'm never refused inside the tested region. Beyond the tests or in a
   gap, I'm told so and get no force, unless it's a mirrored one.
4. The point that I'm offered is one that the server will answer at, and `--mirror` never makes it
   further off.
5. I get a slope if, and only if, the cited triangle's run that way is long enough, and it's that
   triangle's own slope.
6. A batch gets one answer for each question, in the order that I asked.
7. A reply always fits in one datagram.
8. Every test is in exactly one pool, and paging through that pool lists it once.
9. Symmetry only changes an answer with `--mirror`, at a negative angle, where I'd otherwise be
   refused. It only gives me a force if the twin is in the tested region.
10. A force that comes from symmetry is always marked `mirrored`, and is exactly the opposite of its
    twin's. Rules 2 and 5 hold for it of the cited tests' mirror images.
11. A row that begins with `#` never becomes a test.

## Other rules
### Answers
- A triangle includes its sides, so the edge of a gap is answered if a kept triangle shares it.
- Where triangles share a side or a corner, a smaller one is never cited for the sake of a slope
  that the largest lacks. A tie in size always goes the same way.
- An offered point is rounded into the tested region. With `--mirror`, the two candidates are
  compared after that.
- Beside a triangle that's thinner than a millionth, the offer may be a corner of that triangle, and
  so half a step between tests from the very nearest place.
- A pool's name may be beyond the range of a load or an angle, as `0@400` is. A zero in it has no
  sign.

### Requests
- Spacing is free, and lines may end in LF or CR LF.
- A blank line counts as a line. In a batch it gets `invalid`, and after a `pool` request it means
  that there's no reply.
- In a `pool` request, any one word counts as a name, and SKIP may begin with zeros.
- A slow request holds up the others.

### The file
- It's read once, at the start, and is taken as CSV reads it, even with no final line break or with
  one inside a cell. A byte order mark is ignored, but a file in UTF-16 is refused.
- Column names may be in any order and any case. Other columns are ignored, even if they share a name
  or aren't UTF-8.
- A row with too few or too many cells is refused.
- Spaces around a cell are ignored, but a cell in quotes can't have any outside them.
- If two tests are refused for sharing a point, both are named.

### The log
- A reply is also logged as not sent if sending it times out, or is cut off as the server stops.
- If nobody reads standard error and 1 MB of lines is waiting, more are dropped, and one line says
  how many.
