# Notes

## Open questions
SPEC.md is a short brief, so these were decided without the owner.

1. **How long is "very long"?** A triangle is a gap if its tests are too far apart in load or in
   angle. By default that's more than three times the spread of the median triangle, and the
   operator can set either limit. The default can't know how fast a real tire's force changes.
2. **What do repeated tests mean?** Two tests at one load and angle can't both be returned exactly,
   and their average isn't a measurement. The server refuses the file, and names both.
3. **Does the simulator run on the same machine?** It's assumed to. Replies are larger than requests
   and a UDP sender's address can be forged, so the server listens only on 127.0.0.1.

## Rules that must always hold
1. If I ask at a point that was measured, I get exactly that measurement.
2. A blended force is never below or above all the tests that it cites, and those are real tests.
3. If I ask outside the tested region, or in a gap, I'm told so and get no force.
4. If I ask inside the tested region, I'm never refused.
5. The nearest point that I'm offered is one that the server will answer at.
6. A batch gets one answer for each question, in the order that I asked.
