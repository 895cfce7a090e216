# Reviews

## 2027-01-09, at da64ff6

**No bug was found.**

### What was tried, on the built server
- About 20,000 drawn tables, against a new model in exact fractions with brute-force Delaunay
  triangles. They had ties, repeats, missed set points, negative angles and very large and small
  numbers. Half were pooled, and each was run with and without `--mirror`, with its rows shuffled.
  Forces, slopes, cited names, flags and pool listings all agreed, and every offered point was
  answered. The offers were the nearest, but for small misses and a few large ones (see 5 below).
- Files with a byte order mark, CR or CR LF, blank rows, stray quotes and odd numbers. A file that's
  doubled, cut short, reached through a link or replaced while in use. Odd and repeated flags.
- Malformed, empty and largest requests, and a reply's header sent as a request. Eight clients
  at once, clients that leave, a second server on the same port, and a restart while busy.
- Eleven shapes of table with 100,000 tests, pooled and mirrored, and paging through a pool of
  100,000.

### For the owner to decide
These follow from the ticket, README.md or NOTES.md, but could hurt a user. The worst is first.
Tests are given as name, load, angle and force.

1. **With `--mirror` and tests at negative angles, the offer can be far from the nearest point.**
   Take a campaign that steers only the negative way: A 1000 0 0; B 2000 0 0; C 1000 -4 -800;
   D 2000 -4 -1400, with spans of 1500 and 5. `1500 -4.1` gets `outside 1500 0`, where the force is
   0. Without the flag it gets `outside 1500 -4`, where the force is -1100. So a simulator that
   follows the offer loses all its force just past the last test. The flag gains nothing here
   either, as `1500 2` is still outside. The ticket asks for the twin's offer, but SPEC.md for the
   nearest. Should the nearer of the two be offered, or such a table be refused?
2. **A damaged file loads, and its wrong number is called a measurement.** With the last three bytes
   cut from demo/tires.csv, the log is unchanged, and `109940 4` gets a `measured` force of 353 in
   place of 35312. And if two rows in succession have a ditto mark, `"`, as their note, the second
   is lost, which only the count shows. Should a missing final line break, or one inside a cell, be
   logged?
3. **Symmetry overrides real tests at negative angles.** This is NOTES.md's open question. Add
   E 1000 2 300 and F 2000 2 500 to the table in 1. `1500 -2` gets
   `mirrored blended -400 -0.2 150 A E F`, and `1500 -2.000001` gets
   `blended -400.00035 -0.6 350 B C D`. Nothing in the log says that the table has both sides.
4. **More shapes are slow than the ring and the L that NOTES.md names.** Take a sweep of 100,000
   samples at a load of exactly 30000, from 0 to 15 degrees, and two tests at 20000 5 and 40000 5,
   with spans of 15000 and 5. A full batch takes 0.3 to 1 s, where a grid's takes 1 ms. With 10,000
   samples it takes up to 0.1 s. Two sweeps that cross, or that run diagonally, are about as slow.
   At the center of a ring of 300,000 tests, a full batch gets no reply, as NOTES.md says, though
   the server goes on.
5. **Beside a triangle that's thinner than a millionth, the offer can be a far corner.** With
   A 1000 0 0; B 2000 0.000001 0; C 3000 0.000001 0; D 2000 9 700, and spans of 2500 and 5,
   `1500 -0.1` gets `outside 1000 0`. A few of the drawn tables, whose tests were nearly in line,
   also had far offers. One was a third of the tested range further off than the nearest place.
6. **A slope that's given can still be far off.** As README.md says, the demo with
   `--max-load-span 2500` gives 9.32 by load at `20000 3`, where the tire's is about 0.4.
