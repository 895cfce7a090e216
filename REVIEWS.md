# Reviews

## 2027-01-09, at da64ff6

**No bug was found.**

### What was tried, on the built server
- About 20,000 drawn tables, against a new model in exact fractions with brute-force Delaunay
  triangles. They had ties, repeats, missed set points, negative angles and very large and small
  numbers. Half were pooled, and each was run with and without `--mirror`, with its rows shuffled.
  Forces, slopes, cited names, flags and pool listings all agreed, and every offered point was
  answered. The offers were the nearest, but for small misses and a few large ones (see 5 below).
- Files with a byte order mark, CR or CR LF, blank rows, stray quotes and odd numbers. A file that's
  doubled, cut short, reached through a link or replaced while in use. Odd and repeated flags.
- Malformed, empty and largest requests, and a reply's header sent as a request. Eight clients
  at once, clients that leave, a second server on the same port, and a restart while busy.
- Eleven shapes of table with 100,000 tests, pooled and mirrored, and paging through a pool of
  100,000.

### For the owner to decide
These follow from the ticket, README.md or NOTES.md, but could hurt a user. The worst is first.
Tests are given as name, load, angle and force.

1. **With `--mirror` and tests at negative angles, the offer can be far from the nearest point.**
   Take a campaign that steers only the negative way: A 1000 0 0; B 2000 0 0; C 1000 -4 -800;
   D 2000 -4 -1400, with spans of 1500 and 5. `1500 -4.1` gets `outside 1500 0`, where the force is
   0. Without the flag it gets `outside 1500 -4`, where the force is -1100. So a simulator that
   follows the offer loses all its force just past the last test. The flag gains nothing here
   either, as `1500 2` is still outside. The ticket asks for the twin's offer, but SPEC.md for the
   nearest. Should the nearer of the two be offered, or such a table be refused?
2. **A damaged file loads, and its wrong number is called a measurement.** With the last three bytes
   cut from demo/tires.csv, the log is unchanged, and `109940 4` gets a `measured` force of 353 in
   place of 35312. And if two rows in succession have a ditto mark, `"`, as their note, the second
   is lost, which only the count shows. Should a missing final line break, or one inside a cell, be
   logged?
3. **Symmetry overrides real tests at negative angles.** This is NOTES.md's open question. Add
   E 1000 2 300 and F 2000 2 500 to the table in 1. `1500 -2` gets
   `mirrored blended -400 -0.2 150 A E F`, and `1500 -2.000001` gets
   `blended -400.00035 -0.6 350 B C D`. Nothing in the log says that the table has both sides.
4. **More shapes are slow than the ring and the L that NOTES.md names.** Take a sweep of 100,000
   samples at a load of exactly 30000, from 0 to 15 degrees, and two tests at 20000 5 and 40000 5,
   with spans of 15000 and 5. A full batch takes 0.3 to 1 s, where a grid's takes 1 ms. With 10,000
   samples it takes up to 0.1 s. Two sweeps that cross, or that run diagonally, are about as slow.
   At the center of a ring of 300,000 tests, a full batch gets no reply, as NOTES.md says, though
   the server goes on.
5. **Beside a triangle that's thinner than a millionth, the offer can be a far corner.** With
   A 1000 0 0; B 2000 0.000001 0; C 3000 0.000001 0; D 2000 9 700, and spans of 2500 and 5,
   `1500 -0.1` gets `outside 1000 0`. A few of the drawn tables, whose tests were nearly in line,
   also had far offers. One was a third of the tested range further off than the nearest place.
6. **A slope that's given can still be far off.** As README.md says, the demo with
   `--max-load-span 2500` gives 9.32 by load at `20000 3`, where the tire's is about 0.4.

## 2027-01-09, a second review, at e41f5dd

**One bug was found.** It refuses questions, and gives no wrong force.

### Bug: with README.md's own limit for wobbling sweeps, most of the tested area is refused
README.md says to allow "1 in angle for samples 0.1 apart whose load wobbles by 3% of the way to the
next sweep". This is such a campaign. It has sweeps at 20,000 and 30,000, from 0 to 20 degrees with
no sample missing, and its loads are within 150 of their targets.

    python3 - > tmp/sweeps.csv <<'END'
    print("test,load,angle,force")
    for name, load in ("A", 20000), ("B", 30000):
        for i in range(201):
            print(f"{name}{i},{load + (i * 37 % 31 - 15) * 10},{i / 10},{i * 100}")
    END
    tmp/main --tests tmp/sweeps.csv --port 7400 --max-load-span 15000 --max-angle-span 1

- **The right answer** to `25000 5` is a blend of 5000. A50 at 20060 5 and B50 at 30060 5 both
  measured that, and with A51 they're well within both limits. The evidence has no gap here.
- **The server gave** `outside 25032.699628 6.197148`, where the force is 24% higher. It refused 82%
  of the area between the sweeps, while its log called only 123 of 777 triangles gaps.

That meets README.md's definition of a gap, but its advice is meant to prevent just this. A limit of
2 answers this table, and isn't enough for others. With a random wobble of up to 300 either way, one
draw of each campaign had these shares of its area refused:

| Sweeps, 10,000 apart | Up to | Limit of 1 | Limit of 2 | Pooled as README.md says (step 1, limit 2.5) |
|-|-|-|-|-|
| 2 | 20 degrees | 92% | 23% | 0% |
| 2 | 30 degrees | 94% | 64% | 47% |
| 3 | 20 degrees | 53% | 3% | 0% |
| 5 | 20 degrees | 4% | 0% | 0% |
| 5 | 30 degrees | 27% | 0% | 0% |
| 9 | 30 degrees | 0% | 0% | 0% |

### For the owner to decide
These follow from README.md or NOTES.md, but could hurt a user. The worst is first.

1. **A row that's "commented out" is still a test.** In demo/tires.csv, change T10's row to
   `#T10,30070,4,1613`, as someone might to drop a bad run. The count is still 37, and `30070 4`
   gets a `measured` force of 1613, citing `#T10`. Should a row that begins with `#` be refused?
2. **One bad repeat moves its pool, with no sign in the log or the answer.** In demo/repeats.csv,
   give R08 a force of 0, as for an aborted run, and pool as README.md does. `30080 2` gets a
   `measured` 9119, and `30080 2.000001` a `pooled` 6135.670361. Only a `pool` request shows the
   scatter. Should the widest scatter be logged?
3. **One more test, far away, can turn answers into refusals.** Take A 1000 0 0; B 1020 1 200;
   C 1000 2 400; D 2000 0 0; E 2020 1 400; F 2000 2 800, with spans of 1500 and 1.5. `1500 1` gets
   `blended 296 0.2 396 B D E`. Add G 2000 20 1000, and it gets `outside 1498.703553 0.511526`.
   Likewise, a grid of five loads by 0 to 6 degrees, with the rig's misses and a row at 90 degrees,
   had 86% of its area refused. NOTES.md's rule for distance allows this, but README.md's advice on
   the limits doesn't warn of it.
4. **If the rig misses 0 degrees on the high side, rolling straight gets no force,** even with
   `--mirror`. With the first tests at 0.02, `25000 0` and `25000 -0.01` are both `outside`, and a
   shimmy run crosses that band twice in each cycle.

### What else was tried, on the built server, and was right
- 150 tables of up to 1,500 tests, with many ties. About 18,000 cited triangles were exactly
  Delaunay, and of 9,000 offers none was further off than a test or a cited side. Other units
  changed no force or flag.
- Tables shaped like a rig's logs: up and down, quantized, dwelling, sagging, ragged, and with 200
  other columns. Two million rows load in 23 s and 3.2 GB.
- A minute under full load, which was 72 million questions, with the same replies and no growth in
  memory. A queue of twelve 6 s batches, a long idle, a pause, SIGINT, and SIGTERM under load.
- A table through a slow pipe, closed or full standard output and error, spreadsheet leftovers, NUL
  padding, names that look like the protocol's words, and the largest spans and steps.

Two limits were seen. Of 32 full batches sent at the same moment, only 25 got replies, with nothing
logged, so clients do need to send again. And at the center of a ring of 100,000 tests a question
took 40 ms, where README.md says up to 30, which puts a full batch at the 10 s limit.
