# Inside the Tested Envelope

A tire is only tested at a few loads and angles, but a landing gear simulator needs its force at
many others. This UDP server reads the tests from a CSV file and answers the simulator's questions.
It joins the tests into triangles, and blends the three around each question. Beyond the tests, or
in a gap between them, it gives no force, and offers the nearest point that it could answer at.

## Running it

Build the server, and start it on the demo's made-up tests:

    stet build
    tmp/main --tests demo/tires.csv --port 7400 --max-load-span 15000 --max-angle-span 5

The file has the columns `test`, `load`, `angle` and `force`. The last two flags are the *span
limits*, which say how far apart tests may be and still be blended. A triangle that's longer is a
*gap*. The server listens only on 127.0.0.1, until it gets SIGTERM, and exits with 2 if it can't
start.

From another terminal, ask for the force at three pairs of load and angle:

    python3 - <<'END'
    import socket
    client = socket.socket(type=socket.SOCK_DGRAM)
    client.settimeout(1)
    client.sendto(b"ask 1\n30100 2\n35000 5\n80000 2\n", ("127.0.0.1", 7400))
    print(client.recv(65536).decode(), end="")
    END

That prints:

    answers 1
    measured 9610 0.279561316 4791.02193 T09 T02 T08
    blended 20590.956353 0.550727449 1743.87003 T10 T11 T18
    outside 99790 2

The first point was tested, the second lies between tests, and the third falls in a gap. Each
question gets one of these lines:

| Line | Meaning |
|-|-|
| `measured FORCE PER_LOAD PER_ANGLE TEST TEST TEST` | The first test was run at this very point. The slopes come from all three. |
| `measured FORCE - - TEST` | The same, for a test with only gaps around it, which has no slopes. |
| `blended FORCE PER_LOAD PER_ANGLE TEST TEST TEST` | This is the force on the plane through these three tests, with that plane's slopes. |
| `pooled FORCE PER_LOAD PER_ANGLE POOL POOL POOL` | The same, through the means of these three pools. They're in order of their multiples: load, then angle. |
| `mirrored LINE` | Only with `--mirror`. LINE is the line at the opposite angle, with the opposite force and slope by load. |
| `outside LOAD ANGLE` | The point is beyond the tests or in a gap. This is the nearest one that isn't, or with `--mirror` the nearest that has a force. |
| `invalid` | The line wasn't two numbers in range, with at most six decimal places. |

PER_LOAD and PER_ANGLE are the slopes. Either is `-` if the triangle is too thin to give it. You
only get `pooled` or `mirrored` if you turn on [pooling](#pooling-repeats-and-logged-sweeps) or
[mirroring](#steering-the-other-way).

## What's proved and what's only tested

These are proved, for any table that loads and any request:

- A question at a measured point gets exactly a test that was run there.
- A `blended` force is the weighted average, to the millionth, of three real tests that surround
  the point and are within the span limits of each other. It's never below or above all three.
- A point is answered if, and only if, it was measured, is in one of the server's triangles that
  isn't a gap, or can be mirrored. So a point beyond all the tests gets no force but a mirrored one.
- A point that's offered is always answered.
- A slope is given if, and only if, the cited triangle is thick enough that way, by the rule below.
  It's that triangle's own slope, worked out as an exact fraction and then divided as floats.
- Pooling never changes which points are answered. A pooled force is never below or above all the
  tests in its three pools, and those are within the span limits of each other. Every test is in
  exactly one pool, and paging through that pool lists it once.
- `--mirror` never changes an answer that has a force without it, or makes an offer further off. A
  mirrored force is always marked, and is exactly the opposite of the one at the opposite angle.
- Each row that the CSV reader gives becomes a test with exactly its name and numbers, or else the
  server doesn't start. No test comes from a row that begins with `#`.
- In a batch of up to 256, each question gets its own answer, in order. A reply fits in one
  datagram, and is sent once, to its own client alone.

The proofs assume the claims of Stet's libraries, and that memory, stack and time don't run out.
They stop at the socket, where a datagram can still be lost. They also rely on three checks that
are made as the server runs:

- As it starts, it checks that the triangles leave no hole among the tests, and stops if they do.
- It checks that each rounded point that it might offer is still inside, and else offers a corner.
- It checks that each slope's text is one word of at most 16 bytes.

These are only tested:

- The triangles are the Delaunay ones, and distance is measured as described below. Those two decide
  which tests an answer cites, and where the gaps fall.
- The offered point is the nearest, though it may not be beside a triangle that's thinner than a
  millionth.
- A slope's nine digits are close to its fraction. A blend's halves round to even, and the finer
  points of how a line is written are right.
- The flags and the CSV file are split up correctly, a valid table loads, and the order of its rows
  changes no answer.
- The log and the complaints say the right things, and the server keeps serving until it's told to
  stop.
- The advice on limits below leaves no gap between wobbling sweeps, clear of the outer ones' wobble.

`stet prove` runs the proofs, and with `--list-claims` gives each one exactly. `stet test --scripts`
runs the tests, including test/real_server.py, which compares the built server with exact fractions
on tables of up to 100,000 tests.

## The file of tests

The numbers may be in any units, and the rows in any order. A test's name is 1 to 32 printable ASCII
characters with no spaces. Names must be unique, and so must points, unless you pool the tests. The
points can't all be on one line.

**To drop a test, delete its row.** The file has no comments. If the first cell of any row after the
header begins with `#`, the server doesn't start, and gives that line's number. That holds after
spaces, in quotes, and whichever column is first. A `#` in the header or elsewhere in a row is an
ordinary character.

**Check the count of tests** that the server logs as it starts, as in `tests: 37`, since a damaged
file may load. One that's cut short loses its last rows, and a stray `"` in a note can swallow the
rows up to the next one. The count won't show a cut inside the very last number.

**Numbers,** in the file, the flags and the questions, are exact decimals with at most six places.
One with more is refused and not rounded, so format them with `%.6f`. A load or a force is within
±100,000,000, and an angle within ±360. Blends and means are rounded to six places, with halves
going to even, and are written without needless zeros. A slope has nine significant digits, and may
have an exponent.

## The protocol

A request is one datagram of text. To ask for forces, send the line `ask TAG`, and then up to 256
lines of `LOAD ANGLE`. The tag is any word of up to 64 printable ASCII characters. The reply is one
datagram, of under 48 KB: the line `answers TAG`, and then each question's line from the table
above, in order. A load and an angle are numbers as in the file.

To see the tests in a pool, send the single line `pool TAG NAME SKIP`, where SKIP is one to nine
digits. The reply begins with `tests TAG COUNT LOAD ANGLE FORCE LOWEST HIGHEST`: the pool's count of
tests, its three means, and its lowest and highest force. Its tests follow in ASCII order of name,
each as a line `TEST LOAD ANGLE FORCE`. The first SKIP are left out and at most 256 are given, so
add 256 to SKIP for the next page. A name that isn't spelled exactly as a pool's gets
`error TAG no such pool`, as does any name if pooling is off.

A batch that's too long gets `error TAG more than 256 questions`, and a datagram that isn't a
request gets no reply. Datagrams can be lost or reordered, so give each request a new tag, and send
it again if no reply comes. Asking changes nothing. A burst of requests can lose some even on one
machine, with nothing logged.

If the system won't send a reply, the server goes on, and writes a line on standard error such as
`couldn't send a reply to 127.0.0.1:50412: refused`.

## Gaps, slopes and distance

**A gap** is a triangle whose loads differ by more than `--max-load-span`, or whose angles differ by
more than `--max-angle-span`. Both flags are required, since the file can't say how far it's safe to
blend. Choose each from your test plan:

- Take the largest step between neighboring targets that you'd blend across, and add enough to cover
  how far the rig misses them. A quarter to a half of the step usually does. Near repeats of one
  target aren't a step.
- Stay below the width of any stretch that you consider untested. A wider limit also withholds more
  slopes.
- If a sweep is sampled densely and the other quantity wobbles, triangles skip samples. So allow
  several of those small steps, such as 1 in angle for samples 0.1 apart whose load wobbles by 3% of
  the way to the next sweep. That answers between the sweeps, clear of the outer ones' wobble.

The demo's loads step by 10,000 and its angles by up to 4, with nothing between loads of 60,000 and
100,000. So it takes 15000 and 5. The server logs how many triangles are gaps as it starts.

**A slope is withheld,** and written `-`, if the cited triangle is too thin that way. Its *run in
load* is the longest line at one angle that fits in it: twice its area, divided by its spread in
angle. The slope by load needs a run of at least a twentieth of `--max-load-span`. Likewise, the
slope by angle needs a *run in angle*, twice the area divided by the spread in load, of a twentieth
of `--max-angle-span`. So in the demo, `20000 3` gets `blended 8531.4 - 2377.8 T01 T02 T03`.

That rule can't tell every bad slope. It looks only at where the tests are, so noise or a curve in
the force can still spoil a slope that's given, most of all when its run is barely long enough. With
`--max-load-span 2500`, that same question gets a slope by load of 9.32, where the tire's is about
0.4.

**Where triangles share** a side or a corner, the largest that isn't a gap is cited, or for pools
the largest that's usable.

**Distance** measures load as a share of `--max-load-span`, or of the tested range of loads if
that's smaller. It measures angle likewise. That chooses the triangles and the nearest point. For
triangles of pools, the range is that of the pools' means. So:

- Changing a span limit can change which tests are blended, and with them the force, the slopes and
  the point that's offered. Even a wider limit can refuse a point that a narrower one answered.
- While the tested range is under a limit, a new test that widens it can change answers elsewhere.
  Beyond the limit, the range makes no difference.
- Where four tests are exactly on one circle, as in each cell of a perfect grid, distance can't say
  which two to join. A new test anywhere can change that choice, and so the blends in that cell.
- Thin triangles along a wobbling edge can still be gaps, since they join tests that are far apart
  along it. So a point within the wobble of an outer sweep may be refused, and the log may count
  gaps in a campaign that has no sample missing.

## Pooling repeats and logged sweeps

Near repeats and dense sweeps make thin triangles, which have no slopes. With `--load-step` and
`--angle-step`, the server also averages the tests into pools, and answers between those. Give both
flags or neither.

    tmp/main --tests demo/repeats.csv --port 7400 --max-load-span 15000 --max-angle-span 3 \
      --load-step 10000 --angle-step 2

logs `pools: 6, usable triangles: 4`, and then

    python3 - <<'END'
    import socket
    client = socket.socket(type=socket.SOCK_DGRAM)
    client.settimeout(1)
    for request in b"ask 1\n30000 3\n19900 2.03\n25000 4.03\n", b"pool 2 20000@2 0\n":
        client.sendto(request, ("127.0.0.1", 7400))
        print(client.recv(65536).decode(), end="")
    END

prints

    answers 1
    pooled 12621.584243 0.266402525 3567.24411 20000@2 30000@2 30000@4
    measured 6437 - 2430.1069 R02 R04 R05
    blended 13793.731046 0.474377421 - R05 R06 R10
    tests 2 3 19976.666667 2.023333 6467.333333 6437 6494
    R01 19900 2.03 6471
    R02 19900 2.03 6437
    R03 20130 2.01 6494

**A pool** is the tests whose loads and angles round to the same multiples of the steps, with halves
going away from zero. It's named by those multiples, but it sits at its tests' mean load and angle,
and has their mean force. Pools are joined into triangles as tests are. One is *usable* if all the
tests in its three pools are within the span limits of each other.

**Only blends change.** Where a usable triangle holds the point, `pooled` is sent in place of
`blended`. A measured point still gets a measurement, with the slopes of the tests around it. A gap
is still a gap, and the rim beyond the pools' means is still `blended`.

**The force can jump** where `pooled` meets another kind of line: at each measured point, at the
rim, and beside a triangle that isn't usable. One side has the pools' means, and the other has
single tests with their scatter. So don't take a slope from the difference between two kinds of
line.

**One bad repeat moves its pool,** and only a `pool` request shows that, by the pool's lowest and
highest force.

**Tests may share a point.** They're sorted by force and then by name, and the middle one, or the
earlier of two, stands for that point in `measured` and `blended` lines. All count in their pool.

**Choose the steps** from your test plan:

- For repeats, take the largest step that every set point is a multiple of. That's 10000 for loads
  of 20,000, 30,000 and 40,000, but 5000 for 15,000, 25,000 and 35,000. The rig has to miss by less
  than half a step, or a set point splits into several pools.
- Along a logged sweep, take a step that covers several samples, such as 1 for samples 0.1 apart. A
  larger step averages out more noise, but flattens the curve and its peak. One that's under a
  twentieth of the span limit may give no slope that way.
- Make each span limit cover neighboring pools from end to end. Along a sweep that's a little over
  two steps, such as 2.5 for a step of 1. The same limits decide the gaps, so if that would bridge
  an untested stretch, take a smaller step.
- Check the log. With repeats there should be a pool for each set point, and a large grid has nearly
  twice as many usable triangles. With none, the server still starts, but nothing is `pooled`.

## Steering the other way

Campaigns usually steer one way. With `--mirror`, the server also answers at negative angles, by
symmetry. **That the tire is symmetric is your assumption.** The server doesn't check it.

    tmp/main --tests demo/tires.csv --port 7400 --max-load-span 15000 --max-angle-span 5 --mirror

and then

    python3 - <<'END'
    import socket
    client = socket.socket(type=socket.SOCK_DGRAM)
    client.settimeout(1)
    client.sendto(b"ask 1\n35000 5\n35000 -5\n80000 -2\n", ("127.0.0.1", 7400))
    print(client.recv(65536).decode(), end="")
    END

prints

    answers 1
    blended 20590.956353 0.550727449 1743.87003 T10 T11 T18
    mirrored blended -20590.956353 -0.550727449 1743.87003 T10 T11 T18
    outside 99790 -2

**A point's twin** has the same load and the opposite angle. If a point at a negative angle is
outside and its twin isn't, it gets `mirrored` and then its twin's line, in which the force and the
slope by load change sign. A zero has no sign, and the names are the twin's own, in the same order.
Questions at an angle of 0 or more, `pool` requests and the logged counts are as without the flag.

**Real tests come first.** If some tests are at negative angles, even just a rig's misses of 0, a
point in the tested region gets just the line that it gets without the flag, pooled or not.

**Where both are outside,** the reply is a plain `outside`. A negative angle is offered its own
nearest point or its twin's, turned over, whichever is nearer, and on a tie the twin's. The twin's
counts only if it would be answered. Nothing is blended between a test and a mirror image, so if the
tests begin at 2 degrees, there's still no force between -2 and 2.

**The force can jump** where `mirrored` meets another kind of line, as far as the tests aren't
symmetric. If they end at an angle of 0 with a force of 135, then just below 0 it's about -135.

## Speed

A table of 100,000 tests takes up to a second and about 135 MB to load, and a question in a batch
then takes a few microseconds. If each test has a pool of its own, loading takes about twice the
time and memory.

Questions are far slower if the tests form a ring, an L or a cross, or a dense sweep with only a few
tests beside it. At the center of a ring of 100,000 tests, one has taken from 21 to 42 ms, depending
on the machine. With `--mirror`, a refusal at a negative angle takes two searches, and there it has
taken from 44 to 88 ms.

A request that takes over 10 s of CPU time gets no reply, however often it's sent. A full batch at
the center of such a ring can take that long, so split it into smaller ones.
