#!/usr/bin/env python3
"""Runs the built server on real sockets: against exact arithmetic, and at its largest sizes."""
import contextlib
import os
import random
import socket
import subprocess
import time
from collections import namedtuple
from concurrent.futures import ThreadPoolExecutor
from decimal import Decimal
from fractions import Fraction
from math import cos, dist, sin, tau

PORT = int(os.environ["PORT"])
UNIT = 10**6  # Every number here is in millionths.
BATCH = 256

# A large table, and the flags that suit it.
Table = namedtuple("Table", "shape points spans steps", defaults=[None])


def text(millionths):
    return f"{Decimal(millionths).scaleb(-6):f}"


def number(word):
    return int(Decimal(word).scaleb(6))


def command(table, port, spans, steps=None, mirror=False):
    flags = ["--max-load-span", text(spans[0]), "--max-angle-span", text(spans[1])]
    if steps:
        flags += ["--load-step", text(steps[0]), "--angle-step", text(steps[1])]
    if mirror:
        flags.append("--mirror")
    return [os.environ["PROGRAM"], "--tests", table, "--port", str(port), *flags]


@contextlib.contextmanager
def server(tests, spans, steps=None, mirror=False):
    """`tests` maps each name to a load, an angle and a force. `spans` are the two limits."""
    with open("tests.csv", "w") as table:
        table.write("test,load,angle,force\n")
        table.writelines(f"{name},{','.join(map(text, row))}\n" for name, row in tests.items())
    arguments = command("tests.csv", PORT, spans, steps, mirror)
    with subprocess.Popen(arguments, stdout=subprocess.PIPE) as process:
        try:
            assert process.stdout.readline().decode() == f"listening on 127.0.0.1:{PORT}\n"
            yield
        finally:
            process.terminate()
    assert process.returncode == 0


def exchange(datagram, port=PORT):
    with socket.socket(socket.AF_INET, socket.SOCK_DGRAM) as client:
        client.settimeout(30)
        client.sendto(datagram.encode(), ("127.0.0.1", port))
        return client.recv(65536).decode()


def ask(points, tag="t"):
    answers = []
    for start in range(0, len(points), BATCH):
        lines = [f"{text(load)} {text(angle)}\n" for load, angle in points[start : start + BATCH]]
        header, *replies = exchange(f"ask {tag}\n" + "".join(lines)).splitlines()
        assert header == f"answers {tag}" and len(replies) == len(lines)
        answers += [reply.split() for reply in replies]
    return answers


def check_answer(tests, spans, point, answer):
    """Fits a plane to the cited tests in exact fractions, and compares the answer with it."""
    kind, force, per_load, per_angle, *names = answer
    if kind == "measured":
        assert tests[names[0]] == (*point, number(force))
        if len(names) == 1:
            assert per_load == per_angle == "-"
            return
    (x0, y0, f0), (x1, y1, f1), (x2, y2, f2) = (tests[name] for name in names)
    load_spread = max(x0, x1, x2) - min(x0, x1, x2)
    angle_spread = max(y0, y1, y2) - min(y0, y1, y2)
    assert load_spread <= spans[0] and angle_spread <= spans[1]
    det = Fraction((x1 - x0) * (y2 - y0) - (x2 - x0) * (y1 - y0))
    u = ((point[0] - x0) * (y2 - y0) - (x2 - x0) * (point[1] - y0)) / det
    v = ((x1 - x0) * (point[1] - y0) - (point[0] - x0) * (y1 - y0)) / det
    assert u >= 0 and v >= 0 and u + v <= 1
    assert number(force) == round(f0 + u * (f1 - f0) + v * (f2 - f0))
    by_load = ((f1 - f0) * (y2 - y0) - (f2 - f0) * (y1 - y0)) / det
    by_angle = ((x1 - x0) * (f2 - f0) - (x2 - x0) * (f1 - f0)) / det
    runs = abs(det) / angle_spread, abs(det) / load_spread
    for word, exact, run, span in zip((per_load, per_angle), (by_load, by_angle), runs, spans):
        if run < Fraction(span, 20):
            assert word == "-"
        else:
            assert abs(Fraction(word) - exact) <= abs(exact) / 10**8


def check_points(tests, spans, points):
    """Returns the nearest point that was offered for each one that's outside."""
    offered = {}
    for point, answer in zip(points, ask(points)):
        if answer[0] == "outside":
            offered[point] = (number(answer[1]), number(answer[2]))
        else:
            check_answer(tests, spans, point, answer)
    nearest = list(offered.values())
    for point, answer in zip(nearest, ask(nearest)):
        check_answer(tests, spans, point, answer)
    return offered


def random_point(rng):
    return rng.randrange(120_000 * UNIT), rng.randrange(-4 * UNIT, 24 * UNIT)


def with_forces(points, rng):
    return {f"T{i}": (*point, rng.randrange(-(10**11), 10**11)) for i, point in enumerate(points)}


def check_offers_are_nearest(tests, spans, points, offered):
    """Of the points that were asked or offered, none that's answered is nearer than an offer."""
    loads, angles, _ = zip(*tests.values())
    scale = min(spans[0], max(loads) - min(loads)), min(spans[1], max(angles) - min(angles))

    def scaled(point):
        return point[0] / scale[0], point[1] / scale[1]

    answered = [scaled(p) for p in points + list(offered.values()) if p not in offered]
    for point, nearest in offered.items():
        target = scaled(point)
        assert dist(target, scaled(nearest)) <= min(dist(target, p) for p in answered) + 1e-7


def test_no_answered_point_is_nearer_than_the_one_offered(rng):
    tests = with_forces({random_point(rng) for _ in range(60)}, rng)
    points = [random_point(rng) for _ in range(3000)] + [row[:2] for row in tests.values()]
    spans = 25_000 * UNIT, 6 * UNIT
    with server(tests, spans):
        offered = check_points(tests, spans, points)
    assert 500 < len(offered) < 2500
    check_offers_are_nearest(tests, spans, points, offered)


def test_large_tables(rng, size=100_000):
    turns = [tau * i / (size // 10) for i in range(size // 10)]
    tables = [
        Table(
            "scattered",
            {random_point(rng) for _ in range(size)},
            spans=(1200 * UNIT, 270_000),
        ),
        Table(
            "grid",
            [(i // 250 * 250 * UNIT, i % 250 * 80_000) for i in range(size)],
            spans=(750 * UNIT, 240_000),
        ),
        Table(
            "sweeps",
            [((1 + i % 4) * 25_000 * UNIT, i // 4 * 800) for i in range(size)],
            spans=(75_000 * UNIT, 2400),
        ),
        Table(
            "ring",
            [(int(5e10 * (1.2 + cos(t))), int(1e7 * (1 + sin(t)))) for t in turns],
            spans=(190 * UNIT, 38_000),
        ),
    ]
    for shape, points, spans, _ in tables:
        tests = with_forces(points, rng)
        questions = [random_point(rng) for _ in range(2000)] + list(points)[:500]
        began = time.monotonic()
        with server(tests, spans):
            ready = time.monotonic()
            ask(questions)
            each = (time.monotonic() - ready) / len(questions)
            check_points(tests, spans, questions)
        print(f"{shape}: ready in {ready - began:.1f} s, {each * 1e6:.0f} us a question")


def short_text(millionths):
    return text(millionths).rstrip("0").rstrip(".")


def gather(tests, steps):
    """Maps each pool's name to its tests, in the order of the pools' multiples."""

    def multiple(value, step):
        return (2 * abs(value) + step) // (2 * step) * (step if value > 0 else -step)

    pools = {}
    for name, row in sorted(tests.items()):
        pools.setdefault(tuple(map(multiple, row, steps)), {})[name] = row
    return {"@".join(map(short_text, multiples)): pools[multiples] for multiples in sorted(pools)}


def mean_of(pool):
    return tuple(round(Fraction(sum(column), len(pool))) for column in zip(*pool.values()))


def check_listing(name, pool, tag="t"):
    forces = [force for _, _, force in pool.values()]
    numbers = map(short_text, (*mean_of(pool), min(forces), max(forces)))
    header = f"tests {tag} {len(pool)} {' '.join(numbers)}"
    lines = [" ".join([test, *map(short_text, row)]) for test, row in pool.items()]
    for skip in range(0, len(pool) + BATCH, BATCH):
        page = exchange(f"pool {tag} {name} {skip}").splitlines()
        assert page == [header] + lines[skip : skip + BATCH]


def check_pooled(pools, spans, point, answer):
    cited = {name: pools[name] for name in answer[4:]}
    check_answer({name: mean_of(pool) for name, pool in cited.items()}, spans, point, answer)
    assert answer[4:] == sorted(cited, key=lambda name: list(map(number, name.split("@"))))
    loads, angles, forces = zip(*(row for pool in cited.values() for row in pool.values()))
    assert max(loads) - min(loads) <= spans[0] and max(angles) - min(angles) <= spans[1]
    assert min(forces) <= number(answer[1]) <= max(forces)


def test_large_pooled_tables(rng, size=100_000):
    def wobble(load):
        return load * UNIT + rng.randrange(-50 * UNIT, 50 * UNIT)

    tables = [
        Table(
            "repeats",
            [(i // 500 * 600 * UNIT, i % 100 * 200_000) for i in range(size)],
            spans=(900 * UNIT, 300_000),
            steps=(600 * UNIT, 200_000),
        ),
        Table(
            "logged sweeps",
            [(wobble(i // 2000 * 2400), i % 2000 * 10_000) for i in range(size)],
            spans=(3000 * UNIT, 2_500_000),
            steps=(2400 * UNIT, UNIT),
        ),
        Table(
            "a pool for each test",
            [random_point(rng) for _ in range(size)],
            spans=(1200 * UNIT, 270_000),
            steps=(1, 1),
        ),
    ]
    for shape, points, spans, steps in tables:
        tests = with_forces(points, rng)
        pools = gather(tests, steps)
        at_point = {}
        for name, row in sorted(tests.items(), key=lambda test: (test[1][2], test[0])):
            at_point.setdefault(row[:2], []).append(name)
        standing = [names[(len(names) - 1) // 2] for names in at_point.values()]
        questions = [random_point(rng) for _ in range(1000)] + points[:200]
        with server({name: tests[name] for name in standing}, spans):
            unpooled = ask(questions)

        began = time.monotonic()
        with server(tests, spans, steps):
            print(f"{shape}: ready in {time.monotonic() - began:.1f} s")
            answers = ask(questions)
            for name in rng.sample(list(pools), 100):
                check_listing(name, pools[name])
        assert sum(answer[0] == "pooled" for answer in answers) > 500
        for point, answer, before in zip(questions, answers, unpooled):
            if answer[0] == "pooled":
                assert before[0] == "blended"
                check_pooled(pools, spans, point, answer)
            else:
                assert answer == before


def test_the_largest_pool(rng, size=100_000):
    """Its totals don't fit in 64 bits, and its lines are as long as any."""
    corner = (-(10**14), -360 * UNIT, -(10**14))
    tests = {f"{i:032}": tuple(n + rng.randrange(UNIT) for n in corner) for i in range(size)}
    steps = 150_000_000 * UNIT - 1, 700 * UNIT - 1
    [(name, pool)] = gather(tests, steps).items()
    with server(tests, (UNIT, UNIT), steps):
        check_listing(name, pool, "t" * 64)


def test_the_largest_datagrams_and_many_clients(_rng):
    most = 10**14 - 1
    tests = {
        "a" * 32: (-most, -359 * UNIT, -most + 7),
        "b" * 32: (most, -359 * UNIT, -most),
        "c" * 32: (0, 359 * UNIT, -most + 11),
    }
    spans = 2 * most, 718 * UNIT
    with server(tests, spans):
        points = [(i, i) for i in range(BATCH)]
        expected = ask(points, "t" * 64)
        for point, answer in zip(points, expected):
            check_answer(tests, spans, point, answer)

        assert exchange("ask t\n".ljust(65507, "\n")) == "error t more than 256 questions\n"
        assert exchange("ask t\n".ljust(65507, "9")) == "answers t\ninvalid\n"
        assert exchange("ask t\n0".ljust(65506) + "0").split()[2:] == expected[0]

        with ThreadPoolExecutor(8) as pool:
            replies = pool.map(lambda i: ask(points[i:], f"client-{i}"), range(200))
            assert list(replies) == [expected[i:] for i in range(200)]


def twin(point):
    return point[0], -point[1]


def opposite(word):
    return word if word in ("0", "-") else word[1:] if word[0] == "-" else f"-{word}"


def turned_over(answer):
    kind, first, second, *rest = answer
    if kind == "outside":
        return [kind, first, opposite(second)]
    return ["mirrored", kind, opposite(first), opposite(second), *rest]


def test_a_large_mirrored_table(rng, size=100_000):
    points = [(load, abs(angle) + 1) for load, angle in (random_point(rng) for _ in range(size))]
    tests = with_forces(points, rng)
    spans, steps = (1200 * UNIT, 270_000), (300 * UNIT, 60_000)
    questions = [(load, rng.randrange(1, 26 * UNIT)) for load, _ in points[:5000]] + points[:500]
    with server(tests, spans, steps):
        plain = ask(questions)
    assert {answer[0] for answer in plain} == {"measured", "blended", "pooled", "outside"}

    with server(tests, spans, steps, mirror=True):
        assert ask(questions) == plain
        assert ask(list(map(twin, questions))) == list(map(turned_over, plain))


def test_with_both_sides_no_answered_point_is_nearer_than_the_one_offered(rng):
    def either_side():
        return rng.randrange(120_000 * UNIT), rng.randrange(-16 * UNIT, 16 * UNIT)

    tests = with_forces({either_side() for _ in range(60)}, rng)
    points = [either_side() for _ in range(3000)]
    spans = 25_000 * UNIT, 6 * UNIT
    with server(tests, spans, mirror=True):
        lines = zip(points, ask(points))
        offered = {p: tuple(map(number, line[1:])) for p, line in lines if line[0] == "outside"}
        assert all(line[0] != "outside" for line in ask(list(offered.values())))
    assert sum(angle < 0 for _, angle in offered) > 300
    check_offers_are_nearest(tests, spans, points, offered)


def test_the_longest_mirrored_reply():
    most = 10**14 - 1
    tests = {
        "a" * 32: (-most, 1, most - 7),
        "b" * 32: (most, 1, most),
        "c" * 32: (0, 359 * UNIT, most - 11),
    }
    spans = 2 * most, 359 * UNIT
    corner = tests["a" * 32][:2]
    with server(tests, spans, mirror=True):
        [answer] = ask([corner])
        check_answer(tests, spans, corner, answer)
        assert ask([twin(corner)] * BATCH, "t" * 64) == [turned_over(answer)] * BATCH


def test_any_free_port():
    table = os.path.join(os.path.dirname(os.path.abspath(__file__)), "../demo/tires.csv")
    spans = 15_000 * UNIT, 5 * UNIT
    with subprocess.Popen(command(table, 0, spans), stdout=subprocess.PIPE) as process:
        try:
            port = int(process.stdout.readline().split(b":")[1])
            assert exchange("ask ping", port) == "answers ping\n"
        finally:
            process.terminate()


test_any_free_port()
test_no_answered_point_is_nearer_than_the_one_offered(random.Random(1))
test_large_tables(random.Random(2))
test_the_largest_datagrams_and_many_clients(random.Random(3))
test_large_pooled_tables(random.Random(4))
test_the_largest_pool(random.Random(5))
test_a_large_mirrored_table(random.Random(6))
test_with_both_sides_no_answered_point_is_nearer_than_the_one_offered(random.Random(7))
test_the_longest_mirrored_reply()
