#!/usr/bin/env python3
"""Packs sources that fill the format, and judges each file with a reader written from FORMAT.md.

Nothing here is shared with the program. Lengths are whole millimetres, so the geometry is exact.
"""
import json
import math
import os
import random
import struct
import subprocess
import zlib

PROGRAM = os.environ["PROGRAM"]
EAST, NORTH = 150_000_000, 9_750_000_000  # in Rwanda, on a UTM grid
CELL = 5_000_000
HALF_WIDTH = 100_000
random.seed(1)


def blob(x, y, radius, corners):
    waves = [(k, random.uniform(0, math.tau), 0.15 * random.random() / k) for k in (2, 3, 7, 19)]
    outline = []
    for i in range(corners):
        angle = math.tau * i / corners
        reach = radius * (1 + sum(size * math.sin(k * angle + phase) for k, phase, size in waves))
        reach += random.uniform(-2000, 2000)
        outline.append((round(x + reach * math.cos(angle)), round(y + reach * math.sin(angle))))
    return outline


def read_file(data, floor, ceiling):
    assert data[:4] == b"ASP1" and data[-4:] == struct.pack("<I", zlib.crc32(data[:-4]))
    areas = []
    for i in range(struct.unpack_from("<H", data, 4)[0]):
        *box, at = struct.unpack_from("<4iH", data, 6 + 18 * i)
        name = data[at + 1 : at + 1 + data[at]].decode()
        at += 1 + data[at]
        assert struct.unpack_from("<2iB2H", data, at) == (floor, ceiling, 1, 22 * 60, 6 * 60)
        at += 13
        corners = [struct.unpack_from("<2i", data, at + 1 + 8 * k) for k in range(data[at])]
        xs, ys = zip(*corners)
        assert box == [min(xs), min(ys), max(xs), max(ys)]
        areas.append((name, [(1000 * x, 1000 * y) for x, y in corners]))
    return areas


def edges(outline):
    return zip(outline, outline[1:] + outline[:1])


def side(a, b, c):
    return (b[0] - a[0]) * (c[1] - a[1]) - (b[1] - a[1]) * (c[0] - a[0])


def covers(outline, p):
    is_inside = False
    for a, b in edges(outline):
        if min(a[1], b[1]) <= p[1] <= max(a[1], b[1]):
            if side(a, b, p) == 0 and min(a[0], b[0]) <= p[0] <= max(a[0], b[0]):
                return True
            if (a[1] > p[1]) != (b[1] > p[1]) and (side(a, b, p) > 0) == (b[1] > a[1]):
                is_inside = not is_inside
    return is_inside


def crosses(a, b, c, d):
    return side(a, b, c) * side(a, b, d) < 0 and side(c, d, a) * side(c, d, b) < 0


def is_proper(outline):
    """It runs counterclockwise, no edges cross, and a corner is on no edge but its own two."""
    def has(a, b, p):
        return side(a, b, p) == 0 and min(a, b) <= p <= max(a, b)

    pairs = list(edges(outline))
    return (
        sum(side(outline[0], a, b) for a, b in pairs) > 0
        and not any(crosses(a, b, c, d) for a, b in pairs for c, d in pairs)
        and all(sum(has(a, b, p) for a, b in pairs) == 2 for p in outline)
    )


def gap(outline, row):
    """The distance from a route that runs along the row, or 0 if the outline is on it."""
    ys = [y for _, y in outline]
    return max(min(ys) - row, row - max(ys), 0)


def run(*arguments):
    return subprocess.run([PROGRAM, *arguments], check=True, capture_output=True, text=True).stdout


def check(outlines, corridor_rows, sample_size, margin=0):
    """Each corridor runs east along one of the rows, for 2,000 km.

    With a height margin, the corridors are overhead, at a height that only the margin reaches.
    """
    def in_metres(points):
        return [[x / 1000, y / 1000] for x, y in points]

    heights = {"floor": 1400.5, "ceiling": 2000.5}
    floor, ceiling = math.floor(1400.5 - margin), math.ceil(2000.5 + margin)
    overhead = {"floor": 2000.5 + margin, "ceiling": 2100 + margin}
    source = {
        "areas": [
            {"name": f"A{i}", "outline": in_metres(outline), "hours": ["22:00-06:00"], **heights}
            for i, outline in enumerate(outlines)
        ],
        "corridors": [
            {
                "name": f"C{y}",
                "route": in_metres((EAST + k * CELL, y) for k in range(-200, 200)),
                "width": 2 * HALF_WIDTH / 1000,
                **(overhead if margin else heights),
            }
            for y in corridor_rows
        ],
    }
    with open("source.json", "w") as file:
        json.dump(source, file)

    options = ["--height-margin", str(margin)] if margin else []
    run("pack", "source.json", "--out", "air.bin", *options)
    with open("air.bin", "rb") as file:
        data = file.read()
    packed = read_file(data, floor, ceiling)
    assert [name for name, _ in packed] == [area["name"] for area in source["areas"]]

    for original, (name, outline) in zip(outlines, packed):
        assert is_proper(outline), f"{name} is tangled or runs clockwise"
        for a, b in random.sample(list(edges(original)), min(sample_size, len(original))):
            assert covers(outline, a), f"{name} has lost {a}"
            assert not any(crosses(a, b, c, d) for c, d in edges(outline)), f"{name} is cut at {a}"
        for y in corridor_rows:
            before, after = gap(original, y), gap(outline, y)
            if before > HALF_WIDTH:
                assert after > HALF_WIDTH, f"{name} closes C{y}"
            else:
                assert after > 0 and after >= before - 2000, f"{name} has grown toward C{y}"

    for _ in range(50):
        x, y = random.choice(random.choice(packed)[1])
        p = (x + random.randint(-1, 1), y + random.randint(-1, 1))
        restriction = f"{floor} to {ceiling} m, 22:00-06:00"
        lines = [f"{name}: {restriction}\n" for name, o in packed if covers(o, p)]
        answer = run("query", "air.bin", str(p[0] / 1000), str(p[1] / 1000), str(floor), "05:59")
        assert answer == ("".join(lines) or "no restrictions\n"), p

    return len(data), packed


# So many areas that the bytes leave only four or five corners each, between rows of corridors.
grid = [blob(EAST + i % 30 * CELL, NORTH + i // 30 * CELL, 1_800_000, 100) for i in range(900)]
grid_rows = [NORTH + row * CELL - CELL // 2 for row in range(31)]
size, _ = check(grid, grid_rows, sample_size=100)
assert 65_535 - 8 < size <= 65_535

# One finely drawn national park. A corridor is three metres from it, and it reaches into another.
park = blob(EAST, NORTH, 40_000_000, 200_000)
rows = [max(y for _, y in park) + HALF_WIDTH + 3000, min(y for _, y in park) - HALF_WIDTH // 2]
_, [(_, outline)] = check([park], rows, sample_size=5000)
assert len(outline) == 255

# The grid again, with a height margin that takes every floor below zero.
size, _ = check(grid, grid_rows, sample_size=100, margin=1500.25)
assert 65_535 - 8 < size <= 65_535
