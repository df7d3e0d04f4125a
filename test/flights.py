#!/usr/bin/env python3
"""Compares `check` with a model written from README.md, on small worlds and on full files.

Nothing here is shared with the program. The model solves for the times at which a drone enters and
leaves each area. Lengths are whole millimetres, and times are fractions of seconds.
"""
import json
import math
import os
import random
import subprocess
from fractions import Fraction

PROGRAM = os.environ["PROGRAM"]
DAY = 1440
random.seed(1)


def edges(outline):
    return zip(outline, outline[1:] + outline[:1])


def root(n):
    """It's exact for a square. Any other root is much further than the error from any tie."""
    return Fraction(math.isqrt(n << 1200), 1 << 600)


def between(low, start, change, high):
    """The parts of a leg, from 0 to 1, where a steadily changing value is in the range."""
    if change == 0:
        return (0, 1) if low <= start <= high else (1, 0)
    return tuple(sorted([Fraction(low - start) / change, Fraction(high - start) / change]))


def common(*parts):
    return max(low for low, _ in parts), min(high for _, high in parts)


def is_inside(outline, x, y):
    passed = [(a, b) for a, b in edges(outline) if (a[1] > y) != (b[1] > y)]
    return sum(x < a[0] + (y - a[1]) * Fraction(b[0] - a[0], b[1] - a[1]) for a, b in passed) % 2


def parts_near(outline, margin, p, q):
    vx, vy = q[0] - p[0], q[1] - p[1]
    parts, cuts = [], {0, 1}
    for a, b in edges(outline):
        x, y, ex, ey = p[0] - a[0], p[1] - a[1], b[0] - a[0], b[1] - a[1]
        speed, toward, beyond = vx * vx + vy * vy, x * vx + y * vy, x * x + y * y - margin * margin
        if speed == 0:
            parts += [(0, 1)] if beyond <= 0 else []
        elif toward * toward >= speed * beyond:
            half = root(toward * toward - speed * beyond)
            parts.append(((-toward - half) / speed, (-toward + half) / speed))

        square, side, drift = ex * ex + ey * ey, ex * y - ey * x, ex * vy - ey * vx
        along = between(0, x * ex + y * ey, vx * ex + vy * ey, square)
        reach = margin * root(square)
        parts.append(common(along, between(-reach, side, drift, reach)))
        low, high = common(along, between(0, side, drift, 0), (0, 1))
        cuts |= {low, high} if low <= high else set()

    cuts = sorted(cuts)
    for low, high in zip(cuts, cuts[1:]):
        middle = Fraction(low + high) / 2
        if is_inside(outline, p[0] + vx * middle, p[1] + vy * middle):
            parts.append((low, high))
    return parts


def exposures(area, flight):
    """The closed intervals of time in which the area would block the flight if it were active."""
    found = []
    for p, q in zip(flight["waypoints"], flight["waypoints"][1:]):
        heights = common((0, 1), between(area["floor"], p[2], q[2] - p[2], area["ceiling"]))
        if heights[0] <= heights[1]:
            for part in parts_near(area["outline"], flight["margin"], p, q):
                low, high = common(part, heights)
                if low <= high:
                    found.append((p[3] + low * (q[3] - p[3]), p[3] + high * (q[3] - p[3])))
    return found


def clock(minute):
    return f"{minute % DAY // 60:02}:{minute % 60:02}"


def answer(areas, flight):
    depart, blocks, closed = flight["depart"], [], set()
    for area in areas:
        active = {(start + i) % DAY for start, length in area["hours"] for i in range(length)}
        entries = {}  # the first exposed instant in each minute of the flight
        for low, high in sorted(exposures(area, flight), reverse=True):
            entries |= {m: max(low, 60 * m) for m in range(low // 60, high // 60 + 1)}
        instants = [instant for m, instant in entries.items() if (depart + m) % DAY in active]
        if instants:
            leg = next(i for i, w in enumerate(flight["waypoints"]) if i and w[3] >= min(instants))
            blocks.append((math.floor(min(instants)), area["name"], leg))
        closed |= {d for d in set(range(DAY)) - closed if any((d + m) % DAY in active for m in entries)}

    if not blocks:
        return f"{flight['name']}: clear\n"
    text = f"{flight['name']}: blocked\n"
    for second, name, leg in sorted(blocks, key=lambda block: block[0]):
        text += f"  {name} at {clock(depart + second // 60)}:{second % 60:02}, on leg {leg}\n"
    later = [depart + delay for delay in range(1, DAY) if (depart + delay) % DAY not in closed]
    return text + (f"  next clear departure: {clock(later[0])}\n" if later else "  no departure is clear\n")


def run_check(areas, flights):
    """Areas are in whole metres, so `pack` leaves them as they are. Returns each flight's answer."""
    written_areas = [
        {
            "name": area["name"],
            "outline": [[x // 1000, y // 1000] for x, y in area["outline"]],
            "floor": area["floor"] // 1000,
            "ceiling": area["ceiling"] // 1000,
            "hours": [f"{clock(start)}-{clock(start + length)}" for start, length in area["hours"]],
        }
        for area in areas
    ]
    written_flights = [
        {
            "name": flight["name"],
            "depart": clock(flight["depart"]),
            "margin": flight["margin"] / 1000,
            "waypoints": [[x / 1000, y / 1000, z / 1000, t] for x, y, z, t in flight["waypoints"]],
        }
        for flight in flights
    ]
    with open("source.json", "w") as source, open("flights.json", "w") as day:
        json.dump({"areas": written_areas, "corridors": []}, source)
        json.dump({"flights": written_flights}, day)

    packed = subprocess.check_output([PROGRAM, "pack", "source.json", "-o", "air.bin"], text=True)
    assert packed.endswith(", 0 m² added\n")
    command = [PROGRAM, "check", "air.bin", "flights.json"]
    result = subprocess.run(command, capture_output=True, text=True, timeout=120)
    *answers, total = result.stdout.replace("\n ", "\0 ").splitlines()
    blocked = sum(": blocked" in text for text in answers)
    assert total == f"checked {len(flights)} flights: {blocked} blocked"
    assert len(answers) == len(flights) and result.returncode == min(blocked, 1)
    assert sorted(os.listdir()) == ["air.bin", "flights.json", "source.json"]
    return [text.replace("\0", "\n") + "\n" for text in answers]


def compare(areas, flights, sample_size):
    for flight, text in random.sample(list(zip(flights, run_check(areas, flights))), sample_size):
        assert text == answer(areas, flight), f"{flight}\ngave\n{text}but should give\n{answer(areas, flight)}"


def random_hours(count, longest):
    return [(random.randrange(DAY), random.randint(1, longest)) for _ in range(count)]


def random_flight(number, margin, steps, position):
    times = [sum(steps[:i]) for i in range(len(steps) + 1)]
    waypoints = [(*position(), time) for time in times]
    return {"name": f"F{number}", "depart": random.randrange(DAY), "margin": margin, "waypoints": waypoints}


def small_world(unit):
    """All is on a coarse grid, so that drones often just touch an area, and just as a minute ends."""
    shapes = [
        [(0, 0), (4, 0), (0, 3)],
        [(0, 0), (2, 0), (2, 2), (0, 2)],
        [(0, 0), (4, 0), (4, 4), (3, 4), (2, 1), (1, 4), (0, 4)],
    ]
    areas = []
    for i in range(4):
        x, y, floor = random.randint(-5, 1), random.randint(-5, 1), random.randint(0, 2)
        areas.append({
            "name": f"A{i}",
            "outline": [((x + dx) * unit, (y + dy) * unit) for dx, dy in random.choice(shapes)],
            "floor": floor * unit,
            "ceiling": (floor + random.randint(0, 3)) * unit,
            "hours": random_hours(*random.choice([(1, DAY - 1), (3, 300), (200, 4)])),
        })

    def position():
        nudge = random.choice([0, 0, 0, 0, 1, -1])
        return [random.randint(low, high) * unit + nudge for low, high in [(-6, 6), (-6, 6), (0, 3)]]

    flights = []
    for i in range(40):
        steps = random.choices([1, 7, 30, 60, 120, 240, 3600], k=random.randint(1, 4))
        flights.append(random_flight(i, random.choice([0, 0, 1, 2, 5]) * unit, steps, position))
    compare(areas, flights, len(flights))


def full_file(count, corners, radius, hours, margin):
    """A thousand flights of 50 waypoints, each of which criss-crosses the whole map all day."""
    def point():
        return [1000 * random.randint(-50_000, 50_000) for _ in "xy"]

    areas = []
    for i in range(count):
        x, y = point()
        rays = [(radius * random.uniform(0.3, 1), math.tau * k / corners) for k in range(corners)]
        outline = [(x + 1000 * round(r * math.cos(a)), y + 1000 * round(r * math.sin(a))) for r, a in rays]
        areas.append({"name": f"A{i}", "outline": outline, "floor": 50_000, "ceiling": 150_000, "hours": hours()})

    flights = []
    for i in range(1000):
        steps = [random.randint(1700, 1763) for _ in range(49)]
        flights.append(random_flight(i, margin, steps, lambda: [*point(), random.randrange(200_000)]))
    compare(areas, flights, sample_size=1)
    assert os.path.getsize("air.bin") > 63_000


for unit in [1000, 7000, 160_000_001_000] * 8:
    small_world(unit)

full_file(count=1070, corners=3, radius=1000, hours=lambda: random_hours(1, 3), margin=20_000)
full_file(count=31, corners=255, radius=30_000, hours=lambda: random_hours(1, 3), margin=500_000)
