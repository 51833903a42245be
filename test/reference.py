#!/usr/bin/env python3
"""Checks the built program's report on a crowded mast against a plain model of README.md."""
import collections
import itertools
import json
import math
import os
import random
import subprocess

# Peak gain, vertical and horizontal beamwidths, and front-to-back ratio.
PATTERNS = {"dipole": (2.15, None, 360, 0), "collinear": (8.15, 16, 360, 0),
            "yagi": (12, 45, 55, 20), "panel": (16, 10, 65, 25)}
MAX_ORDER = 4


def make_site(rng):
    def channel():
        return rng.choice([150, 300, 450]) * 10**6 + 12500 * rng.randrange(200)

    antennas = []
    for i in range(12):
        low = channel() - 6250
        antennas.append({
            "name": f"a{i}", "height_m": 10 + 2 * i,
            "east_m": rng.uniform(-2, 2), "north_m": rng.uniform(-2, 2),
            "azimuth_deg": rng.uniform(0, 360), "downtilt_deg": rng.uniform(-5, 15),
            "roll_deg": rng.choice([0, 0, 0, 45, -90]),
            "pattern": rng.choice(list(PATTERNS)), "null_depth_db": rng.uniform(20, 60),
            "transmitters": [{"name": f"t{i}{j}", "frequency_hz": channel(),
                              "power_dbm": rng.uniform(30, 50)} for j in "xy"],
            "receivers": [{"name": f"r{i}", "low_hz": low, "high_hz": low + 12500,
                           "intercept_dbm": rng.uniform(0, 30), "rejection_db": 30}]})
    return antennas


def view(a, b):
    """Returns the distance from a to b, a's gain that way, and whether that's in a's null."""
    def blend(u, v, angle):
        return [x * math.cos(angle) + y * math.sin(angle) for x, y in zip(u, v)]

    turn, tilt, roll = (math.radians(a[k]) for k in ("azimuth_deg", "downtilt_deg", "roll_deg"))
    level, right = [math.sin(turn), math.cos(turn), 0], [math.cos(turn), -math.sin(turn), 0]
    ahead, up = blend(level, [0, 0, 1], -tilt), blend([0, 0, 1], level, tilt)
    right, up = blend(right, up, -roll), blend(up, right, roll)
    offset = [b[k] - a[k] for k in ("east_m", "north_m", "height_m")]
    x, y, z = (sum(p * q for p, q in zip(axis, offset)) for axis in (ahead, right, up))
    distance = math.hypot(*offset)
    azimuth, elevation = math.atan2(y, x), math.asin(z / distance)

    peak, vertical, horizontal, back = PATTERNS[a["pattern"]]
    drop = -20 * math.log10(math.cos(math.pi / 2 * math.sin(elevation)) / math.cos(elevation))
    if vertical:
        drop = max(drop, min(12 * (math.degrees(elevation) / vertical) ** 2, 15))
    drop += min(12 * (math.degrees(azimuth) / horizontal) ** 2, back)
    return distance, peak - min(drop, a["null_depth_db"]), abs(math.degrees(elevation)) >= 80


def loss(a, b, hertz):
    if a is b:
        return 0
    (distance, gain_a, null_a), (_, gain_b, null_b) = view(a, b), view(b, a)
    free_space = 20 * math.log10(4 * math.pi * distance * hertz / 299792458)
    caps = [a["null_depth_db"]] * null_a + [b["null_depth_db"]] * null_b
    return min([max(free_space - gain_a - gain_b, 0)] + caps)


def expected_rows(antennas):
    """Returns a figure in dB for each row of the coupling table and of the receivers' tables."""
    signals = {t["name"]: (a, t) for a in antennas for t in a["transmitters"]}
    rows = {(name, b["name"]): loss(a, b, t["frequency_hz"])
            for name, (a, t) in signals.items() for b in antennas if a is not b}
    receivers = [(a, r) for a in antennas for r in a["receivers"]]
    signed = [(name, sign) for name in signals for sign in (1, -1)]
    for order in range(1, MAX_ORDER + 1):
        for parts in itertools.combinations_with_replacement(signed, order):
            if any((name, -sign) in parts for name, sign in parts):
                continue
            hertz = sum(sign * signals[name][1]["frequency_hz"] for name, sign in parts)
            for antenna, r in receivers:
                if r["low_hz"] <= hertz <= r["high_hz"]:
                    counts = collections.Counter(parts)
                    terms = frozenset((name, sign * n) for (name, sign), n in counts.items())
                    levels = [arriving(*signals[name], antenna, r) for name, _ in parts]
                    ways = len(set(itertools.permutations(parts))) / math.comb(order, order // 2)
                    level = sum(levels) - (order - 1) * r["intercept_dbm"] + 20 * math.log10(ways)
                    rows[r["name"], terms, hertz, order] = min(level, *levels)
    return rows


def arriving(source, transmitter, antenna, r):
    hertz = transmitter["frequency_hz"]
    rejection = 0 if r["low_hz"] <= hertz <= r["high_hz"] else r["rejection_db"]
    return transmitter["power_dbm"] - loss(source, antenna, hertz) - rejection


def printed_rows(report):
    _, coupling, *receivers = (section.splitlines() for section in report.split("\n\n"))
    for cells in map(str.split, coupling[2:]):
        yield (cells[0], cells[2]), float(cells[5])
    for title, _, *lines in receivers:
        for line in lines:
            megahertz, order, level, *words = line.replace("- ", "-").replace("+ ", "").split()
            terms = set()
            for word in set(words) - {"carrier", "saturated"}:
                times, _, name = word.lstrip("-").rpartition("*")
                terms.add((name, int(times or 1) * (-1 if word[0] == "-" else 1)))
            hertz = int(megahertz.replace(".", ""))
            yield (title.split()[1], frozenset(terms), hertz, int(order)), float(level)


antennas = make_site(random.Random(1))
report = subprocess.run([os.environ["PROGRAM"], "-"], check=True, capture_output=True, text=True,
                        input=json.dumps({"max_order": MAX_ORDER, "antennas": antennas})).stdout
expected, printed = expected_rows(antennas), list(printed_rows(report))
assert all(note in report for note in ("null cap", "saturated")), "the site misses a case"
assert collections.Counter(key for key, _ in printed) == collections.Counter(expected.keys())
for key, figure in printed:
    assert abs(figure - expected[key]) <= 0.0051, (key, figure, expected[key])
print(f"{len(printed)} rows agree")
