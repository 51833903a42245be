#!/usr/bin/env python3
"""Judges 40 repeaters at order 5, and then follows the advice for the worst receiver.

Then it reads a measurement for every pair of 400 antennas.
"""
import copy
import itertools
import json
import os
import random
import subprocess


def run(site, *options):
    """Returns the tables, as lists of rows, and the processor time that they took."""
    start = os.times().children_user
    done = subprocess.run([os.environ["PROGRAM"], *options, "-"], capture_output=True, text=True,
                          input=json.dumps(site))
    assert done.returncode in ((0, 4) if options else (0,)), (done.returncode, done.stderr)
    tables = [[line.split() for line in part.splitlines()[2:]] for part in done.stdout.split("\n\n")]
    return tables, os.times().children_user - start


def rerun(site, name, more_db=0, off=None):
    """Returns this receiver's row, without its note. The others are left out, to save time."""
    site = copy.deepcopy(site)
    for antenna in site["antennas"]:
        antenna["transmitters"] = [t for t in antenna["transmitters"] if t["name"] != off]
        antenna["receivers"] = [dict(r, rejection_db=r["rejection_db"] + more_db)
                                for r in antenna["receivers"] if r["name"] == name]
    return run(site, "--verdict")[0][0][0][:7]


rng = random.Random(1)
site = {"max_order": 5, "limit_dbm": -119, "antennas": [
    {"name": f"a{i}", "height_m": 10 + i, "east_m": rng.uniform(-2, 2), "pattern": "dipole",
     "null_depth_db": 40,
     "transmitters": [{"name": f"t{i}", "frequency_hz": hertz, "power_dbm": rng.uniform(40, 50)}],
     "receivers": [{"name": f"r{i:02}", "low_hz": hertz + 4993750, "high_hz": hertz + 5006250,
                    "rejection_db": 20.5, "duplexer_db": 70}]}
    for i, hertz in enumerate(rng.sample(range(460000000, 465000000, 12500), 40))]}

(_, _, *lists), report_seconds = run(site)
(verdicts, outages, *_), verdict_seconds = run(site, "--verdict")
assert [int(row[1]) for row in sorted(verdicts)] == [len(listed) for listed in lists]

# They take about the same. The rest is room for a busy machine.
assert verdict_seconds < 3 * report_seconds, (verdict_seconds, report_seconds)

name, *_, more_db, verdict = verdicts[0][:7]
assert verdict == "fail" and len(outages) == 5
assert rerun(site, name, int(more_db))[-1] == "pass"
assert rerun(site, name, int(more_db) - 1)[-1] == "fail"
for off, *expected in outages:
    row = rerun(site, name, off=off)
    assert [row[1], row[2], row[-1]] == expected, (off, row, expected)

print(f"{sum(map(len, lists))} products took {report_seconds:.1f} s to list, "
      f"and {verdict_seconds:.1f} s to judge")

# These are side by side, so no path is capped.
site = {"max_order": 1, "antennas": [
    {"name": f"a{i}", "height_m": 10, "east_m": i, "pattern": "dipole", "null_depth_db": 40,
     "transmitters": [{"name": f"t{i}", "frequency_hz": 460000000, "power_dbm": 40}]}
    for i in range(400)]}
pairs = itertools.combinations([antenna["name"] for antenna in site["antennas"]], 2)
figures = {frozenset(pair): number / 100 for number, pair in enumerate(pairs)}
measured = [{"between": rng.sample(sorted(pair), 2), "isolation_db": db}
            for pair, db in rng.sample(list(figures.items()), len(figures))]

_, estimated_seconds = run(site)
(_, paths), measured_seconds = run(dict(site, measured=measured))
assert len(paths) == 2 * len(figures)
for _, a, b, _, _, loss, note in paths:
    assert (float(loss), note) == (figures[frozenset((a, b))], "measured"), (a, b, loss, note)

# It takes about half as long again. A scan of the list for each path would take far more.
assert measured_seconds < 5 * estimated_seconds, (measured_seconds, estimated_seconds)
print(f"{len(measured)} measurements took {measured_seconds:.1f} s, "
      f"against {estimated_seconds:.1f} s with none")
