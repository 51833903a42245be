#!/usr/bin/env python3
"""Checks that receivers which no product could reach get their empty lists in under two seconds."""
import json
import os
import random
import subprocess

TOP_HZ = 3 * 10**12


def run(site, *options):
    start = os.times().children_user
    done = subprocess.run([os.environ["PROGRAM"], *options, "-"], capture_output=True, text=True,
                          input=json.dumps(site), check=True, timeout=20)
    seconds = os.times().children_user - start
    assert seconds < 2, seconds
    return done.stdout


def check(max_order, carriers, bands):
    dipole = {"height_m": 30, "pattern": "dipole", "null_depth_db": 30}
    site = {"max_order": max_order, "limit_dbm": -119, "antennas": [
        dict(dipole, name="tx", transmitters=[
            {"name": f"t{i}", "frequency_hz": hertz, "power_dbm": 44}
            for i, hertz in enumerate(carriers)]),
        dict(dipole, name="rx", east_m=3, receivers=[
            {"name": f"r{i:02}", "low_hz": low, "high_hz": high}
            for i, (low, high) in enumerate(bands)])]}

    _, _, *lists = run(site).split("\n\n")
    assert [listed.splitlines()[1:] for listed in lists] == [["None."]] * len(bands)
    assert run(site, "--verdict").splitlines() == [
        f"Verdicts, up to order {max_order}",
        "Receiver  Products  Total dBm  Limit dBm  Margin dB  More filter dB  Verdict  Note",
        *(f"r{i:02}              0          -    -119.00          -               0  pass"
          for i in range(len(bands)))]


def gaps(max_order, lowest, highest):
    """Returns each whole band that no mix of frequencies from lowest to highest can reach."""
    reached = sorted((added * lowest - taken * highest, added * highest - taken * lowest)
                     for added in range(max_order + 1) for taken in range(max_order + 1 - added))
    found, free = [], 1
    for low, high in reached + [(TOP_HZ + 1, TOP_HZ + 1)]:
        below = min(low - 1, TOP_HZ)
        if below >= max(free, 100000):
            found.append((free, below))
        free = max(free, high + 1)
    return found


# Every product of these UHF carriers is below 15 MHz or above 445 MHz.
check(7, [460000000 + 125000 * i for i in range(40)],
      [(154993750 + 100000 * i, 155006250 + 100000 * i) for i in range(20)])

# Each passband fills a gap, so it's 1 Hz out of reach. The widest spreads leave few gaps.
rng = random.Random(1)
for max_order in [*range(1, 16), 30, 101, 1000]:
    lowest = rng.randrange(10**6, 2 * 10**9)
    for spread in [0, 0.01, 0.9, 1.5]:
        highest = lowest + int(spread * lowest / max_order)
        carriers = [lowest, highest] + [rng.randint(lowest, highest) for _ in range(200)]
        bands = gaps(max_order, lowest, highest)
        check(max_order, carriers, rng.sample(bands, min(len(bands), 20)))
