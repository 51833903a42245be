#!/usr/bin/env python3
"""Checks that receivers which no product could reach get their empty lists in under two seconds."""
import json
import os
import subprocess


def run(site, *options):
    start = os.times().children_user
    done = subprocess.run([os.environ["PROGRAM"], *options, "-"], capture_output=True, text=True,
                          input=json.dumps(site), check=True, timeout=20)
    seconds = os.times().children_user - start
    assert seconds < 2, seconds
    return done.stdout


def check(max_order, carriers, bands):
    dipole = {"height_m": 30, "pattern": "dipole", "null_depth_db": 30}
    site = {"max_order": max_order, "limit_dbm": -119, "antennas": [
        dict(dipole, name="tx", transmitters=[
            {"name": f"t{i}", "frequency_hz": hertz, "power_dbm": 44}
            for i, hertz in enumerate(carriers)]),
        dict(dipole, name="rx", east_m=3, receivers=[
            {"name": f"r{i:02}", "low_hz": low, "high_hz": high}
            for i, (low, high) in enumerate(bands)])]}

    _, _, *lists = run(site).split("\n\n")
    assert [listed.splitlines()[1:] for listed in lists] == [["None."]] * len(bands)
    assert run(site, "--verdict").splitlines() == [
        f"Verdicts, up to order {max_order}",
        "Receiver  Products  Total dBm  Limit dBm  Margin dB  More filter dB  Verdict  Note",
        *(f"r{i:02}              0          -    -119.00          -               0  pass"
          for i in range(len(bands)))]


# Every product of these UHF carriers is below 15 MHz or above 445 MHz.
check(7, [460000000 + 125000 * i for i in range(40)],
      [(154993750 + 100000 * i, 155006250 + 100000 * i) for i in range(20)])
