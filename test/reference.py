#!/usr/bin/env python3
"""Checks the built program's report and verdicts, on many masts, against a plain model."""
import collections
import copy
import itertools
import json
import math
import os
import random
import re
import subprocess
from decimal import Decimal

# Peak gain, vertical and horizontal beamwidths, and front-to-back ratio.
PATTERNS = {"dipole": (2.15, None, 360, 0), "collinear": (8.15, 16, 360, 0),
            "yagi": (12, 45, 55, 20), "panel": (16, 10, 65, 25)}
NEAR_FIELD_WAVELENGTHS = {"dipole": 1, "yagi": 5, "collinear": 20, "panel": 50}
DEFAULTS = {"east_m": 0, "north_m": 0, "azimuth_deg": 0, "downtilt_deg": 0, "roll_deg": 0,
            "transmitters": [], "receivers": [], "rejection_db": 0, "duplexer_db": 0,
            "measured": []}
LIGHT = 299792458

Product = collections.namedtuple("Product", "hertz order level note signals")
seen = collections.Counter()  # How often each case that's worth trying has come up.


def crowded_site(rng):
    def channel():
        return rng.choice([150, 300, 450]) * 10**6 + 12500 * rng.randrange(200)

    antennas = []
    for i in range(12):
        low = channel() - 6250
        antennas.append({
            "name": f"a{i}", "height_m": 10 + 2 * i,
            "east_m": rng.uniform(-2, 2), "north_m": rng.uniform(-2, 2),
            "azimuth_deg": rng.uniform(0, 360), "downtilt_deg": rng.uniform(-5, 15),
            "roll_deg": rng.choice([0, 0, 0, 45, -90]),
            "pattern": rng.choice(list(PATTERNS)), "null_depth_db": rng.uniform(20, 60),
            "transmitters": [{"name": f"t{i}{j}", "frequency_hz": channel(),
                              "power_dbm": rng.uniform(30, 50)} for j in "xy"],
            "receivers": [{"name": f"r{i}", "low_hz": low, "high_hz": low + 12500,
                           "intercept_dbm": rng.uniform(0, 30), "rejection_db": 30,
                           "duplexer_db": 75 * (i % 2)}]})
    return {"max_order": 4, "antennas": antennas}


def wideband_site(rng):
    """Returns a site with one very long list."""
    site = dict(crowded_site(rng), max_order=3)
    site["antennas"][0]["receivers"][0].update(low_hz=1, high_hz=3 * 10**12)
    return site


def small_site(rng, max_order):
    """Returns a site whose round numbers make ties, stacks and products on a band's edge."""
    def channel():
        return rng.randrange(1, 9) * 50 * 10**6

    def name(kind):
        return f"{rng.choice('abAB')}{kind}{next(numbers)}"

    def angle():
        return rng.choice([0, 0, 10, 90, -180, rng.uniform(-360, 360)])

    numbers = itertools.count(8)
    places = list(itertools.product([0, 0.3, -4], [0, 2], [0, 0.5, 3, 30]))
    antennas = [{"name": name("a"), "east_m": east, "north_m": north, "height_m": height,
                 "azimuth_deg": angle(), "downtilt_deg": angle(), "roll_deg": angle(),
                 "pattern": rng.choice(list(PATTERNS)),
                 "null_depth_db": rng.choice([0, 30, 1000, rng.uniform(0, 80)]),
                 "transmitters": [], "receivers": []}
                for east, north, height in rng.sample(places, rng.randint(1, 5))]
    for _ in range(rng.randint(0, 5 if max_order <= 5 else 3)):
        rng.choice(antennas)["transmitters"].append({
            "name": name("t"), "frequency_hz": channel(),
            "power_dbm": rng.choice([0, 40, rng.uniform(-30, 60)])})
    for _ in range(rng.randint(0, 3)):
        edges = sorted(channel() + rng.choice([0, 0, 1, -1]) for _ in range(2))
        rng.choice(antennas)["receivers"].append({
            "name": name("r"), "low_hz": edges[0], "high_hz": edges[1],
            "intercept_dbm": rng.choice([20, rng.uniform(-30, 40)]),
            "rejection_db": rng.choice([0, 25]),
            "duplexer_db": rng.choice([0, 0, 80, 1000, rng.uniform(0, 100)])})
    return {"max_order": max_order, "antennas": antennas}


def packed_site(rng):
    """Returns a site whose receivers hear many transmitters' products, but seldom a carrier."""
    site = dict(crowded_site(rng), max_order=3)
    del site["antennas"][4:]
    for antenna in site["antennas"]:
        for transmitter in antenna["transmitters"]:
            transmitter["frequency_hz"] = 150 * 10**6 + 25000 * rng.randrange(40)
        hertz = 150 * 10**6 + 25000 * rng.randrange(40)
        antenna["receivers"][0].update(low_hz=hertz, high_hz=hertz)
    return site


def with_measurements(site, rng):
    """Returns the site, with a figure for none, some or all of its pairs of antennas."""
    share = rng.choice([0, 0.3, 0.6, 1])
    return dict(site, measured=[
        {"between": rng.sample([a["name"], b["name"]], 2),
         "isolation_db": rng.choice([0, 30, 1000, rng.uniform(0, 60), rng.uniform(0, 120)])}
        for a, b in itertools.combinations(site["antennas"], 2) if rng.random() < share])


def without_some_intercepts(site, rng):
    site = copy.deepcopy(site)
    for r in (r for a in site["antennas"] for r in a["receivers"]):
        if rng.random() < 0.4:
            del r["intercept_dbm"]
    return site


def rewritten(value, rng):
    """Returns the same site, with its lists and fields shuffled and its defaults left out."""
    if isinstance(value, list):
        return [rewritten(item, rng) for item in rng.sample(value, len(value))]
    if isinstance(value, dict):
        fields = rng.sample(list(value.items()), len(value))
        return {key: rewritten(item, rng) for key, item in fields if DEFAULTS.get(key) != item}
    return value


def view(a, b):
    """Returns the distance, azimuth and elevation from a to b, a's gain, and if it's in a null."""
    def blend(u, v, angle):
        return [x * math.cos(angle) + y * math.sin(angle) for x, y in zip(u, v)]

    turn, tilt, roll = (math.radians(a[k]) for k in ("azimuth_deg", "downtilt_deg", "roll_deg"))
    level, right = [math.sin(turn), math.cos(turn), 0], [math.cos(turn), -math.sin(turn), 0]
    ahead, up = blend(level, [0, 0, 1], -tilt), blend([0, 0, 1], level, tilt)
    right, up = blend(right, up, -roll), blend(up, right, roll)
    offset = [b[k] - a[k] for k in ("east_m", "north_m", "height_m")]
    x, y, z = (sum(p * q for p, q in zip(axis, offset)) for axis in (ahead, right, up))
    distance = math.hypot(*offset)
    azimuth = math.degrees(math.atan2(y, x))
    elevation = round(math.degrees(math.atan2(z, math.hypot(x, y))), 10)

    peak, vertical, horizontal, back = PATTERNS[a["pattern"]]
    drop = math.inf
    if abs(elevation) < 90:
        drop = -20 * math.log10(math.cos(math.pi / 2 * z / distance) * distance / math.hypot(x, y))
    if vertical:
        drop = max(drop, min(12 * (elevation / vertical) ** 2, 15))
    drop += min(12 * (azimuth / horizontal) ** 2, back)
    return distance, azimuth, elevation, peak - min(drop, a["null_depth_db"]), abs(elevation) >= 80


def measurement(site, a, b):
    return next((entry["isolation_db"] for entry in site.get("measured", [])
                 if set(entry["between"]) == {a["name"], b["name"]}), None)


def path(site, a, b, hertz):
    """Returns the free-space loss, the loss before the null cap, and the loss after it."""
    (distance, _, _, gain_a, null_a), (*_, gain_b, null_b) = view(a, b), view(b, a)
    free_space = 20 * math.log10(4 * math.pi * distance * hertz / LIGHT)
    uncapped = measurement(site, a, b)
    if uncapped is None:
        uncapped = max(free_space - gain_a - gain_b, 0)
    caps = [a["null_depth_db"]] * null_a + [b["null_depth_db"]] * null_b
    return free_space, uncapped, min([uncapped] + caps)


def is_close(a, b, hertz):
    wavelengths = view(a, b)[0] * hertz / LIGHT
    return any(wavelengths < NEAR_FIELD_WAVELENGTHS[end["pattern"]] for end in (a, b))


def arriving(site, source, transmitter, antenna, r):
    hertz = transmitter["frequency_hz"]
    loss = 0 if source is antenna else path(site, source, antenna, hertz)[2]
    is_inside = r["low_hz"] <= hertz <= r["high_hz"]
    rejection = 0 if is_inside else r["rejection_db"]
    duplexer = r["duplexer_db"] if source is antenna and not is_inside else 0
    if r["duplexer_db"]:
        seen.update({"behind a duplexer": duplexer > 0, "around a duplexer": source is not antenna,
                     "through a duplexer": source is antenna and is_inside})
    return transmitter["power_dbm"] - loss - rejection - duplexer


def megahertz(hertz):
    return f"{hertz // 10**6}.{hertz % 10**6:06}"


def direction_rows(antennas):
    for a, b in itertools.permutations(antennas, 2):
        distance, azimuth, elevation, gain, is_in_null = view(a, b)
        if abs(round(elevation, 2)) == 90:
            azimuth = "-"
        elif round(azimuth, 2) == -180:
            azimuth = 180
        seen.update({"on the axis": azimuth == "-", "straight behind": azimuth == 180,
                     "in a null": is_in_null, "on a null's edge": abs(elevation) == 80})
        yield [a["name"], b["name"], distance, azimuth, elevation, gain] + ["in null"] * is_in_null


def coupling_rows(site, antennas, signals):
    for (a, t), b in itertools.product(signals, antennas):
        if a is b:
            continue
        hertz = t["frequency_hz"]
        free_space, uncapped, loss = path(site, a, b, hertz)
        is_near = is_close(a, b, hertz)
        is_measured = measurement(site, a, b) is not None
        notes = [f"null cap, from {uncapped:.2f}"] * (loss < uncapped)
        notes += ["measured"] if is_measured else ["near field"] * is_near
        seen.update({"null cap": loss < uncapped, "near field": is_near, "far field": not is_near,
                     "no loss": uncapped == 0})
        if is_measured:
            estimate = path({}, a, b, hertz)[2]
            seen.update({"measured higher": loss > estimate, "measured lower": loss < estimate,
                         "measured and capped": loss < uncapped, "measured and near": is_near})
        note = ["; ".join(notes)] if notes else []
        yield [t["name"], a["name"], b["name"], megahertz(hertz), free_space, loss] + note


def mixes(signals, max_order):
    """Returns each mix's frequency and parts. A part is a signal's position and a sign."""
    signed = [(at, sign) for at in range(len(signals)) for sign in (1, -1)]
    return [(sum(sign * signals[at][1]["frequency_hz"] for at, sign in parts), parts)
            for order in range(1, max_order + 1)
            for parts in itertools.combinations_with_replacement(signed, order)
            if not any((at, -sign) in parts for at, sign in parts)]


def products(site, signals, all_mixes, antenna, r):
    """Returns the receiver's products, by their formulas."""
    carriers = [arriving(site, a, t, antenna, r) for a, t in signals]
    found = {}
    for hertz, parts in all_mixes:
        if not r["low_hz"] <= hertz <= r["high_hz"]:
            continue
        order, counts = len(parts), collections.Counter(parts)
        formula = ""
        for at, sign in sorted(counts, key=lambda part: (-part[1], part[0])):
            times = f"{counts[at, sign]}*" if counts[at, sign] > 1 else ""
            formula += f" {'+' if sign > 0 else '-'} {times}{signals[at][1]['name']}"
        ways = math.factorial(order) / math.prod(map(math.factorial, counts.values()))
        levels = [carriers[at] for at, _ in parts]
        level = sum(levels) - (order - 1) * r.get("intercept_dbm", 20)
        level += 20 * math.log10(ways / math.comb(order, order // 2))
        note = ["carrier"] if order == 1 else ["saturated"] * (level > min(levels))
        seen.update(note + [f"order {order}"] + ["on a band's edge"] * (hertz == r["high_hz"]))
        found[formula[3:]] = Product(hertz, order, min(level, *levels), note,
                                     {at for at, _ in parts})
    return found


def cells(lines):
    return [re.split(r"  +", line.strip()) for line in lines]


def check_section(section, title, headings, rows):
    """Checks every cell in its place. Text is exact, and a figure is rounded to two places."""
    printed_title, *lines = section
    assert printed_title == title, (printed_title, title)
    expected = [headings.split(",")] + rows if rows else [["None."]]
    assert len(lines) == len(expected), (title, len(lines), len(expected))
    for printed, row in zip(cells(lines), expected):
        assert len(printed) == len(row), (printed, row)
        for text, value in zip(printed, row):
            if isinstance(value, str):
                assert text == value, (printed, row)
            else:
                assert re.fullmatch(r"(?!-0\.00)-?\d+\.\d\d", text), (printed, row)
                assert abs(float(text) - value) <= 0.0051, (printed, row)
    seen["rows"] += len(rows)


def check_ranking(listed):
    """Checks that the strongest is first. Levels that differ only by rounding may go either way."""
    for above, below in zip(listed, listed[1:]):
        assert above.level >= below.level - 1e-9, (above, below)

        # With a note, a product has a carrier's own level, so these ties are exact.
        if above.level == below.level and above.note and below.note:
            assert (above.order, above.hertz) <= (below.order, below.hertz), (above, below)
            seen["tie"] += 1


def run(site, options=(), exit_code=0):
    done = subprocess.run([os.environ["PROGRAM"], *options, "-"], capture_output=True, text=True,
                          input=json.dumps(site))
    assert done.returncode == exit_code, (done.returncode, done.stderr)
    return done.stdout


def check(site, rng):
    report = run(site)
    assert run(rewritten(site, rng)) == report, "the order of the file changed the report"

    antennas = sorted(site["antennas"], key=lambda a: a["name"])
    signals = sorted(((a, t) for a in antennas for t in a["transmitters"]),
                     key=lambda signal: (signal[1]["frequency_hz"], signal[1]["name"]))
    receivers = sorted(((a, r) for a in antennas for r in a["receivers"]),
                       key=lambda receiver: receiver[1]["name"])
    directions, coupling, *sections = (part.splitlines() for part in report.split("\n\n"))
    check_section(directions, "Directions, in the frame of the first antenna",
                  "From,To,Distance m,Azimuth,Elevation,Gain dBi,Note",
                  list(direction_rows(antennas)))
    check_section(coupling, "Coupling", "Transmitter,From,To,MHz,Free space dB,Loss dB,Note",
                  list(coupling_rows(site, antennas, signals)))

    assert len(sections) == len(receivers)
    all_mixes = mixes(signals, site["max_order"])
    for section, (antenna, r) in zip(sections, receivers):
        expected = products(site, signals, all_mixes, antenna, r)
        formulas = [row[3] for row in cells(section[2:])]
        assert sorted(formulas) == sorted(expected), set(formulas) ^ set(expected)
        listed = [expected[formula] for formula in formulas]
        check_ranking(listed)
        band = f"{megahertz(r['low_hz'])} to {megahertz(r['high_hz'])} MHz"
        check_section(
            section,
            f"Receiver {r['name']} on {antenna['name']}, {band}, up to order {site['max_order']}",
            "MHz,Order,Level dBm,Product,Note",
            [[megahertz(p.hertz), str(p.order), p.level, formula] + p.note
             for formula, p in zip(formulas, listed)])


def total_dbm(levels):
    """Adds the milliwatts as decimals, which can be as small as any level needs."""
    milliwatts = [Decimal(10 ** (level % 10 / 10)).scaleb(int(level // 10)) for level in levels]
    return float(10 * Decimal(sum(milliwatts)).log10())


def verdict_note(site, signals, antenna, r, listed):
    """Returns the last cell of the verdict on these products, in a list that's empty if it is."""
    used = {at for p in listed for at in p.signals}
    close = {at for at, (a, t) in enumerate(signals)
             if a is not antenna and is_close(a, antenna, t["frequency_hz"])}
    rough = {at for at in close if measurement(site, signals[at][0], antenna) is None}
    seen.update({"rests on near field": bool(used & rough),
                 "a near bystander": bool(rough and not used & rough),
                 "near but measured": bool(used & close and not used & rough)})
    is_mixed, intercept = any(p.order > 1 for p in listed), r.get("intercept_dbm")
    notes = ["near field"] * bool(used & rough)
    notes += ["default intercept"] * (is_mixed and intercept is None)
    seen.update({"just the default intercept": notes == ["default intercept"],
                 "both notes": len(notes) == 2, "an entered 20": is_mixed and intercept == 20,
                 "only carriers": bool(listed) and not is_mixed and intercept is None})
    return ["; ".join(notes)] if notes else []


def verdict_tables(site):
    """Returns the rows of the verdicts, and each failing receiver's name and rows."""
    def heard(signals, antenna, r):
        return [p.level for p in products(site, signals, mixes_of(signals), antenna, r).values()]

    def mixes_of(signals):
        names = tuple(t["name"] for _, t in signals)
        if names not in cache:
            cache[names] = mixes(signals, site["max_order"])
        return cache[names]

    def shown(value):
        return value if math.isfinite(value) else "-"

    cache, verdicts, outages = {}, [], {}
    signals = [(a, t) for a in site["antennas"] for t in a["transmitters"]]
    for antenna, r in ((a, r) for a in site["antennas"] for r in a["receivers"]):
        def passes_with(more):
            deeper = dict(r, rejection_db=r["rejection_db"] + more)
            return total_dbm(heard(signals, antenna, deeper)) <= limit

        limit, levels = r.get("limit_dbm", site["limit_dbm"]), heard(signals, antenna, r)
        total, most = total_dbm(levels), math.floor(1000 - r["rejection_db"])
        more = next(filter(passes_with, range(most + 1))) if passes_with(most) else "no help"
        listed = products(site, signals, mixes_of(signals), antenna, r).values()
        note = verdict_note(site, signals, antenna, r, listed)
        verdicts.append([r["name"], str(len(levels)), shown(total), limit, shown(limit - total),
                         str(more), "pass" if total <= limit else "fail"] + note)
        seen.update({"nothing heard": not levels, "a pass": bool(levels) and more == 0,
                     "no help": more == "no help", "more filter": more not in (0, "no help")})
        if total <= limit:
            continue

        rows = []
        for off in signals:
            left = heard([signal for signal in signals if signal is not off], antenna, r)
            if len(left) < len(levels):
                rest = total_dbm(left)
                rows.append([off[1]["name"], str(len(left)), shown(rest),
                             "pass" if rest <= limit else "fail"])
        rows.sort(key=lambda row: (-math.inf if row[2] == "-" else round(row[2], 2), row[0]))
        outages[r["name"]] = rows[:5]
        seen.update({"over five rows": len(rows) > 5, "a bystander": len(rows) < len(signals),
                     "cured by an outage": rows[0][3] == "pass"})

    verdicts.sort(key=lambda row: (math.inf if row[4] == "-" else round(row[4], 2), row[0]))
    return verdicts, [(row[0], outages[row[0]]) for row in verdicts if row[0] in outages]


def check_verdicts(unlimited, rng):
    site = dict(copy.deepcopy(unlimited), limit_dbm=rng.uniform(-130, -60))
    for r in (r for a in site["antennas"] for r in a["receivers"]):
        if rng.random() < 0.6:
            r["limit_dbm"] = rng.uniform(-100, 0)
    assert run(site) == run(unlimited), "limits changed the report"

    verdicts, outages = verdict_tables(site)
    exit_code = 4 if outages else 0
    printed = run(site, ["--verdict"], exit_code)
    assert run(rewritten(site, rng), ["--verdict"], exit_code) == printed
    first, *sections = (part.splitlines() for part in printed.split("\n\n"))
    check_section(first, f"Verdicts, up to order {site['max_order']}",
                  "Receiver,Products,Total dBm,Limit dBm,Margin dB,More filter dB,Verdict,Note",
                  verdicts)
    assert len(sections) == len(outages)
    for section, (name, rows) in zip(sections, outages):
        check_section(section, f"Receiver {name}, with one transmitter off",
                      "Transmitter,Products,Total dBm,Verdict", rows)


rng = random.Random(1)
sites = [crowded_site(rng), wideband_site(rng)]
sites += [small_site(rng, 1 + number % 9) for number in range(360)]

# The model tries each filter and each outage from scratch, so it judges smaller sites.
judged = [dict(crowded_site(rng), max_order=3)] + [packed_site(rng) for _ in range(40)]
judged += [small_site(rng, 1 + number % 5) for number in range(200)]

sites += [with_measurements(site, rng) for site in sites[:180]]
judged += [with_measurements(site, rng) for site in judged[21:141]]
for checker, site in [(check, s) for s in sites] + [(check_verdicts, s) for s in judged]:
    site = without_some_intercepts(site, rng)
    try:
        checker(site, rng)
    except Exception:
        print("This site failed:", json.dumps(site))
        raise

cases = ["on the axis", "straight behind", "in a null", "on a null's edge", "null cap", "near field",
         "no loss", "carrier", "saturated", "tie", "on a band's edge", "order 9",
         "behind a duplexer", "around a duplexer", "through a duplexer", "nothing heard", "a pass",
         "no help", "more filter", "over five rows", "a bystander", "cured by an outage",
         "measured higher", "measured lower", "measured and capped", "measured and near",
         "far field", "rests on near field", "a near bystander", "near but measured",
         "just the default intercept", "both notes", "an entered 20", "only carriers"]
assert all(seen[case] >= 10 for case in cases), f"the sites miss a case: {seen}"
print(f"{seen['rows']} rows of {len(sites) + len(judged)} sites agree")
