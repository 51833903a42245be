# Reviews

## 2027-01-07, of 6235ac3
I found one bug, which is slowness. I saw no wrong figure and no panic.

### Bug: minutes of work for receivers that no product can reach
**Input.** 40 UHF transmitters and 20 VHF receivers, at order 7. This prints the site:

    import json
    antenna = {"height_m": 30, "pattern": "dipole", "null_depth_db": 30}
    print(json.dumps({"max_order": 7, "antennas": [
        dict(antenna, name="uhf", transmitters=[
            {"name": f"t{i}", "frequency_hz": 460000000 + 125000 * i, "power_dbm": 44}
            for i in range(40)]),
        dict(antenna, name="vhf", east_m=3, receivers=[
            {"name": f"r{i}", "low_hz": 154993750 + 100000 * i, "high_hz": 155006250 + 100000 * i}
            for i in range(20)])]}))

**The right answer** is `None.` under each receiver, within seconds. The carriers span under 5 MHz,
so up to order 7 every product is below 15 MHz or above 445 MHz. A few lines of Python that count a
band's products exactly gave 0 for all 20 receivers in under a millisecond.

**The program** gave that answer after 232 seconds, and printed nothing until then. It took 1.2 s at
order 5, and 16 s at order 6.

README.md does warn that an empty list can be slow. I count it anyway, since the owner's decision in
NOTES.md was not to refuse a job or leave products out, and a quick answer here needs neither.

### For the owner to decide
README.md or NOTES.md allows each of these, but each could hurt a user. Unless it says otherwise,
the site has two dipoles with 30 dB nulls, one sending 47 dBm at 155 and 156 MHz, and the other with
a 12.5 kHz receiver at 154 MHz whose limit is -119 dBm. The order is 3.

1. **A stacked pair's measurement is capped.** This is NOTES.md's open question. With the dipoles
   10 m apart, 55 dB measured and a 30 dB filter, the receiver fails by 40 dB and is told to add
   14 dB of filter. Moved 1.8 m sideways, with the same measurement, it passes by 35 dB. `--verdict`
   doesn't say that the measurement was set aside.
2. **A verdict doesn't say when it rests on a rough figure.** With two panels back to back and 0.3 m
   apart, and a 50 dB filter, the receiver passes by 1.45 dB. Only the report says `near field`, and
   0.5 dB less isolation would fail it. Nor is there a sign of the null's edge: with the dipoles of
   case 1 and no measurement, 1.76 m sideways fails by 40 dB, and 1.77 m passes by 70 dB.
3. **A transmitter's own harmonic looks as if it's covered.** With 47 dBm at 150 MHz, 3 m from a
   450 MHz receiver that has a 60 dB filter, `3*A` is listed at -152.18 dBm and the receiver passes.
   That's only the harmonic made in the receiver. One that left the transmitter 80 dB down would
   arrive at about -64 dBm. README.md's list of what a pass leaves out doesn't name harmonics.
4. **A product has no width.** With the dipoles 3 m apart and no filter, `2*A - B` fails the receiver
   by 144 dB on the passband's edge. Move the passband by 1 Hz, and it passes with no products.
   That follows rule 1, but README.md doesn't say to widen a passband for modulated carriers.
5. **README.md's costs are low for a crowded band.** It gives 6 s and 100 MB for 100 transmitters
   and 10 receivers at order 5. With transmitters every 50 kHz from 460 MHz, and receivers every
   50 kHz from 465 MHz, that took 87 s and 7.4 GB, for 35 million products. The 40 repeaters of
   test/large.py have 27 million at order 7, and `--verdict` took 461 s.
6. **A total that's at its limit on paper can fail.** A 47 dBm carrier in the passband, with 166.2 dB
   measured and a limit of -119.2, gives a margin of `0.00`, `no help` and `fail`. With 30.1, 149.1
   and -119 it passes. Only NOTES.md mentions this.
7. **Look-alike names get through.** `A` and a Cyrillic `А` count as two transmitters, and their
   products look like repeats. A name with the blank letter U+3164 before a dash, `A \u3164- B`, isn't
   quoted, so it reads as a subtraction in a formula.

### What else I tried
- About 40 odd JSON values in each kind of field. A file cut at every byte, given twice, nested in
  itself, deeply nested, in UTF-16 or Latin-1, or with a byte-order mark or a repeated field. The
  program's own report as its input.
- Wrong command lines, a link, a folder, a file name that isn't UTF-8, a slow pipe, closed input and
  output, and output that hits a size limit. Each got the exit code that README.md gives.
- 2,500 random sites with measurements, half of them at the ends of the ranges. I turned each mast by
  90°, and no loss changed. For the 867 that failed, I followed the More filter figure, 1 dB less,
  and each transmitter's row. All the advice was true.
- Two and three transmitters at order 1,000, 5,000 at order 2, and a list of 1.6 million products.

### What's called proved
One sentence said more than its claims. For a measured pair, `coupling.on` claims the loss before
the cap, but not that the final loss equals it outside a null. `between` claims that, but a slip in
the line that joins them would leave every claim true. The code is right today, and is tested.
