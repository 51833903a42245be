# Reviews

## 2027-01-07, of 6235ac3
I found one bug, which is slowness. I saw no wrong figure and no panic.

### Bug: minutes of work for receivers that no product can reach
**Input.** 40 UHF transmitters and 20 VHF receivers, at order 7. This prints the site:

    import json
    antenna = {"height_m": 30, "pattern": "dipole", "null_depth_db": 30}
    print(json.dumps({"max_order": 7, "antennas": [
        dict(antenna, name="uhf", transmitters=[
            {"name": f"t{i}", "frequency_hz": 460000000 + 125000 * i, "power_dbm": 44}
            for i in range(40)]),
        dict(antenna, name="vhf", east_m=3, receivers=[
            {"name": f"r{i}", "low_hz": 154993750 + 100000 * i, "high_hz": 155006250 + 100000 * i}
            for i in range(20)])]}))

**The right answer** is `None.` under each receiver, within seconds. The carriers span under 5 MHz,
so up to order 7 every product is below 15 MHz or above 445 MHz. A few lines of Python that count a
band's products exactly gave 0 for all 20 receivers in under a millisecond.

**The program** gave that answer after 232 seconds, and printed nothing until then. It took 1.2 s at
order 5, and 16 s at order 6.

README.md does warn that an empty list can be slow. I count it anyway, since the owner's decision in
NOTES.md was not to refuse a job or leave products out, and a quick answer here needs neither.

### For the owner to decide
README.md or NOTES.md allows each of these, but each could hurt a user. Unless it says otherwise,
the site has two dipoles with 30 dB nulls, one sending 47 dBm at 155 and 156 MHz, and the other with
a 12.5 kHz receiver at 154 MHz whose limit is -119 dBm. The order is 3.

1. **A stacked pair's measurement is capped.** This is NOTES.md's open question. With the dipoles
   10 m apart, 55 dB measured and a 30 dB filter, the receiver fails by 40 dB and is told to add
   14 dB of filter. Moved 1.8 m sideways, with the same measurement, it passes by 35 dB. `--verdict`
   doesn't say that the measurement was set aside.
2. **A verdict doesn't say when it rests on a rough figure.** With two panels back to back and 0.3 m
   apart, and a 50 dB filter, the receiver passes by 1.45 dB. Only the report says `near field`, and
   0.5 dB less isolation would fail it. Nor is there a sign of the null's edge: with the dipoles of
   case 1 and no measurement, 1.76 m sideways fails by 40 dB, and 1.77 m passes by 70 dB.
3. **A transmitter's own harmonic looks as if it's covered.** With 47 dBm at 150 MHz, 3 m from a
   450 MHz receiver that has a 60 dB filter, `3*A` is listed at -152.18 dBm and the receiver passes.
   That's only the harmonic made in the receiver. One that left the transmitter 80 dB down would
   arrive at about -64 dBm. README.md's list of what a pass leaves out doesn't name harmonics.
4. **A product has no width.** With the dipoles 3 m apart and no filter, `2*A - B` fails the receiver
   by 144 dB on the passband's edge. Move the passband by 1 Hz, and it passes with no products.
   That follows rule 1, but README.md doesn't say to widen a passband for modulated carriers.
5. **README.md's costs are low for a crowded band.** It gives 6 s and 100 MB for 100 transmitters
   and 10 receivers at order 5. With transmitters every 50 kHz from 460 MHz, and receivers every
   50 kHz from 465 MHz, that took 87 s and 7.4 GB, for 35 million products. The 40 repeaters of
   test/large.py have 27 million at order 7, and `--verdict` took 461 s.
6. **A total that's at its limit on paper can fail.** A 47 dBm carrier in the passband, with 166.2 dB
   measured and a limit of -119.2, gives a margin of `0.00`, `no help` and `fail`. With 30.1, 149.1
   and -119 it passes. Only NOTES.md mentions this.
7. **Look-alike names get through.** `A` and a Cyrillic `А` count as two transmitters, and their
   products look like repeats. A name with the blank letter U+3164 before a dash, `A \u3164- B`, isn't
   quoted, so it reads as a subtraction in a formula.

### What else I tried
- About 40 odd JSON values in each kind of field. A file cut at every byte, given twice, nested in
  itself, deeply nested, in UTF-16 or Latin-1, or with a byte-order mark or a repeated field. The
  program's own report as its input.
- Wrong command lines, a link, a folder, a file name that isn't UTF-8, a slow pipe, closed input and
  output, and output that hits a size limit. Each got the exit code that README.md gives.
- 2,500 random sites with measurements, half of them at the ends of the ranges. I turned each mast by
  90°, and no loss changed. For the 867 that failed, I followed the More filter figure, 1 dB less,
  and each transmitter's row. All the advice was true.
- Two and three transmitters at order 1,000, 5,000 at order 2, and a list of 1.6 million products.

### What's called proved
One sentence said more than its claims. For a measured pair, `coupling.on` claims the loss before
the cap, but not that the final loss equals it outside a null. `between` claims that, but a slip in
the line that joins them would leave every claim true. The code is right today, and is tested.

## 2027-01-07, of 6905b64, a second look
I found no new bug. The code hasn't changed since the review above, so its bug and its seven cases
still stand. I didn't check what's called proved.

### For the owner to decide
The program follows README.md and NOTES.md in each of these, but each could hurt a user. Unless it
says otherwise, the site has two dipoles with 30 dB nulls, level and 3 m apart. One sends 47 dBm at
155 and 156 MHz, and the other has a 12.5 kHz receiver at 154 MHz whose limit is -119 dBm. The order
is 3. That receiver fails by 144 dB.

1. **A slip in units gives a pass.** Type the transmitters in MHz, as `"frequency_hz": 155` and
   `156`, and `--verdict` says `pass`, with no products and exit 0. The report shows `0.000155` MHz
   and a free-space loss of -94.20 dB, but `--verdict` shows neither. A limit of `119`, with its
   minus sign left off, passes too.
2. **Long antennas get their far-field pattern close up, with no note.** Take two collinears, sending
   at 461 and 462 MHz to a 460 MHz receiver that has a 30 dB filter. Level, the loss is 19 dB, and the
   receiver fails by 73 dB. Raise one by 1 m, and the loss is 49 dB, and it passes by 18 dB. A
   collinear with that gain is over 2 m long, so the two are still side by side, and its beam hasn't
   formed at 3 m. `near field` marks only paths under one wavelength, which is 0.65 m here.
3. **A pass can rest on an intercept that nobody entered.** With a 55 dB filter and no
   `intercept_dbm`, the receiver passes by 9.55 dB. If its real intercept is -10 dBm, it fails by
   50.45 dB. README.md gives the default of 20, but no output shows it, and README.md's advice on data
   sheets doesn't cover this figure.
4. **Right-to-left names make a formula read as another product.** Name the transmitters with the
   Hebrew letters U+05D0 and U+05D1, shown here as X and Y. The bytes say `2*X - Y`, which is right.
   But FriBidi lays that line out as `2*Y - X`, as would any terminal or editor that follows Unicode's
   rules. A row that starts with such a name has its figures in reverse order under the headings,
   so a verdict's More filter figure comes first. The marks that would stop this are refused in names.
5. **A simplex radio can never pass.** Add its own 47 dBm transmitter at 154 MHz to the receiver's
   antenna, and give the receiver a 30 dB filter. It gets `no help`, whatever its `duplexer_db`,
   though it never sends while it listens. That hides the real advice, which is 22 dB more filter.
   Leaving the transmitter out would hide its products from the site's other receivers.
6. **More filter doesn't say how close the carriers are.** The advice is 52 dB. With the transmitters
   at 154.0125 and 154.025 MHz it's still 52 dB, though the nearer one is just 6.25 kHz outside the
   passband, where no cavity filter could give that.

### What I tried
- The levels of 287 products of three carriers, at orders 1 to 7, against a simulated power-law
  mixer that doesn't use README.md's formula. All agree to the printed digit.
- 2,000 masts with stacked, tilted and rolled antennas. I moved each one and turned it by a random
  angle, half of them about a slanted axis. No loss changed by more than its last printed digit.
- 20,000 copies of two examples with random edits. There was no panic or NaN, and each refusal was
  one line. I stopped the 26 whose order had become 360. Those four transmitters take 14 s at order
  200, which is the growth that README.md warns of.
- Names in Chinese, Persian, Hindi and Thai, and with emoji, quotes and accents. Numbers with up to
  100,000 digits or huge exponents. A point in a frequency, after a byte-order mark.
- Input from a terminal, a named pipe and a non-blocking pipe, and output to a non-blocking pipe. A
  writer and a reader that each stall for over five minutes. Nothing was lost.
- SIGINT, SIGTERM and SIGHUP, while it's computing and while it's printing. Each ends it at once.
- A report of 4.7 GB, 1,000 antennas, 1,000 transmitters with 1,000 wide receivers, cellular
  bandwidths at order 9, and four to ten transmitters at orders 13 to 101. On the ten sites where
  I timed both, `--verdict` took at most a third longer than the report.
- All 24 cases in examples.jsonl and ticket.jsonl, for their exit codes and any expected output.
