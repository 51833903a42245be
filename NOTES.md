# Notes

## Rules that must always hold
1. Each receiver lists every product that lands in its passband, up to my highest order, and nothing
   else. It never lists the same signals and coefficients twice.
2. A product's frequency is exact to the hertz, and its order is the sum of the absolute values of
   its coefficients.
3. The order of my file doesn't change the report.
4. A path through an antenna's axial null never gets more loss than that antenna's null depth, even
   if it was measured.
5. Nothing gains power: no path has a negative loss, and no product is stronger than a carrier
   that makes it.
6. Each antenna sees the others in its own frame, so turning the whole mast changes no loss.
7. A duplexer's figure never changes which products are listed, or the level of a product that's
   made only of carriers from other antennas. Raising it never makes a product stronger.
8. A measurement changes no path but those between its two antennas, and never changes which
   products are listed.
9. The advice is true. If I add a failing receiver's More filter figure to its `rejection_db`, it
   passes, and with 1 dB less it fails. If I take a transmitter out of the file, the receiver gets
   the count, total and verdict of that row.
10. A total leaves out none of the report's products, so a receiver never passes while one of them
    is above its limit.
11. A verdict never rests on a `near field` path or the default intercept without saying so.
12. Without `--verdict`, limits that are in range change neither the report nor the exit code.

## Other rules
These are the ones that neither SPEC.md nor README.md gives.

### The site file
- A bad value is refused with its place, with or without `--verdict`. `null` is a bad value, even
  for `limit_dbm` or `measured`.
- Positions are within 100 km of zero, angles within 360 degrees, and dB figures within 1,000.
- A point or an exponent in a field that takes digits alone gets the advice to use digits, even if
  the number is whole or out of range. One that isn't JSON at all, such as `460.` or `.5`, is a
  syntax error.
- The refusal of a frequency under 100,000 says that it's in hertz, and that of a limit above 0 asks
  if its minus sign is missing.
- A name can't be empty, hold a control character, or start or end with a space of any kind.
  Invisible characters don't count, so they can't fill a name or hide such a space.
- Two names are the same if they differ only in invisible characters, in the kind of space, or in
  how an accent was typed. Case counts. Other look-alikes, such as a Cyrillic А for a Latin A or a
  blank Braille cell, aren't caught.
- A name in `between` finds its antenna by that same rule. Text that can't be a name is no antenna's.
- A measurement's place, such as `measured[1]`, counts from 0 in the file's order. A pair that's
  listed twice is reported at its second entry.

### The estimate
- The null includes its edge. A direction within a billionth of a degree of that edge is in the
  null, and one that close to an antenna's axis is on the axis.
- Two transmitters on one frequency are two signals.
- There's no limit on the work, and no level below which a product is left out. README.md has to say
  what a large site costs.
- A site whose receivers are all out of reach, in README.md's sense, gets its empty lists in under
  two seconds. Only millions of paths take longer.

### The report
- Antennas and receivers are listed by name, and transmitters by frequency and then name.
- Frequencies are printed to the hertz, and other figures are rounded to two places. Along an
  antenna's axis, the azimuth is printed as `-`.
- In a formula, a name is quoted as in JSON if it has a `*`, two spaces in a row, or a word that
  starts with neither a letter nor a digit, as in `2*"Fire - Ops" - VHF-1`.

### Verdicts
- If several receivers have no limit, the first by name is the one that's reported.
- A verdict allows nothing for rounding. A margin that prints as 0.00 can pass or fail, and binary
  arithmetic can decide a total that's equal to its limit on paper.
- Any second product, however weak, puts a total above the first. So a carrier in the passband that's
  exactly at the limit passes alone, and with another product it fails, and a filter is no help.
- The More filter figure is added to `rejection_db` in decimal, as I'd type the sum.
