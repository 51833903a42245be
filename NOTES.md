# Notes

## Rules that must always hold
1. Every product that lands in a receiver's passband, up to my highest order, is listed, and
   nothing else is.
2. A product's frequency is exact to the hertz, and its order is the sum of the absolute values of
   its coefficients.
3. No product above my highest order is listed.
4. No receiver lists the same signals and coefficients twice, and the order of my file doesn't
   change the report.
5. A path through an antenna's axial null never gets more loss than that antenna's null depth, even
   if it was measured.
6. Nothing gains power: no path has a negative loss, and no product is stronger than a carrier
   that makes it.
7. Each antenna sees the others in its own frame, so turning the whole mast changes no loss.
8. A duplexer's figure never changes which products are listed, or the level of a product that's
   made only of carriers from other antennas.
9. Raising a duplexer's figure never makes a product stronger.
10. An accepted site with no `duplexer_db` gets the products and figures that it got before there
    was such a field.
11. The advice is true. If I add a failing receiver's More filter figure to its `rejection_db`, it
    passes, and with 1 dB less it fails. If I take a transmitter out of the file, the receiver gets
    the count, total and verdict of that row.
12. A total leaves out none of the report's products, so a receiver never passes while one of them
    is above its limit.
13. Without `--verdict`, limits that are in range change neither the report nor the exit code.
14. A measurement changes no path but those between its two antennas, and never changes which
    products are listed.
15. An accepted site with no measurements gets the products, figures, verdicts and exit code that it
    got before there was such a list.
16. A verdict never rests on a `near field` path or the default intercept without saying so.

## Other rules
- The null depth caps a path's whole loss, distance included. The jump at the null's edge is
  accepted, since the cap can only overstate interference.
- The null is the cone within 10 degrees of either end of the antenna's axis, edge included.
- The levels are those of mixing in the receiver's front end. Products that are made in a
  transmitter or in corroded metal have the same frequencies, but their levels aren't modeled.
- There's no limit on the work, and no level below which a product is left out. README.md has to say
  what a large site costs.
- A site gets its empty lists in under two seconds if no product of any frequencies between its
  lowest carrier and its highest could reach a receiver. Only millions of paths take longer.
- A product that lands in several passbands is listed under each of those receivers.
- Two transmitters on one frequency are two signals.
- A duplexer has its own figure, `duplexer_db`. A transmitter on a receiver's own antenna reaches it
  with no path loss, so only that and `rejection_db` are between them.
- A number with a point or an exponent in `frequency_hz`, `low_hz`, `high_hz` or `max_order` is
  refused with its place and the advice to use digits alone, even if it's whole or out of range. One
  that isn't JSON at all, such as `460.` or `.5`, is a syntax error.
- A `frequency_hz` or `high_hz` under 100,000 is refused with its place and a reminder that it's in
  hertz. A `limit_dbm` above 0 is refused with its place, and asked if its minus sign is missing.
- Two antennas in exactly the same place are refused, since there's no direction between them.
- A name can't be empty, hold a control character, or start or end with a space of any kind.
  Invisible characters don't count, so they can't fill a name or hide such a space.
- Two names are the same if they differ only in invisible characters, in the kind of space, or in
  how an accent was typed. Case counts. Other look-alikes, such as a Cyrillic А for a Latin A or a
  blank Braille cell, aren't caught.
- A name in `between` finds its antenna by that same rule. Text that can't be a name is no antenna's.
- A measurement's place, such as `measured[1]`, counts from 0 in the file's order. A pair that's
  listed twice is reported at its second entry. A `measured` of `null` is a bad value.
- In a formula, a name is quoted as in JSON if it has a `*`, two spaces in a row, or a word that
  starts with neither a letter nor a digit, as in `2*"Fire - Ops" - VHF-1`.
- A direction within a billionth of a degree of an antenna's axis is on the axis, and one that close
  to the null's edge is in the null.
- Positions are within 100 km of zero, angles within 360 degrees, and dB figures within 1,000.
- Antennas and receivers are listed by name, and transmitters by frequency and then name. Products
  of exactly the same level are listed by order and then frequency.
- Frequencies are printed to the hertz, and other figures are rounded to two places. Along an
  antenna's axis, the azimuth is printed as `-`.
- A `limit_dbm` of `null` is a bad value, and a bad value is refused with or without `--verdict`. If
  several receivers have no limit, the first by name is the one that's reported.
- A verdict allows nothing for rounding. A margin that prints as 0.00 can pass or fail, and binary
  arithmetic can decide a total that's equal to its limit on paper.
- Any second product, however weak, puts a total above the first. So a carrier in the passband that's
  exactly at the limit passes alone, and with another product it fails, and a filter is no help.
- The More filter figure is added to `rejection_db` in decimal, as I'd type the sum.
