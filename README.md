# mastmix

mastmix is a command for radio engineers who put several transmitters and receivers on one mast.
Strong signals that reach a receiver mix in its front end, and make new signals at sums and
differences of their frequencies. Those are called *intermodulation products*. For example, carriers
at 155 and 156 MHz make one at 2 × 155 − 156 = 154 MHz, which can drown a receiver on that channel.

You describe the antennas and radios in a file. The program estimates the *coupling loss* between
the antennas, which is how much weaker a signal gets on its way from one to another. It then lists
the products that land in each receiver, with their predicted levels. It can also say whether each
receiver will work, and what would cure one that won't.

## A first site
This mast has two transmitters on one antenna, and a receiver on another. `max_order` says how far
to look. A product's *order* is the sum of its coefficients without their signs, so the one above
has order 3. Save this as site.json, in the project's folder:

```json
{
  "max_order": 3,
  "limit_dbm": -119,
  "antennas": [
    {
      "name": "side", "height_m": 30, "east_m": 3, "pattern": "dipole", "null_depth_db": 30,
      "transmitters": [
        {"name": "police", "frequency_hz": 155000000, "power_dbm": 47},
        {"name": "roads", "frequency_hz": 156000000, "power_dbm": 44}
      ]
    },
    {
      "name": "top", "height_m": 34, "pattern": "dipole", "null_depth_db": 30,
      "receivers": [
        {"name": "fire", "low_hz": 153993750, "high_hz": 154006250, "rejection_db": 25}
      ]
    }
  ]
}
```

Build the program, which writes tmp/main, and run it. To read standard input, give `-` as the file.

```sh
stet build
tmp/main site.json
```

It prints this report:

```text
Directions, in the frame of the first antenna
From  To    Distance m  Azimuth  Elevation  Gain dBi  Note
side  top         5.00   -90.00      53.13     -3.61
top   side        5.00    90.00     -53.13     -3.61

Coupling
Transmitter  From  To          MHz  Free space dB  Loss dB  Note
police       side  top  155.000000          30.23    37.46
roads        side  top  156.000000          30.29    37.52

Receiver fire on top, 153.993750 to 154.006250 MHz, up to order 3
       MHz  Order  Level dBm  Product           Note
154.000000      3     -89.44  2*police - roads
```

The report has the direction from each antenna to every other, the loss from each transmitter to
every other antenna, and then each receiver's products, strongest first. Here one product lands in
the fire receiver, at -89.44 dBm. [examples/hilltop.json](examples/hilltop.json) is a larger site,
and [its report](examples/hilltop.txt) is beside it.

The program exits with 0 whether or not any product lands, 1 for a mistake in the site, 2 for a wrong
command line or a file that can't be read, 3 if output was lost, and 4 if a receiver fails
`--verdict`. A closed pipe, as with `| head`, ends it quietly with 141.

## Verdicts
A verdict compares a receiver's products with the most interference that it can bear. Give each
receiver a `limit_dbm`, or put one at the top of the site for all that have none. Either is from
-1,000 to 0. For the site above, `tmp/main --verdict site.json` prints this in place of the report:

```text
Verdicts, up to order 3
Receiver  Products  Total dBm  Limit dBm  Margin dB  More filter dB  Verdict  Note
fire             1     -89.44    -119.00     -29.56              10  fail     default intercept

Receiver fire, with one transmitter off
Transmitter  Products  Total dBm  Verdict
police              0          -  pass
roads               0          -  pass
```

The total is the sum of the powers of all that the report lists for the receiver, which fails if
that's above its limit. The worst margin is first. **More filter** is the least whole number to add
to its `rejection_db` to make it pass, or `no help` if nothing that keeps that within 1,000 would do,
as with a strong carrier in the passband. Each receiver that fails then has a table of what would be
left with one transmitter off, for the five that would help most.

More filter doesn't consider how close the carriers are to the passband, so there may be no real
filter that gives that much. A simplex radio's own transmitter counts as a carrier in its passband,
although it never sends while the radio listens, so that receiver fails with `no help`.

The **Note** says what a pass or a failure rests on that may not be true of your site:
- `near field`: a transmitter in one of the receiver's products has [that note](#the-model) on its
  Coupling row to the receiver's antenna, so the loss is only a rough estimate. Measure that pair.
- `default intercept`: the receiver has no `intercept_dbm`, and has a product above order 1, so
  20 dBm was assumed. Enter the data sheet's *third-order input intercept*, or *IIP3*, in dBm. Each
  dB that it's lower adds 2 dB to a third-order product, so a real -10 can cost 60 dB.

**A pass covers only the listed products,** which are made in the receiver's front end, up to
`max_order`. It doesn't cover the harmonics that a transmitter sends out itself, transmitter noise,
or blocking by a strong carrier. Nor does it cover mixing in a transmitter or in corroded metal,
whose products have the same frequencies but other levels. Any of those can spoil a receiver that
passes.

**To get a limit from a data sheet:**
1. Take the receiver's *sensitivity* in dBm, such as the one for 12 dB SINAD or 5% bit errors. If
   it's in µV into 50 Ω, that's 20·log₁₀(µV) − 107, so 0.25 µV is −119 dBm.
2. Take off the size of its *co-channel rejection*, or the carrier-to-interference ratio that it
   needs, whatever sign that's printed with. 8 dB leaves −127 dBm, which is about its own noise.
3. Interference at that level costs about 3 dB of sensitivity. To lose only 1 dB, take off 6 dB
   more, and enter −133.

The limit is compared with levels after the duplexer and the filter, at the receiver's own input.

## The site file
A site is a JSON object with `max_order` (1 to 1,000), a list of `antennas`, and an optional
`limit_dbm` and [`measured`](#measured-isolation). A field with no default is required, and an
unknown one is refused. So are two antennas in exactly the same place, since there's no direction
between them. Write `max_order`, `frequency_hz`, `low_hz` and `high_hz` in digits alone, with no
point or exponent: `460100000`, and not `460.1e6`.

`frequency_hz` and `high_hz` must be at least 100,000, and a limit at most 0, which catches `155` for
155 MHz and `119` for -119 dBm. **A figure in kHz can still get through,** since `155000` is read as
155 kHz, and it can give a false pass.

| Antenna | Meaning | Default |
|-|-|-|
| `name` | Unique among the antennas | |
| `height_m` | Height on the mast | |
| `east_m`, `north_m` | Offset from the mast's center | 0 |
| `azimuth_deg` | Where the boresight points, clockwise from north | 0 |
| `downtilt_deg` | How far it's then tilted down | 0 |
| `roll_deg` | How far it's then turned about the boresight, clockwise from behind | 0 |
| `pattern` | `dipole`, `collinear`, `yagi` or `panel` | |
| `null_depth_db` | Depth of the axial null, as a positive number | |
| `transmitters`, `receivers` | Lists of the records below | none |

| Transmitter | Meaning | Default |
|-|-|-|
| `name` | Unique among all transmitters | |
| `frequency_hz` | Whole hertz, from 100,000 to 3 THz | |
| `power_dbm` | Power into the antenna | |

| Receiver | Meaning | Default |
|-|-|-|
| `name` | Unique among all receivers | |
| `low_hz`, `high_hz` | The passband, including both edges, up to 3 THz. `low_hz` is at least 1, and `high_hz` at least 100,000 | |
| `intercept_dbm` | The front end's third-order input intercept, used for every order | 20 |
| `rejection_db` | What its filter takes off each carrier outside the passband, from any antenna | 0 |
| `duplexer_db` | What such a carrier also loses if it's sent from this antenna, 0 to 1,000 | 0 |
| `limit_dbm` | The most interference it can bear, -1,000 to 0. Only `--verdict` needs one | the site's |

**Widen the passband for modulated carriers.** The program gives a product no width, so one that's
1 Hz outside the passband isn't listed, although a real one would spill into it.

**Which figure goes where.** Enter each as a positive number.
- `duplexer_db` is the duplexer's *TX-to-RX isolation* at the transmit frequency, which a data sheet
  may call *receiver isolation* or *notch depth*. It isn't the insertion loss, or the transmitter
  noise suppression at the receive frequency. It's taken off every carrier outside the passband
  from the receiver's own antenna, so if there are several, enter the least of their isolations.
- `rejection_db` is the *out-of-band rejection*, or *stopband attenuation*, of the receiver's
  preselector or bandpass filter, at the frequencies of all the site's transmitters. Enter the least
  of them. Don't put a notch duplexer's isolation here, since it would hide the products of other
  antennas' carriers.
- The two add up, so count nothing twice. If a bandpass duplexer isolates by 90 dB and takes 30 dB
  off other antennas' carriers, add 30 to `rejection_db` and enter 60 as `duplexer_db`.

A transmitter on a receiver's own antenna reaches it with no path loss, so only these two figures
are between them. Each receiver has its own, even on a shared antenna. On an antenna with no
transmitter, `duplexer_db` changes nothing. [examples/repeater.json](examples/repeater.json) has a
repeater behind a notch duplexer, with its [report](examples/repeater.txt) and its
[verdict](examples/repeater-verdict.txt).

## Measured isolation
Once the antennas are up, list what you measured between any pairs of them at the top of the site,
as [examples/measured.json](examples/measured.json) does:

    "measured": [{"between": ["repeater", "west"], "isolation_db": 47.5}]

`between` names two different antennas, in either order, and a pair can be listed only once.
`isolation_db` is from 0 to 1,000. It takes the place of that pair's free-space loss less the two
gains, whether it's higher or lower, in both directions and at every frequency. The levels, verdicts
and advice follow from it, and the pair's Coupling rows say `measured`, and never `near field`.

- **Measure at the antennas' own connectors,** or else take both feeders' losses off the reading.
  52 dB through feeders that lose 2 dB and 2.5 dB is 47.5.
- **Enter the least isolation** that you find at any of the two antennas' transmit frequencies.

**The null cap still applies.** If one antenna is in the other's null, as when they're stacked, the
path gets no more loss than that null's depth, whatever was measured. With 30 dB nulls, a measured
55 dB counts as 30, and the row says `null cap, from 55.00; measured`. A measurement never lifts the
cap. To use a higher figure, you must raise both antennas' `null_depth_db`, which changes their other
paths too.

## The model
**Patterns.** An antenna's axis runs along its elements, and is vertical until it's tilted or rolled.
The dipole is a half-wave one. The others have parabolic beams with vertical sidelobes 15 dB down,
and fall off toward the axis at least as a dipole does. No gain is more than the null depth below
the peak. In the report, azimuth is clockwise from the boresight, and elevation is toward the axis.

| Pattern | Peak dBi | Vertical beam | Horizontal beam | Front to back | Near field, in wavelengths |
|-|-:|-:|-:|-:|-:|
| `dipole` | 2.15 | 78° | all around | | 1 |
| `collinear` | 8.15 | 16° | all around | | 20 |
| `yagi` | 12 | 45° | 55° | 20 dB | 5 |
| `panel` | 16 | 10° | 65° | 25 dB | 50 |

**Coupling loss** is free-space loss less both gains, and at least 0 dB, unless it was measured. If a
path is within 10° of either antenna's axis, **its whole loss is capped at that antenna's null
depth**, and the report says `null cap`. The estimate ignores polarization, feeders and the mast's
own metal.

**Near field.** A beam takes some distance to form, and the table's last column is a rule of thumb
for it. An estimated path is marked `near field` if it's shorter than the larger of its two antennas'
figures, in wavelengths of that transmitter. For a collinear at 460 MHz, that's 13 m. Such a path's
loss can be tens of dB out either way, so [measure that pair](#measured-isolation).

**The loss jumps at the null's edge:** a path just outside the null can read tens of dB better than
one just inside it. For dipoles 10 m apart with 40 dB nulls, going from 9.99° to 10.01° off the axis
takes a third-order product down by about 80 dB. The cap can only overstate interference, and the
report shows the loss before it too.

**Products** are made in the receiver's front end. One of order *n* with coefficients *c* has the
level Σ|*c*|·*P* − (*n* − 1)·intercept, where *P* is a carrier's level after its path or the
duplexer, and the filter. That's adjusted for the product's form, so A + B − C is 6 dB above 2A − B.
It's never above its weakest carrier, and is marked `saturated` where that limit applies. Harmonics
are listed, and so is a `carrier` that's itself in the passband, as order 1.

## What a large site costs
The work grows steeply with the order. 300 transmitters and 100 receivers at order 3 take under a
second, and 100 transmitters and 10 receivers at order 5 take about 6 seconds and 100 MB. But 30
transmitters at order 9 take about 100 seconds for each receiver, even if nothing lands in it. The
whole report is held in memory, at 200 to 500 MB for a million products. `--verdict` takes about as
long as the report, or half as long again for a receiver with millions of products.

**A crowded band costs far more** than those 6 seconds and 100 MB. With 100 transmitters every
50 kHz from 460 MHz, and 10 receivers, 12.5 kHz wide, every 50 kHz from 465 MHz, order 5 took
112 seconds and 7.6 GB, for 35 million products.

There's no such wait for a receiver that's out of reach of every product of any frequencies between
the site's lowest carrier and its highest, as a 155 MHz one is from carriers at 460 to 465 MHz, up
to order 7. It gets its empty list at once. One carrier in another band can bring the wait back.

## What's proved, and what's tested
What's proved holds for every site. The proofs start after the JSON is decoded, and they stop
before anything is printed. They don't rule out a crash, a long wait or running out of memory.

These are proved:
- **The site.** A decoded site is accepted just when no name is used twice for the same kind of
  thing, no two antennas are in one place, and each measurement names two different antennas whose
  pair isn't listed again. Reordering its lists, or the two names in a measurement, changes nothing
  that the report is made from. Each transmitter and receiver is counted once, on its own antenna.
- **The products.** Whatever the measurements and duplexers are, a receiver's list has each product
  that's in its passband, up to `max_order`, just once, and no others. Each has its exact frequency
  and order. The strongest is first, and equal levels go by order and then by frequency.
- **The null cap.** A path within 10° of an antenna's axis has no more loss than that antenna's null
  depth, even if it was measured. The cap changes no other path and never adds loss, and no loss is
  negative.
- **Measurements.** A measured pair's loss before the cap is the file's figure, in both directions
  and at every frequency. Any other path is just what it would be with no measurements.
- **The levels.** A carrier loses its path's capped loss, if it's from another antenna. Outside the
  passband it also loses the filter, and the duplexer if it's from the receiver's own antenna. A
  product's level is the formula's, or its weakest carrier's if that's lower, and it's marked as
  saturated just then. It's never above the power of a transmitter in it.
- **The duplexer.** Raising `duplexer_db` makes no product stronger, and leaves the level of any
  that's made only of other antennas' carriers.
- **The verdicts.** They're refused just when a receiver has no limit. Otherwise each receiver fails
  just when its total is above its own limit, or else the site's. A total counts each product once
  and is never below any of them, so a receiver never passes while one is above its limit.
- **The notes.** A verdict is marked `near field` just when a carrier in one of its products came by
  a path that's marked so, which a measured one never is. It's marked `default intercept` just when
  the receiver has no `intercept_dbm`, and has a product above order 1.
- **The advice.** With its More filter figure added to `rejection_db`, a receiver passes, and with
  1 dB less it fails. With `no help`, it fails with the most that could be added. For each
  transmitter in a failing receiver's products, and no other, the program finds the count and total
  of the products that don't use it.

The rules for `duplexer_db` and More filter compare two runs. They assume that editing a receiver
leaves the transmitters in the same order, which is only tested.

The prover can't do trigonometry or logarithms. So the angle from the axis, the level's formula and
the sum of powers are each written out a second time in the claims, and the code is proved to match.
That catches a slip in the code, but that those formulas are the right ones is only tested.

These are only tested:
- Decoding the JSON, the wording of its refusals, and that the order of its fields doesn't matter.
- That the default intercept is 20 dBm, and that an entered one takes its place.
- Which ways of typing a name look the same, and so count as one name.
- The directions, gains and free-space losses, and so an estimated path's loss before the cap.
- Which estimated paths are marked `near field`.
- That turning the whole mast changes no loss. Rounding can still change a path that's almost
  exactly a billionth of a degree off the axis, or that far outside the null.
- That nothing smaller than the More filter figure would pass, and that the program adds that figure
  to `rejection_db` as you would.
- That taking a transmitter out of the file leaves just the products that don't use it, at the same
  levels.
- The printed report: that it shows every product, its Directions and Coupling tables, its notes,
  the order of its antennas, transmitters and receivers, and that each formula can be read in just
  one way.
- The printed verdicts: their margins, how their notes are printed, the order of their rows, which
  five transmitters are shown, the pass or fail beside each of those, and the exit code.

[test/reference.py](test/reference.py) compares every cell of the report with a separate model, on
542 sites at orders 1 to 9, and every cell of the verdicts on 361. Some of those have
measurements. [test/large.py](test/large.py) follows the advice on a site of 40 repeaters, and
reads a figure for every pair of 400 antennas. [test/out_of_reach.py](test/out_of_reach.py) times
receivers that no product could reach, at orders up to 1,000. None of it has been compared with a
real mast.

On every run, the program checks the file's ranges and the form of its names, that each loss and
total is a number, and that the figures that go into each level are in range. Given those checks,
every product's level is proved to be a finite number.
