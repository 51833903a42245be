#!/bin/sh
# Tests the built program, $PROGRAM, at the ends of its ranges. It runs in an empty folder.
set -eu

cat > site.json <<'END'
{"max_order": 1000, "antennas": [
  {"name": "tx", "height_m": 100000, "pattern": "panel", "null_depth_db": 1000, "transmitters": [
    {"name": "A", "frequency_hz": 2999999999800, "power_dbm": 1000},
    {"name": "B", "frequency_hz": 3000000000000, "power_dbm": 1000}]},
  {"name": "rx", "height_m": -100000, "pattern": "dipole", "null_depth_db": 1000, "receivers": [
    {"name": "R", "low_hz": 99999, "high_hz": 100000, "intercept_dbm": 1}]}
]}
END

"$PROGRAM" site.json > out
tail -n 2 out > found
diff - found <<'END'
     MHz  Order  Level dBm  Product        Note
0.100000   1000    -999.00  500*B - 500*A
END

code=0
sed 's/"max_order": 1000/"max_order": 1001/' site.json | "$PROGRAM" - > out 2> err || code=$?
test "$code" = 1
test ! -s out
echo 'mastmix: max_order: must be 1 to 1000' | diff - err

code=0
sed 's/"max_order": 1000/&, "limit_dbm": -1000/' site.json > failing.json
"$PROGRAM" --verdict failing.json > out || code=$?
test "$code" = 4

if [ -w /dev/full ]; then
  code=0
  "$PROGRAM" site.json > /dev/full 2> err || code=$?
  test "$code" = 3
  grep -q '^mastmix: the output is incomplete: ' err

  code=0
  "$PROGRAM" --verdict failing.json > /dev/full 2> err || code=$?
  test "$code" = 3
  grep -q '^mastmix: the output is incomplete: ' err
fi
