#!/bin/sh
# Runs the built program, $PROGRAM, with its C library. It starts in an empty folder.
set -eu

# Two periods of four samples, from a sample of 1 mJ/K that's heated at 1 K/s.
cat > run.csv <<END
time,temperature,heat_flow
0,20,2.570796
1,22,1
2,22,-0.570796
3,22,1
4,24,2.570796
5,26,1
6,26,-0.570796
7,26,1
END

"$PROGRAM" run.csv --period 4 --exo down > out
diff - out <<END
time,temperature,total,reversing,non_reversing,heat_capacity,temperature_amplitude,heat_flow_amplitude
3.500000,23.500000,1.000000,1.000000,0.000000,1.000000,1.000000,1.570796
END

# Output that's lost isn't reported as success.
if [ -w /dev/full ]; then
  code=0
  "$PROGRAM" run.csv --period 4 --exo down > /dev/full 2> err || code=$?
  [ "$code" = 3 ]
  grep -q 'the output is incomplete' err
fi
