#!/bin/sh
# Runs the built program on a file, on a pipe, on a file that isn't there, and onto a full disk.
set -e

cat > parcels.csv <<END
parcel,tenant,hectares,soil,borders,road,lease_end,fixed,farmyard
a,Ann,1,50,b,yes,,,yes
b,Bo,2,51,c,yes,2027-09-30,,
c,Ann,2,50,d,yes,2028-09-30,,
d,Bo,1,50,,yes,,,yes
END

terms="--tolerance 5 --rate 7 --from 2027-01-01"
"$PROGRAM" parcels.csv $terms > out
grep -qx 'EXCHANGE 1: a swap on 2028-10-01' out
grep -qE '^  Ann +2 -> 1 +\+14.00$' out
grep -qE '^  Bo +2 -> 1 +-14.00$' out
cat parcels.csv | "$PROGRAM" - $terms | diff out -

code=0
"$PROGRAM" missing.csv $terms 2> err || code=$?
[ "$code" = 2 ]
grep -q 'no such file or folder' err

if [ -w /dev/full ]; then
  code=0
  "$PROGRAM" parcels.csv $terms > /dev/full 2> err || code=$?
  [ "$code" = 3 ]
  grep -q 'the output is incomplete' err
fi
