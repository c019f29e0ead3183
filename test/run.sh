#!/bin/sh
# Runs README.md's example over real HTTP, twice.
set -e
. "$(dirname "$0")/airlines.sh"
start_airlines XB202=1 loaded=0074100004

"$PROGRAM" --help | grep -q 'CART TIMETABLE'

cat > expected <<'END'
LOADED 0074100004 at AMS 2040-03-01 08:40Z, so it isn't rerouted
TAG 0074100001 to SIN, party K7QX2M
  XB305 AMS 2040-03-01 13:00Z -> SIN 2040-03-02 01:30Z
TAG 0074100002 to SIN, party K7QX2M
  XB305 AMS 2040-03-01 13:00Z -> SIN 2040-03-02 01:30Z
TAG 0074100003 to SIN, party P3LW9A
  XA101 AMS 2040-03-01 09:00Z -> DXB 2040-03-01 15:30Z
  XB202 DXB 2040-03-01 17:00Z -> SIN 2040-03-02 00:30Z
NO ROUTE 0074100005 to JFK
END

for run in first second; do
  code=0
  "$PROGRAM" --airport AMS "$demo/cart.csv" "$demo/timetable.csv" > $run || code=$?
  [ $code = 1 ]
  expect_held_as_printed $run
done

diff expected first
sort first > sorted
sort second | diff sorted -
