#!/bin/sh
# Runs README.md's example over real HTTP, twice, and then checks its tags and cancels one.
set -e
. "$(dirname "$0")/airlines.sh"
start_airlines XB202=1 loaded=0074100004

"$PROGRAM" --help | grep -q 'CART TIMETABLE'

cat > expected <<'END'
LOADED 0074100004 at AMS 2040-03-01 08:40Z, so it isn't rerouted
TAG 0074100001 to SIN, party K7QX2M
  XB305 AMS 2040-03-01 13:00Z -> SIN 2040-03-02 01:30Z
TAG 0074100002 to SIN, party K7QX2M
  XB305 AMS 2040-03-01 13:00Z -> SIN 2040-03-02 01:30Z
TAG 0074100003 to SIN, party P3LW9A
  XA101 AMS 2040-03-01 09:00Z -> DXB 2040-03-01 15:30Z
  XB202 DXB 2040-03-01 17:00Z -> SIN 2040-03-02 00:30Z
NO ROUTE 0074100005 to JFK
END

for run in first second; do
  code=0
  "$PROGRAM" --airport AMS "$demo/cart.csv" "$demo/timetable.csv" > $run || code=$?
  [ $code = 1 ]
  expect_held_as_printed $run
done

diff expected first
sort first > sorted
sort second | diff sorted -

# Then XA101 is an hour late.
sed 's/T10:00/T11:00/; s/T19:30/T20:30/' "$demo/timetable.csv" > delayed.csv
cat > expected <<'END'
OK 0074100001
OK 0074100002
VOID 0074100003 and take off its earlier tag, because there's no longer time to connect to XB202
TAG 0074100003 to SIN, party P3LW9A
  XB305 AMS 2040-03-01 13:00Z -> SIN 2040-03-02 01:30Z
END

"$PROGRAM" --airport AMS --check delayed.csv > checked
diff expected checked
[ "$(held | grep -c XB305)" = 3 ]
[ "$(held | wc -l)" -eq 3 ]

# Then that bag is collected.
cat > expected <<'END'
VOID 0074100003 and take off its earlier tag, because it was canceled
CANCELED 0074100003
END

"$PROGRAM" --airport AMS --cancel 0074100003 > canceled
diff expected canceled
printf '%s XB305\n' 0074100001 0074100002 > expected
held | diff expected -
