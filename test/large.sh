#!/bin/sh
# A very bad day: 1,000 bags, and 10,000 flights among 100 airports, many of them nearly full.
set -e
. "$(dirname "$0")/airlines.sh"

python3 - <<'END'
import datetime, random
random.seed(1)
airports = ["AMS"] + [f"Z{i:02}" for i in range(99)]
with open("timetable", "w") as timetable, open("room", "w") as room:
    print("airline,flight,from,departs,to,arrives", file=timetable)
    for number in range(10_000):
        start, end = random.sample(airports, 2)
        departs = datetime.datetime(2040, 3, 1) + datetime.timedelta(minutes=random.randrange(2880))
        arrives = departs + datetime.timedelta(minutes=random.randrange(45, 600))
        times = [f"{time.isoformat()}Z" for time in (departs, arrives)]
        print(random.choice("AB"), f"X{number}", start, times[0], end, times[1], sep=",", file=timetable)
        print(f"X{number}={random.choice([0, 1, 2, 20, 60])}", file=room)
with open("cart", "w") as cart:
    print("tag,party,destination", file=cart)
    for tag in range(1_000):
        party = random.randrange(400)
        print(f"{tag:010}", f"P{party}", airports[1 + party % 99], sep=",", file=cart)
END

start_airlines $(cat room)
"$PROGRAM" --airport AMS cart timetable > out
[ "$(grep -c '^TAG' out)" = 1000 ]
expect_held_as_printed out

"$PROGRAM" --airport AMS --check timetable > checked
[ "$(grep -c '^OK' checked)" = 1000 ]
expect_held_as_printed out

# Every other flight is now two hours late, which breaks many connections.
python3 - <<'END'
import csv, datetime
rows = list(csv.reader(open("timetable")))
for row in rows[1::2]:
    for column in (3, 5):
        time = datetime.datetime.fromisoformat(row[column][:-1]) + datetime.timedelta(hours=2)
        row[column] = f"{time.isoformat()}Z"
csv.writer(open("delayed", "w")).writerows(rows)
END

"$PROGRAM" --airport AMS --check delayed > checked
voided=$(grep -c '^VOID' checked)
[ "$voided" -gt 100 ]
[ "$(grep -c '^TAG' checked)" = "$voided" ]
[ "$(grep -c '^OK' checked)" = $((1000 - voided)) ]
awk 'NR == FNR { if ($1 == "OK") ok[$2]; next } /^TAG/ { bag = $2 } bag in ok' checked out > kept
cat kept checked > standing
expect_held_as_printed standing

"$PROGRAM" --airport AMS --cancel 0000000500 > canceled
grep -qx 'CANCELED 0000000500' canceled
awk '/^TAG/ { bag = $2 } bag != "0000000500"' standing > others
expect_held_as_printed others
