#!/bin/sh
# A very bad day: 1,000 bags, and 10,000 flights among 100 airports, many of them nearly full.
set -e
. "$(dirname "$0")/airlines.sh"

python3 - <<'END'
import datetime, random
random.seed(1)
airports = ["AMS"] + [f"Z{i:02}" for i in range(99)]
with open("timetable", "w") as timetable, open("room", "w") as room:
    print("airline,flight,from,departs,to,arrives", file=timetable)
    for number in range(10_000):
        start, end = random.sample(airports, 2)
        departs = datetime.datetime(2040, 3, 1) + datetime.timedelta(minutes=random.randrange(2880))
        arrives = departs + datetime.timedelta(minutes=random.randrange(45, 600))
        times = [f"{time.isoformat()}Z" for time in (departs, arrives)]
        print(random.choice("AB"), f"X{number}", start, times[0], end, times[1], sep=",", file=timetable)
        print(f"X{number}={random.choice([0, 1, 2, 20, 60])}", file=room)
with open("cart", "w") as cart:
    print("tag,party,destination", file=cart)
    for tag in range(1_000):
        party = random.randrange(400)
        print(f"{tag:010}", f"P{party}", airports[1 + party % 99], sep=",", file=cart)
END

start_airlines $(cat room)
"$PROGRAM" --airport AMS cart timetable > out
[ "$(grep -c '^TAG' out)" = 1000 ]
expect_held_as_printed out
