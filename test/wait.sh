#!/bin/sh
# Gives a run its timetable in each way that a shell can, and changes it while the run waits.
set -e
. "$(dirname "$0")/airlines.sh"
start_airlines

head -2 "$demo/cart.csv" > cart
cp "$demo/timetable.csv" on-time
sed 's/T21:00/T21:30/' on-time > delayed

# A pipe is only read once.
cat on-time | "$PROGRAM" --airport AMS cart /dev/stdin | grep -q 'XB202 DXB 2040-03-01 17:00Z'

expect_delay() { grep -q 'XB202 DXB 2040-03-01 17:30Z' out; }

mkfifo pipe
timeout 60 cp delayed pipe &
"$PROGRAM" --airport AMS cart pipe > out
expect_delay

"$PROGRAM" --airport AMS cart /dev/stdin < delayed > out
expect_delay

# Keeps a run waiting for the ledger until this command has been run.
change_during_wait() {
  python3 - "$1" "$PROGRAM" --airport AMS cart timetable > out <<'END'
import fcntl, os, subprocess, sys, time
ledger = os.open("ledger", os.O_RDONLY)
fcntl.flock(ledger, fcntl.LOCK_EX)
run = subprocess.Popen(sys.argv[2:])
time.sleep(0.5)
subprocess.run(sys.argv[1], shell=True, check=True)
os.close(ledger)
sys.exit(run.wait())
END
}

for change in 'cat delayed > timetable' 'cp delayed new && mv new timetable'; do
  cp on-time timetable
  change_during_wait "$change"
  expect_delay
done

ln -sf on-time timetable
change_during_wait 'ln -sf delayed timetable'
expect_delay
