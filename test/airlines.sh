# What the scripts share. They run the built program, $PROGRAM, in an empty folder.
demo=$(dirname "$0")/../demo
export AIRLINE_A_URL="$URL/a" AIRLINE_A_TOKEN=demo AIRLINE_B_URL="$URL/b" AIRLINE_B_TOKEN=demo
export LEDGER_DIR=ledger
mkdir ledger

# Prints the space that the airlines hold.
held() {
  python3 -c 'import sys, urllib.request as web
opener = web.build_opener(web.ProxyHandler({}))
sys.stdout.write(opener.open(sys.argv[1]).read().decode())' "$URL/held"
}

# Starts the pretend airlines with these arguments, and stops them when the script ends.
start_airlines() {
  python3 "$demo/airlines.py" "$PORT" "$@" &
  server=$!
  trap 'kill "$server"' EXIT
  for _ in $(seq 100); do
    if held > /dev/null 2>&1; then return; fi
    sleep 0.1
  done
  echo "the airlines didn't start"
  exit 1
}

# The airlines have to hold the legs of the tags in this file, and nothing else.
expect_held_as_printed() {
  awk '/^TAG/ { bag = $2 } /^ / { print bag, $1 }' "$1" | LC_ALL=C sort > printed
  held | diff printed -
}
