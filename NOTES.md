# Notes

## Rules that must always hold
1. A bag never has space on two routes at once.
2. A tag is printed only when the airlines have confirmed every leg on it.
3. A route takes the bag from here to its destination. Each leg starts where the previous one ends,
   with enough time to transfer. No `OK` or `TAG` has a connection that has shrunk to less than
   that.
4. A bag with a loading that isn't over is never rerouted. That's what "scanned as loaded" means.
   A check may ask whether its claims stand, and a run with a cart never does.
5. Space on a route that collapsed is given back, by a later run if this one can't. A leg that a run
   skips gets its turn in a later one, however many others keep stalling.
6. Keeping a party together never costs a bag more than 6 hours. Within that limit, a bag gets the
   earliest arrival that has room for its party, and a party is split only when it has to be.
7. A tag that starts at another airport keeps its space until its bag is scanned here.
8. A check never voids the tag of a bag that has gone, or whose first flight has left.
9. `OK` means that this run had every leg that's yet to leave confirmed.
10. `CANCELED` means that the bag holds no space.
11. A cancel never claims space, and leaves every other bag's standing tag alone.
12. A bag whose latest scan is at another airport is never tagged from here.
13. A cancel never takes back the tag of a bag that's loaded, or whose latest scan is at another
    airport.
14. `OK` is never printed for a bag that its scans show to be off its route or left behind.

## Other rules
- The airlines' API is the one in README.md. These rules rely on two of its promises: a claim that's
  sent twice takes space once, and a claim that arrives after its own release is refused.
- Parties are served in the order of the cart. A party is the bags with the same booking reference
  and destination.
- A new route arrives at most 6 hours after the earliest one that then has room for one bag, and
  exactly 6 hours is allowed. The limit is worked out afresh for the bags left after each group.
  Flights that are being avoided don't count, and the limit voids no earlier tag.
- Among the routes within that limit, a party that has to be split goes in the largest groups that
  fit. Bags whose party already has a tag take that route if they all fit, even if another arrives
  sooner. If only some fit, they stay together on another route if one has the room.
- Before the limit keeps any bags apart, the route that sets it has to have confirmed a claim in
  this run. That may take a claim that's released at once, and its bag is held if the release fails.
- A party doesn't wait for an airline's trouble to pass. The rest of it goes without a bag that's
  held, and it's split if the only route with room for all of it is being avoided.
- A loading here is over once either airline has an `unloaded` scan here with a later time. A
  loading elsewhere is over once the bag has any scan here with a later time, since that's how it
  came.
- A bag that gets `SCAN` has nothing claimed for it, and its earlier tag keeps its space. If only
  the check before printing finds it, its new route is released. A bag with no scans and no earlier
  tag is routed, and one that was scanned here and then loaded elsewhere gets `LOADED`.
- A tagged bag that's scanned as loaded keeps its space, even if it left on another flight.
- Scans aren't fetched again just before claiming. A bag that's loaded while it waits its turn may
  have space claimed and then released, or get `NO ROUTE`.
- A bag whose destination is this airport gets no route.
- Of routes that arrive at the same time, the one with the fewest legs wins.
- A flight that refuses a bag is taken to be full for the rest of the run.
- A claim with no clear answer is released, and its flight is avoided for the rest of the run, so the
  bag may get a later route. After three such claims, the whole airline is avoided.
- A call stalls if it fails after 5 s or more, counting its retries, whatever the cause. A row of
  stalls is ended by a call that succeeds or fails sooner.
- A bag whose scans are needed is held unless both airlines give them. After they stall for three
  bags in a row, the rest of the cart is held without asking.
- If confirming an earlier tag again stalls, the bag is held and keeps its space. That counts as a
  claim with no clear answer, so the flight is avoided. An earlier tag is held without asking if
  a leg that would be asked about is on a flight that's being avoided.
- After three of a flight's releases stall in a row, the rest of them are skipped. After three or
  more in a row stall at an airline, on more than one flight, all of that airline's are. Their bags
  are held. A booking's stalls are counted once all of its legs have been dealt with.
- Only stalls in a row are limited. A release that's answered ends its airline's row, so if many
  flights hang, with good releases between them, each costs up to three waits.
- A run begins with the collapsed routes that have waited longest, and tries every leg of the first.
  One goes to the back of that queue when all of its legs have been tried, and not before.
- When a run turns to booking new routes, it skips no release until one more has stalled.
- A new route is given up if less than the transfer time is left when its tag is about to be printed.
  If that happens partway through a party's tags, the rest of the party takes a later route.
- An earlier tag stands, and is printed again, until its first flight leaves, even with less than
  the transfer time to go. It's void if that flight has left without the bag, if its route is
  broken, or if the bag's party, destination or airport has changed. A run with a cart only looks
  at the tags of the bags on it.
- A leg's current times are those of the timetable's flight with the same airline, number and
  airports that departs nearest to its booked time, and less than 12 hours from it. The earlier wins
  a tie, and if there's none, the booked times stand.
- Current times decide whether a flight has left or landed, which it has from that very moment.
  They're used in joining a party's route and in avoiding a flight, and appear on a tag that's
  printed again. Asking about an earlier claim, and forgetting a booking, use the booked times.
- A route is broken at its first leg whose wait has shrunk since booking to less than the transfer
  time, or that hasn't left and is refused. No later leg is asked about. No usable answer before
  that gives `HOLD`, and the bag keeps its space.
- A check goes through the standing tags that start here, in order of tag number. A bag has gone if
  it has a loading that isn't over, anywhere, or a scan at another airport that's its latest, or is
  later than its first flight's departure. That includes a bag whose inbound loading has no scan
  here after it.
- A bag that has gone is stranded if its latest scan is off its route, or if its flight from there
  has left and that scan isn't a loading. It gets `ALERT` before any other line, until it's scanned
  further on, or its tag is voided or forgotten.
- A `seen` scan after a loading there, and before that departure, doesn't make a bag left behind.
  But it does if the bag has been unloaded, or scanned at another airport, since that loading.
- A loading on the route counts even if it's after the bag's flight has left, so it can give `OK`.
- A scan that's dated in the future counts like any other.
- If scans at two other airports tie for the latest, either can give `ALERT`. One that's off the
  route comes first, and then the one that's earlier on it.
- Just before `VOID`, a check reads the scans and the clock again, and chooses the line afresh. It
  doesn't ask about the route again, so the reason stays. Any other line goes by the first reading.
- After its last tag, a check routes the bags that it voided and released as a cart, in order of tag
  number, with their saved parties and destinations. One that gets no new tag belongs on the cart,
  and later checks don't route it.
- A check doesn't print an earlier tag again. If a run stops between saving a tag and printing it,
  a check says `OK`, and only a run with the bag on the cart prints it. So a bag that's still
  traveling, and got `VOID` and no `TAG`, belongs on the cart even after an `OK`.
- A cancel releases collapsed routes like any run, and then voids and releases its bag's standing
  tag, even if its flights have left. It prints `CANCELED` only if this run released the bag's
  route, and `HOLD` if a release failed or was skipped. Any later run releases the rest.
- A cancel reads the scans once for a standing tag, and not at all for a collapsed route. If a cart
  would give `LOADED` or `SCAN`, or there's no usable answer, the tag still stands, with no `VOID`.
- The ledger keeps nothing of a canceled bag, so checks say nothing of it, and a cart routes it like
  a new one. A cancel gives `NO TAG` for a booking that an earlier run released, or that's forgotten.
- A cancel accepts `--transfer`, which makes no difference to it.
- A bag is held until every leg of its collapsed route is released, whatever its scans say.
- Only the tag numbers on a cart or after `--cancel` have to be 10 digits. A booking in the ledger
  under another number can't be canceled, but is checked, released or forgotten like any other.
- A booking is forgotten 48 hours after its last flight was due to land.
- A cart or a check goes by the timetable as it is when the run gets its turn with the ledger. One
  that isn't a regular file, such as a pipe, is only read before the wait, as the cart is.
- A mistake in either file, a bag or a flight that's listed twice, or a damaged file in the ledger
  stops the run before it calls an airline. A saved route that doesn't end at its bag's destination
  counts as damage.
