# Notes

## Open questions about the spec
- **Should an old scan here be enough to void a tag from another airport?** Any scan here counts,
  whatever its time. So if a bag was seen at AMS, then seen and tagged at DXB with no loading
  scanned, a run that says `--airport AMS` by mistake still voids that tag.
- **Should stalls that aren't in a row be limited too?** A release that's answered still ends its
  airline's row. So if many flights hang, with good releases between them, each costs up to three
  waits.

## Rules that must always hold
1. A bag never has space on two routes at once.
2. A tag is printed only when the airlines have confirmed every leg on it.
3. A route takes the bag from here to its destination. Each leg starts where the previous one ends,
   with enough time to transfer.
4. A bag with a loading that isn't over is never rerouted. That's what "scanned as loaded" means.
5. Space on a route that collapsed is given back, by a later run if this one can't. A leg that a run
   skips gets its turn in a later one, however many others keep stalling.
6. Keeping a party together never costs a bag more than 6 hours. Within that limit, a bag gets the
   earliest arrival that has room for its party, and a party is split only when it has to be.
7. A tag that starts at another airport keeps its space until its bag is scanned here.

## Other rules
- The airlines' API is the one in README.md. These rules rely on two of its promises: a claim that's
  sent twice takes space once, and a claim that arrives after its own release is refused.
- Parties are served in the order of the cart. A party is the bags with the same booking reference
  and destination.
- A new route arrives at most 6 hours after the earliest one that then has room for one bag, and
  exactly 6 hours is allowed. The limit is worked out afresh for the bags left after each group.
  Flights that are being avoided don't count, and the limit voids no earlier tag.
- Among the routes within that limit, a party that has to be split goes in the largest groups that
  fit. Bags whose party already has a tag take that route if they all fit, even if another arrives
  sooner. If only some fit, they stay together on another route if one has the room.
- Before the limit keeps any bags apart, the route that sets it has to have confirmed a claim in
  this run. That may take a claim that's released at once, and its bag is held if the release fails.
- A party doesn't wait for an airline's trouble to pass. The rest of it goes without a bag that's
  held, and it's split if the only route with room for all of it is being avoided.
- A loading here is over once either airline has an `unloaded` scan here with a later time. A
  loading elsewhere is over once the bag has any scan here with a later time, since that's how it
  came.
- A bag that gets `SCAN` has nothing claimed for it, and its earlier tag keeps its space. If only
  the check before printing finds it, its new route is released. A bag with no scans and no earlier
  tag is routed, and one that was scanned here and then loaded elsewhere gets `LOADED`.
- A tagged bag that's scanned as loaded keeps its space, even if it left on another flight.
- Scans aren't fetched again just before claiming. A bag that's loaded while it waits its turn may
  have space claimed and then released, or get `NO ROUTE`.
- A bag whose destination is this airport gets no route.
- Of routes that arrive at the same time, the one with the fewest legs wins.
- A flight that refuses a bag is taken to be full for the rest of the run.
- A claim with no clear answer is released, and its flight is avoided for the rest of the run, so the
  bag may get a later route. After three such claims, the whole airline is avoided.
- A call stalls if it fails after 5 s or more, counting its retries, whatever the cause. A row of
  stalls is ended by a call that succeeds or fails sooner.
- A bag is held unless both airlines give its scans. After they stall for three bags in a row, the
  rest of the cart is held without asking.
- If confirming an earlier tag again stalls, the bag is held and keeps its space. That counts as a
  claim with no clear answer, so the flight is avoided. An earlier tag with a flight that's being
  avoided is held without asking.
- After three of a flight's releases stall in a row, the rest of them are skipped. After three or
  more in a row stall at an airline, on more than one flight, all of that airline's are. Their bags
  are held. A booking's stalls are counted once all of its legs have been dealt with.
- A run begins with the collapsed routes that have waited longest, and tries every leg of the first.
  One goes to the back of that queue when all of its legs have been tried, and not before.
- When a run turns to booking new routes, it skips no release until one more has stalled.
- A new route is given up if less than the transfer time is left when its tag is about to be printed.
  If that happens partway through a party's tags, the rest of the party takes a later route.
- An earlier tag stands, and is printed again, until its first flight leaves, even with less than
  the transfer time to go. It's void if that flight has left without the bag, if an airline has
  dropped a leg, or if the bag's party, destination or airport has changed. Only the tags of bags on
  the cart are looked at.
- A bag is held until every leg of its collapsed route is released, whatever its scans say.
- Only the cart's tag numbers have to be 10 digits. A booking in the ledger under another number is
  released or forgotten like any other.
- A booking is forgotten 48 hours after its last flight was due to land.
- A mistake in either file, a bag or a flight that's listed twice, or a damaged file in the ledger
  stops the run before it calls an airline. A saved route that doesn't end at its bag's destination
  counts as damage.
