# Notes
README.md explains the words that these rules use.

## Rules that must always hold
1. A bag never has space on two routes at once.
2. A tag is printed only when the airlines have confirmed every leg on it.
3. A route takes the bag from here to its destination. Each leg starts where the previous one ends,
   with enough time to transfer. No `OK` or `TAG` has a connection that has shrunk to less than
   that.
4. A bag with a loading that isn't over is never rerouted. That's what "scanned as loaded" means.
   A check may ask whether its claims stand, and a run with a cart never does.
5. Space on a route that collapsed is given back, by a later run if this one can't. A leg that a run
   skips gets its turn in a later one, however many others keep stalling.
6. Keeping a party together never costs a bag more than 6 hours. Within that limit, a bag gets the
   earliest arrival that has room for its party, and a party is split only when it has to be.
7. A tag that starts at another airport keeps its space until its bag is scanned here.
8. A check never voids the tag of a bag that has gone, or whose first flight has left.
9. `OK` means that this run had every leg that's yet to leave confirmed.
10. `CANCELED` means that the bag holds no space.
11. A cancel never claims space, and leaves every other bag's standing tag alone.
12. A bag whose latest scan is at another airport is never tagged from here.
13. A cancel never takes back the tag of a bag that's loaded, or whose latest scan is at another
    airport.
14. `OK` is never printed for a bag that its scans show to be off its route or left behind.

## Other rules
These are the ones that neither SPEC.md nor README.md gives.

### New routes
- Parties are served in the order of the cart.
- The 6 hours count from the earliest route that then has room for one bag, and exactly 6 hours is
  allowed. The limit is worked out afresh for the bags left after each group, and voids no earlier
  tag.
- Before the limit keeps any bags apart, the route that sets it has to have confirmed a claim in
  this run. That may take a claim that's released at once.
- Among the routes within the limit, a party that has to be split goes in the largest groups that
  fit. Bags whose party already has a tag take that route if they all fit, even if another arrives
  sooner. If only some fit, they stay together on another route if one has the room.
- A party doesn't wait for an airline's trouble to pass. The rest of it goes without a bag that's
  held, and it's split if the only route with room for all of it is being avoided.
- A bag with no scans and no earlier tag is routed. One whose destination is here gets no route.
- A flight that refuses a bag is taken to be full for the rest of the run.
- A new route is released if the second reading of the scans gives `LOADED`, `SCAN` or `HOLD`.
- A new route is given up if less than the transfer time is left when its tag is about to be printed.
  If that happens partway through a party's tags, the rest of the party takes a later route.

### Earlier tags
- A cart only looks at the tags of its own bags. It prints one again until its first flight leaves,
  even with less than the transfer time to go. It voids the tag if that flight has left without the
  bag, or if the bag's party, destination or airport has changed.
- A bag that gets `LOADED` or `SCAN` keeps its earlier tag's space, even if it left on another
  flight.
- Current times decide whether a flight has left or landed, which it has from that very moment.
  They're also used in joining a party's route and in avoiding a flight.
- A route is broken at the first leg that has a problem, and no later leg is asked about. No usable
  answer before that gives `HOLD`, and the bag keeps its space.

### Checks and cancels
- If scans at two other airports tie for the latest, either can give `ALERT`. One that's off the
  route comes first, and then the one that's earlier on it.
- When a check reads the scans and the clock again before `VOID`, it chooses the line afresh. It
  doesn't ask about the route again, so the reason stays. Any other line goes by the first reading.
- A check routes the bags that it voided and released in order of tag number, with their saved
  parties and destinations.
- A cancel reads the scans once for a standing tag, and not at all for a collapsed route.
- A cancel accepts `--transfer`, which makes no difference to it.

### Airlines' trouble
- A new claim with no usable answer is released, and its flight is *avoided* for the rest of the run.
  A flight is also avoided if confirming an earlier tag on it stalls. After three such claims, the
  whole airline is. An earlier tag is held without asking if a leg to be asked about is avoided.
- A bag is held unless both airlines give its scans, when those are needed. It's also held until
  every leg of its collapsed route is released, whatever its scans say.
- After three stalls in a row, a run skips the rest of those calls, and holds their bags. There's a
  row for the bags' scans, one for each flight's releases, and one for each airline's releases,
  which only counts once it has more than one flight.
- A call that succeeds or fails sooner ends its row. So if many flights hang, with good releases
  between them, each costs up to three waits. A booking's stalls are counted once all of its legs
  have been dealt with. When a run turns to new routes, it skips no release until one more stalls.
- A run begins with the collapsed routes that have waited longest, and tries every leg of the first.
  One goes to the back of that queue when all of its legs have been tried.

### Files
- The cart is only read before the wait for the ledger. Any timetable that isn't a regular file
  counts as piped.
- A mistake in either file, a bag or a flight that's listed twice, or a damaged file in the ledger
  stops the run before it calls an airline. A saved route that doesn't end at its bag's destination
  counts as damage.
- A booking is forgotten 48 hours after its last flight was due to land, by its booked times.
- A booking whose tag number isn't 10 digits can't be canceled, but is checked, released or
  forgotten like any other.
