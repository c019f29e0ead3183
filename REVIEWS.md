# Reviews

## 2027-01-08, at cef8346
I found one small bug, and seven gaps for the owner to decide on. Each was seen in the built program,
against pretend airlines. Unless it says otherwise, the airport is AMS, and bag 1 (0074100001) was
`seen` there and is tagged on A1 to DXB and B2 to SIN. B5 is a later flight from AMS to SIN.

### Bug: a second `--cancel` silently drops the first
- **Input.** Bags 1 and 2 are tagged. Run
  `reroute --airport AMS --cancel 0074100001 --cancel 0074100002`, as for a passenger with two bags.
- **Right answer.** Cancel both, or refuse with exit code 2, as `--cancel 0074100001 0074100002`
  does. A cancel that exits with 0 should mean that the tag it was given is canceled.
- **What it did.** It printed `VOID` and `CANCELED` for bag 2, said nothing of bag 1, and exited
  with 0. Bag 1 kept A1 and B2, and the next check said `OK` for it. `--cancel 123 --cancel
  0074100001` also exits with 0, though a number that isn't 10 digits should give 2.

### For the owner to decide
These follow the written rules, but could hurt. The worst is first.
1. **Should a cart reroute a bag whose latest scan is at another airport?** Bag 1 flies on A1 with
   no `loaded` scan, and is `unloaded` at DXB. A check says `OK`. Running the old AMS cart again
   prints `VOID`, releases B2, tags the bag on B5 from AMS, and exits with 0. The next check says
   `OK` of that tag. The same happens if DXB has given the bag a new tag, since its old AMS scan
   still counts. The rules only protect a bag with a loading, but SPEC.md rechecks scans "in case a
   bag has already left", and README.md says that running again is safe.
2. **Should a cancel warn of a loaded bag, or refuse it?** This is open in NOTES.md. A bag that's
   `loaded` here gets `CANCELED`, holds nothing, and drops out of the checks. It reaches other
   airports too: after bag 1 was given a new tag at DXB and loaded there, a cancel at AMS released
   that tag's space, because the bag had once been scanned at AMS.
3. **Can one flight number fly the same leg twice in 12 hours?** Bag 1 misses a direct A1, which is
   then dropped from the timetable. Another A1 leaves 8 hours later, and is taken for the same
   flight. If the airline still confirms the old claim, a check says `OK` in place of `FIND`, and a
   cart prints a `TAG` for the later A1, on which nothing was ever claimed.
4. **Should a delay of 12 hours or more be noticed?** A1 is 12 hours late, so it leaves after B2,
   and both claims stand. A check says `OK`, and a cart prints the old times. At a minute less, the
   bag gets `VOID` and B5.
5. **Should a check come back to a bag that it voided and held?** B2 is canceled, and releases get
   503. A check prints `VOID` and `HOLD 0074100001 and run again`. Once the airlines work, running
   it again prints nothing and exits with 0. The bag has no route until someone puts it on a cart.
6. **Should three bags be able to block every check?** Bags 1 to 4 are tagged, and the scans hang
   for 1 to 3 only. Each check takes 46 s and holds all four. Since the order is always the same,
   bag 4 is never asked about.
7. **Should an `ALERT` end once the bag has made that connection?** On a route of three legs, the
   connection at DXB shrinks too far, but the bag is `loaded` there and leaves. Its third flight is
   then canceled. A check only gives the DXB alert, so nobody warns the next airport.

### What else I tried, with nothing wrong
- 3,600 cart, check and cancel runs on 600 random timetables, with ties, full flights, delays and
  canceled flights. Routes, party splits, the 6 hours and the space held matched a brute-force model.
- 480 runs, four at once, with lost replies, errors and `kill -9`. No bag ever held two routes, and
  no space was left over. A cancel behind hanging releases finished on its second run.
- Canceling twice, after `FIND`, with a failing release, at a mistyped airport, and with the output
  full or closed.
- CSV files with a byte order mark, CRLF, stray quotes or extra columns, and ones that were empty,
  cut short, linked, piped or replaced during a run. A linked ledger, a ledger file cut short, years
  from 1 to 9999, and huge transfer times.
- Replies with extra or missing fields, redirects, and 202, 401, 404 and 429.
- One party of 1,000 bags among 10,000 flights, which took 17 s.

## 2027-01-08, at 8ea9d42
A second review of the same code, looking where the first didn't. I found one bug, and eight gaps for
the owner. Each was seen in the built program, against pretend airlines, with times set from the real
clock. Unless it says otherwise, the airport is AMS, and bag 1 (0074100001) is tagged on A1 to DXB
and B2 to SIN.

### Bug: a check that waited for its turn voids a good tag by an older timetable
- **Input.** All runs share one timetable file, with A1 AMS 10:00 -> DXB 13:00 and B2 DXB 13:30 ->
  SIN 18:30. Bag 1 has no tag yet. It's 08:00.
  1. A slow run has the ledger. Start a `--check`, which waits.
  2. B2 is delayed to 14:00 -> 19:00, at its airline and in the file.
  3. Start a cart with bag 1. It gets its turn before the check, and prints `TAG` on A1 and B2.
- **Right answer.** The check prints `OK`. The tag has an hour to connect, as booked, in the file
  and at the airlines, so nothing has "shrunk since booking". Each run was started with the latest
  timetable, as README.md asks.
- **What it did.** The check printed `VOID`, because `there's no longer time to connect to B2`,
  released both legs, and printed `NO ROUTE`. The next check said nothing of the bag. With a direct
  flight in the timetable too, it moved the bag to that, to arrive 4 hours later, and exited with 0.
- **How often.** In 7 of 10 tries, which were those where the cart went first. To get that order
  every time, hold an flock on the ledger's folder while the check starts, and suspend the check
  until the cart is done.

### For the owner to decide
These follow the written rules, or fall outside them, but could hurt. The worst is first.
1. **Should an `ALERT` turn into `OK` when a canceled flight's time passes?** Bag 1 is `loaded`
   here and `unloaded` at DXB, and B2 is canceled. A check gives `ALERT` until B2 was due to leave,
   then `OK` with exit code 0, though the bag has since been `seen` at DXB, and then nothing. If A1
   is the one that's canceled, a loaded bag also gets `OK` after its time, while it's `seen` at AMS.
2. **Should a bag lose its own space when it's on a cart further on?** Bag 1 has the only place on
   B2, and is `unloaded` at DXB in good time. A cart there has bag 2, of another party, and then
   bag 1. Bag 1 gets `VOID`, bag 2 gets its place on B2, and bag 1 gets `NO ROUTE`. Correcting just
   a bag's party can cost it its flight too, if that leaves within the transfer time.
3. **Should a moment's trouble cost a bag days, with no warning?** A new bag's claims on A1 get 503
   for 0.3 s. It gets a plain `TAG` on a flight that lands 52 hours later, with exit code 0. Once A1
   works, running again prints the same tag, and a check says `OK`.
4. **Should a voided bag wait until every tag is checked?** There are 500 tags, each call takes
   0.1 s, and B2 is canceled. Bag 1 gets `VOID`, and `NO ROUTE` when the check ends after 153 s,
   since a flight that was 47 minutes off is by then too soon. Checked alone, it gets that flight.
   A cancel waited 152 s behind that check, and the lock's log line told its handler to "end the run
   that has it". Ending a check leaves its voided bags with no route, and the next omits them.
5. **Should a loading here be over once the bag has flown out and back?** An untagged bag is
   `loaded` at AMS, `unloaded` at LHR, `loaded` there the next day, and then `seen` at AMS. On the
   cart it gets `LOADED` for yesterday's loading, with exit code 0. Nothing says that it needs an
   `unloaded` scan.
6. **Should a scan far off the route be noticed?** Bag 1 is `unloaded` at JFK after A1 has left. A
   check says `OK`. An untagged bag whose only scan is `seen` at JFK a minute ago, as after a
   mistyped number, gets a `TAG` from AMS and then `OK`.
7. **Should a scan that's dated in the future count?** An `unloaded` scan here is dated 30 minutes
   from now, as from a scanner with the wrong time. The bag was `loaded` here a minute ago, and gets
   a new `TAG`.
8. **Should a run notice that the ledger's folder was replaced?** While a cart waits for its second
   reading of the scans, the folder is swapped for a copy, and the same cart is run again. The runs
   don't take turns, and the first prints a `TAG` whose claims the second has released. After a check
   the bag holds both legs twice, and after `CANCELED` it still holds them once.

Not tried: `stet doc io.lock` warns that on NFS or SMB, a lock on a folder may only keep out runs on
the same machine. That matters if handlers share `LEDGER_DIR` between machines.

### What else I tried, with nothing wrong
- A 409 with an empty, huge or misleading body, with Retry-After, and after a 503, a lost reply or
  a timeout. Each counted as a refusal, and a 400 whose body says 409 didn't.
- Replies that were chunked, HTTP/1.0, compressed, cacheable, cut short or sent a byte a second, and
  ones with a 103, 201 or 204, a repeated key, or the token echoed back.
- SIGINT, SIGTERM and SIGHUP among a party's claims, and a ledger write that fails partway. The next
  run released what was left.
- Twenty ways to write a time, of which those with no offset were refused. Repeated or reordered
  columns, two carts joined, blank rows and CR line ends. Odd URLs, tokens, folders and `--transfer`.
- Backup files and a ledger inside the ledger. A copy whose name ends in `.json` counts as damage.
- A ledger of 30,000 tags, where a cancel took 0.5 s and a cart of 1,000 parties took 13 s.
