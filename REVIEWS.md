# Reviews

## 2027-01-08, at cef8346
I found one small bug, and seven gaps for the owner to decide on. Each was seen in the built program,
against pretend airlines. Unless it says otherwise, the airport is AMS, and bag 1 (0074100001) was
`seen` there and is tagged on A1 to DXB and B2 to SIN. B5 is a later flight from AMS to SIN.

### Bug: a second `--cancel` silently drops the first
- **Input.** Bags 1 and 2 are tagged. Run
  `reroute --airport AMS --cancel 0074100001 --cancel 0074100002`, as for a passenger with two bags.
- **Right answer.** Cancel both, or refuse with exit code 2, as `--cancel 0074100001 0074100002`
  does. A cancel that exits with 0 should mean that the tag it was given is canceled.
- **What it did.** It printed `VOID` and `CANCELED` for bag 2, said nothing of bag 1, and exited
  with 0. Bag 1 kept A1 and B2, and the next check said `OK` for it. `--cancel 123 --cancel
  0074100001` also exits with 0, though a number that isn't 10 digits should give 2.

### For the owner to decide
These follow the written rules, but could hurt. The worst is first.
1. **Should a cart reroute a bag whose latest scan is at another airport?** Bag 1 flies on A1 with
   no `loaded` scan, and is `unloaded` at DXB. A check says `OK`. Running the old AMS cart again
   prints `VOID`, releases B2, tags the bag on B5 from AMS, and exits with 0. The next check says
   `OK` of that tag. The same happens if DXB has given the bag a new tag, since its old AMS scan
   still counts. The rules only protect a bag with a loading, but SPEC.md rechecks scans "in case a
   bag has already left", and README.md says that running again is safe.
2. **Should a cancel warn of a loaded bag, or refuse it?** This is open in NOTES.md. A bag that's
   `loaded` here gets `CANCELED`, holds nothing, and drops out of the checks. It reaches other
   airports too: after bag 1 was given a new tag at DXB and loaded there, a cancel at AMS released
   that tag's space, because the bag had once been scanned at AMS.
3. **Can one flight number fly the same leg twice in 12 hours?** Bag 1 misses a direct A1, which is
   then dropped from the timetable. Another A1 leaves 8 hours later, and is taken for the same
   flight. If the airline still confirms the old claim, a check says `OK` in place of `FIND`, and a
   cart prints a `TAG` for the later A1, on which nothing was ever claimed.
4. **Should a delay of 12 hours or more be noticed?** A1 is 12 hours late, so it leaves after B2,
   and both claims stand. A check says `OK`, and a cart prints the old times. At a minute less, the
   bag gets `VOID` and B5.
5. **Should a check come back to a bag that it voided and held?** B2 is canceled, and releases get
   503. A check prints `VOID` and `HOLD 0074100001 and run again`. Once the airlines work, running
   it again prints nothing and exits with 0. The bag has no route until someone puts it on a cart.
6. **Should three bags be able to block every check?** Bags 1 to 4 are tagged, and the scans hang
   for 1 to 3 only. Each check takes 46 s and holds all four. Since the order is always the same,
   bag 4 is never asked about.
7. **Should an `ALERT` end once the bag has made that connection?** On a route of three legs, the
   connection at DXB shrinks too far, but the bag is `loaded` there and leaves. Its third flight is
   then canceled. A check only gives the DXB alert, so nobody warns the next airport.

### What else I tried, with nothing wrong
- 3,600 cart, check and cancel runs on 600 random timetables, with ties, full flights, delays and
  canceled flights. Routes, party splits, the 6 hours and the space held matched a brute-force model.
- 480 runs, four at once, with lost replies, errors and `kill -9`. No bag ever held two routes, and
  no space was left over. A cancel behind hanging releases finished on its second run.
- Canceling twice, after `FIND`, with a failing release, at a mistyped airport, and with the output
  full or closed.
- CSV files with a byte order mark, CRLF, stray quotes or extra columns, and ones that were empty,
  cut short, linked, piped or replaced during a run. A linked ledger, a ledger file cut short, years
  from 1 to 9999, and huge transfer times.
- Replies with extra or missing fields, redirects, and 202, 401, 404 and 429.
- One party of 1,000 bags among 10,000 flights, which took 17 s.
