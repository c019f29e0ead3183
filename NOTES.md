# Notes

## Open questions about the spec
- **What do the airlines' servers look like?** The spec gives no API, so README.md defines one. The
  rules below rely on two of its promises: a claim that's sent twice takes space once, and a claim
  that arrives after its own release is refused.
- **Which wins, early arrival or keeping a party together?** Together. A party is split only when
  no route in the timetable has room for all of it, however much later that route arrives.
- **Which "loaded" scans count?** Every bag on the cart was once loaded onto the flight that brought
  it here. So a loading at another airport is ignored if the bag has been scanned here since. Every
  other loading counts, even if the bag was taken off again, because the spec says "never".

## Rules that must always hold
1. A bag never has space on two routes at once.
2. A tag is printed only when the airlines have confirmed every leg on it.
3. A route takes the bag from here to its destination. Each leg starts where the previous one ends,
   with enough time to transfer.
4. A bag that's scanned as loaded is never rerouted.
5. Space on a route that collapsed is given back, by the next run if this one can't.
6. A bag gets the earliest arrival that has room for its party, and a party is split only when it
   has to be.
