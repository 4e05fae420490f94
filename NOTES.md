# Notes

## Open questions
None.

## Rules that must always hold
1. A partial number identifies a bird only when exactly one candidate fits that date.
2. Replacing a band never increases the bird count, and the bird keeps its history.
3. A pair is reported as separated only if both birds are known to have been alive afterward.
4. No bird has two partners in one season, and no chick is its own parent.
5. After a band record is corrected, no report rests on the old record, and the warden is told every
   conclusion that changed, and each ruling whose status did. The list of unsettled burrows is left out.
6. Only wardens change the record of bands and deaths, or make or withdraw a ruling.
7. Once a token's revocation or replacement is answered, nothing more is saved under it, and it's sent
   nothing that was entered later.
8. A bird is never a partner, an occupant or a likely parent in the season when it was banded as a
   chick, or the next.
9. Unless a warden confirms it, a bird's death or replacement never costs that bird a sighting that
   identified it.
10. Where a burrow's season has a ruling that isn't withdrawn, a bird is only a partner, an occupant or
    a likely parent there if the ruling names it and the records show it there as an adult.
11. A ruling never blocks another change to the records.
12. A ruling only makes a pair of two birds that the records show in that burrow, as adults, that season.
13. In a season where no standing ruling names two birds, a couple is a pair exactly when neither bird
    makes another.
14. Writes that overlap leave the records, `affected` and `seen_later` as they'd be had those writes come
    one at a time, in some order.
15. Only the admin and the warden themself can get a token for a warden's account.

## Other rules
- A season begins on 1 July.
- Partners take turns at the nest, so they needn't be seen together. Two adults identified in one
  burrow in one season are a pair, unless a third was there too, or either makes another such couple
  that season. So one visit by a known stranger leaves the pair unsettled, until a warden rules on it.
- A ruling names up to two residents of a burrow in a season, each found there as an adult. Any other
  adult there is a visitor, even one that's entered later, and an ambiguous reading is no third bird.
- The two residents of a standing ruling are a pair, even if either makes another couple that season,
  unless that couple has a ruling too. This goes for rulings of any age.
- If two standing rulings give one bird different partners in a season, the second is still accepted.
  Neither couple is a pair, and both burrows are `rival` until one ruling is withdrawn.
- A couple that loses to a ruled pair is no pair, and is listed as `rival`. Both its birds still occupy
  its burrow, and it still counts against any further couple that either makes.
- A ruling makes no pair if one resident was dead before the other turned up in that burrow, even if
  the two were a couple in another. Nor does it then count against another ruling.
- A ruling that makes no pair ends no period of occupancy by itself, since a bird may have lived there
  unseen. The period's `seasons` leaves that one out, and `/occupancy?season=` still finds it.
- Visitors don't count toward `third_bird`. So a burrow with two ruled residents and a visitor is listed
  as `death` or `rival`, or not at all.
- A visit counts for nothing in that burrow, but still shows that the bird was alive.
- A ruling is `stale` for as long as a resident isn't found there as an adult. Its visitors remain
  visitors, and it has to be withdrawn before that burrow and season get another.
- A ruling names birds and not bands, so it doesn't follow a band that's moved to another bird.
- A ruling may be for any season that has begun by New Zealand's clocks, even one with no records.
- A ruling's reason has no limit but the request's size.
- A burrow's season is unsettled if its ruling is stale, or if it has no pair despite two or more
  adults that aren't visitors.
- A third bird that isn't identified only unsettles a pair if its reading is ambiguous, and fits
  neither partner nor one of the burrow's chicks. So a check of `E23`, `E24` and `E2?` still makes a
  pair, and so does one whose third number isn't on record.
- "Afterward" goes by date. It's on or after the day by which either bird and a new partner had both
  turned up in a burrow.
- A likely parent may be found at any time in the chick's season, even after the chick was banded.
- A band's number is never used again. One that's on record is refused, even after its bird has died.
- Volunteers have no quota.
- Case, spaces and hyphens aren't part of a band's number, which has up to 12 letters or digits.
- A reading needs one legible character. A bird that was unbanded or wholly illegible goes in the
  check's note, and counts for nothing. Nor does a reading that fits no bird.
- Each reading is matched alone. One isn't settled by ruling out a bird that another identified.
- A date has to be from 1900 to today, by New Zealand's clocks.
- A check or a banding has to name a burrow that a warden has listed. Case doesn't matter in its name.
- A chick that's never banded isn't on record.
- A replacement may be entered late, between two of a bird's bands, but not before its first.
- `seen_later` is only given if no other refusal applies. It counts readings, so one check may count
  twice.
- Only the bird's own sightings need confirming. A new number may make another bird's ambiguous, and
  withdrawing a death may too.
- A check is never refused for contradicting a death or a replacement. Its reading just doesn't match.
- A bird goes when its last band is moved or withdrawn. That's refused while it has a death on record.
- A correction moves one band. The bird's other bands and its death stay where they are.
- A dead bird's latest band may still be withdrawn, or given an earlier date, and its death then
  stays with the bird.
- The database refuses to alter or remove a band without a correction, even by hand in SQL.
- A correction's report is kept as it was at the time. It lists each sighting that gained or lost a
  candidate. Any other conclusion that was altered is in both `removed` and `added`.
- Only new rulings, and corrections and withdrawals of bands, report what they affect. Deaths, late
  entries and withdrawals of rulings or checks don't, even if they make a ruling stale.
- A partnership that's still `open` isn't found by a `?season=` after the last in which it was observed.
- A query parameter that a route doesn't have is ignored, as in `/partnerships?burrow=`.
- Writes are saved one at a time, apart from checks. A check or a revocation waits for a correction or a
  ruling that has begun, and goes ahead of the rest of a burst, though checks only do so eight at a time.
- A write that has waited two minutes for its turn gets 503, and has changed nothing.
- A revocation waits for a write that has begun, which is then saved. Its sender may get 409
  `already_done` in place of the usual reply.
- Two reports run at a time, counting `GET /rulings`. One that has waited 20 seconds for its turn gets
  503. One whose token ends while it waits gets 401, and one that has begun may finish.
