# Notes

## Open questions
None.

## Rules that must always hold
1. A partial number identifies a bird only when exactly one candidate fits that date.
2. Replacing a band never increases the bird count, and the bird keeps its history.
3. A pair is reported as separated only if both birds are known to have been alive afterward.
4. No bird has two partners in one season.
5. A bird is never a partner, an occupant or a likely parent in the season when it was banded as a
   chick, or the next. So no chick is its own parent.
6. Where a burrow's season has a ruling that isn't withdrawn, a bird is only a partner, an occupant or
   a likely parent there if the ruling names it and the records show it there as an adult. So a ruling
   only makes a pair of two such birds.
7. In a season where no standing ruling names two birds, a couple is a pair exactly when neither bird
   makes another.
8. A ruling never blocks another change to the records.
9. Unless a warden confirms it, a bird's death or replacement never costs that bird a sighting that
   identified it.
10. After a band record is corrected, no report rests on the old record, and the warden is told every
    conclusion that changed, and each ruling whose status did. The list of unsettled burrows is left out.
11. Writes that overlap leave the records, `affected` and `seen_later` as they'd be had those writes come
    one at a time, in some order.
12. Only wardens change the record of bands and deaths, or make or withdraw a ruling.
13. Only the admin and the warden themself can get a token for a warden's account.
14. Once a token's revocation or replacement is answered, nothing more is saved under it, and it's sent
    nothing that was entered later.

## Other rules

What may be entered:
- Case, spaces and hyphens aren't part of a band's number, which has up to 12 letters or digits. A number
  that's on record is never used again, even after its bird has died.
- A reading needs one legible character. A bird that was unbanded or wholly illegible goes in the check's
  note, and counts for nothing. A chick that's never banded isn't on record.
- A date has to be from 1900 to today, by New Zealand's clocks. A ruling may be for any season that has
  begun by those clocks, even one with no records.
- A check or a banding has to name a burrow that a warden has listed. Case doesn't matter in its name.
- A check is never refused for contradicting a death or a replacement. Its reading just doesn't match.
- A replacement may be entered late, between two of a bird's bands, but not before its first.
- `seen_later` is only given if no other refusal applies. It counts the bird's own readings, so one check
  may count twice. A new number or a withdrawn death may make another bird's sighting ambiguous, and that
  needs no confirming.
- A correction's reason has 1 to 1,000 characters, which may all be spaces. A ruling's can't be blank, and
  has no limit but the request's size.

Readings and pairs:
- Each reading is matched alone, and isn't settled by ruling out a bird that another identified. So a
  check of `E23`, `E24` and `E2?` still makes a pair. A reading that fits no bird counts for nothing.
- Partners take turns at the nest, so they needn't be seen together.

Rulings:
- Any adult that a ruling doesn't name is a visitor, even one that's entered later, and even while the
  ruling is stale.
- A ruling names birds and not bands, so it doesn't follow a band that's moved to another bird.
- A ruling is accepted even if it gives a bird a second partner, or makes no pair because one resident
  was dead before the other turned up in that burrow. That death rules the pair out even if the two were
  a couple in another burrow, and the ruling then doesn't count against any other.
- A couple that loses to a ruled pair is listed as `rival`, and both its birds still occupy its burrow.
- A ruling that makes no pair ends no period of occupancy by itself, since a bird may have lived there
  unseen. The period's `seasons` leaves that one out, and `/occupancy?season=` still finds it.

Corrections:
- A correction moves one band. The bird's other bands and its death stay where they are, even if a dead
  bird's latest band is withdrawn or given an earlier date.
- A bird goes when its last band is moved or withdrawn. That's refused while it has a death on record.
- A correction's report is kept as it was at the time. A conclusion that was altered is in both `removed`
  and `added`.
- Only new rulings, and corrections and withdrawals of bands, report what they affect.

Filters and waits:
- A partnership that's still `open` isn't found by a `?season=` after the last in which it was observed.
- A check or a revocation goes ahead of the rest of a burst of corrections or rulings, though checks only
  do so eight at a time.
- A revocation waits for a write that has begun, which is then saved. Its sender may get 409
  `already_done` in place of the usual reply.
- Two reports run at a time, counting `GET /rulings`. One that has waited 20 seconds for its turn gets
  503. One whose token ends while it waits gets 401, and one that has begun may finish.
