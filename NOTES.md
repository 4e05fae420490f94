# Notes

## Open questions
SPEC.md is a brief, so these were decided here. Each would change what the service reports.

- **When does a season begin?** On 1 July, which suits birds that breed in the southern summer. A
  colony of winter breeders would need another month.
- **What makes a pair?** Partners take turns at the nest, so they needn't be seen together. Two
  adults identified in one burrow in one season are a pair, unless a third was there too, or either
  makes another such couple that season. So one visit by a known stranger leaves the pair unsettled.
- **When is "afterward"?** In or after the first season in which either bird has a new partner.
  Merely outliving the last sighting together isn't enough, since the two may have stayed a pair.
- **Is a band's number ever used again?** No. A number that's on record is refused, even after its
  bird has died.

## Rules that must always hold
1. A partial number identifies a bird only when exactly one candidate fits that date.
2. Replacing a band never increases the bird count, and the bird keeps its history.
3. A pair is reported as separated only if both birds are known to have been alive afterward.
4. No bird has two partners in one season, and no chick is its own parent.
5. After a band record is corrected, no report rests on the old record, and the warden is told every
   conclusion that changed.
6. Only wardens change the record of bands and deaths.
