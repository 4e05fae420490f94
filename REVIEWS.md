# Reviews

## 2027-01-07, at a06426e

Tried on the running server: odd numbers, names, notes, dates and seasons, the edges of a season and
of a band's time, rulings that meet deaths, rivals and corrections, strangers and volunteers on
wardens' routes, repeats under one key, and a kill during a correction. Then bursts and races on the
"large colony", which is `HISTORY` in test/large_colony.py. No request that was sent alone got a wrong
answer. Each of the three bugs needs requests that overlap.

### Bugs, worst first

**1. A correction or a ruling removes a pair without saying so, if a check is entered while it runs.**
- Input: in the large colony, add burrow X0, and band XA0 and XB0 on 2020-01-01. Send a correction of
  XA0's number to XC0. After 0.3 s, enter a check of X0 on 2021-11-01 that reads `XA0` and `XB0`, and
  then get `/pairings?burrow=X0`.
- Right: the warden is told every conclusion that changed (NOTES.md, rule 5). So either `affected`
  has the sighting and the removed pair, as it does if the check is sent just before the correction,
  or `XA0` is `unmatched` from the start and the pair is never reported.
- Seen, 3 times of 3: the check got 201 at 0.4 s with both birds `identified`, and the report showed
  the pair at about 3 s. The correction then got 201 with every list in `affected` empty, and that's
  the report that's kept. Afterward the pair was gone, and `XA0` was `unmatched`.
- A ruling does the same. With RA0 found in X8 on 2021-11-01, rule that it was 2021's only resident,
  and after 0.3 s enter `RA1` there on 2021-11-02. `/pairings` showed the two as a pair. The ruling then
  got 201 with nothing `affected`, and the pair was gone.

**2. An unconfirmed death or replacement costs a bird a sighting that's entered at the same time.**
- Input: on a new server, add burrow P and band S0 on 2015-11-01. Send at once its death on 2020-01-01,
  unconfirmed, and a check of P on 2021-11-01 that reads `S0`.
- Right: either the reading is `identified` and the death gets 409 `seen_later`, or the death gets 201
  and the volunteer is told `unmatched`. NOTES.md's rule 9 allows nothing else.
- Seen, for 299 birds of 300: the death got 201 and the volunteer was told `identified`, so neither
  was warned. In the large colony, send `POST /birds/37/death` for 2011-03-01, and that check with
  `E100037` in B3 0.1 s later. It was answered `identified` before the death got its 201, and
  `GET /checks/:id` then said `unmatched`. That happened for 3 deaths of 3, and 2 replacements of 2.

**3. A revoked token is sent records that were entered after it was revoked.**
- Input: in the large colony, add burrow X9. A volunteer sends 8 of `GET /sightings?burrow=X9` at once.
  After 1 s, revoke their token, and once that has its 204, enter a check of X9.
- Right: 401 for the reports that were still waiting for their turn. A revoked token no longer works,
  even for a request that had begun (NOTES.md, rule 7).
- Seen: all 8 got 200, the last 10 s after the revocation, and 6 had the new check's sighting. A
  correction that was running when its token was revoked did get 401.

### For the owner to decide

Each of these was seen, and follows README.md or NOTES.md, but could hurt a user.

- **A faithful pair can be called `separated`.** A1 and A2 are together in P in 2019, twice in 2020
  (the last on 2021-02-01) and in 2021. In 2020 a third bird calls at P once, and Q has A1 on 2020-10-20
  and A3 on 2021-01-20. A1 and A3 are then 2020's pair, A1 and A2 are `separated`, and A1 has two changes
  of partner. P is listed as `third_bird`, but nothing marks the separation as doubtful. Should living
  in an unsettled burrow count against a pair elsewhere, as another couple does?
- **A second ruling undoes the first one's pair** (NOTES.md's open question). Rule for A1 and A2 in P,
  and then for A1 and A3 in Q. Both are `standing`, neither is a pair, and P's chick has no parents.
  The ticket says that a standing ruling's two residents are a pair.
- **A death can void a ruling on two birds that were seen together.** S has A1 and A2 on 2020-10-05, and
  A1 dies on 2020-10-15. P has A1 on 2020-10-01 and A2 on 2020-11-01, and Q has A2 and A3 the next day.
  Ruling for A1 and A2 in P gets 201 and makes no pair.
- **A death can stay with the wrong bird.** Moving a dead bird's latest band to another bird gets
  `has_death`. Withdrawing that band, and entering it as the other's replacement, does the same with
  no warning. The first bird stays dead, and the one that wore the band is alive.
- **Merging two records of one bird undoes its ruled pair.** The ruling names the id that goes, so it
  turns `stale`, and the bird becomes a visitor in its own burrow. The chick keeps one parent until
  the warden rules again. `affected` does say so.
- **A death can change other birds' conclusions, and nobody is told.** E24's death made `E2?` identify
  E23, which turned the ending of E23's partnership from `unknown` to `separated`.
- **Two readings in one check can identify one bird.** `E23`, `E2?` and `F99` are three birds, but make
  a pair of E23 and F99 if no other number fits `E2?`. The burrow isn't listed as unsettled.

### Also noticed

- With a banding every half second, and a key on every request, one correction in the large colony got
  503 after 15 s. A few corrections and rulings took 8 to 17 s. README.md only warns of 503 for bursts.
- In the large colony a report took about 2.5 s here, and a correction or a ruling about 4 s, which is
  twice what README.md gives.
- A ruling is accepted for the season 20 or 202, though a date has to be from 1900.
