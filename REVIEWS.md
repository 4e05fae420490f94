# Reviews

Bugs 1 to 5 have since been fixed, and a warden can no longer take another's token. The owner has left
the other questions as the program has them.

## 2027-01-07, at a06426e

Tried on the running server: odd numbers, names, notes, dates and seasons, the edges of a season and
of a band's time, rulings that meet deaths, rivals and corrections, strangers and volunteers on
wardens' routes, repeats under one key, and a kill during a correction. Then bursts and races on the
"large colony", which is `HISTORY` in test/large_colony.py. No request that was sent alone got a wrong
answer. Each of the three bugs needs requests that overlap.

### Bugs, worst first

**1. A correction or a ruling removes a pair without saying so, if a check is entered while it runs.**
- Input: in the large colony, add burrow X0, and band XA0 and XB0 on 2020-01-01. Send a correction of
  XA0's number to XC0. After 0.3 s, enter a check of X0 on 2021-11-01 that reads `XA0` and `XB0`, and
  then get `/pairings?burrow=X0`.
- Right: the warden is told every conclusion that changed (NOTES.md, rule 5). So either `affected`
  has the sighting and the removed pair, as it does if the check is sent just before the correction,
  or `XA0` is `unmatched` from the start and the pair is never reported.
- Seen, 3 times of 3: the check got 201 at 0.4 s with both birds `identified`, and the report showed
  the pair at about 3 s. The correction then got 201 with every list in `affected` empty, and that's
  the report that's kept. Afterward the pair was gone, and `XA0` was `unmatched`.
- A ruling does the same. With RA0 found in X8 on 2021-11-01, rule that it was 2021's only resident,
  and after 0.3 s enter `RA1` there on 2021-11-02. `/pairings` showed the two as a pair. The ruling then
  got 201 with nothing `affected`, and the pair was gone.

**2. An unconfirmed death or replacement costs a bird a sighting that's entered at the same time.**
- Input: on a new server, add burrow P and band S0 on 2015-11-01. Send at once its death on 2020-01-01,
  unconfirmed, and a check of P on 2021-11-01 that reads `S0`.
- Right: either the reading is `identified` and the death gets 409 `seen_later`, or the death gets 201
  and the volunteer is told `unmatched`. NOTES.md's rule 9 allows nothing else.
- Seen, for 299 birds of 300: the death got 201 and the volunteer was told `identified`, so neither
  was warned. In the large colony, send `POST /birds/37/death` for 2011-03-01, and that check with
  `E100037` in B3 0.1 s later. It was answered `identified` before the death got its 201, and
  `GET /checks/:id` then said `unmatched`. That happened for 3 deaths of 3, and 2 replacements of 2.

**3. A revoked token is sent records that were entered after it was revoked.**
- Input: in the large colony, add burrow X9. A volunteer sends 8 of `GET /sightings?burrow=X9` at once.
  After 1 s, revoke their token, and once that has its 204, enter a check of X9.
- Right: 401 for the reports that were still waiting for their turn. A revoked token no longer works,
  even for a request that had begun (NOTES.md, rule 7).
- Seen: all 8 got 200, the last 10 s after the revocation, and 6 had the new check's sighting. A
  correction that was running when its token was revoked did get 401.

### For the owner to decide

Each of these was seen, and follows README.md or NOTES.md, but could hurt a user.

- **A faithful pair can be called `separated`.** A1 and A2 are together in P in 2019, twice in 2020
  (the last on 2021-02-01) and in 2021. In 2020 a third bird calls at P once, and Q has A1 on 2020-10-20
  and A3 on 2021-01-20. A1 and A3 are then 2020's pair, A1 and A2 are `separated`, and A1 has two changes
  of partner. P is listed as `third_bird`, but nothing marks the separation as doubtful. Should living
  in an unsettled burrow count against a pair elsewhere, as another couple does?
- **A second ruling undoes the first one's pair** (NOTES.md's open question). Rule for A1 and A2 in P,
  and then for A1 and A3 in Q. Both are `standing`, neither is a pair, and P's chick has no parents.
  The ticket says that a standing ruling's two residents are a pair.
- **A death can void a ruling on two birds that were seen together.** S has A1 and A2 on 2020-10-05, and
  A1 dies on 2020-10-15. P has A1 on 2020-10-01 and A2 on 2020-11-01, and Q has A2 and A3 the next day.
  Ruling for A1 and A2 in P gets 201 and makes no pair.
- **A death can stay with the wrong bird.** Moving a dead bird's latest band to another bird gets
  `has_death`. Withdrawing that band, and entering it as the other's replacement, does the same with
  no warning. The first bird stays dead, and the one that wore the band is alive.
- **Merging two records of one bird undoes its ruled pair.** The ruling names the id that goes, so it
  turns `stale`, and the bird becomes a visitor in its own burrow. The chick keeps one parent until
  the warden rules again. `affected` does say so.
- **A death can change other birds' conclusions, and nobody is told.** E24's death made `E2?` identify
  E23, which turned the ending of E23's partnership from `unknown` to `separated`.
- **Two readings in one check can identify one bird.** `E23`, `E2?` and `F99` are three birds, but make
  a pair of E23 and F99 if no other number fits `E2?`. The burrow isn't listed as unsettled.

### Also noticed

- With a banding every half second, and a key on every request, one correction in the large colony got
  503 after 15 s. A few corrections and rulings took 8 to 17 s. README.md only warns of 503 for bursts.
- In the large colony a report took about 2.5 s here, and a correction or a ruling about 4 s, which is
  twice what README.md gives.
- A ruling is accepted for the season 20 or 202, though a date has to be from 1900.

## 2027-01-07, at 2587c3c

A second review of the same code, which looked where the first didn't. Its three bugs are still open.

Tried, and found right: README.md's example, misspelled, repeated and null fields, numbers such as
`NULL` and `007`, page limits, today's date on the island, corrections that would put a chick's band
second, and keys that are reused by another route, account or token. So were a database set to
`DMY` dates and Auckland's time, a connection that's lost during a correction, clients that leave
while a report waits, 400 checks at once, 400,000 birds, and 68,000 readings with worn digits. Ten
callers sent some 25,000 random requests to two servers on one database, and none got a 5xx or broke
a rule of the database's. Again, no request that was sent alone got a wrong answer.

### Bugs, worst first

**4. A warden's death or replacement is saved after their token was revoked or replaced.**
- Input: in the large colony, add a warden, who sends `POST /birds/1017/death` for 2011-03-01. After
  0.05 s, revoke their token as the admin. Once that has its 204, get `/birds/1017`, and get it again
  when the warden has their reply. For a replacement, send `Z1217` on 2011-03-02 to bird 1217.
- Right: 401 and no change, as a correction or a ruling gets. A revoked token no longer works, even
  for a request that had begun (NOTES.md, rule 7), and README.md says that a write checks that as
  part of saving. It would also be right for the revocation to be answered only after the save.
- Seen for 10 deaths of 10 and 10 replacements of 10, half of them with the token replaced instead:
  the revocation was answered, the old token got 401 from `/census`, and the bird was unchanged. About
  0.1 s later it was dead, or had the new band, and the warden got 409 `already_done`.
- The gap can be seconds. With 5,000 more checks on 2021-11-01, each of ten `E?1?9?7`, bird 19997's
  death on 2017-03-01 was saved 3.5 s after the revocation.

**5. Bug 1 isn't only about checks. A correction misses five other kinds of write too.**
- Input: in the large colony, add burrow X, band XA and XB on 2020-01-01, and enter `XA` in X on
  2021-11-01. Send a correction of XA's number to XC. After 0.45 s, send one of these, and then get
  `/pairings?burrow=X`. For the last three, `XB` was also entered in X on 2021-11-02.
  - A banding of a new bird in X on 2021-11-02.
  - A replacement of XB's band, in X on that day.
  - The withdrawal of a check that had a third bird in X.
  - The withdrawal of a ruling that X had no residents in 2021.
  - The withdrawal of XB's death, which had been confirmed for 2020-02-01.
- Right: the pair is in `affected.pairings.removed`, or it's never reported (NOTES.md, rule 5).
- Seen, 3 times of 3 for each: the write succeeded at once, and `/pairings` showed the pair. The
  correction then got 201 with no pairing removed, and the pair was gone. README.md only warns of this
  for a check that's entered.

### For the owner to decide

Each of these was seen, and follows README.md or NOTES.md, but could hurt a user.

- **Revoking a warden's token may not shut them out.** Any warden can take a new token for another's
  account, or add a warden named `admin` and take its token. Both still worked after their own was
  revoked, and a ruling was recorded as `made_by` the other warden. No route shows who asked for a token.
- **One volunteer can stop corrections, in a minute.** In the large colony, 5,000 checks of ten `*E?1?E*`
  took 62 s to send. A report then took 17 s, a ruling 35 s, and a correction got 500. Revoking the
  token doesn't help, and `GET /checks` can't pick out one account's checks to withdraw.
- **A volunteer can undo a warden's ruling, and leave nothing to see.** Withdrawing their own check,
  however old, made the ruling `stale` and removed the pair. No route shows a withdrawn check or restores
  it, so a warden's `DELETE` of the wrong id also needs SQL to mend.
- **A bird that's long dead can be a likely parent.** P has A1 and A2 on 2020-07-05, A2 dies on 2020-07-10,
  and a chick is banded there on 2021-03-01. Both are its likely parents, and P isn't unsettled. So is a
  lone adult that first turns up on 2021-06-25, for a chick that was banded on 2021-02-01.
- **A full number that fits no bird raises no doubt.** R has `D1` and `D9` together twice, but D9's banding
  was never entered. One call by D2 in April makes D1 and D2 the pair, and R isn't unsettled. A bird
  that's seen after a mistaken death is passed over in the same way.
- **A late banding can remove a ruled pair, and nobody is told.** T has `G1?` and `H11` in 2020, and a ruling
  for G11 and H11. Entering G12's banding of 2016 got a plain 201, made the ruling `stale`, and removed
  the pair.
- **A reading that can only be a chick unsettles a pair.** W has `L1`, `L2` and `M1?`, which fits just two of
  last season's chicks from other burrows. W is listed as `stranger`, though neither would count if it
  were identified.
- **Some filters give a misleading list with no warning.** `/partnerships?burrow=Y` and `/pairings?burrow=`
  return the whole colony's, and a burrow that doesn't exist returns none. `/partnerships?season=2021`
  leaves out one that's `open` from 2020, and `/occupancy?season=2020` has a bird that was ruled that
  season's visitor.
- **A winter breeder's chick has no parents.** A pair in V on 2020-05-20 isn't linked to the chick that's
  banded there on 2020-10-01, since the season turns on 1 July.

### Also noticed

- A correction's reason may be a single space, though a ruling's can't be blank.
- A reason with a NUL in it gets 400 "a value is invalid", which names no field.
- In the large colony a report took about 1 s here, and a correction or a ruling 1 to 2 s, as README.md
  says. None got 503 beside a keyed check every half second.
