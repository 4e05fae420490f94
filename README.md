# Bands, Burrows and Partners

An HTTP service for a seabird colony, with its data in Postgres. Wardens record bandings, replaced
bands and deaths, and volunteers enter burrow checks, even with only part of a number. The service
finds which birds each sighting could be, and reports pairings, partnerships, changes of partner,
burrow occupancy and each chick's likely parents. Where a burrow is unsettled, a warden can rule on
who lived there. Reports are worked out from the records on each request, so a late entry or a
correction shows in all of them at once.

## Running it

    stet build
    export ADMIN_TOKEN=$(openssl rand -hex 16)    # the first warden's token
    kit/bin/with-database tmp/main &              # on a development database

It listens on 127.0.0.1:8080, or on `HOST` and `PORT`, and needs Postgres 14 or later. For real use,
set `DATABASE_URL`, list the server's names in `HOSTS`, and run the program itself.

    api() { curl -s -w '\n' -H "Authorization: Bearer $ADMIN_TOKEN" "127.0.0.1:8080$1" ${2:+--json "$2"}; }
    api /burrows '{"name": "A12"}'
    api /birds '{"number": "E-10234", "date": "2015-11-02"}'
    api /birds '{"number": "E-10567", "date": "2016-11-20"}'
    api /birds/1/replacements '{"number": "E-88001", "date": "2024-10-15"}'
    api /checks '{"burrow": "A12", "date": "2024-12-01", "readings": ["E88*", "E10???"]}'
    api '/pairings?season=2024'
    api /bands/3/corrections '{"date": "2025-10-15", "reason": "Wrong year in the field book."}'

Bird 1 no longer wore E10234 on the day of the check, so `E10???` can only be bird 2, and the two are
a pair. The correction then reports that `E88*` fits no bird, `E10???` fits both, and the pair is gone.

## Routes

Each takes a bearer token. Anyone with one may read the colony's records and enter checks, and the
other writes and the accounts are for wardens. A write may be retried safely under the same
`Idempotency-Key` header, though asking for a token again gives another. Fields in brackets are
optional.

Only the admin may add a warden, or give another warden a token, and any other warden gets 403. A warden
may replace their own token, revoke another's, and add volunteers and give them tokens.

**A warden may have kept a token that they handed out,** and it still works after their own is revoked.
To shut them out, replace those too. Earlier versions let any warden add wardens and give them tokens,
and those tokens still work, so look through `GET /accounts`.

| Route | Takes |
|-|-|
| `POST /accounts`, `GET /accounts` | `name`, `role` (`volunteer` or `warden`) |
| `POST` or `DELETE /accounts/:id/token` | Gives a new token, or revokes it. The admin's is only changed by setting `ADMIN_TOKEN` and restarting |
| `POST /burrows`, `GET /burrows` | `name` |
| `POST /birds` | A first banding: `number`, `date`, [`burrow`, `is_chick`] |
| `POST /birds/:id/replacements` | `number`, `date`, [`burrow`, `is_confirmed`] |
| `POST` or `DELETE /birds/:id/death` | `date`, which is the day it died or was found dead, [`is_confirmed`] |
| `GET /birds`, `GET /birds/:id`, `GET /census` | `?number=` finds a bird by any band it has worn |
| `GET /candidates?reading=&date=` | The birds that a reading could be |
| `POST /checks` | `burrow`, `date`, `readings` (up to 10, one for each bird), [`note`] |
| `GET /checks`, `GET /checks/:id` | `?burrow=&season=`. A single check has each reading's candidates |
| `DELETE /checks/:id` | Withdraws it. A volunteer may only withdraw their own |
| `POST /bands/:id/corrections` | `reason`, and any of `number`, `date`, `burrow`, `is_chick`, and either `bird` to move the band or `is_new_bird` to split it off |
| `POST /bands/:id/withdrawal` | `reason` |
| `GET /corrections`, `GET /corrections/:id` | `?band=`. A single correction has the conclusions that it `affected` |
| `POST /rulings` | `burrow`, `season`, `residents` (up to two birds' ids), `reason` |
| `DELETE /rulings/:id` | Withdraws it. It stays on record, and counts for nothing |
| `GET /rulings` | `?burrow=&season=&status=` |
| `GET /pairings`, `/occupancy`, `/chicks`, `/unsettled` | `?bird=&burrow=&season=` |
| `GET /sightings` | The same, and needs at least one |
| `GET /partnerships`, `/partner-changes` | `?bird=&season=` |

The reports in the last four rows come whole, in `items`. Other lists are paged, so pass a page's
`next` as `?after=`. With 20,000 birds, 300,000 checks and 15,000 rulings, a report takes about a
second, and a correction or a ruling about two.

`?season=` finds a partnership or a period of occupancy by any season from its first to its last,
though its `seasons` lists only those in which it was observed.

A death or a replacement gets 409 `seen_later`, and changes nothing, if a sighting that identifies the
bird would no longer have it as a candidate. The message counts those sightings, and names the earliest
check. Ambiguous sightings and withdrawn checks don't count. If it's the sighting that's wrong, send
the entry again with `"is_confirmed": true`. In that large colony, an entry from before every check
takes about a second, and one with no check after it about 10 ms.

A correction gets 409 `has_death` if it would give a dead bird's latest band to another bird, since the
records can't say whose death it was. That's the band that was latest before the correction. Withdraw
the death, correct the band, and enter the death again.

A ruling gets 409 `already_ruled` if its burrow and season have one that isn't withdrawn, and 409
`not_found_there` unless each resident was identified or banded there, as an adult, that season. Its
reply has the conclusions that it `affected`. Its `status` is `standing`, `withdrawn`, or `stale` for
as long as a resident is no longer found there. A correction's `affected.rulings` has the `id` and
new `status` of each that it changed.

`/unsettled` lists each burrow and season with a stale ruling, or with no pair despite two or more
adults that aren't visitors. An item has its `ruling`'s id or null, and as its `reason` the first that
applies of `stale_ruling`, `third_bird`, `stranger` (an ambiguous reading), `death` and `rival` (one
makes another couple). Its `adults` include the visitors. Each has the `number` of its latest band,
`first_seen`, `last_seen` and the count of `days` on which it was found there, and most days come first.

## How conclusions are drawn

- **Readings.** `?` is one illegible character, and `*` at either end is a part that was out of
  sight. A bird is a candidate if a band that it wore that day fits. It wears a band from the day of
  fitting to the day of its next band or its death, counting both days. A sighting is `identified`
  if it has one candidate, and otherwise `ambiguous` or `unmatched`.
- **Seasons** run from 1 July to 30 June, and are named for their first year.
- **Chicks.** A bird that's banded as a chick is no adult in that season or the next, wherever it's
  seen. Sightings still identify it, and `/chicks` lists it once, in the season of its banding.
- **Pairings.** Two adults that were identified or banded in a burrow in a season are a pair. They
  aren't if a third was there too, if either makes another couple that season, or if one was dead
  before the other turned up. An ambiguous reading is a third bird if it can't be either of them or a
  chick that was banded there, that season or the one before.
- **Rulings.** Where a burrow's season has a ruling, any adult that it doesn't name is a visitor. For
  the other rules here it was never in that burrow that season, though the visit shows that it was
  alive. No ambiguous reading is a third bird there. A resident that's no longer found there counts
  for nothing.
- **Ruled pairs.** The two residents of a standing ruling are a pair even if either makes another
  couple, though not if one was dead before the other turned up there. Their `burrows` and `since` come
  from every burrow where they're a couple that season. The other couple is no pair, and still counts
  against any further couple. If it has a standing ruling too, neither is a pair and both are listed
  as `rival`, since no bird has two partners in a season. Withdraw the ruling that's wrong.
- **Partnerships** last until either bird has another partner. The ending is then `death` if one had
  died by that date, `separated` if both were alive on that date or later, and otherwise
  `unknown`. The date is the new pairing's `since`, by which both of its birds had turned up. With no
  new partner, it's `death` or still `open`. A change of partner gives the last partnership's ending
  as its `cause`.
- **Occupancy** lasts until a season in which the bird was found only elsewhere, or another pair had
  the burrow.
- **Likely parents** are the pair in the burrow where the chick was banded that season. Failing that,
  it's the only adult found there, unless that one was paired elsewhere.

## Limits

- **Seasons suit summer breeders.** They begin on 1 July, which can't be changed. A colony that breeds
  through the southern winter would have each breeding split between two seasons.
- **Thousands of nearly illegible readings can slow reports and make corrections fail,** and
  volunteers have no quota. With 20,000 birds, about 5,000 checks of ten readings such as `*1?1?1?1*`
  make a report take 12 seconds and a correction get 500, until they're withdrawn one by one. Those
  that fit a bird can also slow its death or replacement, unless that's confirmed.
- **Writes wait for a warden's.** A check that's sent during a correction or a ruling is saved once
  that's done, which in that large colony takes about two seconds. Each works out the whole colony
  twice, so 40 rulings at once took a minute, and of 110, the last 30 got 503.
- **Stop older copies of the server before starting this one,** since they don't wait their turn. Nor
  does a change that's made by hand in SQL.
- **A reply of over 1 MiB isn't kept for a retry,** which gets 409 `already_done`. A ruling's is only
  that large if it has some 10,000 visitors.

## What's proved, and what's tested

Proved, for any birds, checks and rulings:
- **Sightings.** Each reading is one sighting. It's identified when exactly one bird fits it on its
  date, and only then. The candidates that are listed are exactly the birds that fit.
- **Pairings** are exactly those that the rules above give, with their burrows and dates. So each is
  two different adults that were found in its burrows that season, none is left out, and no bird has
  two partners in a season.
- **Partnerships.** Every pairing is in exactly one, which lasts until either bird has another
  partner. There's one change of partner wherever a bird's next partnership is with another bird, and
  none elsewhere.
- **Separations.** Two birds are called `separated` exactly when one went on to a new partner, and
  both are known to have been alive then. That means that neither had died by the new pairing's
  `since`, and each was given a band, or identified in a sighting, on that date or later.
- **Chicks.** Every bird that was banded as a chick is listed once, with exactly the likely parents
  that the rules above give. No chick is its own parent. None is a partner, a likely parent or an
  occupant in the season when it was banded, or the next.
- **Rulings.** Until a ruling is withdrawn, only the birds that it names can be partners, likely
  parents or occupants in its burrow that season, and only if they were found there as adults. It's
  `stale` exactly when one of them wasn't. Listing that status in `GET /rulings` is only tested.
- **Ruled pairs.** Two birds are only a pair despite a rival couple if a standing ruling names both,
  and both were found in its burrow as adults. In a season where no standing ruling names two birds,
  the pairs are exactly the couples with no rival.
- **Replacements.** Replacing a band never adds a bird, or changes a check. A new band only changes
  sightings from the days on which it was worn. That it's saved as it was sent is only tested.
- **Lost sightings.** Among the checks that are looked at, the count of sightings that a death or a
  replacement would cost its bird is exact. Choosing the checks, and refusing the entry, are only tested.
- **Corrections.** `affected` has exactly the pairings, partnerships, changes of partner, periods of
  occupancy and chicks that were removed or added, and the rulings whose status changed. It has every
  sighting whose identity or candidates changed, with the candidates lost and gained.

What those proofs leave out:
- They start from the records as they were loaded, and end before a report is filtered or written as
  JSON. They don't see what a SQL statement does, and say nothing of a request that panics, which gets
  a 500.
- They're about one request. That no other write changes the records while it's being saved rests on
  a lock in the database, and is only tested.
- "Occupant" means that the season is in a period's `seasons`. A period can span a season in which the
  bird was ruled a visitor, and `/occupancy?season=` then still finds it.

Checked as it runs:
- That the caller's token hasn't been revoked or replaced. A write checks that once it has its turn,
  and a revocation then waits until it's saved. A read checks it in the snapshot that it reads from,
  which for a report is after its wait.
- On every report and correction, that the birds were loaded in order of id, with no id twice.
- By the database at each commit, that a number is on record only once, and that each bird has a
  band, no two from one day, none from after its death, and a chick's band only as its first.
- By the database too, that a band is only altered or removed along with a new correction of it, and
  that a correction is never altered or removed. That's why a replacement can't lose an earlier band.
- By the database too, that a ruling is never removed, and that a burrow's season has at most one that
  isn't withdrawn.

Only tested:
- The periods of occupancy, a chick's `other_adults`, and which of `death`, `unknown` and `open` a
  report gives, against a plain model on generated colonies.
- The SQL and the JSON, and that a correction lists no sighting that didn't change. Generated colonies
  are entered, corrected and given new bands through the API. Each time, the reports are compared
  with that model, and what the warden was told is compared with the reports before and after.
- That a death or a replacement is refused exactly when it would lose a sighting that's already on
  record, and that the message names the earliest. That's tried through the API on generated colonies.
- The list of unsettled burrows, against that model.
- Making, refusing and withdrawing a ruling, and what it `affected`. That's tried through the API on
  generated colonies, which are then corrected.
- That a dead bird's latest band isn't moved to another bird.
- That writes that overlap behave as if they came one at a time. That's tried for each pair of the
  routes that write, and for the slow ones in the large colony.
- That only the admin and the warden themself can get a token for a warden's account.
- Parsing readings, today's date on the island, the reports' filters, and who may do what.
- Lost replies, crashes, and a large colony in the built program.
