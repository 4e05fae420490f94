# Bands, Burrows and Partners

This is an HTTP service that keeps the records of a seabird colony in Postgres. Wardens record
bandings, replaced bands and deaths. Volunteers enter burrow checks, even when they could only read
part of a band's number. The service finds which birds each sighting could be, and reports who paired
with whom, how each partnership ended, who lived in each burrow and each chick's likely parents.
Reports are worked out from the records on each request, so a late entry or a correction shows in all
of them at once.

## Trying it

You need Stet, Postgres 14 or later, curl 7.82 or later and openssl. Paste this whole into a shell in
the project's folder. It starts the server on a new, temporary database, enters two birds and a burrow
check, asks for the season's pairs, and stops the server.

```sh
stet build
export ADMIN_TOKEN=$(openssl rand -hex 16)
DATA=$(mktemp -d) kit/bin/with-database tmp/main > tmp/server.log 2>&1 &
curl -fs -o /dev/null --retry 60 --retry-delay 1 --retry-all-errors 127.0.0.1:8080/healthz

get() { curl -sS -w '\n' -H "Authorization: Bearer $ADMIN_TOKEN" "127.0.0.1:8080$1"; }
post() { curl -sS -w '\n' -H "Authorization: Bearer $ADMIN_TOKEN" "127.0.0.1:8080$1" --json "$2"; }

post /burrows '{"name": "A12"}'
post /birds '{"number": "E-10234", "date": "2015-11-02"}'
post /birds '{"number": "E-10567", "date": "2016-11-20"}'
post /birds/1/replacements '{"number": "E-88001", "date": "2024-10-15"}'
post /checks '{"burrow": "A12", "date": "2024-12-01", "readings": ["E88*", "E10???"]}'
get '/pairings?season=2024'
kill $!
```

After the build's messages, each request prints one line:

```json
{"name":"A12"}
{"id":1,"bands":[{"id":1,"number":"E10234","fitted_on":"2015-11-02","burrow":null,"is_chick":false}],"died_on":null}
{"id":2,"bands":[{"id":2,"number":"E10567","fitted_on":"2016-11-20","burrow":null,"is_chick":false}],"died_on":null}
{"id":1,"bands":[{"id":1,"number":"E10234","fitted_on":"2015-11-02","burrow":null,"is_chick":false},{"id":3,"number":"E88001","fitted_on":"2024-10-15","burrow":null,"is_chick":false}],"died_on":null}
{"id":1,"burrow":"A12","date":"2024-12-01","readings":["E88*","E10???"],"note":"","entered_by":1,"sightings":[{"reading":"E88*","identity":{"status":"identified","bird":1},"candidates":[1]},{"reading":"E10???","identity":{"status":"identified","bird":2},"candidates":[2]}]}
{"items":[{"season":2024,"birds":[1,2],"burrows":["A12"],"since":"2024-12-01"}]}
```

Bird 1 no longer wore E10234 on the day of the check, so `E10???` can only be bird 2, and the two are
a pair. If the server doesn't start, tmp/server.log says why.

For real use, set `DATABASE_URL` to your database, list the server's names in `HOSTS`, set
`ADMIN_TOKEN` to a secret of at least 16 bytes, and run the program itself. That token signs in the
first warden, who is called the admin. The server listens on 127.0.0.1:8080, or on `HOST` and `PORT`.

## What a warden does each season

A season runs from 1 July to 30 June, and is named for its first year.

1. **Get ready.** List any new burrows with `POST /burrows`. Add each new volunteer with
   `POST /accounts`, and give them a token with `POST /accounts/:id/token`.
2. **Keep the register.** Enter each first banding with `POST /birds`, and for a chick give its `burrow`
   and `is_chick`. Enter a new band on a known bird with `POST /birds/:id/replacements`, so that it stays
   one bird, and a death with `POST /birds/:id/death`. `GET /birds?number=` finds a bird's id.
3. **Have the burrows checked.** Volunteers enter what they read with `POST /checks`. They write `?` for
   a character that they couldn't read, and `*` for an end that was out of sight.
4. **Settle the doubtful burrows.** `GET /unsettled?season=` lists those whose adults make no pair, and
   says why. If you know who lived in one, say so with `POST /rulings`. The birds that you name are its
   residents, and any other adult there was a visitor.
5. **Mend mistakes.** Correct a band's record with `POST /bands/:id/corrections`, whose reply lists the
   conclusions that changed. Withdraw a wrong check with `DELETE /checks/:id`, and enter it again.
6. **Read the results.** Look at `/unsettled` once more, with no season, since later entries can undo a
   ruling. Then get `/pairings`, `/partnerships`, `/partner-changes`, `/occupancy` and `/chicks`.
7. **Close up.** Revoke the token of anyone who has left with `DELETE /accounts/:id/token`.

## How conclusions are drawn

- **Readings.** `?` is one illegible character, and `*` at either end is a part that was out of
  sight. A bird is a candidate if a band that it wore that day fits. It wears a band from the day of
  fitting to the day of its next band or its death, counting both days. A sighting is `identified`
  if it has one candidate, and otherwise `ambiguous` or `unmatched`.
- **Chicks.** A bird that's banded as a chick is no adult in that season or the next, wherever it's
  seen. Sightings still identify it, and `/chicks` lists it once, in the season of its banding.
- **Pairings.** Two adults that were identified or banded in a burrow in a season are a couple, unless a
  third adult or a stranger was there too, or one was dead before the other turned up. A stranger is an
  ambiguous reading that can't be either of them, or a chick that was banded there that season or the
  one before. A couple is a pair unless either bird makes another couple that season.
- **Rulings.** Where a burrow's season has a ruling, any adult that it doesn't name is a visitor. For
  the other rules here it was never in that burrow that season, though the visit shows that it was
  alive. No ambiguous reading is a stranger there. A resident that's no longer found there counts
  for nothing.
- **Ruled pairs.** The two residents of a standing ruling are a pair even if either makes another
  couple, though not if one was dead before the other turned up there. Their `burrows` and `since` come
  from every burrow where they're a couple that season. The other couple is no pair, and still counts
  against any further couple. If it has a standing ruling too, neither is a pair and both are listed
  as `rival`, since no bird has two partners in a season. Withdraw the ruling that's wrong.
- **Partnerships** last until either bird has another partner. The ending is then `death` if one had
  died by that date, `separated` if both were alive on that date or later, and otherwise
  `unknown`. The date is the new pairing's `since`, by which both of its birds had turned up. With no
  new partner, it's `death` or still `open`. A change of partner gives the last partnership's ending
  as its `cause`.
- **Occupancy** lasts until a season in which the bird was found only elsewhere, or another pair had
  the burrow.
- **Likely parents** are the pair in the burrow where the chick was banded that season. Failing that,
  it's the only adult found there, unless that one was paired elsewhere.

## Routes

Each route takes a bearer token. Anyone with one may read the colony's records and enter checks, and the
other writes and the accounts are for wardens. A write may be retried safely under the same
`Idempotency-Key` header, though asking for a token again gives another. Fields in brackets are
optional.

| Route | Takes |
|-|-|
| `POST /accounts`, `GET /accounts` | `name`, `role` (`volunteer` or `warden`) |
| `POST` or `DELETE /accounts/:id/token` | Gives a new token, or revokes it. The admin's is only changed by setting `ADMIN_TOKEN` and restarting |
| `POST /burrows`, `GET /burrows` | `name` |
| `POST /birds` | A first banding: `number`, `date`, [`burrow`, `is_chick`] |
| `POST /birds/:id/replacements` | `number`, `date`, [`burrow`, `is_confirmed`] |
| `POST` or `DELETE /birds/:id/death` | `date`, which is the day it died or was found dead, [`is_confirmed`] |
| `GET /birds`, `GET /birds/:id`, `GET /census` | `?number=` finds a bird by any band it has worn |
| `GET /candidates?reading=&date=` | The birds that a reading could be |
| `POST /checks` | `burrow`, `date`, `readings` (up to 10, one for each bird), [`note`] |
| `GET /checks`, `GET /checks/:id` | `?burrow=&season=`. A single check has each reading's candidates |
| `DELETE /checks/:id` | Withdraws it. A volunteer may only withdraw their own |
| `POST /bands/:id/corrections` | `reason`, and any of `number`, `date`, `burrow`, `is_chick`, and either `bird` to move the band or `is_new_bird` to split it off |
| `POST /bands/:id/withdrawal` | `reason` |
| `GET /corrections`, `GET /corrections/:id` | `?band=`. A single correction has the conclusions that it `affected` |
| `POST /rulings` | `burrow`, `season`, `residents` (up to two birds' ids), `reason` |
| `DELETE /rulings/:id` | Withdraws it. It stays on record, and counts for nothing |
| `GET /rulings` | `?burrow=&season=&status=` |
| `GET /pairings`, `/occupancy`, `/chicks`, `/unsettled` | `?bird=&burrow=&season=` |
| `GET /sightings` | The same, and needs at least one |
| `GET /partnerships`, `/partner-changes` | `?bird=&season=` |

The reports in the last four rows come whole, in `items`. Other lists are paged, so pass a page's
`next` as `?after=`. With 20,000 birds, 300,000 checks and 15,000 rulings, a report takes about a
second, and a correction or a ruling about two.

`?season=` finds a partnership or a period of occupancy by any season from its first to its last,
though its `seasons` lists only those in which it was observed.

`/unsettled` lists each burrow and season with a stale ruling, or with no pair despite two or more
adults that aren't visitors. An item has its `ruling`'s id or null, and as its `reason` the first that
applies of `stale_ruling`, `third_bird` (three or more such adults), `stranger`, `death` and `rival` (one
makes another couple). Its `adults` include the visitors. Each has the `number` of its latest band,
`first_seen`, `last_seen` and the count of `days` on which it was found there, and most days come first.

### Refusals

A death or a replacement gets 409 `seen_later`, and changes nothing, if a sighting that identifies the
bird would no longer have it as a candidate. The message counts those sightings, and names the earliest
check. Ambiguous sightings and withdrawn checks don't count. If it's the sighting that's wrong, send
the entry again with `"is_confirmed": true`. In that large colony, an entry from before every check
takes about a second, and one with no check after it about 10 ms.

A correction gets 409 `has_death` if it would give a dead bird's latest band to another bird, since the
records can't say whose death it was. That's the band that was latest before the correction. Withdraw
the death, correct the band, and enter the death again.

A ruling gets 409 `already_ruled` if its burrow and season have one that isn't withdrawn, and 409
`not_found_there` unless each resident was identified or banded there, as an adult, that season. Its
reply has the conclusions that it `affected`. Its `status` is `standing`, `withdrawn`, or `stale` for
as long as a resident is no longer found there. A correction's `affected.rulings` has the `id` and
new `status` of each that it changed.

### Accounts and tokens

Only the admin may add a warden, or give another warden a token, and any other warden gets 403. A warden
may replace their own token, revoke another's, and add volunteers and give them tokens.

**A warden may have kept a token that they handed out,** and it still works after their own is revoked.
To shut them out, replace those too. Earlier versions let any warden add wardens and give them tokens,
and those tokens still work, so look through `GET /accounts`.

### Taking turns

Writes take turns by one lock in the database, though checks can be saved side by side. A check that's
sent during a correction or a ruling is saved once that's done. A write that gets no turn gets 503, and
has changed nothing. Most give up after two minutes. A death, a replacement, a new ruling, or a
correction or withdrawal of a band gives up after one minute at the lock, and may first spend up to two
in a queue behind others of its kind.

## Limits

These could mislead you:

- **Stray visits can make a faithful pair `separated`,** until a warden rules. That happens if a visitor
  unsettles their burrow in a season when one of them is also found in another bird's.
- **A bird that died early in the season, or came late, can be a likely parent.** It counts if it was
  found at any time in the chick's season, even after the chick was banded.
- **A full number that fits no bird raises no doubt about a pair,** until that bird's banding is entered.
- **A late banding, a death or a withdrawn check can make a ruling stale unannounced.** `/unsettled`
  shows it.
- **A withdrawn check can't be shown or restored.**
- **A filter that's empty, or that a route lacks, is ignored,** so a misspelled one filters nothing.
- **Seasons suit summer breeders.** They begin on 1 July, which can't be changed. A colony that breeds
  through the southern winter would have each breeding split between two seasons.

These matter to whoever runs the server:

- **Thousands of nearly illegible readings can slow reports and make corrections fail,** and
  volunteers have no quota. With 20,000 birds, about 5,000 checks of ten readings such as `*1?1?1?1*`
  make a report take 12 seconds and a correction get 500, until they're withdrawn one by one. Those
  that fit a bird can also slow its death or replacement, unless that's confirmed.
- **A burst of corrections or rulings is slow,** since each works out the whole colony twice. With 20,000
  birds, 40 rulings at once took a minute, and of 110, the last 30 got 503.
- **Stop older copies of the server before starting this one,** since they don't wait their turn. Nor
  does a change that's made by hand in SQL.
- **A reply of over 1 MiB isn't kept for a retry,** which gets 409 `already_done`. A ruling's is only
  that large if it has some 10,000 visitors.

## What's proved, and what's tested

`stet prove --thorough` checks the proofs, and `stet test --thorough --scripts` runs the tests.

These are proved, for any birds, checks and rulings:
- **Sightings.** Each reading is one sighting. It's identified when exactly one bird fits it on its
  date, and only then. The candidates that are listed are exactly the birds that fit.
- **Pairings** are exactly those that the rules above give, with their burrows and dates. So each is
  two different adults that were found in its burrows that season, none is left out, and no bird has
  two partners in a season.
- **Partnerships.** Every pairing is in exactly one, which lasts until either bird has another
  partner. There's one change of partner wherever a bird's next partnership is with another bird, and
  none elsewhere.
- **Separations.** Two birds are called `separated` exactly when one went on to a new partner, and
  both are known to have been alive then. That means that neither had died by the new pairing's
  `since`, and each was given a band, or identified in a sighting, on that date or later.
- **Chicks.** Every bird that was banded as a chick is listed once, with exactly the likely parents
  that the rules above give. No chick is its own parent. None is a partner, a likely parent or an
  occupant in the season when it was banded, or the next.
- **Rulings.** Until a ruling is withdrawn, only the birds that it names can be partners, likely
  parents or occupants in its burrow that season, and only if they were found there as adults. It's
  `stale` exactly when one of them wasn't. Listing that status in `GET /rulings` is only tested.
- **Ruled pairs.** Two birds are only a pair despite a rival couple if a standing ruling names both,
  and both were found in its burrow as adults. In a season where no standing ruling names two birds,
  the pairs are exactly the couples with no rival.
- **Replacements.** Replacing a band never adds a bird, or changes a check. A new band only changes
  sightings from the days on which it was worn. That it's saved as it was sent is only tested.
- **Lost sightings.** Among the checks that are looked at, the count of sightings that a death or a
  replacement would cost its bird is exact. Choosing the checks, and refusing the entry, are only tested.
- **Corrections.** `affected` has exactly the pairings, partnerships, changes of partner, periods of
  occupancy and chicks that were removed or added, and the rulings whose status changed. It has every
  sighting whose identity or candidates changed, with the candidates lost and gained.

Those proofs leave some things out:
- They start from the records as they were loaded, and end before a report is filtered or written as
  JSON. They don't see what a SQL statement does, and say nothing of a request that panics, which gets
  a 500.
- They're about one request. That no other write changes the records while it's being saved rests on
  a lock in the database, and is only tested.
- "Occupant" means that the season is in a period's `seasons`. A period can span a season in which the
  bird was ruled a visitor, and `/occupancy?season=` then still finds it.

These are checked as the server runs:
- Each request checks that its token hasn't been revoked or replaced. A write does so once it has its
  turn, and a revocation then waits until it's saved. A read does so in the snapshot that it reads
  from, which for a report is after its wait.
- Each report and correction checks that the birds were loaded in order of id, with no id twice.
- The database checks at each commit that a number is on record only once. It also checks that each bird
  has a band, no two from one day, none from after its death, and a chick's band only as its first.
- The database only lets a band be altered or removed along with a new correction of it, even by hand,
  and never lets a correction be altered or removed. That's why a replacement can't lose an earlier band.
- The database never lets a ruling be removed, or a burrow's season have two that aren't withdrawn.

These are only tested:
- The periods of occupancy, a chick's `other_adults`, the list of unsettled burrows, and which of `death`,
  `unknown` and `open` a report gives are compared with a plain model on generated colonies.
- The SQL and the JSON are tested by entering generated colonies through the API, correcting them and
  giving them new bands. Each time, the reports are compared with that model, and what the warden was
  told is compared with the reports before and after. That also tests that a correction lists no
  sighting that didn't change.
- A death or a replacement is refused exactly when it would lose a sighting that's already on record,
  and the message names the earliest. That's tried through the API on generated colonies.
- Rulings are made, refused and withdrawn through the API on generated colonies, which are then
  corrected. What each one `affected` is compared with the reports.
- A dead bird's latest band isn't moved to another bird.
- Writes that overlap behave as if they came one at a time. That's tried for each pair of the routes
  that write, and for the slow ones in the large colony. Each write's wait for its turn is timed too.
- Only the admin and the warden themself can get a token for a warden's account.
- Other tests cover how readings are parsed, today's date on the island, the reports' filters, who may
  do what, lost replies, crashes, and a large colony in the built program.
