stet 55 sha384:26ddffcae810c9e652173bd82c143449b901fbec22662ef3d37be99e9c436ea6b13803723d2f2c6d0cbd96cded67af8a

// All that this program may access. If its code needs more, stet check says what to add.
limits src/main.stet
  may listen on ($HOST or 127.0.0.1):($PORT or 8080)
  may connect to $DATABASE_URL

  // One file says which rows a statement can reach. Plain SQL can reach any (stet doc POSTGRES).
  only src/access may use server/tables
  nobody may use db.unchecked

  // These callers are only checked when a request begins, and a token may be revoked after that.
  // A handler takes one of src/access's instead.
  nobody may use http.SignedIn.admit, http.Staff.admit, http.MaybeStaff.admit, verbs.HasRole.admit

  // A route has to write in the transaction that admitted its caller, since that holds the lock.
  nobody may use verbs.Verbs.write, verbs.Verbs.write_stream

  // A route has to read in a snapshot that finds its caller's token, so it's sent nothing that was
  // entered after that ended. A `query` does, and src/access gives any other route one.
  only src/access, deps/server may use db.snapshot, db.long_snapshot, db.outside_transaction
  nobody may use db.one, db.all, db.find, db.page, db.each_batch, db.raw_rows
