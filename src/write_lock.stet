// Writes take turns, across all copies of the server, by one lock that each holds until it commits.
// Postgres grants it in order of arrival, so a flow of checks can't keep a warden waiting.
// access.stet takes it as a write's caller is admitted, which is after the wait in
// write_queue.stet.
import sql { Sql }
import server/db { Tx }

// Advisory locks belong to the whole database, which another schema may share.
const colony: Sql = "hashtext(current_schema() || ' colony')"

// A caller is also admitted in a snapshot, as for a reply, and that has no need to wait.
const is_writing: Sql = "current_setting('transaction_read_only') = 'off'"

pub fn take_alone(edit tx: Tx) {
  _ = tx.one<Text>("select pg_advisory_xact_lock({colony})::text where {is_writing}")
}

pub fn take_with_other_checks(edit tx: Tx) {
  _ = tx.one<Text>("select pg_advisory_xact_lock_shared({colony})::text where {is_writing}")
}
