// How long a request may wait, and how those times fit together. scenes/overlaps.tests times them.
//
// A write waits twice: in its queue (write_queue.stet), and then for the lock (write_lock.stet). If
// its time runs out in either, it gets 503 and has changed nothing.
// - Most writes have `per_request` for both waits and their own work.
// - One that's under `records.whole_colony` has `per_request` for its queue, and then
//   `whole_colony` afresh for the lock and its work. So it gives up after one minute if it's first
//   in its queue, and may take nearly three if it isn't.
//
// A report is under `records.whole_colony` too. It takes no lock, and only waits for other reports.

// This is longer than `whole_colony`, so that a check can outwait the slowest correction or ruling.
pub const per_request = 2m

pub const whole_colony = 60s

// This much of a report's `whole_colony` may go on waiting for its turn.
pub const report_turn = 20s

// The database ends a transaction that sends it nothing for this long. A correction or a ruling
// sends nothing while it works out what it affects.
pub const idle_transaction = 20s
