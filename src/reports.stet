// The steps that every report takes. It waits for its turn, reads the records as they stood at one
// moment, and works out its items while other requests go on.
import error
import json { Json }
import server/db { Tx }
import server/http
import server/marks
import server/slots
import ./access { Member }
import ./records { Colony }
import ./waits

pub data Report<T> { items: List<T> }
pub Report<T: Json> is Json

pub fn report<T: Copy + Owned>(
  member: Member,
  request: http.Request,
  find_items: pure fn(Colony) -> List<T>,
) -> Report<T> {
  report_from(member, request, tx => records.load_colony(edit tx), find_items)
}

// For a report that reads more than the colony.
pub fn report_from<Loaded: Owned, T: Copy + Owned>(
  member: Member,
  request: http.Request,
  load: marks.Snapshot<Tx, Loaded>,
  find_items: pure fn(Loaded) -> List<T>,
) -> Report<T> {
  // Each report holds the whole colony in memory, so a crowd of them has to take turns.
  items = slots.run_when_free("reports", () => 2, waits.report_turn, () => {
    loaded = member.snapshot(load)
    request.compute(() => find_items(loaded))
  }) else {
    member.check_current()
    fail error.unavailable("Too many reports are waiting.", code: "busy")
  }

  Report { items }
}
