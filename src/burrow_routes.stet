// Wardens list the burrows, so that a slip in a name is refused and doesn't make a new one.
import error
import json { Json }
import sql { Row }
import server/db { Page, Tx }
import server/http { Created }
import server/owned
import server/row_ids
import server/verbs { Verbs }
import ./access { Bearer, Member, Warden }
import ./burrow { Burrow }

pub fn add_routes(edit router: http.Router<Bearer>) {
  router.change("POST /burrows", add_burrow)
  router.query("GET /burrows", list_burrows)
}

data Named is Json, Row { name: Burrow }
Named is row_ids.Searchable { skip name }  // A burrow is never deleted, so a repeat may show it.

fn add_burrow(warden: Warden, edit tx: Tx, new: Named) -> Created<Named> {
  added = tx.execute_and_count(
    "insert into {access.burrows_to_edit(warden)} (name) values ({new.name}) on conflict do nothing"
  )
  if added == 0 {
    fail error.conflict("There's already a burrow of that name.", code: "name_taken")
  }

  Created(new)
}

fn list_burrows(_: Member, edit tx: Tx, paging: owned.Wanted<500>) -> Page<Named> {
  tx.page<Named>(access.burrows(), "name", paging.page())
}
