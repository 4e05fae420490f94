// Wardens list the burrows, so that a slip in a name is refused and doesn't make a new one.
import error
import json { Json }
import server/db { Tx }
import server/http { Created }
import server/row_ids
import server/verbs { Verbs }
import ./access { Warden }
import ./burrow { Burrow }

pub fn add_routes(edit router: http.Router<Text>) { router.change("POST /burrows", add_burrow) }

data Named is Json { name: Burrow }
Named is row_ids.Searchable { skip name }  // A burrow is never deleted, so a repeat may show it.

fn add_burrow(warden: Warden, edit tx: Tx, new: Named) -> Created<Named> {
  added = tx.execute_and_count(
    "insert into {access.burrows_to_edit(warden)} (name) values ({new.name}) on conflict do nothing"
  )
  if added == 0 {
    fail error.conflict("There's already a burrow of that name.", code: "name_taken")
  }

  Created(new)
}
