// The elder names the crafts. Every member sees them.
import error
import json { Json }
import sql { Row }
import unicode
import server/db { Page, Tx }
import server/http { Created, Staff }
import server/owned
import server/row
import server/verbs { Verbs }
import ./access { Bearer, Member }
import ./words { Name, Renaming }

pub fn add_routes(edit router: http.Router<Bearer>) {
  router.query("GET /crafts", list_crafts)
  router.change("POST /crafts", add_craft)
  router.change("PUT /crafts/:id/name", rename_craft)
}

data Craft is Json, Row { id: Int, name: Text }

// Fails with 404 if no craft has this id.
pub fn must_exist(edit tx: Tx, id: Int) { _ = error.found(tx.find<Craft>(access.crafts(), id)) }

fn list_crafts(_: Member, edit tx: Tx, paging: owned.Wanted<100>) -> Page<Craft> {
  tx.page<Craft>(access.crafts(), "id", paging.page())
}

data NewName is Json { name: Name }
data Added is Json, Row { id: Int }

// If the unique key refuses a name, here or in a renaming, the reply is a 409.
fn add_craft(elder: Staff<Bearer>, edit tx: Tx, new: NewName) -> Created<Added> {
  Created(row.required(tx.execute_one<Added>("""
    insert into {access.crafts_for_elder(elder)} (name, name_key)
    values ({new.name}, {unicode.name_key(new.name)}) returning id
    """)))
}

fn rename_craft(elder: Staff<Bearer>, edit tx: Tx, id: Int, new: Renaming) {
  words.check_renaming(tx.find<Craft>(access.crafts(), id)?.name, new.name)
  tx.must_change("""
    update {access.crafts_for_elder(elder)}
    set name = {new.name}, name_key = {unicode.name_key(new.name)} where id = {id}
    """)
}
