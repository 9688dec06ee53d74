// The people in the lines. Some never sign in, such as a teacher who has died.
import error
import json { Json }
import sql { Row }
import server/auth
import server/db { Page, Tx }
import server/http { Created, Staff }
import server/owned
import server/row
import server/verbs { Verbs }
import ./access { Bearer, Member }
import ./words { Name, Renaming }

pub fn add_routes(edit router: http.Router<Bearer>) {
  router.query("GET /me", show_me)
  router.query("GET /people", list_people)
  router.change("POST /people", add_person)
  router.change("PUT /people/:id/name", rename_person)
  router.change("PUT /people/:id/availability", set_availability)

  // A token is never stored, so a repeat can't be sent the same one. It gets 409 `already_done`.
  router.change("POST /people/:id/token", replace_token)
  router.change("DELETE /people/:id/token", end_token)
}

pub data Person is Json, Row { id: Int, name: Text, is_available: Bool }

// Fails with 404 if nobody has this id.
pub fn must_exist(edit tx: Tx, id: Int) { _ = error.found(tx.find<Person>(access.people(), id)) }

fn show_me(member: Member, edit tx: Tx) -> Person {
  error.found(tx.find<Person>(access.people(), member.id))
}

fn list_people(_: Member, edit tx: Tx, paging: owned.Wanted<100>) -> Page<Person> {
  tx.page<Person>(access.people(), "id", paging.page())
}

// `is_available` has no default, so that nobody is sent to a teacher of long ago by an oversight.
data NewPerson is Json { name: Name, is_available: Bool }
data Added is Json, Row { id: Int }

fn add_person(elder: Staff<Bearer>, edit tx: Tx, new: NewPerson) -> Created<Added> {
  Created(row.required(tx.execute_one<Added>("""
    insert into {access.people_for_elder(elder)} (name, is_available)
    values ({new.name}, {new.is_available}) returning id
    """)))
}

fn rename_person(elder: Staff<Bearer>, edit tx: Tx, id: Int, new: Renaming) {
  words.check_renaming(tx.find<Person>(access.people(), id)?.name, new.name)
  tx.must_change("update {access.people_for_elder(elder)} set name = {new.name} where id = {id}")
}

data Availability is Json { is_available: Bool }

fn set_availability(member: Member, edit tx: Tx, id: Int, new: Availability) {
  tx.must_change(access.set_availability(member, id, new.is_available))
}

// The person's last token stops working.
fn replace_token(elder: Staff<Bearer>, edit tx: Tx, id: Int) -> http.Response {
  refuse_elders_token(id)
  token = auth.new_token()
  tx.must_change(
    "update {access.people_for_elder(elder)} set token_hash = {token.hash} where id = {id}"
  )
  http.json_with_token(201, "token", token)
}

fn end_token(elder: Staff<Bearer>, edit tx: Tx, id: Int) {
  refuse_elders_token(id)
  tx.must_change("update {access.people_for_elder(elder)} set token_hash = null where id = {id}")
}

fn refuse_elders_token(id: Int) {
  if id == access.elder_id {
    fail error.conflict("The elder's token is a setting of the server.", code: "elders_token")
  }
}
