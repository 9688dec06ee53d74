// The ways of doing a skill. Each has a line of its own, which begins at its source.
import error
import json { Json }
import sql { Row }
import unicode
import uuid { Uuid }
import server/db { Page, Tx }
import server/http { Created }
import server/owned
import server/row
import server/row_ids { Id }
import server/verbs { Verbs }
import ./access { Bearer, Variations, Viewer }
import ./authority
import ./loops
import ./people
import ./quota
import ./records
import ./walk { Link }
import ./words { Name, Note }

pub fn add_routes(edit router: http.Router<Bearer>) {
  router.query("GET /skills/:skill_id/variations", list_variations)
  router.change("POST /skills/:skill_id/variations", add_variation)
  router.change("PATCH /skills/:skill_id/variations/:id", change_variation)
  router.change("DELETE /skills/:skill_id/variations/:id", remove_variation)
}

data Variation is Json, Row {
  id: Uuid,
  name: Text,
  note: Text,
  source_id: Int,
  based_on: Uuid?,
  recorded_by: Int,
}

// Fails with 404 unless the viewer's skill has this variation.
pub fn must_exist(edit tx: Tx, viewer: Viewer, id: Uuid) {
  _ = error.found(tx.one<Uuid>("select id from {viewer.variations()} where id = {id}"))
}

fn list_variations(viewer: Viewer, edit tx: Tx, paging: owned.Wanted<100>) -> Page<Variation> {
  tx.page<Variation>(viewer.variations(), "name, id", paging.page())
}

// The source is the caller, unless it's given.
data NewVariation is Json { name: Name, note: Note = "", source_id: Int?, based_on: Uuid? }
data Added is Json, Row { id: Id<Variations> }

// If the skill has a variation of that name, the unique key makes the reply a 409.
fn add_variation(viewer: Viewer, edit tx: Tx, new: NewVariation) -> Created<Added> {
  source_id = new.source_id else viewer.id
  people.must_exist(edit tx, source_id)
  if new.based_on is some(older) { must_exist(edit tx, viewer, older) }
  if not viewer.is_elder() {
    roster = records.roster_of(edit tx, viewer)
    authority.enforce(authority.variation_refusal(roster, viewer.id, source_id, new.based_on))
  }

  quota.variations.must_have_room(edit tx, viewer, viewer.variations().read_only())
  Created(insert(edit tx, viewer, source_id, new))
}

fn insert(edit tx: Tx, viewer: Viewer, source_id: Int, new: NewVariation) -> Added {
  row.required(tx.execute_one<Added>("""
    insert into {viewer.variations()}
      (skill_id, name, name_key, note, source_id, based_on, recorded_by)
    values ({viewer.skill_id}, {new.name}, {unicode.name_key(new.name)}, {new.note}, {source_id},
      {new.based_on}, {viewer.id})
    returning id
    """))
}

data Details is Json, Row { name: Text, note: Note, source_id: Int, based_on: Uuid? }

fn change_variation(viewer: Viewer, edit tx: Tx, id: Uuid, patch: http.Patch<Details>) {
  claim if succeeds { viewer.id == access.elder_id }

  viewer.must_be_elder()
  current = error.found(
    tx.one<Details>(
      "select name, note, source_id, based_on from {viewer.variations()} where id = {id}"
    )
  )
  new = patch.applied_to(current)
  words.check_renaming(current.name, new.name)
  if (new.source_id, new.based_on) != (current.source_id, current.based_on) {
    people.must_exist(edit tx, new.source_id)
    if new.based_on is some(older) { must_fit_as_base(edit tx, viewer, id, older) }
    set_origin(edit tx, viewer, id, new.source_id, new.based_on)
  }

  tx.must_change("""
    update {viewer.variations()}
    set name = {new.name}, name_key = {unicode.name_key(new.name)}, note = {new.note}
    where id = {id}
    """)
}

// Two corrections at once can't make a loop between them. Each reads the base that the other
// writes, so Postgres runs one of them again.
fn must_fit_as_base(edit tx: Tx, viewer: Viewer, id: Uuid, base: Uuid) {
  must_exist(edit tx, viewer, base)
  if loops.would_loop(records.bases_of(edit tx, viewer), Link { from: id, to: base }) {
    fail error.conflict("A variation can't come from itself.", code: "based_on_itself")
  }
}

// Where the line begins is now the elder's word, even if a teacher added the variation.
fn set_origin(edit tx: Tx, viewer: Viewer, id: Uuid, source_id: Int, based_on: Uuid?) {
  tx.must_change("""
    update {viewer.variations()}
    set source_id = {source_id}, based_on = {based_on}, recorded_by = {viewer.id}
    where id = {id}
    """)
}

// This is for a mistake. Once anything refers to the variation, a foreign key makes the reply
// a 409.
fn remove_variation(viewer: Viewer, edit tx: Tx, id: Uuid) {
  claim if succeeds { viewer.id == access.elder_id }

  viewer.must_be_elder()
  tx.must_change("delete from {viewer.variations()} where id = {id}")
}
