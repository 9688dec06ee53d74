// Permission to teach one skill onward.
import error
import json { Json }
import sql { Row }
import server/db { Page, Tx }
import server/http
import server/owned
import server/verbs { Verbs }
import ./access { Bearer, Viewer }
import ./authority
import ./people
import ./records

pub fn add_routes(edit router: http.Router<Bearer>) {
  router.query("GET /skills/:skill_id/permissions", list_permissions)
  router.change("PUT /skills/:skill_id/permissions/:person_id", give)
  router.change("DELETE /skills/:skill_id/permissions/:person_id", withdraw)
}

data Permission is Json, Row { person_id: Int, is_standing: Bool, decided_by: Int }

fn list_permissions(viewer: Viewer, edit tx: Tx, paging: owned.Wanted<100>) -> Page<Permission> {
  tx.page<Permission>(viewer.permissions(), "person_id", paging.page())
}

fn find(edit tx: Tx, viewer: Viewer, person_id: Int) -> Permission? {
  tx.one<Permission>("select * from {viewer.permissions()} where person_id = {person_id}")
}

fn give(viewer: Viewer, edit tx: Tx, person_id: Int) {
  // The elder's word is always saved, even if a teacher has given the same permission.
  claim if succeeds and viewer.id == access.elder_id {
    any decide(_, by, whose, is_standing) returned _ {
      by == viewer and whose == person_id and is_standing
    }
  }

  people.must_exist(edit tx, person_id)
  if viewer.is_elder() { return decide(edit tx, viewer, person_id, is_standing: true) }

  was_decided = find(edit tx, viewer, person_id) is not none
  roster = records.roster_of(edit tx, viewer)
  authority.enforce(authority.permission_refusal(roster, viewer.id, person_id, was_decided))
  insert(edit tx, viewer, person_id)
}

fn insert(edit tx: Tx, viewer: Viewer, person_id: Int) {
  tx.execute("""
    insert into {viewer.permissions()} (skill_id, person_id, is_standing, decided_by)
    values ({viewer.skill_id}, {person_id}, true, {viewer.id})
    """)
}

// The elder's withdrawal stays on record, so that no teacher can undo it. A teacher's doesn't.
fn withdraw(viewer: Viewer, edit tx: Tx, person_id: Int) {
  claim if succeeds and viewer.id == access.elder_id {
    any decide(_, by, whose, is_standing) returned _ {
      by == viewer and whose == person_id and not is_standing
    }
  }

  people.must_exist(edit tx, person_id)
  if viewer.is_elder() {
    return decide(edit tx, viewer, person_id, is_standing: false)
  }

  permission = error.found(find(edit tx, viewer, person_id))
  roster = records.roster_of(edit tx, viewer)
  authority.enforce(authority.removal_refusal(roster, viewer.id, permission.decided_by))
  delete(edit tx, viewer, person_id)
}

fn delete(edit tx: Tx, viewer: Viewer, person_id: Int) {
  tx.must_change("delete from {viewer.permissions()} where person_id = {person_id}")
}

// The elder's word replaces whatever was decided before.
pub fn decide(edit tx: Tx, viewer: Viewer, person_id: Int, is_standing: Bool) {
  claim if succeeds { viewer.id == access.elder_id }

  viewer.must_be_elder()
  tx.execute("""
    insert into {viewer.permissions()} (skill_id, person_id, is_standing, decided_by)
    values ({viewer.skill_id}, {person_id}, {is_standing}, {viewer.id})
    on conflict (skill_id, person_id)
    do update set is_standing = excluded.is_standing, decided_by = excluded.decided_by
    """)
}
