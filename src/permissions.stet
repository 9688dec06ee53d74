// Permission to teach one skill onward.
import error
import json { Json }
import sql { Row }
import server/db { Page, Tx }
import server/http
import server/owned
import server/verbs { Verbs }
import ./access { Bearer, Viewer }
import ./authority
import ./people
import ./records

pub fn add_routes(edit router: http.Router<Bearer>) {
  router.query("GET /skills/:skill_id/permissions", list_permissions)
  router.change("PUT /skills/:skill_id/permissions/:person_id", give)
  router.change("DELETE /skills/:skill_id/permissions/:person_id", withdraw)
}

pub data Permission is Json, Row { person_id: Int, is_standing: Bool, decided_by: Int }

pub fn Permission.withdrawn_by(self) -> Int? {
  if @is_standing { none } else { @decided_by }
}

fn list_permissions(viewer: Viewer, edit tx: Tx, paging: owned.Wanted<100>) -> Page<Permission> {
  tx.page<Permission>(viewer.permissions(), "person_id", paging.page())
}

fn find(edit tx: Tx, viewer: Viewer, person_id: Int) -> Permission? {
  tx.one<Permission>("select * from {viewer.permissions()} where person_id = {person_id}")
}

fn give(viewer: Viewer, edit tx: Tx, person_id: Int) {
  // The caller's word is always saved. The elder's is, even if a teacher gave the same permission.
  claim if succeeds {
    any save(_, by, whose, is_standing) returned _ {
      by == viewer and whose == person_id and is_standing
    }
  }

  people.must_exist(edit tx, person_id)
  if not viewer.is_elder() {
    recorded = find(edit tx, viewer, person_id)
    roster = records.roster_of(edit tx, viewer)
    authority.enforce(authority.permission_refusal(roster, viewer.id, person_id, recorded))
  }

  save(edit tx, viewer, person_id, is_standing: true)
}

// A withdrawal stays on record, so that no other teacher can undo it.
fn withdraw(viewer: Viewer, edit tx: Tx, person_id: Int) {
  claim if succeeds {
    any save(_, by, whose, is_standing) returned _ {
      by == viewer and whose == person_id and not is_standing
    }
  }

  people.must_exist(edit tx, person_id)
  if not viewer.is_elder() {
    permission = error.found(find(edit tx, viewer, person_id))
    authority.enforce(authority.second_withdrawal_refusal(permission))
    roster = records.roster_of(edit tx, viewer)
    authority.enforce(
      authority.removal_refusal(roster, viewer.id, :permission, permission.decided_by)
    )
  }

  save(edit tx, viewer, person_id, is_standing: false)
}

pub fn give_to_elder(edit tx: Tx, viewer: Viewer) {
  viewer.must_be_elder()
  save(edit tx, viewer, viewer.id, is_standing: true)
}

// The caller's word replaces whatever was decided before.
fn save(edit tx: Tx, viewer: Viewer, person_id: Int, is_standing: Bool) {
  tx.execute("""
    insert into {viewer.permissions()} (skill_id, person_id, is_standing, decided_by)
    values ({viewer.skill_id}, {person_id}, {is_standing}, {viewer.id})
    on conflict (skill_id, person_id)
    do update set is_standing = excluded.is_standing, decided_by = excluded.decided_by
    """)
}
