// The elder admits people to a restricted skill. She may do so before she restricts it.
import server/db { Page, Tx }
import server/http
import server/owned
import server/verbs { Verbs }
import ./access { Bearer, Viewer }
import ./people { Person }

pub fn add_routes(edit router: http.Router<Bearer>) {
  router.query("GET /skills/:skill_id/admissions", list_admitted)
  router.change("PUT /skills/:skill_id/admissions/:person_id", admit)
  router.change("DELETE /skills/:skill_id/admissions/:person_id", end_admission)
}

fn list_admitted(viewer: Viewer, edit tx: Tx, paging: owned.Wanted<100>) -> Page<Person> {
  admissions = viewer.admissions_for_elder()
  admitted = access.people().where("id in (select admission.person_id from {admissions})")
  tx.page<Person>(admitted, "id", paging.page())
}

fn admit(viewer: Viewer, edit tx: Tx, person_id: Int) {
  claim if succeeds { viewer.id == access.elder_id }

  admissions = viewer.admissions_for_elder()
  people.must_exist(edit tx, person_id)
  tx.execute("""
    insert into {admissions} (skill_id, person_id) values ({viewer.skill_id}, {person_id})
    on conflict (skill_id, person_id) do nothing
    """)
}

fn end_admission(viewer: Viewer, edit tx: Tx, person_id: Int) {
  claim if succeeds { viewer.id == access.elder_id }

  tx.must_change("delete from {viewer.admissions_for_elder()} where person_id = {person_id}")
}
