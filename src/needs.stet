// The elder says which skills should be learned before which. That's advice, so no lesson or
// permission is refused over it.
import error
import uuid { Uuid }
import server/db { Tx }
import server/http
import server/verbs { Verbs }
import ./access { Bearer, Viewer }
import ./loops
import ./outline { Need }

pub fn add_routes(edit router: http.Router<Bearer>) {
  router.change("PUT /skills/:skill_id/needs/:other_id", add_need)
  router.change("DELETE /skills/:skill_id/needs/:other_id", remove_need)
}

// Two needs at once can't make a loop between them. Each request reads the craft's needs, which the
// other adds to, so Postgres runs one of them again.
fn add_need(viewer: Viewer, edit tx: Tx, other_id: Uuid) {
  viewer.must_be_elder()
  recorded = viewer.craft(edit tx, viewer.id).outline(edit tx)
  if not recorded.skills.any(skill => skill.id == other_id) { fail error.not_found() }
  if loops.would_loop(recorded.needs, Need { from: viewer.skill_id, to: other_id }) {
    fail error.conflict("A skill can't need itself.", code: "needs_itself")
  }

  insert(edit tx, viewer, other_id)
}

fn insert(edit tx: Tx, viewer: Viewer, other_id: Uuid) {
  tx.execute("""
    insert into {viewer.needs_for_elder()} (craft_id, skill_id, other_id)
    values ((select craft_id from {viewer.skill()}), {viewer.skill_id}, {other_id})
    on conflict (craft_id, skill_id, other_id) do nothing
    """)
}

fn remove_need(viewer: Viewer, edit tx: Tx, other_id: Uuid) {
  claim if succeeds { viewer.id == access.elder_id }

  tx.must_change("delete from {viewer.needs_for_elder()} where other_id = {other_id}")
}
