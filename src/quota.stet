// How much one skill may hold. Each question about a skill reads all of its lessons, so these limit
// that work as well as what's stored. They count within one skill, so they show nothing of another.
import error
import sql { Row }
import server/db { Tx }
import server/row
import ./access { Viewer }

// No teacher can use up a skill's room alone.
pub data Quota { in_all: Int, for_each_teacher: Int }

pub const lessons = Quota { in_all: 50_000, for_each_teacher: 10_000 }
pub const variations = Quota { in_all: 500, for_each_teacher: 100 }

data Used is Row { in_all: Int, by_caller: Int }

// Fails unless the viewer may add one more to `rows`, which are a skill's lessons or variations.
pub fn Quota.must_have_room<T: sql.Named>(self, edit tx: Tx, viewer: Viewer, rows: sql.Rows<T>) {
  used = row.required(tx.one<Used>("""
    select count(*) as in_all, count(*) filter (where recorded_by = {viewer.id}) as by_caller
    from {rows}
    """))
  if used.in_all >= @in_all {
    fail error.conflict("This skill has no room for more of these.", code: "skill_is_full")
  }

  if used.by_caller >= @for_each_teacher and not viewer.is_elder() {
    fail error.conflict("You've recorded as many of these as one teacher may.", code: "over_quota")
  }
}
