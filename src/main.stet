// Lines of Teaching records who taught each part of a craft, and finds who can carry it on.
// NOTES.md lists the rules that must always hold. Any number of copies can share the database.

import cores
import keys
import settings
import system
import uuid { Uuid }
import server/config
import server/db { Db }
import server/http
import ./access { Bearer, Role, Viewer, elder_id }
import ./admissions
import ./at_risk
import ./authority
import ./crafts
import ./database
import ./lessons
import ./lineage
import ./lines
import ./needs
import ./path
import ./people
import ./permissions
import ./records
import ./roster { Roster }
import ./skills
import ./variations
import ./walk

fn add_routes(edit router: http.Router<Bearer>) {
  people.add_routes(edit router)
  crafts.add_routes(edit router)
  skills.add_routes(edit router)
  admissions.add_routes(edit router)
  needs.add_routes(edit router)

  // These follow every line in a skill. For one at its quota, that comes near the usual limit.
  router.with(http.Options { cpu: 5s }, group => {
    variations.add_routes(edit group)
    lessons.add_routes(edit group)
    permissions.add_routes(edit group)
    lines.add_routes(edit group)
    path.add_routes(edit group)
    at_risk.add_routes(edit group)
  })

  router.health("/healthz", () => true)
}

// HOSTS lists the names that the server answers to, and DATABASE_URL names the database.
fn main() {
  system.private_file_modes()  // so that this machine's other users can't read what it saves
  host = settings.host("HOST") else "127.0.0.1"
  port = settings.port("PORT") else 8080
  elder_token = Keys.get("ELDER_TOKEN") else fail config.invalid("ELDER_TOKEN", "it isn't set")
  if not keys.has_min_size(elder_token, 16) {
    fail config.invalid("ELDER_TOKEN", "it's under 16 bytes, so it could be guessed")
  }

  http_config = http.Config { max_body: 65_536, staff_role: Int(Role.elder) }

  // Check the settings first, since a migration can't be undone.
  http_config.validate(host)

  // Transactions behave as if they ran one at a time, across all copies of the server. So what a
  // handler has checked is still true when it commits.
  var opened = db.open_from_settings(db.all_serializable())
  opened.migrate<database.Migrations>()

  // Up to four cores serve requests. They share what's created above, and the database's
  // connections. Each has its own copy of anything that's created inside this call.
  cores.each(config.core_count(port), _ => {
    with Db = opened {
      http.serve(
        host,
        port,
        http_config,
        request => access.sign_in(request, elder_token),
        http.json_errors,
        add_routes,
      )
    }
  })
}

// ## What every route has to check before it writes

// Only these functions write to the database. List a new one here once you've decided on its rule.
claim never uses Db.write except [
  // The rules below say who reaches these, and when.
  lessons.insert,
  lessons.set_teaching,
  lessons.set_date_and_note,
  lessons.delete,
  variations.insert,
  variations.set_origin,
  permissions.save,
  needs.insert,
  // These claim that they succeed only for the elder.
  admissions.admit,
  admissions.end_admission,
  needs.remove_need,
  variations.change_variation,
  variations.remove_variation,
  // These take a `Staff`, which only the elder has.
  crafts.add_craft,
  crafts.rename_craft,
  skills.add_skill,
  skills.change_skill,
  skills.remove_skill,
  people.add_person,
  people.rename_person,
  people.replace_token,
  people.end_token,
  // This changes no skill's records.
  people.set_availability,
]

// There's one rule for each write in the first group. It goes by the skill's records, as read in
// the same transaction.

// A teacher's lesson is one that they may record.
claim before lessons.insert(_, viewer, lesson, _, _) inside db.change {
  viewer.id == elder_id or any records.roster_of(_, reader) returned roster {
    reader == viewer
      and authority.may_add_lesson(roster, viewer.id, lesson)
      and is_harmless(roster, viewer.id, lesson)
  }
}

// A teacher corrects only a lesson that they may remove, into one that they could have recorded in
// its place.
claim before lessons.set_teaching(_, viewer, id, lesson) inside db.change {
  was_found_removable(viewer, id)
    and (viewer.id == elder_id or any records.roster_without(_, reader, left_out) returned roster {
      reader == viewer
        and left_out == id
        and authority.may_add_lesson(roster, viewer.id, lesson)
        and is_harmless(roster, viewer.id, lesson)
    })
}

claim before lessons.set_date_and_note(_, viewer, id, _, _) inside db.change {
  was_found_removable(viewer, id)
}

claim before lessons.delete(_, viewer, id) inside db.change { was_found_removable(viewer, id) }

// No teacher gets into a line, into another's name or into having taught the elder. This overlaps
// `may_add_lesson` on purpose: if that rule is ever loosened, these harms are still ruled out.
spec fn is_harmless(roster: Roster, caller_id: Int, lesson: lineage.Lesson) -> Bool {
  lesson.teacher_id == caller_id
    and lesson.learner_id != caller_id
    and lesson.learner_id != elder_id
    and not lineage.completes_line(roster.lineage, lesson, caller_id)
}

// `find_removable` claims that a teacher then recorded the lesson, and still has permission.
spec fn was_found_removable(viewer: Viewer, id: Uuid) -> Bool {
  any lessons.find_removable(_, reader, which) returned _ { reader == viewer and which == id }
}

// A teacher's variation is one that they may add.
claim before variations.insert(_, viewer, source_id, new) inside db.change {
  viewer.id == elder_id or any records.roster_of(_, reader) returned roster {
    reader == viewer and authority.may_add_variation(roster, viewer.id, source_id, new.based_on)
  }
}

// Only the elder moves where a line begins, and never onto a base that comes from that variation.
claim before variations.set_origin(_, viewer, id, _, based_on) inside db.change {
  viewer.id == elder_id
    and if based_on is some(base) {
      any records.bases_of(_, reader) returned recorded {
        reader == viewer and not walk.reaches(recorded, base, id)
      }
    }
}

// A teacher gives a permission only if they may, and never to themselves. They withdraw only one
// that stands, while they have their own. Either way their word replaces nobody else's, so only its
// teacher or the elder undoes a withdrawal.
claim before permissions.save(_, viewer, person_id, is_standing) inside db.change {
  viewer.id == elder_id or any permissions.find(_, finder, whose) returned found {
    (finder, whose) == (viewer, person_id)
      and (found is none or found?.decided_by == viewer.id)
      and any records.roster_of(_, reader) returned roster {
        reader == viewer
          and if is_standing {
            person_id != viewer.id and authority.may_permit(roster, viewer.id, person_id)
          } else {
            found is some(given) and given.is_standing and roster.permitted.has(viewer.id)
          }
      }
  }
}

// Only the elder says that a skill needs another, and never one that is that skill or needs it.
claim before needs.insert(_, viewer, other_id) inside db.change {
  viewer.id == elder_id and any access.Viewer.craft(reader, _, person_id) returned craft {
    (reader, person_id) == (viewer, elder_id)
      and any access.CraftViewer.outline(seen, _) returned recorded {
        seen == craft and not walk.reaches(recorded.needs, other_id, viewer.skill_id)
      }
  }
}

// ## Repeated writes

// Every route that writes heeds an idempotency key, so that a repeat isn't done again.
claim before http.Router.use_of_keys(_, given) { given is not :ignored }
