// What a teacher may record. These rules don't bind the elder, who also records the past.
import error
import uuid { Uuid }
import ./access { elder_id }
import ./lineage { Lesson, completes_line, is_unbroken }
import ./permissions { Permission }
import ./roster { Roster, is_visible_to }
import ./walk { Place }

// What a teacher can take back.
pub type RecordKind = lesson | permission

pub type Refusal =
  | anothers_name
  | anothers_record(RecordKind)
  | no_permission
  | no_line
  | not_admitted
  | elders_lesson
  | own_line
  | needs_base
  | not_your_learner
  | already_permitted
  | already_withdrawn
  | withdrawn_by_elder
  | withdrawn_by_teacher

// Fails with the reply for a refusal, if there is one.
pub fn enforce(refusal: Refusal?) {
  claim succeeds == (refusal is none)

  fail match refusal else return {
    :anothers_name | :anothers_record(:lesson) =>
      error.forbidden("Only the elder acts in another's name.", code: "anothers_name")
    :anothers_record(:permission) => error.forbidden(
      "Only the permission's giver or the elder can withdraw it.",
      code: "anothers_name",
    )
    :no_permission =>
      error.forbidden("You have no permission to teach this skill.", code: "no_permission")
    :no_line => error.forbidden("You have no unbroken line in that variation.", code: "no_line")
    :not_admitted => error.conflict("The elder hasn't admitted that person.", code: "not_admitted")
    :elders_lesson =>
      error.forbidden("Only the elder records that she was taught.", code: "elders_lesson")
    :own_line => error.forbidden(
      "Only the elder records a lesson that completes a line of yours.",
      code: "own_line",
    )
    :needs_base =>
      error.forbidden("Only the elder begins a line. Give based_on.", code: "needs_base")
    :not_your_learner => error.forbidden(
      "You haven't taught that person in a line of yours.",
      code: "not_your_learner",
    )
    :already_permitted =>
      error.conflict("That person has permission already.", code: "already_permitted")
    :already_withdrawn => error.not_found()
    :withdrawn_by_elder =>
      error.conflict("Only the elder can give this back.", code: "withdrawn_by_elder")
    :withdrawn_by_teacher => error.conflict(
      "Only the teacher who withdrew this, or the elder, can give it back.",
      code: "withdrawn_by_teacher",
    )
  }
}

// A teacher records their own lesson, in a variation that they carry. It mustn't be what makes them
// carry another, and its learner isn't the elder.
pub spec fn may_add_lesson(roster: Roster, caller_id: Int, lesson: Lesson) -> Bool {
  lesson.teacher_id == caller_id
    and roster.permitted.has(caller_id)
    and is_unbroken(roster.lineage, Place {
      variation_id: lesson.variation_id,
      person_id: caller_id,
    })
    and is_visible_to(roster, lesson.learner_id)
    and lesson.learner_id != elder_id
    and not completes_line(roster.lineage, lesson, caller_id)
}

pub fn lesson_refusal(roster: Roster, caller_id: Int, lesson: Lesson) -> Refusal? {
  claim (result is none) == may_add_lesson(roster, caller_id, lesson)

  if lesson.teacher_id != caller_id { return :anothers_name }
  if not roster.permitted.has(caller_id) { return :no_permission }
  before = roster.lineage.generations()
  if not before.has(lesson.link().from) { return :no_line }
  if not roster.may_see(lesson.learner_id) { return :not_admitted }
  if lesson.learner_id == elder_id { return :elders_lesson }

  after = roster.lineage.with_lesson(lesson).generations()
  if after.any((place, _) => place.person_id == caller_id and not before.has(place)) {
    return :own_line
  }

  none
}

// A teacher makes their own variation, from one that they carry.
pub spec fn may_add_variation(
  roster: Roster,
  caller_id: Int,
  source_id: Int,
  based_on: Uuid?,
) -> Bool {
  source_id == caller_id
    and roster.permitted.has(caller_id)
    and based_on is some(older)
    and is_unbroken(roster.lineage, Place { variation_id: older, person_id: caller_id })
}

pub fn variation_refusal(
  roster: Roster,
  caller_id: Int,
  source_id: Int,
  based_on: Uuid?,
) -> Refusal? {
  claim (result is none) == may_add_variation(roster, caller_id, source_id, based_on)

  if source_id != caller_id { return :anothers_name }
  if not roster.permitted.has(caller_id) { return :no_permission }
  variation_id = based_on else return :needs_base
  if not roster.lineage.generations().has(Place { variation_id, person_id: caller_id }) {
    return :no_line
  }

  none
}

// A teacher gives permission to someone whom they've taught, in a variation that they carry.
pub spec fn may_permit(roster: Roster, caller_id: Int, learner_id: Int) -> Bool {
  roster.permitted.has(caller_id)
    and not roster.permitted.has(learner_id)
    and is_visible_to(roster, learner_id)
    and any lesson in roster.lineage.lessons {
      lesson.teacher_id == caller_id
        and lesson.learner_id == learner_id
        and is_unbroken(roster.lineage, Place {
          variation_id: lesson.variation_id,
          person_id: caller_id,
        })
    }
}

// If the learner has a permission on record, it has to be one that this teacher withdrew.
pub fn permission_refusal(
  roster: Roster,
  caller_id: Int,
  learner_id: Int,
  recorded: Permission?,
) -> Refusal? {
  claim (result is none)
    == (may_permit(roster, caller_id, learner_id)
      and if recorded is some(last) { not last.is_standing and last.decided_by == caller_id })

  // Nobody gives themselves permission.
  claim if learner_id == caller_id { result is not none }

  if not roster.permitted.has(caller_id) { return :no_permission }
  generations = roster.lineage.generations()
  has_taught = roster.lineage.lessons.any(lesson => {
    lesson.teacher_id == caller_id
      and lesson.learner_id == learner_id
      and generations.has(lesson.link().from)
  })

  if not has_taught { return :not_your_learner }
  if not roster.may_see(learner_id) { return :not_admitted }
  if roster.permitted.has(learner_id) { return :already_permitted }
  permission = recorded else return none
  withdrawn_by = permission.withdrawn_by() else return :already_permitted
  if withdrawn_by == caller_id { return none }
  if withdrawn_by == elder_id { :withdrawn_by_elder } else { :withdrawn_by_teacher }
}

// A teacher takes back only their own word, and only while they may still teach. So someone whom
// the elder has stopped can't break their learners' lines.
pub fn removal_refusal(
  roster: Roster,
  caller_id: Int,
  kind: RecordKind,
  recorded_by: Int,
) -> Refusal? {
  claim (result is none) == (recorded_by == caller_id and roster.permitted.has(caller_id))

  if recorded_by != caller_id { return :anothers_record(kind) }
  if not roster.permitted.has(caller_id) { return :no_permission }
  none
}

// A teacher's withdrawal is on record only so that no other teacher undoes it. It leaves nothing to
// withdraw, so a second one is answered as if the permission had never been given. The elder's is
// her own word, which `removal_refusal` lets no teacher take back.
pub fn second_withdrawal_refusal(permission: Permission) -> Refusal? {
  claim (result is none) == (permission.is_standing or permission.decided_by == elder_id)

  withdrawn_by = permission.withdrawn_by() else return none
  if withdrawn_by == elder_id { none } else { :already_withdrawn }
}
