// A lesson says that one person taught another a variation.
import error
import json { Json }
import sql { Row }
import time { Date }
import uuid { Uuid }
import server/db { Page, Tx }
import server/http { Created }
import server/owned
import server/row
import server/row_ids { Id }
import server/verbs { Verbs }
import ./access { Bearer, Lessons, Viewer }
import ./authority
import ./lineage
import ./people
import ./quota
import ./records
import ./variations
import ./words { Note }

pub fn add_routes(edit router: http.Router<Bearer>) {
  router.query("GET /skills/:skill_id/lessons", list_lessons)
  router.change("POST /skills/:skill_id/lessons", add_lesson)
  router.change("DELETE /skills/:skill_id/lessons/:id", remove_lesson)
}

data Lesson is Json, Row {
  id: Uuid,
  variation_id: Uuid,
  teacher_id: Int,
  learner_id: Int,
  taught_on: Date?,
  note: Text,
  recorded_by: Int,
  recorded_at: Moment,
}

data Filter is http.Query { teacher_id: Int? = none, learner_id: Int? = none }

fn list_lessons(
  viewer: Viewer,
  edit tx: Tx,
  filter: Filter,
  paging: owned.Wanted<100>,
) -> Page<Lesson> {
  var lessons = viewer.lessons().read_only()
  if filter.teacher_id is some(id) { lessons = lessons.where("teacher_id = {id}") }
  if filter.learner_id is some(id) { lessons = lessons.where("learner_id = {id}") }
  tx.page<Lesson>(lessons, "recorded_at, id", paging.page())
}

// The teacher is the caller, unless it's given.
data NewLesson is Json {
  variation_id: Uuid,
  teacher_id: Int?,
  learner_id: Int,
  taught_on: Date?,
  note: Note = "",
}

data Added is Json, Row { id: Id<Lessons> }

fn add_lesson(viewer: Viewer, edit tx: Tx, new: NewLesson) -> Created<Added> {
  teacher_id = new.teacher_id else viewer.id
  if teacher_id == new.learner_id {
    fail error.bad_request("Nobody is their own teacher.", code: "self_taught")
  }

  if new.taught_on is some(day) and not has_begun(day, Clock.now()) {
    fail error.bad_request("A lesson is recorded after it's taught.", code: "future_date")
  }

  variations.must_exist(edit tx, viewer, new.variation_id)
  people.must_exist(edit tx, teacher_id)
  people.must_exist(edit tx, new.learner_id)
  lesson = lineage.Lesson { variation_id: new.variation_id, teacher_id, learner_id: new.learner_id }
  if not viewer.is_elder() {
    roster = records.roster_of(edit tx, viewer)
    authority.enforce(authority.lesson_refusal(roster, viewer.id, lesson))
  }

  used = row.required(tx.one<quota.Used>("""
    select count(*) as in_all, count(*) filter (where recorded_by = {viewer.id}) as by_caller
    from {viewer.lessons()}
    """))
  quota.lessons.must_have_room(used, viewer)
  Created(insert(edit tx, viewer, lesson, new.taught_on, new.note))
}

fn insert(
  edit tx: Tx,
  viewer: Viewer,
  lesson: lineage.Lesson,
  taught_on: Date?,
  note: Str,
) -> Added {
  row.required(tx.execute_one<Added>("""
    insert into {viewer.lessons()}
      (skill_id, variation_id, teacher_id, learner_id, taught_on, note, recorded_by)
    values ({viewer.skill_id}, {lesson.variation_id}, {lesson.teacher_id}, {lesson.learner_id},
      {taught_on}, {note}, {viewer.id})
    returning id
    """))
}

// Whether the day has begun anywhere. No time zone is more than 14 hours ahead of UTC.
fn has_begun(day: Date, now: Moment) -> Bool { day.start_of_day() <= now + 14h }

// This is for a mistake. It breaks each line that ran through this lesson alone.
fn remove_lesson(viewer: Viewer, edit tx: Tx, id: Uuid) {
  lesson = error.found(find(edit tx, viewer, id))
  if not viewer.is_elder() {
    roster = records.roster_of(edit tx, viewer)
    authority.enforce(authority.removal_refusal(roster, viewer.id, lesson.recorded_by))
  }

  delete(edit tx, viewer, id)
}

fn find(edit tx: Tx, viewer: Viewer, id: Uuid) -> Lesson? { tx.find<Lesson>(viewer.lessons(), id) }

fn delete(edit tx: Tx, viewer: Viewer, id: Uuid) {
  tx.must_change("delete from {viewer.lessons()} where id = {id}")
}
