// A lesson says that one person taught another a variation.
import error
import json { Json }
import sql { Row }
import time { Date }
import uuid { Uuid }
import server/db { Page, Tx }
import server/http { Created }
import server/owned
import server/row
import server/row_ids { Id }
import server/verbs { Verbs }
import ./access { Bearer, Lessons, Viewer }
import ./authority
import ./lineage
import ./people
import ./query
import ./quota
import ./records
import ./variations
import ./words { Note }

pub fn add_routes(edit router: http.Router<Bearer>) {
  router.query("GET /skills/:skill_id/lessons", list_lessons)
  router.change("POST /skills/:skill_id/lessons", add_lesson)
  router.change("PATCH /skills/:skill_id/lessons/:id", correct_lesson)
  router.change("DELETE /skills/:skill_id/lessons/:id", remove_lesson)
}

data Lesson is Json, Row {
  id: Uuid,
  variation_id: Uuid,
  teacher_id: Int,
  learner_id: Int,
  taught_on: Date?,
  note: Text,
  recorded_by: Int,
  recorded_at: Moment,
}

data Filter is http.Query { teacher_id: Int? = none, learner_id: Int? = none }

fn list_lessons(
  viewer: Viewer,
  edit tx: Tx,
  _: query.OnlyPaged<Filter>,
  filter: Filter,
  paging: owned.Wanted<100>,
) -> Page<Lesson> {
  var lessons = viewer.lessons().read_only()
  if filter.teacher_id is some(id) { lessons = lessons.where("teacher_id = {id}") }
  if filter.learner_id is some(id) { lessons = lessons.where("learner_id = {id}") }
  tx.page<Lesson>(lessons, "recorded_at, id", paging.page())
}

// The teacher is the caller, unless it's given.
data NewLesson is Json {
  variation_id: Uuid,
  teacher_id: Int?,
  learner_id: Int,
  taught_on: Date?,
  note: Note = "",
}

data Added is Json, Row { id: Id<Lessons> }

fn add_lesson(viewer: Viewer, edit tx: Tx, new: NewLesson) -> Created<Added> {
  teacher_id = new.teacher_id else viewer.id
  lesson = lineage.Lesson { variation_id: new.variation_id, teacher_id, learner_id: new.learner_id }
  must_be_possible(edit tx, viewer, lesson, new.taught_on)
  if not viewer.is_elder() {
    roster = records.roster_of(edit tx, viewer)
    authority.enforce(authority.lesson_refusal(roster, viewer.id, lesson))
  }

  quota.lessons.must_have_room(edit tx, viewer, viewer.lessons().read_only())
  Created(insert(edit tx, viewer, lesson, new.taught_on, new.note))
}

fn insert(
  edit tx: Tx,
  viewer: Viewer,
  lesson: lineage.Lesson,
  taught_on: Date?,
  note: Str,
) -> Added {
  row.required(tx.execute_one<Added>("""
    insert into {viewer.lessons()}
      (skill_id, variation_id, teacher_id, learner_id, taught_on, note, recorded_by)
    values ({viewer.skill_id}, {lesson.variation_id}, {lesson.teacher_id}, {lesson.learner_id},
      {taught_on}, {note}, {viewer.id})
    returning id
    """))
}

// What holds of any lesson, even the elder's.
fn must_be_possible(edit tx: Tx, viewer: Viewer, lesson: lineage.Lesson, taught_on: Date?) {
  if lesson.teacher_id == lesson.learner_id {
    fail error.bad_request("Nobody is their own teacher.", code: "self_taught")
  }

  if taught_on is some(day) and not has_begun(day, Clock.now()) {
    fail error.bad_request("A lesson is recorded after it's taught.", code: "future_date")
  }

  variations.must_exist(edit tx, viewer, lesson.variation_id)
  people.must_exist(edit tx, lesson.teacher_id)
  people.must_exist(edit tx, lesson.learner_id)
}

// Whether the day has begun anywhere. No time zone is more than 14 hours ahead of UTC.
fn has_begun(day: Date, now: Moment) -> Bool { day.start_of_day() <= now + 14h }

data Details is Json {
  variation_id: Uuid,
  teacher_id: Int,
  learner_id: Int,
  taught_on: Date?,
  note: Note,
}

fn Details.teaching(self) -> lineage.Lesson {
  lineage.Lesson { variation_id: @variation_id, teacher_id: @teacher_id, learner_id: @learner_id }
}

fn correct_lesson(viewer: Viewer, edit tx: Tx, id: Uuid, patch: http.Patch<Details>) {
  saved = find_removable(edit tx, viewer, id)
  current = Details {
    variation_id: saved.variation_id,
    teacher_id: saved.teacher_id,
    learner_id: saved.learner_id,
    taught_on: saved.taught_on,
    note: saved.note,
  }

  new = patch.applied_to(current)
  lesson = new.teaching()
  must_be_possible(edit tx, viewer, lesson, new.taught_on)
  if lesson != current.teaching() {
    // A teacher's is judged as a new lesson, so the one that it replaces can't vouch for it.
    if not viewer.is_elder() {
      roster = records.roster_without(edit tx, viewer, id)
      authority.enforce(authority.lesson_refusal(roster, viewer.id, lesson))
    }

    set_teaching(edit tx, viewer, id, lesson)
  }

  set_date_and_note(edit tx, viewer, id, new.taught_on, new.note)
}

// Who taught whom what is now the caller's word.
fn set_teaching(edit tx: Tx, viewer: Viewer, id: Uuid, lesson: lineage.Lesson) {
  tx.must_change("""
    update {viewer.lessons()}
    set variation_id = {lesson.variation_id}, teacher_id = {lesson.teacher_id},
      learner_id = {lesson.learner_id}, recorded_by = {viewer.id}
    where id = {id}
    """)
}

fn set_date_and_note(edit tx: Tx, viewer: Viewer, id: Uuid, taught_on: Date?, note: Str) {
  tx.must_change(
    "update {viewer.lessons()} set taught_on = {taught_on}, note = {note} where id = {id}"
  )
}

// This is for a mistake. It breaks each line that ran through this lesson alone.
fn remove_lesson(viewer: Viewer, edit tx: Tx, id: Uuid) {
  _ = find_removable(edit tx, viewer, id)
  delete(edit tx, viewer, id)
}

// Fails unless the viewer may remove this lesson, and so may correct it.
fn find_removable(edit tx: Tx, viewer: Viewer, id: Uuid) -> Lesson {
  claim if succeeds and viewer.id != access.elder_id {
    (any find(_, reader, which) returned found {
      reader == viewer and which == id and found?.recorded_by == viewer.id
    })
      and any records.roster_of(_, reader) returned roster {
        reader == viewer and roster.permitted.has(viewer.id)
      }
  }

  lesson = error.found(find(edit tx, viewer, id))
  if not viewer.is_elder() {
    roster = records.roster_of(edit tx, viewer)
    authority.enforce(authority.removal_refusal(roster, viewer.id, :lesson, lesson.recorded_by))
  }

  lesson
}

fn find(edit tx: Tx, viewer: Viewer, id: Uuid) -> Lesson? { tx.find<Lesson>(viewer.lessons(), id) }

fn delete(edit tx: Tx, viewer: Viewer, id: Uuid) {
  tx.must_change("delete from {viewer.lessons()} where id = {id}")
}
