// Reads what's recorded about one skill or craft, as plain values for the rules to work on.
import json { Json }
import sql { Row }
import uuid { Uuid }
import server/db { Tx }
import ./access { CraftViewer, Lessons, Viewer }
import ./lineage { Lesson, Lineage, Variation }
import ./nearest { KnownTeachers }
import ./roster { Roster }
import ./walk { Link }

pub fn lineage_of(edit tx: Tx, viewer: Viewer) -> Lineage {
  lineage_with(edit tx, viewer, viewer.lessons().read_only())
}

fn lineage_with(edit tx: Tx, viewer: Viewer, lessons: sql.Rows<Lessons>) -> Lineage {
  Lineage {
    variations: tx.all<Variation>(
      "select id, source_id, based_on from {viewer.variations()} order by name, id"
    ),
    lessons: tx.all<Lesson>("select distinct variation_id, teacher_id, learner_id from {lessons}"),
  }
}

data Branch is Row { id: Uuid, based_on: Uuid }

// Each link leads from a variation to the one that it's based on.
pub fn bases_of(edit tx: Tx, viewer: Viewer) -> List<Link<Uuid>> {
  branches =
    tx.all<Branch>("select id, based_on from {viewer.variations()} where based_on is not null")
  branches.map(branch => Link { from: branch.id, to: branch.based_on })
}

pub fn roster_of(edit tx: Tx, viewer: Viewer) -> Roster {
  claim if succeeds { result.is_restricted == viewer.is_restricted }

  roster_with(edit tx, viewer, viewer.lessons().read_only())
}

// The roster as it would be if one lesson had never been recorded.
pub fn roster_without(edit tx: Tx, viewer: Viewer, lesson_id: Uuid) -> Roster {
  claim if succeeds { result.is_restricted == viewer.is_restricted }

  roster_with(edit tx, viewer, viewer.lessons().read_only().where("id <> {lesson_id}"))
}

fn roster_with(edit tx: Tx, viewer: Viewer, lessons: sql.Rows<Lessons>) -> Roster {
  permitted = tx.all<Int>("select person_id from {viewer.permissions()} where is_standing")
  available =
    tx.all<Int>("select id from {access.people()} where is_available and id = any({permitted})")
  Roster {
    lineage: lineage_with(edit tx, viewer, lessons),
    is_restricted: viewer.is_restricted,
    permitted: Set.of(permitted),
    admitted: Set.of(viewer.admitted_ids(edit tx)),
    available: Set.of(available),
  }
}

data SkillsTaught is Row { teacher_id: Int, skills: Int }

pub fn known_teachers(edit tx: Tx, craft: CraftViewer) -> KnownTeachers {
  teachers = tx.all<SkillsTaught>("""
    select teacher_id, count(distinct skill_id) as skills from {craft.lessons()}
    where learner_id = {craft.person_id} group by teacher_id
    """)
  KnownTeachers { skill_counts: Map.of(teachers, taught => (taught.teacher_id, taught.skills)) }
}

pub data NamedPerson is Json, Row { id: Int, name: Text }
pub data NamedVariation is Json, Row { id: Uuid, name: Text }

// The names that one reply needs.
pub type Names { people: Map<Int, Text>, variations: Map<Uuid, Text> }

pub fn names_of(edit tx: Tx, viewer: Viewer, person_ids: [Int]) -> Names {
  people =
    tx.all<NamedPerson>("select id, name from {access.people()} where id = any({person_ids})")
  variations = tx.all<NamedVariation>("select id, name from {viewer.variations()}")
  Names {
    people: Map.of(people, person => (person.id, person.name)),
    variations: Map.of(variations, variation => (variation.id, variation.name)),
  }
}

pub fn Names.person(self, id: Int) -> NamedPerson {
  NamedPerson { id, name: @people.get(id) else panic("each person in a reply was looked up") }
}

pub fn Names.variation(self, id: Uuid) -> NamedVariation {
  NamedVariation {
    id,
    name: @variations.get(id) else panic("a lesson is in one of its skill's variations"),
  }
}
