// What an apprentice asks about a skill.
import json { Json }
import uuid { Uuid }
import server/db { Tx }
import server/http
import server/verbs { Verbs }
import ./access { Viewer }
import ./nearest
import ./people
import ./records { NamedPerson, NamedVariation }
import ./variations
import ./walk { Place }

pub fn add_routes(edit router: http.Router<Text>) {
  router.query("GET /skills/:skill_id/line", show_line)
  router.query("GET /skills/:skill_id/teachers", list_teachers)
  router.query("GET /skills/:skill_id/variations/:variation_id/nearest", show_nearest)
}

// A question is about the caller, unless it names someone else.
data About is http.Query { person_id: Int? = none }

fn About.person(self, edit tx: Tx, viewer: Viewer) -> Int {
  id = @person_id else return viewer.id
  people.must_exist(edit tx, id)
  id
}

data Forebear is Json {
  person: NamedPerson,
  variation: NamedVariation,
  steps_back: Int,
  is_source: Bool,
  is_unbroken: Bool,
  taught_by: List<Int>,
}

data Line is Json { line: List<Forebear> }

// Whose teaching do I carry?
fn show_line(viewer: Viewer, edit tx: Tx, about: About) -> Line {
  person_id = about.person(edit tx, viewer)
  lineage = records.lineage_of(edit tx, viewer)
  forebears = lineage.trace(person_id)
  sources = Set.of(lineage.variations.map(variation => variation.start()))
  names = records.names_of(edit tx, viewer, forebears.map(forebear => forebear.place.person_id))
  Line {
    line: forebears.map(forebear => Forebear {
      person: names.person(forebear.place.person_id),
      variation: names.variation(forebear.place.variation_id),
      steps_back: forebear.steps_back,
      is_source: sources.has(forebear.place),
      is_unbroken: forebear.is_unbroken,
      taught_by: forebear.taught_by,
    }),
  }
}

data Teacher is Json { person: NamedPerson, variations: List<NamedVariation> }
data Teachers is Json { teachers: List<Teacher> }

// Who can teach this today?
fn list_teachers(viewer: Viewer, edit tx: Tx) -> Teachers {
  teachers = records.roster_of(edit tx, viewer).teachers()
  ids = teachers.keys().sorted()
  names = records.names_of(edit tx, viewer, ids)
  Teachers {
    teachers: ids.map(id => Teacher {
      person: names.person(id),
      variations: teachers[id]
        .map(each => names.variation(each))
        .sorted_by(named => named.name[..]),
    }),
  }
}

data Nearest { teacher: NamedPerson?, lessons_away: Int? }
Nearest is Json { writes_null = true }

// Whom do I ask next?
fn show_nearest(viewer: Viewer, edit tx: Tx, variation_id: Uuid, about: About) -> Nearest {
  variations.must_exist(edit tx, viewer, variation_id)
  asker = Place { variation_id, person_id: about.person(edit tx, viewer) }
  found = nearest.suggest(records.roster_of(edit tx, viewer), asker)
    else return Nearest { teacher: none, lessons_away: none }

  id = found.teacher.person_id
  Nearest {
    teacher: records.names_of(edit tx, viewer, [id]).person(id),
    lessons_away: found.lessons_away,
  }
}
