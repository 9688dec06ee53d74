// What an apprentice asks about a skill.
import json { Json }
import uuid { Uuid }
import server/db { Tx }
import server/http
import server/verbs { Verbs }
import ./access { Bearer, Viewer }
import ./lineage { Lineage }
import ./nearest { is_nearest }
import ./people
import ./query
import ./records { NamedPerson, NamedVariation, Names }
import ./roster { Roster, can_teach }
import ./variations
import ./walk { Place }

pub fn add_routes(edit router: http.Router<Bearer>) {
  router.query("GET /skills/:skill_id/line", show_line)
  router.query("GET /skills/:skill_id/teachers", list_teachers)
  router.query("GET /skills/:skill_id/variations/:variation_id/nearest", show_nearest)
}

// A question is about the caller, unless it names someone else.
pub data About is http.Query { person_id: Int? = none }

pub fn About.person(self, edit tx: Tx, caller_id: Int) -> Int {
  id = @person_id else return caller_id
  people.must_exist(edit tx, id)
  id
}

data Forebear is Json {
  person: NamedPerson,
  variation: NamedVariation,
  steps_back: Int,
  is_source: Bool,
  is_unbroken: Bool,
  taught_by: List<Int>,
}

data Line is Json { line: List<Forebear> }

// Whose teaching do I carry?
fn show_line(viewer: Viewer, edit tx: Tx, _: query.Only<About>, about: About) -> Line {
  claim if succeeds {
    any records.lineage_of(_, reader) returned recorded {
      reader == viewer
        and any Lineage.trace(traced, whose) returned forebears {
          traced == recorded
            and whose == (about.person_id else viewer.id)
            and shows(result, recorded, forebears)
        }
    }
  }

  person_id = about.person(edit tx, viewer.id)
  recorded = records.lineage_of(edit tx, viewer)
  forebears = recorded.trace(person_id)
  names = records.names_of(edit tx, viewer, forebears.map(forebear => forebear.place.person_id))
  named_line(recorded, forebears, names)
}

fn named_line(recorded: Lineage, forebears: [lineage.Forebear], names: Names) -> Line {
  claim shows(result, recorded, forebears)

  sources = Set.of(recorded.variations.map(variation => variation.start()))
  Line {
    line: forebears.map(forebear => Forebear {
      person: names.person(forebear.place.person_id),
      variation: names.variation(forebear.place.variation_id),
      steps_back: forebear.steps_back,
      is_source: sources.has(forebear.place),
      is_unbroken: forebear.is_unbroken,
      taught_by: forebear.taught_by,
    }),
  }
}

data Teacher is Json { person: NamedPerson, variations: List<NamedVariation> }
data Teachers is Json { teachers: List<Teacher> }

// Who can teach this today?
fn list_teachers(viewer: Viewer, edit tx: Tx) -> Teachers {
  claim if succeeds {
    any records.roster_of(_, reader) returned roster {
      reader == viewer and are_teachers_in(roster, result.teachers)
    }
  }

  teachers = records.roster_of(edit tx, viewer).teachers()
  named_teachers(teachers, records.names_of(edit tx, viewer, teachers.keys()))
}

fn named_teachers(teachers: Map<Int, Set<Uuid>>, names: Names) -> Teachers {
  claim every teacher in result.teachers {
    teachers.get(teacher.person.id) is some(ids) and are_named(ids, teacher.variations)
  }

  claim every id, _ in teachers {
    any teacher in result.teachers { teacher.person.id == id }
  }

  claim every later in 0..result.teachers.size {
    every earlier in 0..later {
      result.teachers[earlier].person.id != result.teachers[later].person.id
    }
  }

  Teachers {
    teachers: teachers.keys().sorted().map(id => Teacher {
      person: names.person(id),
      variations: named_variations(teachers[id], names),
    }),
  }
}

fn named_variations(ids: Set<Uuid>, names: Names) -> List<NamedVariation> {
  claim are_named(ids, result)

  ids.map(id => names.variation(id)).sorted_by(named => named.name[..])
}

data Nearest { teacher: NamedPerson?, lessons_away: Int? }
Nearest is Json { writes_null = true }

// Whom do I ask next?
fn show_nearest(
  viewer: Viewer,
  edit tx: Tx,
  variation_id: Uuid,
  _: query.Only<About>,
  about: About,
) -> Nearest {
  claim if succeeds {
    any records.roster_of(_, reader) returned roster {
      asker = Place { variation_id, person_id: about.person_id else viewer.id }
      reader == viewer
        and any Viewer.craft(caller, _, whose) returned craft {
          (caller, whose) == (viewer, asker.person_id)
            and any records.known_teachers(_, seen) returned known {
              seen == craft
                and is_nearest(roster, known, asker, result.teacher?.id, result.lessons_away)
            }
        }
    }
  }

  variations.must_exist(edit tx, viewer, variation_id)
  person_id = about.person(edit tx, viewer.id)
  known = records.known_teachers(edit tx, viewer.craft(edit tx, person_id))
  roster = records.roster_of(edit tx, viewer)
  found = nearest.suggest(roster, person_id, Set.of([variation_id]), known).get(variation_id)
    else return Nearest { teacher: none, lessons_away: none }

  id = found.teacher.person_id
  Nearest {
    teacher: records.names_of(edit tx, viewer, [id]).person(id),
    lessons_away: found.lessons_away,
  }
}

// ## What each reply has to be

spec fn shows(reply: Line, recorded: Lineage, forebears: [lineage.Forebear]) -> Bool {
  reply.line.size == forebears.size and every i, shown in reply.line {
    shown.person.id == forebears[i].place.person_id
      and shown.variation.id == forebears[i].place.variation_id
      and shown.steps_back == forebears[i].steps_back
      and shown.is_unbroken == forebears[i].is_unbroken
      and shown.taught_by == forebears[i].taught_by
      and shown.is_source == any variation in recorded.variations {
        variation.id == shown.variation.id and variation.source_id == shown.person.id
      }
  }
}

spec fn are_named(ids: Set<Uuid>, variations: [NamedVariation]) -> Bool {
  variations.size == ids.size
    and (every variation in variations { ids.has(variation.id) })
    and every id in ids {
      any variation in variations { variation.id == id }
    }
}

spec fn are_teachers_in(roster: Roster, teachers: [Teacher]) -> Bool {
  all_can_teach = every teacher in teachers {
    teacher.variations.size > 0 and every variation in teacher.variations {
      can_teach(roster, Place { variation_id: variation.id, person_id: teacher.person.id })
    }
  }

  is_whole = every place: Place {
    if can_teach(roster, place) {
      any teacher in teachers {
        teacher.person.id == place.person_id
          and any variation in teacher.variations { variation.id == place.variation_id }
      }
    }
  }

  has_each_once = every later in 0..teachers.size {
    every earlier in 0..later { teachers[earlier].person.id != teachers[later].person.id }
  }

  all_can_teach and is_whole and has_each_once
}
