// Tries every lesson that a teacher could send on drawn records, and compares with model.tests.
// These records have far more gaps and branches than those that replies.tests builds up.
import ./lineage { Lineage, Variation }
import ./model

type Person = Int where 1 <= it <= 5
type Way = Int where 0 <= it <= 2
data Taught { way: Way, teacher: Person, learner: Person }

fn id_of(way: Int) -> Uuid { Uuid { high: 0, low: u64(way) } }

// Each way but the first is based on the one before it, and everyone has permission.
fn roster_of(sources: [Person], taught: [Taught]) -> Roster {
  everyone = Set.of(model.people)
  Roster {
    lineage: Lineage {
      variations: List.filled_by(sources.size, way => Variation {
        id: id_of(way),
        source_id: sources[way],
        based_on: if way > 0 { id_of(way - 1) } else { none },
      }),
      lessons: taught.map(lesson => Lesson {
        variation_id: id_of(lesson.way),
        teacher_id: lesson.teacher,
        learner_id: lesson.learner,
      }),
    },
    is_restricted: false,
    permitted: everyone,
    admitted: everyone,
    available: everyone,
  }
}

fn modeled(roster: Roster) -> model.Skill {
  var skill = model.Skill { id: "", name: "Folding", is_restricted: false }
  for person in roster.permitted { skill.apply(model.elder, :give(person), "") }
  for way in roster.lineage.variations {
    based_on = way.based_on.map(id => "{id}")
    skill.apply(model.elder, :add_way("{way.id}", way.source_id, based_on), "{way.id}")
  }

  for lesson in roster.lineage.lessons { skill.apply(model.elder, as_change(lesson), "") }
  skill
}

fn as_change(lesson: Lesson) -> model.Change {
  :add_lesson("{lesson.variation_id}", lesson.teacher_id, lesson.learner_id)
}

test "a teacher's lesson is refused just when the slow model refuses it" (
  sources: [Person; 3],
  taught: List<Taught>,
) {
  roster = roster_of(sources, taught)
  skill = modeled(roster)
  for way in roster.lineage.variations {
    for teacher_id in model.people[1..] {
      for learner_id in model.people.filter(person => person != teacher_id) {
        lesson = Lesson { variation_id: way.id, teacher_id, learner_id }
        expect (lesson_refusal(roster, teacher_id, lesson) is none)
          == skill.allows(teacher_id, as_change(lesson))
      }
    }
  }
}
