// Compares the suggestion with a slow model that's written from the rule's words. That covers the
// last two ways that ties are broken, which no claim does.
import uuid { Uuid }
import ./lineage { Lesson, Variation }

// With so few people, drawn lessons often make ties, loops and gaps.
type Person = Int where 1 <= it <= 6
type Way = first | branch
data Taught { way: Way, teacher: Person, learner: Person }

fn Way.id(self) -> Uuid {
  Uuid { high: 0, low: if self is :first { 1 } else { 2 } }
}

// Person 1 is the source of the first way, and person 2 made the branch from it.
const ways: List<Variation> = [
  Variation { id: Way.first.id(), source_id: 1, based_on: none },
  Variation { id: Way.branch.id(), source_id: 2, based_on: Way.first.id() },
]

// Widens a circle by one lesson at a time, until it holds the goal.
fn lessons_between(lessons: [Taught], start: Int, goal: Int, goes_up_too: Bool) -> Int? {
  var circle: List<Int> = [start]
  for steps in 0..6 {
    if circle.has(goal) { return steps }
    before = copy circle
    for lesson in lessons {
      if before.has(lesson.teacher) { circle.push_unique(lesson.learner) }
      if goes_up_too and before.has(lesson.learner) { circle.push_unique(lesson.teacher) }
    }
  }

  none
}

// `known` names a teacher once for each skill in which they've taught the asker.
fn model(
  taught: [Taught],
  unable: [Person],
  known: [Person],
  way: Way,
  asker: Int,
) -> (Int, Int?)? {
  in_first = taught.filter(lesson => lesson.way is :first)
  if way is :branch and lessons_between(in_first, 1, 2, goes_up_too: false) is none { return none }

  lessons = taught.filter(lesson => lesson.way == way)
  source = if way is :first { 1 } else { 2 }
  var ranked = List<(Bool, Int, Int, Int, Int)>()
  for person in 1..=6 {
    if person == asker or unable.has(person) { continue }
    below_source = lessons_between(lessons, source, person, goes_up_too: false) else continue
    is_own_learner = lessons_between(lessons, asker, person, goes_up_too: false) is not none
      and lessons_between(lessons, person, asker, goes_up_too: false) is none
    away = lessons_between(lessons, asker, person, goes_up_too: true) else 99
    ranked.push((is_own_learner, away, -known.count(id => id == person), below_source, person))
  }

  (_, _, _, _, best) = try ranked.min()
  (best, lessons_between(lessons, asker, best, goes_up_too: true))
}

test "the suggestion agrees with a slow model" (
  taught: List<Taught>,
  known: List<Person>,
  away: Person?,
  unpermitted: Person?,
  unadmitted: Person?,
) {
  roster = Roster {
    lineage: Lineage {
      variations: ways,
      lessons: taught.map(lesson => Lesson {
        variation_id: lesson.way.id(),
        teacher_id: lesson.teacher,
        learner_id: lesson.learner,
      }),
    },
    is_restricted: true,
    permitted: all_but(unpermitted),
    admitted: all_but(unadmitted),
    available: all_but(away),
  }

  skill_counts = Map.of(known, teacher => (Int(teacher), known.count(id => id == teacher)))

  // Person 1 is the elder, who needs no admission.
  shut_out = if unadmitted == 1 { none } else { unadmitted }
  unable = [away, unpermitted, shut_out].filter_map(person => person)
  for ways_asked in [Way.all[..1], Way.all[1..], Way.all[..]] {
    for asker in 1..=7 {
      ids = Set.of(ways_asked.map(way => way.id()))
      found = suggest(roster, asker, ids, KnownTeachers { skill_counts })
      for way in ways_asked {
        expect found.get(way.id()).map(it => (it.teacher.person_id, it.lessons_away))
          == model(taught, unable, known, way, asker)
      }
    }
  }
}

fn all_but(left_out: Int?) -> Set<Int> { Set.of([1, 2, 3, 4, 5, 6].filter(id => id != left_out)) }
