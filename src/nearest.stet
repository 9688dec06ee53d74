// Whom to ask next about a variation.
import ./lineage { Lineage }
import ./roster { Roster, can_teach }
import ./walk { Link, Place }

// Each person who has taught the asker directly, and in how many of the craft's skills.
pub data KnownTeachers { skill_counts: Map<Int, Int> }

pub fn KnownTeachers.skills_from(self, teacher: Place) -> Int {
  @skill_counts.get(teacher.person_id) else 0
}

// `lessons_away` is none if no lessons join the teacher to whoever asked, as for a newcomer.
pub data Suggestion {
  teacher: Place,
  is_own_learner: Bool,
  lessons_away: Int?,
  skills_taught: Int,
  generation: Int,
}

// Whether this many lessons join two places, going up or down the line of one variation.
pub spec fn are_joined(lineage: Lineage, asker: Place, other: Place, steps: Int) -> Bool {
  if steps <= 0 { return steps == 0 and other == asker }
  any lesson in lineage.lessons {
    lesson.variation_id == other.variation_id
      and ((lesson.learner_id == other.person_id
          and are_joined(
            lineage,
            asker,
            Place { ..other, person_id: lesson.teacher_id },
            steps - 1,
          ))
        or (lesson.teacher_id == other.person_id
          and are_joined(
            lineage,
            asker,
            Place { ..other, person_id: lesson.learner_id },
            steps - 1,
          )))
  }
}

// Whether this many lessons lead down from one place to another, in one variation.
spec fn leads_down(lineage: Lineage, from: Place, to: Place, steps: Int) -> Bool {
  if steps <= 0 { return steps == 0 and to == from }
  any lesson in lineage.lessons {
    lesson.variation_id == to.variation_id
      and lesson.learner_id == to.person_id
      and leads_down(lineage, from, Place { ..to, person_id: lesson.teacher_id }, steps - 1)
  }
}

// Someone who has had the asker's teaching, at any remove, and has passed nothing back.
pub spec fn is_own_learner(lineage: Lineage, asker: Place, other: Place) -> Bool {
  (any steps: Int { leads_down(lineage, asker, other, steps) })
    and not any steps: Int { leads_down(lineage, other, asker, steps) }
}

// The one reason to be sent past a nearer teacher.
pub spec fn gives_way(lineage: Lineage, asker: Place, other: Place, chosen: Place) -> Bool {
  is_own_learner(lineage, asker, other) and not is_own_learner(lineage, asker, chosen)
}

pub spec fn could_be_asked(roster: Roster, asker: Place, other: Place) -> Bool {
  other.variation_id == asker.variation_id
    and other.person_id != asker.person_id
    and can_teach(roster, other)
}

// Returns the teacher who is the fewest lessons away, with the asker's own learners coming last. A
// tie goes to the one who has taught them the most skills, then to the one who is nearer the
// source, and then to the one who was added first.
pub fn suggest(roster: Roster, asker: Place, known: KnownTeachers) -> Suggestion? {
  claim if result is some(found) { could_be_asked(roster, asker, found.teacher) }
  claim if result is some(found) and found.lessons_away is some(steps) {
    are_joined(roster.lineage, asker, found.teacher, steps)
  }

  // Nobody is left without a teacher, or sent to their own learner while anyone else can teach.
  claim every other: Place {
    if could_be_asked(roster, asker, other) {
      result is some(found) and not gives_way(roster.lineage, asker, found.teacher, other)
    }
  }

  claim every other: Place {
    every steps: Int {
      if could_be_asked(roster, asker, other) and are_joined(roster.lineage, asker, other, steps) {
        result is some(found)
          and (gives_way(roster.lineage, asker, other, found.teacher)
            or (found.lessons_away is some(least) and least <= steps))
      }
    }
  }

  distances = lessons_away(roster.lineage, asker)
  learners = own_learners(roster.lineage, asker)
  places = roster.teaching_places()
  var best: Suggestion? = none
  for teacher, generation in places {
    invariant if best is some(current) {
      could_be_asked(roster, asker, current.teacher)
        and current.is_own_learner == learners.has(current.teacher)
        and current.lessons_away == distances.get(current.teacher)
    }

    invariant every other, _ in places {
      if not _rest.has(other) and could_be_asked(roster, asker, other) {
        best is some(current)
          and if current.is_own_learner != learners.has(other) {
            learners.has(other)
          } else {
            if distances.get(other) is some(steps) {
              current.lessons_away is some(least) and least <= steps
            }
          }
      }
    }

    if teacher.variation_id != asker.variation_id or teacher == asker { continue }
    next = Suggestion {
      teacher,
      is_own_learner: learners.has(teacher),
      lessons_away: distances.get(teacher),
      skills_taught: known.skills_from(teacher),
      generation,
    }

    if best is some(current) and not next.comes_before(current) { continue }
    best = next
  }

  best
}

fn Suggestion.comes_before(self, other: Suggestion) -> Bool {
  if @is_own_learner != other.is_own_learner { return other.is_own_learner }
  if @lessons_away != other.lessons_away {
    steps = @lessons_away else return false
    return steps < (other.lessons_away else return true)
  }

  if @skills_taught != other.skills_taught { return @skills_taught > other.skills_taught }
  (@generation, @teacher.person_id) < (other.generation, other.teacher.person_id)
}

fn lessons_away(lineage: Lineage, asker: Place) -> Map<Place, Int> {
  claim every other, steps in result { are_joined(lineage, asker, other, steps) }
  claim every other: Place {
    every steps: Int {
      if are_joined(lineage, asker, other, steps) {
        result.get(other) is some(least) and least <= steps
      }
    }
  }

  links = both_ways(lineage)
  prove every other: Place {
    every steps: Int {
      are_joined(lineage, asker, other, steps) == walk.leads_to([asker], links, other, steps)
    }
  } by {
    paths_join(lineage, links, asker, other, steps)
  }

  walk.distances([asker], links)
}

fn both_ways(lineage: Lineage) -> List<Link<Place>> {
  claim go_both_ways(lineage, result)

  lineage.lessons.map(lesson => lesson.link())
    + lineage.lessons.map(lesson => lesson.link().reversed())
}

fn own_learners(lineage: Lineage, asker: Place) -> Set<Place> {
  claim every other: Place { result.has(other) == is_own_learner(lineage, asker, other) }

  down = lineage.lessons.map(lesson => lesson.link())
  up = down.map(link => link.reversed())
  prove every other: Place {
    every steps: Int {
      leads_down(lineage, asker, other, steps) == walk.leads_to([asker], down, other, steps)
        and leads_down(lineage, other, asker, steps) == walk.leads_to([asker], up, other, steps)
    }
  } by {
    paths_lead_down(lineage, down, asker, other, steps)

    // A path up from the asker is a path down to them, reversed.
    paths_lead_down(lineage, down, other, asker, steps)
    walk.path_reverses(down, up, other, asker, steps)
    walk.path_reverses(up, down, asker, other, steps)
  }

  (below, above) = (walk.distances([asker], down), walk.distances([asker], up))
  Set.of(below.keys().filter(place => not above.has(place)))
}

// ## Proofs

spec fn go_both_ways(lineage: Lineage, links: [Link<Place>]) -> Bool {
  (every lesson in lineage.lessons {
    links.has(lesson.link()) and links.has(lesson.link().reversed())
  })
    and every link in links {
      any lesson in lineage.lessons { link == lesson.link() or link == lesson.link().reversed() }
    }
}

proof fn paths_join(
  lineage: Lineage,
  links: [Link<Place>],
  asker: Place,
  other: Place,
  steps: Int,
) {
  require go_both_ways(lineage, links)
  claim are_joined(lineage, asker, other, steps) == walk.leads_to([asker], links, other, steps)

  if steps > 0 {
    prove every earlier: Place {
      are_joined(lineage, asker, earlier, steps - 1)
        == walk.leads_to([asker], links, earlier, steps - 1)
    } by {
      paths_join(lineage, links, asker, earlier, steps - 1)
    }
  }
}

proof fn paths_lead_down(
  lineage: Lineage,
  links: [Link<Place>],
  from: Place,
  to: Place,
  steps: Int,
) {
  require every lesson in lineage.lessons { links.has(lesson.link()) }
  require every link in links {
    any lesson in lineage.lessons { link == lesson.link() }
  }

  claim leads_down(lineage, from, to, steps) == walk.leads_to([from], links, to, steps)

  if steps > 0 {
    prove every earlier: Place {
      leads_down(lineage, from, earlier, steps - 1)
        == walk.leads_to([from], links, earlier, steps - 1)
    } by {
      paths_lead_down(lineage, links, from, earlier, steps - 1)
    }
  }
}
