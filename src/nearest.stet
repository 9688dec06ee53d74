// Whom to ask next about a variation.
import uuid { Uuid }
import ./lineage { Lineage }
import ./roster { Roster, can_teach }
import ./walk { Link, Place }

// Each person who has taught the asker directly, and in how many of the craft's skills.
pub data KnownTeachers { skill_counts: Map<Int, Int> }

pub fn KnownTeachers.skills_from(self, teacher: Place) -> Int {
  @skill_counts.get(teacher.person_id) else 0
}

// `lessons_away` is none if no lessons join the teacher to whoever asked, as for a newcomer.
pub data Suggestion {
  teacher: Place,
  is_own_learner: Bool,
  lessons_away: Int?,
  skills_taught: Int,
  generation: Int,
}

// Whether this many lessons join two places, going up or down the line of one variation.
spec fn are_joined(lineage: Lineage, asker: Place, other: Place, steps: Int) -> Bool {
  if steps <= 0 { return steps == 0 and other == asker }
  any lesson in lineage.lessons {
    lesson.variation_id == other.variation_id
      and ((lesson.learner_id == other.person_id
          and are_joined(
            lineage,
            asker,
            Place { ..other, person_id: lesson.teacher_id },
            steps - 1,
          ))
        or (lesson.teacher_id == other.person_id
          and are_joined(
            lineage,
            asker,
            Place { ..other, person_id: lesson.learner_id },
            steps - 1,
          )))
  }
}

// Whether this many lessons lead down from one place to another, in one variation.
spec fn leads_down(lineage: Lineage, from: Place, to: Place, steps: Int) -> Bool {
  if steps <= 0 { return steps == 0 and to == from }
  any lesson in lineage.lessons {
    lesson.variation_id == to.variation_id
      and lesson.learner_id == to.person_id
      and leads_down(lineage, from, Place { ..to, person_id: lesson.teacher_id }, steps - 1)
  }
}

// Someone who has had the asker's teaching, at any remove, and has passed nothing back.
spec fn is_own_learner(lineage: Lineage, asker: Place, other: Place) -> Bool {
  (any steps: Int { leads_down(lineage, asker, other, steps) })
    and not any steps: Int { leads_down(lineage, other, asker, steps) }
}

// The one reason to be sent past a nearer teacher.
spec fn gives_way(lineage: Lineage, asker: Place, other: Place, chosen: Place) -> Bool {
  is_own_learner(lineage, asker, other) and not is_own_learner(lineage, asker, chosen)
}

// Whether another teacher is as near as the chosen one, who is this many lessons away.
spec fn ties(
  lineage: Lineage,
  asker: Place,
  other: Place,
  chosen: Place,
  lessons_away: Int?,
) -> Bool {
  not gives_way(lineage, asker, other, chosen)
    and if lessons_away is some(steps) { are_joined(lineage, asker, other, steps) }
}

spec fn could_be_asked(roster: Roster, asker: Place, other: Place) -> Bool {
  other.variation_id == asker.variation_id
    and other.person_id != asker.person_id
    and can_teach(roster, other)
}

// What a reply has to say about whom to ask. It names nobody only if nobody could be asked.
pub spec fn is_nearest(
  roster: Roster,
  known: KnownTeachers,
  asker: Place,
  teacher_id: Int?,
  lessons_away: Int?,
) -> Bool {
  person_id = teacher_id else return every other: Place { not could_be_asked(roster, asker, other) }

  teacher = Place { ..asker, person_id }
  could_be_asked(roster, asker, teacher)
    and (if lessons_away is some(steps) { are_joined(roster.lineage, asker, teacher, steps) })
    and (every other: Place {
      if could_be_asked(roster, asker, other) and is_own_learner(roster.lineage, asker, teacher) {
        is_own_learner(roster.lineage, asker, other)
      }
    })
    and (every other: Place {
      if could_be_asked(roster, asker, other)
          and ties(roster.lineage, asker, other, teacher, lessons_away) {
        known.skills_from(other) <= known.skills_from(teacher)
      }
    })
    and every other: Place {
      every steps: Int {
        if could_be_asked(roster, asker, other)
            and not gives_way(roster.lineage, asker, other, teacher)
            and are_joined(roster.lineage, asker, other, steps) {
          lessons_away is some(least) and least <= steps
        }
      }
    }
}

// Returns a teacher for each of these variations that has one. It's whoever is the fewest lessons
// away, with the person's own learners coming last. A tie goes to the one who has taught them the
// most skills, then to the one who is nearer the source, and then to the one who was added first.
// The skill's lessons are followed once, however many variations are asked about.
pub fn suggest(
  roster: Roster,
  person_id: Int,
  variation_ids: Set<Uuid>,
  known: KnownTeachers,
) -> Map<Uuid, Suggestion> {
  claim every variation_id in variation_ids {
    found = result.get(variation_id)
    is_nearest(
      roster,
      known,
      Place { variation_id, person_id },
      found?.teacher.person_id,
      found?.lessons_away,
    )
  }

  distances = lessons_apart(roster.lineage, person_id, variation_ids)
  learners = own_learners(roster.lineage, person_id, variation_ids)
  places = roster.teaching_places()
  var best = Map<Uuid, Suggestion>()
  for teacher, generation in places {
    invariant every variation_id, current in best {
      variation_ids.has(variation_id)
        and could_be_asked(roster, Place { variation_id, person_id }, current.teacher)
        and current.is_own_learner == learners.has(current.teacher)
        and current.lessons_away == distances.get(current.teacher)
        and current.skills_taught == known.skills_from(current.teacher)
    }

    invariant every other, _ in places {
      if not _rest.has(other)
          and variation_ids.has(other.variation_id)
          and other.person_id != person_id {
        best.get(other.variation_id) is some(current)
          and if current.is_own_learner != learners.has(other) {
            learners.has(other)
          } else if current.lessons_away == distances.get(other) {
            known.skills_from(other) <= current.skills_taught
          } else {
            if distances.get(other) is some(steps) {
              current.lessons_away is some(least) and least <= steps
            }
          }
      }
    }

    if not variation_ids.has(teacher.variation_id) or teacher.person_id == person_id { continue }
    next = Suggestion {
      teacher,
      is_own_learner: learners.has(teacher),
      lessons_away: distances.get(teacher),
      skills_taught: known.skills_from(teacher),
      generation,
    }

    if best.get(teacher.variation_id) is some(current) and not next.comes_before(current) {
      continue
    }

    best[teacher.variation_id] = next
  }

  best
}

fn Suggestion.comes_before(self, other: Suggestion) -> Bool {
  if @is_own_learner != other.is_own_learner { return other.is_own_learner }
  if @lessons_away != other.lessons_away {
    steps = @lessons_away else return false
    return steps < (other.lessons_away else return true)
  }

  if @skills_taught != other.skills_taught { return @skills_taught > other.skills_taught }
  (@generation, @teacher.person_id) < (other.generation, other.teacher.person_id)
}

// Returns the fewest links to each place from the person's own in that variation. One search serves
// all of the variations, since no link leads out of its own.
fn distances_from(
  person_id: Int,
  variation_ids: Set<Uuid>,
  links: [Link<Place>],
) -> Map<Place, Int> {
  proved require keep_to_variations(links)
  claim every other, steps in result {
    if variation_ids.has(other.variation_id) {
      walk.leads_to([Place { ..other, person_id }], links, other, steps)
    }
  }

  claim every other: Place {
    every steps: Int {
      if variation_ids.has(other.variation_id)
          and walk.leads_to([Place { ..other, person_id }], links, other, steps) {
        result.get(other) is some(least) and least <= steps
      }
    }
  }

  starts = variation_ids.map(variation_id => Place { variation_id, person_id })
  prove every other: Place {
    every steps: Int {
      if variation_ids.has(other.variation_id) {
        walk.leads_to(starts, links, other, steps)
          == walk.leads_to([Place { ..other, person_id }], links, other, steps)
      }
    }
  } by {
    path_has_one_start(starts, links, Place { ..other, person_id }, other, steps)
  }

  walk.distances(starts, links)
}

fn lessons_apart(lineage: Lineage, person_id: Int, variation_ids: Set<Uuid>) -> Map<Place, Int> {
  claim every other, steps in result {
    if variation_ids.has(other.variation_id) {
      are_joined(lineage, Place { ..other, person_id }, other, steps)
    }
  }

  claim every other: Place {
    every steps: Int {
      if variation_ids.has(other.variation_id)
          and are_joined(lineage, Place { ..other, person_id }, other, steps) {
        result.get(other) is some(least) and least <= steps
      }
    }
  }

  links = both_ways(lineage)
  prove every other: Place {
    every steps: Int {
      asker = Place { ..other, person_id }
      are_joined(lineage, asker, other, steps) == walk.leads_to([asker], links, other, steps)
    }
  } by {
    paths_go_both_ways(lineage, links, Place { ..other, person_id }, other, steps)
  }

  distances_from(person_id, variation_ids, links)
}

fn both_ways(lineage: Lineage) -> List<Link<Place>> {
  claim go_both_ways(lineage, result)

  lineage.lessons.map(lesson => lesson.link())
    + lineage.lessons.map(lesson => lesson.link().reversed())
}

fn own_learners(lineage: Lineage, person_id: Int, variation_ids: Set<Uuid>) -> Set<Place> {
  claim every other: Place {
    if variation_ids.has(other.variation_id) {
      result.has(other) == is_own_learner(lineage, Place { ..other, person_id }, other)
    }
  }

  down = lineage.lessons.map(lesson => lesson.link())
  up = down.map(link => link.reversed())
  prove every other: Place {
    every steps: Int {
      asker = Place { ..other, person_id }
      leads_down(lineage, asker, other, steps) == walk.leads_to([asker], down, other, steps)
        and leads_down(lineage, other, asker, steps) == walk.leads_to([asker], up, other, steps)
    }
  } by {
    asker = Place { ..other, person_id }
    paths_lead_down(lineage, down, asker, other, steps)

    // A path up from the asker is a path down to them, reversed.
    paths_lead_down(lineage, down, other, asker, steps)
    walk.path_reverses(down, up, other, asker, steps)
    walk.path_reverses(up, down, asker, other, steps)
  }

  below = distances_from(person_id, variation_ids, down)
  above = distances_from(person_id, variation_ids, up)
  Set.of(below.keys().filter(place => not above.has(place)))
}

// ## Proofs

spec fn keep_to_variations(links: [Link<Place>]) -> Bool {
  every link in links { link.from.variation_id == link.to.variation_id }
}

proof fn path_has_one_start(
  starts: [Place],
  links: [Link<Place>],
  asker: Place,
  other: Place,
  steps: Int,
) {
  require keep_to_variations(links), other.variation_id == asker.variation_id
  require every start in starts { start.person_id == asker.person_id }
  claim if starts.has(asker) {
    walk.leads_to(starts, links, other, steps) == walk.leads_to([asker], links, other, steps)
  }

  if steps > 0 {
    prove every person_id: Int {
      earlier = Place { ..other, person_id }
      if starts.has(asker) {
        walk.leads_to(starts, links, earlier, steps - 1)
          == walk.leads_to([asker], links, earlier, steps - 1)
      }
    } by {
      path_has_one_start(starts, links, asker, Place { ..other, person_id }, steps - 1)
    }
  }
}

spec fn go_both_ways(lineage: Lineage, links: [Link<Place>]) -> Bool {
  (every lesson in lineage.lessons {
    links.has(lesson.link()) and links.has(lesson.link().reversed())
  })
    and every link in links {
      any lesson in lineage.lessons { link == lesson.link() or link == lesson.link().reversed() }
    }
}

proof fn paths_go_both_ways(
  lineage: Lineage,
  links: [Link<Place>],
  asker: Place,
  other: Place,
  steps: Int,
) {
  require go_both_ways(lineage, links)
  claim are_joined(lineage, asker, other, steps) == walk.leads_to([asker], links, other, steps)

  if steps > 0 {
    prove every earlier: Place {
      are_joined(lineage, asker, earlier, steps - 1)
        == walk.leads_to([asker], links, earlier, steps - 1)
    } by {
      paths_go_both_ways(lineage, links, asker, earlier, steps - 1)
    }
  }
}

proof fn paths_lead_down(
  lineage: Lineage,
  links: [Link<Place>],
  from: Place,
  to: Place,
  steps: Int,
) {
  require every lesson in lineage.lessons { links.has(lesson.link()) }
  require every link in links {
    any lesson in lineage.lessons { link == lesson.link() }
  }

  claim leads_down(lineage, from, to, steps) == walk.leads_to([from], links, to, steps)

  if steps > 0 {
    prove every earlier: Place {
      leads_down(lineage, from, earlier, steps - 1)
        == walk.leads_to([from], links, earlier, steps - 1)
    } by {
      paths_lead_down(lineage, links, from, earlier, steps - 1)
    }
  }
}
