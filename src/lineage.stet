// Who taught whom in one skill, and whose line is unbroken.
import sql { Row }
import uuid { Uuid }
import ./walk { Link, Place }

// The source is the first person who is recorded as doing it this way. If it's based on another
// variation, the source learned that one and made this from it.
pub data Variation is Row { id: Uuid, source_id: Int, based_on: Uuid? }

pub data Lesson is Row { variation_id: Uuid, teacher_id: Int, learner_id: Int }

pub data Lineage { variations: List<Variation>, lessons: List<Lesson> }

// Whether the records lead back from a place to where its line began, in this many steps. A step is
// a lesson in that same variation, or the making of one variation from another.
pub spec fn descends(lineage: Lineage, place: Place, steps: Int) -> Bool {
  if steps <= 0 {
    return steps == 0 and any variation in lineage.variations {
      is_source(variation, place) and variation.based_on is none
    }
  }

  was_taught = any lesson in lineage.lessons {
    lesson.variation_id == place.variation_id
      and lesson.learner_id == place.person_id
      and descends(lineage, Place { ..place, person_id: lesson.teacher_id }, steps - 1)
  }

  made_it = any variation in lineage.variations {
    is_source(variation, place)
      and variation.based_on is some(older)
      and descends(lineage, Place { ..place, variation_id: older }, steps - 1)
  }

  was_taught or made_it
}

spec fn is_source(variation: Variation, place: Place) -> Bool {
  variation.id == place.variation_id and variation.source_id == place.person_id
}

pub spec fn is_unbroken(lineage: Lineage, place: Place) -> Bool {
  any steps: Int { descends(lineage, place, steps) }
}

// Returns each place whose line is unbroken, with its generation, which is the fewest steps back to
// where the line began.
pub fn Lineage.generations(self) -> Map<Place, Int> {
  claim every place: Place { result.has(place) == is_unbroken(self, place) }
  claim every place, generation in result { descends(self, place, generation) }
  claim every place, generation in result {
    every steps: Int {
      if descends(self, place, steps) { generation <= steps }
    }
  }

  (roots, links) = (@roots(), @links())
  prove every place: Place {
    every steps: Int {
      descends(self, place, steps) == walk.leads_to(roots, links, place, steps)
    }
  } by {
    paths_are_lines(self, roots, links, place, steps)
  }

  walk.distances(roots, links)
}

// The person is that variation's source, or has had or given a lesson in it, even on a broken line.
pub spec fn has_learned(lineage: Lineage, place: Place) -> Bool {
  is_held(lineage, place) or any lesson in lineage.lessons {
    lesson.variation_id == place.variation_id and lesson.teacher_id == place.person_id
  }
}

pub fn Lineage.learned_by(self, person_id: Int) -> Set<Uuid> {
  claim every variation_id: Uuid {
    result.has(variation_id) == has_learned(self, Place { variation_id, person_id })
  }

  begun = @variations.filter(variation => variation.source_id == person_id)
  shared =
    @lessons.filter(lesson => lesson.teacher_id == person_id or lesson.learner_id == person_id)
  Set.of(begun.map(variation => variation.id) + shared.map(lesson => lesson.variation_id))
}

pub fn Lineage.with_lesson(self, lesson: Lesson) -> Lineage {
  Lineage { variations: @variations, lessons: @lessons + [lesson] }
}

// Whether one more lesson would make a person's line unbroken in a variation where it's now broken.
pub spec fn completes_line(lineage: Lineage, lesson: Lesson, person_id: Int) -> Bool {
  any after: Lineage {
    after.variations == lineage.variations
      and after.lessons == lineage.lessons + [lesson]
      and any place: Place {
        place.person_id == person_id
          and not is_unbroken(lineage, place)
          and is_unbroken(after, place)
      }
  }
}

// A place in someone's line. `taught_by` names each of the teachers there once.
pub data Forebear { place: Place, steps_back: Int, is_unbroken: Bool, taught_by: List<Int> }

// Whether a person's teaching came through a place, this many steps back. At no steps, it's a place
// of their own: they were taught that variation, or are its source.
pub spec fn came_through(lineage: Lineage, person_id: Int, place: Place, steps: Int) -> Bool {
  if steps <= 0 {
    return steps == 0 and place.person_id == person_id and is_held(lineage, place)
  }

  taught_on = any lesson in lineage.lessons {
    lesson.variation_id == place.variation_id
      and lesson.teacher_id == place.person_id
      and came_through(
        lineage,
        person_id,
        Place { ..place, person_id: lesson.learner_id },
        steps - 1,
      )
  }

  made_from = any variation in lineage.variations {
    variation.based_on == place.variation_id
      and variation.source_id == place.person_id
      and came_through(lineage, person_id, Place { ..place, variation_id: variation.id }, steps - 1)
  }

  taught_on or made_from
}

spec fn is_held(lineage: Lineage, place: Place) -> Bool {
  (any variation in lineage.variations { is_source(variation, place) })
    or any lesson in lineage.lessons {
      lesson.variation_id == place.variation_id and lesson.learner_id == place.person_id
    }
}

pub spec fn has_taught(lessons: [Lesson], teacher_id: Int, place: Place) -> Bool {
  any lesson in lessons {
    lesson.variation_id == place.variation_id
      and lesson.teacher_id == teacher_id
      and lesson.learner_id == place.person_id
  }
}

// Returns the person's own places, and then each place that their teaching came through, nearest
// first. A broken line is followed as far as the records go.
pub fn Lineage.trace(self, person_id: Int) -> List<Forebear> {
  claim every forebear in result {
    came_through(self, person_id, forebear.place, forebear.steps_back)
      and forebear.is_unbroken == is_unbroken(self, forebear.place)
      and every id: Int {
        forebear.taught_by.has(id) == has_taught(@lessons, id, forebear.place)
      }
  }

  // Nobody is left out, put farther back than they are, or shown twice.
  claim every place: Place {
    every steps: Int {
      if came_through(self, person_id, place, steps) {
        any forebear in result { forebear.place == place and forebear.steps_back <= steps }
      }
    }
  }

  claim every later in 0..result.size {
    every earlier in 0..later {
      result[earlier].place != result[later].place
        and result[earlier].steps_back <= result[later].steps_back
    }
  }

  teachers = @teachers_by_place()
  own_places = teachers.keys().filter(place => place.person_id == person_id)
  links_back = @links().map(link => link.reversed())
  prove every place: Place {
    every steps: Int {
      came_through(self, person_id, place, steps)
        == walk.leads_to(own_places, links_back, place, steps)
    }
  } by {
    paths_lead_back(self, person_id, own_places, links_back, place, steps)
  }

  generations = @generations()
  var forebears = walk.distances(own_places, links_back).map((place, steps_back) => Forebear {
    place,
    steps_back,
    is_unbroken: generations.has(place),
    taught_by: sorted_ids(teachers, place),
  })

  forebears.sort_by(
    forebear => (forebear.steps_back, forebear.place.person_id, forebear.place.variation_id.bytes())
  )
  forebears
}

// Returns each place that someone holds, with those who taught them there.
fn Lineage.teachers_by_place(self) -> Map<Place, Set<Int>> {
  claim every place: Place { result.has(place) == is_held(self, place) }
  claim every place, ids in result {
    every id: Int { ids.has(id) == has_taught(@lessons, id, place) }
  }

  var teachers = Map<Place, Set<Int>>()
  for variation in @variations {
    invariant every _, ids in teachers { ids.is_empty() }

    teachers[variation.start()] = Set()
  }

  for at, lesson in @lessons {
    invariant every place: Place {
      every id: Int {
        (teachers.get(place) is some(ids) and ids.has(id)) == has_taught(@lessons[..at], id, place)
      }
    }

    teachers.get_or_insert(lesson.link().to, Set()).add(lesson.teacher_id)
  }

  teachers
}

fn sorted_ids(teachers: Map<Place, Set<Int>>, place: Place) -> List<Int> {
  claim every id: Int {
    result.has(id) == (teachers.get(place) is some(ids) and ids.has(id))
  }

  teachers.get(place).map(ids => ids.keys().sorted()) else []
}

fn Lineage.roots(self) -> List<Place> {
  claim are_roots(self, result)

  @variations.filter(variation => variation.based_on is none).map(variation => variation.start())
}

fn Lineage.links(self) -> List<Link<Place>> {
  claim are_links(self, result)

  @lessons.map(lesson => lesson.link()) + @variations.filter_map(variation => variation.branching())
}

pub fn Variation.start(self) -> Place { Place { variation_id: @id, person_id: @source_id } }

fn Variation.branching(self) -> Link<Place>? {
  Link { from: Place { variation_id: try @based_on, person_id: @source_id }, to: @start() }
}

pub fn Lesson.link(self) -> Link<Place> {
  Link {
    from: Place { variation_id: @variation_id, person_id: @teacher_id },
    to: Place { variation_id: @variation_id, person_id: @learner_id },
  }
}

// ## Proofs

spec fn are_roots(lineage: Lineage, roots: [Place]) -> Bool {
  every place: Place {
    roots.has(place) == any variation in lineage.variations {
      variation.based_on is none and variation.start() == place
    }
  }
}

spec fn are_links(lineage: Lineage, links: [Link<Place>]) -> Bool {
  every link: Link<Place> { links.has(link) == is_link(lineage, link) }
}

spec fn is_link(lineage: Lineage, link: Link<Place>) -> Bool {
  (any lesson in lineage.lessons { lesson.link() == link })
    or (any variation in lineage.variations { variation.branching() == link })
}

proof fn paths_are_lines(
  lineage: Lineage,
  roots: [Place],
  links: [Link<Place>],
  place: Place,
  steps: Int,
) {
  require are_roots(lineage, roots), are_links(lineage, links)
  claim descends(lineage, place, steps) == walk.leads_to(roots, links, place, steps)

  if steps > 0 {
    prove every earlier: Place {
      descends(lineage, earlier, steps - 1) == walk.leads_to(roots, links, earlier, steps - 1)
    } by {
      paths_are_lines(lineage, roots, links, earlier, steps - 1)
    }

    prove every lesson in lineage.lessons { links.has(lesson.link()) }
    prove every variation in lineage.variations {
      if variation.branching() is some(link) { links.has(link) }
    }
  }
}

proof fn paths_lead_back(
  lineage: Lineage,
  person_id: Int,
  own_places: [Place],
  links_back: [Link<Place>],
  place: Place,
  steps: Int,
) {
  require every own: Place {
    own_places.has(own) == came_through(lineage, person_id, own, 0)
  }

  require every link: Link<Place> { links_back.has(link) == is_link(lineage, link.reversed()) }
  claim came_through(lineage, person_id, place, steps)
    == walk.leads_to(own_places, links_back, place, steps)

  if steps > 0 {
    prove every later: Place {
      came_through(lineage, person_id, later, steps - 1)
        == walk.leads_to(own_places, links_back, later, steps - 1)
    } by {
      paths_lead_back(lineage, person_id, own_places, links_back, later, steps - 1)
    }

    prove every lesson in lineage.lessons { links_back.has(lesson.link().reversed()) }
    prove every variation in lineage.variations {
      if variation.branching() is some(link) { links_back.has(link.reversed()) }
    }
  }
}
