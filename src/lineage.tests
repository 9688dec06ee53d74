const plain = Uuid { high: 0, low: 1 }
const pleated = Uuid { high: 0, low: 2 }

// Person 1 is the source of the plain way, and person 2 made the pleated way from it.
fn with_lessons(lessons: [(Uuid, Int, Int)]) -> Lineage {
  Lineage {
    variations: [
      Variation { id: plain, source_id: 1, based_on: none },
      Variation { id: pleated, source_id: 2, based_on: plain },
    ],
    lessons: lessons.map(((variation_id, teacher_id, learner_id)) => Lesson {
      variation_id,
      teacher_id,
      learner_id,
    }),
  }
}

fn carriers(lineage: Lineage, variation_id: Uuid) -> List<Int> {
  places = lineage.generations().keys().filter(place => place.variation_id == variation_id)
  places.map(place => place.person_id).sorted()
}

test "a gap breaks the line for all below it, even if they taught each other" {
  expect carriers(with_lessons([(plain, 3, 4), (plain, 4, 3)]), plain) == [1]
  expect carriers(with_lessons([(plain, 3, 4), (plain, 4, 3), (plain, 1, 3)]), plain) == [1, 3, 4]
}

test "a lesson in one variation doesn't mend a gap in another" {
  lineage = with_lessons([(plain, 1, 2), (pleated, 2, 3), (plain, 3, 4), (pleated, 1, 5)])
  expect carriers(lineage, plain) == [1, 2] and carriers(lineage, pleated) == [2, 3]
}

test "a branch is broken unless its source carries what it's based on" {
  expect carriers(with_lessons([(pleated, 2, 3)]), pleated) == []
}

fn summary(forebear: Forebear) -> Text {
  way = if forebear.place.variation_id == plain { "plain" } else { "pleated" }
  gap = if forebear.is_unbroken { "" } else { " broken" }
  "{forebear.steps_back}: {forebear.place.person_id} {way} from {forebear.taught_by}{gap}"
}

test "a trace shows each teacher once, across a branch and up to a gap" {
  lineage = with_lessons([
    (plain, 1, 2),
    (pleated, 2, 3),
    (pleated, 2, 4),
    (pleated, 3, 4),
    (pleated, 3, 4),
    (plain, 5, 4),
    (pleated, 4, 6),
  ])
  expect lineage.trace(4).map(summary) == [
    "0: 4 plain from [5] broken",
    "0: 4 pleated from [2, 3]",
    "1: 2 pleated from []",
    "1: 3 pleated from [2]",
    "1: 5 plain from [] broken",
    "2: 2 plain from [1]",
    "3: 1 plain from []",
  ]
  expect lineage.trace(7).is_empty()
}
