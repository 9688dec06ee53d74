// Who can teach one skill today.
import uuid { Uuid }
import ./access { elder_id }
import ./lineage { Lineage, is_unbroken }
import ./walk { Place }

// `permitted` and `admitted` are for this skill alone.
pub data Roster {
  lineage: Lineage,
  is_restricted: Bool,
  permitted: Set<Int>,
  admitted: Set<Int>,
  available: Set<Int>,
}

// The brief's rule. Someone whom a skill is hidden from can't be asked about it either.
pub spec fn can_teach(roster: Roster, place: Place) -> Bool {
  roster.permitted.has(place.person_id)
    and is_unbroken(roster.lineage, place)
    and roster.available.has(place.person_id)
    and is_visible_to(roster, place.person_id)
}

pub spec fn is_visible_to(roster: Roster, person_id: Int) -> Bool {
  person_id == elder_id or roster.admitted.has(person_id) or not roster.is_restricted
}

pub fn Roster.may_see(self, person_id: Int) -> Bool {
  access.may_see(person_id, @is_restricted, @admitted.has(person_id))
}

// Returns each place that can be taught from, with its generation.
pub fn Roster.teaching_places(self) -> Map<Place, Int> {
  claim every place: Place { result.has(place) == can_teach(self, place) }

  var places = @lineage.generations()
  places.retain(
    (place, _) => @permitted.has(place.person_id)
      and @available.has(place.person_id)
      and @may_see(place.person_id)
  )
  places
}

// Returns each teacher once, with the variations that they can teach.
pub fn Roster.teachers(self) -> Map<Int, Set<Uuid>> {
  claim every place: Place {
    can_teach(self, place)
      == (result.get(place.person_id) is some(ids) and ids.has(place.variation_id))
  }

  claim every _, variation_ids in result { not variation_ids.is_empty() }

  by_person(@teaching_places().keys())
}

fn by_person(places: [Place]) -> Map<Int, Set<Uuid>> {
  claim every place: Place {
    places.has(place) == (result.get(place.person_id) is some(ids) and ids.has(place.variation_id))
  }

  claim every _, variation_ids in result { not variation_ids.is_empty() }

  var people = Map<Int, Set<Uuid>>()
  for place in places {
    people.get_or_insert(place.person_id, Set()).add(place.variation_id)
  }

  people
}
