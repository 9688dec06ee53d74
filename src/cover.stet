// Whether a skill, and each of its variations, has more than one person to carry it on.
import uuid { Uuid }
import ./roster { Roster, can_teach }
import ./walk { Place }

pub type Cover = no_teacher | one_teacher(Int) | several

pub data Assessment { skill: Cover, variations: List<VariationCover> }
pub data VariationCover { id: Uuid, cover: Cover }

// `only` is the variation that's asked about, or none for the whole skill.
spec fn counts(roster: Roster, only: Uuid?, place: Place) -> Bool {
  can_teach(roster, place) and (only is none or only == place.variation_id)
}

// It takes two different people to make several, however many lessons and variations one has.
pub spec fn is_true(cover: Cover, roster: Roster, only: Uuid?) -> Bool {
  match cover {
    :no_teacher => every place: Place { not counts(roster, only, place) }
    :one_teacher(id) => (any place: Place { counts(roster, only, place) }) and every place: Place {
      if counts(roster, only, place) { place.person_id == id }
    }
    :several => any one: Place {
      any other: Place {
        counts(roster, only, one)
          and counts(roster, only, other)
          and one.person_id != other.person_id
      }
    }
  }
}

pub fn assess(roster: Roster) -> Assessment {
  claim is_true(result.skill, roster, none)
  claim result.variations.size == roster.lineage.variations.size
  claim every i, variation in result.variations {
    variation.id == roster.lineage.variations[i].id
      and is_true(variation.cover, roster, variation.id)
  }

  places = roster.teaching_places().keys()
  Assessment {
    skill: cover_of(roster, places, none),
    variations: roster.lineage.variations.map(variation => VariationCover {
      id: variation.id,
      cover: cover_of(roster, places, variation.id),
    }),
  }
}

fn cover_of(roster: Roster, places: [Place], only: Uuid?) -> Cover {
  proved require every place: Place { places.has(place) == can_teach(roster, place) }
  claim is_true(result, roster, only)

  counted = places.filter(place => only is none or only == place.variation_id)
  first = counted.first() else return :no_teacher
  if counted.any(place => place.person_id != first.person_id) { return :several }
  :one_teacher(first.person_id)
}
