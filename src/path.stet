// An apprentice's way through a whole craft, and what they could learn next.
import json { Json }
import uuid { Uuid }
import server/db { Tx }
import server/http
import server/verbs { Verbs }
import ./access { Bearer, CraftViewer, Member, Viewer }
import ./crafts
import ./lineage { has_learned, is_unbroken }
import ./lines { About }
import ./nearest { KnownTeachers, is_nearest }
import ./outline { Need, Outline, is_in_order }
import ./query
import ./records { NamedPerson, NamedVariation }
import ./roster { Roster }
import ./skills { Skill }
import ./walk { Place }

pub fn add_routes(edit router: http.Router<Bearer>) {
  router.query("GET /crafts/:craft_id/path", show_path)
}

type Status = learned | ready | waiting

data VariationEntry {
  variation: NamedVariation,
  is_learned: Bool,
  is_unbroken: Bool,
  teacher: NamedPerson?,
  lessons_away: Int?,
}

VariationEntry is Json { writes_null = true }

data Entry is Json {
  skill: Skill,
  needs: List<Uuid>,
  status: Status,
  variations: List<VariationEntry>,
}

data Path { skills: List<Entry>, learn_next: Uuid? }
Path is Json { writes_null = true }

// How far someone has come in one skill, whatever it needs.
data Progress { skill: Skill, variations: List<VariationEntry> }

fn Progress.is_learned(self) -> Bool { @variations.any(variation => variation.is_learned) }

fn show_path(
  member: Member,
  edit tx: Tx,
  craft_id: Int,
  _: query.Only<About>,
  about: About,
) -> Path {
  claim if succeeds {
    any Member.craft(caller, _, which, whose) returned craft {
      (caller, which, whose) == (member, craft_id, about.person_id else member.id)
        and any path_through(_, seen) returned path { seen == craft and path == result }
    }
  }

  crafts.must_exist(edit tx, craft_id)
  craft = member.craft(edit tx, craft_id, about.person(edit tx, member.id))
  path_through(edit tx, craft)
}

fn path_through(edit tx: Tx, craft: CraftViewer) -> Path {
  claim if succeeds {
    any CraftViewer.outline(seen, _) returned outline {
      seen == craft and is_path(outline, result) and misleads_nobody(outline, result.skills)
    }
  }

  claim if succeeds {
    any records.known_teachers(_, seen) returned teachers {
      seen == craft and every entry in result.skills {
        any variations_of(_, viewer, person_id, known) returned variations {
          (viewer.skill_id, viewer.is_restricted) == (entry.skill.id, entry.skill.is_restricted)
            and (person_id, known, variations) == (craft.person_id, teachers, entry.variations)
        }
      }
    }
  }

  outline = craft.outline(edit tx)
  ordered = outline.in_order() else panic("no route saves a loop of needs")
  teachers = records.known_teachers(edit tx, craft)
  var listed = List<Progress>()
  for at, skill in ordered {
    invariant listed.map(progress => progress.skill) == ordered[..at]
    invariant every progress in listed {
      any variations_of(_, viewer, person_id, known) returned variations {
        (viewer.skill_id, viewer.is_restricted) == (progress.skill.id, progress.skill.is_restricted)
          and (person_id, known, variations) == (craft.person_id, teachers, progress.variations)
      }
    }

    variations = variations_of(edit tx, craft.viewer_of(skill), craft.person_id, teachers)
    listed.push(Progress { skill, variations })
  }

  path_for(outline, listed)
}

fn variations_of(
  edit tx: Tx,
  viewer: Viewer,
  person_id: Int,
  known: KnownTeachers,
) -> List<VariationEntry> {
  claim if succeeds {
    any records.roster_of(_, reader) returned roster {
      reader == viewer and are_variations_in(roster, person_id, known, result)
    }
  }

  roster = records.roster_of(edit tx, viewer)
  (learned, generations) = (roster.lineage.learned_by(person_id), roster.lineage.generations())
  ids = roster.lineage.variations.map(variation => variation.id)
  suggested = nearest.suggest(roster, person_id, Set.of(ids), known)
  names = records.names_of(edit tx, viewer, suggested.map((_, found) => found.teacher.person_id))
  ids.map(variation_id => VariationEntry {
    variation: names.variation(variation_id),
    is_learned: learned.has(variation_id),
    is_unbroken: generations.has(Place { variation_id, person_id }),
    teacher: suggested.get(variation_id).map(found => names.person(found.teacher.person_id)),
    lessons_away: suggested.get(variation_id)?.lessons_away,
  })
}

fn path_for(outline: Outline, listed: [Progress]) -> Path {
  proved require is_in_order(outline, listed.map(progress => progress.skill))
  claim is_path(outline, result)
  claim misleads_nobody(outline, result.skills) by { path_misleads_nobody(outline, result) }
  claim result.skills.size == listed.size and every i, entry in result.skills {
    entry.skill == listed[i].skill and entry.variations == listed[i].variations
  }

  ids = listed.map(progress => progress.skill.id)
  (needs, learned) = (Set.of(outline.needs), learned_ids(listed))
  entries = listed.map(
    progress => progress.entry(
      ids.filter(id => needs.has(Need { from: progress.skill.id, to: id })),
      learned,
    )
  )
  prove entries.map(entry => entry.skill) == listed.map(progress => progress.skill)
  prove entries.map(entry => entry.skill.id) == ids
  prove every id: Uuid {
    learned.has(id) == any entry in entries { entry.skill.id == id and entry.status is :learned }
  }

  Path { skills: entries, learn_next: learn_next(entries) }
}

fn learned_ids(listed: [Progress]) -> Set<Uuid> {
  claim every id: Uuid {
    result.has(id) == any progress in listed { progress.skill.id == id and progress.is_learned() }
  }

  Set.of(listed.filter(progress => progress.is_learned()).map(progress => progress.skill.id))
}

fn Progress.entry(self, take needs: List<Uuid>, learned: Set<Uuid>) -> Entry {
  status = status_of(@is_learned(), needs.all(id => learned.has(id)))
  Entry { skill: @skill, needs, status, variations: @variations }
}

table status_of(is_learned: Bool, are_needs_learned: Bool) -> Status {
  true  | _     => :learned
  false | true  => :ready
  false | false => :waiting
}

fn learn_next(entries: [Entry]) -> Uuid? {
  entries.first_where(
    entry => entry.status is :ready
      and entry.variations.any(variation => variation.teacher is not none)
  )?.skill.id
}

// ## What a path has to be

spec fn are_variations_in(
  roster: Roster,
  person_id: Int,
  known: KnownTeachers,
  shown: [VariationEntry],
) -> Bool {
  shown.size == roster.lineage.variations.size and every i, entry in shown {
    place = Place { variation_id: roster.lineage.variations[i].id, person_id }
    entry.variation.id == place.variation_id
      and entry.is_learned == has_learned(roster.lineage, place)
      and entry.is_unbroken == is_unbroken(roster.lineage, place)
      and is_nearest(roster, known, place, entry.teacher?.id, entry.lessons_away)
  }
}

spec fn is_path(outline: Outline, path: Path) -> Bool {
  ids = path.skills.map(entry => entry.skill.id)
  is_in_order(outline, path.skills.map(entry => entry.skill))
    and (every entry in path.skills {
      entry.needs == ids.filter(id => outline.needs.has(Need { from: entry.skill.id, to: id }))
        and has_true_status(entry, path.skills)
    })
    and path.learn_next == path.skills.first_where(entry => can_begin(entry))?.skill.id
}

spec fn has_true_status(entry: Entry, entries: [Entry]) -> Bool {
  if any variation in entry.variations { variation.is_learned } { return entry.status is :learned }
  are_needs_learned = every id in entry.needs {
    any other in entries { other.skill.id == id and other.status is :learned }
  }

  entry.status == if are_needs_learned { :ready } else { :waiting }
}

spec fn can_begin(entry: Entry) -> Bool {
  entry.status is :ready and any variation in entry.variations { variation.teacher is not none }
}

// Whatever the rules above say, I'm shown each skill once and no other, after all that it needs.
// None is called ready while I haven't learned a variation of one of those.
spec fn misleads_nobody(outline: Outline, entries: [Entry]) -> Bool {
  (every skill in outline.skills {
    any entry in entries { entry.skill.id == skill.id }
  })
    and every at, entry in entries {
      outline.skills.has(entry.skill)
        and (every earlier in entries[..at] { earlier.skill.id != entry.skill.id })
        and every need in outline.needs {
          if need.from == entry.skill.id {
            any earlier in entries[..at] {
              earlier.skill.id == need.to
                and if entry.status is :ready {
                  any variation in earlier.variations { variation.is_learned }
                }
            }
          }
        }
    }
}

// ## Proofs

proof fn path_misleads_nobody(outline: Outline, path: Path) {
  require is_path(outline, path)
  claim misleads_nobody(outline, path.skills)

  entries = path.skills
  prove every at, entry in entries {
    outline.skills.has(entry.skill)
      and (every i in 0..at { entries[i].skill.id != entry.skill.id })
      and every need in outline.needs {
        if need.from == entry.skill.id {
          any i in 0..at { entries[i].skill.id == need.to }
        }
      }
  }

  prove every entry in entries {
    every other in entries {
      if entry.status is :ready
          and outline.needs.has(Need { from: entry.skill.id, to: other.skill.id }) {
        entry.needs.has(other.skill.id) and other.status is :learned
      }
    }
  }

  prove every entry in entries {
    if entry.status is :learned {
      any variation in entry.variations { variation.is_learned }
    }
  }
}
