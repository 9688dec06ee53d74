// An apprentice's way through a whole craft, and what they could learn next.
import json { Json }
import uuid { Uuid }
import server/db { Tx }
import server/http
import server/verbs { Verbs }
import ./access { Bearer, Member, Viewer }
import ./crafts
import ./lines { About }
import ./nearest { KnownTeachers, Suggestion }
import ./outline { Need }
import ./records { NamedPerson, NamedVariation, Names }
import ./roster { Roster }
import ./skills { Skill }
import ./walk { Place }

pub fn add_routes(edit router: http.Router<Bearer>) {
  router.query("GET /crafts/:craft_id/path", show_path)
}

type Status = learned | ready | waiting

data VariationEntry {
  variation: NamedVariation,
  is_learned: Bool,
  is_unbroken: Bool,
  teacher: NamedPerson?,
  lessons_away: Int?,
}

VariationEntry is Json { writes_null = true }

data Entry is Json {
  skill: Skill,
  needs: List<Uuid>,
  status: Status,
  variations: List<VariationEntry>,
}

data Path { skills: List<Entry>, learn_next: Uuid? }
Path is Json { writes_null = true }

// How far someone has come in one skill, whatever it needs.
data Progress { skill: Skill, variations: List<VariationEntry> }

fn Progress.is_learned(self) -> Bool { @variations.any(variation => variation.is_learned) }

fn show_path(member: Member, edit tx: Tx, craft_id: Int, about: About) -> Path {
  crafts.must_exist(edit tx, craft_id)
  craft = member.craft(edit tx, craft_id, about.person(edit tx, member.id))
  outline = craft.outline(edit tx)
  ordered = outline.in_order() else panic("no route saves a loop of needs")
  known = records.known_teachers(edit tx, craft)
  var listed = List<Progress>()
  for skill in ordered {
    variations = variations_of(edit tx, craft.viewer_of(skill), craft.person_id, known)
    listed.push(Progress { skill, variations })
  }

  entries = entries_for(listed, Set.of(outline.needs))
  Path { skills: entries, learn_next: learn_next(entries) }
}

fn variations_of(
  edit tx: Tx,
  viewer: Viewer,
  person_id: Int,
  known: KnownTeachers,
) -> List<VariationEntry> {
  roster = records.roster_of(edit tx, viewer)
  variation_ids = Set.of(roster.lineage.variations.map(variation => variation.id))
  suggested = nearest.suggest(roster, person_id, variation_ids, known)
  names = records.names_of(edit tx, viewer, suggested.map((_, found) => found.teacher.person_id))
  named_variations(roster, person_id, suggested, names)
}

fn named_variations(
  roster: Roster,
  person_id: Int,
  suggested: Map<Uuid, Suggestion>,
  names: Names,
) -> List<VariationEntry> {
  (learned, generations) = (roster.lineage.learned_by(person_id), roster.lineage.generations())
  roster.lineage.variations.map(variation => VariationEntry {
    variation: names.variation(variation.id),
    is_learned: learned.has(variation.id),
    is_unbroken: generations.has(Place { variation_id: variation.id, person_id }),
    teacher: suggested.get(variation.id).map(found => names.person(found.teacher.person_id)),
    lessons_away: suggested.get(variation.id)?.lessons_away,
  })
}

fn entries_for(listed: [Progress], needs: Set<Need>) -> List<Entry> {
  ids = listed.map(progress => progress.skill.id)
  learned =
    Set.of(listed.filter(progress => progress.is_learned()).map(progress => progress.skill.id))
  listed.map(progress => {
    needed = ids.filter(id => needs.has(Need { from: progress.skill.id, to: id }))
    Entry {
      skill: progress.skill,
      needs: needed,
      status: status_of(progress.is_learned(), needed.all(id => learned.has(id))),
      variations: progress.variations,
    }
  })
}

table status_of(is_learned: Bool, are_needs_learned: Bool) -> Status {
  true  | _     => :learned
  false | true  => :ready
  false | false => :waiting
}

fn learn_next(entries: [Entry]) -> Uuid? {
  entries.first_where(
    entry => entry.status is :ready
      and entry.variations.any(variation => variation.teacher is not none)
  )?.skill.id
}
