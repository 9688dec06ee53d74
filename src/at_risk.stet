// The elder's view of what could be lost: whatever has one available teacher, or none.
import json { Json }
import uuid { Uuid }
import server/db { Tx }
import server/http { Staff }
import server/verbs { Verbs }
import ./access { Bearer }
import ./cover { Cover, is_true }
import ./outline { Outline, held_up_by }
import ./query
import ./records { NamedPerson, NamedVariation, Names }
import ./roster { Roster }
import ./skills { Skill }

pub fn add_routes(edit router: http.Router<Bearer>) { router.query("GET /at-risk", show_at_risk) }

// `needed_by` has the skills that its loss would hold up.
data SkillAtRisk { skill: Skill, only_teacher: NamedPerson?, needed_by: List<Uuid> }
SkillAtRisk is Json { writes_null = true }

// A skill with two teachers can still have a variation that only one of them carries.
data VariationAtRisk { skill: Skill, variation: NamedVariation, only_teacher: NamedPerson? }
VariationAtRisk is Json { writes_null = true }

data Report is Json { skills: List<SkillAtRisk> = [], variations: List<VariationAtRisk> = [] }

fn show_at_risk(
  elder: Staff<Bearer>,
  edit tx: Tx,
  _: query.Only<skills.Filter>,
  filter: skills.Filter,
) -> Report {
  // No skill is passed over, and nothing that's found about one is dropped.
  claim if succeeds {
    any chosen_skills(_, _, _) returned chosen {
      every skill in chosen {
        any risks_of(_, _, asked, _) returned risks { asked == skill and result.includes(risks) }
      }
    }
  }

  to_assess = chosen_skills(elder, edit tx, filter)
  outlines = outlines_by_craft(elder, edit tx, to_assess)
  var report = Report {}
  for at, skill in to_assess {
    invariant every done in to_assess[..at] {
      any risks_of(_, _, asked, _) returned risks { asked == done and report.includes(risks) }
    }

    report.add(risks_of(elder, edit tx, skill, outlines[skill.craft_id]))
  }

  report
}

fn Report.add(edit self, part: Report) {
  claim @includes(part) and @includes(old self)

  @skills.extend(part.skills)
  @variations.extend(part.variations)
}

spec fn Report.includes(self, part: Report) -> Bool {
  (every risk in part.skills { @skills.has(risk) })
    and every risk in part.variations { @variations.has(risk) }
}

fn chosen_skills(elder: Staff<Bearer>, edit tx: Tx, filter: skills.Filter) -> List<Skill> {
  chosen = filter.narrow(edit tx, access.skills_for_elder(elder).read_only())
  tx.all<Skill>("select * from {chosen} order by craft_id, name, id")
}

fn outlines_by_craft(elder: Staff<Bearer>, edit tx: Tx, chosen: [Skill]) -> Map<Int, Outline> {
  var outlines = Map<Int, Outline>()
  for craft_id in Set.of(chosen.map(skill => skill.craft_id)) {
    outlines[craft_id] = access.elder_viewing_craft(elder, edit tx, craft_id).outline(edit tx)
  }

  outlines
}

fn risks_of(elder: Staff<Bearer>, edit tx: Tx, skill: Skill, outline: Outline) -> Report {
  claim if succeeds {
    any records.roster_of(_, viewer) returned roster {
      viewer.skill_id == skill.id
        and roster.is_restricted == skill.is_restricted
        and is_report_on(skill, outline, roster, result)
    }
  }

  viewer = access.elder_viewing(elder, skill.id, skill.is_restricted)
  roster = records.roster_of(edit tx, viewer)
  report_on(skill, outline, roster, records.names_of(edit tx, viewer, roster.available.keys()))
}

fn report_on(skill: Skill, outline: Outline, roster: Roster, names: Names) -> Report {
  claim is_report_on(skill, outline, roster, result)

  assessment = cover.assess(roster)
  var report = Report {}
  if assessment.skill is not :several {
    report.skills.push(SkillAtRisk {
      skill,
      only_teacher: only_teacher(assessment.skill, names),
      needed_by: outline.needed_by(skill.id),
    })
  }

  report.variations = assessment.variations
    .filter(variation => variation.cover is not :several)
    .map(variation => VariationAtRisk {
      skill,
      variation: names.variation(variation.id),
      only_teacher: only_teacher(variation.cover, names),
    })

  report
}

fn only_teacher(found: Cover, names: Names) -> NamedPerson? {
  :one_teacher(id) = found else return none
  names.person(id)
}

// ## What the report has to be

// The skill, and each of its variations, is left out only if two different people can teach it.
// What's listed names the one who can, or says truly that nobody can.
spec fn is_report_on(skill: Skill, outline: Outline, roster: Roster, report: Report) -> Bool {
  (report.skills.size > 0 or is_true(:several, roster, none))
    and (every risk in report.skills {
      risk.skill == skill
        and is_true(as_cover(risk.only_teacher), roster, none)
        and risk.needed_by == held_up_by(outline, skill.id)
    })
    and (every variation in roster.lineage.variations {
      is_true(:several, roster, variation.id)
        or any risk in report.variations { risk.variation.id == variation.id }
    })
    and every risk in report.variations {
      risk.skill == skill and is_true(as_cover(risk.only_teacher), roster, risk.variation.id)
    }
}

spec fn as_cover(teacher: NamedPerson?) -> Cover {
  if teacher is some(person) { :one_teacher(person.id) } else { :no_teacher }
}
