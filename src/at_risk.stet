// The elder's view of what could be lost: whatever has one available teacher, or none.
import json { Json }
import server/db { Tx }
import server/http { Staff }
import server/verbs { Verbs }
import ./access
import ./cover { Cover }
import ./records { NamedPerson, NamedVariation, Names }
import ./skills { Skill }

pub fn add_routes(edit router: http.Router<Text>) { router.query("GET /at-risk", show_at_risk) }

data SkillAtRisk { skill: Skill, only_teacher: NamedPerson? }
SkillAtRisk is Json { writes_null = true }

// A skill with two teachers can still have a variation that only one of them carries.
data VariationAtRisk { skill: Skill, variation: NamedVariation, only_teacher: NamedPerson? }
VariationAtRisk is Json { writes_null = true }

data Report is Json { skills: List<SkillAtRisk> = [], variations: List<VariationAtRisk> = [] }

fn show_at_risk(elder: Staff<Text>, edit tx: Tx, filter: skills.Filter) -> Report {
  chosen = filter.narrow(access.skills_for_elder(elder).read_only())
  var report = Report {}
  for skill in tx.all<Skill>("select * from {chosen} order by craft_id, name, id") {
    viewer = access.elder_viewing(elder, skill.id, skill.is_restricted)
    roster = records.roster_of(edit tx, viewer)
    names = records.names_of(edit tx, viewer, roster.available.keys())
    assessment = cover.assess(roster)
    if assessment.skill is not :several {
      report.skills.push(SkillAtRisk { skill, only_teacher: only_teacher(assessment.skill, names) })
    }

    for variation in assessment.variations {
      if variation.cover is :several { continue }
      report.variations.push(VariationAtRisk {
        skill,
        variation: names.variation(variation.id),
        only_teacher: only_teacher(variation.cover, names),
      })
    }
  }

  report
}

fn only_teacher(found: Cover, names: Names) -> NamedPerson? {
  :one_teacher(id) = found else return none
  names.person(id)
}
