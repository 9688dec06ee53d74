// Which of a craft's skills need which.
import uuid { Uuid }
import ./skills { Skill }
import ./walk { Link, Steps, leads_to, reaches }

// It leads from a skill to one that should be learned first.
pub type Need = Link<Uuid>

// Some of a craft's skills, in the order of `GET /skills`, and the needs among them.
pub type Outline { pub readonly skills: List<Skill>, pub readonly needs: List<Need> }
  claim every need in @needs { lists(@skills, need.from) and lists(@skills, need.to) }

pub spec fn lists(skills: [Skill], id: Uuid) -> Bool {
  any skill in skills { skill.id == id }
}

// A need that names any other skill is left out, as if it didn't exist.
pub fn Outline.new(take skills: List<Skill>, needs: [Need]) -> Outline {
  claim result.skills == old skills
  claim every need: Need {
    result.needs.has(need)
      == (needs.has(need) and lists(result.skills, need.from) and lists(result.skills, need.to))
  }

  ids = Set.of(skills.map(skill => skill.id))
  Outline { skills, needs: needs.filter(need => ids.has(need.from) and ids.has(need.to)) }
}

// Whether a skill would need itself if this need were added.
pub fn Outline.would_loop(self, need: Need) -> Bool {
  claim result == reaches(@needs, need.to, need.from)

  walk.reached_from(need.to, @needs).has(need.from)
}

// Returns the other skills that need this one, by any number of steps.
pub fn Outline.needed_by(self, id: Uuid) -> List<Uuid> {
  held_up = walk.reached_from(id, @needs.map(need => need.reversed()))
  @skills.map(skill => skill.id).filter(other => other != id and held_up.has(other))
}

// Each place goes to the first skill whose needs are all listed already.
pub fn Outline.in_order(self) -> List<Skill> {
  needs = walk.links_by_start(@needs)
  var ordered = List<Skill>(), listed = Set<Uuid>(), left = copy @skills
  while not left.is_empty() {
    at = left.find_where(skill => are_listed(needs, skill.id, listed))
      else panic("no route saves a loop of needs")
    listed.add(left[at].id)
    ordered.push(left.remove(at))
  }

  ordered
}

fn are_listed(needs: Map<Uuid, Set<Uuid>>, id: Uuid, listed: Set<Uuid>) -> Bool {
  (needs.get(id) else return true).all(needed => listed.has(needed))
}

// ## Proofs

// Whether some skill needs itself, by any number of steps.
spec fn has_loop(needs: [Need]) -> Bool {
  any need in needs { reaches(needs, need.to, need.from) }
}

// Adding a need that `would_loop` lets through never makes any skill need itself. Nor does taking
// any away.
pub proof fn adds_no_loop(before: [Need], after: [Need], new: Need) {
  require every need in after { need == new or before.has(need) }
  require not reaches(before, new.to, new.from)
  claim if has_loop(after) { has_loop(before) }

  prove every need in after {
    every steps: Steps {
      if leads_to([need.to], after, need.from, steps.count) { has_loop(before) }
    }
  } by {
    path_is_old_or_by_new(before, after, new, need.to, need.from, steps.count)
    if need != new {
      walk.path_extends(before, new.to, need)
      walk.paths_join(before, new.to, need.to, new.from)
    }
  }
}

// A path either was there before, or runs to the new need and on from it.
proof fn path_is_old_or_by_new(
  before: [Need],
  after: [Need],
  new: Need,
  from: Uuid,
  to: Uuid,
  steps: Int,
) {
  require every need in after { need == new or before.has(need) }
  claim if leads_to([from], after, to, steps) {
    reaches(before, from, to) or (reaches(before, from, new.from) and reaches(before, new.to, to))
  }

  prove leads_to([from], before, from, Steps { count: 0 }.count)
  prove leads_to([new.to], before, new.to, Steps { count: 0 }.count)

  if steps > 0 {
    if after.first_where(need => need.to == to and leads_to([from], after, need.from, steps - 1))
        is some(last) {
      path_is_old_or_by_new(before, after, new, from, last.from, steps - 1)
      if last != new {
        walk.path_extends(before, from, last)
        walk.path_extends(before, new.to, last)
      }
    }
  }
}
