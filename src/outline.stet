// Which of a craft's skills need which.
import uuid { Uuid }
import ./skills { Skill }
import ./walk { Link }

// It leads from a skill to one that should be learned first.
pub type Need = Link<Uuid>

// Some of a craft's skills, in the order of `GET /skills`, and the needs among them.
pub type Outline { pub readonly skills: List<Skill>, pub readonly needs: List<Need> }
  claim every need in @needs { lists(@skills, need.from) and lists(@skills, need.to) }

pub spec fn lists(skills: [Skill], id: Uuid) -> Bool {
  any skill in skills { skill.id == id }
}

// A need that names any other skill is left out, as if it didn't exist.
pub fn Outline.new(take skills: List<Skill>, needs: [Need]) -> Outline {
  claim result.skills == old skills
  claim every need: Need {
    result.needs.has(need)
      == (needs.has(need) and lists(result.skills, need.from) and lists(result.skills, need.to))
  }

  ids = Set.of(skills.map(skill => skill.id))
  Outline { skills, needs: needs.filter(need => ids.has(need.from) and ids.has(need.to)) }
}

// Whether a skill would need itself if this need were added.
pub fn Outline.would_loop(self, need: Need) -> Bool {
  walk.distances([need.to], @needs).has(need.from)
}

// Returns the other skills that need this one, by any number of steps.
pub fn Outline.needed_by(self, id: Uuid) -> List<Uuid> {
  held_up = walk.distances([id], @needs.map(need => need.reversed()))
  @skills.map(skill => skill.id).filter(other => other != id and held_up.has(other))
}

// Each place goes to the first skill whose needs are all listed already.
pub fn Outline.in_order(self) -> List<Skill> {
  needs = walk.links_by_start(@needs)
  var ordered = List<Skill>(), listed = Set<Uuid>(), left = copy @skills
  while not left.is_empty() {
    at = left.find_where(skill => are_listed(needs, skill.id, listed))
      else panic("no route saves a loop of needs")
    listed.add(left[at].id)
    ordered.push(left.remove(at))
  }

  ordered
}

fn are_listed(needs: Map<Uuid, Set<Uuid>>, id: Uuid, listed: Set<Uuid>) -> Bool {
  (needs.get(id) else return true).all(needed => listed.has(needed))
}
