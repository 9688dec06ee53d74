// Which of a craft's skills need which.
import uuid { Uuid }
import ./loops { has_loop }
import ./skills { Skill }
import ./walk { Link, Steps, leads_to, reaches }

// It leads from a skill to one that should be learned first.
pub type Need = Link<Uuid>

// Some of a craft's skills, in the order of `GET /skills`, and the needs among them.
pub type Outline { pub readonly skills: List<Skill>, pub readonly needs: List<Need> }
  claim every need in @needs { lists(@skills, need.from) and lists(@skills, need.to) }

pub spec fn lists(skills: [Skill], id: Uuid) -> Bool {
  any skill in skills { skill.id == id }
}

// A need that names any other skill is left out, as if it didn't exist.
pub fn Outline.new(take skills: List<Skill>, needs: [Need]) -> Outline {
  claim result.skills == old skills
  claim every need: Need {
    result.needs.has(need)
      == (needs.has(need) and lists(result.skills, need.from) and lists(result.skills, need.to))
  }

  ids = Set.of(skills.map(skill => skill.id))
  Outline { skills, needs: needs.filter(need => ids.has(need.from) and ids.has(need.to)) }
}

// The other skills that need this one, by any number of steps.
pub spec fn held_up_by(outline: Outline, id: Uuid) -> [Uuid] {
  outline.skills
    .map(skill => skill.id)
    .filter(other => other != id and reaches(outline.needs, other, id))
}

pub fn Outline.needed_by(self, id: Uuid) -> List<Uuid> {
  claim result == held_up_by(self, id)

  back = @needs.map(need => need.reversed())
  prove every other: Uuid {
    every steps: Steps {
      leads_to([id], back, other, steps.count) == leads_to([other], @needs, id, steps.count)
    }
  } by {
    walk.path_reverses(back, @needs, id, other, steps.count)
    walk.path_reverses(@needs, back, other, id, steps.count)
  }

  held_up = walk.reached_from(id, back)
  @skills.map(skill => skill.id).filter(other => other != id and held_up.has(other))
}

// Whether a skill isn't listed yet, and all that it needs is.
spec fn may_follow(needs: [Need], before: [Skill], id: Uuid) -> Bool {
  not lists(before, id) and every need in needs {
    if need.from == id { lists(before, need.to) }
  }
}

spec fn is_next(outline: Outline, before: [Skill], next: Skill) -> Bool {
  outline.skills.first_where(skill => may_follow(outline.needs, before, skill.id)) == next
}

// Each skill is listed, and each place goes to the first whose needs are all listed already.
pub spec fn is_in_order(outline: Outline, ordered: [Skill]) -> Bool {
  (every skill in outline.skills { lists(ordered, skill.id) })
    and every at, skill in ordered { is_next(outline, ordered[..at], skill) }
}

// Returns none if some skill needs itself.
pub fn Outline.in_order(self) -> List<Skill>? {
  claim if result is some(ordered) { is_in_order(self, ordered) } else { has_loop(@needs) }

  needs = walk.links_by_start(@needs)
  var ordered = List<Skill>(), listed = Set<Uuid>()
  while @skills.first_where(
    skill => not listed.has(skill.id) and are_listed(needs, skill.id, listed)
  ) is some(next) {
    invariant every id: Uuid { listed.has(id) == lists(ordered, id) }
    invariant every at, skill in ordered { is_next(self, ordered[..at], skill) }

    listed.add(next.id)
    ordered.push(next)
  }

  if @skills.any(skill => not listed.has(skill.id)) {
    proof stuck_outline_has_loop(self, ordered)
    return none
  }

  ordered
}

fn are_listed(needs: Map<Uuid, Set<Uuid>>, id: Uuid, listed: Set<Uuid>) -> Bool {
  (needs.get(id) else return true).all(needed => listed.has(needed))
}

// ## Proofs

proof fn stuck_outline_has_loop(outline: Outline, ordered: [Skill]) {
  require any skill in outline.skills { not lists(ordered, skill.id) }
  require every skill in outline.skills { not may_follow(outline.needs, ordered, skill.id) }
  claim has_loop(outline.needs)

  stuck = outline.skills.map(skill => skill.id).filter(id => not lists(ordered, id))
  prove every id: Uuid {
    stuck.has(id) == (lists(outline.skills, id) and not lists(ordered, id))
  }

  stuck_on_loop(outline.needs, stuck)
}

// If each of some skills needs one of them, then there's a loop.
proof fn stuck_on_loop(needs: [Need], stuck: [Uuid]) {
  require stuck.size > 0
  require every id in stuck {
    any need in needs { need.from == id and stuck.has(need.to) }
  }

  claim has_loop(needs)
  decreases stuck.size

  // Either the first is on a loop, or those that its need leads to are fewer, and stuck too.
  if needs.first_where(need => need.from == stuck[0] and stuck.has(need.to)) is some(first)
      and not reaches(needs, first.to, first.from) {
    beyond = stuck.filter(id => reaches(needs, first.to, id))
    prove leads_to([first.to], needs, first.to, Steps { count: 0 }.count)
    prove beyond.has(first.to)
    prove every need in needs {
      if reaches(needs, first.to, need.from) { reaches(needs, first.to, need.to) }
    } by {
      walk.path_extends(needs, first.to, need)
    }

    stuck_on_loop(needs, beyond)
  }
}
