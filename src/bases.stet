// Which variations come from which. `bases` has the base of each variation that's based on another.
import uuid { Uuid }

// Whether following this many bases leads from one variation to another.
spec fn comes_from(bases: Map<Uuid, Uuid>, id: Uuid, older: Uuid, steps: Int) -> Bool {
  if steps <= 0 { return steps == 0 and id == older }
  bases.get(id) is some(base) and comes_from(bases, base, older, steps - 1)
}

// Unlike an Int, this has no limit, so one more step always fits.
spec data Steps { count: Int }

pub spec fn is_or_comes_from(bases: Map<Uuid, Uuid>, id: Uuid, older: Uuid) -> Bool {
  any steps: Steps { comes_from(bases, id, older, steps.count) }
}

// Whether a variation would come from itself if it were given this base.
pub fn would_loop(bases: Map<Uuid, Uuid>, id: Uuid, base: Uuid) -> Bool {
  claim result == is_or_comes_from(bases, base, id)

  var passed = Set<Uuid>(), at = base
  while at != id {
    invariant is_or_comes_from(bases, at, id) == is_or_comes_from(bases, base, id)
    invariant not passed.has(id)
    invariant every earlier in passed {
      bases.get(earlier) is some(next) and (next == at or passed.has(next))
    }

    // No route saves a loop, but one that's put in by hand mustn't stop the elder mending it.
    if passed.has(at) {
      prove every steps: Steps { not comes_from(bases, at, id, steps.count) } by {
        loop_has_no_exit(bases, passed, at, id, steps.count)
      }

      return false
    }

    passed.add(at)
    at = bases.get(at) else return false
  }

  true
}

// ## Proofs

proof fn loop_has_no_exit(
  bases: Map<Uuid, Uuid>,
  ring: Set<Uuid>,
  id: Uuid,
  older: Uuid,
  steps: Int,
) {
  require every member in ring { bases.get(member) is some(base) and ring.has(base) }
  require ring.has(id), not ring.has(older)
  claim not comes_from(bases, id, older, steps)

  if steps > 0 and bases.get(id) is some(base) {
    loop_has_no_exit(bases, ring, base, older, steps - 1)
  }
}
