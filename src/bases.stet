// Which variations come from which. `bases` has the base of each variation that's based on another.
import uuid { Uuid }
import ./walk { Steps }

// Whether following this many bases leads from one variation to another.
spec fn comes_from(bases: Map<Uuid, Uuid>, id: Uuid, older: Uuid, steps: Int) -> Bool {
  if steps <= 0 { return steps == 0 and id == older }
  bases.get(id) is some(base) and comes_from(bases, base, older, steps - 1)
}

pub spec fn is_or_comes_from(bases: Map<Uuid, Uuid>, id: Uuid, older: Uuid) -> Bool {
  any steps: Steps { comes_from(bases, id, older, steps.count) }
}

// Whether a variation would come from itself if it were given this base.
pub fn would_loop(bases: Map<Uuid, Uuid>, id: Uuid, base: Uuid) -> Bool {
  claim result == is_or_comes_from(bases, base, id)

  var passed = Set<Uuid>(), at = base
  while at != id {
    invariant is_or_comes_from(bases, at, id) == is_or_comes_from(bases, base, id)
    invariant every earlier in passed {
      bases.get(earlier) is some(next) and (next == at or passed.has(next))
    }

    // No route saves a loop, but one that's put in by hand mustn't stop the elder mending it.
    if passed.has(at) {
      prove every steps: Steps { not comes_from(bases, at, id, steps.count) } by {
        loop_has_no_exit(bases, passed, at, id, steps.count)
      }

      return false
    }

    passed.add(at)
    at = bases.get(at) else return false
  }

  true
}

// ## Proofs

proof fn loop_has_no_exit(
  bases: Map<Uuid, Uuid>,
  ring: Set<Uuid>,
  id: Uuid,
  older: Uuid,
  steps: Int,
) {
  require every member in ring { bases.get(member) is some(base) and ring.has(base) }
  require ring.has(id), not ring.has(older)
  claim not comes_from(bases, id, older, steps)

  if steps > 0 and bases.get(id) is some(base) {
    loop_has_no_exit(bases, ring, base, older, steps - 1)
  }
}

spec fn has_loop(bases: Map<Uuid, Uuid>) -> Bool {
  any id, base in bases { is_or_comes_from(bases, base, id) }
}

spec fn is_rebased(before: Map<Uuid, Uuid>, after: Map<Uuid, Uuid>, id: Uuid, base: Uuid?) -> Bool {
  every other: Uuid {
    after.get(other) == if other == id { base } else { before.get(other) }
  }
}

// Removing a base, or giving one that `would_loop` lets through, never makes any variation come
// from itself.
pub proof fn adds_no_loop(before: Map<Uuid, Uuid>, after: Map<Uuid, Uuid>, id: Uuid, base: Uuid?) {
  require is_rebased(before, after, id, base)
  require if base is some(older) { not is_or_comes_from(before, older, id) }
  claim if has_loop(after) { has_loop(before) }

  prove every member, next in after {
    every steps: Steps {
      if comes_from(after, next, member, steps.count) { has_loop(before) }
    }
  } by {
    path_is_old_or_rebased(before, after, id, base, next, member, steps.count)
    if base is some(older) {
      prove every length: Steps {
        if comes_from(before, older, member, length.count)
            and is_or_comes_from(before, member, id) {
          is_or_comes_from(before, older, id)
        }
      } by {
        paths_join(before, older, member, id, length.count)
      }
    }
  }
}

// A path either was there before, or runs to the variation and on from its new base.
proof fn path_is_old_or_rebased(
  before: Map<Uuid, Uuid>,
  after: Map<Uuid, Uuid>,
  id: Uuid,
  base: Uuid?,
  from: Uuid,
  to: Uuid,
  steps: Int,
) {
  require is_rebased(before, after, id, base)
  claim if comes_from(after, from, to, steps) {
    is_or_comes_from(before, from, to)
      or (is_or_comes_from(before, from, id)
        and base is some(older)
        and is_or_comes_from(before, older, to))
  }

  if steps > 0 and after.get(from) is some(next) {
    path_is_old_or_rebased(before, after, id, base, next, to, steps - 1)
  }
}

proof fn paths_join(bases: Map<Uuid, Uuid>, from: Uuid, by_way_of: Uuid, to: Uuid, steps: Int) {
  claim if comes_from(bases, from, by_way_of, steps) and is_or_comes_from(bases, by_way_of, to) {
    is_or_comes_from(bases, from, to)
  }

  if steps > 0 and bases.get(from) is some(next) {
    paths_join(bases, next, by_way_of, to, steps - 1)
  }
}
