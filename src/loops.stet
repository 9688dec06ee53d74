// Keeps loops out of links between records. A link leads from a variation to its base, or from a
// skill to one that it needs.
import uuid { Uuid }
import ./walk { Link, Steps, leads_to, reaches }

// Whether some record leads back to itself, by any number of links.
pub spec fn has_loop(links: [Link<Uuid>]) -> Bool {
  any link in links { reaches(links, link.to, link.from) }
}

// Whether the new link would lead its record back to itself. A loop that's there already, as one
// put in by hand might be, doesn't hold up the search.
pub fn would_loop(links: [Link<Uuid>], new: Link<Uuid>) -> Bool {
  claim result == reaches(links, new.to, new.from)

  walk.reached_from(new.to, links).has(new.from)
}

// ## Proofs

// No loop comes of taking any links away, adding one that `would_loop` lets through, or doing both,
// as a change of base does.
pub proof fn adds_no_loop(before: [Link<Uuid>], after: [Link<Uuid>], added: Link<Uuid>?) {
  require every link in after { link == added or before.has(link) }
  require if added is some(new) { not reaches(before, new.to, new.from) }
  claim if has_loop(after) { has_loop(before) }

  prove every link in after {
    every steps: Steps {
      if leads_to([link.to], after, link.from, steps.count) { has_loop(before) }
    }
  } by {
    path_is_old_or_by_new(before, after, added, link.to, link.from, steps.count)
    if added is some(new) and link != new {
      walk.path_extends(before, new.to, link)
      walk.paths_join(before, new.to, link.to, new.from)
    }
  }
}

// A path either was there before, or runs to the new link and on from it.
proof fn path_is_old_or_by_new(
  before: [Link<Uuid>],
  after: [Link<Uuid>],
  added: Link<Uuid>?,
  from: Uuid,
  to: Uuid,
  steps: Int,
) {
  require every link in after { link == added or before.has(link) }
  claim if leads_to([from], after, to, steps) {
    reaches(before, from, to)
      or (added is some(new) and reaches(before, from, new.from) and reaches(before, new.to, to))
  }

  if steps > 0 {
    if after.first_where(link => link.to == to and leads_to([from], after, link.from, steps - 1))
        is some(last) {
      path_is_old_or_by_new(before, after, added, from, last.from, steps - 1)
      if last != added { walk.path_extends(before, from, last) }
    }
  }
}
