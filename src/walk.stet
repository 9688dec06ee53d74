// A breadth-first search along links, such as those in a line of teaching. It takes time in
// proportion to the links, however long a line is, and whether or not it has a loop.
import uuid { Uuid }

// One person's place in the line of one variation.
pub data Place { variation_id: Uuid, person_id: Int }

pub data Link<T> { from: T, to: T }

pub fn Link.reversed<T: Copy>(self) -> Link<T> { Link { from: @to, to: @from } }

// Whether a path of exactly this many links leads from one of the starts to the place.
pub spec fn leads_to<T: Key + Plain>(starts: [T], links: [Link<T>], place: T, steps: Int) -> Bool {
  if steps <= 0 { return steps == 0 and starts.has(place) }
  any link in links {
    link.to == place and leads_to(starts, links, link.from, steps - 1)
  }
}

// Unlike an Int, this has no limit, so one more step always fits.
pub spec data Steps { count: Int }

// Whether any number of links, even none, lead from one place to another.
pub spec fn reaches<T: Key + Plain>(links: [Link<T>], from: T, to: T) -> Bool {
  any steps: Steps { leads_to([from], links, to, steps.count) }
}

pub fn reached_from<T: Key + Plain>(start: T, links: [Link<T>]) -> Set<T> {
  claim every place: T { result.has(place) == reaches(links, start, place) }

  found = distances([start], links)
  prove every place: T {
    every steps: Steps {
      if leads_to([start], links, place, steps.count) { found.has(place) }
    }
  } by {
    no_path_is_missed([start], links, found, place, steps.count)
  }

  Set.of(found.keys())
}

// Returns the fewest links from a start to each place that can be reached.
pub fn distances<T: Key + Plain>(starts: [T], links: [Link<T>]) -> Map<T, Int> {
  claim every place, steps in result { leads_to(starts, links, place, steps) }
  claim every place: T {
    every steps: Int {
      if leads_to(starts, links, place, steps) {
        result.get(place) is some(least) and least <= steps
      }
    }
  }

  claim every start in starts { result.get(start) == 0 }
  claim every link in links {
    if result.get(link.from) is some(before) {
      result.get(link.to) is some(after) and after <= before + 1
    }
  }

  onward = links_by_start(links)
  var found = Map<T, Int>(), frontier = Set.of(starts), steps = 0
  mark(edit found, frontier, 0)
  while not frontier.is_empty() {
    invariant steps >= 0
    invariant every start in starts { found.get(start) == 0 }
    invariant every place in frontier { found.get(place) == steps }
    invariant every place, least in found {
      least <= steps and leads_to(starts, links, place, least)
    }

    invariant every link in links {
      if found.get(link.from) is some(before) and not frontier.has(link.from) {
        found.get(link.to) is some(after) and after <= before + 1
      }
    }

    frontier = unseen_beyond(frontier, onward, found)
    steps += 1
    mark(edit found, frontier, steps)
  }

  prove every place: T {
    every length: Int {
      if leads_to(starts, links, place, length) {
        found.get(place) is some(least) and least <= length
      }
    }
  } by {
    no_path_is_missed(starts, links, found, place, length)
  }

  found
}

pub fn links_by_start<T: Key + Plain>(links: [Link<T>]) -> Map<T, Set<T>> {
  claim every link in links { result.get(link.from) is some(ends) and ends.has(link.to) }
  claim every from, ends in result {
    every to in ends { links.has(Link { from, to }) }
  }

  var onward = Map<T, Set<T>>()
  for link in links { onward.get_or_insert(link.from, Set()).add(link.to) }
  onward
}

fn unseen_beyond<T: Key + Plain>(
  frontier: Set<T>,
  onward: Map<T, Set<T>>,
  found: Map<T, Int>,
) -> Set<T> {
  claim every to in result {
    not found.has(to) and any from in frontier { onward.get(from) is some(ends) and ends.has(to) }
  }

  claim every from in frontier {
    if onward.get(from) is some(ends) {
      every to in ends { found.has(to) or result.has(to) }
    }
  }

  var unseen = Set<T>()
  for from in frontier {
    ends = onward.get(from) else continue
    for to in ends {
      if not found.has(to) { unseen.add(to) }
    }
  }

  unseen
}

fn mark<T: Key + Plain>(edit found: Map<T, Int>, places: Set<T>, steps: Int) {
  claim every place: T {
    found.get(place) == if places.has(place) { some(steps) } else { (old found).get(place) }
  }

  for place in places { found[place] = steps }
}

proof fn no_path_is_missed<T: Key + Plain>(
  starts: [T],
  links: [Link<T>],
  found: Map<T, Int>,
  place: T,
  steps: Int,
) {
  require every start in starts { found.get(start) == 0 }
  require every link in links {
    if found.get(link.from) is some(before) {
      found.get(link.to) is some(after) and after <= before + 1
    }
  }

  claim if leads_to(starts, links, place, steps) {
    found.get(place) is some(least) and least <= steps
  }

  if steps > 0 {
    if links.first_where(link => link.to == place and leads_to(starts, links, link.from, steps - 1))
        is some(last) {
      no_path_is_missed(starts, links, found, last.from, steps - 1)
    }
  }
}

pub proof fn path_reverses<T: Key + Plain>(
  links: [Link<T>],
  back: [Link<T>],
  from: T,
  to: T,
  steps: Int,
) {
  require every link in links { back.has(link.reversed()) }
  claim if leads_to([from], links, to, steps) { leads_to([to], back, from, steps) }

  if steps > 0 {
    if links.first_where(link => link.to == to and leads_to([from], links, link.from, steps - 1))
        is some(last) {
      path_reverses(links, back, from, last.from, steps - 1)
      path_extends_back(back, last.reversed(), from, steps - 1)
    }
  }
}

proof fn path_extends_back<T: Key + Plain>(links: [Link<T>], first: Link<T>, to: T, steps: Int) {
  require links.has(first)
  claim if leads_to([first.to], links, to, steps) { leads_to([first.from], links, to, steps + 1) }

  if steps > 0 {
    if links.first_where(
      link => link.to == to and leads_to([first.to], links, link.from, steps - 1)
    ) is some(last) {
      path_extends_back(links, first, last.from, steps - 1)
    }
  }
}

pub proof fn paths_join<T: Key + Plain>(links: [Link<T>], from: T, by_way_of: T, to: T) {
  claim if reaches(links, from, by_way_of) and reaches(links, by_way_of, to) {
    reaches(links, from, to)
  }

  prove every steps: Steps {
    if reaches(links, from, by_way_of) and leads_to([by_way_of], links, to, steps.count) {
      reaches(links, from, to)
    }
  } by {
    path_goes_on(links, from, by_way_of, to, steps.count)
  }
}

proof fn path_goes_on<T: Key + Plain>(links: [Link<T>], from: T, by_way_of: T, to: T, steps: Int) {
  claim if reaches(links, from, by_way_of) and leads_to([by_way_of], links, to, steps) {
    reaches(links, from, to)
  }

  if steps > 0 {
    if links.first_where(
      link => link.to == to and leads_to([by_way_of], links, link.from, steps - 1)
    ) is some(last) {
      path_goes_on(links, from, by_way_of, last.from, steps - 1)
      path_extends(links, from, last)
    }
  }
}

pub proof fn path_extends<T: Key + Plain>(links: [Link<T>], from: T, last: Link<T>) {
  require links.has(last)
  claim if reaches(links, from, last.from) { reaches(links, from, last.to) }

  prove every steps: Steps {
    if leads_to([from], links, last.from, steps.count) {
      leads_to([from], links, last.to, Steps { count: steps.count + 1 }.count)
    }
  }
}
