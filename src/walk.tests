import uuid

fn at(person_id: Int) -> Place { Place { variation_id: uuid.nil, person_id } }

fn link(from: Int, to: Int) -> Link<Place> { Link { from: at(from), to: at(to) } }

test "the shortest way counts, and a loop that no start leads to isn't reached" {
  links = [link(2, 3), link(1, 2), link(3, 1), link(1, 3), link(4, 5), link(5, 4), link(5, 1)]
  expect distances([at(1)], links) == Map.of_pairs([(at(1), 0), (at(2), 1), (at(3), 1)])
  expect distances([], links).is_empty()
}

test "a long line is followed to its end, in whatever order it was recorded" {
  links = List.filled_by(20_000, i => link(i, i + 1)).reversed()
  expect distances([at(0)], links).get(at(20_000)) == 20_000
}
