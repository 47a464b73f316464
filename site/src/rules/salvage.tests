import ./helpers { up }

test "the limits and levels that can be read are kept, and the others are the blank day's" {
  first =
    own_day(json.parse(`{"opening":{"narrow":"lake"},"budget":{"water":7,"waiting":-1}}`).root())
  expect first.opening == Opening { narrow: :lake, wide: :lake }
  expect first.budget == Cost { water: 7, waiting: 180 }

  second =
    own_day(json.parse(`{"opening":{"wide":"sea"},"budget":{"water":100000,"waiting":8}}`).root())
  expect second.opening == Opening { narrow: :sea, wide: :sea }
  expect second.budget == Cost { water: 600, waiting: 8 }
}

test "ships that are out of order, repeated or too many give the first twenty" (ids: List<i8>) {
  saved = json.parse(json.fill(`{"ships": ?}`, ids.map(id => up(id))))
  firsts = Map.of(ids, id => (id, true)).keys()
  expect own_day(saved.root()).ships == firsts[..min(20, firsts.size)].sorted().map(id => up(id))
}
