import ./examples { six_classes }

test "one play's audience is the classes of its age, split by whether they've seen it" {
  found = count(six_classes(), [:otesanek], 2025)
  expect found.fresh == Count { classes: 3, children: 2 + 4 + 16 }
  expect found.came == Count { classes: 1, children: 16 }
  expect found.seen == Count { classes: 1, children: 8 }
  expect found.percent_fresh() == 73
}

test "a class that's fresh for two plays, or came to both, is counted once" {
  found = count(six_classes(), [:otesanek, :golem], 2025)
  expect found.fresh == Count { classes: 4, children: 2 + 4 + 8 + 16 }
  expect found.came == Count { classes: 1, children: 16 }
  expect found.seen == Count { classes: 1, children: 32 }
  expect pool(six_classes(), [:otesanek, :golem], 2025).map(c => Int(c.children)) == [2, 4, 8, 16]
}

test "two plays compete only for classes that have seen neither" {
  expect shared(six_classes(), :otesanek, :golem, 2025) == 2
  expect shared(six_classes(), :otesanek, :faust, 2025) == 0
}

test "with no plays or no classes there's no audience" {
  expect count(six_classes(), [], 2025) == Audience {}
  expect count([], [:golem], 2025).percent_fresh() == 0
}

test "neither the order of the plays nor a repeat changes the count" (
  plays: List<Play>,
  season: Season,
) {
  all = six_classes()
  expect count(all, plays + plays.reversed(), season) == count(all, plays, season)
}
