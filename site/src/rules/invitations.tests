import ./examples { six_classes }

test "each fresh class is invited once, to just the plays that are new to it" {
  found = list(six_classes(), [:otesanek, :golem], 2025)
  expect found.map(row => "{row.class}, {row.children}: {row.fresh_for} ({row.last_visit})") == [
    "3.A, 2: Greedy Otesánek (never)",
    "4.A, 4: Greedy Otesánek; The Golem (never)",
    "5.A, 8: The Golem (2023/24)",
    "5.A, 16: Greedy Otesánek; The Golem (never)",
  ]
}
