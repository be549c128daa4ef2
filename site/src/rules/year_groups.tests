import ./examples { six_classes }

test "a class keeps its seat as its year group climbs the grid" {
  expect cell(six_classes(), [:otesanek], 2, 2022).seats == [:wrong_age, :wrong_age]
  expect cell(six_classes(), [:otesanek], 3, 2023).seats == [:came, :untapped]
  expect cell(six_classes(), [:otesanek], 4, 2024).seats == [:seen, :untapped]
  expect cell(six_classes(), [:otesanek], 5, 2025).seats == [:seen, :came]
  expect cell(six_classes(), [:otesanek], 9, 2025).seats == []
}
