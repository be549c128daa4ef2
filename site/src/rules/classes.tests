test "a class moves up one grade a season, and then leaves" {
  class = Class(:lesni, 'A', 2020, 20)
  expect class.grade_in(2019) is none
  expect class.grade_in(2020) == 1 and class.grade_in(2021) == 2 and class.grade_in(2028) == 9
  expect class.grade_in(2029) is none
}

test "a class is named by its grade and letter, even in a year that isn't a season" {
  expect Class(:lesni, 'B', 2005, 20).name_in(2005) == "1.B"
  expect Class(:lesni, 'A', 2024, 20).name_in(2027) == "4.A"
  expect Class(:lesni, 'C', 2032, 20).name_in(2040) == "9.C"
}

test "a class is fresh for just the seasons in which it's the right age" {
  class = Class(:lesni, 'A', 2020, 20)
  expect calendar.seasons.filter(season => class.is_fresh(:otesanek, season)) == [2022, 2023, 2024]
}

test "a visit follows the class up the grades, and leaves other plays fresh" {
  var class = Class(:lesni, 'A', 2020, 20)
  expect class.add_unbooked_visit(:otesanek, 2023)
  expect calendar.seasons.filter(season => class.is_fresh(:otesanek, season)) == [2022, 2023]
  expect class.is_fresh(:sharpsight, 2024)
}

test "a teacher refuses a second visit, and a play for another age" {
  var class = Class(:lesni, 'A', 2020, 20)
  expect class.add_unbooked_visit(:otesanek, 2023)
  expect not class.add_unbooked_visit(:otesanek, 2024)
    and not class.add_unbooked_visit(:otesanek, 2022)
  expect not class.add_unbooked_visit(:faust, 2023) and not class.add_unbooked_visit(:fox, 2023)
  expect class.visits == [Visit { play: :otesanek, season: 2023 }]
}
