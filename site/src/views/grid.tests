import test_tabs { BrowserTab, css, open_tab }
import ../model { Pupils }
import ../rules/plays { Play }
import ../scenes { open_with_plan, scenes }

with test_tabs

fn drawn(tab: BrowserTab, season: Int, grade: Int, standing: Standing) -> Text {
  path = css("#cell-{season}-{grade} [data-standing={standing.name}]")
  if tab.count(path) == 0 { "" } else { tab.attribute(path, "d") else "" }
}

fn expected_standing(pupils: Pupils, plays: [Play]) -> Standing {
  if pupils.comes(plays) { return :came }
  if pupils.is_fresh(plays) { return :untapped }
  if pupils.is_of_age(plays) { :seen } else { :wrong_age }
}

test "every class has one dot, in its own seat and its own color" {
  tab = open_tab("/?plays=devil.golem")
  for season in [2013, 2018, 2023, 2027, 2032] {
    for grade in 1..=9 {
      group = model.at_school(season).filter(p => p.grade == grade)
      seats = group.map(p => expected_standing(p, [:devil, :golem]))
      for standing in Standing.all {
        expect drawn(tab, season, grade, standing) == Seating(seats.size).dots(seats, standing)
      }
    }
  }
}

test "a district reshapes the grid, and a cell says what it holds" {
  tab = open_tab("/")
  tab.click("Sídliště")
  group = model.at_school(2023, district: :estate).filter(p => p.grade == 4)
  fresh = group.filter(p => p.is_fresh([:devil]))
  expect tab.name_of(css("#cell-2023-4"))
    == "Grade 4 in 2023/24: {fresh.size} of 6 classes fresh ({fresh.sum(p => p.children)} children)"
  youngest = model.at_school(2023, district: :estate).filter(p => p.grade == 2)
  expect tab.name_of(css("#cell-2023-2"))
    == "Grade 2 in 2023/24: 6 of 6 classes fresh ({youngest.sum(p => p.children)} children), {youngest.count(p => p.comes([:devil]))} came"
  expect tab.name_of(css("#cell-2023-7")) == "Grade 7 in 2023/24: not the right age"
}

test "a cell or a heading chooses its season, and the play's runs are marked" {
  tab = open_tab("/")
  tab.click(css("#cell-2016-3"))
  expect tab.value("Season") == "2016"
  tab.click("Season 2030/31")
  expect tab.value("Season") == "2030"
  expect tab.texts(css(".headings .staged")) == ["14/15", "15/16", "18/19", "22/23", "23/24"]
}

test "with a plan, the dots ahead show who is expected, and who has then seen the plays" {
  scene = each(scenes)
  tab = scene.open("audience")
  for season in 2027..=2031 {
    all = scene.classes_in(season, scene.district)
    for grade in 1..=9 {
      seats = all.filter(p => p.grade == grade).map(p => expected_standing(p, scene.plays))
      for standing in Standing.all {
        expect drawn(tab, season, grade, standing) == Seating(seats.size).dots(seats, standing)
      }
    }
  }
}

test "the chosen plays' grades are marked, and so are their runs that are penciled in" {
  tab = open_with_plan("/?plays=fox.golem")
  expect tab.texts(css(".grid .suited")) == [8, 7, 6, 5, 4, 2, 1].map(grade => "Grade {grade}")
  expect tab.texts(css(".headings .staged")).reversed()[..3] == ["30/31", "27/28", "26/27"]
}

fn focused_cell(tab: BrowserTab) -> Text? { tab.attribute(css(".cell:focus"), "id") }

test "Alt and the left arrow, which is the browser's Back, doesn't move through the grid" {
  tab = open_tab("/")
  tab.press_in(css("#cell-2027-6"), "alt+left")
  expect tab.value("Season") == "2027" and focused_cell(tab) == "cell-2027-6"
}

test "after Back, an arrow key still moves from the cell that has the focus" {
  tab = open_tab("/")
  tab.press_in(css("#cell-2027-6"), "left")
  tab.back()
  expect focused_cell(tab) == "cell-2026-6"
  tab.press("up")
  expect focused_cell(tab) == "cell-2026-7"
}

table Arrow | across: Int | upward: Int {
  left      | -1          | 0
  right     | 1           | 0
  up        | 0           | 1
  down      | 0           | -1
}

test "a plain arrow moves one cell from the focus, wherever that is, and a shortcut doesn't" {
  tab = open_tab("/?district=woods")
  held = each("", "alt+", "ctrl+", "meta+")
  arrow = each(Arrow.all)
  for (season, grade) in [(2027, 6), (2013, 1), (2032, 9), (2020, 4)] {
    tab.press_in(css("#cell-{season}-{grade}"), "{held}{arrow.name}")
    steps = if held == "" { 1 } else { 0 }
    to_season = (season + steps * arrow.across).clamp(2013, 2032)
    to_grade = (grade + steps * arrow.upward).clamp(1, 9)
    expect focused_cell(tab) == "cell-{to_season}-{to_grade}"
  }
}
