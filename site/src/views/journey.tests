import test_tabs { BrowserTab, css, open_tab }
import ../entering { click_squares, druzstevni, enter, find_in_list }
import ../model
import ../scenes { open_with_plan }

with test_tabs

fn threaded(tab: BrowserTab, season: Int, grade: Int) -> Bool {
  tab.count(css("#cell-{season}-{grade} .ring")) == 1
}

test "each step shows the plays that the class saw in that grade, and how it stood" {
  tab = open_tab("/?plays=golem&class=2016-zamecka-B")
  for grade in 1..=9 {
    year = model.at_school(2015 + grade)
    pupils = year.filter(p => p.grade == grade and p.school == "ZŠ Zámecká" and p.letter == 'B')[0]
    step = ".journey li:nth-child({grade})"
    expect tab.texts(css("{step} .when")) == ["{grade}.B {2015 + grade}/{16 + grade}"]
    expect tab.texts(css("{step} .visit")) == pupils.sees_now.map(play => "{play.title}")
    expect tab.has_text(css("{step} small"), "came") == pupils.comes([:golem])
    expect tab.has_text(css("{step} small"), "seen it")
      == (pupils.is_of_age([:golem]) and pupils.has_seen.has(:golem))
  }

  expect tab.count(css(".visit")) > 5 and tab.is_visible("seen it already")
}

test "clicking a cell threads its year group's diagonal" {
  tab = open_tab("/")
  tab.click(css("#cell-2016-3"))
  expect tab.count(css(".ring")) == 9
  for grade in 1..=9 { expect threaded(tab, 2013 + grade, grade) }
}

test "clicking a dot follows that very class" {
  tab = open_tab("/?district=old_town")
  tab.resize(1440, 900)
  box = tab.bounding_box(css("#cell-2016-3"))
  tab.point_at(css("#cell-2016-3"), box.width * 0.3, box.height * 0.75)
  tab.pointer_down()
  tab.pointer_up()
  expect tab.value("Class to follow") == "2014-radnice-A"

  // It's the third of four classes, so it sits at the bottom left in every grade.
  for cell in ["#cell-2016-3", "#cell-2021-8"] {
    expect tab.attribute(css("{cell} .ring"), "cx") == "19"
    expect tab.attribute(css("{cell} .ring"), "cy") == "24.5"

    // The thread goes on to the same seat, one cell to the right and one up.
    expect tab.attribute(css("{cell} .thread"), "x2") == "69"
    expect tab.attribute(css("{cell} .thread"), "y2") == "-12.5"
  }
}

test "the arrow keys move through the grid, and stop at its edges" {
  tab = open_tab("/?season=2031&class=2024-lesni-A")
  tab.press_in(css("#cell-2031-8"), "right")
  for key in ["right", "up", "up"] { tab.press(key) }
  expect tab.is_focused(css("#cell-2032-9")) and tab.value("Season") == "2032"
  expect tab.value("Class to follow") == "2024-lesni-A"
  expect tab.count(css(".cell[tabindex='0']")) == 1
}

test "changing district keeps to the same year group" {
  tab = open_tab("/?class=2006-lesni-A")
  tab.type("Class to follow", "ZŠ Trnkova, class A")
  expect tab.value("Class to follow") == "2006-trnkova-A"
  tab.click("Rybníky")
  expect tab.value("Class to follow") == "2006-hrazi-A"
  expect tab.count(css(".journey small", text: "no theater yet")) == 7
}

test "a class's story goes on into the plan, where its visits are only expected" {
  tab = open_with_plan("/?plays=devil&class=2024-radnice-A")
  years = [2027, 2028].flat_map(season => model.as_planned(season))
  its_own =
    years.filter(p => p.school == "ZŠ U Radnice" and p.letter == 'A' and p.season - p.grade == 2023)

  expect its_own[1].comes([:devil])
  expect tab.texts(css(".visit.expected .title"))
    == its_own.flat_map(p => p.sees_now.map(play => "{play.title}"))
  expect tab.texts(css(".journey small"))[3..7]
    == ["fresh", "expected", "seen it already", "wrong age"]
}

test "each of a school's classes in one grade is followed by its own row of the list" {
  tab = open_tab("/?topic=invite&plays=fox&district=estate")
  letter = each('A', 'B', 'C')
  tab.click("Follow 1.{letter} of ZŠ Kosmonautů")
  tab.reload()
  expect tab.value("Class to follow") == "2027-kosmonautu-{letter}"
  expect tab.texts(css(".journey .when")).first() == "1.{letter} 2027/28"
  expect tab.texts(css(".legend .followed")) == ["ZŠ Kosmonautů, class {letter}"]
}

test "a story that runs past the last season still names the class on every step" {
  tab = open_tab("/?topic=invite")
  tab.click("Show Budulínek and the Fox")
  find_in_list(tab, "1.A of ZŠ Lesní")
  tab.click("Follow 1.A of ZŠ Lesní")
  standings = tab.texts(css(".journey small"))
  expect standings[..2] == ["fresh", "fresh"] and standings[2..6] == List.filled(4, "wrong age")
  expect standings[6..] == List.filled(3, "too far ahead")
  expect tab.texts(css(".journey .when"))[6..] == ["7.A 2033/34", "8.A 2034/35", "9.A 2035/36"]
}

test "the story gives the class's size, and offers each of its year in the district once" {
  tab = open_tab("/?district=estate&class=2027-kosmonautu-C")
  year = model.at_school(2027, district: :estate).filter(p => p.grade == 1)
  expect tab.texts(css(".journey option")) == year.map(p => "{p.school}, class {p.letter}")
  expect tab.has_text(css(".journey hgroup"), "These {year[2].children} children from Sídliště")
}

// The class's visits of 2027/28, and how it stood with the chosen plays.
fn fourth_grade(tab: BrowserTab) -> List<Text> {
  tab.click("Audience")
  tab.texts(css(".journey li:nth-child(4) .visit, .journey li:nth-child(4) small"))
}

test "a class that declines goes to another play, and a booking uses up its trip" {
  tab = open_tab("/?plays=devil.otesanek.golem&class=2024-druzstevni-A")
  click_squares(tab, [:devil, :otesanek, :golem])
  expect fourth_grade(tab) == ["Greedy Otesánek (expected)", "expected"]
  enter(tab, "Declined", :otesanek, druzstevni)
  expect fourth_grade(tab) == ["The Golem (expected)", "expected"]
  enter(tab, "No answer", :otesanek, druzstevni)
  enter(tab, "Booked", :devil, druzstevni)
  expect fourth_grade(tab) == ["Kate and the Devil (booked)", "booked"]
  enter(tab, "Booked", :golem, druzstevni)
  tab.click("Show Greedy Otesánek")
  expect fourth_grade(tab) == ["Kate and the Devil (booked)", "The Golem (booked)", "fresh"]
}
