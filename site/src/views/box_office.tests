import test_tabs { css, open_tab }
import ../entering { click_squares, druzstevni, enter }
import ../model { Pupils }
import ../reading { named, nobody, on_squares, penciled_for, styled_number, tally_of }
import ../rules/town { District }
import ../scenes { Scene, open_with_three_answers }

with test_tabs

test "the box office follows the answers and the district, after a reload and in another tab" {
  tab = open_with_three_answers()
  if each(false, true) { tab.reload() }
  (booked, declined) = ("2 classes (48 children)", "1 class (27 children)")
  for either in [tab, open_tab("/?plays={each("", "faust")}")] {
    expect tally_of(either, :devil) == [booked, declined, "66 classes (1,497 children)"]
    expect either.texts(css(".total strong")) == [booked]
    expect named(either).sorted() == [
      "ZŠ Komenského, 3.A, 27, Kate and the Devil, declined",
      "ZŠ Komenského, 4.A, 25, Kate and the Devil, booked",
      "ZŠ U Radnice, 4.A, 23, Kate and the Devil, booked",
    ]
    either.click("Staré Město")
    expect tally_of(either, :devil) == [booked, declined, "12 classes (286 children)"]
    either.click("Podhradí")
    expect tally_of(either, :devil) == [nobody, nobody, "9 classes (215 children)"]
    expect either.has_text(css(".answered"), "No class has answered.")
    expect either.texts(css(".total strong")) == [nobody]
  }
}

test "a search finds answers by their school or their word, and changes no count" {
  tab = open_with_three_answers()
  for (search, row) in [
    ("radnice", "ZŠ U Radnice, 4.A, 23, Kate and the Devil, booked"),
    ("declined", "ZŠ Komenského, 3.A, 27, Kate and the Devil, declined"),
  ] {
    tab.type("Search the answers", search)
    expect named(tab) == [row]
    expect tally_of(tab, :devil)
      == ["2 classes (48 children)", "1 class (27 children)", "66 classes (1,497 children)"]
  }
}

test "each part of a bar is as long as its children" {
  tab = open_with_three_answers()
  for (part, children) in [("booked", 48), ("declined", 27), ("expected", 1497)] {
    width = styled_number(tab, ".bar [data-part={part}]") else panic("the part is drawn")
    expect (width * 15.72).round() == F64(children)
  }
}

test "a class that's booked for two plays is in the total once" {
  tab = open_tab("/?plays=devil.otesanek.golem")
  click_squares(tab, [:devil, :otesanek, :golem])
  for play in [Play.devil, Play.golem] { enter(tab, "Booked", play, druzstevni) }
  one = "1 class (25 children)"
  expect [Play.devil, Play.otesanek, Play.golem].map(play => tally_of(tab, play)[0])
    == [one, nobody, one]
  expect tab.texts(css(".total strong")) == [one]
}

test "a booking that's taken back lets the class be expected sooner, and its play stays" {
  tab = open_tab("/?season=2028")
  tab.click("Pencil in for 2028/29")
  enter(tab, "Booked", :devil, "4.A of ZŠ Komenského")
  for target in ["Previous season", "Pencil in for 2027/28"] { tab.click(target) }
  expect tally_of(tab, :devil) == [nobody, nobody, "67 classes (1,522 children)"]
  tab.click("Next season")
  tab.press_in("Take back: Kate and the Devil for 4.A of ZŠ Komenského", "enter")
  expect tab.count(css(".answered:focus, .answered :focus")) == 1
  tab.click("Previous season")
  expect tally_of(tab, :devil) == [nobody, nobody, "68 classes (1,549 children)"]
  expect penciled_for(tab, 2028) == [:devil]
}

test "a decline can still be taken back once its class is expected sooner, and is off the list" {
  tab = open_tab("/?season=2028")
  tab.click("Pencil in for 2028/29")
  enter(tab, "Declined", :devil, "4.A of ZŠ Komenského")
  click_squares(tab, [:devil])
  expect on_squares(tab, :devil)[0] == "1,549"
  expect tally_of(tab, :devil)[1] == "1 class (27 children)"
  tab.click("Take back: Kate and the Devil for 4.A of ZŠ Komenského")
  expect tally_of(tab, :devil)[1] == nobody
}

test "a double click takes back one answer, and not the one that moves up under the pointer" {
  tab = open_with_three_answers()
  tab.resize(1280, 1200)
  tab.double_click(css(".answered tbody tr:first-child button"))
  expect named(tab).size == 2
}

test "with nothing penciled in, or in a past season, the box office says why it's empty" {
  tab = open_tab("/")
  tab.click("Pencil in for 2027/28")
  enter(tab, "Declined", :devil, "3.A of ZŠ Komenského")
  tab.click("Rub out for 2027/28")
  expect tally_of(tab, :devil) == [] and tab.count(css(".answered")) == 0
  expect tab.is_visible("Nothing is penciled in for 2027/28, so there's nothing to answer.")
  tab.click("Pencil in for 2027/28")
  expect tally_of(tab, :devil) == [nobody, "1 class (27 children)", "67 classes (1,522 children)"]
  for target in ["Previous season", "Include The Water Goblin"] { tab.click(target) }
  expect tab.is_visible("Answers are for the seasons ahead, and 2026/27 is on record.")
  expect tab.count(css(".tallies, .answered")) == 0
  tab.click("Who to invite")
  tab.type("Search the classes", "")
  expect tab.count(css("tbody tr")) == 25 and tab.count(css(".answers")) == 0
}

test "the box office and all five tabs fit a phone" {
  tab = open_with_three_answers()
  tab.resize(390, 800)
  for part in ["html", "[role=tablist]", ".box-office", ".answered"] {
    expect not tab.overflows_horizontally(css(part))
  }

  boxes = tab.bounding_boxes(css("[role=tab], .tallies dd, .answered td button"))
  expect boxes.size == 11 and boxes.all(box => box.x >= 0.0 and box.x + box.width <= 390.0)
}

fn counted(all: [Pupils], is_counted: fn(Pupils) -> Bool) -> Text {
  "{all.count(is_counted).with_noun("class", "classes")} ({model.children(all, is_counted).with_commas()} children)"
}

test "with many answers, every figure is right, and every class that answered is named" {
  (season, district) = each<(Int, District?)>((2027, none), (2028, :estate), (2030, :woods))
  scene = Scene { plays: [:faust], district, season, has_answers: true }
  (tab, all) = (scene.open("box_office"), scene.classes())
  plays = Play.all.filter(play => all[0].on_offer.has(play))
  expect tab.texts(css(".tallies h3")) == plays.map(play => "{play.title}")
  expect tab.texts(css(".total strong")) == [counted(all, p => not p.booked.is_empty())]
  var answers = List<Text>()
  for play in plays {
    expect tally_of(tab, play) == [
      counted(all, p => p.booked.has(play)),
      counted(all, p => p.declined.has(play)),
      counted(all, p => p.comes([play]) and not p.booked.has(play)),
    ]

    for p in all {
      row = "{p.school}, {p.grade}.{p.letter}, {p.children}, {play.title}"
      if p.booked.has(play) { answers.push("{row}, booked") }
      if p.declined.has(play) { answers.push("{row}, declined") }
    }
  }

  var rows = named(tab)
  while tab.is_enabled("Next page") {
    tab.click("Next page")
    rows.append(named(tab))
  }

  expect rows.sorted() == answers.sorted()
}
