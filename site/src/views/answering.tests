import test_tabs { css, open_tab, role }
import ../entering { click_squares, druzstevni, enter, komenskeho, radnice }
import ../reading { is_entered, on_squares }
import ../scenes { open_with_devil }

with test_tabs

test "answers change the figures, outlast a reload, are in every tab, and aren't in the link" {
  (tab, other) = (open_with_devil(), open_tab("/"))
  address = tab.address()
  enter(tab, "Booked", :devil, radnice)
  enter(other, "Booked", :devil, komenskeho)
  enter(tab, "Declined", :devil, "3.A of ZŠ Komenského")
  expect tab.address() == address and tab.is_visible("101 fresh classes in 2027/28")
  tab.reload()
  for either in [tab, other] {
    expect is_entered(either, "Booked", :devil, komenskeho)
    expect on_squares(either, :devil) == ["1,545"]
  }
}

test "a class that's booked for later isn't expected sooner, and can't be booked sooner" {
  tab = open_tab("/?season=2028")
  tab.click("Pencil in for 2028/29")
  enter(tab, "Booked", :devil, komenskeho)
  for target in ["Previous season", "Pencil in for 2027/28"] { tab.click(target) }
  expect tab.texts(css(".figures dd")).last() == "67" and on_squares(tab, :devil)[0] == "1,522"
  saved = tab.stored(:local, "answers")
  enter(tab, "Booked", :devil, "3.A of ZŠ Komenského")
  expect tab.texts(role(:alert))
    == ["3.A can't be booked for Kate and the Devil: it's already booked for that play in 2028/29."]
  expect tab.stored(:local, "answers") == saved
  expect is_entered(tab, "No answer", :devil, "3.A of ZŠ Komenského")
  tab.click("Next season")
  expect tab.count(role(:alert)) == 0
}

test "a third booking in a season is refused, naming the other two, until one is taken back" {
  tab = open_tab("/?plays=devil.otesanek.golem")
  click_squares(tab, [:devil, :otesanek, :golem])
  enter(tab, "Declined", :otesanek, druzstevni)
  for play in [Play.devil, Play.golem, Play.otesanek] { enter(tab, "Booked", play, druzstevni) }
  expect tab.texts(role(:alert)) == [
    "4.A can't be booked for Greedy Otesánek: it already has two bookings in 2027/28, Kate and the Devil and The Golem.",
  ]
  expect is_entered(tab, "Declined", :otesanek, druzstevni)
  enter(tab, "No answer", :golem, druzstevni)
  enter(tab, "Booked", :otesanek, druzstevni)
  expect tab.count(role(:alert)) == 0 and is_entered(tab, "Booked", :otesanek, druzstevni)
}

test "if another season's booking and two in this one are both in the way, it names the season" {
  tab = open_tab("/?plays=devil.otesanek.golem&season=2028")
  click_squares(tab, [:devil], season: "2028/29")
  enter(tab, "Booked", :devil, "5.A of ZŠ Družstevní")
  tab.click("Previous season")
  click_squares(tab, [:devil, :otesanek, :golem])
  for play in [Play.otesanek, Play.golem] {
    enter(tab, "Booked", play, druzstevni)
    expect is_entered(tab, "Booked", play, druzstevni)
  }

  enter(tab, "Booked", :devil, druzstevni)
  expect tab.texts(role(:alert))
    == ["4.A can't be booked for Kate and the Devil: it's already booked for that play in 2028/29."]
}

test "a tab that missed another's booking keeps it, and can't book that play again" {
  tab = open_with_devil()
  later = `{"by_class":{"2024-komenskeho-A":{"answers":[{"play":"devil","season":2028,"reply":"booked"}]}}}`
  tab.store(:local, "answers", later, is_heard: false)
  enter(tab, "Booked", :devil, komenskeho)
  expect tab.has_text(role(:alert), "already booked for that play in 2028/29")
  expect tab.stored(:local, "answers") == later
}

test "answering by keyboard keeps the list's page, search and order, and the focus" {
  tab = open_with_devil()
  tab.type("Search the classes", ".A")
  for target in ["Children", "Next page"] { tab.click(target) }
  rows = tab.texts(css("tbody tr > :not(:last-child)"))
  tab.focus(css("tbody tr:nth-child(2) .link"))
  for caption in ["Booked", "Declined", "No answer"] {
    for key in ["tab", "space"] { tab.press(key) }
    expect tab.texts(css("tbody tr:nth-child(2) [aria-pressed=true]:focus")) == [caption]
    expect tab.texts(css("tbody tr > :not(:last-child)")) == rows
  }

  expect tab.value("Search the classes") == ".A" and tab.is_enabled("Previous page")
}

test "the answers and a refusal fit the list, on a phone and on a desktop" {
  set_time_limit(120s)
  tab = open_tab("/?plays=devil.otesanek.sharpsight.golem")
  tab.resize(each(390, 768, 770, 1120, 1280), 800)
  click_squares(tab, [:devil, :otesanek, :sharpsight, :golem])
  for play in [Play.devil, Play.golem, Play.otesanek] { enter(tab, "Booked", play, druzstevni) }
  tab.type("Search the classes", "4.")
  sheet = tab.bounding_box(css(".class-list"))
  expect tab.count(role(:alert)) == 1 and not tab.overflows_horizontally(css("html"))
  for box in tab.bounding_boxes(css(".answers button, .answers p")) {
    expect box.x >= sheet.x and box.x + box.width <= sheet.x + sheet.width
  }
}
