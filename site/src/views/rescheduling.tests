import test_tabs { BrowserTab, css, open_tab }
import ../entering { click_squares, enter, on_squares, open_with_three_answers, penciled_for }
import ../reading { figures, named, nobody }

with test_tabs

const one_class = "1 class (25 children)"
const komenskeho = "4.A of ZŠ Komenského"
const put_off = "Put off to 2028/29: Kate and the Devil"
const bring_back = "Bring forward to 2027/28: Kate and the Devil"

fn report(tab: BrowserTab) -> List<Text> { tab.texts(css("#move-report p")) }

fn plays_in(tab: BrowserTab, season: Str) -> List<Text> {
  tab.click("Box office")
  tab.type("Season", season)
  tab.texts(css(".tallies h3"))
}

test "a play that's put off takes its bookings along, after a reload and in another tab" {
  tab = open_with_three_answers()
  other = open_tab("/")
  address = tab.address()
  tab.click(put_off)
  expect tab.address() == address and tab.count("Undo") == 0
  expect tab.is_visible("Nothing is penciled in for 2027/28, so there's nothing to answer.")
  expect report(tab) == ["Kate and the Devil went to 2028/29, with 2 classes (48 children) booked."]
  if each(false, true) { tab.reload() }
  for either in [tab, other] {
    expect plays_in(either, "2027/28") == [] and plays_in(either, "2028/29").size == 1
    expect figures(either, :devil)
      == ["2 classes (48 children)", nobody, "77 classes (1,754 children)"]
    expect named(either).sorted() == [
      "ZŠ Komenského, 5.A, 25, Kate and the Devil, booked",
      "ZŠ U Radnice, 5.A, 23, Kate and the Devil, booked",
    ]
    expect on_squares(either, :devil) == ["1,802"]
    expect either.name_of(css(".slot.booked")) == "Kate and the Devil in 2028/29"
  }
}

test "a play that's moved back finds its decline where it was" {
  tab = open_with_three_answers()
  for target in [put_off, "Next season", bring_back, "Previous season"] { tab.click(target) }
  expect figures(tab, :devil)
    == ["2 classes (48 children)", "1 class (27 children)", "66 classes (1,497 children)"]
  expect on_squares(tab, :devil) == ["1,545"] and penciled_for(tab, 2028) == []
}

test "a move covers the whole town, and leaves a class's other booking where it is" {
  tab = open_tab("/?plays=devil.golem")
  click_squares(tab, [:devil, :golem])
  for play in [Play.devil, Play.golem] { enter(tab, "Booked", play, komenskeho) }
  for target in ["Box office", "Podhradí", put_off] { tab.click(target) }
  expect report(tab)
    == ["Kate and the Devil went to 2028/29, with {one_class} booked in the whole town."]
  tab.click("Whole town")
  expect plays_in(tab, "2027/28") == ["The Golem"]
  expect figures(tab, :golem) == [one_class, nobody, "48 classes (1,087 children)"]
  expect plays_in(tab, "2028/29") == ["Kate and the Devil"]
  expect figures(tab, :devil) == [one_class, nobody, "78 classes (1,777 children)"]
}

test "there's a button for each neighboring season, unless it's on record or past the last" {
  (season, captions) = each<(Int, List<Text>)>(
    (2027, ["Put off to 2028/29"]),
    (2028, ["Bring forward to 2027/28", "Put off to 2029/30"]),
    (2032, ["Bring forward to 2031/32"]),
  )

  tab = open_tab("/?topic=box_office&season={season}")
  tab.click("Pencil in for {calendar.label(season)}")
  expect tab.texts(css(".moves button")) == captions
}

test "a booking that moves replaces its class's decline in the new season" {
  tab = open_tab("/?season=2028")
  tab.click("Pencil in for 2028/29")
  enter(tab, "Declined", :devil, "5.A of ZŠ Komenského")
  for target in ["Rub out for 2028/29", "Previous season", "Pencil in for 2027/28"] {
    tab.click(target)
  }

  enter(tab, "Booked", :devil, komenskeho)
  for target in ["Box office", put_off, "Next season"] { tab.click(target) }
  expect figures(tab, :devil) == [one_class, nobody, "78 classes (1,777 children)"]
}

test "a double click makes one move, which Undo keeps" {
  tab = open_tab("/?topic=plan")
  tab.resize(each(1280, 390), 900)
  for target in ["Suggest a plan", "Box office"] { tab.click(target) }
  address = tab.address()
  tab.double_click("Put off to 2028/29: The Fireflies")
  expect tab.address() == address
  expect report(tab) == ["The Fireflies went to 2028/29, with {nobody} booked."]
  expect plays_in(tab, "2027/28") == ["Kate and the Devil", "Greedy Otesánek", "Doctor Faust"]
  expect penciled_for(tab, 2028).size == 5
  expect tab.texts(css(".totals strong"))[..2] == ["2,674", "2,863"]
  tab.click("Undo")
  expect tab.name_of(css(".slot[aria-pressed=true]")) == "The Fireflies in 2028/29"
  expect tab.count("Undo") == 0
}

test "Undo neither brings a play back to the season that it left, nor takes it from its new one" {
  tab = open_tab("/?season=2028")
  click_squares(tab, [:devil, :golem], season: "2028/29")
  for target in ["Suggest a plan", "Box office"] { tab.click(target) }

  // The suggestion changed both squares, and as another tab sets them, they stay part of its step.
  other = open_tab("/")
  for season in ["2027/28", "2028/29"] { click_squares(other, [:devil], season: season) }
  tab.click(bring_back)
  tab.reload()
  tab.click("Undo")
  expect penciled_for(tab, 2027) == [:devil] and penciled_for(tab, 2028) == [:golem]
}

test "the report goes for good when the season is left, or the play is penciled in again" {
  tab = open_with_three_answers()
  tab.click(put_off)
  expect report(tab).size == 1
  for target in each(
    ["Next season", "Previous season"],
    ["Pencil in for 2027/28", "Rub out for 2027/28"],
  ) {
    tab.click(target)
    expect report(tab) == []
  }
}
