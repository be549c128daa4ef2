import random
import test_tabs { BrowserTab, css, open_tab }
import ../entering { click_squares, druzstevni, enter, komenskeho, press_if_offered, put_off }
import ../reading { named, nobody, on_squares, penciled_for, tally_of }
import ../scenes { open_with_answers, open_with_three_answers }

with test_tabs

const one_class = "1 class (25 children)"
const bring_back = "Bring forward to 2027/28: Kate and the Devil"

fn report(tab: BrowserTab) -> List<Text> { tab.texts(css("#move-report p")) }

fn plays_in(tab: BrowserTab, season: Str) -> List<Text> {
  tab.click("Box office")
  tab.type("Season", season)
  tab.texts(css(".tallies h3"))
}

test "a play that's put off takes its bookings along, after a reload and in another tab" {
  tab = open_with_three_answers()
  other = open_tab("/")
  address = tab.address()
  tab.click(put_off)
  expect tab.address() == address and tab.count("Undo") == 0
  expect tab.is_visible("Nothing is penciled in for 2027/28, so there's nothing to answer.")
  expect report(tab) == ["Kate and the Devil went to 2028/29, with 2 classes (48 children) booked."]
  if each(false, true) { tab.reload() }
  for either in [tab, other] {
    expect plays_in(either, "2027/28") == [] and plays_in(either, "2028/29").size == 1
    expect tally_of(either, :devil)
      == ["2 classes (48 children)", nobody, "77 classes (1,754 children)"]
    expect named(either).sorted() == [
      "ZŠ Komenského, 5.A, 25, Kate and the Devil, booked",
      "ZŠ U Radnice, 5.A, 23, Kate and the Devil, booked",
    ]
    expect on_squares(either, :devil) == ["1,802"]
    expect either.name_of(css(".slot.booked")) == "Kate and the Devil in 2028/29"
  }
}

test "a play that's moved back finds its decline where it was" {
  tab = open_with_three_answers()
  for target in [put_off, "Next season", bring_back, "Previous season"] { tab.click(target) }
  expect tally_of(tab, :devil)
    == ["2 classes (48 children)", "1 class (27 children)", "66 classes (1,497 children)"]
  expect on_squares(tab, :devil) == ["1,545"] and penciled_for(tab, 2028) == []
}

test "a move covers the whole town, and leaves a class's other booking where it is" {
  tab = open_tab("/?plays=devil.golem")
  click_squares(tab, [:devil, :golem])
  for play in [Play.devil, Play.golem] { enter(tab, "Booked", play, komenskeho) }
  for target in ["Box office", "Podhradí", put_off] { tab.click(target) }
  expect report(tab)
    == ["Kate and the Devil went to 2028/29, with {one_class} booked in the whole town."]
  tab.click("Whole town")
  expect plays_in(tab, "2027/28") == ["The Golem"]
  expect tally_of(tab, :golem) == [one_class, nobody, "48 classes (1,087 children)"]
  expect plays_in(tab, "2028/29") == ["Kate and the Devil"]
  expect tally_of(tab, :devil) == [one_class, nobody, "78 classes (1,777 children)"]
}

test "there's a button for each neighboring season, unless it's on record or past the last" {
  (season, captions) = each<(Int, List<Text>)>(
    (2027, ["Put off to 2028/29"]),
    (2028, ["Bring forward to 2027/28", "Put off to 2029/30"]),
    (2032, ["Bring forward to 2031/32"]),
  )

  tab = open_tab("/?topic=box_office&season={season}")
  tab.click("Pencil in for {calendar.label(season)}")
  expect tab.texts(css(".moves button")) == captions
}

test "a booking that moves replaces its class's decline in the new season" {
  tab = open_tab("/?season=2028")
  tab.click("Pencil in for 2028/29")
  enter(tab, "Declined", :devil, "5.A of ZŠ Komenského")
  for target in ["Rub out for 2028/29", "Previous season", "Pencil in for 2027/28"] {
    tab.click(target)
  }

  enter(tab, "Booked", :devil, komenskeho)
  for target in ["Box office", put_off, "Next season"] { tab.click(target) }
  expect tally_of(tab, :devil) == [one_class, nobody, "78 classes (1,777 children)"]
}

test "a double click makes one move, which Undo keeps" {
  tab = open_tab("/?topic=plan")
  tab.resize(each(1280, 390), 900)
  for target in ["Suggest a plan", "Box office"] { tab.click(target) }
  address = tab.address()
  tab.double_click("Put off to 2028/29: The Fireflies")
  expect tab.address() == address
  expect report(tab) == ["The Fireflies went to 2028/29, with {nobody} booked."]
  expect plays_in(tab, "2027/28") == ["Kate and the Devil", "Greedy Otesánek", "Doctor Faust"]
  expect penciled_for(tab, 2028).size == 5
  expect tab.texts(css(".totals strong"))[..2] == ["2,674", "2,863"]
  tab.click("Undo")
  expect tab.name_of(css(".slot[aria-pressed=true]")) == "The Fireflies in 2028/29"
  expect tab.count("Undo") == 0
}

test "Undo neither brings a play back to the season that it left, nor takes it from its new one" {
  tab = open_tab("/?season=2028")
  click_squares(tab, [:devil, :golem], season: "2028/29")
  for target in ["Suggest a plan", "Box office"] { tab.click(target) }

  // The suggestion changed both squares, and as another tab sets them, they stay part of its step.
  other = open_tab("/")
  for season in ["2027/28", "2028/29"] { click_squares(other, [:devil], season: season) }
  tab.click(bring_back)
  tab.reload()
  tab.click("Undo")
  expect penciled_for(tab, 2027) == [:devil] and penciled_for(tab, 2028) == [:golem]
}

test "the report goes for good when the season is left, or the play is penciled in again" {
  tab = open_with_three_answers()
  tab.click(put_off)
  expect report(tab).size == 1
  for target in each(
    ["Next season", "Previous season"],
    ["Pencil in for 2027/28", "Rub out for 2027/28"],
  ) {
    tab.click(target)
    expect report(tab) == []
  }
}

test "the report goes when Box office is left, and a heading on Plan leads to the moved play" {
  tab = open_tab("/")
  for target in ["Pencil in for 2027/28", "Box office", put_off] { tab.click(target) }
  expect report(tab) == ["Kate and the Devil went to 2028/29, with {nobody} booked."]
  for target in ["Plan", "Box office"] { tab.click(target) }
  expect report(tab) == []
  for target in ["Plan", css(".headings button", text: "28/29")] { tab.click(target) }
  expect tally_of(tab, :devil) == [nobody, nobody, "79 classes (1,802 children)"]
}

fn refusal(tab: BrowserTab) -> List<Text> { tab.texts(css("#tally-devil [role=alert] :is(p, li)")) }

fn saved(tab: BrowserTab) -> List<Text?> {
  [tab.stored(:local, "plan"), tab.stored(:local, "answers"), tab.stored(:session, "undo")]
}

test "a play can't be moved to a season that it's already penciled in for" {
  tab = open_tab("/")
  for season in ["2027/28", "2028/29", "2032/33"] { click_squares(tab, [:devil], season: season) }
  enter(tab, "Booked", :devil, komenskeho)
  before = saved(tab)
  for target in ["Box office", put_off] { tab.click(target) }
  expect refusal(tab)
    == ["Kate and the Devil can't be moved: it's already penciled in for 2028/29."]
  expect report(tab) == [] and saved(tab) == before
  expect tally_of(tab, :devil)[0] == one_class and on_squares(tab, :devil).size == 3
}

// One booking could go to 2028/29, and two can't. Undo has steps that a move would change.
fn open_with_two_in_the_way() -> BrowserTab {
  tab = open_tab("/?plays=devil.otesanek.golem&season=2028&topic=plan")
  for target in ["Suggest a plan", "Clear the plan"] { tab.click(target) }
  click_squares(tab, [:devil])
  click_squares(tab, [:otesanek, :golem], season: "2028/29")
  for play in [Play.otesanek, Play.golem] { enter(tab, "Booked", play, "5.A of ZŠ Družstevní") }
  tab.click("Previous season")
  for class in [komenskeho, "6.A of ZŠ Lesní", druzstevni] { enter(tab, "Booked", :devil, class) }

  tab.click("Box office")
  tab
}

test "a refusal names the classes in the way, in any district, until their bookings are taken back" {
  tab = open_with_two_in_the_way()
  before = saved(tab)
  for target in ["Podhradí", put_off] { tab.click(target) }
  busy = "4.A of ZŠ Družstevní already has two bookings in 2028/29, Greedy Otesánek and The Golem."
  expect refusal(tab) == [
    "Kate and the Devil can't be moved to 2028/29: 2 bookings can't go with it.",
    "6.A of ZŠ Lesní would be too old for it (grades 2–6).",
    busy,
  ]
  expect saved(tab) == before and tab.is_focused(put_off)
  for target in ["Whole town", "Take back: Kate and the Devil for 6.A of ZŠ Lesní"] {
    tab.click(target)
  }

  expect refusal(tab)
    == ["Kate and the Devil can't be moved to 2028/29: 1 booking can't go with it.", busy]
  tab.click("Take back: Kate and the Devil for 4.A of ZŠ Družstevní")
  expect refusal(tab) == []
  tab.click(put_off)
  expect report(tab) == ["Kate and the Devil went to 2028/29, with {one_class} booked."]
}

test "a play can't be brought forward if a booked class would be too young" {
  tab = open_tab("/?season=2028")
  tab.click("Pencil in for 2028/29")
  enter(tab, "Booked", :devil, "2.A of ZŠ Lesní")
  for target in ["Box office", bring_back] { tab.click(target) }
  expect refusal(tab)[1..] == ["2.A of ZŠ Lesní would be too young for it (grades 2–6)."]
}

test "a tab that missed another's booking takes it along, though the saved plan lacks its play" {
  tab = open_tab("/?topic=box_office")
  tab.click("Pencil in for 2027/28")
  booking =
    `{"by_class":{"2024-radnice-A":{"answers":[{"play":"devil","season":2027,"reply":"booked"}]}}}`
  tab.store(:local, "answers", booking, is_heard: false)
  tab.store(:local, "plan", `{"revivals":[]}`, is_heard: false)
  tab.click(put_off)
  expect report(tab) == ["Kate and the Devil went to 2028/29, with 1 class (23 children) booked."]
  expect penciled_for(tab, 2027) == [] and penciled_for(tab, 2028) == [:devil]
}

test "a tab that missed another's rubbing out doesn't put the play back on stage" {
  tab = open_tab("/?topic=box_office")
  tab.click("Pencil in for 2027/28")
  tab.store(:local, "plan", `{"revivals":[]}`, is_heard: false)
  tab.click(put_off)
  expect report(tab)
    == ["Kate and the Devil can't be moved: it's no longer penciled in for 2027/28."]
  expect on_squares(tab, :devil) == []
}

fn expect_in_sight_and_covering_nothing(tab: BrowserTab, message: Str) {
  (said, toolbar) = (tab.bounding_box(css(message)), tab.bounding_box(css(".toolbar")))
  expect said.y >= toolbar.y + toolbar.height and (said.y + said.height).floor() <= 600.0
  expect not tab.overflows_horizontally(css("html"))
  boxes =
    tab.bounding_boxes(css(".box-office :is(h2, h3, dl, .bar, button, .empty, .total, {message})"))
  for at, box in boxes {
    expect box.x >= 0.0 and box.x + box.width <= 390.0
    expect not boxes[..at].any(other => other.overlaps(box))
  }
}

test "on a phone, a move by keyboard is reported in sight, and the focus stays in the box office" {
  set_time_limit(120s)
  tab = open_with_three_answers()

  // With these above it, the play's button is far from the report.
  if each(false, true) { click_squares(tab, Play.all[..5]) }
  tab.click("Box office")
  tab.resize(390, 600)
  key = each("enter", "space")
  tab.press_in(put_off, key)
  expect tab.is_focused(css(".box-office #move-report"))
  expect_in_sight_and_covering_nothing(tab, ".report")
  tab.press(key)
  expect penciled_for(tab, 2028) == [:devil] and on_squares(tab, :devil) == ["1,802"]
}

test "on a phone, both buttons and a refusal fit and cover nothing" {
  tab = open_with_answers("/?topic=box_office&season=2028")
  tab.resize(390, 600)
  tab.press_in(each(bring_back, "Put off to 2029/30: Kate and the Devil"), "enter")
  expect_in_sight_and_covering_nothing(tab, "[role=alert] p")
}

test "when the page scrolls to the report, the rest of a double click presses nothing" {
  set_time_limit(120s)
  tab = open_tab("/?topic=plan")
  tab.resize(390, each(400, 600))
  for target in ["Suggest a plan", "Box office"] { tab.click(target) }
  address = tab.address()
  tab.double_click("Put off to 2028/29: Doctor Faust")
  expect tab.address() == address and tab.count("Undo") == 1
  expect plays_in(tab, "2027/28") == ["The Fireflies", "Kate and the Devil", "Greedy Otesánek"]
}

// The class is in grade 4 in 2027/28, and has seen none of the three plays.
test "whatever two tabs move, clear, suggest or undo, each booking stays with its play" {
  set_time_limit(120s)
  tabs = [0, 1].map(_ => open_tab("/?plays=devil.otesanek.golem&district=estate"))
  plays = [Play.devil, Play.otesanek, Play.golem]
  var seasons = [2027, 2027, 2028]
  for at, play in plays {
    click_squares(tabs[0], [play], season: calendar.label(seasons[at]))
    tabs[0].type("Season", calendar.label(seasons[at]))
    enter(tabs[0], "Booked", play, "{seasons[at] - 2023}.A of ZŠ Družstevní")
  }

  var rng = random.new(each(1, 2)), made = 0
  for _ in 0..12 {
    (acting, at) = (rng.below(2), rng.below(3))
    (tab, other, play, from) = (tabs[acting], tabs[1 - acting], plays[at], seasons[at])
    to = if from == 2027 or (from < 2032 and rng.below(2) == 0) { from + 1 } else { from - 1 }
    expect plays_in(tab, calendar.label(from)).has(play.title)
    verb = if to < from { "Bring forward" } else { "Put off" }
    tab.click("{verb} to {calendar.label(to)}: {play.title}")
    if play.youngest <= to - 2023 <= play.oldest and seasons.count(it => it == to) < 2 {
      seasons[at] = to
      made += 1
    }

    press_if_offered(other, "Plan", ["Clear the plan", "Suggest a plan", "Undo"][rng.below(3)])
    for i, booked in plays {
      expect other.name_of(css("#plan-{booked.name} .booked[aria-pressed=true]"))
        == "{booked.title} in {calendar.label(seasons[i])}"
    }
  }

  expect 0 < made < 12
}
