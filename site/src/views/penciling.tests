import random
import test_tabs { BrowserTab, css, open_tab, role }
import ../entering {
  click_squares, druzstevni, enter, find_in_list, komenskeho, lesni, press_if_offered, put_off,
  radnice,
}
import ../reading { is_entered, on_squares, penciled, penciled_for }
import ../scenes { open_with_golem_booked }

with test_tabs

test "a revival with a booking is marked, and can't be rubbed out on Plan or on the stage" {
  tab = open_with_golem_booked()
  click_squares(tab, [:golem])
  expect tab.texts(role(:alert)) == ["The Golem can't be rubbed out of 2027/28: 1 class is booked."]
  expect tab.name_of(css(".slot.booked")) == "The Golem in 2027/28"
  enter(tab, "Booked", :golem, radnice)
  enter(tab, "Declined", :golem, druzstevni)
  for target in ["Podhradí", "Show The Golem", "Rub out for 2027/28"] { tab.click(target) }
  expect tab.texts(role(:alert))
    == ["The Golem can't be rubbed out of 2027/28: 2 classes are booked."]
  expect penciled_for(tab, 2027) == [:devil, :golem]
}

test "the stage's refusal goes with the last booking, and doesn't come back with the next" {
  tab = open_with_golem_booked()
  for target in ["Show The Golem", "Rub out for 2027/28"] { tab.click(target) }
  expect tab.count(role(:alert)) == 1
  for caption in ["No answer", "Booked"] {
    enter(tab, caption, :golem, komenskeho)
    expect tab.count(role(:alert)) == 0
  }
}

test "clearing leaves a revival with a booking, and a suggestion counts it among the four" {
  tab = open_with_golem_booked()
  saved = tab.stored(:local, "answers")
  for target in ["Plan", "Clear the plan"] { tab.click(target) }
  expect penciled(tab).size == 1 and penciled_for(tab, 2027) == [:golem]
  expect tab.is_disabled("Clear the plan")
  tab.click("Suggest a plan")
  expect penciled_for(tab, 2027) == [:fireflies, :devil, :golem, :faust]
  expect tab.texts(css(".totals strong"))[0] == "3,207"
  expect penciled_for(tab, 2028) == [:gingerbread, :goldenhair, :otesanek, :robots]
  for _ in 0..2 { tab.click("Undo") }
  expect penciled(tab).size == 2 and tab.stored(:local, "answers") == saved
}

test "if five revivals in a season have bookings, a suggestion keeps them all and adds none" {
  five: List<Play> = [:fireflies, :gingerbread, :devil, :otesanek, :golem]
  tab = open_tab("/?plays=fireflies.gingerbread.devil.otesanek.golem")
  click_squares(tab, five)
  for play in five[..2] { enter(tab, "Booked", play, lesni) }
  enter(tab, "Booked", :devil, komenskeho)
  for play in five[3..] { enter(tab, "Booked", play, druzstevni) }
  for target in ["Plan", "Suggest a plan"] { tab.click(target) }
  expect penciled_for(tab, 2027) == five
  expect penciled_for(tab, 2028) == [:fox, :goldenhair, :robots, :faust]
  expect tab.texts(css(".totals strong")) == ["2,628", "3,080", "2,537", "2,802", "2,862", "2,431"]
}

test "a suggestion doesn't bring back a play in the season that it was put off from" {
  tab = open_tab("/")
  click_squares(tab, [:devil])
  for class in [komenskeho, radnice] { enter(tab, "Booked", :devil, class) }
  for target in ["Box office", put_off, "Plan", "Suggest a plan"] { tab.click(target) }

  expect penciled_for(tab, 2027) == [:fireflies, :gingerbread, :otesanek, :faust]
  expect penciled_for(tab, 2028) == [:fox, :goldenhair, :devil, :robots]
  expect tab.texts(css(".totals strong"))[..2] == ["2,860", "3,322"]
  expect tab.texts(css("#plan-devil .booked :is(.percent, strong)")) == ["100%", "1,602"]
  expect on_squares(tab, :devil).size == 2 and penciled_for(tab, 2032).has(:devil)
}

test "Undo leaves a revival with a booking, and so does taking that booking back" {
  tab = open_tab("/?topic=plan")
  tab.click("Suggest a plan")
  enter(tab, "Booked", :devil, radnice)
  tab.reload()
  tab.click("Undo")
  expect is_entered(tab, "Booked", :devil, radnice) and penciled(tab).size == 1
  enter(tab, each("No answer", "Declined"), :devil, radnice)
  tab.reload()
  expect penciled_for(tab, 2027) == [:devil] and tab.count(css(".slot.booked")) == 0
  tab.click("Rub out for 2027/28")
  expect penciled(tab).size == 0
}

test "once its last booking is taken back, a suggested revival goes with its suggestion" {
  tab = open_tab("/?topic=plan")
  tab.click("Suggest a plan")
  for caption in ["Booked", "No answer"] { enter(tab, caption, :devil, komenskeho) }
  expect penciled_for(tab, 2027).has(:devil)
  tab.click("Undo")
  expect penciled(tab).size == 0 and tab.count("Undo") == 0
}

test "rubbing out keeps a revival's declines, for if it's penciled in again" {
  tab = open_tab("/")
  tab.click("Pencil in for 2027/28")
  enter(tab, "Declined", :devil, "3.A of ZŠ Komenského")
  tab.click("Rub out for 2027/28")
  expect tab.count(css(".answers")) == 0
  tab.click("Pencil in for 2027/28")
  expect tab.count(css(".answers")) > 0 and on_squares(tab, :devil) == ["1,522"]
}

test "a tab that missed another's booking still can't take its play off the stage" {
  tab = open_tab("/?topic=plan")
  tab.click("Suggest a plan")
  booking =
    `{"by_class":{"2024-radnice-A":{"answers":[{"play":"devil","season":2027,"reply":"booked"}]}}}`

  tab.store(:local, "answers", booking, is_heard: false)
  expect tab.count(css(".slot.booked")) == 0
  tab.click(each("Kate and the Devil in 2027/28", "Clear the plan", "Suggest a plan", "Undo"))
  expect tab.name_of(css(".slot.booked[aria-pressed=true]")) == "Kate and the Devil in 2027/28"
  expect (tab.stored(:local, "plan") else "").contains(`{"play":"devil","season":2027}`)
}

// In both seasons, this class is the right age for all three plays, and has seen none on record.
const contested: List<Play> = [:devil, :otesanek, :golem]

// Either tab may act, and each has a season of its own.
test "whatever two tabs do, a booking lasts with its play on stage, and none clashes" {
  set_time_limit(120s)
  var rng = random.new(each(1..=4))
  tabs = [2027, 2028].map(
    season => open_tab(
      "/?plays=devil.otesanek.golem&district=estate&class=2024-druzstevni-A&season={season}"
    )
  )
  var booked = Map<Play, Int>()
  var most_booked = 0
  for _ in 0..30 {
    at = rng.below(2)
    (tab, season, play) = (tabs[at], 2027 + at, contested[rng.below(3)])
    square = "{play.title} in {calendar.label(season)}"
    tab.click("Plan")
    if rng.below(2) == 0 {
      target = [square, "Clear the plan", "Suggest a plan", "Undo"][rng.below(4)]
      press_if_offered(tab, "Plan", target)
      if rng.below(4) == 0 { tab.reload() }
    } else {
      if tab.attribute(square, "aria-pressed") == "false" { tab.click(square) }
      caption = ["Booked", "Booked", "Booked", "Declined", "No answer"][rng.below(5)]
      class = "{4 + at}.A of ZŠ Družstevní"
      find_in_list(tab, class)
      if tab.count("{caption}: {play.title} for {class}") == 0 { continue }
      enter(tab, caption, play, class)
      if caption != "Booked" and booked.get(play) == season { _ = booked.swap_remove(play) }
      has_room = booked.count((_, other) => other == season) < 2
      if caption == "Booked" and not booked.has(play) and has_room { booked[play] = season }
    }

    most_booked = max(most_booked, booked.size)
    expect_bookings(tabs[1 - at], booked)
  }

  expect most_booked >= 2
}

fn expect_bookings(tab: BrowserTab, booked: Map<Play, Int>) {
  tab.click("Plan")
  expect tab.count(css(".slot.booked[aria-pressed=true]")) == booked.size
  tab.click("Audience")
  seen = tab.texts(css(".visit .title"))
  expect Set.of(seen).size == seen.size
  for season in [2027, 2028] {
    step = ".journey li:nth-child({season - 2023})"
    expect tab.count(css("{step} .visit")) <= 2
    expect tab.texts(css("{step} .booked .title")).sorted()
      == contested.filter(play => booked.get(play) == season).map(it => "{it.title}").sorted()
  }
}
