import test_tabs { BrowserTab, css, open_tab, wait }
import ../entering { undo_everything }
import ../model
import ../reading { penciled }
import ../rules/program { Plan }
import ../scenes { scenes }

with test_tabs

test "penciled plays use up their audience, and a class at both is totaled once" {
  tab = open_tab("/?topic=plan&district=castle")
  tab.click("Kate and the Devil in 2028/29")
  tab.click("Greedy Otesánek in 2028/29")

  var plan = Plan {}
  for play in [Play.devil, Play.otesanek] { plan.set(play, 2028, true) }
  roll = model.roll(plan).filter(p => p.district == :castle)
  years = calendar.seasons_ahead.map(season => roll.filter(p => p.season == season))
  expect tab.texts(css("#plan-devil .percent"))
    == years.map(all => "{model.percent_fresh(all, [:devil])}%")
  expect tab.texts(css("#plan-devil strong"))
    == ["{model.children(years[1], p => p.comes([:devil]))}"]
  expect tab.texts(css(".totals strong"))
    == years.map(all => "{model.children(all, p => p.sees_now.size > 0)}")
  expect tab.count(css("#plan-devil .slot.ready"))
    == years.count(all => model.percent_fresh(all, [:devil]) >= 80)
  expect years[1].any(p => p.sees_now.size == 2)
}

test "the record marks a play's past runs" {
  tab = open_tab("/?topic=plan")
  all = model.at_school(2016)
  came = model.children(all, p => p.comes([:robots])).with_commas()
  expect tab.count(css("#plan-robots .past.staged")) == 3
  expect tab.attribute(css("#plan-robots .past.staged:nth-child(4)"), "data-tip")
    == "2016/17: 100% fresh, and {came} children came"
}

test "a play penciled in from the stage has to rest afterward, until it's rubbed out" {
  tab = open_tab("/")
  tab.click("Pencil in for 2027/28")
  expect tab.is_visible("Kate and the Devil is penciled in")
  expect tab.count(css("#cell-2027-2 [data-standing=came]")) == 1
  tab.click("Next season")
  expect tab.has_text(css(".verdict h2"), "should rest until")
  tab.click("Previous season")
  tab.click("Rub out for 2027/28")
  expect tab.is_visible("Kate and the Devil is ready to return")
  tab.click("Previous season")
  expect tab.count(css(".pencil")) == 0
}

test "the plan outlasts a reload, and two tabs both add to it" {
  (tab, other) = (open_tab("/?topic=plan"), open_tab("/?topic=plan"))
  tab.click("The Golem in 2030/31")
  other.click("R.U.R. in 2030/31")
  tab.reload()
  expect penciled(tab).size == 2 and penciled(other).size == 2
  tab.click("The Golem in 2030/31")
  expect penciled(other).size == 1
}

test "a suggested plan replaces the one that was there, and Undo brings that back" {
  tab = open_tab("/?topic=plan")
  expect tab.is_disabled("Clear the plan")
  tab.click("The Golem in 2027/28")
  tab.click("Suggest a plan")
  expect penciled(tab).size > 12
    and tab.attribute("The Golem in 2027/28", "aria-pressed") == "false"

  // The second press changes nothing, so it mustn't offer a second Undo.
  tab.click("Suggest a plan")
  tab.click("Undo")
  expect penciled(tab) == ["The Golem in 2027/28"]
}

test "undoing a clear keeps what has been penciled in since" {
  tab = open_tab("/?topic=plan")
  tab.click("The Golem in 2027/28")
  tab.click("Clear the plan")
  expect penciled(tab).size == 0
  tab.click("R.U.R. in 2029/30")
  tab.click("Undo")
  expect penciled(tab).size == 2
}

test "the director's own plan can still be had back after a long look at the suggested one" {
  tab = open_tab("/?topic=plan")
  tab.click("The Golem in 2027/28")
  tab.click("Suggest a plan")
  wait(10m)
  undo_everything(tab)
  expect penciled(tab) == ["The Golem in 2027/28"]
}

test "undoing both a clear and a suggestion brings back a revival that was also suggested" {
  tab = open_tab("/?topic=plan")
  tab.click("Kate and the Devil in 2027/28")
  tab.click("Clear the plan")
  tab.click("Suggest a plan")
  undo_everything(tab)
  expect penciled(tab) == ["Kate and the Devil in 2027/28"]
}

test "Undo offers one step at a time, until the offer is dismissed" {
  tab = open_tab("/?topic=plan")
  for target in ["The Golem in 2027/28", "Clear the plan", "Suggest a plan"] { tab.click(target) }
  expect tab.is_visible("Penciled in a suggested plan for the whole town.")
    and not tab.is_visible("Cleared the plan.")
  tab.click("Undo")
  expect penciled(tab).size == 0 and tab.is_visible("Cleared the plan.")
  tab.click("Dismiss")
  tab.click("Suggest a plan")
  tab.click("Undo")
  expect penciled(tab).size == 0 and tab.count("Undo") == 0
}

test "Undo keeps what another tab has penciled in since" {
  (tab, other) = (open_tab("/?topic=plan"), open_tab("/?topic=plan"))
  tab.click("Suggest a plan")
  other.click("The Golem in 2027/28")
  tab.click("Undo")
  expect penciled(tab).size == 1 and penciled(other).size == 1
}

// The suggestion has the first two of these, and not the third.
table Square | label: Str {
  devil      | "Kate and the Devil in 2027/28"
  faust      | "Doctor Faust in 2027/28"
  golem      | "The Golem in 2027/28"
}

type Move = click(Square) | suggest | clear | look | reload
type Moves = List<Move> where it.size <= 8

test "whatever was cleared or suggested, Undo leads back to just what was set by hand" (
  moves: Moves,
) {
  set_time_limit(120s)
  tab = open_tab("/?topic=plan")
  var by_hand = Map<Square, Bool>()
  for move in moves {
    match move {
      :click(square) => {
        tab.click(square.label)
        by_hand[square] = tab.attribute(square.label, "aria-pressed") == "true"
      }
      :suggest => tab.click("Suggest a plan")
      :clear => if not tab.is_disabled("Clear the plan") { tab.click("Clear the plan") }
      :look => wait(1m)
      :reload => tab.reload()
    }
  }

  undo_everything(tab)
  expect penciled(tab).size == by_hand.count((_, is_penciled) => is_penciled)
  for square, is_penciled in by_hand {
    expect tab.attribute(square.label, "aria-pressed") == "{is_penciled}"
  }
}

test "a revival that's penciled in by hand stays, though an earlier suggestion had it too" {
  tab = open_tab("/?topic=plan")
  for target in ["Suggest a plan", "Clear the plan", Square.devil.label] { tab.click(target) }
  undo_everything(tab)
  expect penciled(tab) == [Square.devil.label]
}

test "every play is marked ready in just the seasons that it's four fifths fresh" {
  scene = each(scenes)
  tab = scene.open("plan")
  years = calendar.seasons.map(season => scene.classes_in(season, scene.district))
  for play in Play.all {
    percents = years.map(all => model.percent_fresh(all, [play]))
    for at, percent in percents {
      season = 2013 + at
      square = if season <= 2026 {
        "#plan-{play.name} .past:nth-child({at + 1})"
      } else {
        "#plan-{play.name} .slot:nth-of-type({season - 2026})"
      }

      label = if season <= 2026 { "data-tip" } else { "aria-description" }
      expect (tab.attribute(css(square), label) else "").words().list().has("{percent}%")
      expect (tab.count(css("{square}.ready")) == 1) == (percent >= 80)
    }
  }
}

test "a suggested plan is for the whole town, whichever district is chosen" {
  plans = ["all", "woods"].map(district => {
    tab = open_tab("/?topic=plan&district={district}", browser: district)
    tab.click("Suggest a plan")
    tab.stored(:local, "plan")
  })

  expect plans[0] is not none and plans[0] == plans[1]
}

test "a plan that was cleared and then replaced can be had back, across reloads" {
  tab = open_tab("/?topic=plan")
  for target in [Square.devil.label, "The Golem in 2029/30", "Clear the plan", "Suggest a plan"] {
    tab.click(target)
  }

  tab.reload()
  tab.click("R.U.R. in 2027/28")
  tab.reload()
  tab.click("Undo")
  expect penciled(tab) == ["R.U.R. in 2027/28"]
  tab.reload()
  tab.click("Undo")
  all_three: List<Text> = [Square.devil.label, "The Golem in 2029/30", "R.U.R. in 2027/28"]
  expect penciled(tab) == all_three
  tab.reload()
  expect penciled(tab) == all_three and tab.count("Undo") == 0
}

table Press | label: Str {
  devil     | "Kate and the Devil in 2027/28"
  golem     | "The Golem in 2027/28"
  suggest   | "Suggest a plan"
  clear     | "Clear the plan"
  undo      | "Undo"
  dismiss   | "Dismiss"
}

fn plan_and_offer(tab: BrowserTab) -> (Text?, Int, List<Text>) {
  (tab.stored(:local, "plan"), penciled(tab).size, tab.texts(css(".undo-notice")))
}

test "a reload never changes the plan, the offer, or what each Undo brings back" {
  set_time_limit(120s)
  steady = open_tab("/?topic=plan", browser: "steady")
  reloaded = open_tab("/?topic=plan", browser: "reloaded")

  // There's a step to lose from the start, and all that are left are taken back at the end.
  for tab in [steady, reloaded] {
    for target in [Press.golem.label, "Clear the plan"] { tab.click(target) }
  }

  for press in [each(Press.all), each(Press.all)] {
    if steady.count(press.label) == 0 or steady.is_disabled(press.label) { continue }
    for tab in [steady, reloaded] { tab.click(press.label) }
    reloaded.reload()
    expect plan_and_offer(reloaded) == plan_and_offer(steady)
  }

  while steady.count("Undo") > 0 {
    for tab in [steady, reloaded] { tab.click("Undo") }
    expect plan_and_offer(reloaded) == plan_and_offer(steady)
  }
}

test "steps that were dismissed don't return after a reload" {
  tab = open_tab("/?topic=plan")
  for target in ["Suggest a plan", "Clear the plan", "Dismiss"] { tab.click(target) }
  tab.reload()
  expect penciled(tab).size == 0 and tab.count("Undo") == 0
}

test "after a reload, each tab offers just its own steps" {
  (tab, other) = (open_tab("/?topic=plan"), open_tab("/?topic=plan"))
  tab.click(Square.golem.label)
  tab.click("Clear the plan")
  other.click("Suggest a plan")
  for either in [tab, other] { either.reload() }
  other.click("Undo")
  expect penciled(other).size == 0 and other.count("Undo") == 0
  tab.click("Undo")
  expect penciled(other) == [Square.golem.label] and tab.count("Undo") == 0
}

test "a suggestion says that it's for the whole town, and stays once its notice is dismissed" {
  tab = open_tab("/?topic=plan")
  for target in ["Rybníky", "Suggest a plan"] { tab.click(target) }
  expect tab.is_visible("Penciled in a suggested plan for the whole town.")
  suggested = penciled(tab)
  expect suggested.filter_map(label => label.strip_suffix(" in 2027/28").map(title => "{title}"))
    == ["The Fireflies", "Kate and the Devil", "Greedy Otesánek", "Doctor Faust"]
  tab.click("Dismiss")
  tab.reload()
  expect penciled(tab) == suggested and tab.count("Undo") == 0
}
