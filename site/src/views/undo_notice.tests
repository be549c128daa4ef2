// What Undo brings back, and the notice that offers it.
import test_tabs { BrowserTab, css, open_tab, wait }
import ../entering { undo_everything }
import ../reading { penciled }
import ../rules/focus { Topic }

with test_tabs

test "a suggested plan replaces the one that was there, and Undo brings that back" {
  tab = open_tab("/?topic=plan")
  expect tab.is_disabled("Clear the plan")
  tab.click("The Golem in 2027/28")
  tab.click("Suggest a plan")
  expect penciled(tab).size > 12
    and tab.attribute("The Golem in 2027/28", "aria-pressed") == "false"

  // The second press changes nothing, so it mustn't offer a second Undo.
  tab.click("Suggest a plan")
  tab.click("Undo")
  expect penciled(tab) == ["The Golem in 2027/28"]
}

test "undoing a clear keeps what has been penciled in since" {
  tab = open_tab("/?topic=plan")
  tab.click("The Golem in 2027/28")
  tab.click("Clear the plan")
  expect penciled(tab).size == 0
  tab.click("R.U.R. in 2029/30")
  tab.click("Undo")
  expect penciled(tab).size == 2
}

test "the director's own plan can still be had back after a long look at the suggested one" {
  tab = open_tab("/?topic=plan")
  tab.click("The Golem in 2027/28")
  tab.click("Suggest a plan")
  wait(10m)
  undo_everything(tab)
  expect penciled(tab) == ["The Golem in 2027/28"]
}

test "undoing both a clear and a suggestion brings back a revival that was also suggested" {
  tab = open_tab("/?topic=plan")
  tab.click("Kate and the Devil in 2027/28")
  tab.click("Clear the plan")
  tab.click("Suggest a plan")
  undo_everything(tab)
  expect penciled(tab) == ["Kate and the Devil in 2027/28"]
}

test "Undo offers one step at a time, until the offer is dismissed" {
  tab = open_tab("/?topic=plan")
  for target in ["The Golem in 2027/28", "Clear the plan", "Suggest a plan"] { tab.click(target) }
  expect tab.is_visible("Penciled in a suggested plan for the whole town.")
    and not tab.is_visible("Cleared the plan.")
  tab.click("Undo")
  expect penciled(tab).size == 0 and tab.is_visible("Cleared the plan.")
  tab.click("Dismiss")
  tab.click("Suggest a plan")
  tab.click("Undo")
  expect penciled(tab).size == 0 and tab.count("Undo") == 0
}

test "Undo keeps what another tab has penciled in since" {
  (tab, other) = (open_tab("/?topic=plan"), open_tab("/?topic=plan"))
  tab.click("Suggest a plan")
  other.click("The Golem in 2027/28")
  tab.click("Undo")
  expect penciled(tab).size == 1 and penciled(other).size == 1
}

// The suggestion has the first two of these, and not the third.
table Square | label: Str {
  devil      | "Kate and the Devil in 2027/28"
  faust      | "Doctor Faust in 2027/28"
  golem      | "The Golem in 2027/28"
}

type Deed = click(Square) | suggest | clear | look | reload
type Deeds = List<Deed> where it.size <= 8

test "whatever was cleared or suggested, Undo leads back to just what was set by hand" (
  deeds: Deeds,
) {
  set_time_limit(120s)
  tab = open_tab("/?topic=plan")
  var by_hand = Map<Square, Bool>()
  for deed in deeds {
    match deed {
      :click(square) => {
        tab.click(square.label)
        by_hand[square] = tab.attribute(square.label, "aria-pressed") == "true"
      }
      :suggest => tab.click("Suggest a plan")
      :clear => if not tab.is_disabled("Clear the plan") { tab.click("Clear the plan") }
      :look => wait(1m)
      :reload => tab.reload()
    }
  }

  undo_everything(tab)
  expect penciled(tab).size == by_hand.count((_, is_penciled) => is_penciled)
  for square, is_penciled in by_hand {
    expect tab.attribute(square.label, "aria-pressed") == "{is_penciled}"
  }
}

test "a revival that's penciled in by hand stays, though an earlier suggestion had it too" {
  tab = open_tab("/?topic=plan")
  for target in ["Suggest a plan", "Clear the plan", Square.devil.label] { tab.click(target) }
  undo_everything(tab)
  expect penciled(tab) == [Square.devil.label]
}

test "a plan that was cleared and then replaced can be had back, across reloads" {
  tab = open_tab("/?topic=plan")
  for target in [Square.devil.label, "The Golem in 2029/30", "Clear the plan", "Suggest a plan"] {
    tab.click(target)
  }

  tab.reload()
  tab.click("R.U.R. in 2027/28")
  tab.reload()
  tab.click("Undo")
  expect penciled(tab) == ["R.U.R. in 2027/28"]
  tab.reload()
  tab.click("Undo")
  all_three: List<Text> = [Square.devil.label, "The Golem in 2029/30", "R.U.R. in 2027/28"]
  expect penciled(tab) == all_three
  tab.reload()
  expect penciled(tab) == all_three and tab.count("Undo") == 0
}

table Press | label: Str {
  devil     | "Kate and the Devil in 2027/28"
  golem     | "The Golem in 2027/28"
  suggest   | "Suggest a plan"
  clear     | "Clear the plan"
  undo      | "Undo"
  dismiss   | "Dismiss"
}

fn plan_and_offer(tab: BrowserTab) -> (Text?, Int, List<Text>) {
  (tab.stored(:local, "plan"), penciled(tab).size, tab.texts(css(".undo-notice")))
}

test "a reload never changes the plan, the offer, or what each Undo brings back" {
  set_time_limit(120s)
  steady = open_tab("/?topic=plan", browser: "steady")
  reloaded = open_tab("/?topic=plan", browser: "reloaded")

  // There's a step to lose from the start, and all that are left are taken back at the end.
  for tab in [steady, reloaded] {
    for target in [Press.golem.label, "Clear the plan"] { tab.click(target) }
  }

  for press in [each(Press.all), each(Press.all)] {
    if steady.count(press.label) == 0 or steady.is_disabled(press.label) { continue }
    for tab in [steady, reloaded] { tab.click(press.label) }
    reloaded.reload()
    expect plan_and_offer(reloaded) == plan_and_offer(steady)
  }

  while steady.count("Undo") > 0 {
    for tab in [steady, reloaded] { tab.click("Undo") }
    expect plan_and_offer(reloaded) == plan_and_offer(steady)
  }
}

test "steps that were dismissed don't return after a reload" {
  tab = open_tab("/?topic=plan")
  for target in ["Suggest a plan", "Clear the plan", "Dismiss"] { tab.click(target) }
  tab.reload()
  expect penciled(tab).size == 0 and tab.count("Undo") == 0
}

test "after a reload, each tab offers just its own steps" {
  (tab, other) = (open_tab("/?topic=plan"), open_tab("/?topic=plan"))
  tab.click(Square.golem.label)
  tab.click("Clear the plan")
  other.click("Suggest a plan")
  for either in [tab, other] { either.reload() }
  other.click("Undo")
  expect penciled(other).size == 0 and other.count("Undo") == 0
  tab.click("Undo")
  expect penciled(other) == [Square.golem.label] and tab.count("Undo") == 0
}

fn covers_nothing(tab: BrowserTab) -> Bool {
  notice = tab.bounding_box(css(".undo-notice"))
  rest =
    tab.bounding_boxes(css(".theater, .repertoire, [role=tablist], [role=tabpanel], .footnote"))
  rest.size == 5 and not rest.any(box => box.overlaps(notice))
}

test "the notice comes into sight, and covers nothing in any topic" {
  (width, height) = each((1280, 800), (390, 800), (390, 300))
  tab = open_tab("/?topic=plan")
  tab.resize(width, height)
  tab.click("Suggest a plan")
  (notice, toolbar) = (tab.bounding_box(css(".undo-notice")), tab.bounding_box(css(".toolbar")))
  expect notice.y >= toolbar.y + toolbar.height and notice.y + notice.height <= F64(height)
  for topic in Topic.all {
    tab.click(topic.title)
    expect covers_nothing(tab) and not tab.overflows_horizontally(css("html"))
    tab.focus(css("[role=tabpanel]"))
    tab.press("end")
    expect covers_nothing(tab)
  }
}

test "F8 takes the focus to Undo, and it goes back afterward" {
  tab = open_tab("/?topic=plan")
  tab.press_in("Suggest a plan", "enter")
  tab.press("F8")
  expect tab.is_focused("Undo")
  tab.press("enter")
  expect tab.count(css(".slot[aria-pressed=true]")) == 0 and tab.is_focused("Suggest a plan")
}
