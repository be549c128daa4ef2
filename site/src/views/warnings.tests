// Each warning about what's saved or counted has to be true of the tab that shows it.
import test_tabs { BrowserTab, css, open_tab, role }
import ../entering { click_squares, enter, komenskeho, lesni, press_if_offered, while_full }
import ../reading { named, nobody, penciled_for, tally_of }

with test_tabs

const counts_none = "The teachers' saved answers couldn't be read, so none of them is counted."

const counts_old =
  "The teachers' saved answers couldn't be read, but this tab still counts those that it had."

const shows_old =
  "Your saved plan couldn't be read, but this tab still shows the revivals that it had."

test "a tab that's open when its work is damaged keeps it, and says so" {
  tab = open_tab("/")
  click_squares(tab, [:devil])
  for school in ["Komenského", "U Radnice"] { enter(tab, "Booked", :devil, "4.A of ZŠ {school}") }
  tab.store(:local, "answers", "null")
  expect tally_of(tab, :devil)[0] == "2 classes (48 children)"
  expect tab.texts(role(:alert)) == [counts_old]
  other = open_tab("/")
  expect tally_of(other, :devil)[0] == nobody and other.texts(role(:alert)) == [counts_none]
  enter(tab, "Booked", :devil, lesni)
  for either in [tab, other] {
    expect tally_of(either, :devil)[0] == "3 classes (67 children)"
    expect either.count(role(:alert)) == 0
  }

  click_squares(tab, [:golem])
  tab.store(:local, "plan", "null")
  expect penciled_for(tab, 2027) == [:devil, :golem] and tab.texts(role(:alert)) == [shows_old]
}

type Timing = never_full | before_damage | after_damage

// A revival and an answer, which can't be saved. The list asks about Kate and the Devil.
fn work_while_full(tab: BrowserTab) {
  while_full(tab, () => {
    click_squares(tab, [:golem])
    if penciled_for(tab, 2027).has(:devil) { enter(tab, "Declined", :devil, lesni) }
  })
}

// Whether the warning is true of what the tab shows. The Fireflies and ZŠ Komenského's answer were
// saved before the damage.
fn is_true(tab: BrowserTab, warning: Str) -> Bool {
  plays = penciled_for(tab, 2027)
  booked = tab.count(css(".slot.booked"))
  tab.click("Box office")
  answers = named(tab).filter(row => row.contains("ZŠ"))
  has_old_answer = answers.any(row => row.contains("Komenského"))
  match warning.cut_text("couldn't be read, ").1 else warning {
    "so none of them is counted." => answers.is_empty()
    "so only those entered in this tab since are counted." =>
      answers.size == 1 and not has_old_answer
    "but this tab still counts those that it had." => has_old_answer
    "so nothing is penciled in." => plays.is_empty()
    "so only what has a booking is penciled in." => plays.size == booked and booked > 0
    "so only what has a booking or was set in this tab since is penciled in." =>
      plays.has(:golem) and not plays.has(:fireflies)
    "but this tab still shows the revivals that it had." => plays.has(:fireflies)
    "This browser couldn't save your plan." => plays.has(:golem)
    "This browser couldn't save the teachers' answers." => answers.any(row => row.contains("Lesní"))
    else => false
  }
}

test "whatever is damaged, and whenever, the tab warns of it, and every warning is true" {
  tab = open_tab("/")
  click_squares(tab, [:fireflies, :devil])
  if each(false, true) { enter(tab, "Booked", :devil, komenskeho) }
  timing = each(Timing.all)
  if timing == :before_damage { work_while_full(tab) }
  key = each("plan", "answers")
  tab.store(:local, key, "null")
  if each(false, true) { tab.reload() }
  if timing == :after_damage { work_while_full(tab) }
  warnings = tab.texts(role(:alert))
  expect warnings.count(it => it.contains("saved {key} couldn't be read")) == 1
  for warning in warnings { expect is_true(tab, warning) }

  // Once another tab has saved something that can be read, nothing is damaged.
  tab.store(:local, key, if key == "plan" { `{"revivals":[]}` } else { `{"by_class":{}}` })
  expect not tab.has_text(css("main"), "couldn't be read")
}

test "a row says that its answer couldn't be saved just if it wasn't" {
  tab = open_tab("/?topic=invite&district=woods")
  tab.click("Pencil in for 2027/28")
  var unsaved = 0
  for class in ["2.A", "3.A", "3.B"] {
    is_full = each(false, true)
    tab.set_storage_full(is_full)
    tab.click("Booked: Kate and the Devil for {class} of ZŠ Lesní")
    unsaved = if is_full { unsaved + 1 } else { 0 }
    expect tab.texts(css(".answers p")) == List.filled(unsaved, "This answer couldn't be saved.")
  }
}

test "the tab warns that a reload may lose Undo's steps just if it would lose one" {
  tab = open_tab("/?topic=plan")
  if each(false, true) { tab.click("Suggest a plan") }
  tab.set_storage_full(true)
  presses = ["Suggest a plan", "Clear the plan", "Undo", "Dismiss"]
  for target in [each(presses), each(presses)] { press_if_offered(tab, "Plan", target) }

  is_warned = tab.has_text(css("main"), "couldn't save the steps for Undo")
  saved = tab.stored(:session, "undo") else ""
  var offered = List<Text>()
  while tab.count("Undo") > 0 {
    offered.insert(0, if tab.is_visible("Cleared the plan.") { "cleared" } else { "suggested" })
    tab.click("Undo")
  }

  expect is_warned == (offered.size > 1 or offered.any(cause => not saved.contains(cause)))
}
