// What's kept, and what the page says, when a save fails or what's saved is damaged.
// views/warnings.tests goes on to check every warning against the tab that shows it.
import json
import test_tabs { BrowserTab, css, open_tab, role }
import ./entering {
  click_squares, enter, komenskeho, lesni, press_if_offered, put_off, radnice, undo_everything,
  while_full,
}
import ./reading { is_entered, named, on_squares, penciled, penciled_for, tally_of }
import ./rules/answer_ledger { AnswerLedger }
import ./rules/examples { on_record }
import ./rules/program { Plan, Revival }
import ./scenes {
  open_with_devil, open_with_golem_booked, open_with_saved, open_with_three_answers,
}

with test_tabs

const two_classes = "2 classes (48 children)"
const others_revivals: List<Text> = ["The Golem in 2030/31", "R.U.R. in 2030/31"]

// When a save fails.

test "the director is told when the plan can't be saved" {
  tab = open_tab("/?topic=plan")
  tab.set_storage_full(true)
  tab.click("The Golem in 2030/31")
  expect tab.is_visible("This browser couldn't save your plan.")
}

test "when the steps can't be saved, the director is told, and Undo still works" {
  tab = open_tab("/?topic=plan")
  tab.click("The Golem in 2027/28")
  tab.set_storage_full(true)
  tab.click("Suggest a plan")
  expect tab.is_visible("This browser couldn't save the steps for Undo, so a reload may lose them.")
  tab.click("Undo")
  expect penciled(tab) == ["The Golem in 2027/28"]
}

test "when answers can't be saved, the director is told, and they count until they can be" {
  tab = open_with_devil()
  tab.set_storage_full(true)
  enter(tab, "Booked", :devil, radnice)
  enter(tab, "Booked", :devil, komenskeho)
  expect tab.texts(role(:alert)) == ["This browser couldn't save the teachers' answers."]
  expect tab.is_visible("This answer couldn't be saved.")
  tab.set_storage_full(false)
  enter(tab, "Declined", :devil, "3.A of ZŠ Komenského")
  expect tab.count(role(:alert)) == 0
  tab.reload()
  expect on_squares(tab, :devil) == ["1,545"]
}

test "a booking that couldn't be saved still holds its play, which couldn't be saved either" {
  tab = open_tab("/")
  tab.set_storage_full(true)
  click_squares(tab, [:devil, :golem])
  enter(tab, "Booked", :devil, radnice)
  click_squares(tab, [:devil])
  expect penciled_for(tab, 2027) == [:devil, :golem] and is_entered(tab, "Booked", :devil, radnice)
}

test "a move that can't be saved is still made whole, and the page says that it wasn't saved" {
  tab = open_with_three_answers()
  tab.set_storage_full(true)
  tab.click(put_off)
  expect tab.texts(role(:alert)) == [
    "This browser couldn't save your plan.",
    "This browser couldn't save the teachers' answers.",
  ]
  expect on_squares(tab, :devil) == ["1,802"]
}

// When what's saved is damaged.

test "the director is told when the saved plan can't be read, until there's a new one" {
  tab = open_with_saved("/?topic=plan", `{"revivals":[{"play":"hamlet","season":2029}]}`)
  expect tab.texts(role(:alert)) == ["Your saved plan couldn't be read, so nothing is penciled in."]
  tab.click("The Golem in 2030/31")
  expect tab.count(role(:alert)) == 0
}

test "a saved plan is either shown whole, or the director is told that it isn't" {
  whole = `{"revivals":[{"play":"golem","season":2028},{"play":"fox","season":2029}]}`
  text = each(
    whole,
    whole.first_bytes(44),
    whole.replace("2029", "2033"),
    whole.replace("season", "year"),
    "",
    "null",
  )

  tab = open_with_saved("/?topic=plan", text)
  expect (penciled(tab).size, tab.count(role(:alert)))
    == if text == whole { (2, 0) } else { (0, 1) }
}

test "if the steps can't be read, the plan opens with no Undo, and a new step can be undone" {
  whole = `{"steps":[{"cause":"cleared","before":{"revivals":[{"play":"fox","season":2029}]},"after":{"revivals":[]}}]}`
  text = each(
    whole,
    whole.first_bytes(44),
    whole.replace("fox", "hamlet"),
    whole.replace("2029", "2033"),
    whole.replace("cleared", "burned"),
    "",
    "null",
  )

  plan = `{"revivals":[{"play":"golem","season":2027}]}`
  tab = open_with_saved("/?topic=plan", plan, undo: text)
  expect penciled(tab) == ["The Golem in 2027/28"] and tab.count(role(:alert)) == 0
  expect (tab.count("Undo") == 1) == (text == whole)
  tab.click("Clear the plan")
  tab.reload()
  tab.click("Undo")
  expect penciled(tab) == ["The Golem in 2027/28"]
}

test "a booking keeps its play on stage even if the saved plan can't be read" {
  tab = open_with_golem_booked()
  tab.store(:local, "plan", "null")
  tab.reload()
  expect tab.texts(role(:alert))
    == ["Your saved plan couldn't be read, so only what has a booking is penciled in."]
  expect penciled_for(tab, 2027) == [:golem]
  enter(tab, "No answer", :golem, komenskeho)
  tab.reload()
  expect penciled_for(tab, 2027) == [:golem]
}

test "when answers can't be read, the director is told, and the plan still opens" {
  whole = `{"by_class":{"2025-komenskeho-A":{"answers":[{"play":"devil","season":2027,"reply":"declined"}]}}}`
  text =
    each(whole, whole.first_bytes(44), whole.replace("komenskeho", "atlantis"), "", "null", "\{}")
  tab = open_with_saved("/", `{"revivals":[{"play":"devil","season":2027}]}`, answers: text)
  expect on_squares(tab, :devil) == [if text == whole { "1,522" } else { "1,549" }]
  expect tab.is_visible("The teachers' saved answers couldn't be read, so none of them is counted.")
    == (text != whole)
  enter(tab, "Booked", :devil, komenskeho)
  expect tab.count(role(:alert)) == 0
}

test "a move leaves saved answers that can't be read as they are" {
  tab = open_with_three_answers()
  tab.store(:local, "answers", "null")
  tab.reload()
  tab.click(put_off)
  expect penciled_for(tab, 2028) == [:devil] and tab.stored(:local, "answers") == "null"
}

test "what's unsaved outlasts storage that's emptied or damaged, and can then be saved" {
  tab = open_tab("/")
  click_squares(tab, [:devil])
  enter(tab, "Booked", :devil, komenskeho)
  while_full(tab, () => {
    enter(tab, "Booked", :devil, radnice)
    click_squares(tab, [:golem])
  })

  text = each<Str?>(none, "null")
  for key in ["plan", "answers"] { tab.store(:local, key, text) }
  enter(tab, "Declined", :devil, lesni)
  expect tab.count(role(:alert)) == 0 and tab.stored(:local, "answers.unread") == text
  tab.reload()
  expect penciled(tab).size == 2 and tally_of(tab, :devil)[0] == two_classes
}

// When a save fails, and there's another tab.

test "a move after a failed save keeps the bookings that another tab has saved" {
  tab = open_tab("/")
  click_squares(tab, [:devil, :golem])
  while_full(tab, () => enter(tab, "Booked", :devil, lesni))
  other = open_tab("/?plays=golem")
  for class in [komenskeho, radnice] { enter(other, "Booked", :golem, class) }
  tab.click("Box office")
  tab.click(put_off)
  expect tally_of(other, :golem)[0] == two_classes
  for either in [tab, other] {
    either.reload()
    expect tally_of(either, :golem)[0] == two_classes
    expect penciled(either) == ["Kate and the Devil in 2028/29", "The Golem in 2027/28"]
  }
}

test "a move after a failed save takes along a booking that another tab has saved" {
  tab = open_tab("/")
  click_squares(tab, [:devil])
  while_full(tab, () => enter(tab, "Declined", :devil, lesni))
  other = open_tab("/")
  enter(other, "Booked", :devil, komenskeho)
  tab.click("Box office")
  tab.click(put_off)
  for either in [tab, other] {
    either.reload()
    expect penciled(either) == ["Kate and the Devil in 2028/29"]
    either.click("Next season")
    expect tally_of(either, :devil)[0] == "1 class (25 children)"
  }
}

// The first tab couldn't save a square, and the second has saved two since.
fn open_with_rival_plans() -> (BrowserTab, BrowserTab) {
  tab = open_tab("/")
  while_full(tab, () => click_squares(tab, [:devil]))
  other = open_tab("/")
  click_squares(other, [:golem, :robots], season: "2030/31")
  (tab, other)
}

test "a move after a failed save keeps the revivals that another tab has saved" {
  (tab, other) = open_with_rival_plans()
  press_if_offered(tab, "Box office", put_off)
  expect penciled(other) == others_revivals
  for either in [tab, other] {
    either.reload()
    expect penciled(either) == others_revivals
  }
}

test "Undo after a failed save brings back the revivals that another tab has saved" {
  (tab, other) = open_with_rival_plans()
  for target in [each("Suggest a plan", "Clear the plan"), "Undo"] { tab.click(target) }
  for either in [tab, other] {
    expect penciled(either) == others_revivals
    either.reload()
    expect penciled(either) == others_revivals
  }
}

const dropped = "Another tab has saved since, so this tab's unsaved changes were dropped."

test "a tab says when it drops what it couldn't save, until its next change" {
  (tab, _) = open_with_rival_plans()
  expect tab.texts(role(:alert)) == [dropped] and penciled(tab) == others_revivals
  click_squares(tab, [:fox])
  expect tab.count(role(:alert)) == 0
}

test "a frozen tab says so too, and refuses to move a play that it has just dropped" {
  tab = open_tab("/?topic=box_office")
  while_full(tab, () => tab.click("Pencil in for 2027/28"))
  tab.store(:local, "plan", `{"revivals":[{"play":"fox","season":2027}]}`, is_heard: false)
  tab.click(put_off)
  expect tab.texts(role(:alert)) == [dropped]
  expect tab.is_visible(
    "Kate and the Devil can't be moved: it's no longer penciled in for 2027/28."
  )
}

test "an unsaved move is dropped when another tab makes the first booking in the old season" {
  (tab, other) = (open_tab("/"), open_tab("/"))
  click_squares(tab, [:devil])
  while_full(tab, () => press_if_offered(tab, "Box office", put_off))
  enter(other, "Booked", :devil, komenskeho)
  expect tab.texts(role(:alert)) == [dropped]
  click_squares(tab, [:golem])
  expect penciled(other) == ["Kate and the Devil in 2027/28", "The Golem in 2027/28"]
}

test "an unsaved booking outlasts another tab's revival, and is saved with the next change" {
  (tab, other) = (open_tab("/"), open_tab("/"))
  click_squares(tab, [:devil])
  while_full(tab, () => enter(tab, "Booked", :devil, komenskeho))
  click_squares(other, [:golem])
  expect tab.texts(role(:alert)) == ["This browser couldn't save the teachers' answers."]
  click_squares(tab, [:fox])
  expect tab.count(role(:alert)) == 0 and penciled(other).size == 3
  expect tally_of(other, :devil)[0] == "1 class (25 children)"
}

// README.md gives this among its limits.
test "an unsaved booking stays in its season when another tab moves its play" {
  tab = open_tab("/")
  click_squares(tab, [:devil])
  while_full(tab, () => enter(tab, "Booked", :devil, komenskeho))
  other = open_tab("/?topic=box_office")
  other.click(put_off)
  expect tab.texts(role(:alert)) == ["This browser couldn't save the teachers' answers."]
  click_squares(tab, [:golem], season: "2030/31")
  expect tab.count(role(:alert)) == 0
  for either in [tab, other] {
    expect penciled(either)
      == ["Kate and the Devil in 2027/28", "Kate and the Devil in 2028/29", "The Golem in 2030/31"]
    expect on_squares(either, :devil) == ["1,549", "827"]
    expect either.name_of(css(".slot.booked")) == "Kate and the Devil in 2027/28"
    either.click("Box office")
    expect named(either) == ["ZŠ Komenského, 4.A, 25, Kate and the Devil, booked"]
  }
}

test "an unsaved revival outlasts another tab's booking" {
  (tab, other) = (open_tab("/"), open_tab("/"))
  click_squares(tab, [:devil])
  while_full(tab, () => click_squares(tab, [:golem]))
  enter(other, "Booked", :devil, komenskeho)
  expect tab.texts(role(:alert)) == ["This browser couldn't save your plan."]
  expect penciled(tab).size == 2 and tally_of(tab, :devil)[0] == "1 class (25 children)"
}

test "an Undo that couldn't be saved is offered again, once it's dropped or after a reload" {
  tab = open_tab("/")
  click_squares(tab, [:golem, :robots], season: "2030/31")
  tab.click("Clear the plan")
  while_full(tab, () => tab.click("Undo"))
  expect tab.count("Undo") == 0
  if each(false, true) { tab.reload() } else { click_squares(open_tab("/"), [:faust]) }
  tab.click("Undo")
  expect penciled(tab)[..2] == others_revivals
}

fn stored_plan(tab: BrowserTab) -> Plan {
  json.decode<Plan>(tab.stored(:local, "plan") else panic("a plan is saved"))
}

fn stored_answers(tab: BrowserTab) -> AnswerLedger {
  json.decode<AnswerLedger>(tab.stored(:local, "answers") else panic("answers are saved"))
}

fn with_booking(take ledger: AnswerLedger, class_id: Str) -> AnswerLedger {
  expect ledger.set(on_record(class_id), :devil, 2027, :booked)
  ledger
}

// Another tab has saved two revivals and a booking. This one can undo a clear of a third revival.
fn open_with_saved_work() -> BrowserTab {
  after = `{"revivals":[{"play":"devil","season":2027},{"play":"robots","season":2027}]}`
  before = after.replace("]", `,{"play":"fox","season":2027}]`)
  open_with_saved(
    "/?district=woods",
    after,
    answers: json.encode(with_booking(AnswerLedger(), "2024-komenskeho-A")),
    undo: "\{\"steps\":[\{\"cause\":\"cleared\",\"before\":{before},\"after\":{after}\}]\}",
  )
}

// None of these asks for anything to go for good, so long as each suggestion or clear is undone.
type Deed = pencil | book | move | suggest | clear | undo | reload

fn Deed.do_in(self, tab: BrowserTab, class: Str) {
  match self {
    :pencil => click_squares(tab, [:golem])
    :book => press_if_offered(tab, "Who to invite", "Booked: Kate and the Devil for {class}")
    :move => press_if_offered(tab, "Box office", put_off)
    :suggest => press_if_offered(tab, "Plan", "Suggest a plan")
    :clear => press_if_offered(tab, "Plan", "Clear the plan")
    :undo => press_if_offered(tab, "Plan", "Undo")
    :reload => tab.reload()
  }
}

fn bookings_in(ledger: AnswerLedger) -> List<(Text, Int)> {
  var found = List<(Text, Int)>()
  for id, replies in ledger.by_class {
    for answer in replies.answers { found.push((id, answer.season)) }
  }

  found.sorted()
}

// The plan and the answers differ from what a new tab shows just if this one warns of that.
fn expect_warning_just_if_unsaved(tab: BrowserTab) {
  is_warned = tab.is_visible("This browser couldn't save your plan.")
    or tab.is_visible("This browser couldn't save the teachers' answers.")
  shown = work_shown(tab)
  fresh = open_tab("/?district=woods")
  expect is_warned == (shown != work_shown(fresh))
  fresh.close()
}

fn work_shown(tab: BrowserTab) -> (List<Text>, List<Text>) {
  tab.click("Plan")
  squares = tab.texts(css(".slot"))
  tab.click("Box office")
  (squares, named(tab))
}

// The Fireflies is in the suggestion too, so undoing one that was never saved could take it away.
const fireflies = Revival { play: :fireflies, season: 2027 }

test "whatever a tab failed to save, and whatever it does next, another tab's work stays" {
  set_time_limit(120s)
  tab = open_with_saved_work()
  failed = each(Deed.all.filter(it => it != :reload))
  while_full(tab, () => failed.do_in(tab, lesni))
  (is_booking, is_heard) = (each(false, true), each(false, true))
  if is_booking {
    ledger = with_booking(stored_answers(tab), "2024-radnice-A")
    tab.store(:local, "answers", json.encode(ledger), is_heard: is_heard)
  } else {
    longer = Plan { revivals: stored_plan(tab).revivals + [fireflies] }
    tab.store(:local, "plan", json.encode(longer), is_heard: is_heard)
  }

  each(Deed.all).do_in(tab, "3.B of ZŠ Lesní")
  undo_everything(tab)

  // A move takes every booking along, and leaves nothing in the old season.
  (kept, booked) = (stored_plan(tab), bookings_in(stored_answers(tab)))
  [run] = kept.revivals.filter(it => it.play == :devil) else panic("the play is in one season")
  expect booked.all(((_, season)) => season == run.season)
  expect booked.has(("2024-komenskeho-A", run.season)) and kept.has(:robots, 2027)
  expect if is_booking {
    booked.has(("2024-radnice-A", run.season))
  } else {
    kept.revivals.has(fireflies)
  }

  // A tab that was frozen catches up when it's shown again.
  tab.hide()
  tab.show()
  expect_warning_just_if_unsaved(tab)
}
