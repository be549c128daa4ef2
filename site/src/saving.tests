// What's kept, and what the page says, when a save fails.
import json
import test_tabs { BrowserTab, css, open_tab, role }
import ./entering {
  click_squares, enter, komenskeho, lesni, press_if_offered, put_off, radnice, undo_everything,
  while_full,
}
import ./reading { named, on_squares, penciled, tally_of }
import ./rules/answer_ledger { AnswerLedger }
import ./rules/examples { on_record }
import ./rules/program { Plan, Revival }
import ./scenes { open_with_saved }

with test_tabs

const two_classes = "2 classes (48 children)"
const others_revivals: List<Text> = ["The Golem in 2030/31", "R.U.R. in 2030/31"]

test "a move after a failed save keeps the bookings that another tab has saved" {
  tab = open_tab("/")
  click_squares(tab, [:devil, :golem])
  while_full(tab, () => enter(tab, "Booked", :devil, lesni))
  other = open_tab("/?plays=golem")
  for class in [komenskeho, radnice] { enter(other, "Booked", :golem, class) }
  tab.click("Box office")
  tab.click(put_off)
  expect tally_of(other, :golem)[0] == two_classes
  for either in [tab, other] {
    either.reload()
    expect tally_of(either, :golem)[0] == two_classes
    expect penciled(either) == ["Kate and the Devil in 2028/29", "The Golem in 2027/28"]
  }
}

test "a move after a failed save takes along a booking that another tab has saved" {
  tab = open_tab("/")
  click_squares(tab, [:devil])
  while_full(tab, () => enter(tab, "Declined", :devil, lesni))
  other = open_tab("/")
  enter(other, "Booked", :devil, komenskeho)
  tab.click("Box office")
  tab.click(put_off)
  for either in [tab, other] {
    either.reload()
    expect penciled(either) == ["Kate and the Devil in 2028/29"]
    either.click("Next season")
    expect tally_of(either, :devil)[0] == "1 class (25 children)"
  }
}

// The first tab couldn't save a square, and the second has saved two since.
fn open_with_rival_plans() -> (BrowserTab, BrowserTab) {
  tab = open_tab("/")
  while_full(tab, () => click_squares(tab, [:devil]))
  other = open_tab("/")
  click_squares(other, [:golem, :robots], season: "2030/31")
  (tab, other)
}

test "a move after a failed save keeps the revivals that another tab has saved" {
  (tab, other) = open_with_rival_plans()
  press_if_offered(tab, "Box office", put_off)
  expect penciled(other) == others_revivals
  for either in [tab, other] {
    either.reload()
    expect penciled(either) == others_revivals
  }
}

test "Undo after a failed save brings back the revivals that another tab has saved" {
  (tab, other) = open_with_rival_plans()
  for target in [each("Suggest a plan", "Clear the plan"), "Undo"] { tab.click(target) }
  for either in [tab, other] {
    expect penciled(either) == others_revivals
    either.reload()
    expect penciled(either) == others_revivals
  }
}

const dropped = "Another tab has saved since, so this tab's unsaved changes were dropped."

test "a tab says when it drops what it couldn't save, until its next change" {
  (tab, _) = open_with_rival_plans()
  expect tab.texts(role(:alert)) == [dropped] and penciled(tab) == others_revivals
  click_squares(tab, [:fox])
  expect tab.count(role(:alert)) == 0
}

test "a frozen tab says so too, and refuses to move a play that it has just dropped" {
  tab = open_tab("/?topic=box_office")
  while_full(tab, () => tab.click("Pencil in for 2027/28"))
  tab.store(:local, "plan", `{"revivals":[{"play":"fox","season":2027}]}`, is_heard: false)
  tab.click(put_off)
  expect tab.texts(role(:alert)) == [dropped]
  expect tab.is_visible(
    "Kate and the Devil can't be moved: it's no longer penciled in for 2027/28."
  )
}

test "an unsaved move is dropped when another tab makes the first booking in the old season" {
  (tab, other) = (open_tab("/"), open_tab("/"))
  click_squares(tab, [:devil])
  while_full(tab, () => press_if_offered(tab, "Box office", put_off))
  enter(other, "Booked", :devil, komenskeho)
  expect tab.texts(role(:alert)) == [dropped]
  click_squares(tab, [:golem])
  expect penciled(other) == ["Kate and the Devil in 2027/28", "The Golem in 2027/28"]
}

test "an unsaved booking outlasts another tab's revival, and is saved with the next change" {
  (tab, other) = (open_tab("/"), open_tab("/"))
  click_squares(tab, [:devil])
  while_full(tab, () => enter(tab, "Booked", :devil, komenskeho))
  click_squares(other, [:golem])
  expect tab.texts(role(:alert)) == ["This browser couldn't save the teachers' answers."]
  click_squares(tab, [:fox])
  expect tab.count(role(:alert)) == 0 and penciled(other).size == 3
  expect tally_of(other, :devil)[0] == "1 class (25 children)"
}

// README.md gives this among its limits.
test "an unsaved booking stays in its season when another tab moves its play" {
  tab = open_tab("/")
  click_squares(tab, [:devil])
  while_full(tab, () => enter(tab, "Booked", :devil, komenskeho))
  other = open_tab("/?topic=box_office")
  other.click(put_off)
  expect tab.texts(role(:alert)) == ["This browser couldn't save the teachers' answers."]
  click_squares(tab, [:golem], season: "2030/31")
  expect tab.count(role(:alert)) == 0
  for either in [tab, other] {
    expect penciled(either)
      == ["Kate and the Devil in 2027/28", "Kate and the Devil in 2028/29", "The Golem in 2030/31"]
    expect on_squares(either, :devil) == ["1,549", "827"]
    expect either.name_of(css(".slot.booked")) == "Kate and the Devil in 2027/28"
    either.click("Box office")
    expect named(either) == ["ZŠ Komenského, 4.A, 25, Kate and the Devil, booked"]
  }
}

test "an unsaved revival outlasts another tab's booking" {
  (tab, other) = (open_tab("/"), open_tab("/"))
  click_squares(tab, [:devil])
  while_full(tab, () => click_squares(tab, [:golem]))
  enter(other, "Booked", :devil, komenskeho)
  expect tab.texts(role(:alert)) == ["This browser couldn't save your plan."]
  expect penciled(tab).size == 2 and tally_of(tab, :devil)[0] == "1 class (25 children)"
}

test "what's unsaved outlasts storage that's emptied or damaged, and can then be saved" {
  tab = open_tab("/")
  click_squares(tab, [:devil])
  enter(tab, "Booked", :devil, komenskeho)
  while_full(tab, () => {
    enter(tab, "Booked", :devil, radnice)
    click_squares(tab, [:golem])
  })

  text = each<Str?>(none, "null")
  for key in ["plan", "answers"] { tab.store(:local, key, text) }
  enter(tab, "Declined", :devil, lesni)
  expect tab.count(role(:alert)) == 0 and tab.stored(:local, "answers.unread") == text
  tab.reload()
  expect penciled(tab).size == 2 and tally_of(tab, :devil)[0] == two_classes
}

test "an Undo that couldn't be saved is offered again, once it's dropped or after a reload" {
  tab = open_tab("/")
  click_squares(tab, [:golem, :robots], season: "2030/31")
  tab.click("Clear the plan")
  while_full(tab, () => tab.click("Undo"))
  expect tab.count("Undo") == 0
  if each(false, true) { tab.reload() } else { click_squares(open_tab("/"), [:faust]) }
  tab.click("Undo")
  expect penciled(tab)[..2] == others_revivals
}

fn stored_plan(tab: BrowserTab) -> Plan {
  json.decode<Plan>(tab.stored(:local, "plan") else panic("a plan is saved"))
}

fn stored_answers(tab: BrowserTab) -> AnswerLedger {
  json.decode<AnswerLedger>(tab.stored(:local, "answers") else panic("answers are saved"))
}

fn with_booking(take ledger: AnswerLedger, class_id: Str) -> AnswerLedger {
  expect ledger.set(on_record(class_id), :devil, 2027, :booked)
  ledger
}

// Another tab has saved two revivals and a booking. This one can undo a clear of a third revival.
fn open_with_saved_work() -> BrowserTab {
  after = `{"revivals":[{"play":"devil","season":2027},{"play":"robots","season":2027}]}`
  before = after.replace("]", `,{"play":"fox","season":2027}]`)
  open_with_saved(
    "/?district=woods",
    after,
    answers: json.encode(with_booking(AnswerLedger(), "2024-komenskeho-A")),
    undo: "\{\"steps\":[\{\"cause\":\"cleared\",\"before\":{before},\"after\":{after}\}]\}",
  )
}

// None of these asks for anything to go for good, so long as each suggestion or clear is undone.
type Deed = pencil | book | move | suggest | clear | undo | reload

fn Deed.do_in(self, tab: BrowserTab, class: Str) {
  match self {
    :pencil => click_squares(tab, [:golem])
    :book => press_if_offered(tab, "Who to invite", "Booked: Kate and the Devil for {class}")
    :move => press_if_offered(tab, "Box office", put_off)
    :suggest => press_if_offered(tab, "Plan", "Suggest a plan")
    :clear => press_if_offered(tab, "Plan", "Clear the plan")
    :undo => press_if_offered(tab, "Plan", "Undo")
    :reload => tab.reload()
  }
}

fn bookings_in(ledger: AnswerLedger) -> List<(Text, Int)> {
  var found = List<(Text, Int)>()
  for id, replies in ledger.by_class {
    for answer in replies.answers { found.push((id, answer.season)) }
  }

  found.sorted()
}

// The plan and the answers differ from what a new tab shows just if this one warns of that.
fn expect_warning_just_if_unsaved(tab: BrowserTab) {
  is_warned = tab.is_visible("This browser couldn't save your plan.")
    or tab.is_visible("This browser couldn't save the teachers' answers.")
  shown = work_shown(tab)
  fresh = open_tab("/?district=woods")
  expect is_warned == (shown != work_shown(fresh))
  fresh.close()
}

fn work_shown(tab: BrowserTab) -> (List<Text>, List<Text>) {
  tab.click("Plan")
  squares = tab.texts(css(".slot"))
  tab.click("Box office")
  (squares, named(tab))
}

// The Fireflies is in the suggestion too, so undoing one that was never saved could take it away.
const fireflies = Revival { play: :fireflies, season: 2027 }

test "whatever a tab failed to save, and whatever it does next, another tab's work stays" {
  set_time_limit(120s)
  tab = open_with_saved_work()
  failed = each(Deed.all.filter(it => it != :reload))
  while_full(tab, () => failed.do_in(tab, lesni))
  (is_booking, is_heard) = (each(false, true), each(false, true))
  if is_booking {
    ledger = with_booking(stored_answers(tab), "2024-radnice-A")
    tab.store(:local, "answers", json.encode(ledger), is_heard: is_heard)
  } else {
    longer = Plan { revivals: stored_plan(tab).revivals + [fireflies] }
    tab.store(:local, "plan", json.encode(longer), is_heard: is_heard)
  }

  each(Deed.all).do_in(tab, "3.B of ZŠ Lesní")
  undo_everything(tab)

  // A move takes every booking along, and leaves nothing in the old season.
  (kept, booked) = (stored_plan(tab), bookings_in(stored_answers(tab)))
  [run] = kept.revivals.filter(it => it.play == :devil) else panic("the play is in one season")
  expect booked.all(((_, season)) => season == run.season)
  expect booked.has(("2024-komenskeho-A", run.season)) and kept.has(:robots, 2027)
  expect if is_booking {
    booked.has(("2024-radnice-A", run.season))
  } else {
    kept.revivals.has(fireflies)
  }

  // A tab that was frozen catches up when it's shown again.
  tab.hide()
  tab.show()
  expect_warning_just_if_unsaved(tab)
}
