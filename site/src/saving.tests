// What's kept, and what the page says, when a save fails.
import test_tabs { BrowserTab, open_tab }
import ./entering { click_squares, enter }
import ./reading { figures, revivals }

with test_tabs

const komenskeho = "4.A of ZŠ Komenského"
const radnice = "4.A of ZŠ U Radnice"
const lesni = "2.A of ZŠ Lesní"
const put_off = "Put off to 2028/29: Kate and the Devil"
const two_classes = "2 classes (48 children)"
const others_revivals: List<Text> = ["The Golem in 2030/31", "R.U.R. in 2030/31"]

fn while_full(tab: BrowserTab, steps: fn()) {
  tab.set_storage_full(true)
  steps()
  tab.set_storage_full(false)
}

fn press_if_offered(tab: BrowserTab, topic: Str, target: Str) {
  tab.click(topic)
  if tab.count(target) == 1 and tab.is_enabled(target) { tab.click(target) }
}

fn penciled(tab: BrowserTab) -> List<Text> {
  tab.click("Plan")
  revivals(tab)
}

test "a move after a failed save keeps the bookings that another tab has saved" {
  tab = open_tab("/")
  click_squares(tab, [:devil, :golem])
  while_full(tab, () => enter(tab, "Booked", :devil, lesni))
  other = open_tab("/?plays=golem")
  for class in [komenskeho, radnice] { enter(other, "Booked", :golem, class) }
  tab.click("Box office")
  tab.click(put_off)
  expect figures(other, :golem)[0] == two_classes
  for either in [tab, other] {
    either.reload()
    expect figures(either, :golem)[0] == two_classes
    expect penciled(either) == ["Kate and the Devil in 2028/29", "The Golem in 2027/28"]
  }
}

test "a move after a failed save takes along a booking that another tab has saved" {
  tab = open_tab("/")
  click_squares(tab, [:devil])
  while_full(tab, () => enter(tab, "Declined", :devil, lesni))
  other = open_tab("/")
  enter(other, "Booked", :devil, komenskeho)
  tab.click("Box office")
  tab.click(put_off)
  for either in [tab, other] {
    either.reload()
    expect penciled(either) == ["Kate and the Devil in 2028/29"]
    either.click("Next season")
    expect figures(either, :devil)[0] == "1 class (25 children)"
  }
}

// The first tab couldn't save a square, and the second has saved two since.
fn open_with_rival_plans() -> (BrowserTab, BrowserTab) {
  tab = open_tab("/")
  while_full(tab, () => click_squares(tab, [:devil]))
  other = open_tab("/")
  click_squares(other, [:golem, :robots], season: "2030/31")
  (tab, other)
}

test "a move after a failed save keeps the revivals that another tab has saved" {
  (tab, other) = open_with_rival_plans()
  press_if_offered(tab, "Box office", put_off)
  expect penciled(other) == others_revivals
  for either in [tab, other] {
    either.reload()
    expect penciled(either) == others_revivals
  }
}

test "Undo after a failed save brings back the revivals that another tab has saved" {
  (tab, other) = open_with_rival_plans()
  for target in [each("Suggest a plan", "Clear the plan"), "Undo"] { tab.click(target) }
  for either in [tab, other] {
    expect penciled(either) == others_revivals
    either.reload()
    expect penciled(either) == others_revivals
  }
}
