// Each warning about what's saved or counted has to be true of the tab that shows it.
import test_tabs { BrowserTab, css, open_tab, role }
import ./entering { click_squares, enter, penciled_for }
import ./reading { figures, nobody }

with test_tabs

const counts_none = "The teachers' saved answers couldn't be read, so none of them is counted."

const counts_old =
  "The teachers' saved answers couldn't be read, but this tab still counts those that it had."

const shows_old =
  "Your saved plan couldn't be read, but this tab still shows the revivals that it had."

test "a tab that's open when its work is damaged keeps it, and says so" {
  tab = open_tab("/")
  click_squares(tab, [:devil])
  for school in ["Komenského", "U Radnice"] { enter(tab, "Booked", :devil, "4.A of ZŠ {school}") }
  tab.store(:local, "answers", "null")
  expect figures(tab, :devil)[0] == "2 classes (48 children)"
  expect tab.texts(role(:alert)) == [counts_old]
  other = open_tab("/")
  expect figures(other, :devil)[0] == nobody and other.texts(role(:alert)) == [counts_none]
  enter(tab, "Booked", :devil, "2.A of ZŠ Lesní")
  for either in [tab, other] {
    expect figures(either, :devil)[0] == "3 classes (67 children)"
    expect either.count(role(:alert)) == 0
  }

  click_squares(tab, [:golem])
  tab.store(:local, "plan", "null")
  expect penciled_for(tab, 2027) == [:devil, :golem] and tab.texts(role(:alert)) == [shows_old]
}
