// The page as a whole. Each panel's tests are beside it, in views/.
import test_tabs { css, open_tab }
import ./reading { chosen_titles, nobody, plays_in_group, tally_of }

with test_tabs

test "README.md's example runs as shown" {
  tab = open_tab("/")
  ready = plays_in_group(tab, "ready")
  expect ready.size == 5 and ready[0] == "Kate and the Devil"
  tab.click("Show Kate and the Devil")
  expect tab.texts(css(".figures .lead dd")) == ["87%"]
  expect tab.has_text(css(".verdict"), "it's new to 2,295 of the 2,616 children of its age")
  tab.click("Pencil in for 2027/28")
  expect tally_of(tab, :devil) == [nobody, nobody, "68 classes (1,549 children)"]
  tab.click("Who to invite")
  expect tab.is_visible("101 fresh classes in 2027/28")
  tab.type("Search the classes", "Komenského 4.A")
  expect tab.count(css("tbody tr")) == 1
  tab.click(css("button", text: "Booked"))
  expect tally_of(tab, :devil) == ["1 class (25 children)", nobody, "67 classes (1,524 children)"]
}

test "a mangled address shows what it can" {
  tab = open_tab("/?plays=golem.hamlet.golem&district=atlantis&season=99999999999999999999")
  expect chosen_titles(tab) == ["The Golem"] and tab.is_visible("The repertoire in 2027/28")
  expect tab.texts(css(".districts [aria-pressed=true]")) == ["Whole town"]
}

test "every topic fits a phone" {
  tab = open_tab("/?plays=fox.sharpsight.golem.faust")
  tab.resize(360, 740)
  for topic in Topic.all {
    tab.click(topic.title)
    expect not tab.overflows_horizontally(css("html"))
  }
}

test "clicking about at random never breaks the page" {
  set_time_limit(120s)
  open_tab("/?topic={each(Topic.all).name}").run_random_steps(40)
}
