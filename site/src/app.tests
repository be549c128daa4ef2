// The page as a whole. Each panel's tests are beside it, in views/.
import test_tabs { css, open_tab }
import ./reading { chosen_titles }

with test_tabs

test "a mangled address shows what it can" {
  tab = open_tab("/?plays=golem.hamlet.golem&district=atlantis&season=99999999999999999999")
  expect chosen_titles(tab) == ["The Golem"] and tab.is_visible("The repertoire in 2027/28")
  expect tab.texts(css(".districts [aria-pressed=true]")) == ["Whole town"]
}

test "every topic fits a phone" {
  tab = open_tab("/?plays=fox.sharpsight.golem.faust")
  tab.resize(360, 740)
  for topic in Topic.all {
    tab.click(topic.title)
    expect not tab.overflows_horizontally(css("html"))
  }
}

test "clicking about at random never breaks the page" {
  set_time_limit(120s)
  open_tab("/?topic={each(Topic.all).name}").run_random_steps(40)
}
