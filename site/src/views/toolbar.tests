import test_tabs { BrowserTab, css, open_tab }
import ../reading { plays_in_group }
import ../rules/focus { Topic }
import ../scenes { open_with_answers }

with test_tabs

test "the seasons stop at each end" {
  tab = open_tab("/?season=2031")
  tab.click("Next season")
  expect tab.is_visible("The repertoire in 2032/33") and tab.is_disabled("Next season")
  tab.type("Season", "2014/15")
  tab.click("Previous season")
  expect tab.is_disabled("Previous season") and plays_in_group(tab, "before_premiere").size == 8
}

fn is_focus_below_toolbar(tab: BrowserTab) -> Bool {
  toolbar = tab.bounding_box(css(".toolbar"))
  tab.bounding_box(css(":focus")).y >= toolbar.y + toolbar.height
}

test "the arrow keys don't take the focus behind the toolbar" {
  tab = open_tab("/")
  tab.resize(1440, 800)
  tab.press_in(css("#cell-2027-6"), "tab")
  for key in ["shift+tab", "up", "up", "up"] { tab.press(key) }
  expect tab.is_focused(css("#cell-2027-9")) and is_focus_below_toolbar(tab)
}

test "going back through any topic's controls, the focus is never behind the toolbar" {
  set_time_limit(120s)
  topic = each(Topic.all)

  // The box office has no controls until there's a plan, and few until there are answers.
  tab = if topic == :box_office {
    open_with_answers("/?topic=box_office")
  } else {
    open_tab("/?topic={topic.name}")
  }

  // At the narrower width, the toolbar takes two rows.
  tab.resize(each(1440, 700), 400)
  tab.focus(css("[role=tab][aria-selected=true]"))
  for _ in 0..2 { tab.press("tab") }
  var stops = 0
  while stops < 40 and tab.count(css("[role=tabpanel] :focus")) == 1 {
    tab.press("tab")
    stops += 1
  }

  expect stops > 10
  for _ in 0..stops {
    tab.press("shift+tab")
    expect is_focus_below_toolbar(tab)
  }
}
