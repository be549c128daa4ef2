import test_tabs { BrowserTab, css, open_tab }
import ../rules/focus { Topic }

with test_tabs

fn covers_nothing(tab: BrowserTab) -> Bool {
  notice = tab.bounding_box(css(".undo-notice"))
  rest =
    tab.bounding_boxes(css(".theater, .repertoire, [role=tablist], [role=tabpanel], .footnote"))
  rest.size == 5 and not rest.any(box => box.overlaps(notice))
}

test "the notice comes into sight, and covers nothing in any topic" {
  (width, height) = each((1280, 800), (390, 800), (390, 300))
  tab = open_tab("/?topic=plan")
  tab.resize(width, height)
  tab.click("Suggest a plan")
  (notice, toolbar) = (tab.bounding_box(css(".undo-notice")), tab.bounding_box(css(".toolbar")))
  expect notice.y >= toolbar.y + toolbar.height and notice.y + notice.height <= F64(height)
  for topic in Topic.all {
    tab.click(topic.title)
    expect covers_nothing(tab) and not tab.overflows_horizontally(css("html"))
    tab.focus(css("[role=tabpanel]"))
    tab.press("end")
    expect covers_nothing(tab)
  }
}

test "F8 takes the focus to Undo, and it goes back afterward" {
  tab = open_tab("/?topic=plan")
  tab.press_in("Suggest a plan", "enter")
  tab.press("F8")
  expect tab.is_focused("Undo")
  tab.press("enter")
  expect tab.count(css(".slot[aria-pressed=true]")) == 0 and tab.is_focused("Suggest a plan")
}
