import test_tabs { css, open_tab, role, wait }

with test_tabs

test "the tip that comes after a scroll goes on Escape, a press, the wheel or Back" {
  tab = open_tab("/")
  tab.resize(1280, 720)

  // This leaves the pointer resting on the grid, which mustn't take the tip from the focus.
  tab.click(css("#cell-2020-9"))
  tab.press("tab")
  wait(1s)
  expect tab.bounding_box(css(".theater")).y < 0.0
  expect tab.texts(role(:tooltip)) == [tab.name_of(css("#pool [data-season='2020']"))]
  match each("escape", "press", "wheel", "back") {
    "escape" => tab.press("escape")
    "press" => tab.click(css("h3", text: "The fresh pool"))
    "wheel" => tab.scroll_by(css("h3", text: "The fresh pool"), 0.0, 5.0)
    else => tab.back()
  }

  wait(1s)
  expect tab.texts(role(:tooltip)) == []
}
