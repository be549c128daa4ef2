import test_tabs { BrowserTab, css, open_tab, role, wait }

with test_tabs

// Presses a key, and returns whether it took the focus to something that has a tip.
fn press_and_read_tip(tab: BrowserTab, key: Str, width: Int, height: Int) -> Bool {
  tab.press(key)
  wait(1s)
  if tab.count(css("[data-tip]:focus")) == 0 {
    expect tab.texts(role(:tooltip)) == []
    return false
  }

  expect tab.texts(role(:tooltip)) == [tab.attribute(css(":focus"), "data-tip") else ""]
  tip = tab.bounding_box(role(:tooltip))
  expect tip.x >= 0.0 and tip.x + tip.width <= F64(width)
  expect tip.y >= 0.0 and tip.y + tip.height <= F64(height)
  true
}

test "wherever a key takes the focus, its tip can be read, whether or not anything scrolled" {
  set_time_limit(120s)
  (width, height) = each((1280, 1400), (1280, 720), (1280, 260), (390, 300))
  (topic, start, keys, tips) = each(
    ("audience", "#cell-2027-6", "tab tab tab shift+tab shift+tab shift+tab up up up left", 9),
    ("rivals", "#pair-fox-fireflies", "shift+tab tab tab shift+tab", 3),
    ("rivals", "#pair-golem-robots", "tab tab tab tab", 4),
  )

  tab = open_tab("/?topic={topic}")
  tab.resize(width, height)
  tab.focus(css(start))
  var read = 0
  for key in keys.words() {
    if press_and_read_tip(tab, key, width, height) { read += 1 }
  }

  expect read == tips
}

test "the tip that comes after a scroll goes on Escape, a press, the wheel or Back" {
  tab = open_tab("/")
  tab.resize(1280, 720)

  // This leaves the pointer resting on the grid, which mustn't take the tip from the focus.
  tab.click(css("#cell-2020-9"))
  tab.press("tab")
  wait(1s)
  expect tab.bounding_box(css(".theater")).y < 0.0
  expect tab.texts(role(:tooltip)) == [tab.name_of(css("#pool [data-season='2020']"))]
  match each("escape", "press", "wheel", "back") {
    "escape" => tab.press("escape")
    "press" => tab.click(css("h3", text: "The fresh pool"))
    "wheel" => tab.scroll_by(css("h3", text: "The fresh pool"), 0.0, 5.0)
    else => tab.back()
  }

  wait(1s)
  expect tab.texts(role(:tooltip)) == []
}
