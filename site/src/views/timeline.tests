import test_tabs { open_blank_tab }

with test_tabs

test "a phone's grid scrolls to the chosen season" {
  tab = open_blank_tab()
  tab.resize(360, 740)
  tab.visit("/")
  for season in ["2027/28", "2013/14", "2032/33"] {
    tab.type("Season", season)
    heading = tab.bounding_box("Season {season}")
    expect heading.x > 60.0 and heading.x + heading.width < 360.0
  }
}
