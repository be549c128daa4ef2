import test_tabs { css, open_tab }
import ../model
import ../reading { chosen_titles, styled_number }
import ../scenes { open_with_plan, scenes }

with test_tabs

test "each square has the classes that are fresh for both of its plays" {
  tab = open_tab("/?district=estate&season=2025")
  tab.click("Rivals")
  all = model.at_school(2025, district: :estate)
  for one in Play.all {
    shared = Play.all.map(other => all.count(p => p.is_fresh([one]) and p.is_fresh([other])))
    expect tab.texts(css("[id^=pair-{one.name}-]"))
      == shared.map(n => if n > 0 { "{n}" } else { "" })
  }
}

test "the rivals are ranked by how much of the pool they want" {
  tab = open_tab("/?plays=fox&topic=rivals")
  all = model.at_school(2027).filter(p => p.is_fresh([:fox]))
  ranked: List<Play> = [:fireflies, :gingerbread, :kasparek, :goldenhair, :devil]
  expect tab.texts(css(".rival .title")) == ranked.map(play => "{play.title}")
  expect tab.texts(css(".rival strong"))
    == ranked.map(play => "{all.count(p => p.is_fresh([play]))}")
  expect tab.texts(css(".rival:has(.badge.success) .title"))
    == ["The Fireflies", "The Gingerbread Cottage", "Kate and the Devil"]
  expect styled_number(tab, ".rival:last-child .meter span")
    == F64(100 * all.count(p => p.is_fresh([:devil])) / all.size)
}

test "a square chooses its pair, and one on the diagonal chooses a single play" {
  tab = open_tab("/?topic=rivals")
  tab.click(css("#pair-golem-goblin"))
  expect chosen_titles(tab) == ["The Golem", "The Water Goblin"]
  tab.click(css("#pair-faust-faust"))
  expect tab.is_visible("Doctor Faust is ready to return")
}

test "the whole repertoire has no rivals" {
  tab = open_tab("/?topic=rivals&plays={Play.all.map(play => "{play.name}").join(".")}")
  expect tab.is_visible("No other play wants these classes.")
}

test "a district's rivals for several plays share classes with any of them" {
  tab = open_tab("/?topic=rivals&plays=goblin.faust&district=mills&season=2025")
  pool = model.at_school(2025, district: :mills).filter(p => p.is_fresh([:goblin, :faust]))
  expect tab.texts(css(".rival .title")).first() == "R.U.R."
  expect tab.texts(css(".rival strong")).first() == "{pool.count(p => p.is_fresh([:robots]))}"
  expect tab.texts(css(".rival:has(.badge.danger) .title")).sorted()
    == ["Princess Goldenhair", "R.U.R.", "The Golem"]
}

test "with a plan, no square counts a class that will have seen either play" {
  scene = each(scenes)
  (tab, all) = (scene.open("rivals"), scene.classes())
  for one in Play.all {
    shared = Play.all.map(other => all.count(p => p.is_fresh([one]) and p.is_fresh([other])))
    expect tab.texts(css("[id^=pair-{one.name}-]"))
      == shared.map(n => if n > 0 { "{n}" } else { "" })
  }
}

test "with a plan, the rivals compete for what's left of the pool" {
  scene = each(scenes)
  (tab, pool) = (scene.open("rivals"), scene.pool())
  others = Play.all.filter(play => not scene.plays.has(play))
  wanted = others.map(play => (play, pool.count(p => p.is_fresh([play]))))
  ranked = wanted.filter(((_, shared)) => shared > 0).sorted_by(((_, shared)) => -shared)
  expect tab.texts(css(".rival .title")) == ranked.map(((play, _)) => "{play.title}")
  expect tab.texts(css(".rival strong")) == ranked.map(((_, shared)) => "{shared}")
  expect styled_number(tab, ".rival:first-child .meter span") == F64(100 * ranked[0].1 / pool.size)
  expect tab.has_text(css("hgroup", showing: "Closest rivals"), "Of the {pool.size} classes fresh")
}

test "a rival that's penciled in for the season is marked as on stage" {
  tab = open_with_plan("/?topic=rivals&plays=kasparek&season=2028")
  expect tab.texts(css(".rival:has(.badge.danger) .title")).sorted()
    == ["Kate and the Devil", "The Fireflies"]
}

test "a square for the plays that are chosen already adds no step for Back" {
  tab = open_tab("/?topic=rivals")
  (first, second) = each(("faust-faust", "faust-faust"), ("golem-goblin", "goblin-golem"))
  tab.click(css("#pair-{first}"))
  tab.click(css("#pair-{second}"))
  tab.back()
  expect chosen_titles(tab) == ["Kate and the Devil"]
}

test "a square's shade is its share of the largest pool" {
  tab = open_tab("/?topic=rivals")
  all = model.at_school(2027)
  largest = Play.all.map(play => all.count(p => p.is_fresh([play]))).max() else 0
  for other in Play.all {
    shared = all.count(p => p.is_fresh([:devil]) and p.is_fresh([other]))
    expect styled_number(tab, "#pair-devil-{other.name}") == F64(100 * shared / largest)
  }
}

test "with no play, there's no question about its classes" {
  tab = open_tab("/?topic=rivals")
  tab.click("Include Kate and the Devil")
  expect tab.is_visible("Choose a play to meet its rivals.")
  expect not tab.has_text(css("main"), "Of the 0 classes")
}

test "the panel asks about the chosen plays' classes or asks for a play, and never both" {
  plays = each("", "hamlet", "devil", "devil.golem")
  tab = open_with_plan("/?topic=rivals&plays={plays}&season={each(2014, 2029)}")
  has_play = tab.count(css(".repertoire .chosen")) > 0
  expect tab.has_text(css("main"), "could go to another play instead?") == has_play
  expect tab.is_visible("Choose a play to meet its rivals.") == not has_play
}
