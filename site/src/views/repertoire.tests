import test_tabs { css, open_tab }
import ../model
import ../reading { chosen_titles, plays_in_group, styled_number }
import ../rules/answer_ledger { AnswerLedger }
import ../rules/plays { Play }
import ../rules/program { Plan }
import ../scenes { scenes }

with test_tabs

test "the plays that are ready are those with four fifths of their audience fresh" {
  tab = open_tab("/")
  ready = Play.all.filter(play => model.percent_fresh(model.at_school(2027), [play]) >= 80)
  expect plays_in_group(tab, "ready").sorted() == ready.map(play => "{play.title}").sorted()
  expect plays_in_group(tab, "ready").first() == "Kate and the Devil"
  expect plays_in_group(tab, "resting").size == 12 - ready.size
  expect plays_in_group(tab, "resting")[..3]
    == ["R.U.R.", "Princess Goldenhair", "Budulínek and the Fox"]
  expect tab.texts(css("[data-play=golem] .note")) == ["grades 4–8 · until 2029/30"]
}

test "each play's share follows the season and the district" {
  tab = open_tab("/")
  tab.type("Season", "2019/20")
  tab.click("Podhradí")
  for play in Play.all {
    percent = model.percent_fresh(model.at_school(2019, district: :castle), [play])
    expect tab.texts(css("[data-play={play.name}] .share")) == ["{percent}%"]
    expect styled_number(tab, "[data-play={play.name}] .meter span") == F64(percent)
  }

  fresh = model.children(model.at_school(2019, district: :castle), p => p.is_fresh([:faust]))
  expect tab.texts(css("[data-play=faust] .note")) == ["grades 7–9 · {fresh} fresh"]

  expect plays_in_group(tab, "on_stage").sorted()
    == ["Doctor Faust", "Greedy Otesánek", "Princess Goldenhair", "The Fireflies"]
}

test "a click chooses one play, a tick adds another, and Back undoes each" {
  tab = open_tab("/")
  tab.click("Show The Golem")
  tab.click("Show The Golem")
  tab.click("Include R.U.R.")
  tab.reload()
  expect chosen_titles(tab) == ["R.U.R.", "The Golem"]
  tab.back()
  expect chosen_titles(tab) == ["The Golem"]
  tab.back()
  expect chosen_titles(tab) == ["Kate and the Devil"]
}

test "with a plan, each play has the share and the verdict that the plan would leave it" {
  scene = each(scenes)
  tab = scene.open("plan")
  so_far = Plan { revivals: model.sample_plan.revivals.filter(it => it.season < scene.season) }
  ledger = if scene.has_answers { model.sample_answers } else { AnswerLedger() }
  rested = model.roll(so_far, ledger: ledger)
    .filter(p => scene.district is none or scene.district == p.district)
  for play in Play.all {
    percents = calendar.seasons.map(
      season => (season, model.percent_fresh(rested.filter(p => p.season == season), [play]))
    )

    percent = model.percent_fresh(scene.classes(), [play])
    is_staged = model.sample_plan.revivals.any(it => it.play == play and it.season == scene.season)
    verdict = if is_staged { "on_stage" } else if percent >= 80 { "ready" } else { "resting" }
    expect tab.texts(css("[data-group={verdict}] [data-play={play.name}] .share")) == ["{percent}%"]
    if verdict != "resting" { continue }
    until = percents.first_where(((season, share)) => season > scene.season and share >= 80)
    wait = until.map(((season, _)) => "until {season}/{season - 1999}") else "past 2032/33"
    expect tab.texts(css("[data-play={play.name}] .note"))[0].ends_with(" · {wait}")
  }
}

test "a play that must rest past the last season comes after one that has a season to return in" {
  tab = open_tab("/?topic=plan")
  for play in [Play.devil, Play.fox] { tab.click("{play.title} in 2030/31") }
  tab.type("Season", "2031/32")
  expect plays_in_group(tab, "resting") == ["Budulínek and the Fox", "Kate and the Devil"]
  expect tab.texts(css("[data-group=resting] .note"))
    == ["grades 1–2 · until 2032/33", "grades 2–6 · past 2032/33"]
}
