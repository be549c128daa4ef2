import csv
import test_tabs { BrowserTab, css, open_tab }
import ../entering { click_squares, enter, find_in_list, komenskeho }
import ../model { Pupils }
import ../rules/plays { Play }
import ../rules/town { District }
import ../scenes { Scene, open_with_plan, scenes }

with test_tabs

const headings: List<Text> = [
  "School", "Class", "District", "Children", "Fresh for", "Last visit", "Answer",
]

fn answer_of(pupils: Pupils, play: Play) -> Str {
  if pupils.booked.has(play) { return "booked" }
  if pupils.declined.has(play) { "declined" } else { "no answer" }
}

fn later_booking_of(pupils: Pupils, play: Play) -> Text {
  found = pupils.booked_later.first_where(it => it.play == play) else return ""
  " (booked for {found.season}/{found.season - 1999})"
}

fn expected_row(pupils: Pupils, plays: [Play]) -> List<Text> {
  [
    pupils.school,
    "{pupils.grade}.{pupils.letter}",
    "{pupils.district.title}",
    "{pupils.children}",
    plays.filter(play => pupils.is_fresh([play])).map(play => "{play.title}").join("; "),
    match pupils.last_came {
      none => "never"
      some(year) if pupils.had_last_booked => "{year}/{year - 1999} (booked)"
      some(year) => "{year}/{year - 1999}{if year >= 2027 { " (expected)" } else { "" }}"
    },
    plays
      .filter(play => pupils.is_fresh([play]) and pupils.on_offer.has(play))
      .map(play => "{play.title}: {answer_of(pupils, play)}{later_booking_of(pupils, play)}")
      .join("; "),
  ]
}

// The buttons that are pressed in a row, and the notes beside them, in the words of the download.
fn pressed_in(tab: BrowserTab, row: Int) -> Text {
  plays = "tbody tr:nth-child({row + 1}) .answers > div"
  List
    .filled_by(tab.count(css(plays)), at => {
      label = tab.name_of(css("{plays}:nth-child({at + 1}) [aria-pressed=true]"))
      (caption, about) = label.cut_text(": ")
      notes =
        tab.texts(css("{plays}:nth-child({at + 1}) .later")).map(it => " ({it.lower_ascii()})")
      "{(about else "").cut_text(" for ").0}: {caption.lower_ascii()}{notes.join("")}"
    })
    .join("; ")
}

// The rows of the table, from each of its pages in turn.
fn listed(tab: BrowserTab) -> List<List<Text>> {
  var rows = List<List<Text>>()
  loop {
    for at, cells in tab.texts(css("tbody tr > *")).chunks(headings.size) {
      answer = if cells[6].is_empty() { "" } else { pressed_in(tab, at) }
      rows.push(cells[..6].list() + [answer])
    }

    if tab.count("Next page") == 0 or tab.is_disabled("Next page") { return rows }
    tab.click("Next page")
  }
}

fn download(tab: BrowserTab) -> List<List<Text>> {
  tab.click("Download CSV")
  file = tab.downloads().last() else panic("a file was downloaded")
  csv.rows(file.text(), ';')
}

test "the list names each fresh class once" {
  plays: List<Play> = [:sharpsight, :golem]
  tab = open_tab("/?topic=invite&plays=sharpsight.golem&district=woods")
  fresh = model.at_school(2027, district: :woods).filter(p => p.is_fresh(plays))
  expect tab.texts(css(".class-list h2")) == ["{fresh.size} fresh classes in 2027/28"]
  expect tab.has_text(css(".class-list hgroup"), "That's {fresh.sum(p => p.children)} children.")
  column = [1, 2, 4].map(n => tab.texts(css("tbody tr > :nth-child({n})")))
  shown = List.filled_by(column[0].size, i => "{column[0][i]} {column[1][i]} {column[2][i]}")
  expect shown.sorted() == fresh.map(p => "{p.school} {p.grade}.{p.letter} {p.children}").sorted()
}

test "the download has every page of what the search finds" {
  tab = open_tab("/?topic=invite")
  fresh = model.at_school(2027).filter(p => p.is_fresh([:devil]))
  tab.click("Download CSV")
  tab.type("Search the classes", "lesni")
  tab.click("Download CSV")
  [whole, searched] = tab.downloads().map(file => file.text()) else panic("there are two files")
  rows = csv.rows(whole, ';')[1..].list()
  expect whole.starts_with("\u{feff}School;Class;")
  expect rows.size == fresh.size
  expect rows.sum(row => row[3].to_int() else 0) == fresh.sum(p => p.children)
  expect csv.rows(searched, ';').size - 1 == fresh.count(p => p.school == "ZŠ Lesní")
}

test "a school's name leads to its class on the grid" {
  tab = open_tab("/?topic=invite&district=woods")
  tab.click("Follow 3.B of ZŠ Lesní")
  expect tab.value("Class to follow") == "2025-lesni-B" and tab.is_focused(css("#cell-2027-3"))
}

test "with no play there's nobody to invite" {
  tab = open_tab("/?topic=invite&plays=")
  expect tab.is_visible("No class is fresh for the chosen plays.")
    and tab.is_disabled("Download CSV")
}

test "a class that's expected at a play isn't invited to it the next season" {
  tab = open_with_plan("/?topic=invite&plays=golem&season=2028&district=estate")
  of_age = model.as_planned(2028, district: :estate).filter(p => p.is_of_age([:golem]))
  last_season = model.as_planned(2027, district: :estate)
  expected = last_season.filter(p => p.comes([:golem]) and p.grade < 8)
  expect expected.size > 0
  for p in expected {
    expect tab.count("Follow {p.grade + 1}.{p.letter} of {p.school}") == 0
  }

  for p in of_age.filter(p => not p.has_seen.has(:golem)) {
    expect tab.count("Follow {p.grade}.{p.letter} of {p.school}") == 1
  }
}

test "with a plan, every cell of the list is right, and the download says the same" {
  scene = each(scenes)
  tab = scene.open("invite")
  rows = listed(tab)
  expect tab.texts(css("thead th")) == headings
  expect rows.sorted() == scene.pool().map(p => expected_row(p, scene.plays)).sorted()
  expect download(tab) == [headings] + rows
  expect tab.downloads()[0].name == "invitations-{scene.season}.csv"
}

test "the download is in the order that the list is sorted in" {
  tab = open_tab("/?topic=invite&district=mills")
  by_class = listed(tab)
  tab.click("Children")
  by_size = listed(tab)
  expect by_size != by_class and by_size.sorted() == by_class.sorted()
  expect download(tab) == [headings] + by_size
}

test "the download has semicolons between its columns, and keeps several plays in one cell" {
  tab = open_tab("/?topic=invite")
  tab.click("Include Long, Broad and Sharpsight")
  rows = download(tab)
  both = "Kate and the Devil; Long, Broad and Sharpsight"
  expect rows.size == 1 + 107 and rows.all(row => row.size == 7)
  expect rows.has(["ZŠ Komenského", "3.A", "Staré Město", "27", both, "2026/27", ""])
  expect rows == [headings] + listed(tab)
}

test "the download has an answer for each chosen play that's penciled in and fresh" {
  tab = open_tab("/?plays=devil.otesanek.golem")
  click_squares(tab, [:devil, :golem])
  enter(tab, "Booked", :devil, komenskeho)
  enter(tab, "Declined", :devil, "3.A of ZŠ Komenského")
  tab.type("Search the classes", "")
  rows = download(tab)
  expect rows.size == 1 + 122 and rows.all(row => row.size == 7)
  expect rows.has([
    "ZŠ Komenského",
    "4.A",
    "Staré Město",
    "25",
    "Kate and the Devil; Greedy Otesánek; The Golem",
    "2026/27",
    "Kate and the Devil: booked; The Golem: no answer",
  ])
  expect rows.count(row => row[6] == "Kate and the Devil: declined") == 1
  expect rows == [headings] + listed(tab)
}

fn open_with_later_booking() -> BrowserTab {
  tab = open_tab("/?season=2028")
  tab.click("Pencil in for 2028/29")
  enter(tab, "Booked", :devil, "5.A of ZŠ Komenského")
  for target in ["Previous season", "Pencil in for 2027/28"] { tab.click(target) }
  tab.type("Search the classes", "")
  tab
}

test "a class that's booked for a later season stays on the list, which says so" {
  tab = open_with_later_booking()
  rows = download(tab)[1..].list()
  expect rows.size == 101 and tab.is_visible("101 fresh classes in 2027/28")
  expect rows.filter(row => row[6] != "Kate and the Devil: no answer") == [
    [
      "ZŠ Komenského",
      "4.A",
      "Staré Město",
      "25",
      "Kate and the Devil",
      "2026/27",
      "Kate and the Devil: no answer (booked for 2028/29)",
    ],
  ]
  expect listed(tab) == rows
}

test "the note of a later booking fits a phone, just below its buttons" {
  tab = open_with_later_booking()
  tab.resize(390, 800)
  find_in_list(tab, komenskeho)
  expect tab.texts(css(".later")) == ["Booked for 2028/29"]
  note = tab.bounding_box(css(".later"))
  button = tab.bounding_box("Booked: Kate and the Devil for {komenskeho}")
  expect 0.0 <= note.y - (button.y + button.height) < 12.0
  expect note.x >= 0.0 and note.x + note.width <= 390.0
  expect not tab.overflows_horizontally(css("html"))
}

test "with many answers, each later booking is named beside its own play, and in the download" {
  scene = Scene {
    plays: [:devil, :otesanek, :golem],
    district: none,
    season: 2027,
    has_answers: true,
  }

  tab = scene.open("invite")
  rows = listed(tab)
  expect rows.sorted() == scene.pool().map(p => expected_row(p, scene.plays)).sorted()
  expect download(tab) == [headings] + rows
  for note in ["no answer (booked for 2028/29)", "declined (booked for 2030/31)"] {
    expect rows.any(row => row[6].contains(note))
  }
}

fn answer_cell(tab: BrowserTab) -> Text? {
  find_in_list(tab, komenskeho)
  download(tab).first_where(row => row[0] == "ZŠ Komenského" and row[1] == "4.A").map(row => row[6])
}

test "a later booking is named beside a decline too, until it's taken back" {
  tab = open_with_later_booking()
  enter(tab, "Declined", :devil, komenskeho)
  expect answer_cell(tab) == "Kate and the Devil: declined (booked for 2028/29)"
  expect tab.has_text(css("tbody"), "2028/29")
  for target in [
    "Box office",
    "Next season",
    "Take back: Kate and the Devil for 5.A of ZŠ Komenského",
    "Previous season",
  ] {
    tab.click(target)
  }

  expect answer_cell(tab) == "Kate and the Devil: declined"
  expect not tab.has_text(css("tbody"), "2028/29")
}

fn left_out(tab: BrowserTab) -> List<Text> { tab.texts(css(".left-out")) }

fn sentence(count: Str) -> List<Text> {
  ["Left out: {count} that would be fresh but for visits expected under your plan."]
}

test "the classes left out follow the season, the district and the plays, and not the search" {
  tab = open_tab("/?topic=invite")
  tab.click("Pencil in for 2027/28")
  expect listed(tab).size == 101 and left_out(tab) == []
  tab.click("Next season")
  expect download(tab).size == 1 + 53 and left_out(tab) == sentence("62 classes (1,412 children)")
  tab.click(css("#map-ponds"))
  expect download(tab).size == 1 + 6 and left_out(tab) == sentence("9 classes (192 children)")
  for target in ["Whole town", "Include The Golem"] { tab.click(target) }
  expect download(tab).size == 1 + 118 and left_out(tab) == sentence("16 classes (359 children)")
  for search in ["lesni", "no such school"] {
    tab.type("Search the classes", search)
    expect left_out(tab) == sentence("16 classes (359 children)")
  }
}

fn last_visit(rows: [List<Text>], school: Str, class: Str) -> Text? {
  rows.first_where(row => row[0] == school and row[1] == class).map(row => row[5])
}

test "next season, a class that declined is invited, and one that booked isn't left out" {
  tab = open_tab("/")
  tab.click("Pencil in for 2027/28")
  for school in ["U Radnice", "Komenského"] { enter(tab, "Booked", :devil, "4.A of ZŠ {school}") }
  enter(tab, "Declined", :devil, "3.A of ZŠ Komenského")
  tab.type("Search the classes", "")
  tab.click("Next season")
  rows = listed(tab)
  expect rows.size == 53 and tab.has_text(css(".class-list hgroup"), "That's 1,220 children.")
  expect rows.all(row => row[6] == "") and last_visit(rows, "ZŠ Komenského", "4.A") == "2026/27"
  expect left_out(tab) == sentence("60 classes (1,360 children)")
  tab.click("Show The Golem")
  for_golem = download(tab)
  for school in ["ZŠ U Radnice", "ZŠ Komenského"] {
    expect last_visit(rows, school, "5.A") is none
    expect last_visit(for_golem, school, "5.A") == "2027/28 (booked)"
  }

  expect last_visit(for_golem, "ZŠ Družstevní", "5.A") == "2027/28 (expected)"
}

test "a class that really saw the play is neither on the list nor left out" {
  tab = open_tab("/?topic=invite")
  for target in ["Show The Golem", "Pencil in for 2027/28", "Next season"] { tab.click(target) }
  of_age = model.at_school(2028).filter(p => p.is_of_age([:golem]))
  expect of_age.size == 115 and of_age.count(p => p.has_seen.has(:golem)) == 27
  expect listed(tab).size == 43 and left_out(tab) == sentence("45 classes (1,023 children)")
}

test "in every season, the list and those left out add up to the list with no visit expected" {
  scene = each(scenes)
  (tab, plays, district) = (scene.open("invite"), scene.plays, scene.district)
  for season in calendar.seasons {
    tab.type("Season", calendar.label(season))
    unplanned = if scene.has_answers {
      scene.classes_in(season, district).filter(p => p.may_be_fresh(plays))
    } else {
      model.at_school(season, district: district).filter(p => p.is_fresh(plays))
    }

    planned = scene.classes_in(season, district).filter(p => p.is_fresh(plays))
    missing = unplanned.size - planned.size
    children = (unplanned.sum(p => p.children) - planned.sum(p => p.children)).with_commas()
    expect tab.texts(css(".class-list h2"))[0].starts_with("{planned.size} fresh class")
    expect left_out(tab) == match missing {
      0 => []
      1 => sentence("1 class ({children} children)")
      else => sentence("{missing} classes ({children} children)")
    }
  }
}

test "one class that's left out is \"1 class\"" {
  var found = 0
  for district in District.all {
    for season in calendar.seasons_ahead {
      fresh = [
        model.at_school(season, district: district),
        model.as_planned(season, district: district),
      ].map(all => all.filter(p => p.is_fresh([:otesanek])))
      if fresh[0].size - fresh[1].size != 1 { continue }
      children = fresh[0].sum(p => p.children) - fresh[1].sum(p => p.children)
      tab = Scene { plays: [:otesanek], district, season }.open("invite")
      expect left_out(tab) == sentence("1 class ({children} children)")
      found += 1
    }
  }

  expect found > 0
}
