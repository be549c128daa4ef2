import ./answers { Answer, Replies }
import ./examples { class_of, six_classes }
import ./program { Revival }
import ./town { School }

test "each fresh class is invited once, to just the plays that are new to it" {
  found = list(six_classes(), Plan {}, [:otesanek, :golem], 2025)
  expect found.map(row => "{row.class}, {row.children}: {row.fresh_for} ({row.last_visit})") == [
    "3.A, 2: Greedy Otesánek (never)",
    "4.A, 4: Greedy Otesánek; The Golem (never)",
    "5.A, 8: The Golem (2023/24)",
    "5.A, 16: Greedy Otesánek; The Golem (never)",
  ]
}

test "the last visit is the latest one to any play, before the season opens" {
  class = class_of(2020, 20, [(:devil, 2023), (:fox, 2020), (:otesanek, 2024), (:golem, 2025)])
  expect [2023, 2024, 2025].map(season => list([class], Plan {}, [:golem], season)[0].last_visit)
    == ["2020/21", "2023/24", "2024/25"]
}

test "a last visit that's only forecast says so" {
  class = class_of(2022, 20, [(:devil, 2026), (:goblin, 2027)])
  expect [2027, 2028].map(season => list([class], Plan {}, [:golem], season)[0].last_visit)
    == ["2026/27", "2027/28 (expected)"]
}

test "a last visit is marked booked if any visit of its season is" {
  var replies = Replies()
  expect replies.give(Answer { play: :devil, season: 2027, reply: :booked })
  expect replies.give(Answer { play: :faust, season: 2028, reply: :declined })
  var class = class_of(2022, 20, []).with_answers(replies)
  expect class.add_unbooked_visit(:goblin, 2027) and class.add_unbooked_visit(:robots, 2028)
  expect [2027, 2028, 2029].map(season => list([class], Plan {}, [:golem], season)[0].last_visit)
    == ["never", "2027/28 (booked)", "2028/29 (expected)"]
}

test "the file has each fact under its own heading, even a cell with a comma or a semicolon" {
  classes = [class_of(2021, 8, [(:otesanek, 2023)]), Class(:zamecka, 'B', 2023, 27)]
  expect csv.rows(to_csv(list(classes, Plan {}, [:sharpsight, :golem], 2025)), ';') == [
    ["School", "Class", "District", "Children", "Fresh for", "Last visit", "Answer"],
    ["ZŠ Lesní", "5.A", "Zálesí", "8", "Long, Broad and Sharpsight; The Golem", "2023/24", ""],
    ["ZŠ Zámecká", "3.B", "Podhradí", "27", "Long, Broad and Sharpsight", "never", ""],
  ]
}

test "every row of the file reads back as its seven cells" (
  school: School,
  children: u8,
  seen: List<Play>,
  plays: List<Play>,
  season: Season,
  penciled: List<Play>,
) {
  classes = List.filled_by(9, years => {
    var class = Class(school, 'A', u16(season - years), children)
    for play in seen {
      _ = class.add_unbooked_visit(play, max(season - 1, calendar.first_season))
    }

    class
  })

  plan = Plan { revivals: penciled.map(play => Revival { play, season }) }
  rows = list(classes, plan, plays, season)
  read_back = csv.rows(to_csv(rows), ';')
  expect read_back.size == rows.size + 1
  for at, row in rows {
    answer = row.questions.map(question => "{question.play.title}: no answer").join("; ")
    expect read_back[at + 1] == [
      row.school,
      row.class,
      row.district,
      "{row.children}",
      row.fresh_for,
      row.last_visit,
      answer,
    ]
  }
}
