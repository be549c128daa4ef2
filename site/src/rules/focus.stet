// What the director is looking at. It's kept in the page's address, so it can be sent as a link.
import ./calendar { Season }
import ./classes { Class }
import ./plays { Play }
import ./town { District }

pub table Topic | title: Str {
  audience      | "Audience"
  rivals        | "Rivals"
  plan          | "Plan"
  invite        | "Who to invite"
  box_office    | "Box office"
}

// With no district, it's the whole town.
pub data Focus {
  plays: List<Play> = [:devil],
  district: District? = none,
  season: Season = calendar.next_season,
  class_id: Text = "",
  topic: Topic = :audience,
}

// Anyone can edit an address, so a part that makes no sense gets its usual value.
pub fn Focus.read(query: fn(Str) -> Text?) -> Focus {
  claim result.plays.all_distinct(play => play)

  usual = Focus {}
  Focus {
    plays: query("plays").map(text => read_plays(text)) else usual.plays,
    district: District.from_name(query("district") else ""),
    season: Season.of((query("season") else "").to_int() else 0) else usual.season,
    class_id: query("class") else usual.class_id,
    topic: Topic.from_name(query("topic") else "") else usual.topic,
  }
}

fn read_plays(text: Str) -> List<Play> {
  claim result.all_distinct(play => play)

  Play.all.filter(play => text.split('.').list().has(play.name))
}

pub fn Focus.address(self) -> Href {
  plays = @plays.map(play => "{play.name}").join(".")
  "?plays={plays}&district={@district?.name else "all"}&season={@season}&class={@class_id}&topic={@topic.name}"
}

pub fn Focus.set_play(edit self, play: Play, is_chosen: Bool) {
  claim every other: Play {
    @plays.has(other) == if other == play { is_chosen } else { (old @plays).has(other) }
  }

  @plays = Play.all.filter(other => if other == play { is_chosen } else { @plays.has(other) })
}

pub fn in_district(classes: [Class], district: District?) -> List<Class> {
  claim if district is none { result == classes }
  claim if district is some(chosen) {
    result == classes.filter(class => class.school.district == chosen)
  }

  classes.filter(class => district is none or class.school.district == district)
}

// Between them, the districts have every class of the town, and have it just as often.
pub proof fn districts_divide_the_town(classes: [Class], class: Class) {
  claim every district: District {
    in_district(classes, district).count_of(class)
      == if district == class.school.district { classes.count_of(class) } else { 0 }
  }
}

expect read_plays("golem.hamlet.fox.golem") == [:fox, :golem]
expect read_plays("") == []

test "the page reads back any focus from the address that it writes for it" (
  plays: List<Play>,
  district: District?,
  season: Season,
  topic: Topic,
) {
  chosen = Play.all.filter(play => plays.has(play))
  focus = Focus { plays: chosen, district, season, class_id: "2024-lesni-B", topic }
  parts = "{focus.address()}"[1..].split('&').list().map(part => part.cut('='))
  expect Focus.read(
    name => parts.first_where(part => part.0 == name).map(part => "{part.1 else ""}")
  ) == focus
}
