// What the director is looking at. It's kept in the page's address, so it can be sent as a link.
import ./calendar { Season }
import ./classes { Class }
import ./plays { Play }
import ./town { District }

pub table Topic | title: Str {
  audience      | "Audience"
  rivals        | "Rivals"
  plan          | "Plan"
  invite        | "Who to invite"
}

// With no district, it's the whole town.
pub data Focus {
  plays: List<Play> = [:devil],
  district: District? = none,
  season: Season = calendar.next_season,
  class_id: Text = "",
  topic: Topic = :audience,
}

// Anyone can edit an address, so a part that makes no sense gets its usual value.
pub fn Focus.read(query: fn(Str) -> Text?) -> Focus {
  usual = Focus {}
  Focus {
    plays: query("plays").map(text => read_plays(text)) else usual.plays,
    district: District.from_name(query("district") else ""),
    season: Season.of((query("season") else "").to_int() else 0) else usual.season,
    class_id: query("class") else usual.class_id,
    topic: Topic.from_name(query("topic") else "") else usual.topic,
  }
}

fn read_plays(text: Str) -> List<Play> {
  Play.all.filter(play => text.split('.').list().has(play.name))
}

pub fn Focus.address(self) -> Href {
  plays = @plays.map(play => "{play.name}").join(".")
  "?plays={plays}&district={@district?.name else "all"}&season={@season}&class={@class_id}&topic={@topic.name}"
}

pub fn Focus.set_play(edit self, play: Play, is_chosen: Bool) {
  @plays = Play.all.filter(other => if other == play { is_chosen } else { @plays.has(other) })
}

pub fn in_district(classes: [Class], district: District?) -> List<Class> {
  classes.filter(class => district is none or class.school.district == district)
}

expect read_plays("golem.hamlet.fox.golem") == [:fox, :golem]
expect read_plays("") == []
