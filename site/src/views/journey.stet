// One class's nine years at school, as a staircase, with the plays that it saw on each step.
import ../rules/audience { Standing }
import ../rules/calendar { Season }
import ../rules/classes { Class }
import ../state
import ./heads { Emblem }
import ./words

pub view Journey(class: Class) {
  <section class="sheet journey">
    <header>
      <hgroup>
        <h2>"One class's story"</h2>
        <p>
          "These {words.children(class.children)} from {class.school.district.title} are on the "
          "gold thread above. Each step has what they saw, and where they stood with "
          "{words.selection(state.chosen_plays)}."
        </p>
      </hgroup>
      <select aria-label="Class to follow" value={class.id()} on.change={state.follow(value)}>
        for other in state.classes if other.started == class.started key other.id() {
          <option value={other.id()}>"{other.school.title}, class {other.letter}"</option>
        }
      </select>
    </header>
    <ol>
      for grade in 1..=calendar.top_grade { <Step class={class} grade={grade}/> }
    </ol>
  </section>
}

view Step(class: Class, grade: Int) {
  year = Int(class.started) + grade - 1

  <li style.--step={grade} class.now={year == state.season}>
    <div class="visits">
      for visit in class.visits if visit.season == year key visit.play {
        is_booked = class.is_booked(visit.play, visit.season)
        is_expected = class.is_only_expected(visit)
        <span class="visit" class.booked={is_booked} class.expected={is_expected}>
          <Emblem play={visit.play}/>
          <span>
            <span class="title">{visit.play.title}</span>
            if is_booked { " " <span class="mark">"(booked)"</span> }
            if is_expected { " " <span class="mark">"(expected)"</span> }
          </span>
        </span>
      }
    </div>
    <div class="tread">
      <span class="when"><strong>{class.name_in(year)}</strong> " {calendar.label(year)}"</span>
      if Season.of(year) is some(season) {
        standing = audience.standing(class, state.chosen_plays, season)
        <small data-standing={standing.name}>{describe(class, standing, season)}</small>
      } else {
        <small>
          if year < calendar.first_season { "no theater yet" } else { "too far ahead" }
        </small>
      }
    </div>
  </li>
}

fn describe(class: Class, standing: Standing, season: Season) -> Str {
  match standing {
    :came if state.chosen_plays.any(play => class.is_booked(play, season)) => "booked"
    :came => words.came(season)
    :untapped => "fresh"
    :seen => "seen it already"
    :wrong_age => "wrong age"
  }
}
