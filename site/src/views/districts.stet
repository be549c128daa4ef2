// Where the fresh classes are, and which districts turned out the last time.
import icons { Icon }
import ../rules/audience { Audience }
import ../rules/calendar { Season }
import ../rules/focus { in_district }
import ../rules/plays { Play }
import ../rules/readiness { ready_percent }
import ../rules/town { District }
import ../state
import ./words

// A district's outline on the map, and where its label goes, in percent across and down.
data Plot { outline: Literal, left: Int, top: Int }

table plot(district: District) -> Plot {
  :woods    => Plot { outline: "M14 40L70 10L196 14L210 96L170 150L30 140z", left: 18, top: 30 }
  :castle   => Plot { outline: "M196 14L330 6L420 24L396 104L300 118L210 96z", left: 51, top: 23 }
  :estate   => Plot { outline: "M420 24L572 16L592 120L560 160L430 164L396 104z", left: 83, top: 33 }
  :old_town => Plot { outline: "M210 96L300 118L396 104L430 164L372 236L240 244L170 150z", left: 50, top: 66 }
  :mills    => Plot { outline: "M30 140L170 150L240 244L130 262L22 246L8 190z", left: 18, top: 75 }
  :ponds    => Plot { outline: "M430 164L560 160L590 220L548 262L430 260L372 236z", left: 82, top: 79 }
}

table landmark(district: District) -> icons.Drawing {
  :woods    => icons.trees
  :castle   => icons.castle
  :estate   => icons.building
  :old_town => icons.drama
  :mills    => icons.wheat
  :ponds    => icons.fish
}

fn audience_in(district: District, plays: [Play], season: Season) -> Audience {
  audience.count(in_district(state.town_classes, district), plays, season)
}

fn toggle(district: District) {
  state.choose_district(if state.district == district { none } else { district })
}

pub view Districts() {
  <div class="pair">
    <TownMap/>
    <Turnout/>
  </div>
}

view TownMap() {
  <section class="sheet">
    <header>
      <hgroup>
        <h2>"Where the fresh audience lives"</h2>
        <p>
          "Children as {calendar.label(state.season)} opens. Click a district to look at it alone."
        </p>
      </hgroup>
    </header>
    <div class="map">
      <svg viewBox="0 0 600 270" aria-hidden="true">
        for district in District.all {
          percent = audience_in(district, state.chosen_plays, state.season).percent_fresh()
          <path
            class="plot"
            role="presentation"
            class.short={percent < ready_percent}
            class.dimmed={state.district is some(chosen) and chosen != district}
            d={plot(district).outline}
            on.click={toggle(district)}
          />
        }
        <path class="river" d="M4 136L170 150L210 96L300 118L396 104L430 164L596 159"/>
      </svg>
      for district in District.all { <MapLabel district={district}/> }
    </div>
    <ul class="legend" aria-label="Key to the map">
      <li class="fresh">"{ready_percent}% fresh or more"</li>
      <li class="short">"Under {ready_percent}% fresh"</li>
    </ul>
  </section>
}

view MapLabel(district: District) {
  live found = audience_in(district, state.chosen_plays, state.season)

  <button
    id="map-{district.name}"
    class="plain place"
    style.left="{plot(district).left}%"
    style.top="{plot(district).top}%"
    aria-pressed={state.district == district}
    on.click={toggle(district)}
  >
    <strong><Icon name={landmark(district)}/>{district.title}</strong>
    <span>"{@found.fresh.children.with_commas()} fresh · {@found.percent_fresh()}%"</span>
  </button>
}

view Turnout() {
  <section class="sheet">
    <header><h2>"Attendance by district"</h2></header>
    if state.plan.last_run(state.chosen_plays, state.season) is some(run) {
      // A chosen play that was resting then had no seats to fill.
      staged = state.chosen_plays.filter(play => state.plan.stages(play, run))
      titles = staged.map(play => "{play.title}").join(" or ")
      at = if calendar.is_ahead(run) { "at" } else { "to" }
      <p class="run">
        "Fresh children {words.who_came(run)} {at} {titles} in {calendar.label(run)}."
      </p>
      <ul class="turnout">
        for district in District.all {
          <TurnoutRow district={district} found={audience_in(district, staged, run)}/>
        }
      </ul>
    } else {
      <p class="empty">"No chosen play has been staged by {calendar.label(state.season)}."</p>
    }
  </section>
}

view TurnoutRow(district: District, found: Audience) {
  (came, fresh) = (found.came.children, found.fresh.children)

  <li id="turnout-{district.name}" class.chosen={state.district == district}>
    <span>{district.title}</span>
    <span class="count">"{came.with_commas()} of {fresh.with_commas()}"</span>
    <span class="meter"><span style.width="{audience.percent(came, fresh)}%"></span></span>
  </li>
}
