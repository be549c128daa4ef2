// The grid and the charts that share its seasons, so that one column runs down through them all.
import ../rules/calendar
import ../state
import ./charts { AttendanceChart, PoolChart }
import ./grid { Grid }
import ./words

// In pixels. On a narrow screen the seasons scroll sideways rather than shrink below this.
const narrowest_column = 36

pub view Timeline() {
  task keep_season_in_view {
    restart on state.season

    await next_draw()
    Window.scroll("seasons", (state.season - calendar.first_season - 4) * narrowest_column, 0)
  }

  <section class="sheet">
    <header>
      <hgroup>
        <h2>"Every class, growing up"</h2>
        <p>"Each dot is a class, which climbs a grade each season. Click one to follow it."</p>
      </hgroup>
      <Legend/>
    </header>
    <div id="seasons">
      <div style.min-width="{(calendar.seasons.size + 2) * narrowest_column}px">
        <SeasonHeadings/>
        <Grid/>
        <PoolChart/>
        <AttendanceChart/>
      </div>
    </div>
  </section>
}

view Legend() {
  <ul class="legend">
    <li class="fresh">"Fresh"</li>
    <li class="came">"Fresh, and came or is expected"</li>
    <li class="seen">"Seen it already"</li>
    <li class="wrong-age">"Wrong age"</li>
    if state.followed is some(class) {
      <li class="followed">"{class.school.title}, class {class.letter}"</li>
    }
  </ul>
}

// A season is underlined in red while a chosen play is on stage.
view SeasonHeadings() {
  <div class="by-season eras">
    <span class="axis"></span>
    <span class="recorded">"On record"</span>
    <span class="planned">"Ahead, as penciled in"</span>
  </div>
  <div class="by-season headings">
    <span class="axis"></span>
    for season in calendar.seasons {
      <button
        class="plain"
        class.staged={state.chosen_plays.any(play => state.plan.stages(play, season))}
        aria-label="Season {calendar.label(season)}"
        aria-pressed={season == state.season}
        on.click={state.choose_season(season)}
      >
        {words.short_season(season)}
      </button>
    }
  </div>
}
