// Every play's runs and rests, with the seasons ahead open for the director to pencil in.
import icons { Icon }
import ../rules/audience
import ../rules/calendar { Season }
import ../rules/plays { Play }
import ../rules/readiness
import ../state
import ./heads { Emblem }
import ./undo_notice
import ./words

pub view Planner() {
  fn clear() {
    state.clear_plan()
    undo_notice.bring_into_sight()
  }

  fn suggest() {
    state.suggest_plan()
    undo_notice.bring_into_sight()
  }

  <section class="sheet">
    <header>
      <hgroup>
        <h2>"Pencil in the seasons ahead"</h2>
        <p>
          "Each square has the share of the play's audience that's fresh. Click one to stage the "
          "play, and see what that does to its later seasons and to its rivals."
        </p>
      </hgroup>
      <div class="row">
        <button class="ghost" disabled={state.plan.revivals.is_empty()} on.click={clear()}>
          "Clear the plan"
        </button>
        <button class="primary" on.click={suggest()}>
          <Icon name={icons.wand_sparkles}/>"Suggest a plan"
        </button>
      </div>
    </header>
    <div class="plan">
      <Headings/>
      for play in Play.all { <PlayRow play={play}/> }
      <Totals/>
    </div>
    <ul class="legend">
      <li class="came">"On stage, with the children expected"</li>
      <li class="fresh">"Ready, at {readiness.ready_percent}% fresh or more"</li>
      <li class="seen">"Needs more rest"</li>
    </ul>
  </section>
}

view Headings() {
  <div class="line headings">
    <span class="name"></span>
    <span class="record">
      <span>{calendar.label(calendar.first_season)}</span>
      <span>{calendar.label(calendar.last_recorded)}</span>
    </span>
    for season in calendar.seasons_ahead {
      <button
        class="plain"
        aria-label="Season {calendar.label(season)}"
        aria-pressed={season == state.season}
        on.click={state.choose_season(season)}
      >
        {words.short_season(season)}
      </button>
    }
  </div>
}

view PlayRow(play: Play) {
  <div class="line" class.chosen={state.chosen_plays.has(play)} id="plan-{play.name}">
    <span class="name"><Emblem play={play}/><span>{play.title}</span></span>
    <span class="record">
      for season in calendar.seasons if not calendar.is_ahead(season) {
        <PastSeason play={play} season={season}/>
      }
    </span>
    for season in calendar.seasons_ahead { <Slot play={play} season={season}/> }
  </div>
}

view PastSeason(play: Play, season: Season) {
  live found = audience.count(state.classes, [play], season)

  is_staged = state.plan.stages(play, season)
  came = if is_staged { ", and {words.children(@found.came.children)} came" } else { "" }

  <span
    class="past"
    class.staged={is_staged}
    class.ready={readiness.is_ready(@found)}
    data-tip="{calendar.label(season)}: {@found.percent_fresh()}% fresh{came}"
  ></span>
}

view Slot(play: Play, season: Season) {
  live found = audience.count(state.classes, [play], season)
  live is_penciled = state.plan.has(play, season)

  <button
    class="plain slot"
    class.ready={readiness.is_ready(@found)}
    aria-label="{play.title} in {calendar.label(season)}"
    aria-description="{@found.percent_fresh()}% fresh"
    aria-pressed={@is_penciled}
    on.click={state.pencil(play, season, not @is_penciled)}
  >
    <span class="percent">"{@found.percent_fresh()}%"</span>
    if @is_penciled {
      <strong><Icon name={icons.pencil}/>{@found.came.children.with_commas()}</strong>
    }
  </button>
}

view Totals() {
  <div class="line totals">
    <span class="caption">"Children expected, each counted once"</span>
    for season in calendar.seasons_ahead {
      <strong>{audience.count(state.classes, Play.all, season).came.children.with_commas()}</strong>
    }
  </div>
}
