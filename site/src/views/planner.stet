// Every play's runs and rests, with the seasons ahead open for the director to pencil in.
import icons { Icon }
import ../rules/audience
import ../rules/calendar { Season }
import ../rules/plays { Play }
import ../rules/program { Revival }
import ../rules/readiness
import ../state
import ./heads { Emblem }
import ./penciling { CantRubOut }
import ./undo_notice
import ./words

pub view Planner() {
  var refused: Revival? = none

  fn toggle(play: Play, season: Season) {
    is_done = state.pencil(play, season, not state.plan.has(play, season))
    @refused = if is_done { none } else { Revival { play, season } }
  }

  fn clear() {
    state.clear_plan()
    undo_notice.bring_into_sight()
  }

  fn suggest() {
    state.suggest_plan()
    undo_notice.bring_into_sight()
  }

  <section class="sheet">
    <header>
      <hgroup>
        <h2>"Pencil in the seasons ahead"</h2>
        <p>
          "Each square has the share of the play's audience that's fresh. Click one to stage the "
          "play, and see what that does to its later seasons and to its rivals."
        </p>
      </hgroup>
      <div class="row">
        <button class="ghost" disabled={not state.can_clear} on.click={clear()}>
          "Clear the plan"
        </button>
        <button class="primary" on.click={suggest()}>
          <Icon name={icons.wand_sparkles}/>"Suggest a plan"
        </button>
      </div>
    </header>
    <div class="plan">
      <Headings/>
      for play in Play.all {
        <PlayRow play={play} on.toggle={toggle(play, value)}/>
        if @refused is some(revival) and revival.play == play {
          <CantRubOut class="alert danger" play={play} season={revival.season}/>
        }
      }
      <Totals/>
    </div>
    <ul class="legend">
      <li class="came">"On stage, with the children expected"</li>
      <li class="booked">"On stage with bookings, so it can't be rubbed out"</li>
      <li class="fresh">"Ready, at {readiness.ready_percent}% fresh or more"</li>
      <li class="seen">"Needs more rest"</li>
    </ul>
  </section>
}

view Headings() {
  <div class="line headings">
    <span class="name"></span>
    <span class="record">
      <span>{calendar.label(calendar.first_season)}</span>
      <span>{calendar.label(calendar.last_recorded)}</span>
    </span>
    for season in calendar.seasons_ahead {
      <button
        class="plain"
        aria-label="Season {calendar.label(season)}"
        aria-pressed={season == state.season}
        on.click={state.choose_season(season)}
      >
        {words.short_season(season)}
      </button>
    }
  </div>
}

view PlayRow(play: Play, on.toggle: Season) {
  <div class="line" class.chosen={state.chosen_plays.has(play)} id="plan-{play.name}">
    <span class="name"><Emblem play={play}/><span>{play.title}</span></span>
    <span class="record">
      for season in calendar.seasons if not calendar.is_ahead(season) {
        <PastSeason play={play} season={season}/>
      }
    </span>
    for season in calendar.seasons_ahead {
      <Slot play={play} season={season} on.toggle={on.toggle(season)}/>
    }
  </div>
}

view PastSeason(play: Play, season: Season) {
  live found = audience.count(state.classes, [play], season)

  is_staged = state.plan.stages(play, season)
  came = if is_staged { ", and {words.children(@found.came.children)} came" } else { "" }

  <span
    class="past"
    class.staged={is_staged}
    class.ready={readiness.is_ready(@found)}
    data-tip="{calendar.label(season)}: {@found.percent_fresh()}% fresh{came}"
  ></span>
}

view Slot(play: Play, season: Season, on.toggle) {
  live found = audience.count(state.classes, [play], season)
  live is_penciled = state.plan.has(play, season)
  live is_booked = state.booked_revivals.has(play, season)

  <button
    class="plain slot"
    class.ready={readiness.is_ready(@found)}
    class.booked={@is_booked}
    aria-label="{play.title} in {calendar.label(season)}"
    aria-description="{@found.percent_fresh()}% fresh{if @is_booked { ", with bookings" } else { "" }}"
    aria-pressed={@is_penciled}
    on.click={on.toggle()}
  >
    <span class="percent">"{@found.percent_fresh()}%"</span>
    if @is_penciled {
      <strong>
        <Icon name={if @is_booked { icons.lock } else { icons.pencil }}/>
        {@found.came.children.with_commas()}
      </strong>
    }
  </button>
}

view Totals() {
  <div class="line totals">
    <span class="caption">"Children expected, each counted once"</span>
    for season in calendar.seasons_ahead {
      <strong>{audience.count(state.classes, Play.all, season).came.children.with_commas()}</strong>
    }
  </div>
}
