// The top of the page: the chosen puppets, and the verdict on them in a sentence.
import icons { Icon }
import ../rules/audience { Audience }
import ../rules/calendar { Season }
import ../rules/plays { Play }
import ../rules/readiness { Outlook }
import ../state
import ./marionette { Marionette }
import ./penciling { CantRubOut }
import ./words

pub view Stage() {
  <header class="theater">
    <div class="valance">
      <h1>"When to Revive a Play"</h1>
      <p><span lang="cs">"Divadlo Nitka"</span> ", the puppet theater of Loutkov"</p>
    </div>
    <div class="scene">
      <div class="puppets" class.crowded={state.chosen_plays.size > 3}>
        for play in state.chosen_plays { <Marionette play={play}/> }
      </div>
      <div class="verdict" aria-live="polite">
        match state.chosen_plays {
          [] => <NoPlay/>
          [play] => for outlook in state.outlooks if outlook.play == play {
            <OnePlay outlook={outlook}/>
          }
          else => <SeveralPlays/>
        }
      </div>
      if not state.chosen_plays.is_empty() { <Figures found={state.chosen_audience}/> }
    </div>
  </header>
}

view NoPlay() {
  <h2>"The stage is empty"</h2>
  <p class="detail">"Choose a play from the repertoire to see who hasn't seen it yet."</p>
}

view OnePlay(outlook: Outlook) {
  (play, found) = (outlook.play, outlook.audience)

  <p class="kicker"><span lang="cs">{play.czech_title}</span> " · {words.grades(play)}"</p>
  <h2>"{play.title} {headline(outlook, state.season)}"</h2>
  <p class="detail">
    "At the start of {calendar.label(state.season)}, it's new to "
    "{found.fresh.children.with_commas()} of the {words.children(found.right_age())} of its age in "
    "{words.place(state.district)}."
    if outlook.last_run is some(season) {
      mark = if calendar.is_ahead(season) { " (penciled in)" } else { "" }
      " Its previous season: {calendar.label(season)}{mark}."
    }
  </p>
  if calendar.is_ahead(state.season) {
    <PencilButton key={(play, state.season)} play={play} season={state.season}/>
  }
}

view PencilButton(play: Play, season: Season) {
  var was_refused = false
  live is_penciled = state.plan.has(play, season)

  task forget_refusal {
    run while not state.booked_revivals.has(play, season)

    @was_refused = false
  }

  <button
    class="pencil small"
    on.click={@was_refused = not state.pencil(play, season, not @is_penciled)}
  >
    <Icon name={if @is_penciled { icons.eraser } else { icons.pencil }}/>
    "{if @is_penciled { "Rub out" } else { "Pencil in" }} for {calendar.label(season)}"
  </button>
  if @was_refused {
    <CantRubOut class="refusal" play={play} season={season}/>
  }
}

fn headline(outlook: Outlook, season: Season) -> Text {
  match outlook.verdict {
    :ready => "is ready to return"
    :resting(some(until)) => "should rest until {calendar.label(until)}"
    :resting(none) => "should rest past {calendar.label(calendar.last_season)}"
    :before_premiere => "has yet to premiere"
    :on_stage if calendar.is_ahead(season) => "is penciled in"
    :on_stage => "is on stage"
  }
}

view SeveralPlays() {
  live plays = state.chosen_plays
  live added_up =
    state.outlooks.filter(it => @plays.has(it.play)).sum(it => it.audience.fresh.children)
  live repeats = audience.contested(state.classes, @plays, state.season)

  pool = state.chosen_audience.fresh.children

  <p class="kicker">"{words.place(state.district)} · {calendar.label(state.season)}"</p>
  <h2>"{@plays.size} plays are fresh to {words.children(pool)} between them"</h2>
  <p class="detail">
    if @repeats == 0 {
      "No class is fresh for more than one of them, so they don't compete."
    } else {
      "They compete for {words.classes(@repeats)}. Each of those is counted once here, where adding "
      "up the plays would promise {words.children(@added_up)}."
    }
  </p>
}

view Figures(found: Audience) {
  <dl class="figures">
    <div class="lead"><dt>"fresh"</dt><dd>"{found.percent_fresh()}%"</dd></div>
    <div><dt>"fresh classes"</dt><dd>{found.fresh.classes}</dd></div>
    if found.came.classes > 0 {
      outcome = if calendar.is_ahead(state.season) { "are expected" } else { "came that season" }
      <div><dt>"of them {outcome}"</dt><dd>{found.came.classes}</dd></div>
    } else {
      <div><dt>"seen it already"</dt><dd>{found.seen.classes}</dd></div>
    }
  </dl>
}
