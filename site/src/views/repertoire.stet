// Every play, grouped by whether it's ready to return in the chosen season.
import ../rules/calendar
import ../rules/readiness { Outlook, Verdict }
import ../state
import ./heads { Emblem }
import ./words

table Group       | title: Str {
  on_stage        | "On stage"
  ready           | "Ready to return"
  resting         | "Needs more rest"
  before_premiere | "Yet to premiere"
}

table group_of(verdict: Verdict) -> Group {
  :on_stage        => :on_stage
  :ready           => :ready
  :resting(_)      => :resting
  :before_premiere => :before_premiere
}

pub view Repertoire() {
  <aside class="repertoire" aria-label="Repertoire">
    <header>
      <h2>"The repertoire in {calendar.label(state.season)}"</h2>
      <p>"Click a play, or tick several to pool them."</p>
    </header>
    <div class="groups">
      for group in Group.all {
        members = state.outlooks.filter(outlook => group_of(outlook.verdict) == group)
        if members.is_empty() { continue }
        <section data-group={group.name}>
          <h3>{group.title}</h3>
          <ul>
            for outlook in members { <PlayRow outlook={outlook}/> }
          </ul>
        </section>
      }
    </div>
  </aside>
}

view PlayRow(outlook: Outlook) {
  live play = outlook.play
  live is_chosen = state.chosen_plays.has(@play)

  percent = outlook.audience.percent_fresh()

  <li class.chosen={@is_chosen} data-play={@play.name}>
    <button class="plain" aria-label="Show {@play.title}" on.click={state.choose_plays([@play])}>
      <Emblem play={@play}/>
      <span class="title">{@play.title}</span>
      <small class="note">"{words.grades(@play)} · {note(outlook)}"</small>
      <span class="share">"{percent}%"</span>
      <span class="meter"><span style.width="{percent}%"></span></span>
    </button>
    <input
      type="checkbox"
      aria-label="Include {@play.title}"
      checked={@is_chosen}
      on.change={state.set_play(@play, checked)}
    />
  </li>
}

fn note(outlook: Outlook) -> Text {
  match outlook.verdict {
    :resting(some(season)) => "until {calendar.label(season)}"
    :resting(none) => "past {calendar.label(calendar.last_season)}"
    else => "{outlook.audience.fresh.children.with_commas()} fresh"
  }
}
