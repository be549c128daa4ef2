// Which plays compete for the same classes in the chosen season.
import ../rules/audience
import ../rules/calendar
import ../rules/plays { Play }
import ../rules/readiness { Rival }
import ../state
import ./heads { Emblem }
import ./words

pub view Rivals() {
  <div class="pair">
    <Matrix/>
    <ClosestRivals/>
  </div>
}

view ClosestRivals() {
  live rivals = readiness.rivals(state.classes, state.chosen_plays, state.season)
  live pool = state.chosen_audience.fresh.classes

  <section class="sheet">
    <header>
      <hgroup>
        <h2>"Closest rivals"</h2>
        if not state.chosen_plays.is_empty() {
          <p>
            "Of the {words.classes(@pool)} fresh for {words.selection(state.chosen_plays)}, how "
            "many could go to another play instead?"
          </p>
        }
      </hgroup>
    </header>
    if state.chosen_plays.is_empty() {
      <p class="empty">"Choose a play to meet its rivals."</p>
    } else if @rivals.is_empty() {
      <p class="empty">"No other play wants these classes."</p>
    } else {
      <ol>
        for rival in @rivals { <RivalRow rival={rival} pool={@pool}/> }
      </ol>
    }
  </section>
}

view RivalRow(rival: Rival, pool: Int) {
  <li class="rival">
    <Emblem play={rival.play}/>
    <span class="name">
      <span class="title">{rival.play.title}</span>
      if state.plan.stages(rival.play, state.season) {
        <span class="badge danger">"on stage"</span>
      } else if state.outlooks.any(it => it.play == rival.play and it.verdict == :ready) {
        <span class="badge success">"ready"</span>
      }
    </span>
    <strong>{rival.shared_classes}</strong>
    <span class="meter">
      <span style.width="{audience.percent(rival.shared_classes, pool)}%"></span>
    </span>
  </li>
}

view Matrix() {
  live counts = Play.all.map(
    one => Play.all.map(other => audience.shared(state.classes, one, other, state.season))
  )
  live largest = @counts.flatten().max() else 0

  <section class="sheet">
    <header>
      <hgroup>
        <h2>"Who wants the same classes?"</h2>
        <p>
          "Classes that are fresh for both plays in {calendar.label(state.season)}. The diagonal "
          "has each play's own. Click a square to choose the pair."
        </p>
      </hgroup>
    </header>
    <div class="matrix">
      <span></span>
      for play in Play.all { <span data-tip={play.title}><Emblem play={play}/></span> }
      for one in Play.all {
        <span class="heading" class.chosen={state.chosen_plays.has(one)}>
          <span>{one.title}</span>
          <Emblem play={one}/>
        </span>
        for other in Play.all {
          <Square
            one={one}
            other={other}
            shared={@counts[Int(one)][Int(other)]}
            largest={@largest}
          />
        }
      }
    </div>
  </section>
}

view Square(one: Play, other: Play, shared: Int, largest: Int) {
  label = if one == other {
    "{one.title} has {words.classes(shared)}"
  } else {
    "{one.title} and {other.title} share {words.classes(shared)}"
  }

  heat = audience.percent(shared, largest)

  <button
    id="pair-{one.name}-{other.name}"
    class="plain square"
    class.own={one == other}
    class.chosen={state.chosen_plays.has(one) and state.chosen_plays.has(other)}
    style.--heat="{heat}%"
    tabindex={if Int(one) < Int(other) and shared > 0 { 0 } else { -1 }}
    aria-label={label}
    data-tip={label}
    on.click={state.choose_plays([one, other])}
  >
    if shared > 0 { {shared} }
  </button>
}
