// Two bar charts, with a bar for each of the grid's seasons.
import ../rules/audience { Audience }
import ../rules/calendar { Season }
import ../rules/classes { Class }
import ../rules/plays { Play }
import ../rules/program
import ../rules/readiness
import ../state
import ./words

fn by_season(classes: [Class], plays: [Play]) -> List<(Season, Audience)> {
  calendar.seasons.map(season => (season, audience.count(classes, plays, season)))
}

live chosen_by_season = by_season(state.classes, state.chosen_plays)

// Everyone who came to anything, each counted once.
live visitors = by_season(state.classes, Play.all).map(((_, found)) => found.came.children)

pub view PoolChart() {
  top = axis_top(@chosen_by_season.map(((_, found)) => found.right_age()))

  // A pool of several plays can be mostly fresh when none of them is ready.
  is_one_play = state.chosen_plays.size == 1

  <ChartTitle title="The fresh pool">
    "Children of the right age as each season opens."
    if is_one_play { " A play is ready from {readiness.ready_percent}% fresh." }
  </ChartTitle>
  <div class="by-season chart" id="pool">
    <Axis top={top}/>
    for (season, found) in @chosen_by_season key season {
      <Column season={season} tip={describe_pool(found)}>
        <Bar kind="seen" value={found.right_age()} top={top}/>
        <Bar kind="fresh" value={found.fresh.children} top={top}/>
        if found.right_age() > 0 {
          <span class="figure" class.ready={is_one_play and readiness.is_ready(found)}>
            "{found.percent_fresh()}%"
          </span>
        }
      </Column>
    }
  </div>
}

fn describe_pool(found: Audience) -> Text {
  "{found.fresh.children.with_commas()} of {words.children(found.right_age())} fresh"
}

pub view AttendanceChart() {
  top = axis_top(@visitors)

  <ChartTitle title="Attendance">
    "Children who came to {words.selection(state.chosen_plays)}, out of all who came to the theater."
  </ChartTitle>
  <div class="by-season chart short" id="attendance">
    <Axis top={top}/>
    for index, (season, found) in @chosen_by_season key season {
      (came, everyone) = (found.came.children, @visitors[index])
      tip = "{came.with_commas()} of the {words.children(everyone)} {words.who_came(season)}"
      <Column season={season} tip={if everyone > 0 { tip } else { "no visits" }}>
        <Bar kind="everyone" value={everyone} top={top}/>
        <Bar kind="came" value={came} top={top}/>
        if came > 0 { <span class="figure attended">{came.with_commas()}</span> }
        if season == program.closed_season { <span class="figure">"closed"</span> }
      </Column>
    }
  </div>
}

view ChartTitle(title: Str, children: view()) {
  <div class="chart-title"><h3>{title}</h3><p>children()</p></div>
}

view Axis(top: Int) {
  <span class="axis"><span>{top.with_commas()}</span><span>"0"</span></span>
}

view Column(season: Season, tip: Str, children: view()) {
  label = "{calendar.label(season)}: {tip}"

  // The keyboard chooses a season above, and stops only at that season's column, for its tooltip.
  <button
    class="plain column"
    class.now={season == state.season}
    class.ahead={calendar.is_ahead(season)}
    tabindex={if season == state.season { 0 } else { -1 }}
    data-season={season}
    aria-label={label}
    data-tip={label}
    on.click={state.choose_season(season)}
  >
    children()
  </button>
}

// A column's bars all stand on the axis, with each part in front of its whole.
view Bar(kind: Literal, value: Int, top: Int) {
  <span class="bar" data-kind={kind} style.--share={F64(value) / F64(top)}></span>
}

// A round number that no bar is taller than.
fn axis_top(values: [Int]) -> Int {
  tallest = max(1, values.max() else 0)
  step = if tallest > 1000 { 500 } else { 100 }
  tallest.ceil_div(step) * step
}

expect axis_top([]) == 100 and axis_top([300, 20]) == 300 and axis_top([2501]) == 3000
