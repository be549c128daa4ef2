// The grade-by-year grid, with a dot for every class in every season.
import ../rules/audience { Standing }
import ../rules/calendar { Grade, Season }
import ../rules/year_groups { Cell }
import ../state
import ./seating { Seating, cell_height, cell_width }
import ./words

pub view Grid() {
  <div class="grid" role="group" aria-label="Grades by season">
    for grade in reverse 1..=calendar.top_grade {
      <div class="by-season">
        <span class="axis" class.suited={state.chosen_plays.any(play => play.suits(grade))}>
          "Grade {grade}"
        </span>
        for season in calendar.seasons { <GridCell grade={grade} season={season}/> }
      </div>
    }
  </div>
}

view GridCell(grade: Grade, season: Season) {
  live cell = year_groups.cell(state.classes, state.chosen_plays, grade, season)
  live layout = Seating(@cell.seats.size)

  <button
    id="cell-{season}-{grade}"
    class="plain cell"
    class.now={season == state.season}
    class.ahead={calendar.is_ahead(season)}
    aria-label={describe(@cell)}
    data-tip={describe(@cell)}
    on.click={state.choose_season(season)}
  >
    <svg viewBox="0 0 {cell_width} {cell_height}" aria-hidden="true">
      for standing in Standing.all if @cell.seats.has(standing) {
        <path
          data-standing={standing.name}
          d={@layout.dots(@cell.seats, standing)}
          stroke-width={@layout.pitch * dot_size(standing)}
        />
      }
    </svg>
  </button>
}

// The dots differ in size as well as color, so the pattern shows to someone who is color-blind.
table dot_size(standing: Standing) -> F64 {
  :came      => 0.98
  :untapped  => 0.76
  :seen      => 0.52
  :wrong_age => 0.22
}

fn describe(cell: Cell) -> Text {
  place = "Grade {cell.grade} in {calendar.label(cell.season)}"
  if cell.audience.right_age() == 0 { return "{place}: not the right age" }
  (fresh, came) = (cell.audience.fresh, cell.audience.came.classes)
  pool =
    "{fresh.classes} of {words.classes(cell.seats.size)} fresh ({words.children(fresh.children)})"
  if came == 0 { "{place}: {pool}" } else { "{place}: {pool}, {came} {words.came(cell.season)}" }
}
