// The grade-by-year grid, with a dot for every class in every season.
import ../rules/audience { Standing }
import ../rules/calendar { Grade, Season }
import ../rules/following
import ../rules/year_groups { Cell }
import ../state
import ./seating { Seating, cell_height, cell_width }
import ./words

// Of the grid's cells, only the one at this grade in the chosen season is a stop for the Tab key.
live cursor_grade = state.followed.map(class => following.nearest_grade(class, state.season)) else 1

// How far a key moves the cursor, in seasons and in grades.
table step_for(key: Str) -> (Int, Int)? {
  "ArrowLeft"  => (-1, 0)
  "ArrowRight" => (1, 0)
  "ArrowUp"    => (0, 1)
  "ArrowDown"  => (0, -1)
  else         => none
}

// Moves to a cell, and follows the class that has the same school and letter there.
fn move_cursor(to_season: Int, to_grade: Int) {
  season = Season.of(to_season) else return
  grade = Grade.of(to_grade) else return
  from = state.followed else return
  group = year_groups.in_grade(state.classes, grade, season)
  seat = group.find_where(class => class.school == from.school and class.letter == from.letter)
  state.follow_in(group[seat else 0].id(), season)
  focus_cursor()
}

pub fn focus_cursor() { Window.focus("cell-{state.season}-{@cursor_grade}") }

pub view Grid() {
  <div class="grid" role="group" aria-label="Grades by season. Use the arrow keys to move.">
    for grade in reverse 1..=calendar.top_grade {
      <div class="by-season">
        <span class="axis" class.suited={state.chosen_plays.any(play => play.suits(grade))}>
          "Grade {grade}"
        </span>
        for season in calendar.seasons { <GridCell grade={grade} season={season}/> }
      </div>
    }
  </div>
}

view GridCell(grade: Grade, season: Season) {
  live cell = year_groups.cell(state.classes, state.chosen_plays, grade, season)
  live layout = Seating(@cell.seats.size)
  live class_ids = year_groups.in_grade(state.classes, grade, season).map(class => class.id())
  live followed_seat = @class_ids.find(state.followed?.id() else "")

  fn pick(click: PointerEvent) {
    scale = cell_width / click.width
    pointed_at = @layout.nearest(@class_ids.size, click.x * scale, click.y * scale)

    // A click that's made by a key doesn't point at any dot.
    seat = (if click.click_count > 0 { pointed_at } else { @followed_seat }) else 0
    state.follow_in(@class_ids[seat], season)
  }

  fn move(press: KeyEvent) {
    // These are the browser's shortcuts, such as Alt and the left arrow for Back.
    if press.alt or press.ctrl or press.meta or press.shift { return }
    (across, up) = step_for(press.key) else return
    press.prevent_default()
    move_cursor(season + across, grade + up)
  }

  <button
    id="cell-{season}-{grade}"
    class="plain cell"
    class.now={season == state.season}
    class.ahead={calendar.is_ahead(season)}
    aria-label={describe(@cell)}
    data-tip={describe(@cell)}
    tabindex={if season == state.season and grade == @cursor_grade { 0 } else { -1 }}
    on.click={pick(event)}
    on.keydown={move(event)}
  >
    <svg viewBox="0 0 {cell_width} {cell_height}" aria-hidden="true">
      for standing in Standing.all if @cell.seats.has(standing) {
        <path
          data-standing={standing.name}
          d={@layout.dots(@cell.seats, standing)}
          stroke-width={@layout.pitch * dot_size(standing)}
        />
      }
      if @followed_seat is some(seat) {
        <Thread
          layout={@layout}
          seat={seat}
          goes_on={grade < calendar.top_grade and season < calendar.last_season}
        />
      }
    </svg>
  </button>
}

// Rings the followed class, and ties it to its seat of the next season, a grade higher.
view Thread(layout: Seating, seat: Int, goes_on: Bool) {
  (x, y) = layout.center(seat)

  if goes_on {
    <line class="thread" x1={x} y1={y} x2={x + cell_width} y2={y - cell_height}/>
  }
  <circle class="ring" cx={x} cy={y} r={layout.pitch * 0.5 + 1.2}/>
}

// The dots differ in size as well as color, so the pattern shows to someone who is color-blind.
table dot_size(standing: Standing) -> F64 {
  :came      => 0.98
  :untapped  => 0.76
  :seen      => 0.52
  :wrong_age => 0.22
}

fn describe(cell: Cell) -> Text {
  place = "Grade {cell.grade} in {calendar.label(cell.season)}"
  if cell.audience.right_age() == 0 { return "{place}: not the right age" }
  (fresh, came) = (cell.audience.fresh, cell.audience.came.classes)
  pool =
    "{fresh.classes} of {words.classes(cell.seats.size)} fresh ({words.children(fresh.children)})"
  if came == 0 { "{place}: {pool}" } else { "{place}: {pool}, {came} {words.came(cell.season)}" }
}
