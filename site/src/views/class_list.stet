// The fresh classes by name, to search, sort and download.
import browser
import icons { Icon }
import extra/data_table
import ../rules/calendar
import ../rules/counting { count_all }
import ../rules/invitations { Invitation }
import ../state
import ./answering { Answers }
import ./grid
import ./words

pub view ClassList() {
  live rows = invitations.list(state.classes, state.plan, state.chosen_plays, state.season)
  live columns = [
    data_table.column("school", "School"),
    data_table.column("class", "Class"),
    data_table.column("district", "District"),
    data_table.column("children", "Children", numeric: true),
    data_table.column("fresh_for", "Fresh for"),
    data_table.column("last_visit", "Last visit"),
    // If the list were sorted or searched by this, a row would move as it was answered.
    data_table.column("answer", "Answer", searchable: false, has_data: false),
  ]
  live table = data_table.table(@rows, row => row.id, @columns, default_sort: "class")

  fn download() {
    text = invitations.to_csv(@table.matching_rows())
    Files.download(File([text], "invitations-{state.season}.csv"))
  }

  pool = state.chosen_audience.fresh

  <section class="sheet class-list">
    <header>
      <hgroup>
        <h2>
          "{pool.classes.with_noun("fresh class", "fresh classes")} in {calendar.label(state.season)}"
        </h2>
        <p>
          "That's {words.children(pool.children)}. Click a school to follow its class up the grid."
        </p>
      </hgroup>
      <div class="row">
        <data_table.Search table={@table} label="Search the classes"/>
        <button disabled={@table.total == 0} on.click={download()}>
          <Icon name={icons.download}/>"Download CSV"
        </button>
      </div>
    </header>
    <LeftOut/>
    <data_table.Table
      table={@table}
      label="Fresh classes"
      empty="No class is fresh for the chosen plays."
    >
      view cell(row, field) {
        match field {
          "school" => <FollowButton row={row}/>
          "answer" => if not row.questions.is_empty() {
            <Answers key={state.season} row={row} season={state.season}/>
          }
          else => "{@table.cell_text(row, field)}"
        }
      }
    </data_table.Table>
    <data_table.Footer table={@table}/>
  </section>
}

view LeftOut() {
  live classes = invitations.left_out(state.classes, state.chosen_plays, state.season)

  if @classes.is_empty() { return }

  <p class="left-out">
    "Left out: {words.classes_and_children(count_all(@classes))} that would be fresh but "
    "for visits expected under your plan."
  </p>
}

view FollowButton(row: Invitation) {
  fn follow() {
    state.follow_on_grid(row.id)
    grid.focus_cursor()
  }

  <button class="link" aria-label="Follow {row.class} of {row.school}" on.click={follow()}>
    {row.school}
  </button>
}
