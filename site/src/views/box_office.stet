// Who has booked, who has declined and who is only expected, at each play that's penciled in.
import extra/data_table
import ../rules/box_office { Entry, Tally }
import ../rules/calendar
import ../rules/counting { Count }
import ../rules/plays { Play }
import ../state
import ./heads { Emblem }
import ./rescheduling { Attempt, MoveButtons, MoveReport }
import ./words

pub view BoxOffice() {
  var latest_move: Attempt? = none
  live plays = state.plan.on_stage(state.season)

  season = calendar.label(state.season)

  <section class="sheet box-office">
    <header><h2>"The box office for {season} in {words.place(state.district)}"</h2></header>
    <MoveReport latest={edit @latest_move}/>
    if not calendar.is_ahead(state.season) {
      <p class="empty">"Answers are for the seasons ahead, and {season} is on record."</p>
    } else if @plays.is_empty() {
      <p class="empty">"Nothing is penciled in for {season}, so there's nothing to answer."</p>
    } else {
      <Tallies plays={@plays} latest_move={edit @latest_move}/>
    }
  </section>
  if calendar.is_ahead(state.season) and not @plays.is_empty() { <Answered plays={@plays}/> }
}

view Tallies(plays: List<Play>, edit latest_move: Attempt?) {
  live tallies = plays.map(play => box_office.tally(state.classes, play, state.season))

  // The bars share a scale, so that the plays can be compared.
  longest = @tallies
      .map(it => it.booked.children + it.declined.children + it.expected.children)
      .max()
    else 0

  <ul class="tallies">
    for tally in @tallies {
      <TallyRow tally={tally} longest={longest}>
        <MoveButtons play={tally.play} latest={edit @latest_move}/>
      </TallyRow>
    }
  </ul>
  <p class="total">
    "Booked in all, each counted once: "
    <strong>
      {words.classes_and_children(box_office.total_booked(state.classes, state.season))}
    </strong>
  </p>
}

view TallyRow(tally: Tally, longest: Int, children: view()) {
  <li id="tally-{tally.play.name}">
    <h3><Emblem play={tally.play}/>{tally.play.title}</h3>
    <dl>
      <div data-part="booked">
        <dt>"Booked"</dt><dd>{words.classes_and_children(tally.booked)}</dd>
      </div>
      <div data-part="declined">
        <dt>"Declined"</dt><dd>{words.classes_and_children(tally.declined)}</dd>
      </div>
      <div data-part="expected">
        <dt>"Only expected"</dt><dd>{words.classes_and_children(tally.expected)}</dd>
      </div>
    </dl>
    <div class="bar" aria-hidden="true">
      <BarPart part="booked" count={tally.booked} longest={longest}/>
      <BarPart part="declined" count={tally.declined} longest={longest}/>
      <BarPart part="expected" count={tally.expected} longest={longest}/>
    </div>
    children()
  </li>
}

view BarPart(part: Literal, count: Count, longest: Int) {
  if count.children == 0 { return }

  <span data-part={part} style.width="{100.0 * F64(count.children) / F64(longest)}%"></span>
}

view Answered(plays: List<Play>) {
  live rows = box_office.entries(state.classes, plays, state.season)
  live columns = [
    data_table.column("school", "School"),
    data_table.column("class", "Class"),
    data_table.column("children", "Children", numeric: true),
    data_table.column("title", "Play"),
    data_table.column("answer", "Answer"),
    data_table.actions_column("Take back", width: 112),
  ]
  live table = data_table.table(
    @rows,
    row => "{row.class_id} {row.play.name}",
    @columns,
    default_sort: "title",
  )

  // The focus comes here when its row is taken back.
  <section class="sheet answered" tabindex="-1">
    <header>
      <h2>"The classes that answered"</h2>
      <data_table.Search table={@table} label="Search the answers"/>
    </header>
    <data_table.Table
      table={@table}
      label="Answers"
      empty="No class has answered. Enter the teachers' answers under Who to invite."
    >
      view cell(row, field) {
        if field == "actions" { <TakeBack row={row}/> } else { "{@table.cell_text(row, field)}" }
      }
    </data_table.Table>
    <data_table.Footer table={@table}/>
  </section>
}

view TakeBack(row: Entry) {
  // The second half of a double click would land on the row that had moved up.
  <button
    class="small"
    aria-label="Take back: {row.title} for {row.class} of {row.school}"
    on.click={
      if event.click_count <= 1 { _ = state.answer(row.class_id, row.play, state.season, none) }
    }
  >
    "Take back"
  </button>
}
