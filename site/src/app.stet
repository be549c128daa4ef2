// A dashboard for a puppet theater, which shows when each play has a fresh audience again.
import site
import widgets/tabs
import ./rules/focus { Topic }
import ./rules/calendar
import ./rules/readiness
import ./saving
import ./state
import ./views/box_office { BoxOffice }
import ./views/class_list { ClassList }
import ./views/districts { Districts }
import ./views/journey { Journey }
import ./views/planner { Planner }
import ./views/repertoire { Repertoire }
import ./views/rivals { Rivals }
import ./views/stage { Stage }
import ./views/timeline { Timeline }
import ./views/tips { Tips }
import ./views/toolbar { Toolbar }
import ./views/undo_notice { UndoNotice }

const config = site.Config { base: "./" }

view Page() {
  <Stage/>
  <div class="house">
    <Repertoire/>
    <main>
      <Toolbar/>
      if saving.is_plan_unsaved {
        <p class="alert danger" role="alert">"This browser couldn't save your plan."</p>
      }
      if saving.is_undo_unsaved {
        <p class="alert danger" role="alert">
          "This browser couldn't save the steps for Undo, so a reload may lose them."
        </p>
      }
      if saving.is_plan_unreadable {
        <p class="alert danger" role="alert">
          left = if state.plan.revivals.is_empty() { "nothing" } else { "only what has a booking" }
          "Your saved plan couldn't be read, so {left} is penciled in."
        </p>
      }
      if saving.are_answers_unsaved {
        <p class="alert danger" role="alert">"This browser couldn't save the teachers' answers."</p>
      }
      if saving.are_answers_unreadable {
        <p class="alert danger" role="alert">
          "The teachers' saved answers couldn't be read, so none of them is counted."
        </p>
      }
      if saving.has_given_way {
        <p class="alert danger" role="alert">
          "Another tab has saved since, so this tab's unsaved changes were dropped."
        </p>
      }
      <UndoNotice/>
      <Topics/>
      <Footnote/>
    </main>
  </div>
  <Tips/>
}

view Topics() {
  <tabs.Tabs
    id="topics"
    aria-label="Topics"
    items={Topic.all}
    selected={state.topic}
    on.select={state.choose_topic(value)}
  >
    view label(topic) { {topic.title} }
  </tabs.Tabs>
  <tabs.Panel id="topics">
    match state.topic {
      :audience => {
        <Timeline/>
        if state.followed is some(class) { <Journey class={class}/> }
      }
      :rivals => <Rivals/>
      :plan => <Planner/>
      :invite => {
        <Districts/>
        <ClassList/>
      }
      :box_office => <BoxOffice/>
    }
  </tabs.Panel>
}

view Footnote() {
  <footer class="footnote">
    "A class is "
    <strong>"fresh"</strong>
    " if it's the right age for a play and hasn't seen it when the season opens. "
    "A resting play is "
    <strong>"ready"</strong>
    " once {readiness.ready_percent}% of the children of its age are fresh. "
    "The theater, the town and the bookings are invented, and every visit after "
    "{calendar.label(calendar.last_recorded)} is a forecast from your plan and the teachers' answers."
  </footer>
}
