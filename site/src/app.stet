// A dashboard for a puppet theater, which shows when each play has a fresh audience again.
import site
import widgets/tabs
import ./rules/focus { Topic }
import ./rules/calendar
import ./rules/readiness
import ./state
import ./views/box_office { BoxOffice }
import ./views/class_list { ClassList }
import ./views/districts { Districts }
import ./views/journey { Journey }
import ./views/planner { Planner }
import ./views/repertoire { Repertoire }
import ./views/rivals { Rivals }
import ./views/stage { Stage }
import ./views/timeline { Timeline }
import ./views/tips { Tips }
import ./views/toolbar { Toolbar }
import ./views/undo_notice { UndoNotice }
import ./views/warnings { Warnings }

const config = site.Config { base: "./" }

view Page() {
  <Stage/>
  <div class="house">
    <Repertoire/>
    <main>
      <Toolbar/>
      <Warnings/>
      <UndoNotice/>
      <Topics/>
      <Footnote/>
    </main>
  </div>
  <Tips/>
}

view Topics() {
  <tabs.Tabs
    id="topics"
    aria-label="Topics"
    items={Topic.all}
    selected={state.topic}
    on.select={state.choose_topic(value)}
  >
    view label(topic) { {topic.title} }
  </tabs.Tabs>
  <tabs.Panel id="topics">
    match state.topic {
      :audience => {
        <Timeline/>
        if state.followed is some(class) { <Journey class={class}/> }
      }
      :rivals => <Rivals/>
      :plan => <Planner/>
      :invite => {
        <Districts/>
        <ClassList/>
      }
      :box_office => <BoxOffice/>
    }
  </tabs.Panel>
}

view Footnote() {
  <footer class="footnote">
    "A class is "
    <strong>"fresh"</strong>
    " if it's the right age for a play and hasn't seen it when the season opens. "
    "A resting play is "
    <strong>"ready"</strong>
    " once {readiness.ready_percent}% of the children of its age are fresh. "
    "The theater, the town and the bookings are invented, and every visit after "
    "{calendar.label(calendar.last_recorded)} is a forecast from your plan and the teachers' answers."
  </footer>
}
