// A dashboard for a puppet theater, which shows when each play has a fresh audience again.
import site
import widgets/tabs
import widgets/toasts
import widgets/tooltips
import ./rules/focus { Topic }
import ./state
import ./views/class_list { ClassList }
import ./views/districts { Districts }
import ./views/journey { Journey }
import ./views/planner { Planner }
import ./views/repertoire { Repertoire }
import ./views/rivals { Rivals }
import ./views/stage { Stage }
import ./views/timeline { Timeline }
import ./views/toolbar { Toolbar }

const config = site.Config { base: "./" }

view Page() {
  <Stage/>
  <div class="house">
    <Repertoire/>
    <main>
      <Toolbar/>
      if state.has_save_failed {
        <p class="alert danger" role="alert">"This browser couldn't save your plan."</p>
      }
      <Topics/>
    </main>
  </div>
  <toasts.ToastList/>
  <tooltips.Tooltips/>
}

view Topics() {
  <tabs.Tabs
    id="topics"
    aria-label="Topics"
    items={Topic.all}
    selected={state.topic}
    on.select={state.choose_topic(value)}
  >
    view label(topic) { {topic.title} }
  </tabs.Tabs>
  <tabs.Panel id="topics">
    match state.topic {
      :audience => {
        <Timeline/>
        if state.followed is some(class) { <Journey class={class}/> }
      }
      :rivals => <Rivals/>
      :plan => <Planner/>
      :invite => {
        <Districts/>
        <ClassList/>
      }
    }
  </tabs.Panel>
}
