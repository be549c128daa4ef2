// A dashboard for a puppet theater, which shows when each play has a fresh audience again.
import site
import widgets/tooltips
import ./state
import ./views/journey { Journey }
import ./views/repertoire { Repertoire }
import ./views/stage { Stage }
import ./views/timeline { Timeline }
import ./views/toolbar { Toolbar }

const config = site.Config { base: "./" }

view Page() {
  <Stage/>
  <div class="house">
    <Repertoire/>
    <main>
      <Toolbar/>
      <Timeline/>
      if state.followed is some(class) { <Journey class={class}/> }
    </main>
  </div>
  <tooltips.Tooltips/>
}
