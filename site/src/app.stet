// A dashboard for a puppet theater, which shows when each play has a fresh audience again.
import site
import widgets/tooltips
import ./views/repertoire { Repertoire }
import ./views/stage { Stage }
import ./views/timeline { Timeline }
import ./views/toolbar { Toolbar }

const config = site.Config { base: "./" }

view Page() {
  <Stage/>
  <div class="house">
    <Repertoire/>
    <main>
      <Toolbar/>
      <Timeline/>
    </main>
  </div>
  <tooltips.Tooltips/>
}
