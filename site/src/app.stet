// A dashboard for a puppet theater, which shows when each play has a fresh audience again.
import site
import ./views/repertoire { Repertoire }
import ./views/stage { Stage }
import ./views/toolbar { Toolbar }

const config = site.Config { base: "./" }

view Page() {
  <Stage/>
  <div class="house">
    <Repertoire/>
    <main><Toolbar/></main>
  </div>
}
