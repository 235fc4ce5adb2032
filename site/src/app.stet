// Letters to a Faster Twin. The rules are in rules/, the prose in words/ and the drawing in views/.
import ./rules/homecoming { Homecoming }
import ./session
import ./views/clocks { Clocks }
import ./views/composer { Composer }
import ./views/desk { Desk }
import ./views/footer { Footer }
import ./views/naming { Renamer }
import ./views/reader { Reader }
import ./views/reunion { Reunion }
import ./views/stage { Stage }

live return_home = Homecoming.of(session.game)

view Page() {
  <div id="top" class="page dark">
    <header class="masthead">
      <h1>"Letters to a " <em>"Faster Twin"</em></h1>
      <Clocks/>
    </header>
    if session.was_mended {
      <p class="mended alert warning" role="status">
        "The end of your saved game didn’t fit the rules, so it picks up from the last point that did."
      </p>
    }
    if @return_home is some(home) and session.unread_letter is none and not session.is_replanning {
      <Reunion home={home}/>
    } else {
      <main class="cockpit">
        <Stage/>
        <Desk/>
      </main>
    }
    <Footer/>
    <Composer/>
    <Reader/>
    <Renamer/>
  </div>
}
