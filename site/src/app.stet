// Letters to a Faster Twin. The rules are in rules/, the prose in words/ and the drawing in views/.
import ./session
import ./views/clocks { Clocks }
import ./views/composer { Composer }
import ./views/desk { Desk }
import ./views/reader { Reader }
import ./views/stage { Stage }

view Page() {
  <div class="page dark">
    <header class="masthead">
      <h1>"Letters to a " <em>"Faster Twin"</em></h1>
      <Clocks/>
    </header>
    <main class="cockpit">
      <Stage/>
      <Desk/>
    </main>
    <Composer key={session.game.seed}/>
    <Reader/>
  </div>
}
