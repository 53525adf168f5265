// The page.
import widgets/tooltips
import ./hands
import ./views/cards { Cards }
import ./views/ledger { Ledger }
import ./views/stage { Stage }

view Page() {
  <main class="dark" on.keydown={hands.hold_key(event)} on.keyup={hands.release_key(event)}>
    <header><h1>"A Choir of Sloshing Bowls"</h1></header>
    <div class="room"><Stage/></div>
    <Cards/>
    <Ledger/>
    <tooltips.Tooltips/>
  </main>
}
