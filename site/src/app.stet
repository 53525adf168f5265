// The page.
import ./hands
import ./stage { Stage }

view Page() {
  <main class="dark" on.keydown={hands.hold_key(event)} on.keyup={hands.release_key(event)}>
    <Stage/>
  </main>
}
