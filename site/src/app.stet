import ./controls
import ./stage { Stage }

view Page() {
  <main class="dark" on.keydown={controls.press(event)} on.keyup={controls.release(event)}>
    <header><h1>"Which Flame Is Mine"</h1></header>
    <Stage/>
  </main>
}
