import ./controls
import ./hud { Dashboard, Tally }
import ./play
import ./stage { Stage }

view Page() {
  live level = play.scene.game.hall.level

  <main class="dark" on.keydown={controls.press(event)} on.keyup={controls.release(event)}>
    <header>
      <h1>{@level.title}</h1>
      <Tally/>
    </header>
    <Stage/>
    <Dashboard/>
  </main>
}
