import ./controls
import ./hud { Dashboard, Tally }
import ./play
import ./results { Results }
import ./stage { Stage }

view Page() {
  live level = play.scene.game.hall.level
  live is_over = play.scene.game.is_over()

  <main class="dark" on.keydown={controls.press(event)} on.keyup={controls.release(event)}>
    <header>
      <h1>{@level.title}</h1>
      <Tally/>
    </header>
    <Stage/>
    if @is_over { <Results/> } else { <Dashboard/> }
  </main>
}
