import icons { Icon }
import widgets/toasts
import widgets/tooltips
import ./controls
import ./foyer { Foyer }
import ./hud { Dashboard, Tally }
import ./play
import ./results { Results }
import ./stage { Stage }

view Page() {
  live is_over = play.scene.game.is_over()

  <main class="dark" on.keydown={controls.press(event)} on.keyup={controls.release(event)}>
    if not play.is_in_foyer { <TopBar/> }
    <Stage/>
    if play.is_in_foyer { <Foyer/> } else if @is_over { <Results/> } else { <Dashboard/> }
    <toasts.ToastList/>
    <tooltips.Tooltips/>
  </main>
}

view TopBar() {
  live level = play.scene.game.hall.level

  <header>
    <h1>{@level.title}</h1>
    <Tally/>
    <div class="tools">
      <button class="ghost icon" aria-label="Pause" data-tip="Pause" on.click={play.go_to_foyer()}>
        <Icon name={icons.pause}/>
      </button>
    </div>
  </header>
}
