import icons { Icon }
import widgets/dialog
import widgets/shortcuts { Command }
import widgets/toasts
import widgets/tooltips
import ./chalk
import ./controls
import ./foyer { Foyer }
import ./help { Help }
import ./hud { Dashboard, Tally }
import ./layout { Frame }
import ./picture/plan
import ./play
import ./presses
import ./records
import ./results { Results }
import ./sound
import ./stage { Stage }

// Nothing on the page draws the floor plan of a game that's still being played.
claim before plan.draw(_, game) { game.phase is :escaped | :lost }

// A best time only comes from an escape that wasn't practice, and was the first to show its plan.
claim before records.note_escape(_, _) {
  play.scene.game.phase is :escaped and not play.is_practice and records.note_plan returned false
}

// A game that's under way only makes room for another once the player has said so.
claim before play.start(_) {
  play.entered is none or play.scene.game.phase is :escaped | :lost or dialog.confirm returned true
}

type Shortcut = guess | chalk | pause | mute | help

const commands: List<Command<Shortcut>> = [
  Command { id: :guess, label: "Aim a guess, and then make it", keys: "g" },
  Command { id: :chalk, label: "Take the chalk out, or put it away", keys: "c" },
  Command { id: :pause, label: "Pause, or go on", keys: "p" },
  Command { id: :mute, label: "Turn the sound off or on", keys: "m" },
  Command { id: :help, label: "How to play", keys: "?" },
]

var listener = shortcuts.Listener()

fn key_down(event: KeyEvent) {
  match @listener.press(event, commands) {
    some(_) if event.repeat => return
    some(:guess) => play.aim_or_guess()
    some(:chalk) => play.toggle_chalk()
    some(:pause) => play.toggle_pause()
    some(:mute) => sound.toggle()
    some(:help) => help.open()
    none if event.key == "Escape" => play.put_away()
    none if event.code == "Space" => presses.space_down(event)
    none => if not play.is_in_foyer { steer(event) }
  }
}

fn steer(event: KeyEvent) {
  // A Mac doesn't report a key that's let go while Command is held.
  if event.meta { presses.let_go_of_everything() }
  if controls.hold_key(event) and not event.repeat { chalk.show_tip() }
}

fn key_up(event: KeyEvent) {
  if event.code == "Space" { presses.space_up(event) } else { controls.release_key(event) }
}

view Page() {
  live is_over = play.scene.game.is_over()

  <Frame on.keydown={key_down(event)} on.keyup={key_up(event)}>
    <TopBar/>
    <Stage/>
    if play.is_in_foyer { <Foyer/> } else if @is_over { <Results/> } else { <Dashboard/> }
    if help.is_open { <Help><shortcuts.Sheet commands={commands}/></Help> }
    <dialog.ConfirmDialog/>
    <toasts.ToastList/>
    <tooltips.Tooltips/>
  </Frame>
}

view TopBar() {
  live level = play.scene.game.hall.level

  <header class.floating={play.is_in_foyer}>
    if not play.is_in_foyer {
      <hgroup>
        <h1>{@level.title}</h1>
        if play.is_practice { <p>"Practice"</p> }
      </hgroup>
      <Tally/>
    }
    <div class="tools">
      <Tool label="How to play" on.click={help.open()}>
        <Icon name={icons.circle_question_mark}/>
      </Tool>
      <Tool
        label={if sound.is_muted { "Turn the sound on" } else { "Turn the sound off" }}
        on.click={sound.toggle()}
      >
        <Icon name={if sound.is_muted { icons.volume_x } else { icons.volume_2 }}/>
      </Tool>
      if play.can_resume and not play.is_in_foyer {
        <Tool label="Pause" on.click={play.toggle_pause()}><Icon name={icons.pause}/></Tool>
      } else if not play.is_in_foyer {
        <Tool label="Choose a hall" on.click={play.go_to_foyer()}>
          <Icon name={icons.door_open}/>
        </Tool>
      }
    </div>
  </header>
}

view Tool(label: Str, children: view(), ...button) {
  <button class="ghost icon" aria-label={label} data-tip={label} ...>children()</button>
}
