// How to play. The game waits while this is open.
import widgets/dialog
import ./presses
import ./rules/game { spare_matches }
import ./rules/guess { penalty_seconds }

pub var is_open = false

pub fn open() {
  // The dialog keeps the keys to itself, so one that's held now might never be reported as let go.
  presses.let_go_of_everything()
  @is_open = true
}

// `children` lists the shortcuts.
pub view Help(children: view()) {
  <dialog.Dialog
    aria-label="How to play"
    class="help"
    on.close={@is_open = false}
    on.click={presses.note_click(event)}
  >
    <h2 tabindex="-1" autofocus>"How to play"</h2>
    <p>
      "Light every lamp, and then leave by the bright door. Steer with the arrow keys or W A S D, or drag anywhere. "
      "A lit lamp has rays. One in a ring of shadow is dark, whatever flame stands on it."
    </p>
    <h3>"Find yourself"</h3>
    <p>
      "Most reflections go backward or sideways, but a few follow you exactly. "
      "They can fade, or drift through walls. Yours never does, and only yours lights a lamp."
    </p>
    <h3>"Find the glass"</h3>
    <p>"As you near a mirror, a twin comes to meet you. The glass is halfway between you."</p>
    <h3>"Go gently"</h3>
    <p>
      "You gather speed for as long as you steer, so move in short pushes. "
      "Haste and knocks weaken the flame, and you only have {spare_matches} matches."
    </p>
    <h3>"Make a guess"</h3>
    <p>
      "Each time that you come out of the dark, you may tap one flame, or pick it with G. If it’s yours, the glass nearby gleams. "
      "If not, you see where its light came from, and lose {penalty_seconds} seconds."
    </p>
    <h3>"Keep notes in chalk"</h3>
    <p>
      "Press C or “Chalk”, and the candle rests while the clock runs. "
      "Drag from corner to corner where you think there’s glass, and again to rub the line out. "
      "Tap a flame for △ maybe, again for ✕ not mine, and again to clear it. "
      "Lines last the whole game. So do tags on flames that never move, which come back after the dark. "
      "A tag on a moving flame lasts until that flame fades out or the dark comes, so it can’t give you away. "
      "By the keys, steer the chalk’s tip, and press Space to tap or hold it to drag."
    </p>
    children()
    <footer><button class="primary" on.click={@is_open = false}>"Close"</button></footer>
  </dialog.Dialog>
}
