// The figures above the hall, and the words and gauges below it.
import icons { Icon }
import ./narrator
import ./play
import ./rules/candle { calm_speed, top_speed }

// Such as "1:05".
pub fn clock_text(seconds: F64) -> Text {
  whole = seconds.floor().to_int_clamped()
  "{whole / 60}:{(whole % 60).zero_pad(2)}"
}

expect clock_text(0.9) == "0:00"
expect clock_text(605.2) == "10:05"

pub view Tally() {
  live lamps = play.scene.game.is_lit.size
  live lamps_lit = play.scene.game.lamps_lit()
  live matches = play.scene.game.matches
  live time = clock_text(play.scene.game.seconds)

  <dl class="tally">
    <div><dt>"Lamps"</dt><dd>"{@lamps_lit} of {@lamps}"</dd></div>
    <div><dt>"Matches"</dt><dd>{@matches}</dd></div>
    <div><dt>"Time"</dt><dd>{@time}</dd></div>
  </dl>
}

pub view Dashboard() {
  live strength = percent(play.scene.game.candle.strength)
  live pace = percent(play.scene.game.candle.velocity.length() / top_speed)
  live is_too_fast = play.scene.game.candle.is_too_fast()
  live narration = narrator.narration(play.scene, play.hand)

  <footer class="dashboard">
    <Gauge label="Flame" percent={@strength} is_alarming={@strength < 40}/>
    <p role="status" class.alarming={@is_too_fast}>{@narration}</p>
    <ChalkButton/>
    <Gauge
      label="Pace"
      percent={@pace}
      is_alarming={@is_too_fast}
      limit={percent(calm_speed / top_speed)}
    />
  </footer>
}

// It's never `disabled`, since that would take the focus from it at every lamp.
view ChalkButton() {
  <button
    class="chalk"
    aria-pressed={play.is_chalk_out}
    aria-disabled={not play.is_awake}
    on.click={play.toggle_chalk()}
  >
    <Icon name={icons.pencil_line}/>
    "Chalk"
  </button>
}

fn percent(share: F64) -> Int { (share * 100.0).round().to_int_clamped(0, 100) }

view Gauge(label: Str, percent: Int, is_alarming: Bool, limit: Int? = none) {
  <div
    class="gauge"
    class.alarming={is_alarming}
    role="meter"
    aria-label={label}
    aria-valuenow={percent}
  >
    <span class="caption">{label}</span>
    <div class="track">
      <div class="fill" style.width="{percent}%"></div>
      if limit is some(mark) { <div class="limit" style.left="{mark}%"></div> }
    </div>
  </div>
}
