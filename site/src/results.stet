// What's shown under the floor plan when a game is over.
import icons { Icon }
import widgets/toasts
import ./chalk
import ./hud { clock_text }
import ./play

action copy_link() {
  skip if running

  link = (play.entered else return).link()
  if await Clipboard.write(link) {
    toasts.show("Copied. The link leads to this very hall.", kind: :success)
  } else {
    toasts.show("This browser wouldn’t copy it. The link is {link}", duration: 0s)
  }
}

live verdicts = chalk.lines.verdicts(play.scene.game)

pub view Results() {
  live level = play.scene.game.hall.level
  live has_escaped = play.scene.game.phase == :escaped

  <footer class="results" class.chalked={not @verdicts.is_empty()}>
    <div>
      <h2>
        if @has_escaped { "You found the way out" } else { "Your last flame is out" }
      </h2>
      if play.is_practice {
        <p class="practice">"That was practice, so the time doesn’t count."</p>
      }
      <Legend/>
    </div>
    <Figures/>
    <div class="row">
      if not @has_escaped {
        <button class="primary" autofocus on.click={play.enter_new(@level)}>
          "Try a new hall"
        </button>
      } else if @level.next() is some(next) {
        <button class="primary" autofocus on.click={play.enter_new(next)}>
          "On to {next.title}"
        </button>
      } else {
        <button class="primary" autofocus on.click={play.enter_new(@level)}>
          "Another labyrinth"
        </button>
      }
      <button on.click={play.enter_again()}>"Same hall again"</button>
      <button
        class="icon"
        aria-label="Copy a link to this hall"
        data-tip="Copy a link to this hall"
        on.click={copy_link()}
      >
        <Icon name={icons.link}/>
      </button>
    </div>
  </footer>
}

view Figures() {
  live time = clock_text(play.scene.game.seconds)
  live tiles = play.scene.game.trail.length().to_fixed(0)
  live knocks = play.scene.game.knocks()
  live guesses = play.scene.guesses.size
  live right_guesses = play.scene.guesses.count(guess => guess.flame.is_mine())
  live right_stretches = @verdicts.count(verdict => verdict.is_right)

  <dl class="figures">
    <div><dt>"Time"</dt><dd>{@time}</dd></div>
    <div><dt>"Tiles"</dt><dd>{@tiles}</dd></div>
    <div><dt>"Knocks"</dt><dd>{@knocks}</dd></div>
    if @guesses > 0 {
      <div><dt>"Guessed"</dt><dd>"{@right_guesses} of {@guesses}"</dd></div>
    }
    if not @verdicts.is_empty() {
      <div><dt>"Chalked"</dt><dd>"{@right_stretches} of {@verdicts.size}"</dd></div>
    }
  </dl>
}

view Legend() {
  <ul class="legend" aria-label="Key to the floor plan">
    <li class="glass">"mirror"</li>
    <li class="steered">"your path"</li>
    <li class="strayed">"in the dark"</li>
    <li class="knock">"knock"</li>
    <li class="snuffed">"went out"</li>
    if not @verdicts.is_empty() {
      <li class="right">"right chalk"</li>
      <li class="wrong">"wrong chalk"</li>
    }
  </ul>
}
