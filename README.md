# Which Flame Is Mine

A game for the browser. You carry a candle through a hall of mirrors, seen from above, among dozens
of your own reflections. Work out from their movements which flame is yours, light every lamp, and
leave by the bright door. Then the true floor plan appears, with the path that you took.

    stet run --watch    # serves it at http://127.0.0.1:8080
    stet test           # the page tests need Chromium
    stet prove
    stet release        # writes the site to site/dist

It's written in Stet, whose pages are experimental. It has only been tried in Chromium.

## Playing

- **Steer** with the arrow keys or W A S D, or drag anywhere. P pauses, M mutes and ? shows the help.
- **Find yourself.** Most reflections go backward or sideways, but a few follow you exactly. Those
  can fade or drift through walls, and they leave a lamp dark.
- **Find the glass.** As you near a mirror, a twin comes to meet you.
- **Go gently.** You gather speed for as long as you steer. Haste and knocks weaken the flame, and
  rest mends it. You have two matches, so the third time that it goes out ends the game.
- **You lose sight of your flame** on entering, at each lamp and when it goes out, and stray a few
  steps in the dark. The clock stops meanwhile.
- **Guess** by tapping a flame, once each time that you come out of the dark. If it's yours, the
  glass nearby gleams. If not, you're shown where its light came from, and lose 20 seconds. This
  takes a pointer, and is never needed to finish.

There are four sizes of hall, and each game has a new plan. The browser keeps your best time for
each size, and the ending has a link to the same hall, for a friend.

## The rules that it keeps

**Every false flame is a true reflection through a definite sequence of mirrors, up to a fixed
depth.**
- Proved: each flame that's handed to the drawing is the candle, a lit lamp, or exactly where one of
  those appears through a sequence of one to five of this hall's mirrors. Reflecting in a mirror
  puts a point on the other side of it, at the same distance from both its ends.
- Only tested: that a ray of light really takes that sequence, that there are dozens of
  reflections, and that a twin meets you at the glass.
- The panes are half silvered, so light both bounces off them and passes through. The reflections
  that catch the most light are the ones shown. One that loses its light takes 0.7 seconds to fade,
  and stays a true reflection meanwhile.

**Only the real candle lights a lamp.**
- Proved: a game starts with every lamp dark. One is only lit while the real candle is burning
  within 0.3 tiles of it, with no glass between, and a candle that's steered there does light it.
  No lamp goes out, and nobody escapes except at the exit with every lamp lit.

**Every lamp is placed where a path wide enough for the player connects it to the entrance.**
- Proved: every hall that gets built has a route from the entrance to each lamp and to the exit,
  which stays at least the candle's radius from every mirror. The candle's own trail keeps the same
  distance, even in the dark, and any step of it is clear in the other direction too.
- Only tested: that building a hall always succeeds, that the lamps are well apart, and that the
  steering can follow those routes. A simulated player finishes generated halls of every size.

The proofs say nothing about a call that panics, as one would on coordinates near 2^63. Speed, the
flame's strength, guesses, records and the page itself are only tested. The page tests play through
the real controls, and read the flames, the lamps, the plan and the path back from the canvas.
Nothing checks how the sound sounds.

## The code

- site/src/rules has the game, with no vars or views. Positions are whole numbers, so reflections
  are exact. Start with mirror.stet, hall.stet, game.stet and scene.stet.
- site/src/picture draws a scene on the canvas.
- site/src has the state, the controls and the views.

The page uses Stet's look, icons, dialog, shortcuts, toasts and tooltips. The steering keys don't go
through shortcuts, which reports presses and not how long a key is held. The four best times are
captions on the halls' buttons, so there's no data table.
