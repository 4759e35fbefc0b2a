# Which Flame Is Mine

A game for the browser. You carry a candle through a hall of mirrors, seen from above, among dozens
of your own reflections. Work out from their movements which flame is yours, light every lamp, and
leave by the bright door. Then the true floor plan appears, with the path that you took.

    stet run --watch    # serves it at http://127.0.0.1:8080
    stet test           # the page tests need Chromium
    stet test --scripts # also restarts Chromium's graphics in mid game, which needs Python 3
    stet prove
    stet release        # writes the site to site/dist

It's written in Stet, whose pages are experimental. It has only been tried in Chromium.

## Playing

- **Steer** with the arrow keys or W A S D, or drag anywhere. P pauses, M mutes and ? shows the help.
- **Find yourself.** Most reflections go backward or sideways, but a few follow you exactly. Those
  can fade or drift through walls, and they leave a lamp dark.
- **Find the glass.** As you near a mirror, a twin comes to meet you.
- **Find the dark lamps.** Each stands in a ring of shadow, even if a reflection is on its wick. A
  lit one has rays all around it. The shadow dims the floor, but no flame, glass or chalk.
- **Go gently.** You gather speed for as long as you steer. Haste and knocks weaken the flame, and
  rest mends it. You have two matches, so the third time that it goes out ends the game.
- **You lose sight of your flame** on entering, at each lamp and when it goes out, and stray a few
  steps in the dark. The clock stops meanwhile.
- **Guess** by tapping a flame, once each time that you come out of the dark. Or press G, steer the
  ring onto it, and press G again. If it's yours, the glass nearby gleams. If not, you're shown
  where its light came from, and lose 20 seconds. A flame that you can barely see, or that's beyond
  the walls, is no guess. You never need to guess to finish.
- **Chalk** keeps your deductions. See below.

There are four sizes of hall, and each game has a new plan. The browser keeps your best time for
each size, and the ending has a link to the same hall, for a friend.

**The plan lies as the hall did in play,** after an escape or a loss. The exit is at the top if the
room for the hall in play is taller than it's wide, and otherwise on the right. If you turn or
resize the screen, the plan lies as the hall would in play there. It shrinks to clear the words and
buttons, which close up on a short phone.

**A hall whose plan you've seen is practice.** A hall is its size and seed. Once this browser has
shown its plan, after an escape or a loss, each later game there is practice, however you enter it.
So is one that's still under way when another tab shows the plan. Practice plays like any other
game, but it says "Practice", and its time doesn't count. Giving up a game shows no plan.

**Choosing a hall while a game is paused** first asks whether to give that game up. "Keep it" or
Escape leaves it paused, just as it was.

**A press that was down during any part of the dark is never a guess,** by finger or mouse, though
it steers once you wake. The dark ends as the clock starts. Nor does a press guess if it was down
during a pause, the help or a reset of the graphics.

**When a click or tap has brought you back to the hall,** from the pause or the help, a press that
begins within the next half second makes no guess, tag or line. So a double click does no harm. That
press can still steer. The keys work at once, and so does a press after going back by the keys.

**If the browser resets its graphics,** the hall is blank until it can draw again, which takes
Chromium half a second. The game goes on meanwhile, and then everything shows as it would have.

## Chalk

**C or the "Chalk" button** takes it out, while you can steer, or puts it away. Escape, the guessing
ring, losing sight of your flame and the ending put it away too. While it's out, the candle coasts
to rest, the clock runs, and a tap is never a guess. It never runs out. Pausing, the help and "Keep
it" leave it as it was, except that a half-drawn line is dropped, as it is when the chalk is put
away. While the game is paused, C and Escape don't touch it. With your guess spent, G is refused and
the chalk stays out.

**Drag to chalk a line.** A stretch is a side or a diagonal of a tile, but not part of a wall. Each
end of a drag goes to the nearest corner in the hall. If a straight run of stretches joins the two,
they're chalked when you let go, or rubbed out if they all were already. You see which as you drag.
Lines last the whole game, and stop neither candle nor light.

**Tap to tag a flame** "maybe" (a triangle), again for "not mine" (a cross), and again to clear it.
A tap picks the nearest flame inside the walls that a guess could reach and see. A tie is settled by
where the flames stand, and then by how they move, never by which is yours. A tag follows its flame
and fades with it. It's gone for good once the flame has faded right out, which includes drifting
out of sight beyond a wall. The ending has no tags, and a new game starts with none.

**As the dark comes,** every tag fades with its flame. A tag on a flame that never moves, which is a
lamp or a lamp's reflection, comes back with it just as you left it, so it lasts the whole game. A
tag on a flame that moves, which is yours or a reflection of yours, doesn't come back. It's the same
whether a lamp dazzled you or your flame went out, and pausing or the help changes none of it.

**Tags on the flames that move don't come back, because chalk tells you nothing that you didn't put
there.** You stray in the dark, so a tag that came back on your own flame would point it out, and
one on a reflection of it would show how far you'd gone. Your flame is always there afterward, while
about half of the reflections that obey you aren't, so even which tags came back would be a clue.

**By the keys,** steering moves the chalk's tip, which starts in the middle of the hall each time
that it's taken out. Space is a tap there, and moving with Space held is a drag. That Space presses
no button, even if the chalk is put away before you let go. Pressing on the hall with a finger or
the mouse's main button hides the tip, without moving it, until you press a steering key or Space,
or take the chalk out afresh. A key that was already held doesn't count as pressed.

**The ending** shows your lines on the true plan. A stretch is right, and drawn double, if a pane
runs along all of it. A wrong one is broken into dashes. "Chalked 3 of 5" counts the right ones.

## Limits

- The browser remembers the last 200 halls whose plans it showed, and showing one again makes it the
  latest. If it keeps nothing, they're remembered for as long as the page is open. Plans that were
  shown before the page had practice weren't noted.
- A reload drops a game under way without asking.
- The Vestibule has only 16 panes, since it's for beginners, so its crowd may thin. For a fifth of a
  walk through it there are fewer than 24 reflections inside the walls, and in a bare corner there
  can be just one.
- Two flames can stand almost in the same place, and then a tag on one lies over both. So you can
  come out of the dark with your own flame under a cross that belongs to a lamp's reflection.
- A reflection may outlast its light by up to a second while it fades. Otherwise flames would blink.
- A rare Labyrinth is a few panes short of its fifty, since any more would seal off part of the
  floor.
- With forced colors, as in Windows' contrast themes, the Flame and Pace gauges vanish.
- The shortcuts go by letter, while steering goes by the key's place. So with a Russian layout you
  can steer, but G and C do nothing.

## The rules that it keeps

"Proved" holds for every hall and every game, and "only tested" for those that were tried. The
proofs cover what the game works out, and stop where the painting starts. So all that you see on the
canvas is only tested, by reading pixels back in a few halls. So are the controls, speed, the
flame's strength, guesses and the rest of the page: nothing proves that steering moves the candle,
or limits how far it goes in a frame. The proofs say nothing about a step that stops with an error,
and nothing checks how the sound sounds.

**Every false flame is a true reflection through a definite sequence of mirrors, up to a fixed
depth.** The panes are half silvered, so light both bounces off them and passes through. The
reflections that catch the most light are the ones shown. One that loses its light fades out.
- Proved: each flame is the candle, a lit lamp, or exactly where one of those appears through one to
  five of this hall's mirrors. A reflection in a mirror moves just as far as its original. The
  candle's light is traced again before it has gone more than a fifth of a tile.
- Only tested: that light can really take that way through the mirrors, and that a reflection is
  gone within a second of losing its light. On a walk, under one in ten are fading like that. Also
  that the ray which answers a wrong guess obeys the law of reflection (a fading flame gets no ray),
  and that a twin meets you at the glass. A twin can be missing when you meet a pane end on.

**Only one flame is your candle, and each lamp adds its own multitude.**
- Proved: exactly one of the flames is the real candle. Every lit lamp is there once, no dark one
  is, and none of the reflections that were found for the candle or a lit lamp is left out.
- Only tested: how many are found, and that they fade in. You come out of the dark among at least 24
  reflections inside the walls, and stray farther if that's what it takes. Two Vestibules in 60,000
  had no such place to go to. The crowd can thin as you cross a bare part of a hall (see Limits),
  and a lamp in such a part can add as few as 2 inside the walls.

**The flames are identical.** While you can steer, your flame, its flash and its pool of light look
like those of any of your reflections in full view, except in the answer to a guess.
- Proved: the candle and all its reflections have the same size. Until the game is over, they have
  the same brightness too, apart from those that are fading or beyond the walls. The lamps' flames
  match them while the candle is at full strength.
- Only tested: that each leans with its own motion, that none shows while the candle strays, and
  that a knock's flash is beside each. Their pools of light have to match to within 6%.

**Only the real candle lights a lamp.**
- Proved: a game starts with every lamp dark. One is only lit while the real candle is burning
  within 0.3 tiles of it, with no glass between, and a candle that's steered there does light it.
  No lamp goes out. Nobody escapes except at the exit with every lamp lit, and a burning candle
  that's steered there then does.
- Only tested: that straying in the dark doesn't leave the candle at a lamp or the exit.

**You can tell a dark lamp from a lit one by its shape, and no lamp's look gives your flame away.**
- Proved: of the game, what draws the lanterns and their rays is only told where the lamps are and
  which are lit.
- Only tested: that lit lamps have rays and dark ones have shadows, read without color, in halls of
  every size where a reflection stands on a dark lamp's wick. That the light of one that catches
  spreads from the lamp, and not from your flame.

**Every lamp is placed where a path wide enough for the player connects it to the entrance.**
- Proved: every hall that gets built has a route from the entrance to each lamp and to the exit,
  which stays at least the candle's radius from every mirror. The candle keeps that distance too,
  even in the dark, and there's always room to go back the way that it came.
- Checked on every call: each leg of a route and each move of the candle is tried against the
  mirrors, and dropped if it would touch one. If that leaves no route to the exit, building the hall
  stops with an error.
- Only tested: that building a hall always succeeds, that the lamps are well apart, and that the
  steering can follow those routes. A simulated player finishes generated halls of every size.

**The mirrors are nearly invisible, until the ending shows the true plan and your path.** A knock
and the answer to a guess show some glass on purpose.
- Proved: the sheen on the glass is at most an eighth opaque, given that a sine is between -1 and 1.
  The plan is only drawn for a game that's over. What's been recorded of your path is never changed,
  except that steps of under a tenth of a tile are run together.
- Only tested: that the recorded path is where the candle went, and that the ending shows every
  mirror and every leg of it. That the plan is whole, and lies as the hall did in play.

**A best time only ever comes from a game that wasn't practice.**
- Proved: a time is only saved after an escape that isn't marked as practice. Adding a hall to the
  list of plans that you've seen says whether it was there, and keeps the latest 200.
- Only tested: that the right games are marked as practice, also after a reload, with other tabs,
  and in a browser that keeps nothing. That "Practice" is in sight, and which time is best.

**Nothing that you press on the page drops a game under way without your saying so.**
- Proved: a new game only starts if none is under way, or you've just been asked a question and
  agreed.
- Only tested: what the question says, that the game stands still behind it, and that a double click
  on a hall's button isn't taken for an answer.

**Until the ending, chalk tells you nothing that you didn't put there, and it never changes the
game.** Just these parts of that rule are proved.
- Proved for lines: a drag chalks only stretches that lie between its two corners, and none that's
  part of a wall. They're all chalked, or all rubbed out if they all were already, and no other
  changes. None is judged before the game is over, and then it's right just when a pane runs along
  all of it.
- Proved for tags: of the flames that can be tagged, a tap picks a nearest one, and changes only its
  tag. The rule for dropping tags leaves none on the candle or its reflections in the last quarter
  second of the dark.
- Only tested: that chalk looks and acts the same on glass as on bare floor, and on your flame as on
  a reflection, even in a tie. That the candle coasts, and a tap is no guess. Which corner is
  nearest, that a line has no gaps, which flames can be tagged, and which tag follows which. That
  the rule for dropping tags is applied at every step.

**A tag only ever shows on the flame that you gave it to. While you can see no flame, you see no
tag.** Limits has an exception, for two flames in almost the same place.
- Proved: the rule for dropping tags adds none and alters none. Until the game is over, it keeps a
  tag for as long as its flame shows at all, or for a lamp's flames, as long as the flame is there.
  A tag is given its flame's place and visibility, so if no flame counts as visible, no tag does.
- Only tested: that the picture uses that place and visibility, so that a tag sits on its flame and
  fades with it. That no flame is taken for another from one step to the next or through the dark,
  and that a lamp's flames never go or move. That pausing and the help change no tag, and that a new
  game has none.

**A press only makes a guess if you could see the hall and steer from its start to its end.**
- Only tested: with a press held through each kind of interruption, and with each kind of press
  after each way back to the hall.

**No reset of the graphics changes your game.**
- Only tested: a visit to one hall with seven resets, from the first screen to the next game, has
  the same pictures and figures as one with none.

## The code

- site/src/rules has the game, with no vars or views. Positions are whole numbers, so reflections
  are exact. Start with mirror.stet, hall.stet, game.stet and scene.stet.
  beam.tests is the tests' own tracer, and has to stay apart from light.stet, which it checks.
  sight.stet says how well a flame can be seen, for both the picture and the guesses.
  lines.stet and tags.stet have the chalk's rules.
- site/src/picture draws a scene on the canvas. flames.stet has the claims on how flames look, and
  sketch.stet draws the chalk.
- site/src has the state, the controls and the views. presses.stet says which presses only steer.
- test/ has a script that resets a real Chromium's graphics, which a page test can't do.

The page uses Stet's look, icons, dialog, shortcuts, toasts and tooltips. The steering keys don't go
through shortcuts, which reports presses and not how long a key is held. Nor does the chalk's Space,
or Escape, which only puts the ring or the chalk away. The four best times are captions on the
halls' buttons, so there's no data table.
