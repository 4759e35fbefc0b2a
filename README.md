# Which Flame Is Mine

This is a game for the browser. You carry a candle through a hall of mirrors, seen from above, among
dozens of your own reflections. Work out from their movements which flame is yours, light every
lamp, and leave by the bright door. Then the true floor plan appears, with the path that you took.

It's written in Stet, whose pages are experimental. It has only been tried in Chromium.

## Running it

Run this in the project's folder. It needs Stet, and node 22.15 or later.

    stet run --watch

Then open http://127.0.0.1:8080/?hall=vestibule&seed=1 in a wide window. That address always leads
to the same hall.

1. Click "Enter the hall you were sent". After a moment of dark, you see two dark lamps and a crowd
   of flames.
2. Before you steer, click the flame that stands by itself, below and to the right of the upper
   lamp. The page says "No, that’s your reflection in 2 mirrors. The mistake costs 20 seconds."
3. For a few seconds, a gold ring shows where that light came from. Your flame is in its middle.
4. Use short pushes of the right arrow until your flame is under the upper lamp, and then the up
   arrow. The page says "The lamp catches!", and counts 1 of 2 lamps.

These commands check the game and publish it.

    stet test           # runs the tests, of which the page's need Chromium
    stet test --scripts # also restarts Chromium's graphics in mid game, which needs Python 3
    stet prove          # proves the claims
    stet release        # writes the site to site/dist

## Playing

- **Steer** with the arrow keys or W A S D, or drag anywhere. P pauses, M mutes and ? shows the help.
- **Find yourself.** Most reflections go backward or sideways, but a few follow you exactly. Those
  can fade or drift through walls, and they leave a lamp dark.
- **Find the glass.** As you near a mirror, a twin comes to meet you.
- **Find the dark lamps.** Each stands in a ring of shadow, even if a reflection is on its wick. A
  lit one has rays all around it. The shadow dims the floor, but no flame, glass or chalk.
- **Go gently.** You gather speed for as long as you steer. Haste and knocks weaken the flame, and
  rest mends it. You have two matches, so the third time that it goes out ends the game.
- **You lose sight of your flame** on entering, at each lamp and when it goes out, and stray a few
  steps in the dark. The clock stops as the dark begins, and starts as it ends.
- **Guess** by tapping a flame, once each time that you come out of the dark. Or press G, steer the
  ring onto it, and press G again. If it's yours, the glass nearby gleams. If not, you're shown
  where its light came from, and lose 20 seconds. A flame that you can barely see, or that's beyond
  the walls, is no guess. You never need to guess to finish.

### Chalk

Chalk keeps your deductions, and it never runs out.

**C or the "Chalk" button** takes it out, while you can steer, or puts it away. Escape, the guessing
ring, losing sight of your flame and the ending put it away too. While it's out, the candle coasts
to rest, the clock runs, and a tap is never a guess. With your guess spent, G is refused and the
chalk stays out. Pausing, the help and "Keep it" leave the chalk and its marks as they were, even in
the dark, and C and Escape don't touch it while the game is paused. A half-drawn line is dropped by
any of those three, or by putting the chalk away.

**Drag to chalk a line.** A stretch is a side or a diagonal of a tile, but not part of a wall. Each
end of a drag goes to the nearest corner in the hall. If a straight run of stretches joins the two,
they're chalked when you let go, or rubbed out if they all were already. You see which as you drag.
Lines last the whole game, and stop neither candle nor light.

**Tap to tag a flame** "maybe" (a triangle), again for "not mine" (a cross), and again to clear it.
A tap picks the nearest flame inside the walls that a guess could reach and see. A tie is settled by
where the flames stand, and then by how they move, never by which is yours.

**A tag follows its flame and fades with it,** as every tag does when the dark comes, whether a lamp
dazzled you or your flame went out. The ending has no tags, and a new game starts with none.
- A lamp and its reflections never move. A tag on one comes back with it just as you left it, so it
  lasts the whole game.
- Your flame and its reflections do move. A tag on one is gone for good once that flame has faded
  right out, whether it lost its light, drifted out of sight beyond a wall or went into the dark.

Those tags can't come back, because they would tell you something that you didn't put there. You
stray in the dark, so a tag that came back on your own flame would point it out, and one on a
reflection of it would show how far you'd gone. Your flame is always there afterward, while about
half of the reflections that obey you aren't, so even which tags came back would be a clue.

**By the keys,** steering moves the chalk's tip, which starts in the middle of the hall each time
that it's taken out. Space is a tap there, and moving with Space held is a drag. That Space presses
no button, even if the chalk is put away before you let go. Pressing on the hall with a finger or
the mouse's main button hides the tip, without moving it, until you press a steering key or Space,
or take the chalk out afresh. A key that was already held doesn't count as pressed.

### The ending

An escape or a loss shows the true plan, with your path and your lines on it. A stretch is right,
and drawn double, if a pane runs along all of it. A wrong one is broken into dashes. "Chalked 3 of
5" counts the right ones. The ending also has a link to the same hall, for a friend.

The plan lies as the hall did in play. The exit is at the top if the room for the hall in play is
taller than it's wide, and otherwise on the right. If you turn or resize the screen, the plan lies
as the hall would in play there. It shrinks to clear the words and buttons, which close up on a
short phone.

### Halls and best times

There are four sizes of hall, and each game has a new plan. The browser keeps your best time for
each size. Choosing a hall while a game is paused first asks whether to give that game up. "Keep it"
or Escape leaves it paused, just as it was. Giving up a game shows no plan.

A hall is its size and seed. Once this browser has shown its plan, each later game there is
practice, however you enter it. So is one that's still under way when another tab shows the plan.
Practice plays like any other game, but it says "Practice", and its time doesn't count.

### Stray presses and resets

A press only makes a guess if you could see the hall and steer from its start to its end. So a
finger or mouse button that was down during any part of the dark, a pause, the help or a reset of
the graphics makes none. One that was down in the dark still steers once you wake.

When a click or tap has brought you back to the hall, from the pause or the help, a press that
begins within the next half second can steer, but makes no guess, tag or line. So a double click
does no harm. The keys work at once, and so does a press after going back by the keys.

No reset of the browser's graphics changes your game. The hall is blank until it can be drawn again,
which takes Chromium half a second. The game goes on meanwhile, and then everything shows as it
would have.

## Limits

- The browser remembers the last 200 halls whose plans it showed, and showing one again makes it the
  latest. If it keeps nothing, they're remembered for as long as the page is open. Plans that were
  shown before the page had practice weren't noted.
- A reload drops a game under way without asking.
- The Vestibule has only 16 panes, since it's for beginners, so its crowd may thin. For a fifth of a
  walk through it there are fewer than 24 reflections inside the walls, and in a bare corner there
  can be just one.
- Two flames can stand almost in the same place, and then a tag on one lies over both. So you can
  come out of the dark with your own flame under a cross that belongs to a lamp's reflection.
- A reflection may outlast its light by up to a second while it fades. Otherwise flames would blink.
- A rare Labyrinth is a few panes short of its fifty, since any more would seal off part of the
  floor.
- With forced colors, as in Windows' contrast themes, the Flame and Pace gauges vanish.
- The shortcuts go by letter, while steering goes by the key's place. So with a Russian layout you
  can steer, but G and C do nothing.

## What is proved, and what is only tested

What's proved holds for every hall and every game. What's only tested holds for those that were
tried. The proofs cover what the game works out, and stop where the painting starts. So all that you
see on the canvas is only tested, by reading pixels back in a few halls. So are the controls, speed,
the flame's strength, guesses and the rest of the page: nothing proves that steering moves the
candle, or limits how far it goes in a frame. The proofs say nothing about a step that stops with an
error, and nothing checks how the sound sounds.

**Every false flame is a true reflection through a definite sequence of mirrors, up to a fixed
depth.** The panes are half silvered, so light both bounces off them and passes through. The
reflections that catch the most light are the ones shown. One that loses its light fades out.
- It's proved that each flame is the candle, a lit lamp, or exactly where one of those appears
  through one to five of this hall's mirrors. A reflection in a mirror moves just as far as its
  original. The candle's light is traced again before it has gone more than a fifth of a tile.
- It's only tested that light can really take that way through the mirrors, and that a reflection is
  gone within a second of losing its light. On a walk, under one in ten are fading like that. It's
  also only tested that the ray which answers a wrong guess obeys the law of reflection (a fading
  flame gets no ray), and that a twin meets you at the glass. A twin can be missing when you meet a
  pane end on.

**Only one flame is your candle, and each lamp adds its own multitude.**
- It's proved that exactly one of the flames is the real candle. Every lit lamp is there once, no
  dark one is, and none of the reflections that were found for the candle or a lit lamp is left out.
- It's only tested how many are found, and that they fade in. You come out of the dark among at
  least 24 reflections inside the walls, and stray farther if that's what it takes. Two Vestibules
  in 60,000 had no such place to go to. The crowd can thin as you cross a bare part of a hall (see
  Limits), and a lamp in such a part can add as few as 2 inside the walls.

**The flames are identical.** While you can steer, your flame, its flash and its pool of light look
like those of any of your reflections in full view, except in the answer to a guess.
- It's proved that the candle and all its reflections have the same size. Until the game is over,
  they have the same brightness too, apart from those that are fading or beyond the walls. The
  lamps' flames match them while the candle is at full strength.
- It's only tested that each leans with its own motion, that none shows while the candle strays, and
  that a knock's flash is beside each. Their pools of light have to match to within 6%.

**Only the real candle lights a lamp.**
- It's proved that a game starts with every lamp dark. One is only lit while the real candle is
  burning within 0.3 tiles of it, with no glass between, and a candle that's steered there does
  light it. No lamp goes out. Nobody escapes except at the exit with every lamp lit, and a burning
  candle that's steered there then does.
- It's only tested that straying in the dark doesn't leave the candle at a lamp or the exit.

**You can tell a dark lamp from a lit one by its shape, and no lamp's look gives your flame away.**
- It's proved that what draws the lanterns and their rays is told nothing of the game but where the
  lamps are and which are lit.
- It's only tested that lit lamps have rays and dark ones have shadows. They're read without color,
  in halls of every size where a reflection stands on a dark lamp's wick. It's also only tested that
  the light of one that catches spreads from the lamp, and not from your flame.

**Every lamp is placed where a path wide enough for the player connects it to the entrance.**
- It's proved that every hall that gets built has a route from the entrance to each lamp and to the
  exit, which stays at least the candle's radius from every mirror. The candle keeps that distance
  too, even in the dark, and there's always room to go back the way that it came.
- That is checked on every call: each leg of a route and each move of the candle is tried against
  the mirrors, and dropped if it would touch one. If that leaves no route to the exit, building the
  hall stops with an error.
- It's only tested that building a hall always succeeds, that the lamps are well apart, and that the
  steering can follow those routes. A simulated player finishes generated halls of every size.

**The mirrors are nearly invisible, until the ending shows the true plan and your path.** A knock
and the answer to a guess show some glass on purpose.
- It's proved that the sheen on the glass is at most an eighth opaque, given that a sine is between
  -1 and 1. The plan is only drawn for a game that's over. What's been recorded of your path is
  never changed, except that steps of under a tenth of a tile are run together.
- It's only tested that the recorded path is where the candle went, that the ending shows every
  mirror and every leg of it, and that the plan is whole and lies as the hall did in play.

**A best time only ever comes from a game that wasn't practice.**
- It's proved that a time is only saved after an escape that isn't marked as practice. Adding a hall
  to the list of plans that you've seen says whether it was there, and keeps the latest 200.
- It's only tested that the right games are marked as practice, also after a reload, with other
  tabs, and in a browser that keeps nothing. It's also only tested that "Practice" is in sight, and
  which time is best.

**Nothing that you press on the page drops a game under way without your saying so.**
- It's proved that a new game only starts if none is under way, or you've just been asked a question
  and agreed.
- It's only tested what the question says, that the game stands still behind it, and that a double
  click on a hall's button isn't taken for an answer.

**Until the ending, chalk tells you nothing that you didn't put there, and it never changes the
game.** Just these parts of that rule are proved.
- For lines, it's proved that a drag chalks only stretches that lie between its two corners, and
  none that's part of a wall. They're all chalked, or all rubbed out if they all were already, and
  no other changes. None is judged before the game is over, and then it's right just when a pane
  runs along all of it.
- For tags, it's proved that of the flames that can be tagged, a tap picks a nearest one, and
  changes only its tag. The rule for dropping tags leaves none on the candle or its reflections in
  the last quarter second of the dark.
- It's only tested that chalk looks and acts the same on glass as on bare floor, and on your flame
  as on a reflection, even in a tie. It's also only tested that the candle coasts, that a tap is no
  guess, that a line has no gaps, and that the rule for dropping tags is applied at every step. The
  same goes for which corner is nearest, which flames can be tagged, and which tag follows which.

**A tag only ever shows on the flame that you gave it to. While you can see no flame, you see no
tag.** Limits has an exception, for two flames in almost the same place.
- It's proved that the rule for dropping tags adds none and alters none. Until the game is over, it
  keeps a tag for as long as its flame shows at all, or for a lamp's flames, as long as the flame is
  there. A tag is given its flame's place and visibility, so if no flame counts as visible, no tag
  does.
- It's only tested that the picture uses that place and visibility, so that a tag sits on its flame
  and fades with it. It's also only tested that no flame is taken for another from one step to the
  next or through the dark, that a lamp's flames never go or move, that pausing and the help change
  no tag, and that a new game has none.

**The rules for stray presses and resets are only tested.** A press is held through each kind of
interruption, and each kind of press is tried after each way back to the hall. A visit to one hall
with seven resets, from the first screen to the next game, has the same pictures and figures as one
with none.

## The code

**site/src/rules** has the game, with no vars or views. Positions are whole numbers, so reflections
are exact. Start with mirror.stet, hall.stet, game.stet and scene.stet. sight.stet says how well a
flame can be seen, for both the picture and the guesses. lines.stet and tags.stet have the chalk's
rules.

**site/src/picture** draws a scene on the canvas. Start with picture.stet, which lists the layers.
flames.stet has the claims on how flames look, lamps.stet draws the lamps, and sketch.stet draws the
chalk.

**site/src** has the state, the controls and the views. play.stet holds the game that's under way,
and stage.stet plays and draws each frame. presses.stet says what a press on the hall means, and
controls.stet turns the keys and the joystick into steering. layout.stet decides which way the hall
lies, from the sizes in layout.css.

**The tests** are in .tests files beside the code. The rules' tests share the player in
rules/player.tests. The page's tests share the Visitor in visitor.tests, and read chalk back with
chalker.tests. test/ has a script that resets a real Chromium's graphics, which a page test can't
do.

Some checks work out an answer for themselves, and have to stay apart from the code that they check.
They are the spec functions, the tracer in rules/beam.tests, `walked` in rules/lines.tests,
`Followed` in rules/tags.tests, `pool_shape` in picture/flames.tests and `sees_whole_hall` in
layout.tests.

The page uses Stet's look, icons, dialog, shortcuts, toasts and tooltips. The steering keys don't go
through shortcuts, which reports presses and not how long a key is held. Nor does the chalk's Space,
or Escape, which only puts the ring or the chalk away. The four best times are captions on the
halls' buttons, so there's no data table.
