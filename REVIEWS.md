# Reviews

## 2027-01-09, at 1cf03da

Places are in tiles, right and down from the hall's top left corner on a wide screen.

### One bug

**A double click or double tap on "Back to your candle" makes a guess, which costs 20 seconds.**
- Input: in a window of 1280 by 800, enter `?hall=gallery&seed=42`, and wait until you can steer.
  Pause, and double-click the middle of "Back to your candle", with the clicks 0.15 seconds apart.
- Right answer: the game goes on at 0:01 with its guess unspent, as it does after one click. The
  player pressed a button, and pointed at no flame. The hall wasn't even showing when they began.
- What it did: the clock jumped to 0:21, and the page said "No, that’s your reflection in 3 mirrors.
  The mistake costs 20 seconds." G was then refused. With the chalk out, the same double click
  tagged a flame "maybe", though README.md says that pausing leaves the chalk as it was.
- It happens when a flame stands near the button. On a phone of 390 by 700, a double tap cost 20
  seconds in 12 of Labyrinths 1 to 20, and in Vestibules 2, 3 and 4 of the first six.

### For the owner to decide

1. **You can come out of the dark with "not mine" on your own flame.** README.md names this gap, but
   the last ticket says that a tag only ever shows on the flame that you gave it to. In Vestibule
   52, light the lamp at (4.31, 2.43), tag the flame at (6.57, 3.31) "not mine", and light the other
   lamp. You wake within a pixel of that flame, so the two look like one, and the hall's only cross
   is on your candle until you move. A guess there answers "Yes, that one is yours!" With the chalk
   out, a tap just above its middle adds a triangle to the cross, and doesn't clear it. In 86 of
   1,500 wakings after a second or later lamp, in all four sizes, the candle was within 0.04 tiles
   of a flame that could have kept a tag.
2. **The Vestibule's crowd can thin to one reflection,** where README.md said "at worst 5". In
   Vestibule 417, walk into the top right corner: there are two flames on the floor, and one is
   yours. Of 1,500 Vestibules, 34 have a place with under 5. The lamp at (0.44, 4.65) in Vestibule
   2208 adds only 2 inside the walls. You've accepted some thinning, but SPEC.md says "dozens".
3. **Tags on flames that move don't come back after the dark,** though the last ticket asks for
   every tag. That question, at the top of README.md, is still open.
4. **A pane that's met end on can knock the flame with no twin to warn you,** as README.md says.
   That was about 20 of 4,400 knocks in random steering. One is at (4.16, 3.00) in Vestibule 101.
5. **The shortcuts go by letter, while steering goes by the key's place.** With a Russian layout's
   key events, W steers but G and C do nothing. With Turkish F's, the key in W's place types "g", so
   it brings up the ring and doesn't steer.

### Also tried, with nothing found

- The rules, in every size of hall: building 16,000 halls and waking in each, 600 whole games and
  1,200 random walks. Every hall was built, every game could be finished, each first waking had at
  least 24 reflections, and no stray ended at a lamp or the exit. In 2,000 halls, every reflection
  of a lamp had a real ray.
- The built page in Chromium, by mouse, touch and keys: keys and clicks behind the help and the
  question, Caps Lock, a key held as the help opens, a drag let go off the hall, storage that's
  refused, the largest and smallest seeds, and a Labyrinth of 32 minutes, which didn't slow down.
  A double tap on a hall's button isn't taken for "Give it up", though a second tap after half a
  second is.
- Two tabs and the ending were only read, along with their tests. No other browser was tried.

## 2027-01-09, a second review, at 60892cf

This looked where the first didn't. The code is the same, so the first review's bug and questions
are still open. All that's seen on the page here is from the released site, in Chromium.

### Three bugs

**1. Once the browser's graphics have been reset, no flame or chalk line shows until a reload.**
- Input: in Chromium with a GPU-drawn canvas, enter `?hall=vestibule&seed=1`. Chalk (1, 1) to
  (4, 1), tag the flame at (3.58, 1.31), and pause. Restart the browser's graphics process, which a
  driver's reset does too, and press "Back to your candle". I used the DevTools command
  `Browser.crashGpuProcess`. With no GPU, start Chromium with `--use-gl=angle
  --use-angle=swiftshader --enable-unsafe-swiftshader --enable-gpu --ignore-gpu-blocklist
  --enable-gpu-rasterization`.
- Right answer: the game is as it was left, with its flames and its line. The browser gives the
  canvas back in half a second, and the page goes on drawing on it.
- What it did: the floor, lamps and doors came back, but no flame, pool of light or chalk line did,
  even after 30 seconds. The clock ran, and nothing said what was wrong. The tag stood alone on the
  floor, though the ticket says "While I can see no flame, I see no tag". A new game had no flames
  either. Only a reload brought them back, and that drops the game. It's the same without a pause.
- I forced the reset, so I can't say how often a player meets one.

**2. A finger that's put down in the dark makes a guess when it's lifted, which costs 20 seconds.**
- Input: on a phone of 390 by 700, enter `?hall=vestibule&seed=1`. While the page says "You shield
  the candle", rest a finger at (3.58, 1.31), ready to steer. Lift it 3 seconds later, unmoved.
- Right answer: no guess, with the clock at 0:03. README.md says that you guess by tapping a flame,
  and that one which you can barely see is no guess. No flame stood there when the finger came down,
  and no guess could be made then.
- What it did: the clock jumped to 0:23, and the page said "No, that’s your reflection in 2 mirrors.
  The mistake costs 20 seconds."
- With the finger at the pixel (250, 480), put down on a hall that showed no flame at all, it cost
  20 seconds in 4 of Labyrinths 1 to 20.

**3. Closing the help with a double click or double tap makes a guess too.** This is like the first
review's bug, but by two other ways in, so a cure for that one button would leave it.
- Input: on a tablet of 820 by 1180, enter `?hall=labyrinth&seed=1`, wait until you can steer, open
  the help, and double-tap "Close", with the taps 0.15 seconds apart. Or at 1280 by 800 in Vestibule
  1, open the help, and double-click beside it, over the flame at (0.42, 1.31).
- Right answer: the help closes, and the game goes on at 0:01 with its guess unspent.
- What it did: the clock jumped to 0:21 both ways. On the tablet that happened in Labyrinths 1, 2, 3
  and 7 of the first eight. At 1280 by 800 and 390 by 700, "Close" is below the hall, and is safe.

### For the owner to decide

1. **A dark lamp can look lit, with a steady flame on its wick.** In Labyrinth 7, light the lamp at
   (4.34, 3.43). One of its reflections then stands 0.02 tiles from the wick of the dark lamp at
   (7.44, 0.32), and never moves. That lantern glows white, where a lit one is gold and the other
   dark ones are blue, so it's easily passed over as done. It's a true reflection and the tally is
   right, but SPEC.md says that only the real candle lights a lamp. In seeds 1 to 500, some lamp has
   a reflection within 0.05 tiles of another's wick in 46 Vestibules, 87 Galleries, 137 Ballrooms
   and 206 Labyrinths.
2. **On a shorter phone, the plan takes a quarter turn just as it's revealed.** At 375 by 667,
   escape from Vestibule 1. You played with the exit at the top, but the ending has it on the right,
   so the plan doesn't lie as the hall that you learned did. It's the same at 360 by 640 and 375 by
   629, and at 390 by 664 in a practice game. It didn't turn at 390 by 700, where the tests play.
3. **With forced colors, as in Windows' contrast themes, the Flame and Pace gauges vanish.** Only
   their captions are left.

### Also tried, with nothing found

- Two real tabs: the same hall in both, where the second became practice as the first ended, and
  different halls, where both best times and both plans were kept.
- The ending, after a loss, and after escapes on phones from 320 by 500 to 430 by 740. Leaving the
  page and coming back. Storage that's full. Seeds just under and over 2^53 are practice after a
  reload, and so are `01` and `+1` once seed 1 has been seen.
- The rules: 360 whole games, in every size of hall, at 60, 144 and 360 frames a second. All were
  finished, and each of their 1,620 wakings had at least 24 reflections inside the walls.
- Not tried: how it sounds, a real phone, and any browser but Chromium.
