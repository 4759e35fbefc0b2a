# Reviews

## 2027-01-09, at 1cf03da

Places are in tiles, right and down from the hall's top left corner on a wide screen.

### One bug

**A double click or double tap on "Back to your candle" makes a guess, which costs 20 seconds.**
- Input: in a window of 1280 by 800, enter `?hall=gallery&seed=42`, and wait until you can steer.
  Pause, and double-click the middle of "Back to your candle", with the clicks 0.15 seconds apart.
- Right answer: the game goes on at 0:01 with its guess unspent, as it does after one click. The
  player pressed a button, and pointed at no flame. The hall wasn't even showing when they began.
- What it did: the clock jumped to 0:21, and the page said "No, that’s your reflection in 3 mirrors.
  The mistake costs 20 seconds." G was then refused. With the chalk out, the same double click
  tagged a flame "maybe", though README.md says that pausing leaves the chalk as it was.
- It happens when a flame stands near the button. On a phone of 390 by 700, a double tap cost 20
  seconds in 12 of Labyrinths 1 to 20, and in Vestibules 2, 3 and 4 of the first six.

### For the owner to decide

1. **You can come out of the dark with "not mine" on your own flame.** README.md names this gap, but
   the last ticket says that a tag only ever shows on the flame that you gave it to. In Vestibule
   52, light the lamp at (4.31, 2.43), tag the flame at (6.57, 3.31) "not mine", and light the other
   lamp. You wake within a pixel of that flame, so the two look like one, and the hall's only cross
   is on your candle until you move. A guess there answers "Yes, that one is yours!" With the chalk
   out, a tap just above its middle adds a triangle to the cross, and doesn't clear it. In 86 of
   1,500 wakings after a second or later lamp, in all four sizes, the candle was within 0.04 tiles
   of a flame that could have kept a tag.
2. **The Vestibule's crowd can thin to one reflection,** where README.md said "at worst 5". In
   Vestibule 417, walk into the top right corner: there are two flames on the floor, and one is
   yours. Of 1,500 Vestibules, 34 have a place with under 5. The lamp at (0.44, 4.65) in Vestibule
   2208 adds only 2 inside the walls. You've accepted some thinning, but SPEC.md says "dozens".
3. **Tags on flames that move don't come back after the dark,** though the last ticket asks for
   every tag. That question, at the top of README.md, is still open.
4. **A pane that's met end on can knock the flame with no twin to warn you,** as README.md says.
   That was about 20 of 4,400 knocks in random steering. One is at (4.16, 3.00) in Vestibule 101.
5. **The shortcuts go by letter, while steering goes by the key's place.** With a Russian layout's
   key events, W steers but G and C do nothing. With Turkish F's, the key in W's place types "g", so
   it brings up the ring and doesn't steer.

### Also tried, with nothing found

- The rules, in every size of hall: building 16,000 halls and waking in each, 600 whole games and
  1,200 random walks. Every hall was built, every game could be finished, each first waking had at
  least 24 reflections, and no stray ended at a lamp or the exit. In 2,000 halls, every reflection
  of a lamp had a real ray.
- The built page in Chromium, by mouse, touch and keys: keys and clicks behind the help and the
  question, Caps Lock, a key held as the help opens, a drag let go off the hall, storage that's
  refused, the largest and smallest seeds, and a Labyrinth of 32 minutes, which didn't slow down.
  A double tap on a hall's button isn't taken for "Give it up", though a second tap after half a
  second is.
- Two tabs and the ending were only read, along with their tests. No other browser was tried.
