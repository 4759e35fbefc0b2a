// A game, and all the flames that show in it.
import ./game { Event, Game, can_reach, reach }
import ./guess { Guess, flame_at, penalty_seconds }
import ./hall { Hall }
import ./mirror { Mirror }
import ./multitude { Multitude, Phantom }
import ./point { Point, squared_distance, tile }
import ./vector { Vector }

// The most reflections that each lamp has.
const lamp_crowd = 28

// The candle's light is traced again each time that it has moved this far, and this many seconds
// after any smaller move. Otherwise a candle that stopped would keep what it had just lost.
const retrace_distance = tile / 5
const retrace_seconds = 0.25

pub type Origin = candle | lamp(Int)

// `phantom` is none for a real flame.
pub data Flame { origin: Origin, position: Point, phantom: Phantom? = none }

// What tells one flame from the others, from one moment to the next.
pub data FlameId { origin: Origin, key: Point? }

pub fn Flame.id(self) -> FlameId { FlameId { origin: @origin, key: @phantom?.key } }

pub fn Flame.presence(self) -> F64 { @phantom?.presence else 1.0 }

pub fn Flame.is_mine(self) -> Bool {
  claim result == @is_real(:candle)

  @origin == :candle and @phantom is none
}

// It's this candle or lamp itself.
pub spec fn Flame.is_real(self, origin: Origin) -> Bool { @origin == origin and @phantom is none }

// Which way this flame goes when the candle goes in `direction`.
pub fn Flame.turn(self, direction: Vector) -> Vector {
  if @origin is :lamp(_) { return Vector {} }
  @phantom.map(phantom => phantom.reflection.turn(direction)) else direction
}

pub type Scene {
  pub readonly game: Game,
  pub readonly guesses: List<Guess> = [],
  of_candle: Multitude,
  // The key is the lamp's index.
  of_lamps: Map<Int, Multitude>,
  // How long the candle has been away from where its light was traced.
  seconds_untraced: F64 = 0.0,
}
  claim @of_candle.source == @game.candle.position and @of_candle.glass == @game.hall.mirrors
  // The candle's light was traced from within a fifth of a tile of where it is now.
  claim 25 * squared_distance(@of_candle.traced_from, @game.candle.position) <= tile * tile
  // Every lit lamp has a multitude, and no other does.
  claim every i in 0..@game.is_lit.size {
    if @game.is_lit[i] { @of_lamps.has(i) }
  }
  claim every i, multitude in @of_lamps { is_of_lit_lamp(multitude, i, @game) }
  // With all the reflections about, it's still only the real candle that lights a lamp.
  claim every method {
    @game.hall == old @game.hall and every i, was_lit in old @game.is_lit {
      if was_lit {
        @game.is_lit[i]
      } else {
        not @game.is_lit[i] or can_reach(@game.candle, @game.hall.lamp(i), @game.hall)
      }
    }
  }

spec fn is_of_lit_lamp(multitude: Multitude, lamp: Int, game: Game) -> Bool {
  0 <= lamp < game.is_lit.size
    and game.is_lit[lamp]
    and multitude.source == game.hall.lamp(lamp)
    and multitude.traced_from == multitude.source
    and multitude.glass == game.hall.mirrors
}

pub fn Scene.new(game: Game) -> Scene {
  var of_lamps = Map<Int, Multitude>()
  add_lit_lamps(edit of_lamps, game)
  Scene { game, of_candle: candle_multitude(game), of_lamps }
}

fn add_lit_lamps(edit of_lamps: Map<Int, Multitude>, game: Game) {
  for i, is_lit in game.is_lit {
    if is_lit and not of_lamps.has(i) {
      of_lamps[i] = Multitude(game.hall.lamp(i), game.hall, lamp_crowd)
    }
  }
}

// The candle's reflections are all there from the start, or the real flame would stand out.
fn candle_multitude(game: Game) -> Multitude {
  claim result.source == game.candle.position and result.glass == game.hall.mirrors
  claim result.traced_from == result.source

  var multitude = Multitude(game.candle.position, game.hall, game.hall.level.crowd)
  multitude.fade(1.0)
  multitude
}

// In a bare part of a hall most reflections fall beyond the walls, and the candle would be too easy
// to find.
fn has_dozens(place: Point, hall: Hall) -> Bool {
  phantoms = Multitude(place, hall, hall.level.crowd).phantoms
  phantoms.count((_, phantom) => hall.contains(phantom.reflection.position)) >= 24
}

pub fn Scene.advance(edit self, steering: Vector, seconds: F64) -> Event? {
  event = @game.advance(steering, seconds, is_welcome: has_dozens)
  position = @game.candle.position
  if event is some(:woke(_)) {
    @of_candle = candle_multitude(@game)
    @seconds_untraced = 0.0
  } else if position != @of_candle.source {
    @of_candle.follow(position)
  }

  if position != @of_candle.traced_from { @seconds_untraced += seconds }
  has_gone_far = not position.is_within(retrace_distance, @of_candle.traced_from)
  if has_gone_far or @seconds_untraced >= retrace_seconds {
    @of_candle.trace_light()
    @seconds_untraced = 0.0
  }

  add_lit_lamps(edit @of_lamps, @game)
  @of_candle.fade(seconds)

  // A lamp's multitude comes up slowly, for the pleasure of it.
  for _, edit multitude in @of_lamps { multitude.fade(seconds / 3.0) }
  event
}

pub fn Scene.can_guess(self) -> Bool {
  @game.phase == :gliding and @guesses.last()?.waking != @game.wakings()
}

// Returns the flame that was picked, or none if there's no flame there or no guess to be had.
pub fn Scene.guess(edit self, place: Vector) -> Flame? {
  if not @can_guess() { return none }
  flame = try flame_at(place, @flames(), @game)

  // Nobody takes a flame that's beyond the walls for their own, so that was a slip of the finger.
  if not @game.hall.contains(flame.position) { return none }
  if not flame.is_mine() { @game.add_penalty(penalty_seconds) }
  @guesses.push(Guess { flame, waking: @game.wakings(), seconds: @game.seconds })
  flame
}

// Whether a reflection that moves just as the candle does has come to a dark lamp, which is the
// moment when someone who's been following it finds out.
pub fn Scene.is_decoy_at_lamp(self) -> Bool {
  lamps = @game.dark_lamps()
  @of_candle.phantoms.any((_, phantom) => {
    reflection = phantom.reflection
    phantom.presence == 1.0
      and lamps.any(lamp => reflection.position.is_within(reach / 2, lamp))
      and reflection.moves_like_source()
  })
}

// The flame is the candle or a lit lamp, or else a true reflection of one in this hall's mirrors.
spec fn Flame.belongs_in(self, game: Game) -> Bool {
  match @origin {
    :candle => @comes_from(game.candle.position, game.hall.mirrors)
    :lamp(i) => 0 <= i < game.is_lit.size
      and game.is_lit[i]
      and @comes_from(game.hall.lamp(i), game.hall.mirrors)
  }
}

spec fn Flame.comes_from(self, source: Point, glass: [Mirror]) -> Bool {
  phantom = @phantom else return @position == source
  phantom.reflection.is_of(source, glass) and @position == phantom.reflection.position
}

// The flames that come from one real one, which is among them.
spec fn family(flames: [Flame], origin: Origin) -> [Flame] {
  flames.filter(flame => flame.origin == origin)
}

// They're the source itself, and then each of its reflections once.
spec fn are_all_of(flames: [Flame], multitude: Multitude) -> Bool {
  phantoms = multitude.phantoms.values()
  flames.size == 1 + phantoms.size
    and flames[0].phantom is none
    and every i in 0..phantoms.size { identical(flames[i + 1].phantom, some(phantoms[i])) }
}

// Every flame that there is to draw.
pub fn Scene.flames(self) -> List<Flame> {
  claim every flame in result { flame.belongs_in(@game) }

  // Exactly one is the real candle.
  claim result.size >= 1 and result[0].is_mine()
  claim result.count(flame => flame.is_real(:candle)) == 1

  // The candle and every lit lamp are there, each with the whole of its multitude.
  claim are_all_of(family(result, :candle), @of_candle)
  claim every i, is_lit in @game.is_lit {
    if is_lit { are_all_of(family(result, :lamp(i)), @of_lamps[i]) }
  }

  var flames = flames_of(:candle, @of_candle)
  for i, multitude in @of_lamps {
    invariant every flame in flames { flame.belongs_in(@game) }
    invariant identical(family(flames, :candle), flames_of(:candle, @of_candle))
    invariant every lamp, its in @of_lamps {
      if _rest.has(lamp) {
        family(flames, :lamp(lamp)).size == 0
      } else {
        identical(family(flames, :lamp(lamp)), flames_of(:lamp(lamp), its))
      }
    }

    flames.append(flames_of(:lamp(i), multitude))
  }

  flames
}

fn flames_of(origin: Origin, multitude: Multitude) -> List<Flame> {
  claim every flame in result {
    flame.origin == origin and flame.comes_from(multitude.source, multitude.glass)
  }

  claim identical(family(result, origin), result)
  claim every other: Origin { other == origin or family(result, other).size == 0 }
  claim are_all_of(result, multitude)

  var flames: List<Flame> = [Flame { origin, position: multitude.source }]
  for _, phantom in multitude.phantoms {
    flames.push(Flame { origin, position: phantom.reflection.position, phantom })
  }

  flames
}
