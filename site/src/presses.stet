// Tells when a press on the hall can't have been aimed at anything in it. It may still steer.
import ./controls
import ./play

const double_click_ms = 500.0

// The time of the last click or tap that brought the player back to the hall.
var clicked_back_at: F64? = none

// Call this for any click that might uncover the hall, once it has had its effect.
pub fn note_click(click: PointerEvent) {
  // Pressing a button by the keys is a click too, but with a count of 0.
  if click.click_count > 0 and not play.is_waiting { @clicked_back_at = click.time_stamp }
}

// Whether this press may be the second half of a double click that went back to the hall.
pub fn is_too_soon(press: PointerEvent) -> Bool {
  @clicked_back_at is some(time) and press.time_stamp - time <= double_click_ms
}

// The hall is blank while the browser resets its graphics.
var is_hall_blank = false

pub fn note_blank_hall(is_blank: Bool) { @is_hall_blank = is_blank }

// A press only makes a guess if this is true from its start to its end.
pub live can_see_and_steer = play.can_steer and not @is_hall_blank

task spoil_held_press {
  run while not @can_see_and_steer

  controls.rule_out_guess()
}
