// Keeps one pendulum on its beat, knowing only when its light sensor goes dark and lit.
//
// It has two nudges for each pass, one on the way in and one on the way out. A pull hurries the
// ball and a push delays it, wherever it is. But a pull widens the swing on the way in and narrows
// it on the way out, and a push does the opposite. So the nudges' sum corrects the timing, which is
// the phase-locked loop, and their difference makes up for friction.
import ./beat { Beat }
import ./design { Settings }
import ./fixed { Fixed, Nanos, one, ratio, scale }
import ./supply { Nudge }
import ./tuning { Tuning }

// A proportional-integral loop. Its output is an effort from -1 to 1, which removes `full_effect`
// of error at 1.
type Feedback { full_effect: Nanos, steady_effort: Fixed = 0 }

// The effort that would remove this error at once. It saturates where more would make no change.
fn Feedback.effort_for(self, error: Nanos) -> Fixed {
  if error.abs() >= 4 * @full_effect { 4 * one * error.sign() } else { ratio(error, @full_effect) }
}

fn Feedback.update(edit self, error: Nanos, limit: Fixed) -> Fixed {
  needed = @effort_for(error)
  @steady_effort = (@steady_effort + needed / 16).clamp(-one, one)
  (@steady_effort + needed / 2).clamp(-limit, limit)
}

// How a ball swings when it's left alone.
pub data FreeSwing { half_period: Nanos, shadow: Nanos }

pub type Controller {
  tuning: Tuning,
  beat: Beat,
  timing: Feedback,
  width: Feedback,
  went_dark: Nanos = 0,
  went_lit: Nanos? = none,
  first_turn: Nanos = 0,
  earlier_shadow: Nanos = 0,
  pub readonly learned: FreeSwing? = none,
  pub readonly lateness: Nanos = 0,  // The timing error at the latest turn. Early is negative.
}

pub fn Controller.new(length_mm: F64, swings: Int, settings: Settings) -> Controller {
  tuning = Tuning(length_mm, settings)
  Controller {
    tuning,
    beat: Beat(fixed.from_duration(settings.repeat), swings),
    timing: Feedback { full_effect: tuning.timing_effect },
    width: Feedback { full_effect: tuning.width_effect },
  }
}

// The ball has left the sensor.
pub fn Controller.see_light(edit self, now: Nanos) {
  claim @lateness == old @lateness

  @went_lit = now
}

// The ball has come over the sensor. Returns the nudges for its way in and its way out.
pub fn Controller.see_dark(edit self, now: Nanos, pendulum: Size) -> [Nudge?; 2] {
  claim every planned in result {
    if planned is some(nudge) {
      nudge.pendulum == pendulum and now <= nudge.start and nudge.urgency == @lateness.abs()
    }
  }

  went_dark = replace(edit @went_dark, now)
  went_lit = @went_lit else return [none, none]
  shadow = went_lit - went_dark

  // The ball turned halfway through the lit time, and no magnet can have disturbed that.
  turn = (went_lit + now) / 2
  @beat.count_turn()
  @lateness = turn - @beat.due
  if @learned is none { @listen(turn, shadow) }
  free = @learned else return [none, none]

  // The width comes first, since a ball that stalls is lost for good.
  widen = @width.update(scale(free.half_period, @tuning.lit_share) - (now - went_lit), one)
  hurry = @timing.update(@lateness, one - widen.abs())
  [
    @nudge(pendulum, :inward, hurry + widen, shadow),
    @nudge(pendulum, :outward, hurry - widen, shadow),
  ]
}

// Times one whole free swing, from the first turn to the third, and starts the timing loop at the
// effort which that calls for.
fn Controller.listen(edit self, turn: Nanos, shadow: Nanos) {
  if @beat.turns == 1 {
    @first_turn = turn
  } else if @beat.turns == 2 {
    @earlier_shadow = shadow
  } else {
    half_period = (turn - @first_turn) / 2
    @learned = FreeSwing { half_period, shadow: (@earlier_shadow + shadow) / 2 }
    @timing.steady_effort = @timing.effort_for(half_period - @beat.interval).clamp(-one, one)
  }
}

type Leg = inward | outward

// Schedules a pull, or for a negative effort a push, expecting as long a shadow as the last.
fn Controller.nudge(self, pendulum: Size, leg: Leg, effort: Fixed, shadow: Nanos) -> Nudge? {
  // A long shadow means a slow ball, which the same nudge would affect more.
  longest = min(scale(@tuning.longest_nudge, ratio(@tuning.shadow, shadow)), shadow / 4)
  length = scale(longest, effort.abs())
  if length <= 0 { return none }

  // The outward nudge ends early, in case this shadow is shorter.
  delay = match leg {
    :inward => 0
    :outward => shadow - shadow / 16 - length
  }

  Nudge {
    pendulum,
    start: @went_dark + delay,
    end: @went_dark + delay + length,
    polarity: if effort > 0 { :pull } else { :push },
    urgency: @lateness.abs(),
  }
}
