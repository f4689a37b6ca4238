// Keeps one pendulum on its beat, knowing only when its light sensor goes dark and lit.
//
// It has two nudges for each pass, one on the way in and one on the way out. A pull hurries the
// ball and a push delays it, wherever it is. But a pull widens the swing on the way in and narrows
// it on the way out, and a push does the opposite. So the nudges' sum corrects the timing, which is
// the phase-locked loop, and their difference makes up for friction.
part controller_lanes

import ./beat { Beat }
import ./design { Mode, Settings }
import ./fixed { Fixed, Nanos, one, ratio, scale }
import ./lookout { Lookout, Pass, Reading }
import ./supply { Nudge }
import ./tuning { Tuning, lag }

// A proportional-integral loop. Its output is an effort from -1 to 1, which removes `full_effect`
// of error at 1.
type Feedback { full_effect: Nanos, steady_effort: Fixed = 0 }

// The effort that would remove this error at once. It saturates where more would make no change.
fn Feedback.effort_for(self, error: Nanos) -> Fixed {
  if error.abs() >= 4 * @full_effect { 4 * one * error.sign() } else { ratio(error, @full_effect) }
}

fn Feedback.update(edit self, error: Nanos, limit: Fixed) -> Fixed {
  needed = @effort_for(error)
  @steady_effort = (@steady_effort + needed / 16).clamp(-one, one)
  (@steady_effort + needed / 2).clamp(-limit, limit)
}

// What's done about a ball that's far off its beat.
type Rescue =
  | not_wanted  // The run isn't to recover.
  | trying
  | given_up

// The two loops, which start once the swing has been learned.
type Lock {
  tuning: Tuning,
  timing: Feedback,
  width: Feedback,
  lookout: Lookout?,  // A calm run has none, as nothing can disturb its balls.
  rescue: Rescue,
}

// `slowness` is how much longer than its beat the ball takes for half a swing.
fn Lock.new(tuning: Tuning, slowness: Nanos, mode: Mode) -> Lock {
  var timing = Feedback { full_effect: tuning.timing_effect }
  timing.steady_effort = timing.effort_for(slowness).clamp(-one, one)
  Lock {
    tuning,
    timing,
    width: Feedback { full_effect: tuning.width_effect },
    lookout: if mode is :calm { none } else { Lookout(tuning) },
    rescue: if mode is :recovering { :trying } else { :not_wanted },
  }
}

// The most that the nudges can correct in each half swing, and still make up for friction.
fn Lock.capacity(self) -> Nanos {
  scale(@tuning.timing_effect, one - @width.steady_effort.abs())
}

// Whether to leave the ball's timing alone for this pass, and only keep it swinging.
//
// A ball that's an eighth of a swing off may be more than its magnet can manage. Its long nudges
// would win every contest, and starve any neighbor that it fell in with. A rescue goes on steering
// it, unless it slips away in spite of that. Each of its half swings then shows how much slower
// than its beat it is by itself, and so whether to try again.
fn Lock.gives_up(edit self, pass: Pass, beat: Beat, error: Nanos, last_error: Nanos) -> Bool {
  is_far_off = error.abs() > far_off_beyond(beat)
  is_hopeless = match @rescue {
    :not_wanted => return is_far_off
    :trying => is_far_off and error.abs() > last_error.abs()
    :given_up => (pass.half_swing() - beat.interval).abs() >= @capacity()
  }

  @rescue = if is_hopeless { :given_up } else { :trying }
  is_hopeless
}

// An eighth of a swing.
fn far_off_beyond(beat: Beat) -> Nanos { beat.interval / 4 }

// How long to pull on the way in and on the way out. A push is negative.
data Pulls { inward: Nanos, outward: Nanos }

// Runs both loops for the pass that follows this one. With no error to correct, it only keeps the
// swing's width.
inline fn Lock.steer(edit self, pass: Pass, error: Nanos?) -> Pulls {
  // A long shadow means a slow ball, which the same nudge would affect more.
  gentle: Size = scale(@tuning.longest_nudge, ratio(@tuning.shadow, pass.shadow))
  var reading = Reading { lit: pass.lit, longest_nudge: gentle }
  if edit @lookout is some(lookout) { reading = lookout.review(pass, @tuning, reading) }

  // The width comes first, since a ball that stalls is gone for good.
  widen = @width.update(@tuning.lit - reading.lit, one)
  hurry = if error is some(late) { @timing.update(late, one - widen.abs()) } else { 0 }

  longest = min(Size(reading.longest_nudge), pass.shadow / 4)
  Pulls { inward: scale(longest, hurry + widen), outward: scale(longest, hurry - widen) }
}

pub type Controller {
  pub readonly settings: Settings,
  pub readonly beat: Beat,
  went_dark: Nanos = 0,
  pub readonly went_lit: Nanos? = none,
  first_turn: Nanos = 0,
  first_lit: Nanos = 0,
  second_shadow: Nanos = 0,
  lock: Lock? = none,
  // What remains of the timing error at the latest turn, once any whole swings are forgiven. This
  // is what the nudges correct, and compete by. Early is negative.
  pub readonly remaining_error: Nanos = 0,
  pub readonly excused: Nanos = 0,  // The part of that turn's error that was forgiven.
}
  claim if @settings.mode is not :recovering { @beat.forgiven == 0 and @excused == 0 }

// The timing error at the latest turn in full, which is what goes on record.
pub fn Controller.measured_error(self) -> Nanos { @remaining_error + @excused }

pub fn Controller.new(swings: Int, settings: Settings) -> Controller {
  Controller { settings, beat: Beat(fixed.from_duration(settings.repeat), swings) }
}

// The string's real length, once the controller has timed it.
pub fn Controller.learned_length_mm(self) -> F64? { @lock?.tuning.length_mm }

// The ball has left the sensor.
pub fn Controller.see_light(edit self, now: Nanos) {
  claim @went_lit == now and @remaining_error == old @remaining_error and @beat == old @beat
  claim @excused == old @excused

  @went_lit = now
}

// The ball has come over the sensor. Returns the nudges for its way in and its way out.
pub inline fn Controller.see_dark(edit self, now: Nanos, pendulum: Size) -> [Nudge?; 2] {
  claim every planned in result {
    if planned is some(nudge) {
      nudge.pendulum == pendulum and now <= nudge.start and nudge.urgency == @remaining_error.abs()
    }
  }

  claim @went_lit == old @went_lit and @beat.keeps_pace_with(old @beat)
  claim if @went_lit is some(lit) {
    @beat.turns == old @beat.turns + 1
      and @remaining_error + @excused == (lit + now) / 2 - (old @beat).time_of(@beat.turns)
      and @remaining_error == (lit + now) / 2 - @beat.time_of(@beat.turns)
  } else {
    @beat == old @beat and @remaining_error == old @remaining_error and @excused == old @excused
  }

  // Nothing is forgiven of half a swing or less, and with --recover no more than that remains.
  claim if (@remaining_error + @excused).abs() <= @beat.interval {
    @beat.forgiven == old @beat.forgiven
  }

  claim if @went_lit is not none and @settings.mode is :recovering {
    @remaining_error.abs() <= @beat.interval + 1
  }

  went_dark = replace(edit @went_dark, now)
  went_lit = @went_lit else return [none, none]
  last_error = @remaining_error
  last_turn = @beat.due + last_error
  pass = Pass {
    lit_before: 2 * (went_dark - last_turn),
    shadow: went_lit - went_dark,
    lit: now - went_lit,
  }

  // The ball turned halfway through the lit time, and no magnet can have disturbed that.
  turn = (went_lit + now) / 2
  @measure(turn)
  if @lock is none { @listen(turn, pass) }

  edit lock = @lock else return [none, none]
  is_left_alone = lock.gives_up(pass, @beat, @remaining_error, last_error)
  pulls = lock.steer(pass, if is_left_alone { none } else { @remaining_error })
  @schedule(pulls, pendulum, now, pass.shadow)
}

// Counts a turn that came at this time, and forgives any whole swings if the run is to recover.
fn Controller.measure(edit self, turn: Nanos) {
  @beat.count_turn()
  error = turn - @beat.due
  if @settings.mode is :recovering { @beat.forgive(error) }
  @remaining_error = turn - @beat.due
  @excused = error - @remaining_error
}

// Times one whole free swing, from the first turn to the third. The middle of a shadow wouldn't do,
// as friction moves it by more with each pass.
fn Controller.listen(edit self, turn: Nanos, pass: Pass) {
  if @beat.turns == 1 {
    (@first_turn, @first_lit) = (turn, pass.lit)
  } else if @beat.turns == 2 {
    @second_shadow = pass.shadow
  } else {
    apart = turn - @first_turn
    period = apart + lag(@first_lit, apart, @settings) - lag(pass.lit, apart, @settings)
    tuning = Tuning(period, (@second_shadow + pass.shadow) / 2, @settings)
    @lock = Lock(tuning, slowness: period / 2 - @beat.interval, mode: @settings.mode)
  }
}

// Puts a nudge at each end of the shadow that begins now, going by the last one's length.
fn Controller.schedule(
  self,
  pulls: Pulls,
  pendulum: Size,
  now: Nanos,
  shadow: Nanos,
) -> [Nudge?; 2] {
  // The outward nudge ends early, in case this shadow is shorter than the last.
  outward_end = now + shadow - shadow / 16
  [
    @nudge(pendulum, now, pulls.inward),
    @nudge(pendulum, outward_end - pulls.outward.abs(), pulls.outward),
  ]
}

// A pull of this length, or a push if that's negative.
fn Controller.nudge(self, pendulum: Size, start: Nanos, length: Nanos) -> Nudge? {
  if length == 0 { return none }
  Nudge {
    pendulum,
    start,
    end: start + length.abs(),
    polarity: if length > 0 { :pull } else { :push },
    urgency: @remaining_error.abs(),
  }
}
