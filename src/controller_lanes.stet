// Sixteen locked controllers side by side, with exactly the answers of a Controller, unless a
// lane's slack is made negative. Nothing can disturb a ball while its sensor is lit, so each pass
// is planned as soon as the one before it ends.
part of controller

import ./lanes { Check, Lane, Row, Whole, lane_count, zeros }
import ./supply_lanes { Bookings }

// What seeing the dark changes, apart from the beat.
data Sightings {
  went_dark: Row = zeros,
  remaining_error: Row = zeros,
  timing_effort: Row = zeros,
  width_effort: Row = zeros,
}

pub type Controllers {
  lit: Row = zeros,
  shadow: Row = zeros,
  longest_nudge: Row = zeros,
  timing_effect: Row = zeros,
  width_effect: Row = zeros,
  far_off_beyond: Row = zeros,
  interval: Row = zeros,
  remainder: Row = zeros,
  turns_per_repeat: Row = zeros,
  due: Row = zeros,
  owed: Row = zeros,
  previous: Sightings = Sightings {},  // As of the last pass that has ended.
  planned: Sightings = Sightings {},   // As of the pass after that, which may not have begun.
}

pub fn Controllers.new() -> Controllers { Controllers {} }

pub inline fn Controllers.remaining_error(self, k: Lane) -> Whole { @planned.remaining_error[k] }

// Whether it has learned its swing, and has a magnet that can change it.
pub fn Controller.is_in_control(self) -> Bool {
  @lock is some(lock) and lock.timing.full_effect >= 1 and lock.width.full_effect >= 1
}

fn Controller.learned(self) -> Lock { @lock else panic("only a locked controller gets a lane") }

fn Sightings.load(edit self, k: Lane, controller: Controller, origin: Nanos) {
  @went_dark[k] = F64(controller.went_dark - origin)
  @remaining_error[k] = F64(controller.remaining_error)
  @timing_effort[k] = F64(controller.learned().timing.steady_effort)
  @width_effort[k] = F64(controller.learned().width.steady_effort)
}

// `planned` is the controller once it has seen the dark. If its ball is in the shadow, that's
// `now`.
pub fn Controllers.load(edit self, k: Lane, now: Controller, planned: Controller, origin: Nanos) {
  (tuning, beat) = (now.learned().tuning, planned.beat)
  @lit[k] = F64(tuning.lit)
  @shadow[k] = F64(tuning.shadow)
  @longest_nudge[k] = F64(tuning.longest_nudge)
  @timing_effect[k] = F64(tuning.timing_effect)
  @width_effect[k] = F64(tuning.width_effect)
  @far_off_beyond[k] = F64(far_off_beyond(beat))
  @interval[k] = F64(beat.interval)
  @remainder[k] = F64(beat.repeat % beat.turns_per_repeat)
  @turns_per_repeat[k] = F64(beat.turns_per_repeat)
  @due[k] = F64(beat.due - origin)
  @owed[k] = F64(beat.owed)
  @previous.load(k, now, origin)
  @planned.load(k, planned, origin)
}

// Brings the controller that was loaded in lane k up to date, after its sensor has gone dark this
// many more times. `is_dark` says whether it still is.
pub fn Controllers.store(
  self,
  k: Lane,
  edit controller: Controller,
  origin: Nanos,
  sightings: Size,
  is_dark: Bool,
) {
  last = if is_dark { @planned } else { @previous }
  controller.beat.count_turns(sightings)

  // The lane has kept the beat a turn at a time, so one that ever slipped would be off now.
  var planned = copy controller.beat
  if not is_dark { planned.count_turn() }
  if origin + lanes.to_int(@due[k]) != planned.due { panic("a lane keeps its beat") }

  controller.went_dark = origin + lanes.to_int(last.went_dark[k])
  controller.remaining_error = lanes.to_int(last.remaining_error[k])
  var lock = controller.learned()
  lock.timing.steady_effort = lanes.to_int(last.timing_effort[k])
  lock.width.steady_effort = lanes.to_int(last.width_effort[k])
  controller.lock = lock
}

// Feedback.update. Returns the new steady effort, and the effort before its limit.
inline fn feed_back(
  edit check: Check,
  steady: Whole,
  error: Whole,
  full_effect: Whole,
) -> (Whole, Whole) {
  needed = check.ratio(lanes.within(error, 4.0 * full_effect), full_effect)
  next = lanes.within(steady + (needed / 16.0).trunc(), lanes.one)
  (next, next + (needed / 2.0).trunc())
}

inline fn sign_of_nudge(length: Whole) -> F64 {
  if length > 0.0 { -1.0 } else { 1.0 }
}

// Plans the next pass of each ball whose exit is before `horizon`, in place of its old bookings.
pub inline fn Controllers.plan(
  edit self,
  exits: Row,
  entries: Row,
  horizon: Whole,
  edit bookings: Bookings<lane_count>,
  edit slack: Row,
) {
  claim every k in 0..lane_count {
    (if slack[k] >= 0.0 { (old slack)[k] >= 0.0 })
      and if exits[k] < horizon {
        identical(bookings.inward.start[k], entries[k])
      } else {
        bookings.has_nudges_of(old bookings, k)
          and identical(@remaining_error(k), (old self).remaining_error(k))
      }
  }

  for k in 0..lane_count {
    var check = Check {}
    (went_lit, now) = (exits[k], entries[k])
    has_left = went_lit < horizon
    shadow = went_lit - @planned.went_dark[k]

    owed = @owed[k] + @remainder[k]
    carry = if owed >= @turns_per_repeat[k] { 1.0 } else { 0.0 }
    due = @due[k] + @interval[k] + carry
    error = ((went_lit + now) * 0.5).floor() - due

    narrowness = @lit[k] + went_lit - now
    (width_effort, wider) =
      feed_back(edit check, @planned.width_effort[k], narrowness, @width_effect[k])
    (timing_effort, sooner) =
      feed_back(edit check, @planned.timing_effort[k], error, @timing_effect[k])
    is_far_off = error.abs() > @far_off_beyond[k]
    widen = lanes.within(wider, lanes.one)
    hurry = if is_far_off { 0.0 } else { lanes.within(sooner, lanes.one - widen.abs()) }

    gentle = check.scale(check.ratio(@shadow[k], shadow), @longest_nudge[k])
    longest = lanes.lesser(gentle, (shadow / 4.0).floor())
    inward = check.scale(hurry + widen, longest)
    outward = check.scale(hurry - widen, longest)
    outward_end = now + (shadow - (shadow / 16.0).floor())

    if has_left {
      slack[k] = lanes.lesser(check.slack, slack[k])
      @owed[k] = owed - carry * @turns_per_repeat[k]
      @due[k] = due
      @previous.went_dark[k] = @planned.went_dark[k]
      @previous.remaining_error[k] = @planned.remaining_error[k]
      @previous.timing_effort[k] = @planned.timing_effort[k]
      @previous.width_effort[k] = @planned.width_effort[k]
      @planned.went_dark[k] = now
      @planned.remaining_error[k] = error
      @planned.timing_effort[k] = if is_far_off { @planned.timing_effort[k] } else { timing_effort }
      @planned.width_effort[k] = width_effort
      bookings.inward.start[k] = now
      bookings.inward.end[k] = now + inward.abs()
      bookings.inward.sign[k] = sign_of_nudge(inward)
      bookings.outward.start[k] = outward_end - outward.abs()
      bookings.outward.end[k] = outward_end
      bookings.outward.sign[k] = sign_of_nudge(outward)
    }
  }
}
