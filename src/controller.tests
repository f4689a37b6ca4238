import ./ball { Ball }
import ./samples { ms }
import ./supply { Polarity, Pulse }
import ./supply_lanes

fn first_controller() -> Controller { Controller(51, samples.settings) }

// Feeds in the sensor's times for a ball with this half period and shadow, and returns the
// polarities that are planned for its fourth pass.
fn first_polarities(half_period: Nanos, shadow: Nanos) -> List<Polarity> {
  var controller = first_controller()
  for pass in 0..3 {
    middle = half_period / 2 + pass * half_period
    expect controller.see_dark(middle - shadow / 2, 0) == [none, none]
    controller.see_light(middle + shadow / 2)
  }

  nudges = controller.see_dark(7 * half_period / 2 - shadow / 2, 0)
  expect controller.learned_length_mm() is not none
  nudges.filter_map(nudge => nudge?.polarity)
}

// On the beat and at the right width, the half period is 588 ms and the shadow 175 ms.
test first_polarities {
  590 * ms, 175 * ms => [:pull, :pull]
  586 * ms, 174 * ms => [:push, :push]
  588 * ms, 190 * ms => [:pull, :push]
  588 * ms, 160 * ms => [:push, :pull]
}

test "with a supply to itself, a ball locks to its beat and keeps its width" {
  length_mm = 343.8 + each(-5.0, 0.0, 4.0)
  var ball = Ball(length_mm, samples.settings), controller = first_controller()
  for pass in 0..300 {
    ball.advance()
    for planned in controller.see_dark(ball.last_edge, 0) {
      nudge = planned else continue
      ball.feel(Pulse { nudge, start: nudge.start, end: min(nudge.end, ball.next_edge) })
    }

    ball.advance()
    controller.see_light(ball.last_edge)
    expect controller.remaining_error.abs() < if pass < 100 { 20 * ms } else { ms / 100 }
  }

  expect controller.learned_length_mm() is some(learned) and (learned - length_mm).abs() < 0.01
  expect (fixed.to_float(ball.amplitude) - 1.0).abs() < 0.01
}

// The start, end and sign of a nudge, as a lane has them.
fn nudge_in_lane(
  nudges: supply_lanes.Nudges<lane_count>,
  k: Lane,
  origin: Nanos,
) -> (Int, Int, Bool)? {
  if nudges.start[k] == nudges.end[k] { return none }
  (start, end) = (lanes.to_int(nudges.start[k]), lanes.to_int(nudges.end[k]))
  (origin + start, origin + end, nudges.sign[k] > 0.0)
}

// The errors are in microseconds and then in tens of them, which saturates the loops and loses
// balls.
test "a lane plans exactly as a controller does" (errors: List<(i16, i16)>, is_wild: Bool) {
  var controller = first_controller(), now = 200 * ms
  while not controller.is_in_control() {
    controller.see_light(now + 175 * ms)
    now += 588 * ms
    _ = controller.see_dark(now, 0)
  }

  origin = now + 7
  var controllers = Controllers {}, bookings = Bookings<lane_count> {}, stored = controller
  for k in 0..lane_count { controllers.load(k, controller, controller, origin) }
  for pass, (early, late) in errors {
    step = if is_wild { 4001 } else { 101 }
    went_lit = now + 175 * ms + step * Int(early)
    now = went_lit + 413 * ms + step * Int(late)
    var exits = [1e15; lane_count], entries = copy exits, slack = zeros
    (exits[3], entries[3]) = (F64(went_lit - origin), F64(now - origin))
    controllers.plan(exits, entries, 1e14, edit bookings, edit slack)
    if not lanes.all_passed(slack) { return }

    // It can be stored from before the pass begins, or from after.
    controller.see_light(went_lit)
    var before = copy stored, after = copy stored
    before.see_light(went_lit)
    after.see_light(went_lit)
    controllers.store(3, edit before, origin, sightings: pass, is_dark: false)
    controllers.store(3, edit after, origin, sightings: pass + 1, is_dark: true)
    expect before == controller
    nudges = controller.see_dark(now, 0)
    expect after == controller
    expect [
      nudge_in_lane(bookings.inward, 3, origin),
      nudge_in_lane(bookings.outward, 3, origin),
    ][..] == nudges.map(nudge => nudge.map(n => (n.start, n.end, n.polarity is :push)))[..]
    expect bookings.inward.start[4] == 0.0
  }
}
