import ./ball { Ball }
import ./samples
import ./supply { Polarity, Pulse }

const ms = 1_000_000

fn first_controller() -> Controller { Controller(51, samples.settings) }

// Feeds in the sensor's times for a ball with this half period and shadow, and returns the
// polarities that are planned for its fourth pass.
fn first_polarities(half_period: Nanos, shadow: Nanos) -> List<Polarity> {
  var controller = first_controller()
  for pass in 0..3 {
    middle = half_period / 2 + pass * half_period
    expect controller.see_dark(middle - shadow / 2, 0) == [none, none]
    controller.see_light(middle + shadow / 2)
  }

  nudges = controller.see_dark(7 * half_period / 2 - shadow / 2, 0)
  expect controller.learned_length_mm() is not none
  nudges.filter_map(nudge => nudge?.polarity)
}

// On the beat and at the right width, the half period is 588 ms and the shadow 175 ms.
test first_polarities {
  590 * ms, 175 * ms => [:pull, :pull]
  586 * ms, 174 * ms => [:push, :push]
  588 * ms, 190 * ms => [:pull, :push]
  588 * ms, 160 * ms => [:push, :pull]
}

test "with a supply to itself, a ball locks to its beat and keeps its width" {
  length_mm = 343.8 + each(-5.0, 0.0, 4.0)
  var ball = Ball(length_mm, samples.settings), controller = first_controller()
  for pass in 0..300 {
    ball.advance()
    for planned in controller.see_dark(ball.last_edge, 0) {
      nudge = planned else continue
      ball.feel(Pulse { nudge, start: nudge.start, end: min(nudge.end, ball.next_edge) })
    }

    ball.advance()
    controller.see_light(ball.last_edge)
    expect controller.lateness.abs() < if pass < 100 { 20 * ms } else { ms / 100 }
  }

  expect controller.learned_length_mm() is some(learned) and (learned - length_mm).abs() < 0.01
  expect (fixed.to_float(ball.amplitude) - 1.0).abs() < 0.01
}
