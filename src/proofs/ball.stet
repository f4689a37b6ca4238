// Why a ball that's over its sensor is within its magnet's reach.
part of ball

proof fn way_in_is_within_reach(ball: Ball, time: Nanos) {
  spec edge = ball.body.edge(ball.width_behind)

  require 0 < ball.crossing - time <= scale(ball.radian, fixed.arcsine(edge) + ball.body.lead(edge))

  claim ball.is_within_reach(time)

  if ball.width_behind > ball.body.shadow {
    phase = min((ball.crossing - time) * one / ball.radian, fixed.right_angle)
    lead_is_small(ball.body, edge)

    // Rounding only shrinks the phase and the edge, so it's enough that the tables agree.
    prove 0 <= phase <= fixed.arcsine(edge) + ball.body.lead(edge)
    fixed.sine_undoes_arcsine(edge, min(phase, fixed.arcsine(edge)))
    fixed.sine_is_gentle(min(phase, fixed.arcsine(edge)), phase)
    prove 16 * fixed.sine(phase) <= 17 * edge
  }
}

proof fn way_out_is_within_reach(ball: Ball, time: Nanos) {
  spec edge = ball.body.edge(ball.width_ahead())

  require 0
    <= time - ball.crossing
    <= scale(ball.radian, fixed.arcsine(edge) - ball.body.lead(edge))

  claim ball.is_within_reach(time)

  if ball.amplitude > ball.body.shadow {
    phase = (time - ball.crossing) * one / ball.radian
    fixed.sine_undoes_arcsine(edge, phase)

    // The exit goes by the width at the next turn, which is only a little less.
    prove 0 < 21 * ball.amplitude <= 22 * ball.width_ahead()
    prove ball.width_ahead() * edge <= ball.body.shadow * one
  }
}

proof fn lead_is_small(body: Body, edge: Fixed) {
  require 0 <= edge <= one
  claim 0 <= 80 * body.lead(edge) <= edge
}
