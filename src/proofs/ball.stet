// Why a ball that's over its sensor is within its magnet's reach.
part of ball

proof fn shadow_is_within_reach(ball: Ball, time: Nanos) {
  require if ball.amplitude > ball.body.shadow {
    (time - ball.crossing).abs()
      <= scale(ball.radian, fixed.arcsine(ratio(ball.body.shadow, ball.amplitude)))
  }

  claim ball.is_within_reach(time)

  if ball.amplitude > ball.body.shadow {
    edge = ratio(ball.body.shadow, ball.amplitude)
    phase = (time - ball.crossing).abs() * one / ball.radian

    // Rounding only shrinks the phase and the edge, so it's enough that the tables agree.
    prove 0 <= phase <= fixed.arcsine(edge)
    fixed.sine_undoes_arcsine(edge, phase)
  }
}
