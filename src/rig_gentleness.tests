// Whatever is done to a ball, its nudges stay gentle and its swing doesn't grow wild.
import math
import ./ball { Ball, position_mm }
import ./brink { Brink, Hold }
import ./design { Settings }
import ./events { Event, What }
import ./fixed
import ./rig { Rig, take_step }
import ./samples { Sketch }
import ./supply { Pulse }

// A nudge is sized for 5%. No sensor can show every stretch in time, but one that's accepted can
// at most halve a ball's speed, and it takes holds to hide all of that.
const most_kick_after_stretches = 0.08
const most_kick = 0.11

// How much a pulse changes a ball's speed, against its speed in the middle.
fn kick(ball: Ball, pulse: Pulse, settings: Settings) -> F64 {
  offset_mm = position_mm(ball, (pulse.start + pulse.end) / 2, settings).abs()
  force = settings.strength_percent / 100.0 * design.gravity_mm * offset_mm / settings.reach_mm
  width_mm = settings.swing_mm * fixed.to_float(ball.amplitude)
  force * fixed.to_seconds(pulse.end - pulse.start)
    / (math.pi * width_mm / fixed.to_seconds(ball.half_period))
}

// Runs a sketch's first pendulum, and returns the greatest kick that it got.
fn expect_gentle_nudges(sketch: Sketch, events: [Event], mode: design.Mode = :disturbed) -> F64 {
  settings = sketch.settings(mode)
  var rig = Rig(sketch.pendulums()[..1], settings, events), greatest = 0.0
  var steps_left = 3000
  last_event = fixed.from_duration(events.map(event => event.at).max() else 0s)
  while steps_left > 0 {
    before = rig.stations[0].ball
    if take_step(edit rig) is some(pulse) {
      expect (rig.stations[0].ball.amplitude - before.amplitude).abs() < before.amplitude / 8
      greatest = max(greatest, kick(before, pulse, settings))
    }

    expect rig.stations[0].ball.amplitude < 3 * fixed.one / 2
    if before.last_edge >= last_event { steps_left -= 1 }
  }

  greatest
}

test "in any sculpture, no swing grows wild" (sketch: Sketch) {
  var rig = Rig(sketch.pendulums(), sketch.settings())
  for _ in 0..3000 {
    _ = take_step(edit rig)
    expect rig.stations.all(station => station.ball.amplitude < 3 * fixed.one / 2)
  }
}

test "a swing keeps its width under its magnet, whatever is done to its string" {
  what: What = each(:stretch(-70.0), :stretch(-20.0), :stretch(50.0), :stretch(14_000.0), :hold(2s))
  settings = Settings { ..samples.disturbed, reach_mm: each(5.0, 25.0, 45.0) }
  var rig = Rig(samples.classic()[..1], settings, [samples.event(20s, 0, what)])
  for _ in 0..3000 {
    _ = take_step(edit rig)
    expect (fixed.to_float(rig.stations[0].ball.amplitude) - 1.0).abs() < 0.1
  }
}

test "in any sculpture, no event makes a nudge violent or a swing wild" (
  sketch: Sketch,
  sketched: List<samples.SketchedEvent>,
) {
  expect expect_gentle_nudges(sketch, sketch.events(sketched)) < most_kick
}

test "a string that shrinks and at once grows isn't nudged as if it were still short" {
  (swing, reach, friction, strength, released, stretches) = each(
    (0, 0, 9, 1, 11, [(0, 5), (0, 5), (8, 11)]),
    (6, 12, 0, 7, 4, [(0, 3), (0, 3), (9, 10)]),
    (0, 10, 12, 4, 4, [(9, 7), (11, 1), (16, 8)]),
  )
  first = samples.SketchedPendulum { designed: released, real: none, tuned: none }
  sketch = Sketch { swing, reach, friction, strength, first, others: [] }
  sketched = stretches.map(((at, length)) => samples.SketchedEvent { at, what: :stretch(length) })

  // These go far beyond the stretches that are accepted, which makes a slip easier to see.
  _ = expect_gentle_nudges(sketch, sketch.events(sketched, factor: F64.infinity()))
}

test "no stretch makes a nudge violent as a ball all but stalls" (brink: Brink, recovers: Bool) {
  mode: design.Mode = if recovers { :recovering } else { :disturbed }
  expect expect_gentle_nudges(brink.sketch(), brink.events(), mode) < most_kick_after_stretches
}

test "a string that goes from half to twice as its ball all but stalls is nudged gently" {
  (reach, friction, spare) = (each(9..=12), each(9..=12), each(0, 1))
  brink = Brink { reach, friction, strength: each(9, 12), from: 0, to: 12, spare }
  expect expect_gentle_nudges(brink.sketch(), brink.events()) < most_kick_after_stretches
}

test "no holds that disguise a stretch make a nudge violent as a ball all but stalls" (
  brink: Brink,
  drawn: List<(u8, u8)>,
) {
  ordeal = brink.ordeal()
  holds = drawn.map(((before, length)) => Hold {
    at: max(ordeal.at_brink.at - 20ms * Int(before), 0s),
    length: 5ms * (Int(length) + 1),
  })

  expect expect_gentle_nudges(brink.sketch(), ordeal.events(holds)) < most_kick
}

test "a hold that's well past makes nudges no rougher when a ball is stretched as it all but stalls" (
  brink: Brink,
) {
  ordeal = brink.ordeal()
  events = ordeal.events([Hold { at: 0s, length: 300ms }])

  // The hold acts at the fourth turn, so it can still disguise a stretch at that turn or the next.
  limit = if ordeal.turn is 4 | 5 { most_kick } else { most_kick_after_stretches }
  expect expect_gentle_nudges(brink.sketch(), events) < limit
}

test "a hold at the turn before a stretch keeps within the limit for holds" {
  brink = Brink { reach: 12, friction: 11, strength: 6, from: 1, to: 11, spare: 1 }
  ordeal = brink.ordeal()
  expect ordeal.turn == 5
  expect expect_gentle_nudges(brink.sketch(), ordeal.events()) < most_kick_after_stretches
  events = ordeal.events([Hold { at: 0s, length: 300ms }])
  expect expect_gentle_nudges(brink.sketch(), events) < most_kick
}
