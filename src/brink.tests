// The hardest case for a magnet: a ball whose string changes just as it all but stalls.
import ./events { Event }
import ./fixed { Nanos }
import ./rig { Rig, take_step }
import ./samples { Sketch, ms }

// A cut lets a ball die away, until it's `spare` turns from its last. There its power comes back,
// and its string goes from one length to another.
pub data Brink {
  reach: samples.Notch,
  friction: Int where 9 <= it <= 12,
  strength: Int where 6 <= it <= 12,
  from: samples.Notch,
  to: samples.Notch,
  spare: Int where 0 <= it <= 4,
}

// This string is 1.4 m long, so it may be halved or doubled.
pub fn Brink.sketch(self) -> Sketch {
  first = samples.SketchedPendulum { designed: 6, real: none, tuned: none }
  Sketch { swing: 4, reach: @reach, friction: @friction, strength: @strength, first, others: [] }
}

pub data Hold { at: Duration, length: Duration }

// A ball's two stretches. Its power is cut until the second, at the brink, which is this `turn`.
pub data Ordeal { at_release: Event, at_brink: Event, turn: Int }

pub fn Brink.ordeal(self) -> Ordeal {
  sketch = @sketch()
  stretches =
    sketch.events([@from, @to].map(to => samples.SketchedEvent { at: 0, what: :stretch(to) }))
  [at_release, at_brink] = stretches else panic("two were sketched")
  var rig = Rig(sketch.pendulums(), sketch.settings(:disturbed), [
    at_release,
    samples.event(0s, 0, :cut(8760h)),
  ])

  var exits = List<Nanos>()
  while rig.stations[0].stalled_at is none {
    _ = take_step(edit rig)
    if rig.stations[0].ball.stage is :outside { exits.push(rig.stations[0].ball.last_edge) }
  }

  turn = max(exits.size - @spare, 1)
  at = Duration.from_ms(exits[turn - 1] / ms)
  Ordeal { at_release, at_brink: Event { ..at_brink, at }, turn }
}

// Holds on the way put off the brink by as long as they last.
pub fn Ordeal.events(self, holds: [Hold] = []) -> List<Event> {
  var at = @at_brink.at
  for hold in holds { at += hold.length }
  var all: List<Event> = [@at_release, samples.event(0s, 0, :cut(at)), Event { ..@at_brink, at }]
  for hold in holds { all.push(samples.event(hold.at, 0, :hold(hold.length))) }
  all
}

pub fn Brink.events(self) -> List<Event> { @ordeal().events() }
