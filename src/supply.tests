fn pull(pendulum: Size, start: Nanos, end: Nanos, urgency: Nanos) -> Nudge {
  Nudge { pendulum, start, end, polarity: :pull, urgency }
}

// Each pulse that's fired before `until`, as its pendulum, start and end.
fn drain(edit supply: Supply, until: Nanos) -> List<(Int, Int, Int)> {
  var pulses = List<(Int, Int, Int)>()
  while supply.fire(until) is some(pulse) {
    pulses.push((pulse.nudge.pendulum, pulse.start, pulse.end))
  }

  pulses
}

test "a more urgent nudge interrupts another, which then goes on" {
  var supply = Supply()
  supply.book(pull(0, 10, 50, urgency: 1))
  supply.book(pull(1, 20, 30, urgency: 2))
  expect drain(edit supply, 40) == [(0, 10, 20), (1, 20, 30), (0, 30, 40)]
  expect drain(edit supply, 99) == [(0, 40, 50)]
}

test "a canceled nudge gets no more power" {
  var supply = Supply()
  supply.book(pull(0, 10, 50, urgency: 2))
  supply.book(pull(1, 10, 60, urgency: 1))
  expect drain(edit supply, 30) == [(0, 10, 30)]
  supply.cancel(0)
  expect drain(edit supply, 99) == [(1, 30, 60)]
}

type Small = Int where 0 <= it < 8

test "each instant goes to the greatest error, and a tie to the first in the row" (
  wishes: List<(Small, Small, Small)>,
  pause: Small,
) {
  var supply = Supply(), nudges = List<Nudge>()
  for pendulum, (start, width, urgency) in wishes {
    nudges.push(pull(pendulum, start, start + width + 1, urgency))
  }

  for nudge in reverse nudges { supply.book(nudge) }
  var pulses = drain(edit supply, pause)
  pulses.append(drain(edit supply, 16))
  for time in 0..16 {
    wanting = nudges.filter(nudge => nudge.start <= time < nudge.end)
    expected = wanting.sorted_by(nudge => -nudge.urgency).first_items(1).map(n => Int(n.pendulum))
    expect pulses.filter(((_, start, end)) => start <= time < end).map(p => p.0) == expected
  }
}
