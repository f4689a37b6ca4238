import ./supply { Nudge, Polarity, Supply }

type Small = Int where 0 <= it < 12

// The lengths of what a pendulum does in turn, and its urgency.
data Pass { wait: Small, inward: Small, gap: Small, outward: Small, urgency: Small }

// A pulse's start, end and pendulum, and whether it's a push.
type Fired = (Int, Int, Int, Bool)

fn bookings_of(passes: [Pass]) -> Bookings {
  var bookings = Bookings {}
  for k in 0..lane_count {
    pass = passes.get(k) else continue
    bookings.inward.start[k] = F64(3 * pass.wait)
    bookings.inward.end[k] = bookings.inward.start[k] + F64(pass.inward)
    bookings.inward.sign[k] = 1.0
    bookings.outward.start[k] = bookings.inward.end[k] + F64(pass.gap)
    bookings.outward.end[k] = bookings.outward.start[k] + F64(pass.outward)
    bookings.outward.sign[k] = -1.0
    bookings.rank[k] = F64(pass.urgency * lane_count - k)
  }

  bookings
}

fn fired_by_supply(passes: [Pass], exits: [Int]) -> List<Fired> {
  var supply = Supply(), edges: List<Int> = [999], fired = List<Fired>()
  edges.extend(exits)
  for pendulum, pass in passes {
    (entry, urgency) = (3 * pass.wait, pass.urgency)
    edges.push(entry)
    for (start, length, is_push) in [
      (entry, pass.inward, true),
      (entry + pass.inward + pass.gap, pass.outward, false),
    ] {
      polarity: Polarity = if is_push { :push } else { :pull }
      if length > 0 {
        supply.book(Nudge { pendulum, start, end: start + length, polarity, urgency })
      }
    }
  }

  for edge in edges.sorted() {
    while supply.fire(until: edge) is some(pulse) {
      fired.push((pulse.start, pulse.end, pulse.nudge.pendulum, pulse.nudge.polarity is :push))
    }
  }

  fired
}

fn fired_in_lanes(bookings: Bookings, exits: [Int], window: Window) -> List<Fired> {
  spans = Spans(bookings, window)
  contested = spans.overlapping(spans, is_same: true)
  var rivals = List<Rival>(), fired = List<Fired>()
  for slot in 0..slot_count {
    if (contested >> slot) & 1 == 1 { rivals.push(bookings.rival(slot)) }
  }

  for exit in exits.map(exit => F64(exit)) {
    if window.now < exit < window.horizon and bookings.covers(exit) {
      expect spans.may_cover(window.tick(exit))
      rivals.push(Rival.edge(exit))
    }
  }

  var cursor = [window.now; lane_count], pulses = Pulses {}
  while bookings.fire(rivals, window.horizon, edit cursor, edit pulses) {
    for k in 0..lane_count {
      (start, end) = (lanes.to_int(pulses.start[k]), lanes.to_int(pulses.end[k]))
      if pulses.sign[k] != 0.0 { fired.push((start, end, k, pulses.sign[k] > 0.0)) }
    }
  }

  fired.sorted()
}

test "lanes get the supply's pulses, wherever one window gives way to the next" (
  all_passes: List<Pass>,
  some_exits: List<Small>,
  pause: Small,
) {
  (passes, exits) = (all_passes.first_items(lane_count), some_exits.map(exit => 5 * exit))
  bookings = bookings_of(passes)
  early = fired_in_lanes(bookings, exits, Window(0.0, F64(5 * pause + 1)))
  now = early.last().map(pulse => pulse.1) else 0
  expect early + fired_in_lanes(bookings, exits, Window(F64(now), 999.0))
    == fired_by_supply(passes, exits)
}

test "a nudge is contested only if it overlaps another" {
  first = Pass { wait: 1, inward: 4, gap: 9, outward: 4, urgency: 0 }
  window = Window(0.0, 99.0)
  alone = Spans(bookings_of([first]), window)
  pair = Spans(bookings_of([first, Pass { ..first, wait: 6 }]), window)
  expect alone.overlapping(alone, is_same: true) == 0
  expect pair.overlapping(pair, is_same: true) == 0x1_0002
  expect pair.overlapping(alone, is_same: false) == 0x1_0003
}

test "an empty outward nudge interrupts nothing" {
  idle = Pass { wait: 0, inward: 0, gap: 1, outward: 0, urgency: 1 }
  bookings = bookings_of([idle, Pass { ..idle, inward: 2, urgency: 0 }])
  expect fired_in_lanes(bookings, [], Window(0.0, 99.0)) == [(0, 2, 1, true)]
}
