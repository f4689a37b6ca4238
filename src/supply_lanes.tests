import ./supply { Nudge, Polarity, Supply }

type Small = Int where 0 <= it < 12

// The lengths of what a pendulum does in turn, and its urgency.
data Pass { wait: Small, inward: Small, gap: Small, outward: Small, urgency: Small }

// A pulse's start, end and pendulum, and whether it's a push.
type Fired = (Int, Int, Int, Bool)

fn bookings_of(passes: [Pass]) -> Bookings<lane_count> {
  var bookings = Bookings<lane_count> {}
  for k in 0..lane_count {
    pass = passes.get(k) else continue
    bookings.inward.start[k] = F64(3 * pass.wait)
    bookings.inward.end[k] = bookings.inward.start[k] + F64(pass.inward)
    bookings.inward.sign[k] = 1.0
    bookings.outward.start[k] = bookings.inward.end[k] + F64(pass.gap)
    bookings.outward.end[k] = bookings.outward.start[k] + F64(pass.outward)
    bookings.outward.sign[k] = -1.0
    bookings.rank[k] = F64(pass.urgency * lane_count - k)
  }

  bookings
}

fn fired_by_supply(passes: [Pass], exits: [Int]) -> List<Fired> {
  var supply = Supply(), edges: List<Int> = [999], fired = List<Fired>()
  edges.extend(exits)
  for pendulum, pass in passes {
    (entry, urgency) = (3 * pass.wait, pass.urgency)
    edges.push(entry)
    for (start, length, is_push) in [
      (entry, pass.inward, true),
      (entry + pass.inward + pass.gap, pass.outward, false),
    ] {
      polarity: Polarity = if is_push { :push } else { :pull }
      if length > 0 {
        supply.book(Nudge { pendulum, start, end: start + length, polarity, urgency })
      }
    }
  }

  for edge in edges.sorted() {
    while supply.fire(until: edge) is some(pulse) {
      fired.push((pulse.start, pulse.end, pulse.nudge.pendulum, pulse.nudge.polarity is :push))
    }
  }

  fired
}

fn all_rivals(bookings: Bookings<lane_count>, exits: [Int]) -> List<Rival> {
  var rivals = exits.map(exit => Rival.edge(F64(exit)))
  for k in 0..lane_count {
    rivals.extend([bookings.inward_rival(k), bookings.outward_rival(k)])
  }

  rivals
}

fn list_pulses(pulses: Pulses<lane_count>, edit fired: List<Fired>) {
  for k in 0..lane_count {
    (start, end) = (lanes.to_int(pulses.start[k]), lanes.to_int(pulses.end[k]))
    if pulses.sign[k] != 0.0 { fired.push((start, end, k, pulses.sign[k] > 0.0)) }
  }
}

fn fired_in_lanes(
  bookings: Bookings<lane_count>,
  exits: [Int],
  now: Int,
  horizon: Int,
) -> List<Fired> {
  var cursor = [F64(now); lane_count], rounds = List<Pulses<lane_count>>(), fired = List<Fired>()
  while bookings.fire(all_rivals(bookings, exits), F64(horizon), edit cursor, edit rounds) {}
  for pulses in rounds { list_pulses(pulses, edit fired) }
  fired.sorted()
}

test "lanes get the supply's pulses, wherever one window gives way to the next" (
  all_passes: List<Pass>,
  some_exits: List<Small>,
  pause: Small,
) {
  (passes, exits) = (all_passes.first_items(lane_count), some_exits.map(exit => 5 * exit))
  bookings = bookings_of(passes)
  early = fired_in_lanes(bookings, exits, 0, 5 * pause + 1)
  now = early.last().map(pulse => pulse.1) else 0
  expect early + fired_in_lanes(bookings, exits, now, 999) == fired_by_supply(passes, exits)
}

test "a share that isn't broken is all the power that its nudge gets" (
  passes: List<Pass>,
  now: Small,
) {
  bookings = bookings_of(passes)
  is_inward = each(true, false)
  nudges = if is_inward { bookings.inward } else { bookings.outward }
  shares = Shares(nudges, bookings.rank, all_rivals(bookings, []), F64(now))
  var shared = List<Fired>()
  list_pulses(shares.nudges.before(999.0), edit shared)
  is_whole = List.filled_by(lane_count, k => (shares.broken >> k) & 1 == 0)
  expect shared.filter(pulse => is_whole[pulse.2]).sorted()
    == fired_in_lanes(bookings, [], now, 999)
      .filter(pulse => is_whole[pulse.2] and pulse.3 == is_inward)
}

test "a nudge that only loses its start or its end isn't broken" {
  early = Pass { wait: 0, inward: 0, gap: 1, outward: 5, urgency: each(0, 2) }
  bookings = bookings_of([early, Pass { ..early, gap: 3, urgency: 1 }])
  expect Shares(bookings.outward, bookings.rank, all_rivals(bookings, []), 0.0).broken == 0
}

test "an empty outward nudge interrupts nothing" {
  idle = Pass { wait: 0, inward: 0, gap: 1, outward: 0, urgency: 1 }
  bookings = bookings_of([idle, Pass { ..idle, inward: 2, urgency: 0 }])
  expect fired_in_lanes(bookings, [], 0, 99) == [(0, 2, 1, true)]
}
