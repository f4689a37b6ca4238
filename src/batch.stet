// Up to eight pendulums, from any squads, whose nudges have been cut into more than two pulses.
import ./ball { Courses, Pulses, end_before, is_on }
import ./fairness { are_real, is_served, wins }
import ./lanes { Whole, lane_count }
import ./spans { Window }
import ./squad { Squad, never_due }
import ./supply_lanes { Bookings, Rival }

// This is half a squad. Fewer lanes take less time, and a short row seldom needs more.
pub const seat_count = 8
pub type Seats = [Whole; seat_count]

pub data Batch {
  taken: Size = 0,
  pendulums: [Size; seat_count] = [0; seat_count],
  bookings: Bookings<seat_count> = Bookings {},
  rivals: List<Rival> = [],
  courses: Courses<seat_count> = Courses {},
  rounds: List<Pulses<seat_count>> = [],
  exits: Seats = [0.0; seat_count],
}

// Whether each seat that's taken beats the batch's rivals just when its pendulum beats the whole
// row.
pub spec fn Batch.stands_for(self, squads: [Squad], window: Window) -> Bool {
  @taken <= seat_count and are_real(@rivals, squads) and every seat in 0..@taken {
    is_seated(
      @bookings,
      @rivals,
      seat,
      squads,
      @pendulums[seat] / lane_count,
      @pendulums[seat] % lane_count,
      window,
    )
  }
}

pub spec fn is_seated(
  bookings: Bookings<seat_count>,
  rivals: [Rival],
  seat: Int,
  squads: [Squad],
  index: Int,
  k: Int,
  window: Window,
) -> Bool {
  0 <= index < squads.size
    and 0 <= k < lane_count
    and bookings.is_sound(seat)
    and identical(bookings.rank[seat], squads[index].bookings.rank[k])
    and every time: F64 {
      if window.has(time) {
        bookings.beats(rivals, seat, time) == wins(squads, index, k, time)
      }
    }
}

// Whether this pendulum has a seat, from `first_seat` on.
pub spec fn Batch.has(self, pendulum: Int, first_seat: Int) -> Bool {
  any seat in 0..seat_count { first_seat <= seat < @taken and @pendulums[seat] == pendulum }
}

// A seat that isn't taken keeps its last ball, which gets no pulses.
pub inline fn Batch.clear(edit self) {
  @taken = 0
  @rivals.clear()
  @bookings.inward.end = [-never_due; seat_count]
  @bookings.outward.end = [-never_due; seat_count]
}

// Gives each ball its pulses, and finds when it then leaves its shadow. Returns false if a check
// fails.
pub inline fn Batch.run(edit self, squads: [Squad], window: Window) -> Bool {
  proved require @stands_for(squads, window)
  claim @taken == old @taken and @pendulums == old @pendulums
  claim every seat in 0..@taken {
    is_served(
      squads,
      @pendulums[seat] / lane_count,
      @pendulums[seat] % lane_count,
      window,
      @rounds,
      seat,
    )
  }

  var courses = copy @courses, cursor = [window.now; seat_count], slack = [0.0; seat_count]
  @rounds.clear()
  var is_firing = @bookings.fire(@rivals, window.horizon, edit cursor, edit @rounds)
  while is_firing {
    invariant every seat in 0..seat_count {
      end_before(@rounds, seat, window.horizon)
        and if @bookings.is_sound(seat) {
          window.now <= cursor[seat] and every time: F64 {
            is_on(@rounds, seat, time)
              == (window.now <= time < cursor[seat] and @bookings.beats(@rivals, seat, time))
          }
        }
    }

    invariant every seat in 0..seat_count {
      if not is_firing and @bookings.is_sound(seat) {
        every time: F64 {
          if cursor[seat] <= time < window.horizon {
            @bookings.beats(@rivals, seat, time) == @bookings.beats(@rivals, seat, cursor[seat])
          }
        }
      }
    }

    // Finding the next round first lets the processor work on both at once.
    current = copy @rounds[@rounds.size - 1]
    is_firing = @bookings.fire(@rivals, window.horizon, edit cursor, edit @rounds)
    courses.feel(current, edit slack)
  }

  @exits = courses.exits(squads[0].balls.arcsines, edit slack)
  (@courses.amplitude, @courses.crossing) = (courses.amplitude, courses.crossing)
  lanes.all_passed(slack)
}
