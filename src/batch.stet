// Up to eight pendulums, from any squads, whose nudges have been cut into more than two pulses.
import ./ball { Courses, Pulses, end_before, is_on }
import ./lanes { Arcsines, Whole }
import ./spans { Window }
import ./squad { never_due }
import ./supply_lanes { Bookings, Rival }

// This is half a squad. Fewer lanes take less time, and a short row seldom needs more.
pub const seat_count = 8
pub type Seats = [Whole; seat_count]

pub data Batch {
  taken: Size = 0,
  pendulums: [Size; seat_count] = [0; seat_count],
  bookings: Bookings<seat_count> = Bookings {},
  rivals: List<Rival> = [],
  courses: Courses<seat_count> = Courses {},
  rounds: List<Pulses<seat_count>> = [],
  exits: Seats = [0.0; seat_count],
}

// A seat that isn't taken keeps its last ball, which gets no pulses.
pub inline fn Batch.clear(edit self) {
  @taken = 0
  @rivals.clear()
  @bookings.inward.end = [-never_due; seat_count]
  @bookings.outward.end = [-never_due; seat_count]
}

// Gives each ball its pulses, and finds when it then leaves its shadow. Returns false if a check
// fails.
pub inline fn Batch.run(edit self, window: Window, arcsines: Arcsines) -> Bool {
  proved require every rival in @rivals { rival.is_sound() }

  // A magnet is on exactly while its seat wins, up to a pulse that would last until the horizon.
  claim every seat in 0..seat_count {
    end_before(@rounds, seat, window.horizon)
      and if @bookings.is_sound(seat) {
        every time: F64 {
          wins = window.now <= time and @bookings.beats(@rivals, seat, time)
          if is_on(@rounds, seat, time) {
            wins
          } else if wins {
            every later: F64 {
              if time <= later < window.horizon {
                @bookings.beats(@rivals, seat, later) and not is_on(@rounds, seat, later)
              }
            }
          } else {
            true
          }
        }
      }
  }

  var courses = copy @courses, cursor = [window.now; seat_count], slack = [0.0; seat_count]
  @rounds.clear()
  var is_firing = @bookings.fire(@rivals, window.horizon, edit cursor, edit @rounds)
  while is_firing {
    invariant every seat in 0..seat_count {
      end_before(@rounds, seat, window.horizon)
        and if @bookings.is_sound(seat) {
          window.now <= cursor[seat] and every time: F64 {
            is_on(@rounds, seat, time)
              == (window.now <= time < cursor[seat] and @bookings.beats(@rivals, seat, time))
          }
        }
    }

    invariant every seat in 0..seat_count {
      if not is_firing and @bookings.is_sound(seat) {
        every time: F64 {
          if cursor[seat] <= time < window.horizon {
            @bookings.beats(@rivals, seat, time) == @bookings.beats(@rivals, seat, cursor[seat])
          }
        }
      }
    }

    // Finding the next round first lets the processor work on both at once.
    current = copy @rounds[@rounds.size - 1]
    is_firing = @bookings.fire(@rivals, window.horizon, edit cursor, edit @rounds)
    courses.feel(current, edit slack)
  }

  @exits = courses.exits(arcsines, edit slack)
  (@courses.amplitude, @courses.crossing) = (courses.amplitude, courses.crossing)
  lanes.all_passed(slack)
}
