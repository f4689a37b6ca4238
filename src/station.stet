// One pendulum as it runs: its ball, its controller and its record. The cuts and upsets that it has
// coming are kept by the rig.
import ./ball { Ball }
import ./controller { Controller }
import ./design { Pendulum, Settings }
import ./drift { Drift }
import ./fixed { Nanos }
import ./spells { Spells }
import ./supply { Nudge }

pub data Station {
  ball: Ball,
  controller: Controller,
  drift: Drift,
  powered: Nanos = 0,  // How long its magnet has been on, in all.
  stalled_at: Nanos? = none,
  spells: Spells? = none,  // A calm run doesn't keep these, as its sprints couldn't.
}

pub fn Station.new(pendulum: Pendulum, settings: Settings) -> Station {
  Station {
    ball: Ball(pendulum.real_length_mm(), settings),
    controller: Controller(pendulum.swings, settings),
    drift: Drift(fixed.from_duration(settings.tolerance)),
    spells: if settings.mode is :calm { none } else { Spells() },
  }
}

pub fn Station.is_timed(self) -> Bool { @controller.learned_length_mm() is not none }

// Going by its latest measurement.
pub fn Station.is_within_tolerance(self) -> Bool {
  @controller.measured_error().abs() <= @drift.tolerance
}

// How far it is off its beat, once any whole swings are forgiven. Its nudges compete by this.
pub fn Station.timing_error(self) -> Int { @controller.remaining_error.abs() }

// Puts the timing error that has just been measured on record.
pub fn Station.record(edit self, now: Nanos) {
  @drift.record(now, @controller.measured_error())
  is_good = @is_within_tolerance()
  if edit @spells is some(spells) { spells.record(now, is_good) }
}

// The record agrees with the latest measurement, and with whether the ball has stalled.
pub fn Station.is_on_record(self) -> Bool {
  @controller.measured_error().abs() <= @drift.worst
    and (@ball.stage is :stalled) == (@stalled_at is not none)
    and if @spells is some(spells) {
      (spells.standing is :out) == not @is_within_tolerance()
        and (spells.standing is :steady) == (@drift.strayed_at is none)
    } else {
      true
    }
}

// The controller has missed none of its ball's edges, so a whole swing can't be lost unnoticed.
pub fn Station.is_tracking(self) -> Bool {
  (counted, went_lit) = (@controller.beat.turns, @controller.went_lit)
  match @ball.stage {
    :stalled => true
    _ if @ball.turns == 0 => counted == 0 and went_lit is none
    :outside => counted == @ball.turns - 1 and went_lit == @ball.last_edge
    :shading => counted == @ball.turns
      and went_lit is some(lit)
      and @controller.remaining_error == (lit + @ball.last_edge) / 2 - @controller.beat.due
  }
}

// A nudge is booked only during its ball's pass, and is as urgent as the ball is off its beat.
pub fn Station.stands_behind(self, nudge: Nudge) -> Bool {
  @ball.stage is :shading and @ball.last_edge <= nudge.start and nudge.urgency == @timing_error()
}

// Whether the ball has come back from a turn, by the later of these.
pub spec fn Station.is_measured_by(self, later: Station) -> Bool {
  @ball.turns > 0 and @ball.stage is :outside and later.ball.stage is not :outside
}

// Whether it has kept all of the earlier one's record, and the pace of its beat.
pub spec fn Station.follows(self, earlier: Station) -> Bool {
  @drift.follows(earlier.drift)
    and (earlier.stalled_at is none or @stalled_at == earlier.stalled_at)
    and (@is_timed() or not earlier.is_timed())
    and @controller.beat.keeps_pace_with(earlier.controller.beat)
    and @controller.settings.mode == earlier.controller.settings.mode
}

pub spec fn all_follow(stations: [Station], earlier: [Station]) -> Bool {
  stations.size == earlier.size
    and every index, station in stations { station.follows(earlier[index]) }
}

// Whether no ball has been taken to an edge that's after this time.
pub spec fn stop_by(stations: [Station], earlier: [Station], time: Int) -> Bool {
  stations.size == earlier.size and every index, station in stations {
    station.ball.last_edge <= max(time, earlier[index].ball.last_edge)
  }
}

pub fn time_powered(stations: [Station]) -> Nanos { stations.sum(station => station.powered) }
