// The whole sculpture: every ball with its sensor and controller, and the supply that they share.
// It runs in steps, each of which is a pulse or a ball reaching an edge of its shadow.
part rig_pacing

import ./agenda { Agenda }
import ./cuts { Cuts, cuts_of }
import ./design { Pendulum, Settings }
import ./events { Event, is_cut_off }
import ./fixed { Nanos }
import ./station { Station, all_follow, stop_by }
import ./supply { Pulse, Supply }
import ./upsets { Upsets, upsets_of }

pub type Rig {
  settings: Settings,
  pub readonly stations: List<Station>,
  pub readonly supply: Supply,
  agenda: Agenda,
  cuts: List<Cuts>,      // Each magnet's.
  upsets: List<Upsets>,  // Each ball's.
}
  claim @agenda.size == @stations.size == @cuts.size == @upsets.size
  claim every index, station in @stations { @agenda.time_of(index) == station.ball.next_edge }
  claim every station in @stations { station.is_on_record() and station.is_tracking() }
  claim every station in @stations { station.ball.enters_within_reach() }
  // No ball has a swing forgiven without going on record as beyond tolerance, which names it.
  claim every station in @stations {
    station.controller.beat.forgiven == 0 or station.drift.strayed_at is not none
  }
  // That's because only an error of over half a swing is forgiven, and the tolerance is no more.
  claim if @settings.mode is :recovering {
    every station in @stations { station.drift.tolerance <= station.controller.beat.interval }
  }
  // Every controller runs in the rig's mode, so none forgives a swing unless the rig is to recover.
  claim every station in @stations { station.controller.settings.mode == @settings.mode }
  claim every nudge in @supply.booked {
    nudge.pendulum < @stations.size and @stations[nudge.pendulum].stands_behind(nudge)
  }
  // A magnet doesn't so much as compete for the supply during its cut.
  claim every nudge in @supply.booked {
    nudge.pendulum < @cuts.size and @cuts[nudge.pendulum].spare(nudge.start, nudge.end)
  }
  claim if @settings.mode is :calm {
    every cuts in @cuts {
      every time: Int { not cuts.cover(time) }
    }
  }
  // However the rig is run, nothing is taken off the record and no time is given out twice.
  claim every method { @follows(old self) }

spec fn Rig.follows(self, earlier: Rig) -> Bool {
  @supply.now >= earlier.supply.now
    and all_follow(@stations, earlier.stations)
    and identical(@cuts, earlier.cuts)
    and identical(@settings, earlier.settings)
}

pub fn Rig.new(pendulums: [Pendulum], settings: Settings, events: [Event] = []) -> Rig {
  require pendulums.size >= 1, events.is_empty() or settings.mode is not :calm
  proved require if settings.mode is :recovering {
    every pendulum in pendulums { settings.fits_half_a_swing(settings.tolerance, pendulum) }
  }

  claim every station in result.stations {
    station.drift.worst == 0 and station.drift.tolerance == 1000 * settings.tolerance.micros()
  }

  // Each ball gets the beat that was asked of it.
  claim result.stations.size == pendulums.size
  claim every index, station in result.stations {
    station.controller.beat.repeat == 1000 * settings.repeat.micros()
      and station.controller.beat.turns_per_repeat == 2 * pendulums[index].swings
      and station.controller.settings.mode == settings.mode
  }

  // Each magnet gets just the cuts that are meant for it.
  claim every index, magnet in result.cuts {
    every time: Int { magnet.cover(time) == is_cut_off(events, index, time) }
  }

  stations = pendulums.map(pendulum => Station(pendulum, settings))
  agenda = Agenda(stations.map(station => station.ball.next_edge))
  cuts = List.filled_by(pendulums.size, index => cuts_of(events, index))
  upsets = List.filled_by(pendulums.size, index => upsets_of(events, index, pendulums[index]))
  Rig { settings, stations, supply: Supply(), agenda, cuts, upsets }
}

// This is the plain way to do what `run_until` does, which its sprints are compared with.
fn Rig.step_until(edit self, time: Nanos) {
  claim every station in @stations { station.ball.next_edge > time }
  claim stop_by(@stations, old @stations, time)

  while @agenda.first().time <= time { _ = @step() }
}

// Gives out the next pulse and returns it, unless a ball reaches an edge first.
fn Rig.step(edit self) -> Pulse? {
  // Only one magnet is powered at a time, as each pulse starts after the last has ended.
  claim if result is some(pulse) {
    old @supply.now <= pulse.start < pulse.end and @supply.now == pulse.end
  } else {
    @supply.now == old @supply.now
  }

  // A magnet is powered only while its ball is over it.
  claim if result is some(pulse) {
    (old @stations)[pulse.nudge.pendulum].ball.shades(pulse.start, pulse.end)
  }

  // No magnet is powered during its cut.
  claim if result is some(pulse) { @cuts[pulse.nudge.pendulum].spare(pulse.start, pulse.end) }

  // Nor while its ball is held. A hold is forgotten only once it's over, and before the next pass.
  claim if result is some(pulse) { (old @stations)[pulse.nudge.pendulum].ball.pause is none }
  claim every index, station in @stations {
    if (old @stations)[index].ball.pause is some(pause) {
      station.ball.pause == pause or pause.end <= station.ball.last_edge
    }
  }

  // No pendulum with a greater timing error wanted any of that time.
  claim if result is some(pulse) {
    every rival in old @supply.booked {
      if rival.start < pulse.end and pulse.start < rival.end {
        @stations[rival.pendulum].timing_error() <= @stations[pulse.nudge.pendulum].timing_error()
      }
    }
  }

  // Nor did one with the same error that comes earlier in the row.
  claim if result is some(pulse) {
    every rival in old @supply.booked {
      if rival.start < pulse.end
          and pulse.start < rival.end
          and rival.pendulum < pulse.nudge.pendulum {
        @stations[rival.pendulum].timing_error() < @stations[pulse.nudge.pendulum].timing_error()
      }
    }
  }

  // The supply is never idle while a nudge wants it.
  claim every nudge in old @supply.booked {
    max(nudge.start, old @supply.now)
      >= if result is some(pulse) { pulse.start } else { (old @agenda).first().time }
  }

  // No ball is taken past the edge that comes first.
  claim stop_by(@stations, old @stations, (old @agenda).first().time)

  // A timing error is how long after its beat the ball turned. It's measured whenever a ball comes
  // back from a turn, and changes at no other time.
  claim @stations.size == old @stations.size
  claim every index, station in @stations {
    (before, controller) = ((old @stations)[index], station.controller)
    if before.is_measured_by(station) {
      (turn, time) = (before.ball.turns, before.ball.turning_time())
      controller.measured_error() == time - before.controller.beat.time_of(turn)
        and controller.remaining_error == time - controller.beat.time_of(turn)
    } else {
      controller.measured_error() == before.controller.measured_error()
        and controller.remaining_error == before.controller.remaining_error
        and controller.beat == before.controller.beat
    }
  }

  // Every timing error that's measured goes on record in full, and nothing else does.
  claim every index, station in @stations {
    station.drift.worst
        == max((old @stations)[index].drift.worst, station.controller.measured_error().abs())
      and station.drift.tolerance == (old @stations)[index].drift.tolerance
  }

  // A pendulum is back from a measurement within tolerance, and only until there's one that isn't.
  claim every index, station in @stations {
    before = (old @stations)[index]
    if before.is_measured_by(station) and before.spells is some(earlier) {
      station.spells is some(spells)
        and spells.standing.comes_of(
          earlier.standing,
          station.ball.last_edge,
          station.is_within_tolerance(),
        )
    } else {
      station.spells == before.spells
    }
  }

  edge = @agenda.first()
  pulse = @supply.fire(until: edge.time) else {
    @cross_edge(edge.pendulum)
    return none
  }

  edit station = @stations[pulse.nudge.pendulum]
  station.ball.feel(pulse)
  station.powered += pulse.end - pulse.start
  @agenda.reschedule(pulse.nudge.pendulum, station.ball.next_edge)
  pulse
}

inline fn Rig.cross_edge(edit self, pendulum: Size) {
  edit station = @stations[pendulum]
  station.ball.advance()
  now = station.ball.last_edge
  match station.ball.stage {
    :shading => {
      for planned in station.controller.see_dark(now, pendulum) {
        if planned is some(nudge) { @cuts[pendulum].book_around(nudge, edit @supply) }
      }

      // The first pass follows the release, and not a turn.
      if station.ball.turns > 0 { station.record(now) }
    }
    :outside => {
      // The sensor cuts the power, whatever the controller expected.
      @supply.cancel(pendulum)
      station.controller.see_light(now)
      @upsets[pendulum].act_on(edit station.ball, @settings)
    }
    :stalled => {
      @supply.cancel(pendulum)
      if station.stalled_at is none { station.stalled_at = now }
    }
  }

  @agenda.reschedule(pendulum, station.ball.next_edge)
}
