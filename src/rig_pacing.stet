// Runs the rig up to a time, in sprints wherever they pay and in steps between them.
part of rig

import ./sprint
import ./station { time_powered }

// These count half swings of the quickest ball.
const shortest_sprint = 24  // Loading and storing a shorter one would cost more than it saved.
const shortest_rest = 2
const longest_rest = 4096

// Takes every step up to and including the last edge by `time`. A pause never splits a pulse, so
// looking at the rig can't change what it does.
pub fn Rig.run_until(edit self, time: Nanos) {
  // No ball is left behind with an error still to be measured, and none is judged by a later one.
  claim every station in @stations { station.ball.next_edge > time }
  claim stop_by(@stations, old @stations, time)

  // A sprint knows nothing of the gallery.
  if @settings.mode is not :calm { return @step_until(time) }

  // The quickest ball reaches an edge well within any two of its half swings.
  pace = @stations.map(station => station.ball.half_period).min() else panic("there's a station")
  var rest = shortest_rest
  while time - @agenda.first().time > shortest_sprint * pace and sprint.pays(@stations, pace) {
    start = @agenda.first().time
    @sprint_toward(time - 2 * pace)

    // Step past whatever ended the sprint. If it ended soon, wait longer before the next.
    reached = @agenda.first().time
    was_worthwhile = reached - start > shortest_sprint * pace
    rest = if was_worthwhile { shortest_rest } else { min(2 * rest, longest_rest) }
    @step_until(min(reached + rest * pace, time))
  }

  @step_until(time)
}

fn Rig.sprint_toward(edit self, end: Nanos) {
  proved require @settings.mode is :calm
  claim stop_by(@stations, old @stations, end)

  finished = sprint.run(@stations, @supply, @agenda.first().time, end) else return
  var stations = copy @stations
  supply = finished.store(edit stations)
  @resume(stations, supply, end)  // allow(slow-guard): the check runs once for a whole sprint.
}

// Takes over where a sprint ended.
fn Rig.resume(edit self, take stations: List<Station>, take supply: Supply, end: Nanos) {
  proved require @settings.mode is :calm and all_follow(stations, @stations)
  proved require every station in stations { station.ball.enters_within_reach() }
  require stations.size == @stations.size and @could_sprint_to(stations, supply, end)

  @agenda = Agenda(stations.map(station => station.ball.next_edge))
  (@stations, @supply) = (stations, supply)
}

// A sprint's arithmetic isn't proved, so what comes out of it is checked as each one ends.
fn Rig.could_sprint_to(self, stations: [Station], supply: Supply, end: Nanos) -> Bool {
  require stations.size == @stations.size

  // A sprint doesn't note when a ball first strays, so it has to stop short of that.
  stations_agree = every index, station in stations {
    station.is_on_record()
      and station.is_tracking()
      and station.drift.strayed_at == @stations[index].drift.strayed_at
      and station.ball.last_edge <= max(end, @stations[index].ball.last_edge)
      and station.powered >= @stations[index].powered
  }

  nudges_agree = supply.booked.all(nudge => {
    nudge.pendulum < stations.size and stations[nudge.pendulum].stands_behind(nudge)
  })

  // With one magnet on at a time, they can't have had more time than the supply has given out.
  time_used = time_powered(stations) - time_powered(@stations)
  stations_agree and nudges_agree and 0 <= time_used <= supply.now - @supply.now
}
