// Finds the pendulum whose next event comes first, in time that grows with the log of their number.
import ./fixed { Nanos }

pub data Event { time: Nanos, pendulum: Size }

// A knockout tournament. The second half of `nodes` has each pendulum's event, in order. Node k of
// the first half is the earlier of nodes 2k and 2k + 1, so node 1 is the earliest of all.
pub type Agenda { nodes: List<Event>, pub readonly size: Size }
  where size >= 1, nodes.size == 2 * size

pub fn Agenda.new(times: [Nanos]) -> Agenda {
  require times.size >= 1

  size = times.size
  var nodes = List.filled_by(2 * size, k => Event { time: times[k % size], pendulum: k % size })
  for k in reverse 1..size { nodes[k] = earlier(nodes[2 * k], nodes[2 * k + 1]) }
  Agenda { nodes, size }
}

fn earlier(a: Event, b: Event) -> Event {
  if b.time < a.time { b } else { a }
}

pub fn Agenda.first(self) -> Event { @nodes[1] }

pub fn Agenda.reschedule(edit self, pendulum: Size, time: Nanos) {
  require pendulum < @size

  var k = @size + pendulum, winner = Event { time, pendulum }
  @nodes[k] = winner
  while k > 1 {
    winner = earlier(winner, @nodes[k ^ 1])
    k >>= 1
    @nodes[k] = winner
  }
}

test "the first event is the earliest" (start: i8, rest: List<i8>, moves: List<(u8, i8)>) {
  var times: List<Nanos> = [start]
  for time in rest { times.push(time) }
  var agenda = Agenda(times)
  for (choice, time) in moves {
    pendulum = Int(choice) % times.size
    times[pendulum] = time
    agenda.reschedule(pendulum, time)
    expect agenda.first().time == times.min()
    expect agenda.first().time == times[agenda.first().pendulum]
  }
}
