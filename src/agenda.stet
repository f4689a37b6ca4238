// Finds the pendulum whose next edge comes first, in time that grows with the log of their number.
import ./fixed { Nanos }

// When a ball enters or leaves its shadow.
pub data Edge { time: Nanos, pendulum: Size }

// A knockout tournament. The second half of `nodes` has each pendulum's edge, in order. Node k of
// the first half is the earlier of nodes 2k and 2k + 1, so node 1 is the earliest of all.
pub type Agenda { nodes: List<Edge>, pub readonly size: Size }
  where size >= 1, nodes.size == 2 * size
  claim every k in 2..2 * @size { @nodes[k / 2].time <= @nodes[k].time }
  claim every k in 1..@size { is_a_child(@nodes, k) }
  claim every pendulum in 0..@size { @nodes[@size + pendulum].pendulum == pendulum }

spec fn is_a_child(nodes: [Edge], k: Int) -> Bool {
  0 <= k and 2 * k + 1 < nodes.size and (nodes[k] == nodes[2 * k] or nodes[k] == nodes[2 * k + 1])
}

pub spec fn Agenda.time_of(self, pendulum: Int) -> Int {
  if 0 <= pendulum < @size { @nodes[@size + pendulum].time } else { 0 }
}

pub fn Agenda.new(times: [Nanos]) -> Agenda {
  require times.size >= 1
  claim result.size == times.size
  claim every pendulum, time in times { result.time_of(pendulum) == time }

  size = times.size
  edges = List.filled_by(size, pendulum => Edge { time: times[pendulum], pendulum })
  var nodes = edges + edges
  for k in reverse 1..size {
    invariant every j in 2 * k..2 * size { nodes[j / 2].time <= nodes[j].time }
    invariant every j in k..size { is_a_child(nodes, j) }

    nodes[k] = earlier(nodes[2 * k], nodes[2 * k + 1])
  }

  Agenda { nodes, size }
}

fn earlier(a: Edge, b: Edge) -> Edge {
  if b.time < a.time { b } else { a }
}

pub fn Agenda.first(self) -> Edge {
  claim every pendulum in 0..@size { result.time <= @time_of(pendulum) } by {
    root_is_earliest(self, @size + pendulum)
  }

  claim result.pendulum < @size and result.time == @time_of(result.pendulum) by {
    is_a_leaf(self, 1)
  }

  @nodes[1]
}

proof fn is_a_leaf(agenda: Agenda, k: Int) {
  require 1 <= k < 2 * agenda.size
  decreases 2 * agenda.size - k
  claim agenda.nodes[k].pendulum < agenda.size
    and agenda.nodes[k].time == agenda.time_of(agenda.nodes[k].pendulum)

  if k < agenda.size {
    is_a_leaf(agenda, 2 * k)
    is_a_leaf(agenda, 2 * k + 1)
  }
}

proof fn root_is_earliest(agenda: Agenda, k: Int) {
  require 1 <= k < 2 * agenda.size
  claim agenda.nodes[1].time <= agenda.nodes[k].time

  if k > 1 { root_is_earliest(agenda, k / 2) }
}

pub fn Agenda.reschedule(edit self, pendulum: Size, time: Nanos) {
  require pendulum < @size
  claim @size == old @size
  claim every other in 0..@size {
    @time_of(other) == if other == pendulum { time } else { (old self).time_of(other) }
  }

  var k = @size + pendulum, winner = Edge { time, pendulum }
  @nodes[k] = winner
  while k > 1 {
    invariant 1 <= k < 2 * @size and @nodes[k] == winner and @nodes[@size + pendulum].time == time
    invariant every j in 2..2 * @size { j == k or @nodes[j / 2].time <= @nodes[j].time }
    invariant every j in 1..@size { j == k / 2 or is_a_child(@nodes, j) }

    winner = earlier(winner, @nodes[k ^ 1])
    k >>= 1
    @nodes[k] = winner
  }
}

test "the first edge is the earliest" (start: i8, rest: List<i8>, moves: List<(u8, i8)>) {
  var times: List<Nanos> = [start]
  for time in rest { times.push(time) }
  var agenda = Agenda(times)
  for (choice, time) in moves {
    pendulum = Int(choice) % times.size
    times[pendulum] = time
    agenda.reschedule(pendulum, time)
    expect agenda.first().time == times.min()
    expect agenda.first().time == times[agenda.first().pendulum]
  }
}
