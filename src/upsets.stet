// The stretches and holds that one ball has coming. Each waits for a turn, where the ball is at
// rest.
import ./ball { Ball }
import ./design { Pendulum, Settings }
import ./events { Event }
import ./fixed { Nanos }
import ./stretches

// Until then, the controller is timing the ball as it was released.
const first_turn = 4

// A hold this long outlasts any run, so holds needn't be added up beyond it.
const endless_hold: Nanos = fixed.from_duration(design.longest_span)

pub data Upset {
  at: Nanos,
  hold: Nanos,
  length_mm: F64,  // How long the string is from then on.
} where hold >= 0

pub type Upsets { latest_first: List<Upset> }

pub fn Upsets.new(in_order: [Upset]) -> Upsets { Upsets { latest_first: in_order.reversed() } }

// Those that the events deal to the ball at this place in the row.
pub fn upsets_of(events: [Event], index: Size, pendulum: Pendulum) -> Upsets {
  changes =
    stretches.changes_of(events, index, pendulum).filter(change => change.event.can_happen())
  Upsets(changes.map(change => Upset {
    at: fixed.from_duration(change.event.at),
    hold: if change.event.what is :hold(length) { fixed.from_duration(length) } else { 0 },
    length_mm: change.length_mm,
  }))
}

// Does all that's due by the next turn to a ball that has just left its sensor.
pub inline fn Upsets.act_on(edit self, edit ball: Ball, settings: Settings) {
  require ball.stage is :outside
  proved require ball.enters_within_reach()
  claim ball.stage is :outside
    and ball.turns == old ball.turns
    and ball.last_edge == old ball.last_edge
  claim ball.enters_within_reach()
  claim if ball.turns < 4 { ball == old ball }

  var total = @take_due(ball) else return
  while @take_due(ball) is some(next) {
    total = Upset { ..next, hold: min(total.hold + next.hold, endless_hold) }
  }

  ball.interrupt(total.hold, total.length_mm, settings)
}

fn Upsets.take_due(edit self, ball: Ball) -> Upset? {
  at = try @latest_first.last()?.at
  if ball.turns >= first_turn and at <= ball.next_turn() { @latest_first.pop() } else { none }
}
