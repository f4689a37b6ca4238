// The holds that one ball has coming. Each waits for a turn, where the ball is at rest.
import ./ball { Ball }
import ./design
import ./fixed { Nanos }

// Until then, the controller is timing the ball as it was released.
const first_turn = 4

// A hold this long outlasts any run, so holds needn't be added up beyond it.
const endless_hold: Nanos = fixed.from_duration(design.longest_span)

pub data Upset { at: Nanos, hold: Nanos } where hold >= 0

pub type Upsets { latest_first: List<Upset> }

pub fn Upsets.new(upsets: [Upset]) -> Upsets {
  Upsets { latest_first: upsets.sorted_by(upset => upset.at).reversed() }
}

// Does all that's due by the next turn to a ball that has just left its sensor.
pub fn Upsets.act_on(edit self, edit ball: Ball) {
  require ball.stage is :outside

  if not @is_due(ball) { return }
  var hold = 0
  while @is_due(ball) {
    upset = @latest_first.pop() else panic("one is due")
    hold = min(hold + upset.hold, endless_hold)
  }

  ball.interrupt(hold)
}

fn Upsets.is_due(self, ball: Ball) -> Bool {
  @latest_first.last() is some(next) and ball.turns >= first_turn and next.at <= ball.next_turn()
}
