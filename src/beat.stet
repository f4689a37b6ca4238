// The times at which a pendulum should be at the far ends of its swing.
import ./fixed { Nanos }

pub type Beat {
  pub readonly repeat: Nanos,
  pub readonly turns_per_repeat: Int,
  pub readonly turns: Int = 0,     // How many have been counted since the release.
  pub readonly due: Nanos = 0,     // When the last of those should have happened.
  pub readonly interval: Nanos,    // The time between turns, rounded down.
  pub readonly owed: Int = 0,      // What rounding has left out of `due`, in 1/turns_per_repeat ns.
  pub readonly forgiven: Int = 0,  // How many swings later it has been moved, in all.
}
  claim @turns_per_repeat >= 1 and @repeat >= 0 and @interval == @repeat / @turns_per_repeat
  claim @turns >= 0
  // Rounding never adds up: every turn is due within a nanosecond of its exact time. Nothing moves
  // that but whole swings.
  claim 0 <= @owed < @turns_per_repeat
  claim @due * @turns_per_repeat + @owed == (@turns + 2 * @forgiven) * @repeat

pub fn Beat.new(repeat: Nanos, swings: Int) -> Beat {
  require repeat >= 0, swings >= 1
  claim result.repeat == repeat and result.turns_per_repeat == 2 * swings and result.turns == 0
  claim result.forgiven == 0

  Beat { repeat, turns_per_repeat: 2 * swings, interval: repeat / (2 * swings) }
}

// When this turn should happen, counting from the release.
pub spec fn Beat.time_of(self, turn: Int) -> Int {
  ((turn + 2 * @forgiven) * @repeat).floor_div(@turns_per_repeat)
}

pub spec fn Beat.keeps_pace_with(self, other: Beat) -> Bool {
  @repeat == other.repeat and @turns_per_repeat == other.turns_per_repeat
}

pub fn Beat.count_turn(edit self) {
  claim @turns == old @turns + 1 and @due == @time_of(@turns) and @keeps_pace_with(old self)
  claim @forgiven == old @forgiven

  @turns += 1
  @due += @interval
  @owed += @repeat - @interval * @turns_per_repeat
  if @owed >= @turns_per_repeat {
    @owed -= @turns_per_repeat
    @due += 1
  }
}

pub fn Beat.count_turns(edit self, count: Size) {
  claim @turns == old @turns + count and @due == @time_of(@turns) and @keeps_pace_with(old self)
  claim @forgiven == old @forgiven

  self = @moved_to(@turns + count, @forgiven)
}

// If the last turn was over half a swing off, moves the beat by the nearest whole number of swings.
pub fn Beat.forgive(edit self, error: Nanos) {
  require @repeat >= 1
  claim @turns == old @turns and @due == @time_of(@turns) and @keeps_pace_with(old self)
  claim if error.abs() * @turns_per_repeat <= @repeat { self == old self }

  // No more than half a swing remains.
  claim (error * @turns_per_repeat - 2 * (@forgiven - old @forgiven) * @repeat).abs() <= @repeat
  claim (error - (@due - old @due)).abs() <= @interval + 1

  if error.abs() <= @interval { return }
  rounding_up = i128(error) * i128(@turns_per_repeat) + i128(@repeat)
  self = @moved_to(@turns, @forgiven + Int(rounding_up.floor_div(2 * i128(@repeat))))
}

fn Beat.moved_to(self, turns: Int, forgiven: Int) -> Beat {
  proved require turns >= 0

  exact = i128(turns + 2 * forgiven) * i128(@repeat)
  due = Int(exact.floor_div(i128(@turns_per_repeat)))
  Beat { ..self, turns, forgiven, due, owed: Int(exact.floor_mod(i128(@turns_per_repeat))) }
}

// Whatever its count of swings, a pendulum is due back in line at the very end of every repeat.
// That's an even turn, on the side where it was released, however much has been forgiven.
pub proof fn lines_up(beat: Beat, repeats: Int) {
  require beat.turns + 2 * beat.forgiven == repeats * beat.turns_per_repeat
  claim beat.due == repeats * beat.repeat
}

test "a beat that doesn't divide the repeat still ends on it" {
  var beat = Beat(100, swings: 3), times = List<Nanos>()
  for _ in 0..7 {
    beat.count_turn()
    times.push(beat.due)
  }

  expect times == [16, 33, 50, 66, 83, 100, 116]
}

test "counting turns at once is the same as counting them singly" (repeat: u32, swings: u8, n: u8) {
  var singly = Beat(repeat, Int(swings) + 1), at_once = copy singly
  for _ in 0..n { singly.count_turn() }
  at_once.count_turns(n)
  expect at_once == singly
}

test "only an error of over half a swing is forgiven, to the nearest swing" {
  (error, moved) = each((50, 0), (-50, 0), (51, 100), (-51, -100), (249, 200), (-251, -300))
  var beat = Beat(300, swings: 3)
  beat.count_turns(20)
  beat.forgive(error)
  beat.count_turn()
  expect beat.due == 1050 + moved
}
