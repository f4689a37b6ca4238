// The times at which a pendulum should be at the far ends of its swing.
import ./fixed { Nanos }

pub type Beat {
  pub readonly repeat: Nanos,
  pub readonly turns_per_repeat: Int,
  pub readonly turns: Int = 0,   // How many have been counted since the release.
  pub readonly due: Nanos = 0,   // When the last of those should have happened.
  pub readonly interval: Nanos,  // The time between turns, rounded down.
  pub readonly owed: Int = 0,    // What rounding has left out of `due`, in 1/turns_per_repeat ns.
}
  claim @turns_per_repeat >= 1 and @repeat >= 0 and @interval == @repeat / @turns_per_repeat
  claim @turns >= 0
  // Rounding never adds up: every turn is due within a nanosecond of its exact time.
  claim 0 <= @owed < @turns_per_repeat
  claim @due * @turns_per_repeat + @owed == @turns * @repeat

pub fn Beat.new(repeat: Nanos, swings: Int) -> Beat {
  require repeat >= 0, swings >= 1
  claim result.repeat == repeat and result.turns_per_repeat == 2 * swings and result.turns == 0

  Beat { repeat, turns_per_repeat: 2 * swings, interval: repeat / (2 * swings) }
}

// When this turn should happen, counting from the release.
pub spec fn Beat.time_of(self, turn: Int) -> Int { turn * @repeat / @turns_per_repeat }

pub spec fn Beat.keeps_pace_with(self, other: Beat) -> Bool {
  @repeat == other.repeat and @turns_per_repeat == other.turns_per_repeat
}

pub fn Beat.count_turn(edit self) {
  claim @turns == old @turns + 1 and @due == @time_of(@turns) and @keeps_pace_with(old self)

  @turns += 1
  @due += @interval
  @owed += @repeat - @interval * @turns_per_repeat
  if @owed >= @turns_per_repeat {
    @owed -= @turns_per_repeat
    @due += 1
  }
}

pub fn Beat.count_turns(edit self, count: Size) {
  claim @turns == old @turns + count and @due == @time_of(@turns) and @keeps_pace_with(old self)

  @turns += count
  exact = i128(@turns) * i128(@repeat)
  @due = Int(exact / i128(@turns_per_repeat))
  @owed = Int(exact % i128(@turns_per_repeat))
}

// Whatever its count of swings, a pendulum is due back in line at the very end of every repeat.
pub proof fn lines_up(beat: Beat, repeats: Int) {
  require beat.turns == repeats * beat.turns_per_repeat
  claim beat.due == repeats * beat.repeat
}

test "a beat that doesn't divide the repeat still ends on it" {
  var beat = Beat(100, swings: 3), times = List<Nanos>()
  for _ in 0..7 {
    beat.count_turn()
    times.push(beat.due)
  }

  expect times == [16, 33, 50, 66, 83, 100, 116]
}

test "counting turns at once is the same as counting them singly" (repeat: u32, swings: u8, n: u8) {
  var singly = Beat(repeat, Int(swings) + 1), at_once = copy singly
  for _ in 0..n { singly.count_turn() }
  at_once.count_turns(n)
  expect at_once == singly
}
