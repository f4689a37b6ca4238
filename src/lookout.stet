// Keeps a controller's nudges sound when its ball is held or its string changes. The controller's
// tuning is for the string that it timed, and its sensor can't tell a hold from a stretch at first.
import ./fixed { Fixed, Nanos, one, scale, share }
import ./tuning { Tuning }

// What the sensor saw of one pass, and of the turns on either side of it.
pub data Pass { lit_before: Nanos, shadow: Size, lit: Nanos }

// The time from the one turn to the other.
pub fn Pass.half_swing(self) -> Nanos { @shadow + (@lit_before + @lit) / 2 }

// Whether the string that was timed could have made this pass, with nobody touching its ball.
fn Pass.fits(self, tuning: Tuning) -> Bool {
  usual = tuning.shadow + tuning.lit
  by_nudges = min(@shadow / 12, usual / 20)
  by_timing_error = usual / 1000

  // One stretch could make up for another in the half swing, but not in both lit times.
  (@half_swing() - usual).abs() <= by_nudges + tuning.widening + by_timing_error
    and (@lit - @lit_before).abs() <= usual / 6
}

// Wariness costs a magnet some of what it can correct, so it ends once this many passes in a row
// have fitted. A string that's still changed may fit for a few, as it's nudged.
const passes_to_trust = 16

pub type Lookout {
  wary_passes: Size = 0,  // How many more have to fit.
  // This goes by the swing's width, on any string. It's the least that recent passes allow.
  lit_per_shadow: Fixed,
}

pub fn Lookout.new(tuning: Tuning) -> Lookout {
  Lookout { lit_per_shadow: share(one, tuning.lit, tuning.shadow) }
}

// Returns the lit time that a swing this wide would have on the string that was timed, and how much
// is safe of a nudge that the last shadow says is `gentle`.
pub fn Lookout.review(edit self, pass: Pass, tuning: Tuning, gentle: Nanos) -> (Nanos, Nanos) {
  at_full_width = share(pass.shadow, tuning.lit, tuning.shadow)
  expected = min(scale(pass.shadow, @lit_per_shadow), at_full_width)

  // A swing widens only gradually, so a lit time far beyond that says nothing about its width.
  believed = min(pass.lit, expected + expected / 4 + pass.shadow / 1000)
  @lit_per_shadow = share(one, believed, pass.shadow)
  @wary_passes = if pass.fits(tuning) { max(@wary_passes - 1, 0) } else { passes_to_trust }
  if @wary_passes == 0 { return (pass.lit, gentle) }

  // If the string grew at that turn, the fall took all the extra time. Then the ball is slower by
  // as much, and a nudge would affect it more.
  twice_the_fall = max(2 * pass.lit - expected, expected)
  usual = tuning.shadow + tuning.lit
  var safe = share(gentle, expected, twice_the_fall)

  // A narrow swing is lit too briefly to show that for sure, and a string that has shrunk can grow
  // the most. So its nudges are then kept to about what the string that was timed would get.
  if expected < at_full_width - at_full_width / 8 {
    half_swing = pass.shadow + min(pass.lit_before, believed)
    safe = min(safe, share(gentle, half_swing, usual - usual / 20))
  }

  (share(usual, pass.lit, pass.shadow + pass.lit), safe)
}
