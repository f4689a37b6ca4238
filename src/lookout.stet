// Keeps a controller's nudges sound when its ball is held or its string changes. The controller's
// tuning is for the string that it timed, and its sensor can't tell a hold from a stretch at first.
import ./fixed { Fixed, Nanos, one, scale, share }
import ./tuning { Tuning }

// What the sensor saw of one pass, and of the turns on either side of it.
pub data Pass { lit_before: Nanos, shadow: Size, lit: Nanos }

// The time from the one turn to the other.
pub fn Pass.half_swing(self) -> Nanos { @shadow + (@lit_before + @lit) / 2 }

// Two nudges of 5% can move a ball by up to 1/20 of its shadow, and by 1/31 of a half swing. These
// are over half as much again, since a nudge may be stronger than it was sized to be.
fn shift_by_nudges(shadow: Nanos, half_swing: Nanos) -> Nanos { min(shadow / 12, half_swing / 20) }

// A string is timed to about 1 part in 10,000, and this allows ten times that.
fn doubt_in_timing(half_swing: Nanos) -> Nanos { half_swing / 1000 }

// A lit time changes most when a ball barely clears its sensor. The most friction can then take
// about 1/7 of a half swing from it in one pass, and this is a little more.
fn natural_change_in_lit(half_swing: Nanos) -> Nanos { half_swing / 6 }

// Whether the string that was timed could have made this pass, with nobody touching its ball.
fn Pass.fits(self, tuning: Tuning) -> Bool {
  usual = tuning.half_swing()
  leeway = shift_by_nudges(@shadow, usual) + tuning.widening + doubt_in_timing(usual)

  // One stretch could make up for another in the half swing, but not in both lit times.
  (@half_swing() - usual).abs() <= leeway
    and (@lit - @lit_before).abs() <= natural_change_in_lit(usual)
}

// Wariness costs a magnet some of what it can correct, so it ends once this many passes in a row
// have fitted. A string that's still changed may fit for a few, as it's nudged.
const passes_to_trust = 16

pub type Lookout {
  wary_passes: Size = 0,  // How many more have to fit.
  // This goes by the swing's width, on any string. It's the least that recent passes allow.
  lit_per_shadow: Fixed,
}

pub fn Lookout.new(tuning: Tuning) -> Lookout {
  Lookout { lit_per_shadow: share(one, tuning.lit, tuning.shadow) }
}

// What the controller should go by, as it plans the nudges that follow a pass.
pub data Reading {
  lit: Nanos,  // The lit time that a swing this wide would have on the string that was timed.
  longest_nudge: Nanos,  // The longest that's safe.
}

// Corrects the reading that a pass gives at face value, if a hold or a stretch may have spoiled it.
pub fn Lookout.review(edit self, pass: Pass, tuning: Tuning, at_face_value: Reading) -> Reading {
  at_full_width = share(pass.shadow, tuning.lit, tuning.shadow)
  expected = min(scale(pass.shadow, @lit_per_shadow), at_full_width)
  believed = min(pass.lit, most_believable_lit(expected, pass.shadow))
  @lit_per_shadow = share(one, believed, pass.shadow)
  @wary_passes = if pass.fits(tuning) { max(@wary_passes - 1, 0) } else { passes_to_trust }
  if @wary_passes == 0 { return at_face_value }

  // If the string grew at that turn, the fall took all the extra time. Then the ball is slower by
  // as much, and a nudge would affect it more.
  gentle = at_face_value.longest_nudge
  twice_the_fall = max(2 * pass.lit - expected, expected)
  var longest_nudge = share(gentle, expected, twice_the_fall)

  // A narrow swing is lit too briefly to show that for sure, and a string that has shrunk can grow
  // the most. So its nudges are then kept to about what the string that was timed would get.
  if is_narrow(expected, at_full_width) {
    half_swing = pass.shadow + min(pass.lit_before, believed)
    longest_nudge = min(longest_nudge, share(gentle, half_swing, shrunken_half_swing(tuning)))
  }

  Reading { lit: share(tuning.half_swing(), pass.lit, pass.shadow + pass.lit), longest_nudge }
}

// A swing widens only gradually, so a lit time far beyond what's expected says nothing about its
// width. A quarter more is little enough that one hold can't pass for a wide swing, and enough to
// catch up with a real one in a few passes. The thousandth of a shadow lets it grow from nothing.
fn most_believable_lit(expected: Nanos, shadow: Nanos) -> Nanos {
  expected + expected / 4 + shadow / 1000
}

// The eighth is a margin, so that a swing doesn't count as narrow while its width merely wavers.
fn is_narrow(lit: Nanos, at_full_width: Nanos) -> Bool { lit < at_full_width - at_full_width / 8 }

// The half swing of a string that has shrunk by a tenth. That's 1/20 quicker, which is the most
// that's put down to nudges.
fn shrunken_half_swing(tuning: Tuning) -> Nanos { tuning.half_swing() - tuning.half_swing() / 20 }
