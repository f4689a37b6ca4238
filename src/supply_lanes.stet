// The supply's side of sixteen pendulums that run side by side.
import ./lanes { Row, zeros }

// A nudge for each lane, which is empty if it has none. `sign` is 1 to push and -1 to pull.
pub data Nudges { start: Row = zeros, end: Row = zeros, sign: Row = zeros }

// Each lane's nudges for its present pass, or else its next. The inward one starts as the ball
// enters its shadow, even if it's empty.
pub data Bookings { inward: Nudges = Nudges {}, outward: Nudges = Nudges {} }
