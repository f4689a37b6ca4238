// How stretches add up, and the limits that they have to keep a string within.
import ./design { Pendulum, Settings }
import ./events { Event }

// A stretch or a hold, and how much the string has grown and how long it is after that.
pub data Change { event: Event, percent: F64, length_mm: F64 }

// One pendulum's, in order of time. Stretches at the same time are sorted too, so that the rounding
// of their sum can't depend on the order of the rows.
pub fn changes_of(events: [Event], index: Size, pendulum: Pendulum) -> List<Change> {
  var percent = 0.0, changes = List<Change>()
  own = events.filter(event => event.befalls(index) and event.what is not :cut(_))
  for event in own.sorted_by(event => (event.at, event.growth_percent())) {
    percent += event.growth_percent()
    changes.push(Change { event, percent, length_mm: pendulum.stretched_mm(percent) })
  }

  changes
}

pub type Limit =
  | allowed_lengths
  | half_to_twice  // Of the string's real length at release.

// If it breaks both, this is the allowed lengths.
fn Change.broken_limit(self, settings: Settings) -> Limit? {
  if not settings.allows_length(@length_mm) { return :allowed_lengths }

  // Amounts that add up to just half or twice may miss it in floating point, so this goes by their
  // sum to nine places.
  if -50.0 <= @percent.round_to(9) <= 100.0 { none } else { :half_to_twice }
}

// A string that's taken beyond a limit, and the stretch that's to blame.
pub data Overstretch { pendulum: Size, limit: Limit, culprit: Event }

// The first for this string. Stretches at the same time act together, and the one that goes
// farthest the wrong way is blamed.
fn overstretch_of(
  events: [Event],
  index: Size,
  pendulum: Pendulum,
  settings: Settings,
) -> Overstretch? {
  stretches =
    changes_of(events, index, pendulum).filter(change => change.event.growth_percent() != 0.0)
  for together in stretches.chunks_by(change => change.event.at) {
    (first, last) = (together[0], together[together.size - 1])
    limit = last.broken_limit(settings) else continue
    culprit = if last.percent < 0.0 { first.event } else { last.event }
    return Overstretch { pendulum: index, limit, culprit }
  }

  none
}

// The earliest in the whole row. A tie goes to the earlier line, and then to the earlier pendulum.
pub fn first_overstretch(
  events: [Event],
  pendulums: [Pendulum],
  settings: Settings,
) -> Overstretch? {
  var found = List<Overstretch>()
  for index, pendulum in pendulums {
    if overstretch_of(events, index, pendulum, settings) is some(own) { found.push(own) }
  }

  found.min_by(overstretch => (overstretch.culprit.at, overstretch.culprit.line))
}
