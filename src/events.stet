// What happens to the row in the gallery.
import ./design { Span }

pub type What =
  | stretch(F64)  // By this percentage of the string's real length at release.
  | hold(Span)
  | cut(Span)

pub data Event {
  line: Int,
  at: Duration,
  pendulum: Size?,  // Its position in the row, or none for all of them.
  what: What,
}

pub fn Event.befalls(self, index: Size) -> Bool { @pendulum is none or @pendulum == index }

// A later one is checked like any other, but its time may not fit in a Nanos.
pub fn Event.can_happen(self) -> Bool { @at <= design.longest_span }

pub fn Event.growth_percent(self) -> F64 {
  if @what is :stretch(percent) { percent } else { 0.0 }
}

// Whether this event takes that magnet's power at this time, in a run that's long enough.
spec fn Event.cuts_off(self, index: Int, time: Int) -> Bool {
  @what is :cut(length)
    and (@pendulum is none or @pendulum == index)
    and @at <= 8760h
    and 1000 * @at.micros() <= time < 1000 * (@at.micros() + length.micros())
}

pub spec fn is_cut_off(events: [Event], index: Int, time: Int) -> Bool {
  any event in events { event.cuts_off(index, time) }
}
