// How the frames and the report write a time.
import ./fixed { Nanos }

// Such as 24:00:00 or 0:01:07.25.
pub fn clock(time: Nanos) -> Text {
  ms = time / 1_000_000
  whole = "{ms / 3_600_000}:{(ms / 60_000 % 60).zero_pad(2)}:{(ms / 1000 % 60).zero_pad(2)}"
  if ms % 1000 == 0 { whole } else { "{whole}.{(ms % 1000).zero_pad(3).trim_end_chars("0")}" }
}
