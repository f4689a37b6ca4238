import ./samples { second }

test clock {
  0                   => "0:00:00"
  67_250_999_999      => "0:01:07.25"
  3_600_001_000_000   => "1:00:00.001"
  100 * 3600 * second => "100:00:00"
}
