// Inputs that several modules' tests share.
import ./design { Settings }

// The command's defaults.
pub const settings = Settings {
  repeat: 60s,
  swing_mm: 50.0,
  reach_mm: 25.0,
  friction_percent: 0.5,
  strength_percent: 15.0,
}
