// How a filter looks on every screen.
import ../../src/cabinet { Details, Glass }

// It has the filter's name, unless it's given another `label`.
pub view Chip(glass: Glass, label: Text? = none) {
  <span class="glass" class.faulty={glass.fault is not none} style.--hue="{hue(glass.details)}">
    {label else glass.details.name}
  </span>
}

// As in "656.3 nm", or "551 nm" for a whole number.
pub fn wavelength(details: Details) -> Text {
  digits = details.center.text()
  "{digits.strip_suffix(".0") else digits} nm"
}

// Wavelengths in nanometers, each with its hue in OKLCH. The ultraviolet and the infrared have no
// color, so they carry on round the circle.
const spectrum: List<(Int, Int)> = [
  (350, 305),
  (445, 262),
  (490, 215),
  (550, 145),
  (590, 75),
  (625, 48),
  (660, 25),
  (800, 0),
  (1000, -25),
]

pub fn hue(details: Details) -> Int {
  nanometers = (details.center.units / 10).clamp(350, 1000)
  for i in 1..spectrum.size {
    ((low, low_hue), (high, high_hue)) = (spectrum[i - 1], spectrum[i])
    if nanometers <= high {
      return low_hue + (high_hue - low_hue) * (nanometers - low) / (high - low)
    }
  }

  panic("it's been clamped to the spectrum")
}

// The wavelengths at the two ends of a Passband, in nanometers.
pub data Scale { low: F64, high: F64 }

// The visible and the near infrared, widened to take in all of `filters`.
pub fn scale_for(filters: [Details]) -> Scale {
  var scale = Scale { low: 300.0, high: 1000.0 }
  for filter in filters {
    (low, high) = edges(filter)
    scale = Scale { low: min(scale.low, low), high: max(scale.high, high) }
  }

  scale
}

fn edges(details: Details) -> (F64, F64) {
  (center, width) = (F64(details.center.units) / 10.0, F64(details.width.units) / 10.0)
  (max(0.0, center - width / 2.0), center + width / 2.0)
}

// A bar that shows which part of the spectrum a filter lets through.
pub view Passband(details: Details, scale: Scale) {
  (low, high) = edges(details)
  percent = 100.0 / (scale.high - scale.low)

  <span class="passband" aria-hidden="true" style.--hue="{hue(details)}">
    <span
      style.left="{((low - scale.low) * percent).round_to(1)}%"
      style.width="{((high - low) * percent).round_to(1)}%"
    ></span>
  </span>
}
