// The Moon's phase, by which astronomers choose their nights. This goes by its average month, and
// so can be a day out.
import math
import time

const days_a_month = 29.530589

// The new moon of 2000-01-06, in days since 1970.
const a_new_moon = 10_962.76

pub type Sky = dark | gray | bright

// How far the Moon is through its month at the end of `date`, from 0 to 2π.
fn phase(date: time.Date) -> F64 {
  months = (F64(date.day_number() + 1) - a_new_moon) / days_a_month
  (months - months.floor()) * math.tau
}

pub fn sky(date: time.Date) -> Sky {
  lit = (1.0 - phase(date).cos()) / 2.0
  if lit < 0.25 { :dark } else if lit < 0.7 { :gray } else { :bright }
}

// The lit part is bounded by the Moon's edge and by half an ellipse. It's on the right while the
// Moon waxes, as it's seen from the north.
pub view Moon(date: time.Date) {
  angle = phase(date)
  bulge = (angle.cos() * 7.0).round_to(1)
  sweep = if bulge > 0.0 { 0 } else { 1 }
  side = if angle < math.pi { 1 } else { -1 }

  <svg class="moon" viewBox="-8 -8 16 16" role="img" aria-label="A {sky(date).name} night">
    <circle r="7.5"/>
    <path d="M0 -7A7 7 0 0 1 0 7A{bulge.abs()} 7 0 0 {sweep} 0 -7" transform="scale({side} 1)"/>
  </svg>
}
