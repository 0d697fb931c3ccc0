// A drawing of the filter wheel, with slot 1 at the top and the rest following clockwise.
import math
import ../../src/cabinet { Glass }
import ./glass { hue }

// How far each slot's center is from the hub, in a drawing whose radius is 160.
const orbit = 104.0

// The filters in `needed` are lit, and the slots in `changing` get a dashed ring.
pub view Wheel(slots: [Glass?], needed: [Text], changing: [Int] = []) {
  <svg class="wheel" viewBox="-160 -160 320 320" role="img" aria-label={description(slots)}>
    <circle class="rim" r="156"/>
    <circle class="plate" r="151"/>
    <circle class="hub" r="20"/>
    <circle class="axle" r="6"/>
    for index, held in slots key index {
      <Aperture
        number={index + 1}
        count={slots.size}
        held={held}
        is_needed={held is some(glass) and needed.has(glass.id)}
        is_changing={changing.has(index + 1)}
      />
    }
  </svg>
}

view Aperture(number: Int, count: Int, held: Glass?, is_needed: Bool, is_changing: Bool) {
  radius = radius_for(count)
  (x, y) = point(number, count, orbit)
  (number_x, number_y) = point(number, count, orbit - radius - 17.0)

  <text class="slot-number" x={number_x} y={number_y}>"{number}"</text>
  <g class="aperture" class.needed={is_needed} transform="translate({x} {y})">
    if is_changing { <circle class="changing" r={radius + 5.5}/> }
    if held is some(glass) {
      <circle class="pane" r={radius} style.--hue="{hue(glass.details)}"/>
      <path class="glint" d="M-.78 -.2A.8 .8 0 0 1 -.2 -.78" transform="scale({radius})"/>
      <text font-size={font_size(glass.details.name, radius)} style.clip-path="circle({radius}px)">
        {glass.details.name}
      </text>
    } else {
      <circle class="vacant" r={radius}/>
    }
  </g>
}

fn point(number: Int, count: Int, distance: F64) -> (F64, F64) {
  angle = 2.0 * math.pi * F64(number - 1) / F64(count)
  ((distance * angle.sin()).round_to(1), (0.0 - distance * angle.cos()).round_to(1))
}

// Up to seven slots are full size, and more have to shrink to leave room for their rings.
fn radius_for(count: Int) -> F64 {
  if count <= 7 { 37.0 } else { (orbit * (math.pi / F64(count)).sin() - 7.0).round_to(1) }
}

fn font_size(name: Str, radius: F64) -> F64 {
  var ems = 0.0
  for letter in name.chars { ems += width_of(letter) }
  min(radius * 0.7, radius * 1.8 / ems).round_to(1)
}

// In ems, roughly, since the font is the device's. A name that's wider still is cut off at its
// pane.
fn width_of(letter: Char) -> F64 {
  match letter {
    'M' | 'W' | 'm' | 'w' => 1.1
    'A'..='Z' => 0.8
    'a'..='z' | '0'..='9' | ' ' | '-' | '.' => 0.62
    else => 1.1
  }
}

fn description(slots: [Glass?]) -> Text {
  parts = List.filled_by(slots.size, i => "slot {i + 1}: {slots[i]?.details.name else "empty"}")
  "The wheel, with {parts.join(", ")}"
}
