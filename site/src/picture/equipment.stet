// The bottles and loggers of a trial, and the dye that shows at the surface.
import ../rules/flow { dose }
import ../rules/grid { Spot }
import ../rules/trial { Dye }
import ./openings { facing, outflow, river_mouth }

// A bottle that stands on the origin.
pub view Bottle(is_full: Bool) {
  <path
    class="glass"
    d="M -4 -34 H 4 V -25 Q 11 -22 11 -15 V -3 Q 11 0 8 0 H -8 Q -11 0 -11 -3 V -15 Q -11 -22 -4 -25 Z"
  />
  if is_full {
    <rect class="liquid" x="-9" y="-18" width="18" height="16" rx="2"/>
    <rect class="cork" x="-4" y="-39" width="8" height="7" rx="1.5"/>
  }
}

// `hour` is none until the dye is poured.
pub view Pouring(sinkhole: Spot, dye: Dye, hour: F64?) {
  live opacity = (2.0 - (hour else 0.0) / 3.0).clamp(0.0, 1.0)

  <g class="pouring dye-{dye.name}" transform={facing(sinkhole)} opacity={@opacity}>
    if hour is not none {
      <ellipse class="stain haze" cy="-8" rx="30" ry="20"/>
      <ellipse class="stain" cy="-7" rx="14" ry="9"/>
      <path class="trickle" d="M 11 -29 Q 2 -26 1 -6"/>
    }
    <g class="bottle" class.tipped={hour is not none}><Bottle is_full={(hour else 0.0) < 3.0}/></g>
  </g>
}

pub view Logger(spring: Spot) {
  <g class="logger" transform={facing(spring)}>
    <path d="M 38 10 V -26 M 34 -22 Q 24 8 4 6"/>
    <rect x="27" y="-40" width="22" height="20" rx="4"/>
    <circle cx="38" cy="-30" r="4"/>
  </g>
}

// The color that's coming out of a spring, and spreading down the river.
pub view Plume(spring: Spot, dye: Dye, pulses: [Int], hour: F64) {
  live strength = strength_at(pulses, hour)

  if @strength > 0.0 {
    <g class="plume dye-{dye.name}" transform={facing(spring)} opacity={min(1.0, 1.6 * @strength)}>
      <circle class="stain haze" r={22.0 + 30.0 * @strength}/>
      <path class="gush" d={outflow(spring)}/>
    </g>
  }
  for at, units in pulses key at {
    age = hour - F64(at)
    if units == 0 or not (0.0 <= age < 8.0) { continue }
    <ellipse
      class="slick stain dye-{dye.name}"
      transform="translate({river_mouth(spring).pair()})"
      cx={age * 9.0}
      rx={(26.0 + age * 14.0) * (0.5 + share(units))}
      ry={6.0 + age * 1.6}
      opacity={(1.0 - age / 8.0) * (0.15 + 0.6 * share(units))}
    />
  }
}

// How large to draw some dye, from 0 to 1. The square root keeps a faint tail visible.
pub fn share(units: Int) -> F64 { (F64(units) / F64(dose)).sqrt() }

// Each hour's pulse fades over the two hours after it.
fn strength_at(pulses: [Int], hour: F64) -> F64 {
  var strongest = 0.0
  for at, units in pulses {
    age = hour - F64(at)
    if 0.0 <= age < 2.0 {
      strongest = max(strongest, share(units) * (1.0 - age * age / 4.0))
    }
  }

  strongest
}
