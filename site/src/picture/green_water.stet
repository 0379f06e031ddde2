// The dye in the cutaway, at one moment of a film.
import ../rules/film { Film, Leg }
import ../rules/grid { Passage }
import ./caverns { lake }
import ./equipment { share }
import ./geometry { polyline }
import ./hollows { Hollows }
import ./layout { course, height, translation, width }

// How many hours of passage a pulse's bright head and its fainter wake take up.
const head_hours = 0.9
const wake_hours = 3.0

pub view GreenWater(hollows: Hollows, film: Film, hour: F64) {
  live legs = film.legs()
  live whole_hour = Size(hour.to_int_clamped(0, film.last_hour()))

  <g class="green-water">
    for i, paths in hollows.passages key i {
      if paths.hidden.is_empty() {
        <DyedPassage passage={paths.passage} legs={@legs} hour={hour}/>
      } else {
        // The dye goes out of sight behind a passage that's in front.
        <clipPath id="in-sight-{i}">
          <path clip-rule="evenodd" d="M 0 0 H {width} V {height} H 0 Z {paths.hidden}"/>
        </clipPath>
        <g clip-path="url(#in-sight-{i})">
          <DyedPassage passage={paths.passage} legs={@legs} hour={hour}/>
        </g>
      }
    }
    for chamber in hollows.chambers {
      place = chamber.place
      held = share(film.held(place, @whole_hour))
      if chamber.is_pool {
        <path class="held" d={lake} transform={translation(place)} style.opacity={held * 1.3}/>
      } else if held > 0.0 {
        <circle class="held" r={5.0 + 12.0 * min(held, 1.0)} transform={translation(place)}/>
      }
    }
  </g>
}

// The path's length is given in hours, so a dash of it can be placed by the clock.
view DyedPassage(passage: Passage, legs: [Leg], hour: F64) {
  live line = polyline(course(passage))
  live own_legs = legs.filter(it => it.passage == passage)
  live hours = F64(passage.hours())

  if @own_legs.first() is some(first) and hour > F64(first.departs) {
    <path
      class="stained"
      d={@line}
      pathLength={@hours}
      stroke-dasharray="{min(hour - F64(first.departs), @hours)} 99"
    />
  }
  for leg in @own_legs key leg.departs {
    age = hour - F64(leg.departs)
    if not (0.0 < age < @hours + wake_hours) { continue }
    size = min(share(leg.units), 1.2)
    <g class="pulse" data-units={leg.units}>
      <Dash
        line={@line}
        hours={@hours}
        front={age}
        length={wake_hours}
        thickness={4.0 + 12.0 * size}
        class="wake"
      />
      <Dash
        line={@line}
        hours={@hours}
        front={age}
        length={head_hours}
        thickness={2.0 + 15.0 * size}
        class="head"
      />
      <Dash
        line={@line}
        hours={@hours}
        front={age}
        length={head_hours / 2.0}
        thickness={7.0 * size}
        class="core"
      />
    </g>
  }
}

view Dash(line: Str, hours: F64, front: F64, length: F64, thickness: F64, ...path) {
  <path
    d={line}
    pathLength={hours}
    stroke-width={thickness}
    stroke-dasharray="{length} 99"
    stroke-dashoffset={length - front}
    ...
  />
}
