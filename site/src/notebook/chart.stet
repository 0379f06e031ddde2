// A chart of the dye that reaches one spring from one sinkhole, hour by hour.
import ../picture/equipment { share }
import ../rules/cave { trial_hours }
import ../rules/flow { dose }

const left = 22.0
const hour_width = 11.6
const floor = 66.0
const full_height = 54.0

fn x_of(hour: Int) -> F64 { left + F64(hour) * hour_width }
fn height_of(units: Int) -> F64 { full_height * share(units) }

const levels: List<(Text, Int)> = [("all", dose), ("½", dose / 2), ("¼", dose / 4)]

// The measured pulses are solid bars, and those that the map predicts are outlines round them.
// `mark` is the first hour of the chosen route.
pub view Chart(measured: [Int], predicted: [Int], cursor: Int?, mark: Int?) {
  <svg class="chart" viewBox="0 0 404 80" aria-hidden="true">
    if mark is some(hour) { <Mark hour={hour}/> }
    <Axes/>
    if cursor is some(hour) and hour <= trial_hours {
      <path class="cursor" d="M {x_of(hour)} 4 V {floor}"/>
    }
    for hour, units in measured key hour {
      if units == 0 { continue }
      top = floor - height_of(units)
      <rect class="measured" x={x_of(hour) - 3.5} y={top} width="7" height={height_of(units)}>
        <title>"{units} at {hour} h"</title>
      </rect>
      if hour == 0 or units > measured[hour - 1] * 5 / 4 {
        <text class="peak" x={x_of(hour)} y={top - 4.0}>"{units}"</text>
      }
    }
    for hour, units in predicted key hour {
      if units == 0 or hour > trial_hours { continue }
      top = floor - height_of(units) - 1.0
      <rect class="predicted" x={x_of(hour) - 4.8} y={top} width="9.6" height={floor - top}/>
    }
    if predicted.size > trial_hours + 1 and predicted[trial_hours + 1..].sum() > 0 {
      <text class="later" x="402" y="24">"more later →"</text>
    }
  </svg>
}

// An hour that's too late for the chart is marked just past its end.
view Mark(hour: Int) {
  live x = x_of(min(hour, trial_hours + 1))
  live is_late = hour > trial_hours - 4

  <g class="mark" class.late={@is_late}>
    <path d="M {@x} 0 V {floor}"/>
    <text x={if @is_late { @x - 13.0 } else { @x + 13.0 }} y="8">
      "{hour} h" if hour > trial_hours { " →" }
    </text>
  </g>
}

view Axes() {
  for (label, units) in levels key units {
    <path class="level" d="M {left} {floor - height_of(units)} H 400"/>
    <text class="level-label" x={left - 5.0} y={floor - height_of(units) + 3.0}>{label}</text>
  }
  <path class="floor" d="M {left} {floor} H 400"/>
  for hour in 0..=trial_hours {
    <path class="floor" d="M {x_of(hour)} {floor} v {if hour % 4 == 0 { 4 } else { 2 }}"/>
    if hour % 4 == 0 {
      <text x={x_of(hour)} y="79">
        if hour == 0 { "0 h" } else { "{hour}" }
      </text>
    }
  }
}
