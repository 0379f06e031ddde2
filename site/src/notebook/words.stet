// Pulses and places, as they'd be written down in a notebook.
import ../rules/grid { Spot }
import ../rules/hill { Hill }
import ../rules/spread { Stop }
import ../rules/water { Dosing }

// Each unbroken run of hours is one item, as in "800 at 12 h, 400 over 20–26 h".
pub fn describe(pulses: [Int]) -> Text {
  var items = List<Text>(), start = 0
  while start < pulses.size {
    end = start + (pulses[start..].find(0) else pulses.size - start)
    units = pulses[start..end].sum().with_commas()
    if end == start + 1 { items.push("{units} at {start} h") }
    if end > start + 1 { items.push("{units} over {start}–{end - 1} h") }
    start = end + 1
  }

  if items.is_empty() { "nothing" } else { items.join(", ") }
}

// Whether dye came in two hours running, which `describe` adds together.
pub fn has_long_pulse(pulses: [Int]) -> Bool {
  any hour in 1..pulses.size { pulses[hour - 1] > 0 and pulses[hour] > 0 }
}

// This is `with_commas` for a number that an Int may not hold.
pub fn grouped(number: i128) -> Text {
  if number < 1000 {
    "{number}"
  } else {
    "{grouped(number / 1000)},{Int(number % 1000).zero_pad(3)}"
  }
}

// An opening goes by its name, and any other spot by its squares across and down.
pub fn name_of(hill: Hill, spot: Spot) -> Text {
  hill.opening_at(spot)?.name else "({spot.column},{spot.row})"
}

// The sinkhole and the chambers can be read, as can anywhere else that a hand-edited map sends dye.
pub fn is_read(dosing: Dosing, stop: Stop) -> Bool {
  stop.spot == dosing.sinkhole or dosing.network.has_chamber(stop.spot) or stop.lets_go.sum() > 0
}

pub fn title(dosing: Dosing, spot: Spot) -> Text {
  name = name_of(dosing.hill, spot)
  if dosing.hill.is_sinkhole(spot) { return name }
  if dosing.network.pools.has(spot) { "Pool {name}" } else { "Chamber {name}" }
}

// This follows the title, as in "gets 400 at 11 h, and lets go 400 over 11–17 h."
pub fn reading(dosing: Dosing, stop: Stop) -> Text {
  is_poured = stop.spot == dosing.sinkhole
  gets = "gets {describe(if is_poured { stop.lets_go } else { stop.gets })}"
  if stop.trapped() > 0 { return "{gets}, and traps {stop.trapped().with_commas()}." }
  is_held = dosing.network.pools.has(stop.spot) and stop.gets.sum() > 0
  if is_held { "{gets}, and lets go {describe(stop.lets_go)}." } else { "{gets}." }
}

// What the labels say on the passages that carry dye on from here.
pub fn onward(dosing: Dosing, stop: Stop) -> Text {
  items = stop.loads.filter(it => it.units() > 0).map(it => {
    "{it.units().with_commas()} to {name_of(dosing.hill, it.passage.to)} in {it.passage.hours()} h"
  })

  if items.is_empty() { "" } else { "It sends {items.join(", ")}." }
}

expect describe([]) == "nothing" and describe([0, 0]) == "nothing"
expect describe([0, 1600]) == "1,600 at 1 h"
expect describe([0, 800, 0, 70, 20, 10, 0, 0, 5, 5]) == "800 at 1 h, 100 over 3–5 h, 10 over 8–9 h"
expect grouped(999) == "999" and grouped(22_002_674) == "22,002,674"
