// Pulses, as they'd be written down in a notebook.

// Each unbroken run of hours is one item, as in "800 at 12 h, 400 over 20–26 h".
pub fn describe(pulses: [Int]) -> Text {
  var items = List<Text>(), start = 0
  while start < pulses.size {
    end = start + (pulses[start..].find(0) else pulses.size - start)
    units = pulses[start..end].sum().with_commas()
    if end == start + 1 { items.push("{units} at {start} h") }
    if end > start + 1 { items.push("{units} over {start}–{end - 1} h") }
    start = end + 1
  }

  if items.is_empty() { "nothing" } else { items.join(", ") }
}

// Whether dye came in two hours running, which `describe` adds together.
pub fn has_long_pulse(pulses: [Int]) -> Bool {
  any hour in 1..pulses.size { pulses[hour - 1] > 0 and pulses[hour] > 0 }
}

expect describe([]) == "nothing" and describe([0, 0]) == "nothing"
expect describe([0, 1600]) == "1,600 at 1 h"
expect describe([0, 800, 0, 70, 20, 10, 0, 0, 5, 5]) == "800 at 1 h, 100 over 3–5 h, 10 over 8–9 h"
