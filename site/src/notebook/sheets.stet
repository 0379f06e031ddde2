// The notebook's record of each sinkhole.
import ../rules/flow { dose }
import ../rules/notebook { Entry, Reading, Sheet }
import ./chart { Chart }
import ./words { describe, has_long_pulse }

// `cursor` is the hour that the picture of the hill is showing.
pub view SinkholeSheet(sheet: Sheet, cursor: Int?) {
  <details class="sheet" open>
    <summary>
      <h3>"From {sheet.sinkhole.name}"</h3>
      <span class="tally">
        if sheet.is_untried() {
          "no dye poured yet"
        } else {
          "{sheet.accounted_for().with_commas()} of {dose.with_commas()} units found"
        }
      </span>
    </summary>
    for entry in sheet.entries key entry.spring.name {
      if sheet.is_untried() and entry.predicted.sum() == 0 { continue }
      <SpringEntry entry={entry} is_mapped={sheet.is_mapped} cursor={cursor}/>
    }
  </details>
}

view SpringEntry(entry: Entry, is_mapped: Bool, cursor: Int?) {
  live has_chart = entry.reading is :logging(_) or entry.measured.sum() + entry.predicted.sum() > 0

  <div class="entry dye-{dye_name(entry.reading)}">
    <p>
      <strong>{entry.spring.name}</strong>
      <span class="finding">{finding(entry)}</span>
      if is_mapped and entry.verdict == :agrees { <span class="verdict agrees">"✓ fits"</span> }
      if is_mapped and entry.verdict == :differs {
        <span class="verdict differs">"≠ differs"</span>
      }
    </p>
    if @has_chart {
      <Chart measured={entry.measured} predicted={entry.predicted} cursor={cursor}/>
    }
    if is_mapped and @has_chart and entry.verdict != :agrees {
      <p class="prediction">"Your map gives {describe(entry.predicted)}"</p>
    }
    if has_long_pulse(entry.measured) { <HourByHour pulses={entry.measured}/> }
  </div>
}

// The finding has only the total of a long pulse, and the bars' tooltips need a mouse.
view HourByHour(pulses: [Int]) {
  <details class="hourly">
    <summary>"Hour by hour"</summary>
    <ul>
      for hour, units in pulses key hour {
        if units > 0 { <li>"{units.with_commas()} at {hour} h"</li> }
      }
    </ul>
  </details>
}

fn dye_name(reading: Reading) -> Str {
  if reading is :logging(dye) | :logged(dye) { dye.name } else { "none" }
}

fn finding(entry: Entry) -> Text {
  match entry.reading {
    :unknown => "not watched yet"
    :ruled_out => "nothing: it all came out elsewhere"
    :logging(_) if entry.measured.sum() == 0 => "nothing so far"
    :logging(_) | :logged(_) => describe(entry.measured)
  }
}
