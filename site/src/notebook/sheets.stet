// The notebook's record of each sinkhole.
import ../rules/flow { dose }
import ../rules/notebook { Entry, Reading, Sheet }
import ../rules/pulses { units_at }
import ./chart { Chart }
import ./words { describe, has_long_pulse }

// `cursor` is the hour that the picture of the hill is showing.
pub view SinkholeSheet(sheet: Sheet, cursor: Int?) {
  <details class="sheet" open>
    <summary><SheetHeading sheet={sheet}/></summary>
    for entry in sheet.entries key entry.spring.name {
      if sheet.is_untried() and entry.predicted.sum() == 0 { continue }
      <SpringEntry entry={entry} is_mapped={sheet.is_mapped} cursor={cursor}>
        <Comparison entry={entry} is_mapped={sheet.is_mapped}/>
      </SpringEntry>
    }
  </details>
}

pub view SheetHeading(sheet: Sheet) {
  <div class="heading">
    <h3>"From {sheet.sinkhole.name}"</h3>
    <span class="tally">
      if sheet.is_untried() {
        "no dye poured yet"
      } else {
        "{sheet.accounted_for().with_commas()} of {dose.with_commas()} units found"
      }
    </span>
  </div>
}

pub view SpringEntry(
  entry: Entry,
  is_mapped: Bool,
  cursor: Int?,
  mark: Int? = none,
  children: view() = view() {},
) {
  <div class="entry dye-{dye_name(entry.reading)}">
    <p class="line">
      <strong>{entry.spring.name}</strong>
      <span class="finding">{finding(entry)}</span>
      if is_mapped and entry.verdict == :agrees { <span class="verdict agrees">"✓ fits"</span> }
      if is_mapped and entry.verdict == :differs {
        <span class="verdict differs">"≠ differs"</span>
      }
    </p>
    if has_chart(entry) or mark is not none {
      <Chart measured={entry.measured} predicted={entry.predicted} cursor={cursor} mark={mark}/>
    }
    children()
  </div>
}

fn has_chart(entry: Entry) -> Bool {
  entry.reading is :logging(_) or entry.measured.sum() + entry.predicted.sum() > 0
}

// How the map's pulses compare with the measured ones, in words.
pub view Comparison(entry: Entry, is_mapped: Bool) {
  live differs = is_mapped and entry.verdict == :differs

  if is_mapped and has_chart(entry) and entry.verdict != :agrees {
    <p class="prediction">"Your map gives {describe(entry.predicted)}"</p>
  }
  if @differs {
    <Fault label="Missing" pulses={entry.missing()}/>
    <Fault label="Too much" pulses={entry.too_much()}/>
  }
  if @differs or has_long_pulse(entry.measured) {
    <HourByHour entry={entry} is_mapped={is_mapped}/>
  }
}

view Fault(label: Str, pulses: [Int]) {
  if pulses.sum() > 0 {
    <p class="fault"><b>"{label}: "</b> <span>{describe(pulses)}</span></p>
  }
}

// The finding has only the total of a long pulse, and the bars' tooltips need a mouse.
view HourByHour(entry: Entry, is_mapped: Bool) {
  // A logger that's still running hasn't measured the hours to come.
  live hours = if entry.reading is :logging(_) {
    entry.measured.size
  } else {
    max(entry.measured.size, entry.predicted.size)
  }

  <details class="hourly" class.compared={is_mapped}>
    <summary>"Hour by hour"</summary>
    <ul>
      for hour in 0..@hours {
        (measured, drawn) = (units_at(entry.measured, hour), units_at(entry.predicted, hour))
        if measured + drawn == 0 { continue }
        if is_mapped {
          <li>"{hour} h: {measured.with_commas()} measured, {drawn.with_commas()} on the map"</li>
        } else {
          <li>"{measured.with_commas()} at {hour} h"</li>
        }
      }
    </ul>
  </details>
}

fn dye_name(reading: Reading) -> Str {
  if reading is :logging(dye) | :logged(dye) { dye.name } else { "none" }
}

fn finding(entry: Entry) -> Text {
  match entry.reading {
    :unknown => "not watched yet"
    :ruled_out => "nothing: it all came out elsewhere"
    :logging(_) if entry.measured.sum() == 0 => "nothing so far"
    :logging(_) | :logged(_) => describe(entry.measured)
  }
}
