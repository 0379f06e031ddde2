// What the trials have shown about each sinkhole and spring, beside what the player's map predicts.
import ./cave { Cave, have_same_pulses, trial_hours }
import ./flow { Flow, dose }
import ./grid { Spot }
import ./hill { Opening }
import ./pulses { beyond, in_hour, units_at }
import ./traces { Traces }
import ./trial { Dye, Pour, Trial }
import ./water { Dosing }

part notebook_proof

// A spring is `ruled_out` if it wasn't watched, but the whole dose turned up at others.
pub type Reading = unknown | ruled_out | logging(dye: Dye) | logged(dye: Dye)

pub type Verdict = unchecked | agrees | differs

// Both lists of pulses have the units for each hour, starting at hour 0.
pub data Entry {
  spring: Opening,
  reading: Reading,
  measured: List<Int>,
  predicted: List<Int>,
  verdict: Verdict,
}

// A sinkhole `is_mapped` once the map has a passage out of it.
pub data Sheet { sinkhole: Opening, entries: List<Entry>, is_mapped: Bool }

// The last trial may still be under way, and then the loggers have only reached its `hour`.
pub data Running { trial: Trial, hour: Size }

// The whole notebook. While there's a `clock`, the last of the trials is still under way.
pub fn sheets(real: Traces, drawn: Traces, trials: [Trial], clock: Size?) -> List<Sheet> {
  require real.hill == drawn.hill
  claim result.size == real.hill.sinkholes.size
  claim every i, page in result {
    page.sinkhole == real.hill.sinkholes[i]
      and is_true_sheet(
        page,
        real.flows[i].dosing,
        drawn.flows[i],
        finished_by(trials, clock),
        running_at(trials, clock),
      )
  }

  (finished, running) = (finished_by(trials, clock), running_at(trials, clock))
  List.filled_by(
    real.flows.size,
    i => sheet(real.hill.sinkholes[i], real.flows[i], drawn.flows[i], finished, running),
  )
}

fn finished_by(trials: [Trial], clock: Size?) -> [Trial] {
  claim result == trials[..result.size]
  claim result.size + (if running_at(trials, clock) is none { 0 } else { 1 }) == trials.size

  if clock is none or trials.is_empty() { trials } else { trials[..trials.size - 1] }
}

fn running_at(trials: [Trial], clock: Size?) -> Running? {
  claim (result is none) == (clock is none or trials.is_empty())
  claim if result is some(now) { now.trial == trials[trials.size - 1] and now.hour == clock }

  Running { trial: try trials.last(), hour: try clock }
}

// One sinkhole's part of the notebook. `real` and `drawn` are its dose in the cave and on the map.
fn sheet(
  sinkhole: Opening,
  real: Flow,
  drawn: Flow,
  finished: [Trial],
  running: Running?,
) -> Sheet {
  proved require real.is_settled() and drawn.is_settled()
  claim result.sinkhole == sinkhole and is_true_sheet(result, real.dosing, drawn, finished, running)

  entries = real.dosing.hill.springs.map(spring => entry(spring, real, drawn, finished, running))
  Sheet { sinkhole, entries, is_mapped: drawn.hour > 0 }
}

fn entry(spring: Opening, real: Flow, drawn: Flow, finished: [Trial], running: Running?) -> Entry {
  proved require real.is_settled() and drawn.is_settled()
  claim result.spring == spring and is_true_entry(result, real.dosing, drawn, finished, running)

  proof flow.all_has_come_out(drawn, spring.spot)
  var reading = reading_after(finished, real, spring.spot)
  var hours_seen = if reading is :logged(_) { trial_hours + 1 } else { 0 }
  if running is some(now) and dye_seen(now.trial, real.dosing.sinkhole, spring.spot) is some(dye) {
    reading = :logging(dye)
    hours_seen = now.hour + 1
  }

  verdict: Verdict = match reading {
    :unknown | :logging(_) => :unchecked
    else => if have_same_pulses(real, drawn, spring.spot) { :agrees } else { :differs }
  }

  measured = List.filled_by(hours_seen, hour => real.caught(spring.spot, hour))
  Entry { spring, reading, measured, predicted: drawn.pulses(spring.spot), verdict }
}

fn reading_after(trials: [Trial], real: Flow, spring: Spot) -> Reading {
  // The notebook never writes off a spring that some dye really reaches.
  claim if result == :ruled_out {
    every hour: Int { real.caught(spring, hour) == 0 }
  }

  claim if result == :ruled_out and real.is_settled() {
    every hour: Int { real.dosing.pulse(spring, hour) == 0 }
  }

  claim if real.is_settled() and real.dosing.is_fair() and result is not :logged(_) {
    (result == :ruled_out) == (found_by(trials, real.dosing) == 1600)
  }

  claim (result is :logged(_)) == was_watched(trials, real.dosing.sinkhole, spring)
  claim if result is :logged(dye) { last_dye(trials, real.dosing.sinkhole, spring) == dye }
  claim result is not :logging(_)

  proof last_seen(trials, real.dosing.sinkhole, spring)
  dyes = trials.filter_map(trial => dye_seen(trial, real.dosing.sinkhole, spring))
  if dyes.last() is some(dye) { return :logged(dye) }

  watched =
    trials.filter(it => it.dye_in(real.dosing.sinkhole) is not none).flat_map(it => it.watched)
  prove every spot: Spot {
    watched.has(spot) == was_watched(trials, real.dosing.sinkhole, spot)
  }

  if real.surfaced_at(watched) == dose { :ruled_out } else { :unknown }
}

// The dye with which this trial linked the two, if it poured at one and watched the other.
fn dye_seen(trial: Trial, sinkhole: Spot, spring: Spot) -> Dye? {
  claim (result is not none) == links(trial, sinkhole, spring)
  claim if result is some(dye) { trial.pours.has(Pour { dye, sinkhole }) }

  if trial.watched.has(spring) { trial.dye_in(sinkhole) } else { none }
}

// In each hour, the measured units beyond the map's. Nothing is said until a spring differs.
pub fn Entry.missing(self) -> List<Int> {
  if @verdict == :differs { beyond(@measured, @predicted) } else { [] }
}

// In each hour, the map's units beyond the measured.
pub fn Entry.too_much(self) -> List<Int> {
  if @verdict == :differs { beyond(@predicted, @measured) } else { [] }
}

// A route is flagged if this is true of its first hour.
pub fn Entry.has_too_much_at(self, hour: Int) -> Bool { units_at(@too_much(), hour) > 0 }

// The units of this sinkhole's dose that the loggers have caught.
pub fn Sheet.accounted_for(self) -> Int { @entries.sum(it => it.measured.sum()) }

pub fn Sheet.is_complete(self) -> Bool { @entries.all(it => it.verdict != :unchecked) }

pub fn Sheet.fits(self) -> Bool { @entries.all(it => it.verdict == :agrees) }

pub fn Sheet.is_untried(self) -> Bool { @entries.all(it => it.reading == :unknown) }
