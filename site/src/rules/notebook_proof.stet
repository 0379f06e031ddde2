// What a true notebook says, by the formulas in water.stet, and what follows from that for a
// player.
part of notebook

// A sheet has a true entry for each spring.
spec fn is_true_sheet(
  page: Sheet,
  real: Dosing,
  drawn: Flow,
  finished: [Trial],
  running: Running?,
) -> Bool {
  page.is_mapped == (drawn.hour > 0)
    and page.entries.size == real.hill.springs.size
    and every i, line in page.entries {
      line.spring == real.hill.springs[i] and is_true_entry(line, real, drawn, finished, running)
    }
}

spec fn is_true_entry(
  line: Entry,
  real: Dosing,
  drawn: Flow,
  finished: [Trial],
  running: Running?,
) -> Bool {
  spring = line.spring.spot
  is_logging = running is some(now) and links(now.trial, real.sinkhole, spring)
  is_logged = not is_logging and was_watched(finished, real.sinkhole, spring)
  is_all_found = found_by(finished, real) == 1600
  is_matched = every hour: Int { real.pulse(spring, hour) == drawn.dosing.pulse(spring, hour) }

  (line.reading is :logging(_)) == is_logging
    and (line.reading is :logged(_)) == is_logged
    and (if line.reading is :logging(dye) and running is some(now) {
      now.trial.pours.has(Pour { dye, sinkhole: real.sinkhole })
    })
    and (if line.reading is :logged(dye) { last_dye(finished, real.sinkhole, spring) == dye })
    and (line.reading != :ruled_out or every hour: Int { real.pulse(spring, hour) == 0 })
    and (is_logging
      or is_logged
      or not real.is_fair()
      or (line.reading == :ruled_out) == is_all_found)
    and line.measured.size == hours_logged(real.sinkhole, spring, finished, running)
    and (every hour, units in line.measured { units == real.pulse(spring, hour) })
    and line.predicted.size == drawn.hour + 1
    and (every hour: Int {
      (line.predicted.get(hour) else 0) == drawn.dosing.pulse(spring, hour)
    })
    and (line.verdict == :unchecked) == (line.reading is :unknown | :logging(_))
    and (line.verdict == :unchecked or (line.verdict == :agrees) == is_matched)
}

// Whether this trial poured at the sinkhole and watched the spring.
spec fn links(trial: Trial, sinkhole: Spot, spring: Spot) -> Bool {
  trial.watched.has(spring) and any pour in trial.pours { pour.sinkhole == sinkhole }
}

spec fn was_watched(trials: [Trial], sinkhole: Spot, spring: Spot) -> Bool {
  any trial in trials { links(trial, sinkhole, spring) }
}

// A chart has the color of the last dye that linked the two.
spec fn last_dye(trials: [Trial], sinkhole: Spot, spring: Spot) -> Dye? {
  if trials.is_empty() { return none }
  (earlier, last) = (trials[..trials.size - 1], trials[trials.size - 1])
  if links(last, sinkhole, spring) {
    last.dye_in(sinkhole)
  } else {
    last_dye(earlier, sinkhole, spring)
  }
}

proof fn last_seen(trials: [Trial], sinkhole: Spot, spring: Spot) {
  claim trials.filter_map(trial => dye_seen(trial, sinkhole, spring)).last()
    == last_dye(trials, sinkhole, spring)

  if trials.size > 0 { last_seen(trials[..trials.size - 1], sinkhole, spring) }
}

// A whole trial logs hours 0 to 32.
spec fn hours_logged(sinkhole: Spot, spring: Spot, finished: [Trial], running: Running?) -> Int {
  if running is some(now) and links(now.trial, sinkhole, spring) { return now.hour + 1 }
  if was_watched(finished, sinkhole, spring) { 33 } else { 0 }
}

// The units of a dose that these trials have caught. A spring that was watched twice counts once.
spec fn found_by(trials: [Trial], real: Dosing) -> Int {
  real.hill.springs.sum(it => {
    if was_watched(trials, real.sinkhole, it.spot) { real.found_at(it.spot, 33) } else { 0 }
  })
}

// The same, with what a running trial has caught so far.
spec fn logged_by(finished: [Trial], running: Running?, real: Dosing) -> Int {
  real.hill.springs.sum(it => {
    real.found_at(it.spot, hours_logged(real.sinkhole, it.spot, finished, running))
  })
}

// The notebook never misleads a player about whether to test the map. If everything fits, the map
// is accepted. If it's accepted, nothing differs, and every sheet that's complete fits.
pub proof fn agrees_with_the_test(
  cave: Cave,
  real: Traces,
  drawn: Traces,
  trials: [Trial],
  clock: Size?,
) {
  require real.hill == cave.hill and real.network == cave.network and drawn.hill == cave.hill
  claim if sheets(real, drawn, trials, clock) returns pages and pages.all(it => it.fits()) {
    cave.accepts(drawn.network)
  }

  claim if sheets(real, drawn, trials, clock) returns pages and cave.accepts(drawn.network) {
    every page in pages {
      page.entries.all(it => it.verdict != :differs) and page.fits() == page.is_complete()
    }
  }
}

// The "units found" are those that really came out where and while a logger was watching. In a fair
// cave, they're the whole dose once nothing on the sheet is left to check.
pub proof fn finds_what_came_out(
  page: Sheet,
  real: Dosing,
  drawn: Flow,
  finished: [Trial],
  running: Running?,
) {
  require is_true_sheet(page, real, drawn, finished, running)
  claim if page.accounted_for() returns found { found == logged_by(finished, running, real) }
  claim page.is_complete() == page.entries.all(it => it.reading is :logged(_) | :ruled_out)
  claim if real.is_fair() and page.is_complete() { logged_by(finished, running, real) == 1600 }

  prove every line in page.entries {
    line.measured.sum() == real.found_at(line.spring.spot, line.measured.size)
  } by {
    adds_up(line.measured, real, line.spring.spot)
  }

  if page.is_complete() {
    prove every i, spring in real.hill.springs {
      real.found_at(spring.spot, hours_logged(real.sinkhole, spring.spot, finished, running))
        == real.found_at(spring.spot, 33)
    } by {
      if page.entries[i].reading == :ruled_out { none_found(real, spring.spot, 33) }
    }
  }
}

proof fn adds_up(measured: [Int], real: Dosing, spring: Spot) {
  require every hour, units in measured { units == real.pulse(spring, hour) }
  claim measured.sum() == real.found_at(spring, measured.size)

  if measured.size > 0 { adds_up(measured[..measured.size - 1], real, spring) }
}

proof fn none_found(real: Dosing, spring: Spot, hours: Size) {
  require every hour: Int { real.pulse(spring, hour) == 0 }
  claim real.found_at(spring, hours) == 0

  if hours > 0 { none_found(real, spring, hours - 1) }
}

// In a fair cave, what's missing and what's too much are just how the map's pulses differ from the
// real ones, in every hour. Nothing is said of a spring that hasn't been checked.
pub proof fn faults_are_true(
  line: Entry,
  real: Flow,
  drawn: Flow,
  finished: [Trial],
  running: Running?,
  hour: Int,
) {
  require is_true_entry(line, real.dosing, drawn, finished, running), real.dosing.is_fair()
  require real.is_settled(), drawn.is_settled(), 0 <= hour <= Int.max_value()

  spec spring = line.spring.spot
  spec gap = real.dosing.pulse(spring, hour) - drawn.dosing.pulse(spring, hour)
  spec lack = if line.verdict == :unchecked { 0 } else { gap }
  claim if line.missing() returns missing { in_hour(missing, hour) == max(0, lack) }
  claim if line.too_much() returns too_much { in_hour(too_much, hour) == max(0, -lack) }
  claim if line.has_too_much_at(hour) returns is_flagged { is_flagged == (lack < 0) }

  // Past the end of its list, neither side can be beyond the other.
  flow.no_pulse_is_negative(real, spring, hour)
  flow.no_pulse_is_negative(drawn, spring, hour)
}

// The notebook gives nothing away. Put any other fair cave under the same hill, with the same
// pulses where and while a logger was watching, and the whole notebook is the same, for any map.
pub proof fn gives_nothing_away(
  real: Traces,
  other: Traces,
  drawn: Traces,
  trials: [Trial],
  clock: Size?,
) {
  require real.hill == drawn.hill and other.hill == drawn.hill
  require every i, flow in real.flows {
    look_alike(
      flow.dosing,
      other.flows[i].dosing,
      finished_by(trials, clock),
      running_at(trials, clock),
    )
  }

  require sheets(real, drawn, trials, clock) returns _,
    sheets(other, drawn, trials, clock) returns _
  claim sheets(real, drawn, trials, clock) == sheets(other, drawn, trials, clock)

  (pages, other_pages) = (sheets(real, drawn, trials, clock), sheets(other, drawn, trials, clock))
  (finished, running) = (finished_by(trials, clock), running_at(trials, clock))
  prove every i, page in pages { page == other_pages[i] } by {
    same_sheet(
      page,
      other_pages[i],
      real.flows[i].dosing,
      other.flows[i].dosing,
      drawn.flows[i],
      finished,
      running,
    )
  }
}

spec fn look_alike(real: Dosing, other: Dosing, finished: [Trial], running: Running?) -> Bool {
  real.hill == other.hill
    and real.sinkhole == other.sinkhole
    and real.is_fair()
    and other.is_fair()
    and every spring in real.hill.springs {
      every hour in 0..max(
        hours_logged(real.sinkhole, spring.spot, finished, none),
        hours_logged(real.sinkhole, spring.spot, finished, running),
      ) {
        real.pulse(spring.spot, hour) == other.pulse(spring.spot, hour)
      }
    }
}

proof fn same_sheet(
  a: Sheet,
  b: Sheet,
  real: Dosing,
  other: Dosing,
  drawn: Flow,
  finished: [Trial],
  running: Running?,
) {
  require look_alike(real, other, finished, running), a.sinkhole == b.sinkhole
  require is_true_sheet(a, real, drawn, finished, running)
  require is_true_sheet(b, other, drawn, finished, running)
  claim a == b

  prove every i, line in a.entries { line == b.entries[i] } by {
    same_entry(line, b.entries[i], real, other, drawn, finished, running)
  }
}

proof fn same_entry(
  a: Entry,
  b: Entry,
  real: Dosing,
  other: Dosing,
  drawn: Flow,
  finished: [Trial],
  running: Running?,
) {
  require look_alike(real, other, finished, running)
  require a.spring == b.spring, real.hill.springs.has(a.spring)
  require is_true_entry(a, real, drawn, finished, running)
  require is_true_entry(b, other, drawn, finished, running)
  claim a == b

  // The same dye has been found in both, so the same springs are ruled out.
  prove every spring in real.hill.springs {
    not was_watched(finished, real.sinkhole, spring.spot)
      or real.found_at(spring.spot, 33) == other.found_at(spring.spot, 33)
  }

  prove a.reading == b.reading
}
