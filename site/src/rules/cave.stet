// A hill with its hidden network, and the test that a map of it has to pass.
import ./flow { Flow, dose, trace }
import ./grid { Spot }
import ./hill { Hill }
import ./network { Network }
import ./water { Dosing }

// How long the loggers run in one trial.
pub const trial_hours = 32

// A trial can watch this many springs.
pub const logger_count = 2

pub data Cave { name: Text, rumor: Text, hill: Hill, network: Network }

// A map is judged by its pulses alone, in every hour and whether or not they've been watched.
pub fn Cave.accepts(self, map: Network) -> Bool {
  claim terminates
  claim never panics
  claim result == every sinkhole in @hill.sinkholes {
    every spring in @hill.springs {
      every hour: Int {
        trace(@hill, map, sinkhole.spot).caught(spring.spot, hour)
          == trace(@hill, @network, sinkhole.spot).caught(spring.spot, hour)
      }
    }
  }

  // The same again, by the formulas and not by the simulation.
  claim result == every sinkhole in @hill.sinkholes {
    every spring in @hill.springs { @is_matched(map, sinkhole.spot, spring.spot) }
  }

  @hill.sinkholes.all(sinkhole => {
    drawn = trace(@hill, map, sinkhole.spot)
    real = trace(@hill, @network, sinkhole.spot)
    @hill.springs.all(spring => have_same_pulses(drawn, real, spring.spot))
  })
}

pub spec fn Cave.dosing(self, sinkhole: Spot) -> Dosing {
  Dosing { hill: @hill, network: @network, sinkhole }
}

// Whether a map has the real pulses from this sinkhole to this spring.
pub spec fn Cave.is_matched(self, map: Network, sinkhole: Spot, spring: Spot) -> Bool {
  drawn = Dosing { hill: @hill, network: map, sinkhole }
  every hour: Int {
    drawn.pulse(spring, hour) == @dosing(sinkhole).pulse(spring, hour)
  }
}

pub fn have_same_pulses(a: Flow, b: Flow, spring: Spot) -> Bool {
  claim result == every hour: Int { a.caught(spring, hour) == b.caught(spring, hour) }
  claim if a.is_settled() and b.is_settled() {
    result == every hour: Int { a.dosing.pulse(spring, hour) == b.dosing.pulse(spring, hour) }
  }

  // Neither flow has a pulse after its own last hour.
  proof {
    if a.is_settled() { flow.all_has_come_out(a, spring) }
    if b.is_settled() { flow.all_has_come_out(b, spring) }
  }

  every hour in 0..=max(a.hour, b.hour) { a.caught(spring, hour) == b.caught(spring, hour) }
}

// A cave is a fair puzzle if its springs are apart, one trial is long enough to see all of a dose
// come out, and none of its pulses depends on rounding.
pub fn Cave.is_fair(self) -> Bool {
  claim if result {
    every sinkhole in @hill.sinkholes { @dosing(sinkhole.spot).is_fair() }
  }

  @hill.sinkholes.all(it => @empties_in_time(it.spot) and @divides_exactly(it.spot, dose))
}

fn Cave.empties_in_time(self, sinkhole: Spot) -> Bool {
  claim if result { @dosing(sinkhole).is_fair() }

  poured = trace(@hill, @network, sinkhole)
  if poured.hour > trial_hours or not @hill.has_springs_apart() { return false }
  proof flow.emptying_is_fair(poured)
  poured.surfaced() == dose
}

// Whether these units, and every share of them further down, are divided with nothing left over.
fn Cave.divides_exactly(self, at: Spot, units: Int) -> Bool {
  ways = @network.ways_out(at)
  if ways.is_empty() { return true }
  parts = ways.size * (if @network.pools.has(at) { 20 } else { 1 })
  units % parts == 0 and ways.all(way => @divides_exactly(way.to, units / parts))
}
