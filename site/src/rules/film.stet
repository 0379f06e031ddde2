// Every hour of some doses' journeys, for playing back in the cutaway.
import ./flow { Flow, dose, longest_journey }
import ./grid { Passage, Spot }
import ./hill { Hill }
import ./network { Network }

// Some dye's run down one passage.
pub data Leg { passage: Passage, departs: Int, units: Int }

// A frame has a Flow for each dose. The first is at hour 0, and in the last nothing is moving.
pub type Film { frames: List<List<Flow>> } where not frames.is_empty()

// The doses are all poured at once, one into each of these sinkholes.
pub fn Film.new(hill: Hill, network: Network, sinkholes: [Spot]) -> Film {
  claim terminates
  claim never panics

  var flows = sinkholes.map(it => Flow(hill, network, it))
  var frames: List<List<Flow>> = [flows]
  while not flows.all(it => it.is_settled()) {
    invariant flows.size == sinkholes.size
    invariant every flow in flows { flow.hour == frames.size - 1 }
    decreases longest_journey + 1 - frames.size

    // Some dose is still moving, so there's an hour left for all of them.
    prove frames.size - 1 < longest_journey
    for i in 0..flows.size {
      invariant flows.size == sinkholes.size
      invariant every j, flow in flows {
        flow.hour == (if j < i { frames.size } else { frames.size - 1 })
      }

      flows[i].advance()
    }

    frames.push(flows)
  }

  Film { frames }
}

pub fn Film.last_hour(self) -> Size { @frames.size - 1 }

fn Film.frame(self, hour: Size) -> read List<Flow> { @frames[min(hour, @last_hour())] }

pub data Ledger { poured: Int, underground: Int, surfaced: Int }

pub fn Film.ledger(self, hour: Size) -> Ledger {
  claim result.poured == result.underground + result.surfaced
  claim result.poured == dose * @frame(hour).size
  claim result.surfaced == @frame(hour).sum(it => it.surfaced())

  var counted = Ledger { poured: 0, underground: 0, surfaced: 0 }
  for flow in @frame(hour) {
    counted.poured += dose
    counted.underground += flow.underground()
    counted.surfaced += flow.surfaced()
  }

  counted
}

// The units that are lying in a pool or a dead end.
pub fn Film.held(self, chamber: Spot, hour: Size) -> Int {
  @frame(hour).sum(flow => flow.parcels.sum(it => {
    is_here = it.place is :waiting(_, _) | :trapped(_) and it.place.spot() == chamber
    if is_here { Int(it.units) } else { 0 }
  }))
}

// What leaves this spring in each hour, from all of the doses together.
pub fn Film.pulses(self, spring: Spot) -> List<Int> {
  ending = @frame(@last_hour())
  List.filled_by(@frames.size, hour => ending.sum(it => it.caught(spring, hour)))
}

// Dye from several doses that sets off down a passage together is one leg.
pub fn Film.legs(self) -> List<Leg> {
  var totals = Map<(Passage, Int), Int>()
  for hour, flows in @frames {
    for parcel in flows.flat_map(it => it.parcels) {
      :running(passage, arrives) = parcel.place else continue
      if arrives == hour + passage.hours() {
        totals.get_or_insert((passage, hour), 0) += parcel.units
      }
    }
  }

  totals.map((run, units) => Leg { passage: run.0, departs: run.1, units })
}
