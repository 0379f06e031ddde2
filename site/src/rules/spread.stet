// Where one dose goes in a network: what each spot gets, and what each passage carries. A Flow has
// the dye at one hour, while this has every hour, and is worked out a spot at a time from the top.
import ./flow { dose }
import ./grid { Passage, Spot, numbered, spot_count }
import ./pulses { add_later }
import ./sharing { fork_shares, pool_shares }
import ./water { Dosing }

// The pulses that set off down a passage.
pub data Load { passage: Passage, pulses: List<Int> }

pub fn Load.units(self) -> Int { @pulses.sum() }

// The pulses that reach a spot, and those that are ready to go on. There's a load for each way out.
pub data Stop { spot: Spot, gets: List<Int>, lets_go: List<Int>, loads: List<Load> }

pub fn Stop.trapped(self) -> Int {
  if @loads.is_empty() { @lets_go.sum() } else { 0 }
}

// There's a stop for each spot, row by row from the top left.
pub type Spread { pub readonly dosing: Dosing, pub readonly stops: List<Stop> }

pub fn Spread.new(dosing: Dosing) -> Spread {
  var stops = List<Stop>()
  for number in 0..spot_count {
    spot = numbered(number)
    gets = arrivals(stops, spot)
    lets_go = departures(dosing, spot, gets)
    stops.push(Stop { spot, gets, lets_go, loads: loads(dosing.network.ways_out(spot), lets_go) })
  }

  Spread { dosing, stops }
}

fn arrivals(above: [Stop], spot: Spot) -> List<Int> {
  var gets = List<Int>()
  for stop in above {
    for load in stop.loads {
      if load.passage.to == spot { add_later(edit gets, load.pulses, load.passage.hours()) }
    }
  }

  gets
}

fn departures(dosing: Dosing, spot: Spot, gets: [Int]) -> List<Int> {
  var lets_go: List<Int> = if spot == dosing.sinkhole { [dose] } else { [] }
  if dosing.hill.is_spring(spot) { return lets_go }
  if not dosing.network.pools.has(spot) {
    add_later(edit lets_go, gets, 0)
    return lets_go
  }

  for hour, units in gets {
    add_later(edit lets_go, pool_shares(units).map(it => Int(it)), hour)
  }

  lets_go
}

fn loads(ways: [Passage], lets_go: [Int]) -> List<Load> {
  if ways.is_empty() { return [] }
  shares = lets_go.map(units => fork_shares(units, ways.size))
  List.filled_by(ways.size, way => Load {
    passage: ways[way],
    pulses: shares.map(it => Int(it[way])),
  })
}

pub fn Spread.at(self, spot: Spot) -> read Stop { @stops[spot.number()] }

// The units that each of the network's passages carries, in the order that they were drawn.
pub fn Spread.carried(self) -> List<Int> {
  passages = @dosing.network.passages
  List.filled_by(passages.size, i => {
    way = passages[..i].count(it => it.from == passages[i].from)
    @at(passages[i].from).loads[way].units()
  })
}

// The units that come out of each of the hill's springs, however late, and those that never do.
pub data Tally { springs: List<Int>, trapped: Int }

pub fn Spread.tally(self) -> Tally {
  Tally {
    springs: @dosing.hill.springs.map(it => @at(it.spot).gets.sum()),
    trapped: @stops.sum(it => it.trapped()),
  }
}
