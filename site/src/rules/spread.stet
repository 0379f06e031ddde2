// Where one dose goes in a network: what each spot gets, and what each passage carries. A Flow has
// the dye at one hour, while this has every hour, and is worked out a spot at a time from the top.
import ./flow { dose }
import ./grid { Passage, Spot, numbered, spot_count }
import ./hill { Opening }
import ./pulses { add_later, in_hour }
import ./sharing { fork_shares, pool_shares }
import ./water { Dosing, are_apart, fork_share, pool_share, shared_to, spot_numbered, squares }

part spread_proof

// The pulses that set off down a passage.
pub data Load { passage: Passage, pulses: List<Int> }

pub fn Load.units(self) -> Int { @pulses.sum() }

// The pulses that reach a spot, and those that are ready to go on. There's a load for each way out.
pub data Stop { spot: Spot, gets: List<Int>, lets_go: List<Int>, loads: List<Load> }

pub fn Stop.trapped(self) -> Int {
  claim result == trapped_at(self)

  if @loads.is_empty() { @lets_go.sum() } else { 0 }
}

// There's a stop for each spot, row by row from the top left.
pub type Spread { pub readonly dosing: Dosing, pub readonly stops: List<Stop> }
  claim @stops.size == spot_count and are_true(@dosing, @stops)

pub fn Spread.new(dosing: Dosing) -> Spread {
  claim result.dosing == dosing

  var stops = List<Stop>()
  for number in 0..spot_count {
    invariant stops.size == number and are_true(dosing, stops)

    spot = numbered(number)
    gets = arrivals(stops, spot)
    lets_go = departures(dosing, spot, gets)
    stop = Stop { spot, gets, lets_go, loads: loads(dosing.network.ways_out(spot), lets_go) }
    proof next_is_true(dosing, stops, stop)
    stops.push(stop)
  }

  Spread { dosing, stops }
}

fn arrivals(above: [Stop], spot: Spot) -> List<Int> {
  claim result.sum() == inflow(above, spot)
  claim every hour: Int { in_hour(result, hour) == arriving(above, spot, hour) }

  var gets = List<Int>()
  for stop in above { add_loads(edit gets, stop.loads, spot) }

  gets
}

fn add_loads(edit gets: List<Int>, sent: [Load], spot: Spot) {
  claim gets.sum() == (old gets).sum() + sent_to(sent, spot)
  claim every hour: Int {
    in_hour(gets, hour) == in_hour(old gets, hour) + due_at(sent, spot, hour)
  }

  for i, load in sent {
    invariant gets.sum() == (old gets).sum() + sent_to(sent[..i], spot)

    if load.passage.to == spot { add_later(edit gets, load.pulses, load.passage.hours()) }
  }
}

fn departures(dosing: Dosing, spot: Spot, gets: [Int]) -> List<Int> {
  claim is_let_go(dosing, spot, gets, result)

  var lets_go: List<Int> = if spot == dosing.sinkhole { [dose] } else { [] }
  if dosing.hill.is_spring(spot) { return lets_go }
  if dosing.network.pools.has(spot) {
    add_later(edit lets_go, pooled(gets), 0)
  } else {
    add_later(edit lets_go, gets, 0)
  }

  lets_go
}

fn pooled(gets: [Int]) -> List<Int> {
  claim result.sum() == gets.sum()
  claim every hour: Int { in_hour(result, hour) == from_pool(gets, hour) }

  var lets_go = List<Int>()
  for now, units in gets {
    invariant every hour: Int { in_hour(lets_go, hour) == from_pool(gets[..now], hour) }

    shares = pool_shares(units).map(it => Int(it))
    add_later(edit lets_go, shares, now)
  }

  lets_go
}

fn loads(ways: [Passage], lets_go: [Int]) -> List<Load> {
  claim are_shared(ways, lets_go, result)

  if ways.is_empty() { return [] }
  shares = lets_go.map(units => fork_shares(units, ways.size))
  sent = List.filled_by(ways.size, way => Load {
    passage: ways[way],
    pulses: shares.map(it => Int(it[way])),
  })

  proof shares_add_up(lets_go, shares, sent)
  sent
}

pub fn Spread.at(self, spot: Spot) -> read Stop { @stops[spot.number()] }

// The units that each of the network's passages carries, in the order that they were drawn.
pub fn Spread.carried(self) -> List<Int> {
  claim are_carried(self, result)

  passages = @dosing.network.passages
  List.filled_by(passages.size, i => {
    way = passages[..i].count(it => it.from == passages[i].from)
    @at(passages[i].from).loads[way].units()
  })
}

// The units that come out of each of the hill's springs, however late, and those that never do.
pub data Tally { springs: List<Int>, trapped: Int }

pub fn Spread.tally(self) -> Tally {
  claim result.springs.size == @dosing.hill.springs.size
    and result.trapped == @stops.sum(trapped_at)
  claim every i, spring in @dosing.hill.springs {
    result.springs[i] == @stops[spring.spot.number()].gets.sum()
  }

  claim if are_apart(@dosing.hill.springs) { result.springs.sum() + result.trapped == 1600 }

  proof ends_add_up(self)
  Tally {
    springs: @dosing.hill.springs.map(it => @at(it.spot).gets.sum()),
    trapped: @stops.sum(it => it.trapped()),
  }
}
