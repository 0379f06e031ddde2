// One dose of dye on its way through a network, an hour at a time.
import ./grid { Passage, Spot, last_row }
import ./hill { Hill, Opening }
import ./network { Network }
import ./sharing
import ./water { Dosing, are_apart, shared_to, spot_numbered, squares }

part flow_proof

// This divides exactly by every fork and pool on any route of a real cave, so the pulses that a
// player has to match never depend on rounding.
pub const dose = 1600

// Dye is at most this long in going down a row: 15 hours in a passage that crosses the whole hill,
// and 6 in a pool.
const slowest_row = 21

// By this hour all of a dose has stopped moving, whatever the network.
pub const longest_journey = slowest_row * last_row

// Where some dye is. It's only `entering` a spot for an instant, and `trapped` at a dead end.
pub type Place =
  | running(passage: Passage, arrives: Int)
  | entering(spot: Spot)
  | waiting(spot: Spot, leaves: Int)
  | trapped(spot: Spot)
  | out(spring: Spot, hour: Int)

// The spot that dye has reached or is heading for.
pub fn Place.spot(self) -> Spot {
  match self {
    :running(passage, _) => passage.to
    :entering(spot) | :waiting(spot, _) | :trapped(spot) | :out(spot, _) => spot
  }
}

pub data Parcel { place: Place, units: Size }

spec fn total(parcels: [Parcel]) -> Int { parcels.sum(it => Int(it.units)) }

spec fn total_at(parcels: [Parcel], place: Place) -> Int {
  parcels.sum(it => if it.place == place { Int(it.units) } else { 0 })
}

// All of the dye in one place is in one parcel.
spec fn is_mixed(parcels: [Parcel]) -> Bool {
  every later in 0..parcels.size {
    every earlier in 0..later { parcels[earlier].place != parcels[later].place }
  }
}

// Dye is never higher than where it was poured. It only gets out by a spring, in an hour that has
// already come.
spec fn is_possible(dosing: Dosing, now: Int, place: Place) -> Bool {
  place.spot().row >= dosing.sinkhole.row
    and (if place is :out(spring, hour) { dosing.hill.is_spring(spring) and 0 <= hour <= now })
}

// Before this stage of this hour, no dye is overdue, and none is slower than the slowest route.
spec fn is_on_time(place: Place, hour: Int, stage: Stage) -> Bool {
  latest = slowest_row * place.spot().row
  match place {
    :running(_, arrives) =>
      (hour < arrives or (hour == arrives and stage == :arrive)) and arrives <= latest - 6
    :entering(_) => stage == :gather and hour <= latest - 6
    :waiting(_, leaves) => hour <= leaves <= latest
    :trapped(_) | :out(_, _) => true
  }
}

spec fn is_on_time_after(place: Place, hour: Int, stage: Stage) -> Bool {
  match stage {
    :arrive => is_on_time(place, hour, :gather)
    :gather => is_on_time(place, hour, :leave)
    :leave => is_on_time(place, hour + 1, :arrive)
  }
}

pub type Flow {
  pub readonly dosing: Dosing,
  pub readonly hour: Size,
  pub readonly parcels: List<Parcel>,
}
  claim total(@parcels) == dose and @hour <= longest_journey
  claim every parcel in @parcels { is_possible(@dosing, @hour, parcel.place) }
  claim every parcel in @parcels { is_on_time_after(parcel.place, @hour, :leave) }
  claim is_as_due(@parcels, @dosing, @hour + 1, :arrive)

// The moment after a dose is poured.
pub fn Flow.new(hill: Hill, network: Network, sinkhole: Spot) -> Flow {
  claim result.hour == 0 and result.dosing == Dosing { hill, network, sinkhole }

  dosing = Dosing { hill, network, sinkhole }
  poured = Parcel { place: :waiting(sinkhole, 0), units: dose }
  parcels = Step { dosing, hour: 0, stage: :leave }.move([poured])
  Flow { dosing, hour: 0, parcels }
}

// Follows a dose until all of it is out or trapped.
pub fn trace(hill: Hill, network: Network, sinkhole: Spot) -> Flow {
  claim terminates
  claim never panics
  claim result.is_settled()
  claim result.dosing == Dosing { hill, network, sinkhole }

  var flow = Flow(hill, network, sinkhole)
  while not flow.is_settled() {
    decreases longest_journey - flow.hour

    flow.advance()
  }

  flow
}

pub fn Flow.advance(edit self) {
  proved require @hour < longest_journey
  claim @hour == old @hour + 1 and @dosing == old @dosing

  hour = @hour + 1
  arrived = Step { dosing: @dosing, hour, stage: :arrive }.move(@parcels)
  gathered = Step { dosing: @dosing, hour, stage: :gather }.move(arrived)
  @parcels = Step { dosing: @dosing, hour, stage: :leave }.move(gathered)
  @hour = hour
}

// An hour has three stages, so that dye which meets at a spot is mixed before it's divided again.
type Stage = arrive | gather | leave

data Step { dosing: read Dosing, hour: Size, stage: Stage }

fn Step.move(self, parcels: [Parcel]) -> List<Parcel> {
  proved require total(parcels) == dose and (@hour > 0 or @stage == :leave)
  proved require is_mixed(parcels) or @stage == :arrive
  proved require every parcel in parcels { is_on_time(parcel.place, @hour, @stage) }
  proved require is_as_due(parcels, @dosing, @hour, @stage)
  claim terminates
  claim never panics
  claim total(result) == dose and is_mixed(result)
  claim is_as_due(result, @dosing, @next_hour(), @next_stage())
  claim if every parcel in parcels { is_possible(@dosing, @hour, parcel.place) } {
    every parcel in result { is_possible(@dosing, @hour, parcel.place) }
  }

  claim every parcel in result { is_on_time_after(parcel.place, @hour, @stage) }

  var moved = List<Parcel>()
  for parcel in parcels { mix(edit moved, @onward(parcel)) }

  proof step_keeps_to(self, parcels, moved)
  moved
}

// What becomes of a parcel in this stage of the hour.
fn Step.onward(self, parcel: Parcel) -> List<Parcel> {
  proved require parcel.units <= dose
  claim terminates
  claim never panics
  claim total(result) == parcel.units
  claim every place: Place {
    total_at(result, place) == @passed_to(place, parcel.place, parcel.units)
  }

  claim every share in result { share.place.spot().row >= parcel.place.spot().row }
  claim if parcel.place is :out(_, _) { result == [parcel] }
  claim if is_possible(@dosing, @hour, parcel.place) {
    every share in result { is_possible(@dosing, @hour, share.place) }
  }

  claim if is_on_time(parcel.place, @hour, @stage) {
    every share in result { is_on_time_after(share.place, @hour, @stage) }
  }

  units = parcel.units
  match (@stage, parcel.place) {
    (:arrive, :running(passage, arrives)) if arrives <= @hour => {
      [Parcel { place: :entering(passage.to), units }]
    }
    (:gather, :entering(spot)) => @gather(spot, units)
    (:leave, :waiting(spot, leaves)) if leaves <= @hour => @leave(spot, units)
    else => [parcel]
  }
}

// Of the units that have entered a spot, those that go to this place.
spec fn Step.gathered_to(self, place: Place, spot: Spot, units: Int) -> Int {
  match place {
    :out(spring, hour) if spring == spot and hour == @hour and @dosing.has_spring(spot) => units
    :waiting(at, leaves) if at == spot => @dosing.let_go(spot, units, leaves - @hour)
    else => 0
  }
}

fn Step.gather(self, spot: Spot, units: Size) -> List<Parcel> {
  claim every place: Place { total_at(result, place) == @gathered_to(place, spot, units) }

  if @dosing.hill.is_spring(spot) { return [Parcel { place: :out(spot, @hour), units }] }
  if not @dosing.network.pools.has(spot) { return [Parcel { place: :waiting(spot, @hour), units }] }

  var held = List<Parcel>()
  for delay, share in sharing.pool_shares(units) {
    held.push(Parcel { place: :waiting(spot, @hour + delay), units: share })
  }

  held
}

// Of the units that are leaving a spot, those that go to this place.
spec fn Step.sent_to(self, place: Place, spot: Spot, units: Int) -> Int {
  ways = @dosing.network.passages.filter(it => it.from == spot)
  match place {
    :running(passage, arrives)
      if passage.from == spot and arrives == @hour + squares(spot, passage.to) =>
        shared_to(ways, passage.to, units)
    :trapped(at) if at == spot and ways.is_empty() => units
    else => 0
  }
}

fn Step.leave(self, spot: Spot, units: Size) -> List<Parcel> {
  claim every place: Place { total_at(result, place) == @sent_to(place, spot, units) }

  ways = @dosing.network.ways_out(spot)
  if ways.is_empty() { return [Parcel { place: :trapped(spot), units }] }

  var sent = List<Parcel>()
  for way, share in sharing.fork_shares(units, ways.size) {
    sent.push(Parcel { place: :running(ways[way], @hour + ways[way].hours()), units: share })
  }

  sent
}

// Adds dye, so that each place still has at most one parcel.
fn mix(edit parcels: List<Parcel>, added: [Parcel]) {
  proved require total(parcels) + total(added) <= dose
  claim never panics
  claim if is_mixed(old parcels) { is_mixed(parcels) }
  claim total(parcels) == total(old parcels) + total(added)
  claim every place: Place {
    total_at(parcels, place) == total_at(old parcels, place) + total_at(added, place)
  }

  claim every parcel in parcels {
    (old parcels).any(it => it.place == parcel.place) or added.any(it => it.place == parcel.place)
  }

  for parcel in added {
    if parcel.units == 0 { continue }
    if parcels.find_where(it => it.place == parcel.place) is some(at) {
      parcels[at].units += parcel.units
    } else {
      parcels.push(parcel)
    }
  }
}

pub fn Flow.is_settled(self) -> Bool { @parcels.all(it => it.place is :out(_, _) | :trapped(_)) }

// Once a dose has settled, the formulas give no pulse that the simulation hasn't reached.
pub proof fn all_has_come_out(flow: Flow, spring: Spot) {
  require flow.is_settled()
  claim every hour: Int {
    0 <= hour <= flow.hour or flow.dosing.pulse(spring, hour) == 0
  } by {
    if hour > flow.hour { nothing_reaches_later(flow, 15 * spring.row, spring, hour) }
  }
}

// The units that have left by any spring.
pub fn Flow.surfaced(self) -> Int {
  claim never panics

  @parcels.sum(it => if it.place is :out(_, _) { Int(it.units) } else { 0 })
}

// The units that have left by these springs.
pub fn Flow.surfaced_at(self, springs: [Spot]) -> Int {
  claim never panics
  claim if result == dose {
    every other: Spot {
      every hour: Int { springs.has(other) or @caught(other, hour) == 0 }
    }
  }

  claim every other: Spot {
    every hour: Int {
      result != dose or not @is_settled() or springs.has(other) or @dosing.pulse(other, hour) == 0
    }
  } by {
    if @is_settled() { out_as_pulses(self, other, hour) }
  }

  claim if @is_settled() and @dosing.is_fair() {
    result == @dosing.hill.springs.sum(it => if springs.has(it.spot) {
      @dosing.found_at(it.spot, 33)
    } else {
      0
    })
  } by {
    if @is_settled() and @dosing.is_fair() {
      none_is_late(self)
      by_spring(self, @dosing.hill.springs, springs)
    }
  }

  @parcels.sum(it => if it.place is :out(at, _) and springs.has(at) { Int(it.units) } else { 0 })
}

// The units in passages, pools and dead ends.
pub fn Flow.underground(self) -> Int {
  claim result >= 0 and @surfaced() >= 0 and result + @surfaced() == dose

  @parcels.sum(it => if it.place is :out(_, _) { 0 } else { Int(it.units) })
}

// The units that left by this spring in this hour.
pub fn Flow.caught(self, spring: Spot, hour: Int) -> Int {
  claim never panics
  claim if hour < 0 or hour > @hour { result == 0 }
  claim if hour <= @hour or @is_settled() { result == @dosing.pulse(spring, hour) }

  prove total_at(@parcels, :out(spring, hour))
    == due(@dosing, @hour + 1, :arrive, :out(spring, hour))
  proof if @is_settled() { all_has_come_out(self, spring) }
  @parcels.sum(it => if it.place == :out(spring, hour) { Int(it.units) } else { 0 })
}

// What has left by this spring in each hour so far, starting at hour 0.
pub fn Flow.pulses(self, spring: Spot) -> List<Int> {
  claim result.size == @hour + 1
  claim every hour, units in result { units == @dosing.pulse(spring, hour) }

  List.filled_by(@hour + 1, hour => @caught(spring, hour))
}
