// The proof that the simulation agrees with the formulas in water.stet. `due` says how much dye the
// formulas put in each place at each moment, and each stage of an hour is shown to keep to that.
part of flow

// The units that should be in this place just before this stage of this hour. Dye at a dead end
// never moves again, so it isn't followed.
spec fn due(dosing: Dosing, now: Int, stage: Stage, place: Place) -> Int {
  // The last hour in which each stage has been done.
  arrived = if stage == :arrive { now - 1 } else { now }
  gathered = if stage == :leave { now } else { now - 1 }
  match place {
    :running(passage, arrives) => {
      departs = arrives - squares(passage.from, passage.to)
      if departs < now and arrives > arrived {
        dosing.setting_off(passage.from, passage.to, departs)
      } else {
        0
      }
    }
    :entering(spot) => if stage == :gather { dosing.reaching(spot, now) } else { 0 }
    :waiting(spot, leaves) => if leaves >= now {
      dosing.leaving(spot, leaves, leaves - gathered)
    } else {
      0
    }
    :out(spring, hour) => if hour <= gathered { dosing.pulse(spring, hour) } else { 0 }
    :trapped(_) => 0
  }
}

spec fn is_as_due(parcels: [Parcel], dosing: Dosing, now: Int, stage: Stage) -> Bool {
  every place: Place {
    place is :trapped(_) or total_at(parcels, place) == due(dosing, now, stage, place)
  }
}

// Of the units in one place, those that this stage leaves in another.
spec fn Step.passed_to(self, to: Place, from: Place, units: Int) -> Int {
  match (@stage, from) {
    (:arrive, :running(passage, arrives)) if arrives <= @hour => if to == :entering(passage.to) {
      units
    } else {
      0
    }
    (:gather, :entering(spot)) => @gathered_to(to, spot, units)
    (:leave, :waiting(spot, leaves)) if leaves <= @hour => @sent_to(to, spot, units)
    else => if to == from { units } else { 0 }
  }
}

spec fn Step.total_after(self, parcels: [Parcel], place: Place) -> Int {
  parcels.sum(it => @passed_to(place, it.place, it.units))
}

// A sum over mixed parcels that only counts one place is about all of the dye there.
proof fn only_one_place(parcels: [Parcel], place: Place, share: fn(Int) -> Int) {
  require is_mixed(parcels), share(0) == 0
  claim parcels.sum(it => if it.place == place { share(it.units) } else { 0 })
    == share(total_at(parcels, place))

  if parcels.size > 0 {
    rest = parcels[..parcels.size - 1]
    only_one_place(rest, place, share)
    if parcels[parcels.size - 1].place == place { prove total_at(rest, place) == 0 }
  }
}

proof fn gathering_keeps_to(step: Step, parcels: [Parcel], place: Place) {
  require step.stage == :gather, is_mixed(parcels), place is not :trapped(_)
  require is_as_due(parcels, step.dosing, step.hour, :gather)
  claim step.total_after(parcels, place) == due(step.dosing, step.hour, :leave, place)

  spot = place.spot()
  only_one_place(parcels, :entering(spot), units => step.gathered_to(place, spot, units))
  prove total_at(parcels, place) == due(step.dosing, step.hour, :gather, place)

  // A place keeps what it had, and gains its share of what has entered its spot.
  if place is not :entering(_) {
    prove step.total_after(parcels, place)
      == total_at(parcels, place) + parcels.sum(it => if it.place == :entering(spot) {
        step.gathered_to(place, spot, it.units)
      } else {
        0
      })
  }
}

proof fn leaving_keeps_to(step: Step, parcels: [Parcel], place: Place) {
  require step.stage == :leave, is_mixed(parcels), place is not :trapped(_)
  require every parcel in parcels { is_on_time(parcel.place, step.hour, :leave) }
  require is_as_due(parcels, step.dosing, step.hour, :leave)
  claim step.total_after(parcels, place) == due(step.dosing, step.hour + 1, :arrive, place)

  if place is :running(passage, _) {
    source = Place.waiting(passage.from, step.hour)
    prove step.sent_to(place, passage.from, 0) == 0
    only_one_place(parcels, source, units => step.sent_to(place, passage.from, units))
    prove total_at(parcels, source) == step.dosing.leaving(passage.from, step.hour, 0)
    prove step.total_after(parcels, place)
      == total_at(parcels, place) + parcels.sum(it => if it.place == source {
        step.sent_to(place, passage.from, it.units)
      } else {
        0
      })
  } else if place is :waiting(_, leaves) and leaves <= step.hour {
    prove step.total_after(parcels, place) == 0
  } else {
    prove step.total_after(parcels, place) == total_at(parcels, place)
  }
}

// The units that are about to reach a spot from the first so many others.
spec fn total_arriving(parcels: [Parcel], spots: Int, to: Spot, hour: Size) -> Int {
  parcels.sum(it => match it.place {
    :running(way, arrives) if way.to == to and arrives == hour => {
      if 15 * way.from.row + way.from.column < spots { Int(it.units) } else { 0 }
    }
    else => 0
  })
}

// The dye that arrives at a spot can be added up by where it came from.
proof fn by_origin(step: Step, parcels: [Parcel], spots: Int, to: Spot) {
  require 0 <= spots <= 15 * to.row, is_as_due(parcels, step.dosing, step.hour, :arrive)
  claim total_arriving(parcels, spots, to, step.hour)
    == step.dosing.reaching_from(spots, to, step.hour)

  if spots > 0 {
    by_origin(step, parcels, spots - 1, to)
    from = spot_numbered(spots - 1)
    last = Place.running(Passage { from, to }, step.hour)
    prove total_at(parcels, last)
      == step.dosing.setting_off(from, to, step.hour - squares(from, to))
    prove total_arriving(parcels, spots, to, step.hour)
      == total_arriving(parcels, spots - 1, to, step.hour) + total_at(parcels, last)
  }
}

proof fn arriving_keeps_to(step: Step, parcels: [Parcel], place: Place) {
  require step.stage == :arrive, step.hour > 0, place is not :trapped(_)
  require every parcel in parcels { is_on_time(parcel.place, step.hour, :arrive) }
  require is_as_due(parcels, step.dosing, step.hour, :arrive)
  claim step.total_after(parcels, place) == due(step.dosing, step.hour, :gather, place)

  if place is :entering(to) {
    by_origin(step, parcels, 15 * to.row, to)

    // What enters a spot is all that's due at the end of the passages to it.
    prove step.total_after(parcels, place)
      == total_at(parcels, place) + total_arriving(parcels, 15 * to.row, to, step.hour)
  }
}

proof fn step_keeps_to(step: Step, parcels: [Parcel], moved: [Parcel]) {
  require step.hour > 0 or step.stage == :leave, is_mixed(parcels) or step.stage == :arrive
  require every parcel in parcels { is_on_time(parcel.place, step.hour, step.stage) }
  require is_as_due(parcels, step.dosing, step.hour, step.stage)
  require every place: Place { total_at(moved, place) == step.total_after(parcels, place) }
  claim is_as_due(moved, step.dosing, step.next_hour(), step.next_stage())

  prove every place: Place {
    place is :trapped(_)
      or total_at(moved, place) == due(step.dosing, step.next_hour(), step.next_stage(), place)
  } by {
    if place is not :trapped(_) {
      if step.stage == :arrive { arriving_keeps_to(step, parcels, place) }
      if step.stage == :gather { gathering_keeps_to(step, parcels, place) }
      if step.stage == :leave { leaving_keeps_to(step, parcels, place) }
    }
  }
}

spec fn Step.next_hour(self) -> Int {
  if @stage == :leave { @hour + 1 } else { @hour }
}

spec fn Step.next_stage(self) -> Stage {
  match @stage {
    :arrive => :gather
    :gather => :leave
    :leave => :arrive
  }
}

// When nothing is moving, the formulas have no more dye on its way either.
proof fn nothing_reaches_later(flow: Flow, spots: Int, to: Spot, hour: Int) {
  require flow.is_settled(), flow.hour < hour <= Int.max_value(), 0 <= spots <= 15 * to.row
  decreases (spots, 0)
  claim flow.dosing.reaching_from(spots, to, hour) == 0

  if spots > 0 {
    nothing_reaches_later(flow, spots - 1, to, hour)
    from = spot_numbered(spots - 1)
    departs = hour - squares(from, to)
    if departs > flow.hour {
      nothing_leaves_later(flow, from, departs, 0)
    } else {
      prove total_at(flow.parcels, :running(Passage { from, to }, hour)) == 0
    }
  }
}

proof fn nothing_leaves_later(flow: Flow, spot: Spot, hour: Int, delay: Int) {
  require flow.is_settled(), flow.hour < hour <= Int.max_value(), 0 <= delay <= hour - flow.hour
  decreases (15 * spot.row, max(1, 8 - delay))
  claim flow.dosing.leaving(spot, hour, delay) == 0

  if hour - delay == flow.hour {
    prove total_at(flow.parcels, :waiting(spot, hour)) == 0
  } else if delay < 7 {
    nothing_reaches_later(flow, 15 * spot.row, spot, hour - delay)
    nothing_leaves_later(flow, spot, hour, delay + 1)
  }
}

proof fn out_as_pulses(flow: Flow, spring: Spot, hour: Int) {
  require flow.is_settled()
  claim total_at(flow.parcels, :out(spring, hour)) == flow.dosing.pulse(spring, hour)

  all_has_come_out(flow, spring)
}

pub proof fn no_pulse_is_negative(flow: Flow, spring: Spot, hour: Int) {
  require flow.is_settled(), 0 <= hour <= Int.max_value()
  claim flow.dosing.pulse(spring, hour) >= 0

  out_as_pulses(flow, spring, hour)
}

// The units that have come out of a spring in the first so many hours.
spec fn total_out(parcels: [Parcel], spring: Spot, hours: Int) -> Int {
  parcels.sum(it => if it.place is :out(at, hour) and at == spring and hour < hours {
    Int(it.units)
  } else {
    0
  })
}

proof fn out_as_found(flow: Flow, spring: Spot, hours: Int) {
  require flow.is_settled(), 0 <= hours <= 33
  claim total_out(flow.parcels, spring, hours) == flow.dosing.found_at(spring, hours)

  if hours > 0 {
    out_as_found(flow, spring, hours - 1)
    out_as_pulses(flow, spring, hours - 1)
  }
}

// The units that have come out in a trial's hours, by any of these springs that's watched.
spec fn total_seen(parcels: [Parcel], springs: [Opening], watched: [Spot]) -> Int {
  parcels.sum(
    it => if it.place is :out(at, hour)
        and hour < 33
        and watched.has(at)
        and springs.any(spring => spring.spot == at) {
      Int(it.units)
    } else {
      0
    }
  )
}

proof fn by_spring(flow: Flow, springs: [Opening], watched: [Spot]) {
  require flow.is_settled(), are_apart(springs)
  claim total_seen(flow.parcels, springs, watched)
    == springs.sum(it => if watched.has(it.spot) { flow.dosing.found_at(it.spot, 33) } else { 0 })

  if springs.size > 0 {
    (rest, last) = (springs[..springs.size - 1], springs[springs.size - 1].spot)
    by_spring(flow, rest, watched)
    out_as_found(flow, last, 33)
  }
}

// A dose that has all come out by hour 32 is fair by the formulas too.
pub proof fn emptying_is_fair(flow: Flow) {
  require flow.is_settled(), flow.hour <= 32, are_apart(flow.dosing.hill.springs)
  claim flow.surfaced() != 1600 or flow.dosing.is_fair()

  springs = flow.dosing.hill.springs
  spots = springs.map(it => it.spot)
  by_spring(flow, springs, spots)
  prove flow.surfaced() == total_seen(flow.parcels, springs, spots)
  prove every spring: Spot {
    every hour: Int { hour <= 32 or flow.dosing.pulse(spring, hour) == 0 }
  }
}

// In a fair cave, no dye is missed for coming out too late.
proof fn none_is_late(flow: Flow) {
  require flow.is_settled(), flow.dosing.is_fair()
  claim every parcel in flow.parcels {
    parcel.units == 0 or (if parcel.place is :out(_, hour) { hour <= 32 })
  }
}
