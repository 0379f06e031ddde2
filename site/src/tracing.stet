// The trial that's being set up, and the clock of one that's running.
import ./game
import ./mapping
import ./rules/cave { trial_hours }
import ./rules/grid { Spot }
import ./rules/trial { Dye, Trial }

const hours_per_second = 5.0

pub var plan = Trial()
var picked_dye: Dye? = none
pub live dye_in_hand = @picked_dye else @plan.next_dye()

// A trial is recorded as soon as it's poured. This clock only plays it out, so nothing is lost if
// the player leaves in the middle.
pub var clock: F64? = none
pub live is_running = @clock is not none

pub live whole_hour = @clock.map(hour => Size(hour.to_int_clamped(0, trial_hours)))

pub live sheets = game.sheets(mapping.drawn, @whole_hour)

pub fn pick_up(dye: Dye) { @picked_dye = dye }

// Pressing a sinkhole that has a bottle takes it back, unless another was picked up to go there.
pub fn press_sinkhole(sinkhole: Spot) {
  if @is_running { return }
  if @plan.dye_in(sinkhole) is some(standing) and (@picked_dye else standing) == standing {
    @plan.remove_bottle(sinkhole)
  } else {
    @plan.place_bottle(@dye_in_hand, sinkhole)
  }

  @picked_dye = none
}

pub fn press_spring(spring: Spot) {
  if not @is_running { @plan.toggle_logger(spring) }
}

pub fn put_bottles_away() {
  @plan = Trial()
  @picked_dye = none
}

pub fn pour() {
  if @is_running or not @plan.is_ready() { return }
  game.record(@plan)
  @clock = 0.0
}

// The loggers come home after a trial, so that a stray press can't spend another on the same thing.
pub fn finish() {
  if not @is_running { return }
  @clock = none
  for spring in copy @plan.watched { @plan.toggle_logger(spring) }
}

task run_clock {
  run while @is_running

  var last_frame = await Window.next_frame()
  while @clock is some(hour) and hour < F64(trial_hours) {
    now = await Window.next_frame()

    // A hidden tab gets no frames, so a long gap counts as a short one.
    @clock = @clock.map(it => it + min(now - last_frame, 250.0) / 1000.0 * hours_per_second)
    last_frame = now
  }

  finish()
}
