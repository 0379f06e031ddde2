// Moving between the parts of the game, which ends whatever was under way in the last.
import ./following
import ./game
import ./mapping
import ./playback
import ./rules/atlas { CaveNumber }
import ./tracing

pub table Mode | label: Str {
  trace        | "Trace"
  map          | "Map"
  cutaway      | "Cutaway"
}

pub var mode = Mode.trace

pub fn show(next: Mode) {
  tracing.finish()
  mapping.cancel()
  mapping.point(none)
  if next == :cutaway { playback.begin() }
  @mode = next
}

// The notebook may have been scrolled, and the result is at its top.
pub fn celebrate() {
  show(:cutaway)
  Window.scroll("notebook", 0, 0)
}

pub fn open_cave(number: CaveNumber) {
  if number == game.number { return }
  leave_cave()
  game.open(number)
}

pub fn start_over() {
  leave_cave()
  game.start_over()
}

fn leave_cave() {
  show(:trace)
  following.stop()
  mapping.forget_history()
  tracing.put_bottles_away()
  Window.scroll("notebook", 0, 0)
}

// Another tab has saved, so a trial or a stroke that's under way may no longer make sense.
pub fn catch_up() {
  tracing.finish()
  mapping.cancel()
  mapping.forget_history_if_outdated()
  following.drop_choice_if_broken()
}
