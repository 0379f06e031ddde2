// Moving between the parts of the game, which ends whatever was under way in the last.
import ./game
import ./mapping
import ./playback
import ./rules/atlas { CaveNumber }
import ./tracing

pub table Mode | label: Str {
  trace        | "Trace"
  map          | "Map"
  cutaway      | "Cutaway"
}

pub var mode = Mode.trace

pub fn show(next: Mode) {
  tracing.finish()
  mapping.cancel()
  mapping.point(none)
  if next == :cutaway { playback.begin() }
  @mode = next
}

// The notebook may have been scrolled, and the result is at its top.
pub fn celebrate() {
  show(:cutaway)
  Window.scroll("notebook", 0, 0)
}

pub fn open_cave(number: CaveNumber) {
  if number == game.number { return }
  leave_cave()
  game.open(number)
}

pub fn start_over() {
  leave_cave()
  game.start_over()
}

fn leave_cave() {
  show(:trace)
  drop_work_in_hand()
  tracing.put_bottles_away()
  Window.scroll("notebook", 0, 0)
}

// This is also for when another tab has saved, since Undo would then erase that tab's work.
pub fn drop_work_in_hand() {
  tracing.finish()
  mapping.cancel()
  mapping.forget_history()
}
